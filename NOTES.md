# Notes
README.md defines the words that are used here.

## Rules that must always hold
1. Nothing is lost or printed twice. Apart from declared overlaps and headers, every pixel is on
   exactly one page.
2. No page is taller than its `max`, counting its overlap, its header and the gap below that.
3. A protected rectangle is whole on one page.
4. If straight cuts can divide the picture, it isn't refused. If they can do it without crossing
   detail, no cut crosses detail, and if blank bands alone can, no cut crosses ink of either kind.
   Those cuts have to leave room for a header and the usual overlap, but not for a gap or a rule. A
   gap never gets ink crossed or the picture refused.
5. A page has `starts_in_ink` exactly when the cut above it crosses detail, and then it repeats the
   rows above that cut. Headers aside, no other page repeats any detail.
6. A line is never parted by a tight cut just to save a page.
7. Avoiding a tight cut, or filling a page, never makes a cut cross more detail, and never gets the
   picture refused. Filling never makes one cross more backdrop.
8. Headers aside, no page ends more than a fifth of a page early without need.
9. Nothing is drawn in the gap below a repeated header, and the parts of the page below it still
   line up as they do in the picture.
10. A found header has all of a line and its marks, or none of it.
11. A ruled cut's uprights count as no backdrop, also in rule 7, and it's excused nothing else.

## Other rules that a user would notice

### The background and the sizes
- In the estimate of the background, near shades count together. It takes the largest group of
  pixels that are within the tolerance of some one brightness, or the lighter group on a tie, and
  returns that group's median. So the answer needn't be the commonest brightness.
- Another brightness wins if it fills the side margins, and also runs clear across the picture
  between two things. So cards or solid blocks that cover most of the picture are taken for the
  background if their side margins are less than about a fortieth of its width.
- The options' defaults round up, but the overlap's is less than a page.

### Pages and overlaps
- A picture with no pixels has no pages. Blank rows are never dropped, so a page can be all blank.
  No page is padded to its `min`.
- An overlap may show part of a protected rectangle that's whole on the page before.
- An overlap covers only the columns whose detail was crossed, unless it's a rule. Only a gutter
  with no ink of either kind parts two columns, so all that's on one panel is one column.
- Room for the overlap is left above the cut's highest part, so a page that follows a stepped cut
  may begin with a few empty rows. Any `header_gap` is added to those.
- Rule 8 only counts lower rows where the cut could be straight, and measures from a step's top. So
  a page can end far up, even in the top margin, where all that's lower would be a step that saves
  no page.

### Steps
- All of a cut is below all of the one before it.
- A cut steps only in a gutter that has no ink and nothing protected, from `min_gutter` rows above
  the cut to `min_gutter` rows below it. It never steps if a straight cut within the same rows would
  cross as little, counting what a ruled cut does cross.
- A step is as short as it can be, unless the pages' `min`s would then force more detail or backdrop
  to be crossed, more tight cuts, shorter gaps or a refusal, or would if there were no gaps. Then it
  may be stretched, so long as each of its ends suits some column better than the other end does. It
  isn't stretched just to save a page.
- A step is tight by any clean straight cut that's near it or within its rows, even one that the
  pages' heights rule out. The picture's top and bottom edges aren't cuts.

### Headers and their gaps
- Where several headers apply, a page repeats the lowest, and of two with the same top, the one that
  was given later. A page that opens with one of the caller's headers, after nothing but blank rows,
  repeats none.
- A header may draw a cut up any distance if that wastes no paper, but rule 8 still holds for a page
  that would be left blank.
- A gap that has to give way gives no more to save a page. So keeping a gap whole, or keeping more
  of its rows, can move a cut or add a page.
- Where every cut crosses ink, as beside a sidebar, one cut fewer crosses less. So there a gap does
  give way where that saves a page.
- A gap counts toward its page's `min`, so it can let blank bands divide a picture that they
  otherwise couldn't. They then come first, as in rule 4, even if they're tight.

### Finding headers
- `find_headers` takes the first line that recurs pixel for pixel, with the lines that always follow
  it. It passes over rules, whose rows are the same but for being fainter or bolder. It also passes
  over anything that's taller than a quarter of the distance between its occurrences, or whose last
  occurrence has nothing below it.
- With `seek_backdrop`, the backdrop in a header's rows has to recur with it, but is ignored in
  telling a header from a dashed rule.
- Marks are judged run by run, so a line is measured without its other marks, and a mark's own mark
  is part of the same line.

### Backdrop and rules
- Each inked pixel just below a cut counts once: as detail if it's detail and touches detail above
  the cut, and otherwise as backdrop if it touches any ink there.
- An upright has to touch the rule's long line, and not just any ink in the rule's rows. So a page's
  thin border doesn't make a table's rule of an underline that it never meets.
- A rule needs a row of the picture on each side, so a line along the top edge isn't one. A ruled
  cut repeats all of its rule, even if `overlap` is fewer rows, and is still a ruled cut where the
  rule is left out for a header or for an `overlap` of 0.
- With `seek_backdrop`, the order of choices comes before time, even where keeping to it takes more
  than twice as long.
