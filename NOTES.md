# Notes

## Open questions about the spec
- Does an upright have to touch the rule's long line, or will any ink in the rule's rows do? It's
  taken to be the line. Otherwise a page's thin border would make a table's rule of each underline,
  though they never meet.
- Should a gap that has to give way anyhow give more, to save a page? It's taken that it shouldn't,
  so the cuts are chosen to lose as few of the gaps' rows as possible, even at the cost of a page.

## Rules that must always hold
1. Nothing is lost or printed twice: apart from declared overlaps and headers, every pixel is on
   exactly one page.
2. No page is taller than its height, counting its overlap, its header and the gap below that.
3. If straight blank bands alone can divide my picture within the allowed page lengths, no cut
   passes through ink, be it detail or backdrop.
4. A rectangle that I protected is whole on one page.
5. Wherever a cut does pass through detail, the next page says so, and repeats the rows above it.
   All ink is detail unless `seek_backdrop` is on.
6. My picture isn't refused if straight cuts could divide it.
7. A line is never parted by a tight cut just to save a page.
8. Avoiding a tight cut, or filling a page, never makes a cut cross more detail, and never gets my
   picture refused. Filling never makes one cross more backdrop, not counting a ruled cut's
   uprights.
9. Headers aside, no page ends more than a fifth of a page early without need.
10. If straight cuts that cross no detail can divide my picture, no cut crosses detail.
11. Headers aside, a page repeats detail only if it has `starts_in_ink`, and it has that exactly
    when detail was crossed.
12. With `seek_backdrop` off, every answer is as it was before there was such an option, but for
    what follows from rule 15.
13. Nothing is drawn in the gap below a repeated header, and the parts of the page below it still
    line up as they do in my picture.
14. With `header_gap` left out or 0, or with no headers given, every answer is as it was before
    there was such an option, but for what follows from rules 15 and 16.
15. A found header has all of a line and its marks, or none of it.
16. A ruled cut is excused only its uprights.
17. A gap never gets ink crossed or my picture refused.

## Other rules that a user would notice
- A cut crosses ink where it parts two inked pixels that touch, even by a corner. So one blank row
  is band enough.
- There's one background for the whole picture. It's the commonest brightness, unless another fills
  both side margins and also runs clear across the picture between two things. A sidebar or a
  vertical rule is ink. So is a dark section of a light page, or a card on a darker page, and a cut
  between its lines gets an overlap unless `seek_backdrop` is on. Cards or solid blocks that cover
  most of the picture, with side margins of less than about a fortieth of its width, are taken for
  the paper.
- A page has a greatest height and, optionally, a least. The last page may be as short as it likes.
- A header is repeated only if the caller passes it in. It counts toward the page's `min` and `max`,
  also in rule 3, and is never dropped to make room.
- A gap counts toward its page's `min`, so it can let blank bands divide a picture that they
  otherwise couldn't. They then come first, as in rule 3, even if they're tight.
- Where every cut crosses ink, as beside a sidebar, one cut fewer crosses less. So there a gap does
  give way where that saves a page.
- Keeping a gap whole can move a cut or add a page. So can keeping more rows of one that has to give
  way. For rule 9, a lower row doesn't count if either page would lose more of its gap.
- A protected rectangle that can't fit, with any overlap that its page needs, fails the call. The
  overlap never shrinks by itself.
- An overlap may show part of a protected rectangle that's whole on the page before.
- Rules 3, 6 and 10 only count cuts that miss the protected rectangles and the caller's headers, and
  leave room for the next page's header and overlap. They needn't leave room for a gap or a rule.
- A cut steps only in a gutter that has no ink and nothing protected, from `min_gutter` rows above
  the cut to `min_gutter` rows below it. It never steps if a straight cut within the same rows would
  cross as little, counting what a ruled cut does cross.
- A step is as short as it can be, unless the pages' `min`s would then force more detail or backdrop
  to be crossed, more tight cuts, shorter gaps or a refusal, or would if there were no gaps. Then it
  may be stretched, so long as each of its ends suits some column better than the other end does. It
  isn't stretched just to save a page, and no page is padded to its `min`.
- A step is tight by any clean straight cut that's near it or within its rows, even one that the
  pages' heights rule out. The picture's top and bottom edges aren't cuts.
- Rule 9 only counts lower rows where the cut could be straight, and measures from a step's top. So
  a page can end far up, even in the top margin, where all that's lower would be a step that saves
  no page.
- A header may draw a cut up any distance if that wastes no paper, but rule 9 still holds for a page
  that would be left blank.
- All of a cut is below all of the one before it.
- An overlap covers only the columns whose detail was crossed, unless it's a rule. Only a gutter
  with no ink of either kind parts two columns, so all that's on one panel is one column. Room for
  the overlap is left above the cut's highest part, so a page that follows a stepped cut may begin
  with a few empty rows. Any `header_gap` is added to those.
- Each inked pixel just below a cut counts once: as detail if it's detail and touches detail above
  the cut, and otherwise as backdrop if it touches any ink there.
- A rule needs a row of the picture on each side, so a line along the top edge isn't one. A ruled
  cut repeats all of its rule, even if `overlap` is fewer rows, and is still a ruled cut where the
  rule is left out for a header or for an `overlap` of 0.
- A "page", as a size, is the shortest height after the first, or the only one, or the picture's
  height if that's less. The options' defaults round up, but the overlap's is less than a page,
  and `min_backdrop`'s is at least 2.
- Where several headers apply, a page repeats the lowest, and of two with the same top, the one that
  was given later. A page that opens with one of the caller's headers, after nothing but blank rows,
  repeats none.
- Marks are judged run by run, so a line is measured without its other marks, and a mark's own mark
  is part of the same line.
- `find_headers` takes the first line that recurs pixel for pixel, with the lines that always follow
  it. It passes over rules, whose rows are the same but for being fainter or bolder. It also passes
  over anything that's taller than a quarter of the distance between its occurrences, or whose last
  occurrence has nothing below it. It finds nothing beside a sidebar or inside a table's border,
  where no row is blank, unless `seek_backdrop` is on. Then the backdrop in a header's rows has to
  recur with it, but is ignored in telling a header from a dashed rule.
- With `seek_backdrop`, the order of choices comes before time, even where keeping to it takes more
  than twice as long.
- A picture with no pixels has no pages. Blank rows are never dropped, so a page can be all blank.
