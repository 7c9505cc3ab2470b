# Notes

## Open questions about the spec
- **Who names the headers?** The spec's caller supplies none, yet pages may repeat them. A line that
  merely occurs twice, such as an item on a receipt, would mislead if it were printed again. So
  headers that the package finds only guide the cuts, and a header is printed again only if the
  caller passes it in.
- **Does a repeated header count toward a page's length?** Here it does, also in the rule about
  blank bands. A header is never dropped to make room.
- **What are "the allowed page lengths"?** Here each page has a greatest height and, if the caller
  wants one, a least height. The last page may be as short as it likes.
- **What if a protected rectangle can't fit on a page?** Here the call fails, and doesn't cut it.
  It also fails if the rectangle fits but not with an overlap above it, as beside a vertical rule.
  The overlap could shrink instead.
- **Is saving a page worth parting a line?** Here it is, so long as no ink is crossed. A step can
  put a receipt's item on one page and its price on another, and a cut can go between a capital and
  its accent. The page doesn't say so. A narrow gap or a short step could count as harm instead,
  which would sometimes cost a page.
- **Can there be more than one background?** Here there's one. So a dark section of a light page,
  or a card on a darker page, is ink all over, and a cut between its lines gets an overlap. And if
  cards or solid blocks cover most of the picture, with side margins of less than about a fortieth
  of its width, they're taken for the paper. With no margins, they're then cut without a warning.
- **May an overlap show part of a protected rectangle?** Here it may, if the cut is just below one.
  The rectangle is still whole on the page before.
- **Does it matter which page is short?** Here it doesn't. If a later cut is forced, as by a tall
  figure, an earlier one may move far up to a wider band, and even leave the first page with nothing
  but the top margin. A `min` prevents that.

## Rules that must always hold
1. Nothing is lost or printed twice: apart from declared overlaps and headers, every pixel is on
   exactly one page.
2. No page is taller than its height, counting its overlap and its header.
3. If straight blank bands alone can divide my picture within the allowed page lengths, no cut
   passes through ink.
4. A rectangle that I protected is whole on one page.
5. Wherever a cut does pass through ink, the next page says so, and repeats the rows above it.
6. My picture isn't refused if straight cuts could divide it.

## Other rules that a user would notice
- A cut crosses ink where it parts two inked pixels that touch, even by a corner. So one blank row
  is band enough.
- There's one background for the whole picture. It's the commonest brightness, unless another fills
  both side margins and also runs clear across the picture between two things. A sidebar or a
  vertical rule is ink.
- Rules 3 and 6 only count cuts that miss the protected rectangles and the caller's headers,
  and leave room for the next page's header and overlap.
- A cut steps only in a gutter that has no ink and nothing protected, from `min_gutter` rows above
  the cut to `min_gutter` rows below it. It never steps if a straight cut within the same rows would
  do as little harm.
- A step is as short as it can be, unless the pages' `min`s would then force more ink to be crossed,
  or a refusal. Then it may be stretched, so long as each of its ends suits some column better than
  the other end does. It isn't stretched just to save a page, and no page is padded to its `min`.
- All of a cut is below all of the one before it.
- An overlap covers only the columns whose ink was crossed. Room for it is left above the cut's
  highest part, so a page that follows a stepped cut may begin with a few empty rows.
- The "page" in the options' defaults is the shortest height after the first, or the only one, or
  the picture's height if that's less. They round up, but the default overlap is less than a page.
- Where several headers apply, a page repeats the lowest, and of two with the same top, the one that
  was given later. A page that opens with one of the caller's headers, after nothing but blank rows,
  repeats none.
- `find_headers` takes the first run of inked rows that recurs pixel for pixel, with the runs that
  always follow it. It passes over rules, whose rows are the same but for being fainter or bolder.
  It also passes over anything that's taller than a quarter of the distance between its occurrences,
  or whose last occurrence has nothing below it. It finds nothing beside a sidebar or inside a
  table's border, where no row is blank.
- A picture with no pixels has no pages. Blank rows are never dropped, so a page can be all blank.
