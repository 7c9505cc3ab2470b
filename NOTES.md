# Notes

## Open questions about the spec
- **Who names the headers?** The spec's caller supplies none, yet pages may repeat them. A line that
  merely occurs twice, such as an item on a receipt, would mislead if it were printed again. So
  headers that the package finds only guide the cuts, and a header is printed again only if the
  caller passes it in.
- **Does a repeated header count toward a page's length?** Here it does, also in the rule about
  blank bands. A header is never dropped to make room.
- **What are "the allowed page lengths"?** Here each page has a greatest height and, if the caller
  wants one, a least height. The last page may be as short as it likes.
- **What if a protected rectangle can't fit on a page?** Here the call fails, and doesn't cut it.

## Rules that must always hold
1. Nothing is lost or printed twice: apart from declared overlaps and headers, every pixel is on
   exactly one page.
2. No page is taller than its height, counting its overlap and its header.
3. If straight blank bands alone can divide my picture within the allowed page lengths, no cut
   passes through ink.
4. A rectangle that I protected is whole on one page.
5. Wherever a cut does pass through ink, the next page says so, and repeats the rows above it.
6. My picture isn't refused if straight cuts could divide it.
