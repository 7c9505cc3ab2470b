# Reviews

## 2027-01-09, at 873ff25
One bug was found, in `find_headers`. None was found in `split`'s own rules.

In the inputs below, a picture is 600 wide and white, with black boxes, and options are left out
unless they're given. A range includes its start and not its end. "Text at y" is 18 boxes, each 15
wide, at x = 150, 170, … 490, on rows y..y+12.

### Bug: a header that's found loses its umlauts and the dots of its i's
**Input.** The picture is 1,900 tall. For y = 20 and 920, there's text at y, a box at x 120..130 on
rows y..y+6, and two dots, at x 152..155 and 160..163, on rows y-4..y-2. There's a box at x 150..160
on rows 100..890, and one at x 150..170 on rows 950..1800. Pass what `find_headers` returns as
`headers`, with a max of 1,000.

**The right answer.** The headers are rows 16..32 until 890, and rows 916..932 until 1800. The dots
recur with the line and are part of its letters, and README.md's own rule for tight cuts says that
they belong to it. The second page opens with its own header, so it repeats none. That's the answer
if the dots are replaced by a slanted accent: x 158..161 on row y-4, and x 156..159 on row y-3.

**What it did.** It found rows 20..32 until 918, and rows 920..932 until 1800. The second page
begins at row 912, and repeats rows 20..32, with no dots, just above its own header. So the header
is misspelled wherever it's repeated, and is printed twice on a page that opens with it.

It happens with real type. In DejaVu Sans, plain and bold, at six sizes from 12 to 32 pixels,
"ÜBERSICHT DATUM BETRAG" was found as "UBERSICHT DATUM BETRAG" each time. "ОТЧЁТ", "İŞLEM TARİH" and
"service price" lost their dots each time too, and "Datum Änderung Betrag" did at all but 12 pixels.
"ÉTAT DATE" and "AÑO MES" were whole. With "ÜBERSICHT…" at 24 pixels, 24 of 80 page heights gave a
doubled header, and none did without the dots. NOTES.md says that rules are passed over, and
README.md that the result is a guess, but neither says that part of a line may be left out.

### For the owner to decide
These follow the rules as they're written, but could hurt a user.
1. **With `seek_backdrop`, a chart's gridline draws the cut into the chart.** The picture is 1,700
   tall, with a sidebar of brightness 200 at x 0..100, and text at y = 20, 50, … 590 and 940, 970, …
   1660. Bars of brightness 90, each 30 wide, are at x = 160, 220, … 460 on rows 640..900, and a line
   is at x 140..560 on row 760. With a max of 1,000, it cuts through all six bars at row 761, without
   `starts_in_ink`, since a ruled cut counts as crossing nothing. With the option off, it cuts between
   two lines, at row 991. README.md says that a figure can be cut, but not that it may be preferred.
2. **With `seek_backdrop`, a `min` can force an unannounced cut through white letters on a dark
   panel,** if they aren't smoothed. The picture is 1,990 tall, with a full-width panel of brightness
   40 on rows 500..1500, and white text at y = 515, 545, … 1475. With `background` 255, and a min and
   a max of 1,000, the text at 995 is cut with no overlap and no `starts_in_ink`. README.md's limits
   don't name this case. They do name a barcode, which a `min` got cut in the same way.
3. **Beside a border, a step still parts an item from its price.** The picture is 1,970 tall, with a
   line at x 10..12 on every row. For y = 8, 28, … 1948, there's an item at x 50..250 on rows y..y+12,
   and a price at x 480..550 on rows y+2..y+15. With a max of 1,000, the item at 988 is on the first
   page and its price on the second. No straight cut is clean, so the step isn't tight. `max_step: 0`
   prevents it, and so does `seek_backdrop`.
4. **The first page can still be blank.** The picture is 1,990 tall, with a line at x 50..52 from row
   20 down, and text at y = 30, 60, … 1950. With a max of 1,000, the first page is 11 rows of margin,
   as that crosses the line once and not twice. `seek_backdrop` prevents it.
5. **Full-width blocks are taken for the paper, and cut without warning,** as README.md says. It
   happened with blocks of brightness 60 on 280 of each 300 rows. Giving `background` prevented it.
6. **Left-over heights are slow beside a figure that's taller than a page,** as README.md says. For
   75 pages of a picture of 1,000 by 100,000, a list of 1,000 alternating heights took 14 s and 1 GB.
   A list of 80 took 1.5 s and 0.3 GB.

### What was tried
All of it went through a caller that isn't committed.
- Pictures in real, smoothed type: ruled and shaded statements, a dark chat, and staggered columns
  with photos. Each had free, nearly full and exact heights, with and without `seek_backdrop`, and
  with found headers and a `header_gap`.
- Headers built from a known answer, in several languages, sizes and weights.
- 3,000 random pictures with steps, rules, panels, headers, gaps and mins, changing one thing at a
  time. Inverting the brightness or repeating the last height changed no page, and mirroring changed
  no page's height. Allowing steps or dropping the mins never brought a refusal or a first cut
  through detail. The bodies were in order and complete, and no region was drawn over another.
- Pictures of 100 million pixels, at two resolutions, with exact and alternating heights, a border,
  a `min_gutter` of 1 and a `max_step` of a page. Item 6 aside, the worst took 7 s and 1.6 GB.
- `render` with a page of a taller picture. It panics, as README.md says it may.
