# Reviews

## 2027-01-09, at 873ff25
One bug was found, in `find_headers`. None was found in `split`'s own rules.

In the inputs below, a picture is 600 wide and white, with black boxes, and options are left out
unless they're given. A range includes its start and not its end. "Text at y" is 18 boxes, each 15
wide, at x = 150, 170, … 490, on rows y..y+12.

### Bug: a header that's found loses its umlauts and the dots of its i's
**Input.** The picture is 1,900 tall. For y = 20 and 920, there's text at y, a box at x 120..130 on
rows y..y+6, and two dots, at x 152..155 and 160..163, on rows y-4..y-2. There's a box at x 150..160
on rows 100..890, and one at x 150..170 on rows 950..1800. Pass what `find_headers` returns as
`headers`, with a max of 1,000.

**The right answer.** The headers are rows 16..32 until 890, and rows 916..932 until 1800. The dots
recur with the line and are part of its letters, and README.md's own rule for tight cuts says that
they belong to it. The second page opens with its own header, so it repeats none. That's the answer
if the dots are replaced by a slanted accent: x 158..161 on row y-4, and x 156..159 on row y-3.

**What it did.** It found rows 20..32 until 918, and rows 920..932 until 1800. The second page
begins at row 912, and repeats rows 20..32, with no dots, just above its own header. So the header
is misspelled wherever it's repeated, and is printed twice on a page that opens with it.

It happens with real type. In DejaVu Sans, plain and bold, at six sizes from 12 to 32 pixels,
"ÜBERSICHT DATUM BETRAG" was found as "UBERSICHT DATUM BETRAG" each time. "ОТЧЁТ", "İŞLEM TARİH" and
"service price" lost their dots each time too, and "Datum Änderung Betrag" did at all but 12 pixels.
"ÉTAT DATE" and "AÑO MES" were whole. With "ÜBERSICHT…" at 24 pixels, 24 of 80 page heights gave a
doubled header, and none did without the dots. NOTES.md says that rules are passed over, and
README.md that the result is a guess, but neither says that part of a line may be left out.

### For the owner to decide
These follow the rules as they're written, but could hurt a user.
1. **With `seek_backdrop`, a chart's gridline draws the cut into the chart.** The picture is 1,700
   tall, with a sidebar of brightness 200 at x 0..100, and text at y = 20, 50, … 590 and 940, 970, …
   1660. Bars of brightness 90, each 30 wide, are at x = 160, 220, … 460 on rows 640..900, and a line
   is at x 140..560 on row 760. With a max of 1,000, it cuts through all six bars at row 761, without
   `starts_in_ink`, since a ruled cut counts as crossing nothing. With the option off, it cuts between
   two lines, at row 991. README.md says that a figure can be cut, but not that it may be preferred.
2. **With `seek_backdrop`, a `min` can force an unannounced cut through white letters on a dark
   panel,** if they aren't smoothed. The picture is 1,990 tall, with a full-width panel of brightness
   40 on rows 500..1500, and white text at y = 515, 545, … 1475. With `background` 255, and a min and
   a max of 1,000, the text at 995 is cut with no overlap and no `starts_in_ink`. README.md's limits
   don't name this case. They do name a barcode, which a `min` got cut in the same way.
3. **Beside a border, a step still parts an item from its price.** The picture is 1,970 tall, with a
   line at x 10..12 on every row. For y = 8, 28, … 1948, there's an item at x 50..250 on rows y..y+12,
   and a price at x 480..550 on rows y+2..y+15. With a max of 1,000, the item at 988 is on the first
   page and its price on the second. No straight cut is clean, so the step isn't tight. `max_step: 0`
   prevents it, and so does `seek_backdrop`.
4. **The first page can still be blank.** The picture is 1,990 tall, with a line at x 50..52 from row
   20 down, and text at y = 30, 60, … 1950. With a max of 1,000, the first page is 11 rows of margin,
   as that crosses the line once and not twice. `seek_backdrop` prevents it.
5. **Full-width blocks are taken for the paper, and cut without warning,** as README.md says. It
   happened with blocks of brightness 60 on 280 of each 300 rows. Giving `background` prevented it.
6. **Left-over heights are slow beside a figure that's taller than a page,** as README.md says. For
   75 pages of a picture of 1,000 by 100,000, a list of 1,000 alternating heights took 14 s and 1 GB.
   A list of 80 took 1.5 s and 0.3 GB.

### What was tried
All of it went through a caller that isn't committed.
- Pictures in real, smoothed type: ruled and shaded statements, a dark chat, and staggered columns
  with photos. Each had free, nearly full and exact heights, with and without `seek_backdrop`, and
  with found headers and a `header_gap`.
- Headers built from a known answer, in several languages, sizes and weights.
- 3,000 random pictures with steps, rules, panels, headers, gaps and mins, changing one thing at a
  time. Inverting the brightness or repeating the last height changed no page, and mirroring changed
  no page's height. Allowing steps or dropping the mins never brought a refusal or a first cut
  through detail. The bodies were in order and complete, and no region was drawn over another.
- Pictures of 100 million pixels, at two resolutions, with exact and alternating heights, a border,
  a `min_gutter` of 1 and a `max_step` of a page. Item 6 aside, the worst took 7 s and 1.6 GB.
- `render` with a page of a taller picture. It panics, as README.md says it may.

## 2027-01-09, second review, at 5429f3e
The code is the same as above, so that bug is still open. Three more were found. Nothing that's
proved was seen to fail. Inputs are written as above.

"The statement" is 1,900 tall, and has two sections, at y = 20 and 920. Each has:
- a title on rows y..y+12, at x 150..250 in the first section and x 150..260 in the second
- a header, which is text at y+30, and a box at x 120..130 on rows y+30..y+36
- a first row on rows y+60..y+72, at x 150..300 in the first section and x 150..310 in the second
- boxes at x 150..200, each 12 rows tall, at y+90, y+120, … y+870.

With a max of 700, and what `find_headers` returns as `headers`, it's right: the headers are rows
50..62 and 950..962, and the second and third pages repeat them.

### Bug 1: beside another column, `split` parts the dots from their letters, for no gain
**Input.** The picture is 1,500 tall. For y = 20, 40, … 1460, there's a box at x 50..250 on rows
y..y+12, and one at x 350..550 on rows y-14..y-2. Two dots, at x 52..55 and 60..63, are on rows
976..978, above the left line at 980. The max is 985.

**The right answer.** Two pages, with the dots on the page of their line, as when the cut is at row
959. That's what it returns if the dots and their line are protected. With the right column erased,
it keeps them together by itself.

**What it did.** It cut straight at row 979, with no overlap and no `starts_in_ink`. The dots end
the first page, and their line begins the second. `max_step: 0` and `seek_backdrop` change nothing.

It's common in real type, with every option left out. I tried two columns of DejaVu Sans whose lines
aren't level, at 16 and 24 pixels, in pictures 4,000 tall, with a max from 900 to 1,090. Some line
lost its dots in 111 of 240 calls in German ("Über" became "Uber"), and in 60 of 240 in English (the
dots of i and j). Each time, as few pages were possible with every line whole and no ink crossed. A
noisy picture of one table, skewed by 1.7 degrees, lost the dot of a j at all three cuts.

The cut isn't tight by the letter of README.md's rule, so the cure may need the owner's word. I count
it as a bug because the only limit that README.md gives is "a step that saves a page", which
`max_step: 0` prevents, and this cut is straight and saves none. The owner's ticket at 9198741 calls
an accent parted from its capital a fault, and would "much rather use another sheet".

### Bug 2: `find_headers` returns a bare accent as the header, or adds another line's dots to it
This is akin to the last review's bug, but there a header lacked its own marks. Here the marks
belong to a line that doesn't recur. Both inputs have a max of 700, and pass on what was found.

**Input A.** The statement, with an accent on each title: x 158..161 on row y-4, and x 156..159 on
row y-3.

**Input B.** The statement, with two dots on each first row: x 152..155 and 160..163, on rows
y+56..y+58.

**The right answer,** for both, is the headers at rows 50..62 and 950..962. README.md allows a wrong
guess, but a piece of a letter from a line that differs each time is no header, nor part of one.

**What it did.** For A, it found rows 16..18 and 916..918. The second and third pages begin with a
lone accent, and have no column header. For B, it found rows 50..78 and 950..978, so those pages
have stray dots above whichever line comes first.

In DejaVu Sans, plain and bold, at six sizes from 12 to 32 pixels, titles of "ÉCRITURES DE JANVIER",
"… MARS" and "… AVRIL" gave just the accent all 12 times. "AÑO 2024", "AÑO 2025" and "AÑO 2026" gave
just the tilde 10 times, where "ANO" gave the real header every time. First rows of "Übertrag" and
an amount added their dots at 16 pixels and above.

### Bug 3: exact heights that alternate take far longer than README.md says
**Input.** The picture is 1,000 by 100,000. For c = 0, 1 and 2, there are boxes 200 wide at
x = 50 + 320c, on rows y..y+18 for y = 8c, 8c + 24, … to the bottom. There are 80 heights, of 1,400
and 1,300 by turns, each with its min equal to its max, as for left and right pages.

**The right answer.** About 7 s. README.md gives 5 s for the search with longer steps, and "some
20 ms for each page of that picture if the heights vary". Each holds alone: one exact height took
5.4 s, and the alternating heights with no min took 2.1 s, against 0.9 s for one height.

**What it did.** It took 35 s for 75 pages, which is some 400 ms more for each. Three columns of real
type took 41 s. The time grows as the square of the picture's height: 50,000 rows took 9 s, and
200,000 rows, with 160 heights, took 121 s, where one exact height took 11 s. No ink was crossed.

### For the owner to decide
These follow the rules as they're written, but could hurt a user.
1. **Tall pages of an exact height can take 9 GB, with the default `max_step`.** Bug 3's picture,
   with a min and a max of 8,000, took 27 s and 8.8 GB. With a `max_step` of 30, it took 2 s and
   0.4 GB, for as many pages and no ink crossed. README.md says that the memory grows with
   `max_step`, but the most that it names is 2.5 GB.
2. **By default, a section's title is left at the foot of the page before its table.** The statement,
   with a max of 1,000 and no headers given, is cut at row 941, between the second title and its
   header. With `seek_headers` off, they stay together. With the found headers and a max of 915, the
   second page has the first section's header, then the second title, and then that section's header.
3. **With `seek_backdrop`, underlined headings beside a sidebar nearly double the pages.** The
   picture is 4,000 tall, with a sidebar of brightness 200 at x 0..100, text at y = 20, 50, … 3950,
   and a line at x 140..560 on rows 36, 576, … 3816. A max of 1,020 gives seven pages, and the first
   six are about half full and end with a heading and its underline. Without the lines there are four.
4. **Two copies of one receipt make its first items a header.** Each copy is 1,500 tall, with text
   at 20, a box at x 120..130 on rows 20..26, and items 12 rows tall at y = 50, 80, … 1460, at
   x 150..160, 150..161 and so on. It finds rows 20..392, so twelve items are printed again on each
   copy's second page.
5. **One empty section loses the header for the whole picture.** In the statement, put a copy of the
   header in place of the first row at 980. Nothing is found. If two other rows are then the same
   line of text, they're taken for the header instead.
6. **The background can be the rarest brightness, though NOTES.md says that it's the commonest.**
   The picture is 2,000 tall. Each 100 rows are 45 white, 25 of brightness 236 and 30 of 226, at full
   width. The estimate is 236, and a max of 960 cuts a gray block without warning. README.md does
   warn of full-width blocks, but here no one color covers more than the paper does.

### What was tried
All of it went through a caller that isn't committed. Besides the above:
- 2,500 pictures built from known stepped cuts, with two to five columns, protected blocks, and a
  height for each page that only just fits. None was refused or cut through ink. Repeating or
  shuffling the rectangles, adding empty ones, adding noise within the tolerance, or turning on
  `seek_backdrop` where there's no backdrop changed no page. With a rectangle that's too tall,
  `stuck` never named a row below its top.
- Noisy and skewed scans on gray and dark paper, a gradient, and a white page in a dark frame.
- Receipts with separators of `*`, `~`, `=`, `-`, `.` and `•`. The header was found each time.
- A recurring line with dots, in one column, in three typefaces at ten sizes. `seek_headers` never
  drew a cut between the line and its dots.
- Pictures of 100 million pixels in real type, with a sidebar or photos, and with free, exact and
  nearly full heights that alternate.
