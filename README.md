# pagecut
pagecut is a Stet package that divides one tall picture, such as a web page, a receipt or a chat,
into pages for printing. It looks for blank bands, so that its cuts go between lines and around
figures, and it chooses all the cuts together. A cut may step up or down between side-by-side
columns. Where one has to go through something, the next page repeats a small overlap. It can also
repeat a header on each page.

This page shows how to split a picture, and then gives the options and the rules for choosing cuts.
It ends with the [limits](#limits), and with
[what's proved and what's tested](#whats-proved-and-whats-tested).

## Splitting a picture and drawing its pages
Add the package to a Stet project with `stet add DIR local/pagecut`, where DIR is this folder. Your
first `stet prove` or release then takes about half a minute more, to prove part of it again.

Give `split` the picture and the heights that its pages may have. It returns the pages, and `render`
draws each of them.

```stet
import local/pagecut { Options, PageHeight, Picture, Rect }

fn main() {
  // A byte of brightness for each pixel, row by row. This is white, with a line every 30 rows.
  pixels = List.filled_by(600 * 2000, i => {
    is_ink = i / 600 % 30 < 20 and 50 <= i % 600 < 550 and i % 4 == 0
    u8(if is_ink { 0 } else { 255 })
  })

  picture = Picture(600, 2000, pixels)
  options = Options { protected: [Rect { x: 50, y: 700, width: 500, height: 200 }] }
  for index, page in pagecut.split(picture, [PageHeight { max: 800 }], options) {
    sheet = pagecut.render(picture, page, paper: 255)
    Console.print("page {index + 1} is {sheet.width} by {sheet.height}")
    for region in page.regions {
      Console.print("  {region.kind}: {region.source.height} rows from row {region.source.y}")
    }
  }
}
```
It prints:
```text
page 1 is 600 by 685
  body: 685 rows from row 0
page 2 is 600 by 780
  body: 780 rows from row 685
page 3 is 600 by 535
  body: 535 rows from row 1465
```
A page is a list of regions, which are rectangles of the picture. So you can also draw a page
yourself, even from an original that's in color: put each region's `source` at the same x, and at
its `page_y`. A region's `kind` is one of these:
- A `body` is the page's own part of the picture.
- An `overlap` repeats the rows just above the cut.
- A `header` repeats one of the headers that you gave.

All three count toward the page's `height`, and so toward its `min` and `max`. So does a
`header_gap`, which isn't a region.

demo/main.stet shows a step, a header and an overlap on pages that you can read. To run it, use
`stet build demo/main.stet -o tmp/demo && tmp/demo`.

## Background, ink, backdrop and detail
The *background* is the brightness of the picture's paper, which may be dark. It's estimated unless
you give it. A pixel is *ink* if it's further than the `tolerance` from the background. A cut
*crosses* ink where it parts two pixels of ink that touch, even by a corner. So one blank row is
band enough for a cut.

There are two kinds of ink. *Backdrop* is what the text sits on or beside, such as a table's border,
a panel or a sidebar, and *detail* is the rest. All ink is detail unless you turn on
`seek_backdrop`. Ink is then backdrop if it's in an unbroken horizontal or vertical line of at least
`min_backdrop` pixels of exactly its brightness. A cut crosses detail where it parts two pixels of
detail that touch, and crosses backdrop where it parts any other ink.

If a cut crosses detail, the next page has `starts_in_ink` set, and gets the usual overlap. Crossing
backdrop brings neither.

Several sizes go by *a page*, which is the shortest `max` after the first, or the only one, or the
picture's height if that's less. The *small size*, S, is a hundredth of a page, rounded up.

## Calls and options
| Call | What it does |
|-|-|
| `split(picture, heights, options)` | Returns the pages. Each takes the next `PageHeight { max, min }`, and the last of those repeats. `min` may be left out, and doesn't bind the last page. |
| `render(picture, page, paper)` | Draws a page as a new picture, on a blank sheet whose brightness is `paper`. |
| `find_headers(picture, options)` | Returns each occurrence of a header that recurs, to pass as `headers`. It's a guess, so look at it first. |
| `estimate_background(picture)` | Returns the background that `split` would use if you gave none. |

`split` fails with `no_heights`, `bad_height(index)` or `bad_header(index)` for a bad argument. It
fails with `stuck(row)` if it finds no pages that fit, as when a protected rectangle is taller than
a page, or a header and an overlap leave no room.

| Option | Default | Meaning |
|-|-|-|
| `protected` | none | These rectangles are never cut. |
| `headers` | none | Each `Header { top, bottom, until }` is kept whole, and repeated on pages that begin from `bottom` up to `until`, which may be left out. No other header is repeated. |
| `header_gap` | 0 | This many empty rows are left below a repeated header. The rest of that page moves down, with any overlap. The gap can give way, as told below. |
| `seek_headers` | true | Cuts favor the places just above what `find_headers` finds. That alone repeats nothing. |
| `background` | estimated | Give it if you know it, and above all if one solid color covers more than the paper does. |
| `tolerance` | 16 | A pixel that's further than this from the background is ink. |
| `overlap` | page / 50 | This many rows are repeated where a cut crosses detail. |
| `min_gutter` | width / 80 | This is the least blank space between two columns. |
| `max_step` | page / 8, at most the width | This is the most rows between a cut's highest and lowest parts. 0 keeps cuts straight. |
| `seek_backdrop` | false | Backdrop is told from detail, and tables are cut at their rules. |
| `min_backdrop` | width / 12 | This is the shortest line that's backdrop. It's at least 2. |

## How cuts are chosen
If blank bands alone can divide the picture, no ink of either kind is crossed. Within that, `split`
wants these things, in this order:
1. It crosses the least detail.
2. It makes the fewest tight cuts.
3. It crosses the least backdrop.
4. It shortens the fewest header gaps, and by the fewest rows.
5. It uses the fewest pages.
6. It steps the least.
7. It makes full pages that end in wide bands or above headers.

So it will leave a page short to miss ink, unless you give a `min`. Outlines count for much more
than flat color, so a cut that can't avoid a sidebar still goes between its lines of text.

### Tight cuts
A *tight* cut is one that's likely to part a line, such as an item from its price or an accent from
its capital. Call a straight cut *clean* if it crosses no ink and nothing protected. The straight
cuts that cross no ink divide the inked rows into *runs*, even where there's no blank row between
two. A cut is tight if either of these is so:
- It steps, and a clean straight cut could be made at most S rows above its top or below its bottom.
- It's straight, and lies between two neighboring runs, of which one is at most S rows tall, is at
  most a third as tall as the other, and has no more blank rows between it and the other than its
  own height.

A cut that crosses backdrop is also tight if it would be with detail as the only ink.

A tight cut is still made where it avoids ink or a refusal. It gets no overlap and no
`starts_in_ink` for being tight.

### Full pages
A cut may move up to a wider band, but not far. None is more than a fifth of a page above a row
where it could be made instead, straight, with the other cuts left in place and the pages still of
allowed heights. That only counts a row that's no worse for detail, tightness, backdrop or either
page's gap, and that keeps the promise about blank bands. So the page that a tall figure leaves
short is the one just before it, where straight cuts allow. The exception is that a header, given or
found, may draw a cut up to it or keep a cut from stranding it. A cut moves down to fill its page
only to a row that counts.

### A header's gap
A header's gap gives way where all of it would bring a refusal, more ink crossed or more tight cuts.
As few pages as possible lose any of it, and they lose as few rows as possible, so each is exactly
its `max` tall. That comes before the fewest pages, so a gap doesn't shrink just to save or fill a
page. Headers and overlaps never shrink, and a header is never dropped to make room.

## How headers are found
`find_headers` looks for a line that recurs pixel for pixel. It takes the runs of rows between blank
ones. A run is a *mark* of its neighbor, like an accent or a row of dots, if it's at most a third as
tall, has no more blank rows between them than its own height, and is no taller than a hundredth of
the picture's width, rounded up. If both neighbors qualify, it goes with the nearer, or the lower on
a tie. A line and its marks count as one line, so a header has all of them or none. For headers, a
row with no detail counts as blank.

## Ruled tables and colored panels
A table's border, a sidebar, a dark panel and a card on a darker page are all ink. So a cut between
their lines gets an overlap, and may repeat some text. `seek_backdrop` prevents that.

```stet
import local/pagecut { Options, PageHeight, Picture }

fn main() {
  // A table with a border, a rule every 70 rows, and a line of text between each two rules.
  pixels = List.filled_by(600 * 1900, i => {
    (x, y) = (i % 600, i / 600)
    is_line = x == 50 or x == 549 or (y % 70 < 2 and 50 <= x < 550)
    is_text = 30 <= y % 70 < 42 and 150 <= x < 500 and x % 4 == 0
    u8(if is_line or is_text { 0 } else { 255 })
  })

  options = Options { seek_backdrop: true }
  for page in pagecut.split(Picture(600, 1900, pixels), [PageHeight { max: 1000 }], options) {
    for region in page.regions {
      Console.print("{region.kind}: {region.source.height} rows from row {region.source.y}")
    }
  }
}
```
The first page ends with a rule, and the second begins with the same one:
```text
body: 982 rows from row 0
overlap: 2 rows from row 980
body: 918 rows from row 982
```
A row is *spanned* if it has an unbroken line of ink at least half as wide as the picture. A *rule*
is one to S spanned rows with no detail, between two rows that aren't spanned. An *upright* is a
stretch of ink in the row just below a rule, which is at most S wide and touches the rule's line,
even by a corner. A *ruled cut* is straight, just below a rule, and crosses an upright. The next
page repeats the rule as one full-width overlap, below any header and its gap, unless `overlap` is 0
or it repeats a header whose last row is spanned. The gap gives way to the rule. If there's still no
room for it, the cut may be made without it, but then it isn't a ruled cut.

A ruled cut's uprights count as nothing, and its other backdrop counts as in any cut.

## Limits

### The background
- There's one background for the whole picture. Full-width blocks that cover most of it can be taken
  for the paper, and then they get cut without warning. Giving `background` prevents that.

### Lines that can be parted
Pixels can't always show what belongs together, so a cut that isn't tight can still part a line,
without warning.
- A step that saves a page can part one. `max_step: 0` prevents that, so give it for a receipt or a
  table, whose columns are read across.
- A straight cut can part a line from its dots or accents. Runs go across the whole picture, so
  beside another column the dots may be in one run with that column's line, and then the cut below
  them isn't tight. `max_step: 0` doesn't help. Protecting the line prevents it: give a rectangle in
  `protected` that covers the line and its dots.

### Pictures that are refused
- A protected rectangle has to fit on a page with any overlap that the page needs, as beside a
  vertical rule. The overlap never shrinks by itself, so a smaller `overlap` may help.

### Finding headers
- `find_headers` is a guess, as any line that recurs far enough apart can pass for a header.
- It can miss some marks, such as dots that are further from their letters than they're tall, or a
  large accent in a narrow picture. Those count as lines of their own, so a header may lack them,
  have another line's, or be nothing else.
- It finds nothing beside a sidebar or inside a border, where no row is blank, unless you give it
  `seek_backdrop`.

### With `seek_backdrop`
- A noisy scan has little backdrop, since few of its lines are of exactly one brightness.
- A barcode or a solid figure is backdrop, and can be cut without warning unless it's `protected`.
  So can a letter whose strokes are `min_backdrop` long.
- Letters of the background's brightness on a dark panel aren't ink, so they aren't detail unless
  they're smoothed. A `min` can get such letters cut without warning.
- A chart's thin lines can still pass for a table's. Where an axis or a thin bar meets a gridline, a
  cut may be drawn into the chart, without warning, unless it's `protected`.
- A table that's narrow, or has shaded rows or thick sides, may have no ruled cuts. It's still cut
  between its lines of text, but isn't closed.
- A step still needs a gutter with no ink of either kind, so none is made inside a panel.

### Time and memory
These figures are for a picture of 1,000 by 100,000 pixels.
- Usually it takes about a second, and about as much memory again as the picture.
- The worst pictures that were tried, with forty columns of noise or two of opposed wedges, took
  5 s, and can take about 3 GB.
- Staggered columns can take about as much if a `min` forces a cut through ink or a tight one, as
  `split` then searches again with longer steps. That search's memory grows with `max_step`.
- Tall pages of an exact height can take far more than 3 GB. The picture in slow/heights.stet,
  with a `min` and a `max` of 8,000, has taken up to 18 s and 10 GB. With a `max_step` of 30, it
  took 1.3 s and 0.6 GB, for as many pages and no ink crossed.
- Time also grows with `max_step`, up to a page, and by some 10 ms for each page if the heights
  vary. Where the search with longer steps is needed, eighty exact heights that alternate take under
  twice as long as one exact height. What varied heights add grows as the square of the picture's
  height, so for 200,000 rows it's a little over twice as long.
- Heights that are left over cost nothing, unless the search is still hoping for one that will hold
  a tall figure whole, avoid a tight cut or a short gap beside one, or allow a ruled cut. So don't
  list thousands if there may be such a figure or a table.
- With `seek_backdrop`, a picture takes up to about twice as long, and needs room for two more
  copies of itself. The search with longer steps also runs where a `min` forces more backdrop, so
  staggered columns inside a ruled border can then take five times as long.

### Panics
- `split` panics if memory runs out, or if a total of costs overflows 64 bits. By a calculation that
  isn't proved, an overflow takes a picture with more than a hundred million pixels along one side,
  or a `header_gap` and a `max` of over ten billion rows.
- `render` checks its indexes as it runs, and may panic or draw the wrong pixels if it's given a
  page of some other picture.

## What's proved and what's tested

### Proved
These are proved of `split`, for every picture and all options. The claims are at the top of
`split`, and src/promises.stet defines their words.
- Each pixel of the picture is in exactly one `body` region, and no body has anything outside it.
- No page is taller than its `max`, only the last is shorter than its `min`, and each region,
  including a header or an overlap, is within its page's height.
- If straight cuts through blank bands can divide the picture, no cut that's made crosses ink, even
  one that steps.
- If straight cuts that cross no detail can divide the picture, no cut that's made crosses detail.
- A page has `starts_in_ink` exactly when its detail touches detail on an earlier page. It then
  repeats at least the `overlap` rows above each such pixel. No other page has any detail in an
  overlap.
- Each protected rectangle, and each of the caller's headers, is whole on one page. A `header`
  region is all of one of the caller's headers, at the top of its page.
- No region is in the `header_gap` rows below a repeated header, unless its page is exactly its
  `max` tall, and even then none is over the header. All of a page's other regions line up with each
  other as they do in the picture.
- It fails on a bad height or header. Otherwise it returns pages whenever straight cuts can divide
  the picture, and can only fail with `stuck`.
- It always ends. It never panics, unless memory runs out or a total of costs overflows 64 bits in
  `add_costs`.

Here, cuts "can divide the picture" if they miss the protected rectangles and the caller's headers,
and make pages of the allowed heights. A page's height includes any repeated header and the usual
overlap. Its gap may help it to reach its `min`, but isn't counted against its `max`.

It's also proved that `estimate_background` and `find_headers` never panic, and that `split` accepts
the tops and bottoms of the headers that were found.

### Partly proved
It's only partly proved that the best cuts are chosen. `split` lists the places where a cut could
go, and scores each one. It then plans its cuts, and moves some down to fill their pages. Going by
that list and those scores, it's proved that:
- The plan crosses the least detail, then has the fewest tight cuts, and then crosses the least
  backdrop. If those places can divide the picture at all, there is a plan.
- Filling adds no page, shortens no gap, and makes no cut cross more detail or backdrop, or become
  tight. It leaves no cut more than a fifth of a page above a straight place that it could take
  instead, headers aside.

The scores are mostly only tested: how much detail a stepped cut crosses, how much backdrop any cut
crosses, which cuts are tight or ruled, and where a header holds a cut back. Having the fewest short
gaps and the fewest pages is only tested too.

### Where the proofs stop
"Ink" is whatever is further than the tolerance from the background that was given or estimated. So
if the estimate is wrong, the promises hold for the wrong ink. They take the default overlap and the
size of "a page" from the code too, and they rely on the standard library's own claims.

### Only tested
- These rules are checked pixel by pixel on random pictures, with light, dark and gray paper, and
  with options given or left out. The proved rules about pages are tried there too.
  - A page repeats the header that it should.
  - A gap or a usual overlap is no taller than was asked for. A gap is only below a repeated header.
  - A page without `starts_in_ink` repeats the rule above it if there's room, and has no other
    overlap.
  - Regions aren't drawn over each other, and `render` draws just the regions.
- Exhaustive searches show that the steps that are worth taking are all found, and the planned cuts
  are the best of those in the order given above. If clean cuts, straight or stepped, can divide the
  picture, no ink is crossed and there are as few tight cuts as can be. No cut in the pages that are
  returned could be more than a fifth of a page lower, headers aside. With `seek_backdrop` or a gap,
  no division is better for detail, tight cuts, backdrop and short gaps, though where several
  headers are given it's only compared with straight ones.
- The answers to 1,200 random calls without `seek_backdrop` are pinned by a digest, so that any
  change shows. So are 1,200 with it, and 1,200 with a `header_gap`.
- On random calls, `header_gap` changes nothing if no headers are given. Where the second page has
  room for all that's left, it only moves what's below the header. It never brings a refusal, or
  worse cuts than the same call has without it.
- On random receipts, each item is on the same page as its accent and its price.
- On random lines with marks, a header that's found has all of a line and its marks, or none.
- Examples cover most of the rest: the estimate of the background, what else `find_headers` finds,
  which columns an overlap leaves out, the options' defaults, and which row or index a failure
  names.
- The time that large pictures take is only measured, by test/large.stet. slow/compare.sh times them
  without and with `seek_backdrop`, and slow/heights.stet compares exact heights that alternate with
  one.

None of the rules rests on a check at run time.
