# pagecut
Finds safe places to divide a tall picture, such as a web page, a receipt or a chat, into pages. It
estimates the background, finds the quiet bands and chooses all the cuts together. A cut may step up
or down between side-by-side columns. Where one has to cross ink, the next page repeats a small
overlap.

Add it to a Stet project with `stet add DIR local/pagecut`, where DIR is this folder. Your first
`stet prove` or release then takes about half a minute more, to prove part of the package again.

```stet
import local/pagecut { Options, PageHeight, Picture, Rect }

fn main() {
  // A byte of brightness for each pixel, row by row. This is white, with a line every 30 rows.
  pixels = List.filled_by(600 * 2000, i => {
    is_ink = i / 600 % 30 < 20 and 50 <= i % 600 < 550 and i % 4 == 0
    u8(if is_ink { 0 } else { 255 })
  })

  picture = Picture(600, 2000, pixels)
  options = Options { protected: [Rect { x: 50, y: 700, width: 500, height: 200 }] }
  for page in pagecut.split(picture, [PageHeight { max: 800 }], options) {
    for region in page.regions {
      Console.print("{region.kind}: {region.source.height} rows from row {region.source.y}")
    }
  }
}
```
It prints:
```text
body: 685 rows from row 0
body: 780 rows from row 685
body: 535 rows from row 1465
```
To print a page, draw each region's `source` at the same x and at its `page_y`. The original may be
in color, as the regions are only rectangles. demo/main.stet shows a step, a header and an overlap
on pages that you can read: `stet build demo/main.stet -o tmp/demo && tmp/demo`.

## Calls
| Call | What it does |
|-|-|
| `split(picture, heights, options)` | Returns the pages. Each takes the next `PageHeight { max, min }`, and the last of those repeats. `min` may be left out, and doesn't bind the last page. |
| `find_headers(picture)` | Returns each occurrence of a header that recurs, to pass as `headers`. It's a guess, so look at it first. |
| `render(picture, page, paper)` | Draws a page as a new picture. |
| `estimate_background(picture)` | Returns the paper's brightness, which may be dark. |

A region's `kind` is `body`, `overlap` or `header`, and all three count toward the page's `height`.
So does a `header_gap`, which isn't a region. A page's `starts_in_ink` says whether the cut above it
crossed ink, other than backdrop.

`split` fails with `no_heights`, `bad_height(index)` or `bad_header(index)` for a bad argument. It
fails with `stuck(row)` if it finds no pages that fit, as when a protected rectangle is taller than
a page, or a header and an overlap leave no room. A rectangle has to fit with any overlap that its
page needs, as beside a vertical rule. The overlap never shrinks by itself, so a smaller `overlap`
may help.

| Option | Default | Meaning |
|-|-|-|
| `protected` | none | Rectangles that are never cut. |
| `headers` | none | Each `Header { top, bottom, until }` is kept whole, and repeated on pages that begin from `bottom` up to `until`, which may be left out. |
| `header_gap` | 0 | The empty rows just below a repeated header. The rest of that page moves down, with any overlap or repeated rule. It can give way, as told below. |
| `seek_headers` | true | Cuts favor the places just above what `find_headers` finds. That alone repeats nothing. |
| `background` | estimated | Give it if you know it, and above all if one solid color covers more than the paper does. |
| `tolerance` | 16 | A pixel that's further than this from the background is ink. |
| `overlap` | page / 50 | The rows that are repeated where a cut crosses ink. |
| `min_gutter` | width / 80 | The least blank space between two columns. |
| `max_step` | page / 8, at most the width | The most rows between a cut's highest and lowest parts. 0 keeps cuts straight. |
| `seek_backdrop` | false | Cuts through borders and panels get no usual overlap, and tables are cut at their rules. See below. |
| `min_backdrop` | width / 12 | The shortest line that's backdrop. It's at least 2. |

There's one background for the whole picture. Full-width blocks that cover most of it can be taken
for the paper, and then they get cut without warning. Giving `background` prevents that.

## How cuts are chosen
In order, it wants the least ink crossed, the fewest tight cuts, the fewest pages, the least
stepping, and then full pages that end in wide bands or above headers. So it will leave a page short
to miss ink, unless you give a `min`. Outlines count for much more than flat color, so a cut that
can't avoid a sidebar still goes between its lines of text.

A header's gap gives way where all of it would bring a refusal, more ink crossed or more tight cuts.
As few pages as possible lose any of it, and they lose as few rows as possible, so each is exactly
its `max` tall. That comes before the fewest pages, so a gap never shrinks to save or fill a page.
Headers and overlaps never shrink.

A cut may move up to a wider band, but not far. None is more than a fifth of a page above a row
where it could be made instead, straight, with the other cuts left in place, the pages still of
allowed heights, no more ink crossed, no more tight cuts and no gap shorter. So the page that a tall
figure leaves short is the one just before it, where straight cuts allow. The exception is that a
header, given or found, may draw a cut up to it or keep a cut from stranding it.

A *tight* cut is one that's likely to part a line, such as an item from its price or an accent from
its capital. Call a straight cut *clean* if it crosses no ink and nothing protected. The straight
cuts that cross no ink divide the inked rows into *runs*, even where there's no blank row between
two. Let S be a hundredth of a page, rounded up. A cut is tight if either of these is so:
- It steps, and a clean straight cut could be made at most S rows above its top or below its bottom.
- It's straight, and lies between two neighboring runs, of which one is at most S rows tall, is at
  most a third as tall as the other, and has no more blank rows between it and the other than its
  own height.

A tight cut is still made where it avoids ink or a refusal. It gets no overlap and no
`starts_in_ink` for being tight.

Pixels can't always show what belongs together, so other lines can still be parted, without warning:
- A step that saves a page can part one. `max_step: 0` prevents that, so give it for a receipt or a
  table, whose columns are read across.
- A straight cut can part a line from its dots or accents. Runs go across the whole picture, so
  beside another column the dots may be in one run with that column's line, and then the cut below
  them isn't tight. `max_step: 0` doesn't help. Protecting the line prevents it: give a rectangle in
  `protected` that covers the line and its dots.

A picture of 1,000 by 100,000 pixels takes about a second, and about as much memory again as the
picture. The worst pictures of that size that were tried, with forty columns of noise or two of
opposed wedges, took 5 s, and can take about 3 GB. Staggered columns can take about as much if a
`min` forces a cut through ink or a tight one, as it then searches again with longer steps. That
search's memory grows with `max_step`.

Time also grows with `max_step`, up to a page, and by some 10 ms for each page of that picture if
the heights vary. Where that search with longer steps is needed, eighty exact heights that alternate
take under twice as long as one exact height. What varied heights add grows as the square of the
picture's height, so for 200,000 rows it's a little over twice as long. Heights that are left over
cost nothing, unless the search is still hoping for one that will hold a tall figure whole, or avoid
a tight cut or a short gap beside one. So don't list thousands if there may be such a figure.

## How headers are found
`find_headers` looks for a line that recurs pixel for pixel. It takes the runs of rows between blank
ones. A run is a *mark* of its neighbor, like an accent or a row of dots, if it's at most a third as
tall, has no more blank rows between them than its own height, and is no taller than a hundredth of
the picture's width, rounded up. If both neighbors qualify, it goes with the nearer, or the lower on
a tie. A line and its marks count as one line, so a header has all of them or none.

Other marks can still be missed, such as dots that are further from their letters than they're tall,
or a large accent in a narrow picture. Those count as lines of their own, so a header may lack them,
have another line's, or be nothing else.

## Ruled tables and colored panels
A table's border or a dark panel is ink, so a cut between its lines gets an overlap, and may repeat
some text. `seek_backdrop` prevents that.

```stet
import local/pagecut { Options, PageHeight, Picture }

fn main() {
  // A table with a border, a rule every 70 rows, and a line of text between each two rules.
  pixels = List.filled_by(600 * 1900, i => {
    (x, y) = (i % 600, i / 600)
    is_line = x == 50 or x == 549 or (y % 70 < 2 and 50 <= x < 550)
    is_text = 30 <= y % 70 < 42 and 150 <= x < 500 and x % 4 == 0
    u8(if is_line or is_text { 0 } else { 255 })
  })

  options = Options { seek_backdrop: true }
  for page in pagecut.split(Picture(600, 1900, pixels), [PageHeight { max: 1000 }], options) {
    for region in page.regions {
      Console.print("{region.kind}: {region.source.height} rows from row {region.source.y}")
    }
  }
}
```
The first page ends with a rule, and the second begins with the same one:
```text
body: 982 rows from row 0
overlap: 2 rows from row 980
body: 918 rows from row 982
```
Ink is *backdrop* if it's in an unbroken horizontal or vertical line of at least `min_backdrop`
pixels of exactly its brightness. Other ink is *detail*, as all of it is with the option off. A cut
crosses detail where it parts two pixels of detail that touch, and crosses backdrop where it parts
any other ink. Only crossing detail gives `starts_in_ink` and the usual overlap.

A row is *spanned* if it has an unbroken line of ink at least half as wide as the picture. A *rule*
is one to S spanned rows with no detail, between two rows that aren't spanned. An *upright* is a
stretch of ink in the row just below a rule, which is at most S wide and touches the rule's line,
even by a corner. A *ruled cut* is straight, just below a rule, and crosses an upright. The next
page repeats the rule as one full-width overlap, below any header and its gap, unless `overlap` is 0
or it repeats a header whose last row is spanned. The gap gives way to the rule. If there's still no
room for it, the cut may be made without it, but then it isn't a ruled cut.

If blank bands alone can divide the picture, no ink of either kind is crossed. Within that, it wants
the least detail crossed, the fewest tight cuts, the least backdrop crossed, the fewest short gaps,
and then the rest as above. A ruled cut's uprights count as nothing, and its other backdrop counts
as in any cut.
- A cut that crosses backdrop is also tight if it would be with detail as the only ink.
- A cut moves down to fill its page only where it's no worse for detail, tightness or backdrop, and
  keeps the promise about blank bands.
- A step still needs a gutter with no ink of either kind, so none is made inside a panel.
- For headers, a row with no detail is blank. So `find_headers`, given the option, finds one beside
  a sidebar or inside a border.

Its limits:
- A noisy scan has little backdrop, since few of its lines are of exactly one brightness.
- A barcode or a solid figure is backdrop, and can be cut without warning unless it's `protected`.
  So can a letter whose strokes are `min_backdrop` long.
- A chart's thin lines can still pass for a table's. Where an axis or a thin bar meets a gridline, a
  cut may be drawn into the chart, without warning, unless it's `protected`.
- A table that's narrow, or has shaded rows or thick sides, may have no ruled cuts. It's still cut
  between its lines of text, but isn't closed.
- A large picture takes up to about twice as long, and needs room for two more copies of itself.
  The search with longer steps also runs where a `min` forces more backdrop, so staggered columns
  inside a ruled border can then take five times as long. Left-over heights also take time while
  the search is hoping for a ruled cut.

## What's proved and what's tested
**Proved** of `split`, for every picture and all options. The claims are at the top of `split`, and
src/promises.stet defines their words, with backdrop and detail as they're given above.
- Each pixel of the picture is in exactly one `body` region, and no body has anything outside it.
- No page is taller than its `max`, only the last is shorter than its `min`, and each region,
  including a header or an overlap, is within its page's height.
- If straight cuts through blank bands can divide the picture, no cut that's made crosses ink, even
  one that steps.
- If straight cuts that cross no detail can divide the picture, no cut that's made crosses detail.
- A page has `starts_in_ink` exactly when its detail touches detail on an earlier page. It then
  repeats at least the `overlap` rows above each such pixel. No other page has any detail in an
  overlap.
- Each protected rectangle, and each of the caller's headers, is whole on one page. A `header`
  region is all of one of the caller's headers, at the top of its page.
- No region is in the `header_gap` rows below a repeated header, unless its page is exactly its
  `max` tall, and even then none is over the header. All of a page's other regions line up with each
  other as they do in the picture.
- It fails on a bad height or header. Otherwise it returns pages whenever straight cuts can divide
  the picture, and can only fail with `stuck`.
- It always ends. It never panics, unless memory runs out or a total of costs overflows 64 bits in
  `add_costs`. By a calculation that isn't proved, an overflow takes a picture with more than a
  hundred million pixels along one side, or a `header_gap` and a `max` of over ten billion rows.

Here, cuts "can divide the picture" if they miss the protected rectangles and the caller's headers,
and make pages of the allowed heights. A page's height includes any repeated header and the usual
overlap. Its gap may help it to reach its `min`, but isn't counted against its `max`.

It's also proved that `estimate_background` and `find_headers` never panic, and that `split` accepts
the tops and bottoms of the headers that were found.

**Partly proved:** that the best cuts are chosen. `split` lists the places where a cut could go, and
scores each one. It then plans its cuts, and moves some down to fill their pages. Going by that list
and those scores, it's proved that:
- The plan crosses the least detail, then has the fewest tight cuts, and then crosses the least
  backdrop. If those places can divide the picture at all, there is a plan.
- Filling adds no page, shortens no gap, and makes no cut cross more detail or backdrop, or become
  tight. It leaves no cut more than a fifth of a page above a straight place that it could take
  instead, headers aside.

The scores are mostly only tested: how much detail a stepped cut crosses, how much backdrop any cut
crosses, which cuts are tight or ruled, and where a header holds a cut back. Having the fewest short
gaps and the fewest pages is only tested too.

**Where the proofs stop.** "Ink" is whatever is further than the tolerance from the background that
was given or estimated. So if the estimate is wrong, the promises hold for the wrong ink. They take
the default overlap and the size of "a page" from the code too, and they rely on the standard
library's own claims.

**Only tested:**
- Pixel by pixel on random pictures, with light, dark and gray paper, and with options given or left
  out. The proved rules about pages are tried there too.
  - A page repeats the header that it should.
  - A gap or a usual overlap is no taller than was asked for. A gap is only below a repeated header.
  - A page without `starts_in_ink` repeats the rule above it if there's room, and has no other
    overlap.
  - Regions aren't drawn over each other, and `render` draws just the regions.
- Against exhaustive searches: the steps that are worth taking are all found, and the planned cuts
  are the best of those in the order given above. If clean cuts, straight or stepped, can divide the
  picture, no ink is crossed and there are as few tight cuts as can be. No cut in the pages that are
  returned could be more than a fifth of a page lower, headers aside. With `seek_backdrop` or a gap,
  no division is better for detail, tight cuts, backdrop and short gaps, though where several
  headers are given it's only compared with straight ones.
- With `seek_backdrop` off, 1,200 random calls give the answers that they did before there was such
  an option. With it on, 1,200 more have their answers pinned. Those whose rules have only uprights
  below them give the ones that they did before there was a `header_gap`.
- On random calls, `header_gap` changes nothing if no headers are given. Where the second page has
  room for all that's left, it only moves what's below the header. It never brings a refusal, or
  worse cuts than the same call has without it.
- On random receipts, each item is on the same page as its accent and its price.
- On random lines with marks, a header that's found has all of a line and its marks, or none.
- Mostly by example: the estimate of the background, what else `find_headers` finds, which columns
  an overlap leaves out, the options' defaults, and which row or index a failure names.
- The time that large pictures take is only measured, by test/large.stet. slow/compare.sh times them
  without and with `seek_backdrop`, and slow/heights.stet compares exact heights that alternate with
  one.

None of the rules rests on a check at run time. But `render` checks its indexes as it runs, and may
panic or draw the wrong pixels if it's given a page of some other picture.
