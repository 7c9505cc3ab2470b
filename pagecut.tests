import random
import ./src/sketches { sketch }

fn up_to(height: Int) -> List<PageHeight> { [PageHeight { max: height }] }

fn sources(page: Page, kind: RegionKind) -> List<Rect> {
  page.regions.filter(region => region.kind == kind).map(region => region.source)
}

fn heights_of(laid_out: [Page]) -> List<Int> { laid_out.map(page => page.height) }

// A picture 40 pixels wide, of black bars. The runs are the rows of gap, bar, gap, bar and so on.
fn bars(runs: [Int]) -> Picture {
  var drawing = ""
  for index, run in runs {
    drawing.add(
      "{if index % 2 == 0 { ".".repeat(40) } else { "....{"#".repeat(32)}...." }} ".repeat(run)
    )
  }

  sketch(drawing)
}

test "a picture that fits is one page" {
  whole = Rect { x: 0, y: 0, width: 40, height: 7 }
  laid_out = split(bars([2, 3, 2]), up_to(each(7, Int.max_value())))
  expect laid_out.size == 1 and laid_out[0].regions.map(region => region.source) == [whole]
}

test "a cut backs up to a blank band, on light or dark paper" {
  light = bars([1, 4, 1, 4, 1])
  dark = Picture.new(light.width, light.height, light.pixels.map(pixel => 255 - pixel))
  expect heights_of(split(each(light, dark), up_to(8))) == [6, 5]
}

test "a cut goes in the middle of its band" {
  expect heights_of(split(bars([10, 980, 8, 500, 10]), up_to(1000))) == [994, 514]
}

test "a paragraph break is worth a line or two, but not half a page" {
  expect heights_of(split(bars([0, 940, 20, 30, 2, 500]), up_to(1000)))[0] == 950
  expect heights_of(split(bars([0, 600, 20, 370, 2, 500]), up_to(1000)))[0] == 991
}

// The first cut's choice is a wide band that ends at this row, or a narrow one at row 1000. The
// second is forced by a figure.
fn first_page_with_band(end: Int) -> Int {
  picture = bars([0, end - 20, 20, 998 - end, 2, 500, 2, 998])
  laid_out = split(picture, up_to(1000), Options { background: 255 }) catch _ { return -1 }
  laid_out[0].height
}

// A cut moves up to a wider band by at most a fifth of a page, even if a later one is forced.
test first_page_with_band {
  810 => 800
  809 => 999
}

test "a band that would leave a page too short isn't used" {
  expect heights_of(split(bars([0, 2, 1, 9]), up_to(10)))[0] == 3
  expect heights_of(split(bars([0, 2, 1, 9]), [PageHeight { min: 5, max: 10 }]))[0] == 10
}

test "a cut that can't avoid a sidebar goes between its lines" {
  picture = sketch("+++..... +.+..... +++..... +.+..... +.+..... +.+..... +++.....")
  expect heights_of(split(picture, up_to(5), Options { overlap: 0 }))[0] == 2
}

test "the caller's background overrides the estimate" {
  expect heights_of(split(sketch("# # . . . . ."), up_to(5)))[0] == 5
  expect heights_of(split(sketch("# # . . . . ."), up_to(5), Options { background: 0 }))[0] == 2
}

test "full-width blocks that are taken for the paper are cut without warning, unless it's given" {
  picture = sketch("## ## ## ## ## ## ## ..")
  expect not split(picture, up_to(5))[1].starts_in_ink
  expect split(picture, up_to(5), Options { background: 255 })[1].starts_in_ink
}

test "the caller's tolerance decides what's ink" {
  // The gray line is 127 from the paper.
  picture = sketch("...... ...... ..++.. ..++.. ..++.. ......")
  expect heights_of(split(picture, up_to(4), Options { tolerance: 126 })) == [2, 4]
  expect heights_of(split(picture, up_to(4), Options { tolerance: 127 })) == [4, 2]
}

test "the estimate of the background takes the caller's tolerance" {
  picture = Picture.new(7, 1, [0, 0, 0, 250, 250, 255, 255])
  expect estimate_background(picture) == 250 and estimate_background(picture, 2) == 0
}

test "by default, ink is more than 16 from the background" {
  shade: u8 = each(238, 239)
  picture = Picture.new(1, 6, [255, 255, shade, shade, shade, 255])
  first = split(picture, up_to(4), Options { background: 255 })[0]
  expect first.height == if shade == 238 { 2 } else { 4 }
}

test "a picture with no pixels has no pages" {
  expect split(each(Picture.new(0, 9, []), Picture.new(9, 0, [])), up_to(5)).is_empty()
}

test "heights that no page could have are refused" {
  expect split(bars([3]), []) fails :no_heights
  expect split(bars([3]), up_to(each(0, -1))) fails :bad_height(0)
  expect split(bars([3]), up_to(5) + [PageHeight { min: 6, max: 5 }]) fails :bad_height(1)
}

fn protecting(x: Size, y: Size, width: Size, height: Size) -> Options {
  Options { protected: [Rect { x, y, width, height }] }
}

test "a protected rectangle stays whole, even if that means crossing ink" {
  expect heights_of(split(bars([12]), up_to(8), protecting(3, 5, 1, 6))) == [5, 7]
  expect heights_of(split(bars([0, 5, 2, 5]), up_to(8), protecting(3, 4, 1, 6)))[0] == 4
}

test "a rectangle that's as tall as a page gets one, and a taller one is refused" {
  expect heights_of(split(bars([12]), up_to(6), protecting(0, 2, 9, 6))) == [2, 6, 4]
  expect split(bars([12]), up_to(6), protecting(0, 2, 9, 7)) fails :stuck(2)
}

test "a rectangle that doesn't fit with its overlap is refused, and a smaller overlap helps" {
  ruled = sketch("#... ".repeat(12))
  options = protecting(2, 4, 2, 5)
  expect split(ruled, up_to(6), Options { ..options, overlap: 2 }) fails :stuck(4)
  expect heights_of(split(ruled, up_to(6), Options { ..options, overlap: 1 })) == [4, 6, 4]
}

test "an overlap may show part of a rectangle that's whole on the page before" {
  options = Options { ..protecting(0, 2, 4, 4), overlap: 2 }
  second = split(sketch("#... ".repeat(9)), up_to(6), options)[1]
  expect sources(second, :overlap) == [Rect { x: 0, y: 4, width: 4, height: 2 }]
}

test "only the part of a rectangle that's in the picture is protected" {
  expect heights_of(split(bars([12]), up_to(8), protecting(39, 5, 1 << 56, 1 << 56))) == [5, 7]
  nothing = each(protecting(40, 0, 5, 12), protecting(3, 0, 0, 12), protecting(3, 50, 5, 50))
  expect heights_of(split(bars([12]), up_to(8), nothing)) == [8, 4]
}

test "a cut through ink repeats an overlap, which counts toward the page's height" {
  laid_out = split(bars([0, 20]), up_to(10), Options { overlap: 2 })
  expect heights_of(laid_out) == [10, 10, 4]
  expect laid_out.map(page => page.starts_in_ink) == [false, true, true]
  expect laid_out[1].regions == [
    Region { kind: :overlap, source: Rect { x: 0, y: 8, width: 40, height: 2 }, page_y: 0 },
    Region { kind: :body, source: Rect { x: 0, y: 10, width: 40, height: 8 }, page_y: 2 },
  ]
}

test "only the column whose ink is crossed is repeated" {
  laid_out = split(sketch("#.#.. #.#.. #.... #.#.. #.#.."), up_to(4), Options { overlap: 1 })
  expect sources(laid_out[1], :overlap) == [Rect { x: 0, y: 2, width: 1, height: 1 }]
}

test "an overlap doesn't part a line that's just above the cut" {
  picture = sketch("#.... ###.. #.... #.#.. #.... #.#.. #.#..")
  options = Options { background: 255, overlap: 3, max_step: 0 }
  second = split(picture, [PageHeight { min: 5, max: 5 }], options)[1]
  expect sources(second, :overlap) == [Rect { x: 0, y: 2, width: 5, height: 3 }]
}

test "a page says that it starts in ink even with no overlap" {
  second = split(bars([0, 15]), up_to(10), Options { overlap: 0 })[1]
  expect second.starts_in_ink and sources(second, :overlap).is_empty()
}

test "the default overlap is a fiftieth of a page, and always leaves room" {
  expect heights_of(split(bars([0, 600]), up_to(500))) == [500, 110]
  expect heights_of(split(bars([0, 3]), up_to(1))) == [1, 1, 1]
}

// The rows that the second page repeats, in a picture that's ink all the way down.
fn default_overlap(rows: Int, maxes: [Int]) -> Int {
  heights = maxes.map(most => PageHeight { max: most })
  laid_out = split(bars([0, rows]), heights, Options { background: 255 }) catch _ { return -1 }
  sources(laid_out[1], :overlap).sum(rect => rect.height)
}

// The defaults go by the shortest page after the first, or by the picture if that's shorter.
test default_overlap {
  900, [101]           => 3
  900, [50, 300]       => 6
  900, [500, 100]      => 2
  900, [500, 300, 200] => 4
  900, [500, 200, 300] => 4
  150, [50, 5000]      => 3
}

test "pages of one exact height can have overlaps" {
  exact = [PageHeight { min: 10, max: 10 }]
  expect heights_of(split(bars([0, 20]), exact, Options { overlap: 2 })) == [10, 10, 4]
}

test "an overlap that fills the page is refused only if it's needed" {
  expect split(bars([0, 20]), up_to(10), Options { overlap: 10 }) fails :stuck(10)
  expect split(bars([20]), up_to(10), Options { overlap: 10 }).size == 2
}

// Two columns whose gaps are never level.
const staggered = """
  ##...##
  ##...##
  .....##
  ##...##
  ##...##
  ##.....
  ##...##
  ##...##
  """

test "a cut steps between columns to miss their ink" {
  laid_out = split(sketch(staggered), up_to(6), Options { background: 255, max_step: 2 })
  expect laid_out.map(page => sources(page, :body)) == [
    [Rect { x: 0, y: 0, width: 3, height: 3 }, Rect { x: 3, y: 0, width: 4, height: 5 }],
    [Rect { x: 0, y: 3, width: 3, height: 5 }, Rect { x: 3, y: 5, width: 4, height: 3 }],
  ]
  expect heights_of(laid_out) == [5, 5] and not laid_out[1].starts_in_ink
}

test "columns that have a clear row in common share one level of a step" {
  picture = sketch("#.#.# #...# ....# ..#.# #.#.# #.#.# #.#.. #.#.# #.#.#")
  laid_out = split(picture, up_to(8), Options { background: 255, max_step: 5 })
  expect sources(laid_out[0], :body).map(rect => rect.width) == [3, 2]
}

test "a step keeps to its limits" {
  options = each(Options { max_step: 1 }, Options { max_step: 2, min_gutter: 4 })
  expect split(sketch(staggered), up_to(6), Options { ..options, background: 255 })[1].starts_in_ink
}

// Whether a cut with the default sizes steps between two columns. The left one's only gap is `drop`
// rows above the right one's, which is at the foot of the first page.
fn steps_by_default(width: Int, gutter: Int, page_height: Int, drop: Int) -> Bool {
  rows = page_height + 5
  pixels = List.filled_by(width * rows, i => {
    (x, y) = (i % width, i / width)
    is_ink = if x < 2 { y != page_height - drop - 1 } else { x >= 2 + gutter and y != page_height }
    u8(if is_ink { 0 } else { 255 })
  })

  picture = Picture.new(width, rows, pixels) catch _ { panic("the size is right") }
  laid_out = split(picture, up_to(page_height), Options { background: 255 }) catch _ {
    panic("straight cuts could divide it")
  }

  not laid_out[1].starts_in_ink
}

test steps_by_default {
  // A gutter is an eightieth of the width.
  80, 1, 16, 1  => true
  81, 1, 16, 1  => false
  240, 2, 16, 1 => false
  240, 3, 16, 1 => true
  // A step is at most an eighth of a page,
  40, 1, 32, 4  => true
  40, 1, 32, 5  => false
  40, 1, 33, 5  => true
  // and at most the width.
  5, 1, 80, 5   => true
  5, 1, 80, 6   => false
}

test "a cut steps around protected rectangles that no straight cut could miss" {
  protected = [
    Rect { x: 0, y: 0, width: 15, height: 7 },
    Rect { x: 25, y: 5, width: 15, height: 7 },
  ]
  expect split(bars([12]), up_to(8), Options { protected, max_step: 0 }) fails :stuck(0)
  expect heights_of(split(bars([12]), up_to(8), Options { protected, max_step: 2 })) == [7, 7]
}

test "a step goes lower than it has to, if its page would be too short otherwise" {
  exact = [PageHeight { min: 6, max: 6 }]
  laid_out = split(sketch(staggered), exact, Options { background: 255, max_step: 3 })
  expect not laid_out[1].starts_in_ink
  expect sources(laid_out[0], :body).map(rect => rect.height) == [3, 6]
}

test "a step goes higher than it has to, if the next page would be too short otherwise" {
  // The first page has to end with a step, and the second at row 12, below the left rectangle.
  protected = [
    Rect { x: 0, y: 5, width: 15, height: 7 },
    Rect { x: 25, y: 0, width: 15, height: 7 },
    Rect { x: 0, y: 12, width: 40, height: 8 },
  ]
  heights = [PageHeight { min: each(1, 8), max: 8 }, PageHeight { min: 8, max: 8 }]
  laid_out = split(bars([20]), heights, Options { protected, max_step: 4 })
  expect sources(laid_out[1], :body).first()?.y == 4
}

test "a step is stretched to avoid a tight cut that a min would force" {
  // The shortest step ends at row 5, and the only clean straight cuts part the last row.
  picture = sketch("#.# #.# ..# #.# #.# #.. #.# #.# #.# ... #.#")
  options = Options { background: 255, max_step: 3 }
  expect heights_of(split(picture, [PageHeight { min: 6, max: 9 }], options)) == [6, 8]
}

test "a step isn't stretched to save a page, where a tight cut is forced either way" {
  picture = sketch("#.# ..# #.# #.# #.. #.# ..# ... ..# #.# #.# #.. #.# ... #.. #.#")
  heights = [PageHeight { min: 4, max: 6 }, PageHeight { min: 4, max: 5 }]
  options = Options { background: 255, max_step: 5, overlap: 1 }
  expect heights_of(split(picture, heights, options)) == [4, 5, 4, 5, 2]
}

test "a straight band is preferred to a step that saves no page" {
  picture = sketch("##...## ##...## ....... {staggered}")
  laid_out = split(picture, up_to(8), Options { background: 255, max_step: 2 })
  expect heights_of(laid_out) == [3, 8]
}

// The top row of each page's header, or -1 if it has none.
fn header_tops(laid_out: [Page]) -> List<Int> {
  laid_out.map(page => sources(page, :header).first()?.y else -1)
}

test "a header goes above the overlap, and both count toward the page's height" {
  options = Options { headers: [Header { top: 0, bottom: 2 }], overlap: 1 }
  expect split(bars([0, 17]), up_to(10), options)[1].regions == [
    Region { kind: :header, source: Rect { x: 0, y: 0, width: 40, height: 2 }, page_y: 0 },
    Region { kind: :overlap, source: Rect { x: 0, y: 9, width: 40, height: 1 }, page_y: 2 },
    Region { kind: :body, source: Rect { x: 0, y: 10, width: 40, height: 7 }, page_y: 3 },
  ]
  expect split(bars([0, 18]), up_to(10), options).size == 3
}

test "a header's gap counts toward the page's max and its min" {
  options = Options { headers: [Header { top: 0, bottom: 2 }], header_gap: 3, overlap: 1 }
  expect heights_of(split(bars([0, 14]), up_to(10), options)) == [10, 10]
  expect heights_of(split(bars([15]), up_to(10), options)) == [10, 10]
  expect split(bars([16]), up_to(10), options).size == 3
  exact = [PageHeight { min: 10, max: 10 }]
  expect split(bars([21]), exact, options).map(page => sources(page, :body)[0].y) == [0, 10, 15, 20]
}

test "a gap gives way to cross ink less often, on as few pages as possible" {
  options = Options { headers: [Header { top: 0, bottom: 2 }], header_gap: 3, overlap: 1 }
  expect heights_of(split(bars([0, 15]), up_to(10), options)) == [10, 10]
  exact = [PageHeight { min: 10, max: 10 }]
  expect split(bars([0, 19]), exact, options)
      .filter_map(page => page.regions.last()?.page_y)
      .sorted()
    == [0, 5, 6]
}

test "a gap that leaves no room gives way, however tall it is" {
  options = Options { headers: [Header { top: 0, bottom: 2 }], header_gap: each(3, 1 << 56) }
  expect split(bars([8]), up_to(5), options)[1].regions.map(region => region.page_y) == [0, 2]
  expect heights_of(split(bars([902]), up_to(5), options)) == List.filled(300, 5)
  expect heights_of(split(bars([9]), up_to(9), options)) == [9]
  headers = [Header { top: 0, bottom: 2, until: 5 }]
  expect heights_of(split(bars([9]), up_to(5), Options { ..options, headers })) == [5, 4]
}

test "a gap that helps a page to its min doesn't keep a better step from being found" {
  // Only a stretched step begins above row 8, where the tall header takes over.
  picture = sketch("""
    #...# ..#.# #.#.# #.#.# ..#.. #.#.# #...# #.... #...# #.#.# ..#.#
    #.#.# #.#.# ..... #.#.# #.#.# #.#.# #.#.# #.#.# #.#.# ..#.# ..#.#
    """)
  headers = [Header { top: 0, bottom: 4 }, Header { top: 1, bottom: 2, until: 8 }]
  options = Options { headers, header_gap: each(0, 1), background: 255, max_step: 4 }
  third = split(picture, [PageHeight { min: 4, max: 6 }], options)[2]
  expect sources(third, :body).map(rect => rect.y).sorted().first() == 7
    and sources(third, :body).any(rect => rect.y == 10)
}

test "a gap may be far taller than the picture" {
  huge = 1 << 56
  options = Options { headers: [Header { top: 0, bottom: 2 }], header_gap: huge }
  heights = [PageHeight { min: 3, max: 3 }, PageHeight { min: huge + 6, max: huge + 6 }]
  expect heights_of(split(bars([9]), heights, options)) == [3, huge + 6, huge + 4]
  second = split(bars([9]), up_to(3) + up_to(Int.max_value()), options)[1]
  expect second.regions.map(region => region.page_y) == [0, huge + 2]
}

test "all the rows of a tall header are repeated" {
  options = Options { headers: [Header { top: 1, bottom: 6 }], overlap: 0 }
  expect split(bars([0, 15]), up_to(10), options)[1].regions == [
    Region { kind: :header, source: Rect { x: 0, y: 1, width: 40, height: 5 }, page_y: 0 },
    Region { kind: :body, source: Rect { x: 0, y: 10, width: 40, height: 5 }, page_y: 5 },
  ]
}

test "a header is repeated only over the rows that it heads, and the lowest one wins" {
  given = [Header { top: 22, bottom: 23, until: 35 }, Header { top: 12, bottom: 13, until: 45 }]
  laid_out = split(bars([0, 57]), up_to(10), Options { headers: given, overlap: 0 })
  expect header_tops(laid_out) == [-1, -1, 12, 22, 12, -1]
}

test "a page that opens with a header repeats no other" {
  given = [Header { top: 0, bottom: 2 }, Header { top: 11, bottom: 13 }]
  laid_out = split(bars([0, 2, 1, 6, 2, 2, 1, 4]), up_to(10), Options { headers: given })
  expect header_tops(laid_out) == [-1, -1] and heights_of(laid_out) == [10, 8]
}

test "a header isn't stranded at the foot of a page" {
  picture = bars([0, 15, 1, 2, 1, 9])
  expect heights_of(split(picture, up_to(20)))[0] == 19
  options = Options { headers: [Header { top: 16, bottom: 18 }] }
  expect heights_of(split(picture, up_to(20), options))[0] == 16
}

test "a cut above a header is worth a quarter of a page, and no more" {
  top: Size = each(32, 28)
  options = Options { headers: [Header { top, bottom: top + 1, until: 0 }], overlap: 0 }
  picture = bars([0, top - 1, 1, 39 - top, 1, 9])
  expect heights_of(split(picture, up_to(40), options))[0] == if top == 32 { 32 } else { 40 }
}

test "a header draws a cut up by more than a fifth of a page, if that wastes no paper" {
  picture = bars([0, 19, 1, 19, 1, 9, 1, 40])
  expect heights_of(split(picture, up_to(40))) == [40, 10, 40]
  options = Options { headers: [Header { top: 20, bottom: 21, until: 0 }] }
  expect heights_of(split(picture, up_to(40), options)) == [20, 30, 40]
}

test "a header that already opens a page doesn't draw a cut up and leave that page blank" {
  // It's below the top margin, or below the margin that follows a figure.
  above: Size = each(0, 40)
  picture = bars([0, above, 4, 2, 1, 20, 1, 8, 1, 5, 1, 40])
  options = Options { headers: [Header { top: above + 4, bottom: above + 6, until: 0 }] }
  expect heights_of(split(picture, up_to(40), options)).last_items(3) == [37, 6, 40]
}

test "a cut isn't moved down to where it would strand a header" {
  // The header touches the line above it, so no cut can go between them.
  picture = bars([0, 19, 1, 19, 1, 9, 1, 40])
  options = Options { headers: [Header { top: 37, bottom: 39, until: 0 }] }
  expect heights_of(split(picture, up_to(40), options)) == [20, 30, 40]
}

test "a header that's empty, outside the picture or as tall as a page is refused" {
  bad = each(Header { top: 3, bottom: 3 }, Header { top: 8, bottom: 10 })
  expect split(bars([9]), up_to(5), Options { headers: [bad] }) fails :bad_header(0)
  tall = Header { top: 0, bottom: 5 }
  expect split(bars([9]), up_to(5), Options { headers: [tall] }) fails :stuck(5)
}

// A header at rows 0 and 17, each followed by lines that are one row tall.
fn two_sections() -> Picture {
  header = ".##.#... .#..#... ........ "
  lines = ".###.... ........ "
  sketch("{header}{lines.repeat(7)}{header}{".#...... ........ ".repeat(7)}")
}

test "a cut favors the place above a header that recurs, and repeats nothing unasked" {
  expect heights_of(split(two_sections(), up_to(22))) == [17, 17]
  expect heights_of(split(two_sections(), up_to(22), Options { seek_headers: false })) == [22, 12]
  expect header_tops(split(two_sections(), up_to(12))) == [-1, -1, -1]
}

test "the headers that were found can be repeated" {
  found = find_headers(two_sections())
  expect found
    == [Header { top: 0, bottom: 2, until: 16 }, Header { top: 17, bottom: 19, until: 33 }]
  expect header_tops(split(two_sections(), up_to(10), Options { headers: found }))
    == [-1, 0, -1, 17]
}

test "a rule with a smoothed edge isn't taken for the header" {
  rule = "######## ++++++++ ........ "
  header = ".##.#... .#..#... ........ "
  lines = ".###.... ........ ".repeat(5)
  picture = sketch("{rule}#....... ........ {header}{lines}{rule}{lines}{header}{lines}")
  expect find_headers(picture, Options { background: 255 }).map(found => found.top) == [5, 31]
}

test "the header is found below any rule, however it's dashed or smoothed" (seed: u64) {
  var rng = random.new(seed)
  background = rng.below(256)
  ink = (background + 17 + rng.below(223)) % 256

  // A renderer shades each pixel by how much of it is covered, here in tenths across and down.
  across = List.filled_by(8, _ => rng.below(11))
  down = List.filled_by(1 + rng.below(4), _ => rng.below(11))
  rule = down.flat_map(
    tall => across.map(wide => u8(background + (ink - background) * tall * wide / 100))
  )
  gap = List.filled(8, u8(background))
  text = two_sections().pixels.map(pixel => u8(if pixel == 0 { ink } else { background }))
  pixels = rule + gap + text[..17 * 8] + rule + gap + text[17 * 8..]
  found =
    find_headers(Picture.new(8, pixels.size / 8, pixels), Options { background: u8(background) })
  expect found.map(header => header.top) == [down.size + 1, 2 * down.size + 19]
}

test "headers are sought with the caller's background and tolerance" {
  gray = Picture.new(8, 34, two_sections().pixels.map(pixel => max(pixel, 200)))
  expect find_headers(gray, Options { tolerance: 54 }).size == 2
  expect find_headers(gray, each(Options { tolerance: 55 }, Options { background: 0 })).is_empty()

  // Specks in the blank rows hide the header, unless they're within the tolerance.
  specked = Picture.new(8, 34, List.filled_by(8 * 34, i => {
    if i % 8 == 7 { 200 } else { two_sections().pixels[i] }
  }))

  expect heights_of(split(specked, up_to(22), Options { tolerance: 55 })) == [17, 17]
}

test "a rendered page has its header, then its overlap, and then its body" {
  picture = sketch("#.. .#. ..# #.# ### .## ##. .#.")
  options = Options { headers: [Header { top: 0, bottom: 3 }], background: 255, overlap: 1 }
  second = split(picture, [PageHeight { min: 6, max: 6 }], options)[1]
  expect render(picture, second, 128) == sketch("#.. .#. ..# .## ##. .#.")
  expect second.regions.map(region => region.kind) == [:header, :overlap, :body]
}

test "a rendered page has its regions, and paper beside a step" {
  picture = sketch(staggered)
  second = split(picture, up_to(6), Options { background: 255, max_step: 2 })[1]
  expect render(picture, second, 128) == sketch("##.++++ ##.++++ ##..... ##...## ##...##")
}

test "the largest sizes that can be asked for don't overflow" {
  huge = 1 << 56
  options = Options {
    overlap: huge,
    max_step: huge,
    min_gutter: each(1, huge),
    tolerance: each(0, 255),
  }

  heights = [PageHeight { max: 3 }, PageHeight { min: Int.max_value(), max: Int.max_value() }]
  expect split(sketch(staggered), heights, options).size == 2
}

test "heights for pages that are never reached take no time" {
  picture = Picture.new(1, 30_000, List.filled(30_000, u8(255)))
  left_and_right = List.filled_by(30_000, page => PageHeight { max: 9000 + page % 2 })
  expect heights_of(split(picture, left_and_right)) == [9000, 9001, 9000, 2999]
}

// A search whose time grew with the list would run out of time here.
test "any long list of heights is only read as far as it's needed" (seed: u64) {
  var rng = random.new(seed)

  // With a vertical rule, every cut crosses ink.
  picture = sketch([".... ", "#... "][rng.below(2)].repeat(20_000))
  heights = List.filled_by(20_000, _ => {
    PageHeight { min: 1 + rng.below(2), max: 4000 + rng.below(4000) }
  })

  // Each page is full, unless its cut backs up to be a hundredth of a page from the picture's end.
  laid_out = split(picture, heights)
  for page in 0..laid_out.size - 1 {
    next_body = sources(laid_out[page + 1], :body)[0]
    expect laid_out[page].height == heights[page].max or next_body.y == 20_000 - 40
  }
}

// So would one that went through the whole picture for each page.
test "a page of a nearly exact height only takes time for the rows that it can reach" {
  var rng = random.new(each(1, 2, 3))
  picture = Picture.new(1, 200_000, List.filled(200_000, u8(255)))
  heights = List.filled_by(20_000, page => {
    most = 10 + rng.below(10)
    PageHeight { min: most - Int(page % 200 == 0), max: most }
  })

  // No row is better than another, so each page is full.
  made = heights_of(split(picture, heights))
  expect made.sum() == 200_000
  for page in 0..made.size - 1 { expect made[page] == heights[page].max }
}

// A vertical rule, and two columns whose gaps are never level.
fn ruled_columns(rows: Int) -> Picture { sketch("#.#.. #.#.# #...# #.#.# ".repeat(rows / 4)) }

test "a max_step that's far more than a page takes no more time" {
  picture = ruled_columns(100_000)
  expect split(picture, up_to(20), Options { background: 255, max_step: 1 << 56 })
    == split(picture, up_to(20), Options { background: 255, max_step: 20 })
}

// Work that grew with an option, beyond what a page can use, would run out of time here.
test "sizes past what could matter give the same pages, and soon" {
  picture = ruled_columns(100_000)
  usual = Options { background: 255, max_step: 2, min_gutter: 1, overlap: 1 }
  huge = 1 << 56
  (excessive, enough) = each(
    (Options { ..usual, min_gutter: huge }, Options { ..usual, min_gutter: 5 }),
    (Options { ..usual, max_step: huge }, Options { ..usual, max_step: 4 }),
    (Options { ..usual, overlap: huge }, Options { ..usual, overlap: 4 }),
  )

  expect (split(picture, up_to(4), excessive) catch _ { [] })
    == (split(picture, up_to(4), enough) catch _ { [] })
}

test "a picture with no pixels has no headers" {
  expect find_headers(each(Picture.new(0, 9, []), Picture.new(9, 0, []))).is_empty()
}

test "a failure's message says where the trouble is" {
  expect "{SplitError.stuck(120)}".contains("row 120")
  expect "{SplitError.bad_height(2)}".contains("page height 2")
  expect "{SplitError.bad_header(3)}".contains("header 3")
  wrong = WrongSize { width: 2, height: 2, pixel_count: 3 }
  expect "{wrong}" == "3 pixels don't make a picture of 2 by 2"
}

// Whether a header is found beside a vertical line that's this tall, and would otherwise hide it.
fn is_backdrop(width: Int, tall: Int, min_backdrop: BackdropLength?) -> Bool {
  pixels = List.filled_by(width * 60, i => {
    (x, y) = (i % width, i / width)
    is_line = x == width - 1 and 2 <= y < 2 + tall
    is_ink = is_line or (x, y % 30) is (0, 0) | (1, 1) or (x, y) is (0, 20) | (1, 50)
    u8(if is_ink { 0 } else { 255 })
  })

  picture = Picture.new(width, 60, pixels) catch _ { panic("the size is right") }
  not find_headers(picture, Options { seek_backdrop: true, min_backdrop }).is_empty()
}

test is_backdrop {
  // By default, a line is a twelfth of the width, rounded up,
  48, 3, none => false
  48, 4, none => true
  49, 4, none => false
  // and at least 2 pixels.
  9, 1, none  => false
  9, 2, none  => true
  48, 3, 3    => true
  48, 4, 5    => false
}
