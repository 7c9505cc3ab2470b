// Ruled tables, panels and sidebars, in pictures of a realistic size.
import pagecut { Header, Options, PageHeight, Picture, Region, find_headers, split }
import ./drawings {
  Patch, box, cut_rows, drawn, exact, free, heights_of, layout, lines, on_white, overlaps,
  repeat_nothing, ruled_table, sidebar, text, width,
}

const seeking = Options { ..on_white, seek_backdrop: true }

fn long_table() -> Picture { drawn(1900, ruled_table(20, 1840)) }

test "a table is cut below a rule, which the next page repeats" {
  pages = split(long_table(), free, seeking)
  expect cut_rows(pages) == [[932]] and pages[1].height == 970
  expect not pages.any(page => page.starts_in_ink)
  expect pages[1].regions[0]
    == Region { kind: :overlap, source: box(0, width, 930, 932).rect, page_y: 0 }
  expect pages[1].regions.size == 2
}

test "without seek_backdrop, a table's border counts as any other ink" {
  pages = split(long_table(), free, on_white)
  expect cut_rows(pages) == [[1000]] and pages[1].starts_in_ink
  expect overlaps(pages[1]).map(rect => (rect.y, rect.height)) == [(980, 20)]
}

test "a rule isn't repeated below a header that ends with one" {
  options = Options { ..seeking, headers: [Header { top: 20, bottom: 92 }] }
  pages = split(long_table(), free + [PageHeight { max: each(1040, 1100) }], options)
  expect cut_rows(pages) == [[932]] and pages[1].height == 1040 and repeat_nothing(pages)
  expect pages[1].regions[0]
    == Region { kind: :header, source: box(0, width, 20, 92).rect, page_y: 0 }
}

test "a rule is repeated below any other header" {
  options = Options { ..seeking, headers: [Header { top: 20, bottom: 90 }] }
  second = split(long_table(), free + [PageHeight { max: 1040 }], options)[1]
  expect second.regions.map(region => (region.kind, region.source.y, region.page_y))
    == [(:header, 20, 0), (:overlap, 930, 70), (:body, 932, 72)]
}

test "a cut is still made below a rule if the overlap is 0, but nothing is repeated" {
  pages = split(long_table(), free, Options { ..seeking, overlap: 0 })
  expect cut_rows(pages) == [[932]] and pages[1].height == 968 and repeat_nothing(pages)
}

test "all of a rule is repeated, even if the overlap is fewer rows" {
  pages = split(long_table(), free, Options { ..seeking, overlap: 1 })
  expect heights_of(pages) == [932, 970] and not pages.any(page => page.starts_in_ink)
  expect layout(pages[1]) == [(:overlap, 930, 932, 0), (:body, 932, 1900, 2)]
}

test "a rule is left out where there's no room for it" {
  options = Options { ..seeking, protected: [box(0, width, 932, 1900).rect] }
  heights = free + [PageHeight { max: 968 }]
  pages = split(long_table(), heights, options)
  expect heights_of(pages) == [932, 968] and repeat_nothing(pages)
  expect split(long_table(), heights, Options { ..options, seek_backdrop: false }) fails :stuck(_)
}

test "a rule counts toward a page's min" {
  heights = [PageHeight { min: 932, max: 932 }, PageHeight { min: 702, max: 702 }]
  expect cut_rows(split(long_table(), heights, seeking)) == [[932], [1632]]
}

fn dark_panel() -> Picture {
  drawn(1990, [box(0, width, 0, 1990, 40)] + lines(10, 1960, 30, 200))
}

test "a cut between a panel's lines needs no overlap" {
  pages = split(dark_panel(), free, seeking)
  [[row]] = cut_rows(pages) else panic("there isn't one straight cut")
  expect 990 <= row < 1001 and repeat_nothing(pages)
  expect split(dark_panel(), free, on_white).size == 3
}

test "a cut through a panel's text still gets one" {
  pages = split(dark_panel(), [PageHeight { min: 1010, max: 1010 }], seeking)
  expect cut_rows(pages) == [[1010]] and pages[1].height == 1001 and pages[1].starts_in_ink
  expect overlaps(pages[1]) == [box(0, width, 989, 1010).rect]
}

// Such letters aren't ink, so they aren't detail either. README.md gives this as a limit.
test "a min can get letters of the background's brightness cut on a panel, without warning" {
  picture = drawn(1990, [box(0, width, 500, 1500, 40)] + lines(515, 1475, 30, 255))
  pages = split(picture, exact, seeking)
  expect heights_of(pages) == [1000, 990] and repeat_nothing(pages)

  plain = split(picture, exact, on_white)
  expect heights_of(plain) == [1000, 1000, 10] and repeat_nothing([plain[0], plain[2]])
  expect plain[1].starts_in_ink and overlaps(plain[1]) == [box(0, width, 980, 1000).rect]
}

test "an overlap leaves out a column where only backdrop was crossed" {
  picture = drawn(1990, sidebar(1990) + lines(10, 1960, 30))
  pages = split(picture, [PageHeight { min: 1010, max: 1010 }], Options { ..seeking, max_step: 0 })
  expect overlaps(pages[1]) == [box(125, width, 989, 1010).rect]
}

test "a table isn't cut if blank bands can divide the picture" {
  picture = drawn(1900, lines(20, 470, 30) + ruled_table(510, 1420) + lines(1450, 1870, 30))
  pages = split(picture, free, seeking)
  [[upper], [lower]] = cut_rows(pages) else panic("there aren't two straight cuts")
  expect upper <= 510 and lower >= 1422 and repeat_nothing(pages)
}

test "a tight cut in a blank band comes before a cut through backdrop" {
  sidebars = [box(0, 100, 0, 997, 200), box(0, 100, 1000, 1900, 200)]
  picture = drawn(1900, sidebars + [box(150, 156, 985, 997), box(150, 156, 998, 999)])
  pages = split(picture, [PageHeight { min: 950, max: 997 }], seeking)
  expect cut_rows(pages) == [[997]] and repeat_nothing(pages)
}

// Two panels whose only gaps are at rows 960..970 and 980..990, with something in between.
fn staggered_panels(between: [Patch]) -> Picture {
  left: List<Patch> = [box(50, 250, 0, 960, 200), box(50, 250, 970, 1900, 200)]
  right = [box(350, 550, 0, 980, 200), box(350, 550, 990, 1900, 200)]
  drawn(1900, left + right + between)
}

test "a cut steps to miss backdrop, but only in a gutter that has none" {
  pages = split(staggered_panels([]), free, seeking)
  expect pages[1].regions.map(region => region.source.y) == [970, 980] and repeat_nothing(pages)

  joined = split(staggered_panels([box(250, 350, 0, 1900, 220)]), free, seeking)
  expect cut_rows(joined).map(rows => rows.size) == [1] and repeat_nothing(joined)
}

test "an accent isn't parted from its line to cross a sidebar less often" {
  accents = List.filled_by(99, i => box(150, 156, 17 + 20 * i, 19 + 20 * i))
  pages = split(drawn(2000, sidebar(2000) + lines(20, 1980, 20) + accents), free, seeking)
  expect pages.size == 3 and repeat_nothing(pages)
  expect cut_rows(pages).all(rows => rows is [row] and 12 <= row % 20 <= 17)
}

test "a page opens with its own header, though a sidebar comes before it" {
  headers = [Header { top: 20, bottom: 32 }, Header { top: 1010, bottom: 1022 }]
  picture = drawn(1900, sidebar(1900) + text(20) + text(1010))
  pages = split(picture, [PageHeight { min: 1000, max: 1000 }], Options { ..seeking, headers })
  expect heights_of(pages) == [1000, 900]
}

fn two_sections() -> List<Patch> {
  [20, 920].flat_map(y => text(y) + [box(120, 130, y, y + 6)])
    + [box(150, 160, 100, 110), box(150, 170, 1000, 1010)]
}

const their_headers: List<Header> = [
  Header { top: 20, bottom: 32, until: 110 },
  Header { top: 920, bottom: 932, until: 1010 },
]

test "a header is found beside a sidebar" {
  picture = drawn(1900, sidebar(1900) + two_sections())
  expect find_headers(picture, seeking) == their_headers
  expect find_headers(picture, on_white).is_empty()
  expect find_headers(drawn(1900, two_sections()), on_white) == their_headers
}

test "a smoothed dashed rule beside a sidebar isn't taken for the header" {
  dashes = [5, 905].flat_map(y => text(y).flat_map(dash => {
    x = dash.rect.x
    [box(x, x + 15, y, y + 1), box(x, x + 15, y + 1, y + 2, 128)]
  }))

  found = find_headers(drawn(1900, sidebar(1900) + dashes + two_sections()), seeking)
  expect found.map(header => header.top) == [20, 920]
}

test "a chart's gridline doesn't draw the cut through its bars" {
  bars = List.filled_by(6, i => box(160 + 60 * i, 190 + 60 * i, 640, 900, 90))
  chart = bars + [box(140, 560, 760, 761)]
  picture = drawn(1700, sidebar(1700) + lines(20, 590, 30) + lines(940, 1660, 30) + chart)
  pages = split(picture, free, seeking)
  [[row]] = cut_rows(pages) else panic("there isn't one straight cut")
  expect row >= 900 and repeat_nothing(pages)
}

test "underlined headings don't draw the cuts up, beside a sidebar or a line that they don't meet" {
  underlines = List.filled_by(8, i => box(140, 560, 36 + 540 * i, 37 + 540 * i))
  beside = each(sidebar(4000), [box(10, 12, 0, 4000)])
  picture = drawn(4000, beside + lines(20, 3950, 30) + underlines)
  pages = split(picture, [PageHeight { max: 1020 }], seeking)
  expect pages.size == 4 and repeat_nothing(pages)
}

test "a table beside a sidebar is still cut below a rule" {
  pages = split(drawn(1900, sidebar(1900) + ruled_table(20, 1840, left: 110)), free, seeking)
  expect heights_of(pages) == [932, 970] and not pages.any(page => page.starts_in_ink)
  expect overlaps(pages[1]) == [box(0, width, 930, 932).rect]
}
