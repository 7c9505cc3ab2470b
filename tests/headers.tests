// Repeated headers and the gaps below them, in pictures of a realistic size.
import pagecut { Header, Options, Page, PageHeight, Picture, RegionKind, render, split }
import ./drawings {
  Patch, box, cut_rows, drawn, exact, free, heights_of, layout, lines, on_white, overlaps,
  repeat_nothing, ruled_table, sidebar, text, width,
}

const spaced = Options { ..on_white, header_gap: 10, headers: [Header { top: 20, bottom: 32 }] }

fn first_page_of(rows: Int) -> List<PageHeight> { [PageHeight { min: rows, max: rows }] + free }

fn the_list(rows: Size = 1500, last_line: Size = 1470) -> Picture {
  drawn(rows, text(20) + lines(60, last_line, 30))
}

fn short_table() -> Picture { drawn(1500, ruled_table(20, 1420)) }

test "of two headers with the same top, the one that was given later is repeated" {
  (short, tall) = (Header { top: 20, bottom: 32 }, Header { top: 20, bottom: 72 })
  (earlier, later, height) = each((short, tall, 752), (tall, short, 712))
  pages = split(the_list(), first_page_of(800), Options { ..on_white, headers: [earlier, later] })
  expect heights_of(pages) == [800, height] and repeat_nothing(pages)
  expect layout(pages[1])[0] == (:header, 20, later.bottom, 0)
}

test "a gap is left below a repeated header, and is plain paper" {
  pages = split(the_list(), first_page_of(800), spaced)
  expect heights_of(pages) == [800, 722]
  expect layout(pages[0]) == [(:body, 0, 800, 0)]
  expect layout(pages[1]) == [(:header, 20, 32, 0), (:body, 800, 1500, 22)]
  expect render(the_list(), pages[1], 200).rows(12, 22).all(pixel => pixel == 200)
}

test "there's no gap by default" {
  options = Options { ..on_white, headers: spaced.headers }
  second = split(the_list(), first_page_of(800), options)[1]
  expect second.height == 712 and layout(second) == [(:header, 20, 32, 0), (:body, 800, 1500, 12)]
}

test "an overlap goes below the gap" {
  second = split(the_list(), first_page_of(786), spaced)[1]
  expect second.height == 756 and second.starts_in_ink
  expect layout(second) == [(:header, 20, 32, 0), (:overlap, 766, 786, 22), (:body, 786, 1500, 42)]
}

test "a page that repeats no header has no gap" {
  options = Options { ..spaced, headers: [Header { top: 20, bottom: 32, until: 700 }] }
  second = split(the_list(), first_page_of(800), options)[1]
  expect second.height == 700 and layout(second) == [(:body, 800, 1500, 0)]
}

test "each page that repeats the header has one gap" {
  protected =
    [(0, 800), (800, 1500), (1500, 2200)].map(((top, end)) => box(0, width, top, end).rect)
  pages = split(the_list(2200, 2160), free, Options { ..spaced, protected })
  expect heights_of(pages) == [800, 722, 722]
  expect layout(pages[1]) == [(:header, 20, 32, 0), (:body, 800, 1500, 22)]
  expect layout(pages[2]) == [(:header, 20, 32, 0), (:body, 1500, 2200, 22)]
}

const ruled = Options { ..spaced, headers: [Header { top: 35, bottom: 47 }], seek_backdrop: true }

test "a repeated rule goes below the gap" {
  second = split(short_table(), first_page_of(722), ruled)[1]
  expect second.height == 802 and not second.starts_in_ink
  expect layout(second) == [(:header, 35, 47, 0), (:overlap, 720, 722, 22), (:body, 722, 1500, 24)]
}

// The second page of a table that has to be cut just below a rule.
fn below_rule(most: Int) -> List<(RegionKind, Int, Int, Int)> {
  heights = [PageHeight { min: 722, max: 722 }, PageHeight { max: most }]
  options = Options { ..ruled, protected: [box(0, width, 722, 1500).rect] }
  layout(split(short_table(), heights, options)[1])
}

test "the gap gives way to a rule, which is left out only if that leaves no room for it" {
  expect below_rule(801) == [(:header, 35, 47, 0), (:overlap, 720, 722, 21), (:body, 722, 1500, 23)]
  expect below_rule(791) == [(:header, 35, 47, 0), (:body, 722, 1500, 13)]
}

test "the columns after a stepped cut move down together" {
  left: List<Patch> = [box(50, 250, 60, 800), box(50, 250, 810, 1480)]
  right = [box(350, 550, 60, 780), box(350, 550, 790, 1480)]
  pages = split(drawn(1500, text(20) + left + right), free, spaced)
  expect heights_of(pages) == [800, 732]
  expect layout(pages[1]) == [(:header, 20, 32, 0), (:body, 800, 1500, 32), (:body, 790, 1500, 22)]
  expect pages[1].regions[1].source.contains(50, 810)
    and pages[1].regions[2].source.contains(350, 790)
}

test "the gap gives way to keep a figure whole" {
  picture = drawn(1890, text(20) + [box(50, 550, 60, 900), box(50, 550, 902, 1890)])
  pages = split(picture, free, spaced)
  expect heights_of(pages) == [902, 1000] and not pages[1].starts_in_ink
  expect layout(pages[1]) == [(:header, 20, 32, 0), (:body, 902, 1890, 12)]
}

const short_pages: List<PageHeight> = [PageHeight { min: 800, max: 800 }, PageHeight { max: 716 }]

test "the gap gives way to avoid a refusal, and keeps the rows that fit" {
  pages =
    split(the_list(), short_pages, Options { ..spaced, protected: [box(0, width, 800, 1500).rect] })
  expect heights_of(pages) == [800, 716] and not pages[1].starts_in_ink
  expect layout(pages[1]) == [(:header, 20, 32, 0), (:body, 800, 1500, 16)]
}

test "the gap doesn't give way to save a page" {
  pages = split(the_list(), short_pages, spaced)
  expect pages.size == 3 and not pages.any(page => page.starts_in_ink)
  expect pages[1..].all(
    page => layout(page)[1..].map(region => (region.0, region.3)) == [(:body, 22)]
  )
}

test "a gap that has to give way doesn't give more, to save a page" {
  // Only the figure's page is too tall with its gap, by 2 rows. The last line would take 5 more.
  boxes = [box(50, 550, 60, 900), box(50, 550, 902, 1882), box(50, 550, 1885, 1887)]
  pages = split(drawn(1887, text(20) + boxes), free, spaced)
  expect pages.size == 3 and not pages.any(page => page.starts_in_ink)
  expect layout(pages[1]) == [(:header, 20, 32, 0), (:body, 902, 1882, 20)]
}

test "a gap can help pages to their min, so that blank bands divide the picture" {
  figures = [box(50, 550, 60, 999), box(50, 550, 1001, 1977), box(50, 550, 1979, 2500)]
  picture = drawn(2500, text(20) + figures)
  pages = split(picture, exact, spaced)
  expect heights_of(pages) == [1000, 1000, 544] and repeat_nothing(pages)
  expect cut_rows(pages) == [[1000], [1978]]

  cramped = split(picture, exact, Options { ..spaced, header_gap: 0 })
  expect cut_rows(cramped) == [[1000], [1988]] and repeat_nothing(cramped[..2])
  expect cramped[2].starts_in_ink and overlaps(cramped[2]) == [box(0, width, 1968, 1988).rect]
}

// The page_y of each page's body.
fn body_offsets(pages: [Page]) -> List<Int> {
  pages.flat_map(page => page.regions.filter(r => r.kind is :body).map(r => r.page_y))
}

test "beside a sidebar, a gap gives way to save a cut" {
  options = Options { ..spaced, seek_backdrop: true }
  pages = split(drawn(1975, sidebar(1975) + text(20) + lines(60, 1950, 30)), free, options)
  expect heights_of(pages) == [990, 1000] and repeat_nothing(pages)
  expect body_offsets(pages) == [0, 15]

  without_sidebar = split(the_list(1975, 1950), free, options)
  expect body_offsets(without_sidebar) == [0, 22, 22] and repeat_nothing(without_sidebar)
}
