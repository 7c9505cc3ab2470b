// Headers that are found among lines with accents and dots.
import pagecut { Header, Options, PageHeight, find_headers, split }
import ./drawings { Patch, box, drawn, text }

const on_white = Options { background: 255 }

fn heading(y: Size) -> List<Patch> { text(y) + [box(120, 130, y, y + 6)] }

fn dots(y: Size) -> List<Patch> { [box(152, 155, y, y + 2), box(160, 163, y, y + 2)] }

fn accent(y: Size) -> List<Patch> { [box(158, 161, y, y + 1), box(156, 159, y + 1, y + 2)] }

test "a header is found with its dots, and isn't printed twice" {
  bodies = [box(150, 160, 100, 890), box(150, 170, 950, 1800)]
  picture = drawn(1900, [20, 920].flat_map(y => heading(y) + dots(y - 4)) + bodies)
  headers = find_headers(picture, on_white)
  expect headers
    == [Header { top: 16, bottom: 32, until: 890 }, Header { top: 916, bottom: 932, until: 1800 }]

  pages = split(picture, [PageHeight { max: 1000 }], Options { ..on_white, headers })
  expect pages.size == 2 and not pages.any(page => page.starts_in_ink)
  expect pages.all(page => page.regions.all(region => region.kind is :body))
}

// A title, a heading and some rows. The title and the first row are longer by `extra`.
fn section(y: Size, extra: Size) -> List<Patch> {
  var patches = heading(y + 30)
  patches += [box(150, 250 + extra, y, y + 12), box(150, 300 + extra, y + 60, y + 72)]
  for row in y + 90..=y + 870 by 30 { patches.push(box(150, 200, row, row + 12)) }
  patches
}

test "the marks of a line that doesn't recur are no header, nor part of one" {
  marks = each(accent(16) + accent(916), dots(76) + dots(976))
  expect find_headers(drawn(1900, section(20, 0) + section(920, 10) + marks), on_white)
    == [Header { top: 50, bottom: 62, until: 932 }, Header { top: 950, bottom: 962, until: 1802 }]
}
