// Ruled tables, panels and sidebars of a realistic size, whose pages the owner has specified.
import pagecut { Header, Options, Picture, Rect, find_headers }

const width = 600
const seeking = Options { background: 255, seek_backdrop: true }

// A box of one brightness.
data Patch { rect: Rect, level: u8 }

fn box(left: Size, right: Size, top: Size, bottom: Size, level: u8 = 0) -> Patch {
  Patch { rect: Rect { x: left, y: top, width: right - left, height: bottom - top }, level }
}

fn text(y: Size, level: u8 = 0) -> List<Patch> {
  List.filled_by(18, i => box(150 + 20 * i, 165 + 20 * i, y, y + 12, level))
}

fn sidebar(rows: Size) -> List<Patch> { [box(0, 100, 0, rows, 200)] }

// A white picture with these boxes, drawn in order.
fn drawn(rows: Size, patches: [Patch]) -> Picture {
  var pixels = List.filled(width * rows, u8(255))
  for Patch { rect, level } in patches {
    for y in rect.y..rect.y + rect.height {
      pixels[y * width + rect.x..y * width + rect.x + rect.width].fill(level)
    }
  }

  Picture.new(width, rows, pixels)
}

fn two_sections() -> List<Patch> {
  [20, 920].flat_map(y => text(y) + [box(120, 130, y, y + 6)])
    + [box(150, 160, 100, 110), box(150, 170, 1000, 1010)]
}

const their_headers: List<Header> = [
  Header { top: 20, bottom: 32, until: 110 },
  Header { top: 920, bottom: 932, until: 1010 },
]

test "a header is found beside a sidebar" {
  picture = drawn(1900, sidebar(1900) + two_sections())
  expect find_headers(picture, seeking) == their_headers
  expect find_headers(picture, Options { background: 255 }).is_empty()
  expect find_headers(drawn(1900, two_sections()), Options { background: 255 }) == their_headers
}

test "a smoothed dashed rule beside a sidebar isn't taken for the header" {
  dashes = [5, 905].flat_map(y => text(y).flat_map(dash => {
    x = dash.rect.x
    [box(x, x + 15, y, y + 1), box(x, x + 15, y + 1, y + 2, 128)]
  }))

  found = find_headers(drawn(1900, sidebar(1900) + dashes + two_sections()), seeking)
  expect found.map(header => header.top) == [20, 920]
}
