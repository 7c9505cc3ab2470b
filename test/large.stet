// Splits pictures of a realistic size, checks the pages, and prints how long each took. Those with
// backdrop get seek_backdrop. With the argument `both`, each is split without it and with it.
import pagecut { Header, Options, Page, PageHeight, Picture, split }
import random { Rng }

const width = 1000
const height = 100_000
const page_height = 1400

fn paint(edit pixels: [u8], left: Int, right: Int, top: Int, bottom: Int, level: u8) {
  for y in top..min(bottom, height) { pixels[y * width + left..y * width + right].fill(level) }
}

// Lines of upright strokes, with a gap of 6 rows after each.
fn write_lines(edit pixels: [u8], left: Int, right: Int, top: Int, edit rng: Rng) {
  for y in top..height by 24 {
    for x in left..right - rng.below(60) by 5 {
      paint(edit pixels, x, x + 2, y + rng.below(6), y + 18, 20)
    }
  }
}

// Three columns, whose gaps are level with each other only if the stagger is 0. They're on or
// beside a panel of this width.
fn text(stagger: Int, panel: Int = 0) -> Picture {
  var pixels = List.filled(width * height, u8(255)), rng = random.new(1)
  paint(edit pixels, 0, panel, 0, height, 200)
  for column in 0..3 {
    write_lines(edit pixels, 40 + 320 * column, 320 + 320 * column, stagger * column, edit rng)
  }

  Picture.new(width, height, pixels) catch _ { panic("the size is right") }
}

// A table with a border, and a rule below every tenth line.
fn ruled_table() -> Picture {
  var pixels = copy text(0).pixels
  for x in [20, 978] { paint(edit pixels, x, x + 2, 0, height, 20) }
  for y in 20..height by 240 { paint(edit pixels, 20, 980, y, y + 2, 20) }
  Picture.new(width, height, pixels) catch _ { panic("the size is right") }
}

// Lines with accents, and after every three pages of them a figure that forces a cut.
fn accents_and_figures() -> Picture {
  var pixels = List.filled(width * height, u8(255))
  for start in 0..height by 4 * page_height + 20 {
    figure = start + 3 * page_height + 20
    for y in start + 40..figure by 20 {
      paint(edit pixels, 50, 56, y, y + 2, 20)
      paint(edit pixels, 50, 950, y + 3, y + 15, 20)
    }

    paint(edit pixels, 50, 950, figure, figure + page_height - 10, 20)
  }

  Picture.new(width, height, pixels) catch _ { panic("the size is right") }
}

// Strips of noise side by side, where every cut crosses ink and many are worth stepping.
fn noise(strips: Int) -> Picture {
  var pixels = List.filled(width * height, u8(255)), rng = random.new(1)
  pitch = width / strips
  for y in 0..height {
    for strip in 0..strips {
      start = y * width + strip * pitch
      pixels[start..start + pitch - 15].copy_from(rng.bytes(pitch - 15))
    }
  }

  Picture.new(width, height, pixels) catch _ { panic("the size is right") }
}

// What each of a picture's cuts has to cross.
type Crossed = nothing | backdrop | detail

// With a gap, the first line is repeated as a header.
fn timed(name: Str, picture: Picture, heights: [PageHeight], crossed: Crossed, gap: Size = 0) {
  var options = Options {
    background: if crossed is :nothing { none } else { 255 },
    header_gap: gap,
  }

  if gap > 0 {
    options.headers.push(Header { top: 0, bottom: 18 })
    options.overlap = page_height / 50  // The default would grow with a page that has a tall gap.
  }

  var times = List<Text>()
  for seek_backdrop in [false, true] {
    if Env.args().is_empty() and seek_backdrop != (crossed is :backdrop) { continue }
    options.seek_backdrop = seek_backdrop
    start = Clock.monotonic()
    pages = split(picture, heights, options)
    setting = if seek_backdrop { " with seek_backdrop" } else { "" }
    times.push("{pages.size} pages in {Clock.monotonic() - start}{setting}")

    is_clean = crossed is :nothing or (crossed is :backdrop and seek_backdrop)
    if pages.sum(body_area) != width * height { panic("the bodies don't add up to the picture") }
    for index, page in pages {
      if page.height > heights[min(index, heights.size - 1)].max { panic("a page is too tall") }
    }

    if pages[1..].any(page => page.starts_in_ink == is_clean) {
      panic("a cut is in the wrong place")
    }
  }

  Console.print("{name}: {times.join(", and ")}")
}

fn body_area(page: Page) -> Int {
  page.regions.sum(region => Int(region.kind is :body) * region.source.width * region.source.height)
}

fn main() {
  same = [PageHeight { max: page_height }]
  level = text(0)
  timed("level columns", level, same, :nothing)
  timed(
    "100 different heights",
    level,
    List.filled_by(100, i => PageHeight { max: page_height - i }),
    :nothing,
  )
  left_and_right = List.filled_by(4000, i => PageHeight { max: page_height - i % 2 * 100 })
  timed("4,000 alternating heights", level, left_and_right, :nothing)
  timed("staggered columns", text(9), same, :nothing)
  timed("stretched steps", text(9), [PageHeight { min: page_height, max: page_height }], :nothing)
  timed("accents and figures", accents_and_figures(), same, :nothing)
  timed("a sidebar", text(0, panel: 20), same, :backdrop)
  timed("a sidebar and staggered columns", text(9, panel: 20), same, :backdrop)
  timed("a full-width panel", text(0, panel: width), same, :backdrop)
  timed("a ruled table", ruled_table(), same, :backdrop)
  nearly_full = [PageHeight { min: page_height - 50, max: page_height }]
  timed("a ruled table on nearly full pages", ruled_table(), nearly_full, :backdrop)
  for header_gap in [10, 1 << 56] {
    heights = same[..] + [PageHeight { max: page_height + header_gap }]
    timed("a header's gap of {header_gap}", ruled_table(), heights, :backdrop, header_gap)
  }

  timed("a gap that gives way on each page", ruled_table(), same, :backdrop, 1 << 56)
  timed("2 strips of noise", noise(2), same, :detail)
  timed("40 strips of noise", noise(40), same, :detail)
}
