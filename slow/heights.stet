// Fails if exact heights that alternate take more than about twice as long as one exact height. It
// wants a quiet machine: `stet build slow/heights.stet -o tmp/heights && tmp/heights`.
import pagecut { Options, PageHeight, Picture, split }

const width = 1000
const height = 100_000

// Three columns of boxes, whose gaps are never level.
fn staggered_boxes() -> Picture {
  var pixels = List.filled(width * height, u8(255))
  for column in 0..3 {
    for y in 8 * column..height {
      start = y * width + 50 + 320 * column
      if (y - 8 * column) % 24 < 18 { pixels[start..start + 200].fill(0) }
    }
  }

  Picture.new(width, height, pixels)
}

fn exactly(rows: Int) -> PageHeight { PageHeight { min: rows, max: rows } }

fn time_of(picture: Picture, heights: [PageHeight], page_count: Int) -> Duration {
  start = Clock.monotonic()
  pages = split(picture, heights, Options { background: 255 })
  if pages.size != page_count or pages.any(page => page.starts_in_ink) {
    panic("the pages are wrong")
  }

  Clock.monotonic() - start
}

fn main() -> u8 {
  picture = staggered_boxes()
  by_turns = List.filled_by(80, page => exactly(1400 - page % 2 * 100))
  var one = 0s, alternating = 0s
  for _ in 0..3 {
    one += time_of(picture, [exactly(1400)], 73)
    alternating += time_of(picture, by_turns, 75)
  }

  Console.print("one height took {one / 3}, and alternating heights {alternating / 3}")
  if alternating <= one * 2 { 0 } else { 1 }
}
