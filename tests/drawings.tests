// Draws the pictures of a realistic size that the tests share, and reads their pages.
import pagecut { Options, Page, PageHeight, Picture, Rect, RegionKind }

pub const width = 600
pub const on_white = Options { background: 255 }
pub const free: List<PageHeight> = [PageHeight { max: 1000 }]
pub const exact: List<PageHeight> = [PageHeight { min: 1000, max: 1000 }]

// A box of one brightness.
pub data Patch { rect: Rect, level: u8 }

pub fn box(left: Size, right: Size, top: Size, bottom: Size, level: u8 = 0) -> Patch {
  Patch { rect: Rect { x: left, y: top, width: right - left, height: bottom - top }, level }
}

pub fn text(y: Size, level: u8 = 0) -> List<Patch> {
  List.filled_by(18, i => box(150 + 20 * i, 165 + 20 * i, y, y + 12, level))
}

pub fn lines(first: Size, last: Size, pitch: Size, level: u8 = 0) -> List<Patch> {
  List.filled_by((last - first) / pitch + 1, i => first + pitch * i).flat_map(y => text(y, level))
}

pub fn sidebar(rows: Size) -> List<Patch> { [box(0, 100, 0, rows, 200)] }

// A table with two sides, a rule every 70 rows, and two lines of text between each two rules.
pub fn ruled_table(top: Size, bottom: Size, left: Size = 50) -> List<Patch> {
  var patches: List<Patch> = [box(left, left + 2, top, bottom), box(548, 550, top, bottom)]
  for y in top..=bottom by 70 { patches.push(box(left, 550, y, y + 2)) }
  for y in top..bottom by 70 { patches += text(y + 15) + text(y + 40) }
  patches
}

// A white picture with these boxes, drawn in order.
pub fn drawn(rows: Size, patches: [Patch]) -> Picture {
  var pixels = List.filled(width * rows, u8(255))
  for Patch { rect, level } in patches {
    for y in rect.y..rect.y + rect.height {
      pixels[y * width + rect.x..y * width + rect.x + rect.width].fill(level)
    }
  }

  Picture.new(width, rows, pixels)
}

pub fn heights_of(pages: [Page]) -> List<Int> { pages.map(page => page.height) }

// For each cut, the rows of its level parts from left to right. A straight cut has just one.
pub fn cut_rows(pages: [Page]) -> List<List<Int>> {
  pages[1..].map(page => {
    page.regions.filter(region => region.kind is :body).map(region => Int(region.source.y))
  })
}

// Each region's kind, the rows that it's from and up to, and its page_y.
pub fn layout(page: Page) -> List<(RegionKind, Int, Int, Int)> {
  page.regions.map(region => {
    (region.kind, Int(region.source.y), region.source.y + region.source.height, region.page_y)
  })
}

pub fn overlaps(page: Page) -> List<Rect> {
  page.regions.filter(region => region.kind is :overlap).map(region => region.source)
}

// Whether no page starts in ink or has an overlap.
pub fn repeat_nothing(pages: [Page]) -> Bool {
  pages.all(page => not page.starts_in_ink and overlaps(page).is_empty())
}
