// Where the cuts go among lines, columns and figures, in pictures of a realistic size.
import pagecut { Options, Page, PageHeight, Rect, Region, render, split }
import random
import ./drawings {
  Patch, box, cut_rows, drawn, exact, free, heights_of, lines, on_white, repeat_nothing,
}

// Splits a picture of these boxes, and expects no ink to be crossed.
fn pages_of(
  rows: Size,
  boxes: [Patch],
  heights: [PageHeight],
  protected: [Rect] = [],
) -> List<Page> {
  pages = split(drawn(rows, boxes), heights, Options { ..on_white, protected })
  expect repeat_nothing(pages)
  pages
}

fn are_on_one_page(pages: [Page], boxes: [Patch]) -> Bool {
  rects = boxes.map(patch => patch.rect)
  pages.any(page => rects.all(rect => page.regions.any(region => {
    region.source.contains(rect.x, rect.y)
      and region.source.contains(rect.x + rect.width - 1, rect.y + rect.height - 1)
  })))
}

// Each item is followed by its price, which is a little lower.
fn receipt() -> List<Patch> {
  List
    .filled_by(99, line => 8 + 20 * line)
    .flat_map(y => [box(50, 250, y, y + 12), box(480, 550, y + 2, y + 15)])
}

// Each accent is followed by the line below it.
fn accented_lines() -> List<Patch> {
  List
    .filled_by(99, line => 17 + 20 * line)
    .flat_map(y => [box(50, 56, y, y + 2), box(50, 550, y + 3, y + 15)])
}

test "an item isn't parted from its price to save a page" {
  pages = pages_of(1990, receipt(), free)
  expect cut_rows(pages).map(rows => rows.size) == [1, 1]
  for line in receipt().chunks(2) { expect are_on_one_page(pages, line) }
}

test "an accent isn't parted from its line to save a page" {
  pages = pages_of(2000, accented_lines(), free)
  expect pages.size == 3
  for line in accented_lines().chunks(2) { expect are_on_one_page(pages, line) }
}

// This goes by how the lines were drawn, and not by the rule about tight cuts. Each has a small
// accent close above its item, and a price that's up to three rows lower.
test "no receipt's line is parted, whatever its pitch and however full its pages" (seed: u64) {
  var rng = random.new(seed)
  accent = 1 + rng.below(3)
  capital = 9 + rng.below(6)
  item = 2 * accent
  pitch = item + capital + 8 + rng.below(6)
  top = rng.below(pitch)
  entries = List.filled_by(60, line => {
    y = top + pitch * line
    accent_top = y + rng.below(accent + 1)
    price = y + item + rng.below(4)
    [
      box(50, 56, accent_top, accent_top + accent),
      box(50, 250, y + item, y + item + capital),
      box(480, 550, price, price + capital),
    ]
  })

  rows = top + 60 * pitch
  pages =
    pages_of(rows, entries.flat_map(line => line), [PageHeight { max: rows / 2 + rng.below(4) }])
  for line in entries { expect are_on_one_page(pages, line) }
}

test "a tight cut is still made where it avoids ink" {
  expect cut_rows(pages_of(2000, accented_lines(), exact)) == [[1000]]
  expect cut_rows(pages_of(1990, receipt(), exact)) == [[1000, 990]]
}

test "a step that's far from any clean straight cut still saves a page" {
  left = [(20, 800), (820, 1000), (1010, 1200), (1220, 1970)]
  right = [(20, 800), (820, 980), (990, 1200), (1220, 1970)]
  boxes = left.map(((top, bottom)) => box(50, 250, top, bottom))
    + right.map(((top, bottom)) => box(350, 550, top, bottom))
  expect cut_rows(pages_of(1990, boxes, free)) == [[1000, 990]]
}

test "the page that a tall figure leaves short is the one just before it" {
  full_pages: Size = each(1, 3)
  above = List.filled_by(50 * full_pages - 1, line => box(50, 550, 40 + 20 * line, 56 + 20 * line))
  figure = box(50, 550, 1000 * full_pages + 20, 1000 * full_pages + 1010)
  pages = pages_of(1000 * full_pages + 1010, above + [figure], free)
  expect pages.size == full_pages + 2
  expect pages[..full_pages].all(page => page.height >= 800)
  expect are_on_one_page(pages[full_pages + 1..], [figure])
}

// The other column's lines bridge the space below the dots, so no cut there is tight.
test "beside another column, a straight cut can part a line's dots unless it's protected" {
  columns = List
    .filled_by(73, line => 20 + 20 * line)
    .flat_map(y => [box(50, 250, y, y + 12), box(350, 550, y - 14, y - 2)])
  dots = [box(52, 55, 976, 978), box(60, 63, 976, 978)]
  heights = [PageHeight { max: 985 }]
  expect cut_rows(pages_of(1500, columns + dots, heights)) == [[979]]

  pages = pages_of(1500, columns + dots, heights, [box(50, 250, 976, 992).rect])
  expect pages.size == 2 and are_on_one_page(pages, [box(50, 250, 980, 992)] + dots)
  expect pages.all(page => page.regions.all(region => region.kind is :body))
}

test "blank rows aren't dropped, even where they make a page of their own" {
  picture = drawn(1010, lines(20, 950, 30))
  pages = split(picture, exact, on_white)
  expect heights_of(pages) == [1000, 10] and repeat_nothing(pages)
  expect render(picture, pages[1], 0).pixels.all(pixel => pixel == 255)
}

test "room for an overlap is left above a step's highest part" {
  left: List<Patch> = [box(50, 250, 0, 1000), box(50, 250, 1010, 1500)]
  right = [box(350, 550, 0, 980), box(350, 550, 990, 1500)]
  pages = split(drawn(1500, left + right + [box(10, 12, 0, 1500)]), free, on_white)
  expect heights_of(pages) == [1000, 530] and repeat_nothing(pages[..1]) and pages[1].starts_in_ink
  expect pages[1].regions == [
    Region { kind: :overlap, source: box(0, 31, 980, 1000).rect, page_y: 10 },
    Region { kind: :body, source: box(0, 300, 1000, 1500).rect, page_y: 30 },
    Region { kind: :body, source: box(300, 600, 990, 1500).rect, page_y: 20 },
  ]
}
