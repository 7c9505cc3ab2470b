// Turns the cuts that were chosen into pages.
import ./pictures { Rect, most_lead, most_pixels }

// To print a page, draw each of its regions on blank paper.
pub data Page {
  height: Int,
  regions: List<Region>,
  starts_in_ink: Bool,  // Whether the cut above this page passes through detail.
}

// A part of the picture, to be drawn with its top at page_y. Its x is the same on the page.
pub data Region { kind: RegionKind, source: Rect, page_y: Int }

pub type RegionKind =
  | body     // Each pixel is in the body of exactly one page.
  | overlap  // This repeats the rows above a place where a cut crossed detail, or a table's rule.
  | header   // This repeats a header from further up.

// Where one page ends and the next begins.
pub data Seam {
  rows: List<Size>,          // For each x, the first row that belongs to the later page.
  overlap_rows: List<Size>,  // For each x, the first row that the later page shows.
  crosses_detail: Bool,
  header: Rect? = none,  // What the later page repeats at its very top.
  gap: Size = 0,         // The empty rows below that, if there's a header.
  end: Int,              // The earlier page's height reaches down to this row.
  origin: Int,           // The row that lines up with the top of the later page.
}

// How many times a pixel is in the bodies of these pages.
pub spec fn times_printed(pages: [Page], x: Int, y: Int) -> Int {
  pages.sum(page => times_in(page.regions, x, y))
}

spec fn times_in(regions: [Region], x: Int, y: Int) -> Int {
  regions.count(region => region.kind is :body and region.source.contains(x, y))
}

// Whether a pixel of the picture is in one of the page's regions of this kind.
pub spec fn Page.shows(self, kind: RegionKind, x: Int, y: Int) -> Bool {
  any region in @regions { region.kind == kind and region.source.contains(x, y) }
}

// Whether each region is within the page's height.
pub spec fn Page.holds_its_regions(self) -> Bool {
  every region in @regions { 0 <= region.page_y <= @height - region.source.height }
}

// Whether all the regions but a header are moved by the same amount from where they're in the
// picture.
pub spec fn Page.is_lined_up(self) -> Bool {
  every one in @regions {
    every other in @regions {
      one.kind is :header
        or other.kind is :header
        or one.page_y - other.page_y == one.source.y - other.source.y
    }
  }
}

// The rows that a header takes at the top of a page, with its gap.
pub spec fn room_for(header: Rect?, gap: Int) -> Int {
  if header is some(rect) { rect.height + gap } else { 0 }
}

// Whether the later page has room for the header, its gap and then the overlap, above the seam.
pub spec fn Seam.is_valid(self, width: Int) -> Bool {
  @rows.size == width
    and @overlap_rows.size == width
    and @origin >= -most_lead
    and @end <= most_pixels
    and every x in 0..width {
      @origin + room_for(@header, @gap) <= @overlap_rows[x] <= @rows[x] <= @end
    }
}

pub spec fn Seam.is_above(self, lower: Seam) -> Bool {
  every row in lower.rows { @end <= row }
}

// Whether these seams are in the picture, go from top to bottom, and don't cross.
pub spec fn are_seams(seams: [Seam], width: Int, height: Int) -> Bool {
  every index, seam in seams {
    seam.is_valid(width) and seam.end <= height and (index == 0 or seams[index - 1].is_above(seam))
  }
}

pub spec fn height_between(seams: [Seam], height: Int, page: Int) -> Int {
  require 0 <= page <= seams.size

  (seams.get(page)?.end else height) - (seams.get(page - 1)?.origin else 0)
}

// The first row of a page's body at this x.
pub spec fn outline(seams: [Seam], height: Int, page: Int, x: Int) -> Int {
  if page <= 0 {
    0
  } else if page > seams.size {
    height
  } else {
    seams[page - 1].rows.get(x) else 0
  }
}

// Whether a page has what's between its seams, and what the upper one says to repeat.
spec fn Page.is_laid_out(self, seams: [Seam], width: Int, height: Int, index: Int) -> Bool {
  require 0 <= index <= seams.size

  has_body = every x: Int, y: Int {
    @shows(:body, x, y)
      == (0 <= x < width
        and outline(seams, height, index, x) <= y < outline(seams, height, index + 1, x))
  }

  has_body
    and if index == 0 {
      not @starts_in_ink
        and @has_only_header(none)
        and every x: Int, y: Int { not @shows(:overlap, x, y) }
    } else {
      @begins_at(seams[index - 1])
    }
}

spec fn Page.has_only_header(self, header: Rect?) -> Bool {
  every region in @regions {
    if region.kind is :header { region.source == header and region.page_y == 0 }
  }
}

spec fn Page.is_clear_of_header(self, seam: Seam) -> Bool {
  every region in @regions {
    region.kind is :header or region.page_y >= room_for(seam.header, seam.gap)
  }
}

spec fn Page.begins_at(self, seam: Seam) -> Bool {
  @starts_in_ink == seam.crosses_detail
    and @has_only_header(seam.header)
    and @is_clear_of_header(seam)
    and every x: Int, y: Int {
      @shows(:overlap, x, y)
        == (0 <= x < min(seam.rows.size, seam.overlap_rows.size)
          and seam.overlap_rows[x] <= y < seam.rows[x])
    }
}

pub spec fn are_laid_out(pages: [Page], seams: [Seam], width: Int, height: Int) -> Bool {
  pages.size == seams.size + 1
    and every index, page in pages { page.is_laid_out(seams, width, height, index) }
}

// Divides a picture at the seams.
pub fn lay_out(width: Size, height: Size, seams: [Seam]) -> List<Page> {
  proved require width > 0 and height <= most_pixels and are_seams(seams, width, height)
  claim are_laid_out(result, seams, width, height)
  claim every x: Int, y: Int {
    times_printed(result, x, y) == Int(0 <= x < width and 0 <= y < height)
  }

  claim every index, page in result {
    page.height == height_between(seams, height, index)
      and page.holds_its_regions()
      and page.is_lined_up()
  }

  claim never panics

  var pages = List<Page>(), upper = edge(width, 0)
  for index, lower in seams {
    invariant pages.size == index and upper.is_valid(width)
    invariant if index == 0 { upper.is_edge(0) } else { upper == seams[index - 1] }
    invariant every x: Int, y: Int {
      times_printed(pages, x, y) == Int(0 <= x < width and 0 <= y < upper.rows[x])
    }

    invariant every done, page in pages { page.is_laid_out(seams, width, height, done) }

    pages.push(page_between(upper, lower))
    upper = lower
  }

  pages.push(page_between(upper, edge(width, height)))
  pages
}

spec fn Seam.is_edge(self, row: Int) -> Bool {
  @origin == row
    and @end == row
    and @header is none
    and not @crosses_detail
    and @overlap_rows == @rows
}

fn edge(width: Size, row: Size) -> Seam {
  rows = List.filled(width, row)
  Seam { rows, overlap_rows: rows, crosses_detail: false, end: row, origin: row }
}

fn page_between(upper: Seam, lower: Seam) -> Page {
  spec width = upper.rows.size
  proved require width > 0
    and upper.is_valid(width)
    and lower.is_valid(width)
    and upper.is_above(lower)
  claim result.begins_at(upper)
  claim every x: Int, y: Int {
    result.shows(:body, x, y) == (0 <= x < width and upper.rows[x] <= y < lower.rows[x])
  }

  claim result.height == lower.end - upper.origin
    and result.holds_its_regions()
    and result.is_lined_up()
  claim every x: Int, y: Int {
    times_in(result.regions, x, y) == Int(0 <= x < width and upper.rows[x] <= y < lower.rows[x])
  }

  claim never panics

  var headers = List<Region>()
  if upper.header is some(source) { headers.push(Region { kind: :header, source, page_y: 0 }) }
  overlaps = regions_between(:overlap, upper.overlap_rows, upper.rows, upper.origin)
  body = regions_between(:body, upper.rows, lower.rows, upper.origin)
  Page {
    height: lower.end - upper.origin,
    regions: headers + overlaps + body,
    starts_in_ink: upper.crosses_detail,
  }
}

spec fn is_between(
  region: Region,
  kind: RegionKind,
  upper: [Size],
  lower: [Size],
  origin: Int,
) -> Bool {
  source = region.source
  region.kind == kind
    and source.x < source.x + source.width <= min(upper.size, lower.size)
    and source.y == upper[source.x]
    and source.y + source.height == lower[source.x]
    and region.page_y == source.y - origin
}

// The rectangles that fill the space between two outlines, each of which has a row for every x.
fn regions_between(kind: RegionKind, upper: [Size], lower: [Size], origin: Int) -> List<Region> {
  require upper.size == lower.size
  proved require origin >= -most_lead
  proved require every x in 0..upper.size { upper[x] <= lower[x] }
  claim every x: Int, y: Int {
    result.any(region => region.source.contains(x, y))
      == (0 <= x < upper.size and upper[x] <= y < lower[x])
  }

  claim every region in result { is_between(region, kind, upper, lower, origin) }
  claim every x: Int, y: Int {
    times_in(result, x, y)
      == Int(kind is :body and 0 <= x < upper.size and upper[x] <= y < lower[x])
  }

  claim never panics

  var regions = List<Region>(), left: Size = 0
  for right in 1..upper.size + 1 {
    invariant every x: Int, y: Int {
      regions.any(region => region.source.contains(x, y))
        == (0 <= x < left and upper[x] <= y < lower[x])
    }

    invariant every x in left..min(right, upper.size) {
      upper[x] == upper[left] and lower[x] == lower[left]
    }

    invariant every x: Int, y: Int {
      times_in(regions, x, y) == Int(kind is :body and 0 <= x < left and upper[x] <= y < lower[x])
    }

    if right < upper.size and upper[right] == upper[left] and lower[right] == lower[left] {
      continue
    }

    source = Rect {
      x: left,
      y: upper[left],
      width: right - left,
      height: lower[left] - upper[left],
    }

    if source.height > 0 {
      regions.push(Region { kind, source, page_y: source.y - origin })
    }

    left = right
  }

  regions
}
