// The words that the claims of split use. They speak only of pixels, options and pages.
part of pagecut

// A call of split, with the background and the overlap settled.
spec data Job {
  picture: Picture,
  heights: List<PageHeight>,
  options: Options,
  background: Int,
  overlap: Int,
}

spec fn Job.has_ink(self, x: Int, y: Int) -> Bool {
  @picture.has_ink(@background, @options.tolerance, x, y)
}

spec fn Job.is_backdrop(self, x: Int, y: Int) -> Bool {
  opaque

  claim @options.seek_backdrop or not result

  length = @options.min_backdrop else max((@picture.width + 11) / 12, 2)
  @options.seek_backdrop
    and (@picture.is_in_line_across(x, y, length) or @picture.is_in_line_down(x, y, length))
}

// Whether a pixel is ink of a kind that's counted.
spec fn Job.has(self, counted: Counted, x: Int, y: Int) -> Bool {
  @has_ink(x, y) and (counted is :all_ink or not @is_backdrop(x, y))
}

// Whether each row has no detail, and so is blank as far as headers go.
spec fn Job.lacks_detail(self) -> [Bool] {
  range_list(0, @picture.height).map(y => every x in 0..@picture.width { not @has(:detail, x, y) })
}

// Whether this page has a counted pixel that touches one on an earlier page, even by a corner.
spec fn Job.is_severed(
  self,
  counted: Counted,
  laid_out: [Page],
  page: Int,
  x: Int,
  y: Int,
) -> Bool {
  require 0 <= page < laid_out.size

  @has(counted, x, y) and laid_out[page].shows(:body, x, y) and any earlier in laid_out[..page] {
    any near_x in x - 1..=x + 1 {
      any near_y in y - 1..=y + 1 {
        @has(counted, near_x, near_y) and earlier.shows(:body, near_x, near_y)
      }
    }
  }
}

// Whether each page that has such a pixel says so, and repeats the rows above it.
spec fn Job.declares_crossed(self, counted: Counted, laid_out: [Page]) -> Bool {
  every index, page in laid_out {
    every x: Int, y: Int {
      if @is_severed(counted, laid_out, index, x, y) {
        page.starts_in_ink
          and every above in max(y - @overlap, 0)..y { page.shows(:overlap, x, above) }
      }
    }
  }
}

// Whether each page that starts in ink has severed detail, and the others' overlaps have no detail.
spec fn Job.declares_nothing_else(self, laid_out: [Page]) -> Bool {
  every index, page in laid_out {
    if page.starts_in_ink {
      any x in 0..@picture.width {
        any y in 0..@picture.height { @is_severed(:detail, laid_out, index, x, y) }
      }
    } else {
      every x: Int, y: Int { not (page.shows(:overlap, x, y) and @has(:detail, x, y)) }
    }
  }
}

spec fn Job.is_header(self, rect: Rect) -> Bool {
  rect.x == 0 and rect.width == @picture.width and any header in @options.headers {
    rect.y == header.top and rect.y + rect.height == header.bottom
  }
}

spec fn Job.protects(self, rect: Rect) -> Bool { @options.protected.has(rect) or @is_header(rect) }

// Whether each pixel of a rectangle that's in the picture is on the same page as its corner.
spec fn Job.keeps_whole(self, laid_out: [Page], rect: Rect) -> Bool {
  every page in laid_out {
    every x: Int, y: Int {
      if rect.contains(x, y) and x < @picture.width and y < @picture.height {
        page.shows(:body, x, y) == page.shows(:body, rect.x, rect.y)
      }
    }
  }
}

// Whether each header that a page repeats is all of one of the caller's, at the very top.
spec fn Job.repeats_whole_headers(self, page: Page) -> Bool {
  every region in page.regions {
    if region.kind is :header { region.page_y == 0 and @is_header(region.source) }
  }
}

// Whether all else on a page is at least this many rows below any header that it repeats.
spec fn leaves_gap(page: Page, rows: Int) -> Bool {
  every header in page.regions {
    if header.kind is :header {
      gap_end = header.page_y + header.source.height + rows
      every region in page.regions { region == header or region.page_y >= gap_end }
    }
  }
}

spec fn Job.has_valid_arguments(self) -> Bool {
  @heights.size > 0
    and (every height in @heights { 1 <= height.min <= height.max })
    and every header in @options.headers { header.top < header.bottom <= @picture.height }
}

// Whether a straight cut above this row parts two counted pixels that touch. One that's in a blank
// band, or at its edge, doesn't.
spec fn Job.crosses(self, counted: Counted, y: Int) -> Bool {
  spec is_blank = @picture.blank_rows(@background, @options.tolerance)
  claim if is_blank.get(y - 1) == true or is_blank.get(y) == true { not result }

  any x in 0..@picture.width {
    @has(counted, x, y)
      and (@has(counted, x - 1, y - 1) or @has(counted, x, y - 1) or @has(counted, x + 1, y - 1))
  }
}

// Whether a straight cut above this row goes through something that's protected.
spec fn Job.crosses_protected(self, y: Int) -> Bool {
  any rect: Rect {
    @protects(rect)
      and rect.width > 0
      and rect.x < @picture.width
      and rect.y < y < rect.y + rect.height
  }
}

// The rows of header and overlap that a page needs if it begins with a straight cut above this row.
// It can do without a gap or a rule.
spec fn Job.repeated_at(self, y: Int) -> Int {
  header = header_at(@options.headers, @lacks_detail(), y)
  rows_of(header) + if @crosses(:detail, y) { min(@overlap, y) } else { 0 }
}

// The gap that such a page has if there's room.
spec fn Job.gap_at(self, y: Int) -> Int {
  if header_at(@options.headers, @lacks_detail(), y) is none { 0 } else { @options.header_gap }
}

// Whether straight cuts above these rows miss what's protected, and make pages of allowed heights.
// A gap may help a page to reach its min, but never makes one too tall.
spec fn Job.is_divided_at(self, rows: [Size]) -> Bool {
  @heights.size > 0 and every page in 0..=rows.size {
    start = if page == 0 { 0 } else { rows[page - 1] }
    repeated = if page == 0 { 0 } else { @repeated_at(start) }
    gap = if page == 0 { 0 } else { @gap_at(start) }
    allowed = height_of(@heights, page)
    if page == rows.size {
      repeated + @picture.height - start <= allowed.max
    } else {
      start < rows[page] < @picture.height
        and not @crosses_protected(rows[page])
        and allowed.min - gap <= repeated + rows[page] - start <= allowed.max
    }
  }
}

spec fn Job.is_divided_cleanly_at(self, rows: [Size]) -> Bool {
  // A slip above could leave no rows that count. So this says in plain terms that some do.
  spec is_blank = @picture.blank_rows(@background, @options.tolerance)
  spec is_plain =
    @heights.size == 1 and @options.protected.is_empty() and @options.headers.is_empty()
  spec are_in_bands = every row in rows { is_blank.get(row) == true and row > 0 }
  claim if is_plain
      and are_in_bands
      and @heights[0].min >= 1
      and (every page, row in rows {
        @heights[0].min <= row - (rows.get(page - 1) else 0) <= @heights[0].max
      })
      and @picture.height - (rows.last() else 0) <= @heights[0].max {
    result
  }

  @is_divided_at(rows) and every row in rows { not @crosses(:all_ink, row) }
}

// Whether no two counted pixels that touch are on different pages, and no page says that they are.
spec fn Job.severs_no(self, counted: Counted, laid_out: [Page]) -> Bool {
  every index, page in laid_out {
    not page.starts_in_ink
      and every x: Int, y: Int { not @is_severed(counted, laid_out, index, x, y) }
  }
}
