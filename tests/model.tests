// A slow model of the words in README.md, such as detail, a tight cut and a rule. It goes pixel by
// pixel, and shares no code with the package.
import pagecut { BackdropLength, Header, Options, PageHeight, Picture, Rect }

// A call of split, and which of the picture's pixels are ink and which of those are detail.
pub data Job {
  picture: Picture,
  heights: List<PageHeight>,
  options: Options,
  inked: List<Bool>,
  detail: List<Bool>,
}

// The same call with seek_backdrop on.
pub fn Job.seeking_backdrop(self, min_backdrop: BackdropLength?) -> Job {
  width = @picture.width
  length = min_backdrop else max((width + 11) / 12, 2)
  detail = List.filled_by(@inked.size, i => {
    @inked[i] and [(1, 0), (0, 1)].all(((dx, dy)) => {
      @equal_pixels(i % width, i / width, dx, dy)
          + @equal_pixels(i % width, i / width, -dx, -dy)
          + 1
        < length
    })
  })

  Job { ..self, options: Options { ..@options, seek_backdrop: true, min_backdrop }, detail }
}

// How many pixels in a row, in one direction from this one, have exactly its brightness.
pub fn Job.equal_pixels(self, x: Int, y: Int, dx: Int, dy: Int) -> Int {
  var count = 0, at_x = x + dx, at_y = y + dy
  while @is_ink(at_x, at_y) and @picture.row(at_y)[at_x] == @picture.row(y)[x] {
    count += 1
    at_x += dx
    at_y += dy
  }

  count
}

pub fn Job.height_of(self, page: Int) -> PageHeight { @heights[min(page, @heights.size - 1)] }

pub fn Job.is_ink(self, x: Int, y: Int) -> Bool {
  0 <= x < @picture.width and 0 <= y < @picture.height and @inked[y * @picture.width + x]
}

pub fn Job.is_blank_row(self, y: Int) -> Bool {
  every x in 0..@picture.width { not @is_ink(x, y) }
}

pub fn Job.is_detail(self, x: Int, y: Int) -> Bool {
  @is_ink(x, y) and @detail[y * @picture.width + x]
}

pub fn Job.lacks_detail(self, y: Int) -> Bool {
  every x in 0..@picture.width { not @is_detail(x, y) }
}

// The page that the options' defaults go by.
pub fn Job.typical_page(self) -> Int {
  var page = @picture.height
  for index in 1..=@heights.size { page = min(page, @height_of(index).max) }
  page
}

pub fn Job.overlap(self) -> Int {
  @options.overlap else if @typical_page() == 1 { 0 } else { (@typical_page() + 49) / 50 }
}

pub fn Job.is_crossed(self, x: Int, y: Int) -> Bool {
  @is_ink(x, y) and (@is_ink(x - 1, y - 1) or @is_ink(x, y - 1) or @is_ink(x + 1, y - 1))
}

pub fn Job.crosses_ink(self, y: Int) -> Bool {
  any x in 0..@picture.width { @is_crossed(x, y) }
}

pub fn Job.is_detail_crossed(self, x: Int, y: Int) -> Bool {
  @is_detail(x, y) and any near in x - 1..x + 2 { @is_detail(near, y - 1) }
}

pub fn Job.crosses_detail(self, y: Int) -> Bool {
  any x in 0..@picture.width { @is_detail_crossed(x, y) }
}

pub fn Job.is_spanned(self, y: Int) -> Bool {
  half = (@picture.width + 1) / 2
  any left in 0..@picture.width {
    every x in left..left + half { @is_ink(x, y) }
  }
}

// The height of the rule that ends just above this row, if there is one.
pub fn Job.rule_above(self, y: Int) -> Int? {
  if not @options.seek_backdrop or @is_spanned(y) { return none }
  for top in max(y - (@typical_page() + 99) / 100, 1)..y {
    if not @is_spanned(top - 1)
        and every row in top..y { @is_spanned(row) and @lacks_detail(row) } {
      return y - top
    }
  }

  none
}

// The x's of the unbroken ink that this pixel is in, along its row.
pub fn Job.stretch_at(self, x: Int, y: Int) -> List<Int> {
  List.filled_by(@picture.width, other => other).filter(other => {
    every between in min(x, other)..max(x, other) + 1 { @is_ink(between, y) }
  })
}

// Whether a pixel that's just below a rule is in an upright.
pub fn Job.is_upright(self, x: Int, y: Int) -> Bool {
  stretch = @stretch_at(x, y)
  stretch.size <= (@typical_page() + 99) / 100 and stretch.any(along => {
    any near in along - 1..along + 2 { 2 * @stretch_at(near, y - 1).size >= @picture.width }
  })
}

// The rows that a ruled cut at this row repeats. It's none if no cut there is ruled.
pub fn Job.rule_at(self, y: Int) -> Int? {
  rows = try @rule_above(y)
  crosses_upright = any x in 0..@picture.width { @is_crossed(x, y) and @is_upright(x, y) }
  if not crosses_upright { return none }
  is_left_out =
    @overlap() == 0 or (@header_at(y) is some(header) and @is_spanned(header.bottom - 1))
  if is_left_out { 0 } else { rows }
}

// The header that a page repeats if it begins at this row.
pub fn Job.header_at(self, y: Int) -> Header? {
  opens_with_one = @options.headers.any(header => {
    y <= header.top and every between in y..header.top { @lacks_detail(between) }
  })

  if opens_with_one { return none }
  applying = @options.headers.filter(header => header.bottom <= y < header.until)
  applying.sorted_by(header => header.top).last()
}

pub fn Job.rect_of(self, header: Header) -> Rect {
  Rect { x: 0, y: header.top, width: @picture.width, height: header.bottom - header.top }
}

// The protected rectangles and the headers.
pub fn Job.kept_whole(self) -> List<Rect> {
  @options.protected + @options.headers.map(header => @rect_of(header))
}

// The rows of the header, on a page that begins at this row.
pub fn Job.header_rows(self, y: Int) -> Int {
  if @header_at(y) is some(header) { header.bottom - header.top } else { 0 }
}

// The gap that such a page has if there's room.
pub fn Job.gap_at(self, y: Int) -> Int {
  if @header_at(y) is none { 0 } else { @options.header_gap }
}

// Whether a page that has this many rows besides its gap can have an allowed height.
pub fn is_allowed(rows: Int, gap: Int, allowed: PageHeight) -> Bool {
  allowed.min - gap <= rows <= allowed.max
}

// How much of its gap such a page has to give up.
pub fn gap_lost(rows: Int, gap: Int, allowed: PageHeight) -> Int {
  max(rows + gap - allowed.max, 0)
}

// The rows that a page repeats if it begins with a straight cut at this row, but for any rule.
pub fn Job.repeated_at(self, y: Int) -> Int {
  @header_rows(y) + if @crosses_detail(y) { min(@overlap(), y) } else { 0 }
}

// The x's of each column that a cut from top to bottom goes through, leaving out the blank ones.
pub fn Job.columns_at(self, top: Int, bottom: Int) -> List<List<Int>> {
  gutter = @options.min_gutter else (@picture.width + 79) / 80
  kept_whole = @kept_whole()
  var columns = List<List<Int>>(), last = -1
  for x in 0..@picture.width {
    is_used = any y in top - gutter..min(bottom + gutter, @picture.height) {
      @is_ink(x, y) or kept_whole.any(rect => rect.contains(x, y))
    }

    if not is_used { continue }
    if columns.is_empty() or x - last > gutter { columns.push([]) }
    columns[columns.size - 1].push(x)
    last = x
  }

  columns
}

pub fn Job.crosses_protected(self, y: Int) -> Bool {
  @kept_whole().any(rect => rect.y < y < rect.y + rect.height)
}

// Whether a straight cut at this row crosses no ink and nothing protected.
pub fn Job.is_clean_row(self, y: Int) -> Bool {
  0 < y < @picture.height and not @crosses_ink(y) and not @crosses_protected(y)
}

// The blank rows and then the rows of the run that are next to a cut, going up (-1) or down (1).
pub fn Job.gap_and_run(self, cut: Int, direction: Int) -> (Int, Int) {
  var y = if direction < 0 { cut - 1 } else { cut }, gap = 0
  while 0 <= y < @picture.height and @is_blank_row(y) {
    gap += 1
    y += direction
  }

  if not (0 <= y < @picture.height) { return (gap, 0) }
  var run = 1
  while @crosses_ink(max(y, y + direction)) {
    run += 1
    y += direction
  }

  (gap, run)
}

// Whether README.md calls a cut from top to bottom tight.
pub fn Job.is_tight(self, top: Int, bottom: Int) -> Bool {
  small = (@typical_page() + 99) / 100
  if top < bottom {
    return any y in top - small..bottom + small + 1 { @is_clean_row(y) }
  }

  if @crosses_ink(top) { return false }
  (gap_above, above) = @gap_and_run(top, -1)
  (gap_below, below) = @gap_and_run(top, 1)
  [(above, below), (below, above)].any(((one, other)) => {
    0 < one <= small and 3 * one <= other and gap_above + gap_below <= one
  })
}

// The ink that a cut crosses just above this pixel, where an outline counts for much more.
pub fn Job.harm_at(self, x: Int, y: Int) -> Int {
  if not @is_crossed(x, y) { return 0 }
  row = @picture.row(y)
  beside = row[max(x - 1, 0)..min(x + 2, row.size)]
  if beside.any(pixel => (Int(pixel) - row[x]).abs() > @options.tolerance) { 256 } else { 1 }
}

// The detail and the backdrop that are crossed by a cut that's at these x's and rows.
pub fn Job.crossed(self, places: [(Int, Int)]) -> (Int, Int) {
  detail = places.sum(((x, y)) => Int(@is_detail_crossed(x, y)) * @harm_at(x, y))
  (detail, places.sum(((x, y)) => @harm_at(x, y)) - detail)
}

// The backdrop that counts for a ruled cut at this row.
pub fn Job.backdrop_beside_uprights(self, y: Int) -> Int {
  @crossed(List.filled_by(@picture.width, x => (x, y)).filter(((x, _)) => not @is_upright(x, y))).1
}

// Whether these rows are blank, as far as headers go.
pub fn Job.are_blank_rows(self, top: Int, bottom: Int) -> Bool {
  every y in top..bottom { @lacks_detail(y) }
}
