// Finds a picture's ink, and measures the harm of cutting through it.
//
// A cut "at row y" runs between rows y - 1 and y. It crosses ink where an inked pixel below it
// touches one above it, even by a corner. That's harm if both are detail, as all ink is unless its
// backdrop has been set aside. Any other crossing is measured apart, as backdrop.
import ./backdrop { line_through }
import ./background { differs }
import ./costs { add_costs }
import ./pictures { Extent, Picture, Rect, most_pixels }

// The map has a cell for each pixel, which holds these flags.
const is_ink: u8 = 1
const joins_above: u8 = 2  // It's detail, and touches detail in the row above.
const is_outline: u8 = 4   // It joins the row above, and differs from a pixel beside it.
const is_tied: u8 = 8      // It's on the left edge of a protected rectangle, below its first row.
const is_protected: u8 = 16
const is_backdrop: u8 = 32

// These take the place of joins_above and is_outline, where ink touches but detail doesn't.
const joins_backdrop: u8 = 64
const is_backdrop_outline: u8 = 128

// Severing a pixel of flat color does a harm of 1, and severing an outline does this much more. So
// a cut that can't avoid a sidebar or a chat bubble still goes between its lines of text.
const outline_harm = 255

// What a cut crosses. Any harm outweighs any amount of backdrop.
pub data Crossing { harm: Int = 0, backdrop: Int = 0 }

pub Crossing is Ordered

pub type Counted = all_ink | detail

pub type InkMap {
  pub readonly width: Size,
  pub readonly height: Size,
  cells: List<u8>,
  pub readonly is_backdrop_set_aside: Bool = false,  // Even then, the picture may have none.
  // For a cut at each row from 0 to the height, the rows between it and the nearest place where the
  // picture changes from one row to the next. It's greatest in the middle of a wide quiet band.
  pub readonly clearance: List<Int>,
}
  claim @cells.size == @width * @height and @clearance.size == @height + 1
  claim 0 < @width <= most_pixels and @height <= most_pixels
  claim every rows in @clearance { rows >= 0 }
  claim every x: Int, y: Int { @has(joins_above, x, y) == @is_crossed(x, y) }
  claim every x: Int, y: Int { @has(joins_above, x, y) or not @has(is_outline, x, y) }
  claim every x: Int, y: Int { @has(is_protected, x, y) or not @has(is_tied, x, y) }

spec fn InkMap.has(self, bit: u8, x: Int, y: Int) -> Bool {
  (cell_at(@cells, @width, @height, x, y) & bit) != 0
}

// There are no cells outside the picture.
spec fn cell_at(cells: [u8], width: Int, height: Int, x: Int, y: Int) -> u8 {
  if 0 <= x < width and 0 <= y < height { cells.get(y * width + x) else 0 } else { 0 }
}

pub spec fn InkMap.is_inked(self, x: Int, y: Int) -> Bool { @has(is_ink, x, y) }

pub spec fn InkMap.is_detail(self, x: Int, y: Int) -> Bool {
  @is_inked(x, y) and not @has(is_backdrop, x, y)
}

// Whether there are this many rows above row y, and none of them has any detail.
pub spec fn InkMap.lacks_detail_above(self, y: Int, rows: Int) -> Bool {
  0 <= rows <= y and every above in y - rows..y {
    every x in 0..@width { not @is_detail(x, above) }
  }
}

// Whether a cut just above this pixel would cross detail.
pub spec fn InkMap.is_crossed(self, x: Int, y: Int) -> Bool {
  @is_detail(x, y)
    and (@is_detail(x - 1, y - 1) or @is_detail(x, y - 1) or @is_detail(x + 1, y - 1))
}

// Whether a cut just above this pixel is forbidden.
pub spec fn InkMap.is_barred(self, x: Int, y: Int) -> Bool { @has(is_tied, x, y) }

// Whether a pixel is neither ink nor protected.
pub spec fn InkMap.is_free(self, x: Int, y: Int) -> Bool {
  not @has(is_ink, x, y) and not @has(is_protected, x, y)
}

// The cell that a pixel has before anything is protected.
spec fn is_first_cell(
  cell: u8,
  picture: Picture,
  background: u8,
  tolerance: u8,
  x: Int,
  y: Int,
) -> Bool {
  inked = picture.has_ink(background, tolerance, x, y)
  touches = picture.has_ink(background, tolerance, x - 1, y - 1)
    or picture.has_ink(background, tolerance, x, y - 1)
    or picture.has_ink(background, tolerance, x + 1, y - 1)
  if not inked { cell == 0 } else if not touches { cell == 1 } else { cell == 3 or cell == 7 }
}

pub fn InkMap.new(picture: Picture, background: u8, tolerance: u8) -> InkMap {
  proved require not picture.pixels.is_empty()
  claim result.width == picture.width and result.height == picture.height
  claim every x: Int, y: Int {
    result.is_inked(x, y) == picture.has_ink(background, tolerance, x, y)
      and result.is_detail(x, y) == result.is_inked(x, y)
      and not result.is_barred(x, y)
  }

  claim never panics

  width = picture.width
  var cells = List.filled(picture.pixels.size, u8(0))
  var changes = List.filled(picture.height + 1, true)
  for y in 0..picture.height {
    invariant every row in 0..y {
      every x in 0..width {
        is_first_cell(cells[row * width + x], picture, background, tolerance, x, row)
      }
    }

    start = y * width
    flag_ink(picture.row(y), background, tolerance, edit cells[start..start + width])
    if y == 0 { continue }
    flag_joins(
      picture.row(y),
      tolerance,
      cells[start - width..start],
      edit cells[start..start + width],
    )
    changes[y] = ink_changes(picture.row(y - 1), picture.row(y), background, tolerance)
  }

  InkMap { width, height: picture.height, cells, clearance: distances_to(changes) }
}

// Forbids any cut through the part of a rectangle that's in the picture.
pub fn InkMap.protect(edit self, rect: Rect) {
  claim @width == old @width and @height == old @height
  claim every x: Int, y: Int {
    is_inside = rect.contains(x, y) and x < @width and y < @height
    @is_inked(x, y) == (old self).is_inked(x, y)
      and @is_detail(x, y) == (old self).is_detail(x, y)
      and @is_free(x, y) == ((old self).is_free(x, y) and not is_inside)
      and @is_barred(x, y)
        == ((old self).is_barred(x, y) or (is_inside and x == rect.x and y > rect.y))
  }

  claim never panics

  right = min(rect.x + rect.width, @width)
  if rect.x >= right { return }
  for y in rect.y..min(rect.y + rect.height, @height) {
    invariant every row in 0..@height {
      every x in 0..@width {
        @cells[row * @width + x]
          == if row < y {
            protected_cell((old @cells)[row * @width + x], rect, x, row)
          } else {
            (old @cells)[row * @width + x]
          }
      }
    }

    for edit cell in @cells[y * @width + rect.x..y * @width + right] { cell |= is_protected }
    if y > rect.y { @cells[y * @width + rect.x] |= is_tied }
  }

  prove every x: Int, y: Int {
    before = cell_at(old @cells, @width, @height, x, y)
    is_inside = 0 <= x < @width and 0 <= y < @height
    cell_at(@cells, @width, @height, x, y)
      == if is_inside { protected_cell(before, rect, x, y) } else { 0 }
  }
}

spec fn protected_cell(cell: u8, rect: Rect, x: Int, y: Int) -> u8 {
  opaque
  spec is_inside = rect.x <= x < rect.x + rect.width and rect.y <= y < rect.y + rect.height
  claim (result & is_ink) == (cell & is_ink)
  claim (result & is_backdrop) == (cell & is_backdrop)
  claim (result & joins_above) == (cell & joins_above)
  claim (result & is_outline) == (cell & is_outline)
  claim ((result & is_protected) != 0) == (is_inside or (cell & is_protected) != 0)
  claim ((result & is_tied) != 0)
    == ((is_inside and x == rect.x and y > rect.y) or (cell & is_tied) != 0)

  if not (rect.x <= x < rect.x + rect.width and rect.y <= y < rect.y + rect.height) { return cell }
  if x == rect.x and y > rect.y { cell | is_protected | is_tied } else { cell | is_protected }
}

// Makes backdrop of all the ink that another map, of just the picture's detail, doesn't have.
pub fn InkMap.set_aside_backdrop(edit self, detail: InkMap) {
  proved require detail.width == @width and detail.height == @height
  proved require every x: Int, y: Int { @is_detail(x, y) or not detail.is_detail(x, y) }
  claim @width == old @width and @height == old @height
  claim every x: Int, y: Int {
    @is_detail(x, y) == detail.is_detail(x, y)
      and @is_inked(x, y) == (old self).is_inked(x, y)
      and @is_free(x, y) == (old self).is_free(x, y)
      and @is_barred(x, y) == (old self).is_barred(x, y)
  }

  claim never panics

  flag_backdrop(detail.cells, edit @cells)
  @is_backdrop_set_aside = true
  prove every x: Int, y: Int {
    before = cell_at(old @cells, @width, @height, x, y)
    is_set_aside(
      cell_at(@cells, @width, @height, x, y),
      before,
      cell_at(detail.cells, @width, @height, x, y),
    )
  }

  prove every x: Int, y: Int { @is_detail(x, y) == detail.is_detail(x, y) }
}

// Whether a cell keeps just the detail and the joins that another has too.
spec fn is_set_aside(cell: u8, before: u8, detail: u8) -> Bool {
  joins = (before & joins_above) != 0 and (detail & joins_above) != 0
  ((cell & is_ink) != 0) == ((before & is_ink) != 0)
    and ((cell & is_tied) != 0) == ((before & is_tied) != 0)
    and ((cell & is_protected) != 0) == ((before & is_protected) != 0)
    and ((cell & joins_above) != 0) == joins
    and ((cell & is_outline) != 0) == ((before & is_outline) != 0 and (detail & joins_above) != 0)
    and ((cell & is_backdrop) != 0)
      == ((before & is_backdrop) != 0
        or ((before & is_ink) != 0 and ((detail & is_ink) == 0 or (detail & is_backdrop) != 0)))
}

simd fn flag_backdrop(detail: [u8], edit cells: [u8]) {
  require cells.size == detail.size
  claim every i, cell in cells { is_set_aside(cell, (old cells)[i], detail[i]) }

  for i, detail_cell in detail { cells[i] = with_backdrop(cells[i], detail_cell) }
}

inline fn with_backdrop(cell: u8, detail_cell: u8) -> u8 {
  claim is_set_aside(result, cell, detail_cell)

  kind = if is_detail(detail_cell) { 0 } else { (cell & is_ink) * is_backdrop }
  joins = if (detail_cell & joins_above) != 0 { 0 } else { cell & (joins_above | is_outline) }
  (cell ^ joins) | (joins * (joins_backdrop / joins_above)) | kind
}

inline fn is_detail(cell: u8) -> Bool { (cell & (is_ink | is_backdrop)) == is_ink }

// The least harm of a cut through a protected rectangle, which is more than any other cut can do.
pub fn InkMap.forbidden(self) -> Int {
  claim result == @barred_harm()

  (1 + outline_harm) * @width + 1
}

pub spec fn InkMap.barred_harm(self) -> Int { (1 + outline_harm) * @width + 1 }

// The harm of cutting just above one pixel.
pub spec fn InkMap.harm_at(self, x: Int, y: Int) -> Int {
  opaque

  claim result >= 0 and (result == 0) == (not @is_crossed(x, y) and not @is_barred(x, y))
  claim if @is_barred(x, y) { result == @barred_harm() } else { result <= 1 + outline_harm }
  claim if @is_free(x, y) { result == 0 }

  if @is_barred(x, y) { return @barred_harm() }
  Int(@is_crossed(x, y)) + Int(@has(is_outline, x, y)) * outline_harm
}

pub spec fn InkMap.harm_along(self, y: Int, left: Int, right: Int) -> Int {
  decreases right - left
  claim result >= 0 and every x in left..right { @harm_at(x, y) <= result }
  claim if every x in left..right { @harm_at(x, y) == 0 } { result == 0 }
  claim if left <= right and every x in left..right { not @is_barred(x, y) } {
    result <= (1 + outline_harm) * (right - left)
  }

  if left >= right { 0 } else { @harm_along(y, left, right - 1) + @harm_at(right - 1, y) }
}

pub proof fn harms_add_up(ink: InkMap, y: Int, left: Int, middle: Int, right: Int) {
  require left <= middle <= right
  claim ink.harm_along(y, left, right)
    == ink.harm_along(y, left, middle) + ink.harm_along(y, middle, right)
}

// The harm of cutting at row y from x = left up to x = right. It's 0 if that crosses nothing.
pub simd fn InkMap.harm(self, y: Int, left: Int, right: Int) -> Int {
  require 0 <= y < @height and 0 <= left <= right <= @width
  claim result == @harm_along(y, left, right)
  claim never panics except [add_costs]

  forbidden = @forbidden()
  var total = 0
  for x, cell in @row(y)[left..right] {
    prove harm_of(cell, forbidden) == @harm_at(left + x, y)
    total = add_costs(total, harm_of(cell, forbidden))
  }

  total
}

// What's crossed by cutting at row y from x = left up to x = right.
pub fn InkMap.crossing(self, y: Int, left: Int, right: Int) -> Crossing {
  require 0 <= y < @height and 0 <= left <= right <= @width
  claim result.harm == @harm_along(y, left, right) and result.backdrop >= 0
  claim never panics except [add_costs]

  Crossing { harm: @harm(y, left, right), backdrop: @backdrop(y, left, right) }
}

simd fn InkMap.backdrop(self, y: Int, left: Int, right: Int) -> Int {
  require 0 <= y < @height and 0 <= left <= right <= @width
  claim result >= 0
  claim never panics except [add_costs]

  if not @is_backdrop_set_aside { return 0 }
  var total = 0
  for cell in @row(y)[left..right] { total = add_costs(total, backdrop_of(cell)) }
  total
}

// Whether a straight cut at row y crosses ink that counts, whatever is protected there.
pub simd fn InkMap.crosses(self, counted: Counted, y: Int) -> Bool {
  require 0 <= y < @height

  joins = if counted is :detail { joins_above } else { joins_above | joins_backdrop }
  @row(y).any(cell => (cell & joins) != 0)
}

// Whether a row has any ink that counts.
pub simd fn InkMap.row_has(self, counted: Counted, y: Int) -> Bool {
  require 0 <= y < @height
  claim if counted is :detail {
    result == any x in 0..@width { @is_detail(x, y) }
  }

  bits = if counted is :detail { is_ink | is_backdrop } else { is_ink }
  @row(y).any(cell => (cell & bits) == is_ink)
}

// A row's unbroken line of ink that's at least half as wide as the picture, if it has one. Any such
// line reaches the middle.
pub simd fn InkMap.span(self, y: Int) -> Extent? {
  require 0 <= y < @height

  (left, right) = line_through(@row(y), @width / 2, cell => (cell & is_ink) != 0)
  if 2 * (right - left) >= @width { Extent { left, right } } else { none }
}

// A row's unbroken stretches of ink, from left to right.
pub fn InkMap.stretches(self, y: Int) -> List<Extent> {
  require 0 <= y < @height
  claim every stretch in result { 0 <= stretch.left < stretch.right <= @width }
  claim never panics

  cells = @row(y)
  var found = List<Extent>(), left = 0
  for x in 0..cells.size + 1 {
    if x < cells.size and (cells[x] & is_ink) != 0 { continue }
    if left < x { found.push(Extent { left, right: x }) }
    left = x + 1
  }

  found
}

// Replaces the totals with the harm of cutting at row y from the left edge up to each x.
pub fn InkMap.total_harms(self, y: Int, edit totals: List<Int>) {
  require 0 <= y < @height
  require totals.is_empty() or (totals.size == @width + 1 and totals[0] == 0)
  claim @are_totals(y, totals)
  claim never panics except [add_costs]

  forbidden = @forbidden()
  totals.grow_to(@width + 1, 0)
  var total = 0
  for x, cell in @row(y) {
    invariant totals.size == @width + 1 and total == @harm_along(y, 0, x)

    prove harm_of(cell, forbidden) == @harm_at(x, y)
    total = add_costs(total, harm_of(cell, forbidden))
    totals[x + 1] = total
  }
}

pub spec fn InkMap.are_totals(self, y: Int, totals: [Int]) -> Bool {
  totals.size == @width + 1 and every x, total in totals { total == @harm_along(y, 0, x) }
}

// Does the same for the backdrop that's crossed, but leaves no totals unless it's set aside.
pub fn InkMap.total_backdrops(self, y: Int, edit totals: List<Int>) {
  require 0 <= y < @height
  require totals.is_empty() or (totals.size == @width + 1 and totals[0] == 0)
  claim @are_backdrop_totals(totals)
  claim never panics except [add_costs]

  if not @is_backdrop_set_aside { return totals.clear() }
  totals.grow_to(@width + 1, 0)
  var total = 0
  for x, cell in @row(y) {
    invariant totals.size == @width + 1 and totals[0] == 0 and total == totals[x]

    total = add_costs(total, backdrop_of(cell))
    totals[x + 1] = total
  }
}

pub spec fn InkMap.are_backdrop_totals(self, totals: [Int]) -> Bool {
  totals.is_empty()
    or (totals.size == @width + 1 and totals[0] == 0 and every j in 0..totals.size {
      every i in 0..=j { 0 <= totals[i] <= totals[j] }
    })
}

inline fn harm_of(cell: u8, forbidden: Int) -> Int {
  ink_harm = Int((cell & joins_above) != 0) + Int((cell & is_outline) != 0) * outline_harm
  if (cell & is_tied) != 0 { forbidden } else { ink_harm }
}

inline fn backdrop_of(cell: u8) -> Int {
  Int((cell & joins_backdrop) != 0) + Int((cell & is_backdrop_outline) != 0) * outline_harm
}

// The cells of a row's pixels.
pub fn InkMap.row(self, y: Int) -> [u8] {
  require 0 <= y < @height
  claim result.size == @width
  claim every x, cell in result { cell == cell_at(@cells, @width, @height, x, y) }
  claim every x, cell in result { is_occupied(cell) != @is_free(x, y) }
  claim never panics

  @cells[y * @width..(y + 1) * @width]
}

pub inline fn is_occupied(cell: u8) -> Bool { (cell & (is_ink | is_protected)) != 0 }

simd fn flag_ink(pixels: [u8], background: u8, tolerance: u8, edit cells: [u8]) {
  require cells.size == pixels.size
  claim every x, pixel in pixels { cells[x] == u8((Int(pixel) - background).abs() > tolerance) }

  for x, pixel in pixels {
    cells[x] = if differs(pixel, background, tolerance) { is_ink } else { 0 }
  }
}

simd fn flag_joins(pixels: [u8], tolerance: u8, above: [u8], edit cells: [u8]) {
  require above.size == pixels.size, cells.size == pixels.size
  proved require every cell in cells { cell <= is_ink }
  claim every x in 0..cells.size { is_joined(cells[x], (old cells)[x], above, x) }
  claim never panics

  last = pixels.size - 1
  if last < 0 { return }

  // The two ends are done apart, so that the loop between them can be vectorized.
  for x in [0, last] {
    cells[x] = joined(cells[x], pixels, tolerance, above, max(x - 1, 0), x, min(x + 1, last))
  }

  for x in 1..last {
    invariant every i in 0..cells.size {
      if i < x or i == last {
        is_joined(cells[i], (old cells)[i], above, i)
      } else {
        cells[i] == (old cells)[i]
      }
    }

    cells[x] = joined(cells[x], pixels, tolerance, above, x - 1, x, x + 1)
  }
}

spec fn is_joined(cell: u8, before: u8, above: [u8], x: Int) -> Bool {
  touches = any near in max(x - 1, 0)..min(x + 2, above.size) { (above[near] & is_ink) != 0 }
  if before == 1 and touches { cell == 3 or cell == 7 } else { cell == before }
}

// The cell of the pixel at x, whose neighbors are at left and right, with its joins added.
inline fn joined(
  cell: u8,
  pixels: [u8],
  tolerance: u8,
  above: [u8],
  left: Int,
  x: Int,
  right: Int,
) -> u8 {
  touches = (cell & (above[left] | above[x] | above[right]) & is_ink) != 0
  stands_out =
    differs(pixels[x], pixels[left], tolerance) | differs(pixels[x], pixels[right], tolerance)
  joins = if stands_out { joins_above | is_outline } else { joins_above }
  if touches { cell | joins } else { cell }
}

// Whether any ink begins, ends or changes its shade between two rows.
simd fn ink_changes(above: [u8], below: [u8], background: u8, tolerance: u8) -> Bool {
  require above.size == below.size

  var changed: u8 = 0
  for x in 0..below.size {
    was_ink = differs(above[x], background, tolerance)
    is_now_ink = differs(below[x], background, tolerance)
    changed |= u8((was_ink != is_now_ink) | (was_ink & differs(above[x], below[x], tolerance)))
  }

  changed != 0
}

// How far each place is from the nearest one that's true.
fn distances_to(places: [Bool]) -> List<Int> {
  claim result.size == places.size and every distance in result { distance >= 0 }
  claim never panics

  var distances = places.map(is_set => if is_set { 0 } else { places.size })
  for i in 1..places.size { distances[i] = min(distances[i], distances[i - 1] + 1) }
  for i in reverse 1..places.size { distances[i - 1] = min(distances[i - 1], distances[i] + 1) }
  distances
}
