// Estimates a picture's background, which is the brightness of its paper.
import ./pictures { Picture, most_pixels }

// How many pixels have each brightness.
type Histogram { counts: [Int; 256] = [0; 256] }

spec fn Histogram.is_at_most(self, most: Int) -> Bool {
  every count in @counts { 0 <= count <= most }
}

proof fn counts_add_up_safely(counts: [Int]) {
  require every count in counts { 0 <= count <= 2 * most_pixels }
  claim every n in 0..=counts.size { 0 <= counts[..n].sum() <= 2 * most_pixels * n }
}

// Whether two brightnesses are too far apart to be the same color.
pub inline fn differs(a: u8, b: u8, tolerance: u8) -> Bool { max(a, b) - min(a, b) > tolerance }

// The background is usually the commonest brightness. But cards, chat bubbles or a large figure can
// cover more than the paper does, so a brightness that fills both side margins wins if it also runs
// clear across the picture between two things.
pub fn estimate(picture: Picture, tolerance: u8) -> u8 {
  claim never panics

  if picture.pixels.is_empty() { return 255 }

  margin = picture.width.ceil_div(32)
  var whole = Histogram {}, sides = Histogram {}
  whole.add(picture.pixels)
  for y in 0..picture.height {
    invariant sides.is_at_most(2 * y * picture.width)

    sides.add(picture.row(y).first_items(margin))
    sides.add(picture.row(y).last_items(margin))
  }

  at_sides = sides.commonest(tolerance)
  proof counts_add_up_safely(sides.counts)
  fills_sides = 4 * sides.count_near(at_sides, tolerance) >= 3 * sides.counts.sum()
  if fills_sides and has_inner_band(picture, at_sides, tolerance) { return at_sides }
  whole.commonest(tolerance)
}

// Whether each row has no ink.
pub fn blank_rows(picture: Picture, background: u8, tolerance: u8) -> List<Bool> {
  claim result == picture.blank_rows(background, tolerance)
  claim never panics

  List.filled_by(picture.height, y => is_blank(picture.row(y), background, tolerance))
}

simd fn is_blank(pixels: [u8], background: u8, tolerance: u8) -> Bool {
  not pixels.any(pixel => differs(pixel, background, tolerance))
}

// Whether some row of just this brightness has other things both above and below it.
fn has_inner_band(picture: Picture, level: u8, tolerance: u8) -> Bool {
  var has_seen_ink = false, has_seen_band = false
  for y in 0..picture.height {
    if is_blank(picture.row(y), level, tolerance) {
      has_seen_band = has_seen_ink
    } else if has_seen_band {
      return true
    } else {
      has_seen_ink = true
    }
  }

  false
}

fn Histogram.add(edit self, pixels: [u8]) {
  proved require @is_at_most(2 * most_pixels)
  claim every level, count in @counts { 0 <= count - (old @counts)[level] <= pixels.size }
  claim never panics

  for done, pixel in pixels {
    invariant every level, count in @counts { 0 <= count - (old @counts)[level] <= done }

    @counts[pixel] += 1
  }
}

fn Histogram.count_near(self, level: Int, tolerance: u8) -> Int {
  proved require 0 <= level < 256 and @is_at_most(2 * most_pixels)
  claim result == @counts[max(level - tolerance, 0)..min(level + tolerance + 1, 256)].sum()
  claim 0 <= result <= 512 * most_pixels
  claim never panics

  proof counts_add_up_safely(@counts[max(level - tolerance, 0)..min(level + tolerance + 1, 256)])
  @counts[max(level - tolerance, 0)..min(level + tolerance + 1, 256)].sum()
}

// The median of the largest group of similar pixels, so that noisy paper isn't outvoted by ink of
// one exact shade. The lighter group wins a tie.
fn Histogram.commonest(self, tolerance: u8) -> u8 {
  proved require @is_at_most(2 * most_pixels)
  claim never panics

  var center = 0
  for level in 1..256 {
    if @count_near(level, tolerance) >= @count_near(center, tolerance) { center = level }
  }

  var median = max(center - tolerance, 0), left = @count_near(center, tolerance).ceil_div(2)
  while left > @counts[median] {
    invariant 0 <= median < 256 and 0 <= left <= @counts[median..].sum()
    decreases 256 - median

    left -= @counts[median]
    median += 1
  }

  u8(median)
}
