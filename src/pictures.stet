// A grid of brightness values, and rectangles in it.

// No list is longer than this.
pub const most_pixels = 1 << 48

// No page needs more rows than this above its body. It's enough for any four Sizes.
pub const most_lead = 1 << 58

// The origin is the top left corner, and y grows downward.
pub data Rect { x: Size, y: Size, width: Size, height: Size }

pub fn Rect.contains(self, x: Int, y: Int) -> Bool {
  @x <= x < @x + @width and @y <= y < @y + @height
}

// Every x from left up to right, such as a column or a stretch of ink.
pub data Extent { left: Int, right: Int }

// One byte for each pixel, row by row from the top.
pub type Picture {
  pub readonly width: Size,
  pub readonly height: Size,
  pub readonly pixels: List<u8>,
} where pixels.size == width * height

pub data WrongSize { width: Size, height: Size, pixel_count: Size }

WrongSize is Shown {
  fn text(self) -> Text {
    "{@pixel_count} pixels don't make a picture of {@width} by {@height}"
  }
}

pub fn Picture.new(width: Size, height: Size, take pixels: List<u8>) -> Picture fails WrongSize {
  claim fails == (old pixels.size != width * height)
  claim if succeeds {
    result.width == width and result.height == height and result.pixels == old pixels
  }

  if width.checked_mul(height) != pixels.size {
    fail WrongSize { width, height, pixel_count: pixels.size }
  }

  Picture { width, height, pixels }
}

pub fn Picture.row(self, y: Int) -> [u8] {
  require 0 <= y < @height

  @pixels[y * @width..(y + 1) * @width]
}

// The pixels of the rows from top up to bottom.
pub fn Picture.rows(self, top: Int, bottom: Int) -> [u8] {
  require 0 <= top <= bottom <= @height

  @pixels[top * @width..bottom * @width]
}

// A pixel's brightness, or -1 if it's outside the picture.
pub spec fn Picture.level(self, x: Int, y: Int) -> Int {
  if 0 <= x < @width and 0 <= y < @height { Int(@pixels[y * @width + x]) } else { -1 }
}

// Whether a pixel is in an unbroken line of `length` pixels of exactly its brightness.
pub spec fn Picture.is_in_line_across(self, x: Int, y: Int, length: Int) -> Bool {
  any left in x - length + 1..=x {
    every along in left..left + length { @level(along, y) == @level(x, y) }
  }
}

pub spec fn Picture.is_in_line_down(self, x: Int, y: Int, length: Int) -> Bool {
  any top in y - length + 1..=y {
    every along in top..top + length { @level(x, along) == @level(x, y) }
  }
}

// Whether a pixel is in the picture, and further than the tolerance from the background.
pub spec fn Picture.has_ink(self, background: Int, tolerance: Int, x: Int, y: Int) -> Bool {
  0 <= x < @width
    and 0 <= y < @height
    and (Int(@pixels[y * @width + x]) - background).abs() > tolerance
}

// Whether each row has no ink.
pub spec fn Picture.blank_rows(self, background: Int, tolerance: Int) -> [Bool] {
  range_list(0, @height)
    .map(y => every x in 0..@width { not @has_ink(background, tolerance, x, y) })
}
