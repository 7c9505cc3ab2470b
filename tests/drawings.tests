// Draws the pictures that the owner's cases describe.
import pagecut { Picture, Rect }

pub const width = 600

// A box of one brightness.
pub data Patch { rect: Rect, level: u8 }

pub fn box(left: Size, right: Size, top: Size, bottom: Size, level: u8 = 0) -> Patch {
  Patch { rect: Rect { x: left, y: top, width: right - left, height: bottom - top }, level }
}

pub fn text(y: Size, level: u8 = 0) -> List<Patch> {
  List.filled_by(18, i => box(150 + 20 * i, 165 + 20 * i, y, y + 12, level))
}

pub fn lines(first: Size, last: Size, pitch: Size, level: u8 = 0) -> List<Patch> {
  List.filled_by((last - first) / pitch + 1, i => first + pitch * i).flat_map(y => text(y, level))
}

pub fn sidebar(rows: Size) -> List<Patch> { [box(0, 100, 0, rows, 200)] }

// A white picture with these boxes, drawn in order.
pub fn drawn(rows: Size, patches: [Patch]) -> Picture {
  var pixels = List.filled(width * rows, u8(255))
  for Patch { rect, level } in patches {
    for y in rect.y..rect.y + rect.height {
      pixels[y * width + rect.x..y * width + rect.x + rect.width].fill(level)
    }
  }

  Picture.new(width, rows, pixels)
}
