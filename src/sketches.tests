// Small pictures for the tests, drawn as text.
import ./pictures { Picture }

// Rows are separated by white space. A . is white, a + is gray and a # is black.
pub fn sketch(drawing: Str) -> Picture {
  rows = drawing.words().list()
  pixels = rows.flat_map(row => row.bytes.map(brightness))
  Picture.new(rows[0].size, rows.size, pixels) catch _ { panic("the rows differ in length") }
}

table brightness(symbol: u8) -> u8 {
  '.'  => 255
  '+'  => 128
  else => 0
}
