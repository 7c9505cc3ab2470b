// Tells a picture's detail from its backdrop, which is the ink in long lines of one brightness.
import ./pictures { Picture }

// Paints the paper's brightness over each horizontal or vertical line of at least `length` equal
// pixels. The ink that's left is the detail.
pub fn without_backdrop(picture: Picture, paper: u8, length: Size) -> Picture {
  require length >= 1
  claim result.width == picture.width and result.height == picture.height
  claim never panics

  (width, height) = (picture.width, picture.height)
  var pixels = copy picture.pixels, runs = List.filled(width, 0)

  // On the way down, a vertical line isn't known for one until it's long enough.
  for y in 0..height {
    above = picture.row(max(y - 1, 0))
    extend_runs(above, picture.row(y), edit runs)
    erase_long_runs(runs, length, paper, edit pixels[y * width..(y + 1) * width])
  }

  // So its first rows are erased on the way back up.
  for y in reverse 1..height {
    start = y * width
    erase_upward(
      picture.row(y - 1),
      picture.row(y),
      paper,
      edit pixels[start - width..start],
      pixels[start..start + width],
    )
  }

  for y in 0..height {
    erase_across(picture.row(y), length, paper, edit pixels[y * width..(y + 1) * width])
  }

  Picture.new(width, height, pixels) catch _ { panic("the size hasn't changed") }
}

// Each run counts the equal pixels that end at a row, at one x.
simd fn extend_runs(above: [u8], row: [u8], edit runs: [Int]) {
  require above.size == row.size, runs.size == row.size

  for x, pixel in row {
    runs[x] = if pixel == above[x] { runs[x] + 1 } else { 1 }
  }
}

simd fn erase_long_runs(runs: [Int], length: Int, paper: u8, edit detail: [u8]) {
  require detail.size == runs.size

  for x, run in runs {
    detail[x] = if run >= length { paper } else { detail[x] }
  }
}

// Erases each pixel that's the same as an erased one just below it.
simd fn erase_upward(row: [u8], below: [u8], paper: u8, edit detail: [u8], detail_below: [u8]) {
  require below.size == row.size, detail.size == row.size, detail_below.size == row.size

  for x, pixel in row {
    detail[x] = if (pixel == below[x]) & (detail_below[x] == paper) { paper } else { detail[x] }
  }
}

// A line that begins in the next `length` pixels has to include the last of them. So only that
// one's line is measured, and most of a row of text is never looked at.
simd fn erase_across(row: [u8], length: Size, paper: u8, edit detail: [u8]) {
  require length >= 1, detail.size == row.size

  var start = 0
  while start + length <= row.size {
    (left, right) = line_through(row, start + length - 1, pixel => pixel == row[start + length - 1])
    if right - left >= length { detail[left..right].fill(paper) }
    start = right
  }
}

// Where the unbroken line of wanted pixels that includes x, or stops just short of it, begins and
// ends.
pub inline fn line_through(row: [u8], x: Int, is_wanted: pure fn(u8) -> Bool) -> (Int, Int) {
  left = (row[..x].find_last_where(pixel => not is_wanted(pixel)) else -1) + 1
  right = x + (row[x..].find_where(pixel => not is_wanted(pixel)) else row.size - x)
  (left, right)
}
