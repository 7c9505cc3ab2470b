// Tells a picture's detail from its backdrop, which is the ink in long lines of one brightness.
import ./pictures { Picture }

part proofs/backdrop

// Paints the background over each horizontal or vertical line of at least `length` equal
// pixels. The ink that's left is the detail.
pub fn without_backdrop(picture: Picture, background: u8, length: Size) -> Picture {
  require length >= 1
  claim result.width == picture.width and result.height == picture.height
  claim every y in 0..picture.height {
    every x in 0..picture.width {
      is_erased = picture.is_in_line_across(x, y, length) or picture.is_in_line_down(x, y, length)
      result.level(x, y) == if is_erased { Int(background) } else { picture.level(x, y) }
    }
  }

  claim never panics

  width = picture.width
  var pixels = without_lines_down(picture, background, length)
  for y in 0..picture.height {
    invariant pixels.size == picture.pixels.size and every row in 0..picture.height {
      every x in 0..width {
        is_erased = (row < y and picture.is_in_line_across(x, row, length))
          or picture.is_in_line_down(x, row, length)
        pixels[row * width + x] == erased_if(is_erased, picture, x, row, background)
      }
    }

    proof row_has_the_lines(picture, y, length)
    erase_across(picture.row(y), length, background, edit pixels[y * width..(y + 1) * width])
  }

  Picture.new(width, picture.height, pixels) catch _ { panic("the size hasn't changed") }
}

fn without_lines_down(picture: Picture, background: u8, length: Size) -> List<u8> {
  require length >= 1
  claim result.size == picture.pixels.size and every y in 0..picture.height {
    every x in 0..picture.width {
      result[y * picture.width + x]
        == erased_if(picture.is_in_line_down(x, y, length), picture, x, y, background)
    }
  }

  claim never panics

  (width, height) = (picture.width, picture.height)
  var pixels = copy picture.pixels, runs = List.filled(width, 0)

  // On the way down, a vertical line isn't known for one until it's long enough.
  for y in 0..height {
    invariant are_runs(runs, picture, y - 1)
    invariant pixels.size == picture.pixels.size and every row in 0..height {
      every x in 0..width {
        pixels[row * width + x]
          == erased_if(row < y and ends_line(picture, x, row, length), picture, x, row, background)
      }
    }

    above = picture.row(max(y - 1, 0))
    extend_runs(above, picture.row(y), edit runs)
    erase_long_runs(runs, length, background, edit pixels[y * width..(y + 1) * width])
  }

  // So its first rows are erased on the way back up.
  for y in reverse 1..height {
    invariant pixels.size == picture.pixels.size and every row in 0..height {
      every x in 0..width {
        is_erased = if row >= y - 1 {
          picture.is_in_line_down(x, row, length)
        } else {
          ends_line(picture, x, row, length)
        }

        pixels[row * width + x] == erased_if(is_erased, picture, x, row, background)
      }
    }

    // A pixel in a line either ends one, or is the same as a pixel below it that's in one.
    prove every x in 0..width {
      picture.is_in_line_down(x, y - 1, length)
        == (ends_line(picture, x, y - 1, length)
          or (picture.level(x, y - 1) == picture.level(x, y)
            and picture.is_in_line_down(x, y, length)))
    }

    start = y * width
    erase_upward(
      picture.row(y - 1),
      picture.row(y),
      background,
      edit pixels[start - width..start],
      pixels[start..start + width],
    )
  }

  pixels
}

// Each run counts the equal pixels that end at a row, at one x.
simd fn extend_runs(above: [u8], row: [u8], edit runs: [Int]) {
  require above.size == row.size, runs.size == row.size
  claim every x, pixel in row {
    runs[x] == if pixel == above[x] { (old runs)[x] + 1 } else { 1 }
  }

  for x, pixel in row {
    runs[x] = if pixel == above[x] { runs[x] + 1 } else { 1 }
  }
}

simd fn erase_long_runs(runs: [Int], length: Int, background: u8, edit detail: [u8]) {
  require detail.size == runs.size
  claim every x, run in runs {
    detail[x] == if run >= length { background } else { (old detail)[x] }
  }

  for x, run in runs {
    detail[x] = if run >= length { background } else { detail[x] }
  }
}

// Erases each pixel that's the same as an erased one just below it.
simd fn erase_upward(
  row: [u8],
  below: [u8],
  background: u8,
  edit detail: [u8],
  detail_below: [u8],
) {
  require below.size == row.size, detail.size == row.size, detail_below.size == row.size
  claim every x, pixel in row {
    detail[x]
      == if pixel == below[x] and detail_below[x] == background {
        background
      } else {
        (old detail)[x]
      }
  }

  for x, pixel in row {
    detail[x] = if (pixel == below[x]) & (detail_below[x] == background) {
      background
    } else {
      detail[x]
    }
  }
}

// A line that begins in the next `length` pixels has to include the last of them. So only that
// one's line is measured, and most of a row of text is never looked at.
simd fn erase_across(row: [u8], length: Size, background: u8, edit detail: [u8]) {
  require length >= 1, detail.size == row.size
  claim every x in 0..row.size {
    detail[x] == if is_in_line(row, x, length) { background } else { (old detail)[x] }
  }

  claim never panics

  var start = 0
  while start + length <= row.size {
    invariant 0 <= start <= row.size
      and (start == 0 or start == row.size or row[start - 1] != row[start])
    invariant every x in 0..row.size {
      detail[x]
        == if x < start and is_in_line(row, x, length) { background } else { (old detail)[x] }
    }

    decreases row.size - start

    (left, right) = line_through(row, start + length - 1, pixel => pixel == row[start + length - 1])
    proof run_is_line(row, left, right, length)
    if right - left >= length { detail[left..right].fill(background) }
    start = right
  }
}

// Where the unbroken line of wanted pixels that includes x, or stops just short of it, begins and
// ends.
pub inline fn line_through(row: [u8], x: Int, is_wanted: pure fn(u8) -> Bool) -> (Int, Int) {
  left = (row[..x].find_last_where(pixel => not is_wanted(pixel)) else -1) + 1
  right = x + (row[x..].find_where(pixel => not is_wanted(pixel)) else row.size - x)
  (left, right)
}
