// Why three passes over a picture find all of its lines.
part of backdrop

// Whether a pixel is the last of `length` equal ones, going down.
spec fn ends_line(picture: Picture, x: Int, y: Int, length: Int) -> Bool {
  every along in y - length + 1..y + 1 { picture.level(x, along) == picture.level(x, y) }
}

// Whether each run is just the equal pixels that end at this row.
spec fn are_runs(runs: [Int], picture: Picture, y: Int) -> Bool {
  runs.size == picture.width and every x, run in runs {
    0 <= run <= y + 1
      and ends_line(picture, x, y, run)
      and (y < 0 or picture.level(x, y - run) != picture.level(x, y))
  }
}

spec fn erased_if(is_erased: Bool, picture: Picture, x: Int, y: Int, background: u8) -> Int {
  if is_erased { Int(background) } else { picture.level(x, y) }
}

spec fn is_in_line(row: [u8], x: Int, length: Int) -> Bool {
  0 <= x < row.size and any left in x - length + 1..=x {
    0 <= left <= row.size - length and every along in left..left + length { row[along] == row[x] }
  }
}

// A run that can't be made longer is all in a line, or has no part in one.
proof fn run_is_line(row: [u8], left: Int, right: Int, length: Int) {
  require length >= 1 and 0 <= left < right <= row.size
  require every x in left..right { row[x] == row[left] }
  require (left == 0 or row[left - 1] != row[left])
    and (right == row.size or row[right] != row[left])
  claim every x in left..right { is_in_line(row, x, length) == (right - left >= length) }
}

proof fn row_has_the_lines(picture: Picture, y: Int, length: Int) {
  require length >= 1 and 0 <= y < picture.height
  claim every x in 0..picture.width {
    is_in_line(picture.row(y), x, length) == picture.is_in_line_across(x, y, length)
  }
}
