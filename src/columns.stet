// Finds the side-by-side columns in a stretch of rows.
import ./ink { InkMap, is_occupied }

// Every x from left up to right.
pub data Column { left: Int, right: Int }

// The columns at a cut that runs between rows top and bottom. They cover the picture's width, and
// meet in the middles of gutters.
//
// A gutter is at least min_gutter wide, and has no ink and nothing protected from min_gutter rows
// above the top to min_gutter rows below the bottom. Without those extra rows, the space between
// two letters' tails would pass for one.
pub fn columns_at(ink: InkMap, top: Int, bottom: Int, min_gutter: Int) -> List<Column> {
  require min_gutter >= 1

  var marks = List.filled(ink.width, u8(0))
  for y in max(top - min_gutter, 0)..min(bottom + min_gutter, ink.height) {
    merge_marks(ink.row(y), edit marks)
  }

  var columns = List<Column>(), left = 0, gap_start: Int? = none
  for x, mark in marks {
    if not is_occupied(mark) { continue }
    if gap_start is some(start) and x - start >= min_gutter {
      middle = (start + x) / 2
      columns.push(Column { left, right: middle })
      left = middle
    }

    gap_start = x + 1
  }

  columns.push(Column { left, right: ink.width })
  columns
}

simd fn merge_marks(row: [u8], edit marks: [u8]) {
  require row.size == marks.size

  for x, mark in row { marks[x] |= mark }
}
