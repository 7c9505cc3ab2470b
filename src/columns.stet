// Finds the side-by-side columns in a stretch of rows.
import ./cuts { Cut }
import ./ink { InkMap, is_occupied }
import ./pictures { Extent }

// The rows that a cut runs between, and the least width of a gutter there.
pub spec data Band { top: Int, bottom: Int, min_gutter: Int }

// Whether there's no ink and nothing protected at this x, in the band or near it.
pub spec fn Band.is_open(self, ink: InkMap, x: Int) -> Bool {
  every y in @top - @min_gutter..@bottom + @min_gutter { ink.is_free(x, y) }
}

pub spec fn Band.are_open(self, ink: InkMap, left: Int, right: Int) -> Bool {
  every x in left..right { @is_open(ink, x) }
}

// Whether no gutter runs between any two things from left up to right.
pub spec fn Band.is_one_column(self, ink: InkMap, left: Int, right: Int) -> Bool {
  every x in left..right {
    if @are_open(ink, x, x + @min_gutter) { @are_open(ink, left, x) or @are_open(ink, x, right) }
  }
}

// Whether these columns follow each other, from the left edge up to an end.
pub spec fn Band.are_columns(self, ink: InkMap, columns: [Extent], end: Int) -> Bool {
  end == (columns.last()?.right else 0) and every i, column in columns {
    column.left == (if i == 0 { 0 } else { columns[i - 1].right })
      and 0 <= column.left <= column.right <= end
      and (i == 0 or @is_open(ink, column.left))
      and @is_one_column(ink, column.left, column.right)
  }
}

// Whether a cut is allowed, and each column has a row in it that does no more than the cut's harm.
pub spec fn is_priced(cut: Cut, ink: InkMap, min_gutter: Int) -> Bool {
  band = Band { top: cut.top, bottom: cut.bottom, min_gutter }
  0 <= cut.harm < ink.barred_harm() and every right in 0..=ink.width {
    every left in 0..=right {
      if band.is_one_column(ink, left, right) {
        any y in cut.top..=cut.bottom { ink.harm_along(y, left, right) <= cut.harm }
      }
    }
  }
}

// The columns at a cut that runs between rows top and bottom. They cover the picture's width, and
// meet in the middles of gutters.
//
// A gutter is at least min_gutter wide, and has no ink and nothing protected from min_gutter rows
// above the top to min_gutter rows below the bottom. Without those extra rows, the space between
// two letters' tails would pass for one.
pub fn columns_at(ink: InkMap, top: Int, bottom: Int, min_gutter: Size) -> List<Extent> {
  require min_gutter >= 1
  proved require 0 <= top <= bottom < ink.height
  spec band = Band { top, bottom, min_gutter }
  claim result.size > 0 and band.are_columns(ink, result, ink.width)
  claim never panics

  var cells = List.filled(ink.width, u8(0))
  for y in max(top - min_gutter, 0)..min(bottom + min_gutter, ink.height) {
    invariant every x, cell in cells {
      is_occupied(cell) != every above in top - min_gutter..y { ink.is_free(x, above) }
    }

    merge_cells(ink.row(y), edit cells)
  }

  var columns = List<Extent>(), left = 0, gap_start: Int? = none
  for x, cell in cells {
    spec end = gap_start else 0

    invariant 0 <= left <= end <= x and band.are_columns(ink, columns, left)
    invariant columns.is_empty() or band.is_open(ink, left)
    invariant gap_start is none or (left < end and not band.is_open(ink, end - 1))
    invariant band.are_open(ink, end, x) and band.is_one_column(ink, left, end)

    if not is_occupied(cell) { continue }
    if gap_start is some(start) and x - start >= min_gutter {
      middle = (start + x) / 2
      columns.push(Extent { left, right: middle })
      left = middle
    }

    gap_start = x + 1
  }

  columns.push(Extent { left, right: ink.width })
  columns
}

simd fn merge_cells(row: [u8], edit cells: [u8]) {
  require row.size == cells.size
  claim every x, cell in cells {
    is_occupied(cell) == (is_occupied((old cells)[x]) or is_occupied(row[x]))
  }

  for x, cell in row { cells[x] |= cell }
}
