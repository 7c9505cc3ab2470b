// Works out the path of a cut that was chosen, and what the next page repeats.
import ./columns { Column, columns_at }
import ./ink { InkMap }
import ./pages { Seam }
import ./pictures { Rect }
import ./plan { Cut }

// A level part of a cut, from x = left up to x = right.
data Tread { left: Int, right: Int, row: Size }

// Leaves room on the next page for the overlap that a cut needs.
pub fn with_overlap(cut: Cut, overlap: Size) -> Cut {
  Cut { ..cut, lead: if cut.harm > 0 { min(overlap, cut.top) } else { 0 } }
}

pub fn seam_of(cut: Cut, header: Rect?, ink: InkMap, overlap: Size, min_gutter: Int) -> Seam {
  var rows = List<Size>(), overlap_rows = List<Size>()
  for tread in treads_of(cut, ink, min_gutter) {
    rows.grow_to(tread.right, tread.row)
    overlap_rows.grow_to(tread.right, tread.row)
    if ink.harm(tread.row, tread.left, tread.right) == 0 { continue }

    // Only the columns whose ink is crossed are repeated, or the rest would show slices of lines.
    from = max(tread.row - overlap, 0)
    for column in columns_at(ink, from, tread.row, min_gutter) {
      left = max(column.left, tread.left)
      right = min(column.right, tread.right)
      if left < right and ink.harm(tread.row, left, right) > 0 {
        overlap_rows[left..right].fill(from)
      }
    }
  }

  Seam {
    rows,
    overlap_rows,
    crosses_ink: cut.harm > 0,
    header,
    end: cut.bottom,
    origin: cut.origin(),
  }
}

// Takes each column at one of its least harmful rows, with as few steps as that allows.
fn treads_of(cut: Cut, ink: InkMap, min_gutter: Int) -> List<Tread> {
  if cut.top == cut.bottom { return [Tread { left: 0, right: ink.width, row: cut.top }] }

  var treads = List<Tread>(), left = 0, shared_rows = List<Int>()
  for index, column in columns_at(ink, cut.top, cut.bottom, min_gutter) {
    own_rows = best_rows(cut, column, ink)
    common = own_rows.filter(row => shared_rows.has(row))
    if common.is_empty() and index > 0 {
      treads.push(Tread { left, right: column.left, row: middle(shared_rows) })
      left = column.left
    }

    shared_rows = if common.is_empty() { own_rows } else { common }
  }

  treads + [Tread { left, right: ink.width, row: middle(shared_rows) }]
}

fn best_rows(cut: Cut, column: Column, ink: InkMap) -> List<Int> {
  var rows = List<Int>(), least = Int.max_value()
  for row in cut.top..=cut.bottom {
    harm = ink.harm(row, column.left, column.right)
    if harm < least { rows.clear() }
    least = min(least, harm)
    if harm == least { rows.push(row) }
  }

  rows
}

fn middle(rows: [Int]) -> Int { rows[rows.size / 2] }
