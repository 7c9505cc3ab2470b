// Works out the path of a cut that was chosen, and what the next page repeats.
import ./columns { columns_at }
import ./ink { InkMap }
import ./pages { Seam }
import ./plan { Cut }

// Leaves room on the next page for the overlap that a cut needs.
pub fn with_overlap(cut: Cut, overlap: Size) -> Cut {
  Cut { ..cut, lead: if cut.harm > 0 { min(overlap, cut.top) } else { 0 } }
}

pub fn seam_of(cut: Cut, ink: InkMap, overlap: Size, min_gutter: Int) -> Seam {
  rows = List.filled(ink.width, cut.top)
  var overlap_rows = copy rows
  if cut.harm > 0 {
    // Only the columns whose ink is crossed are repeated, or the rest would show slices of lines.
    from = max(cut.top - overlap, 0)
    for column in columns_at(ink, from, cut.top, min_gutter) {
      if ink.harm(cut.top, column.left, column.right) > 0 {
        overlap_rows[column.left..column.right].fill(from)
      }
    }
  }

  Seam { rows, overlap_rows, crosses_ink: cut.harm > 0, end: cut.bottom, origin: cut.origin() }
}
