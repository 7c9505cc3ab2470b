// Lists the straight cuts, and says how good a place each one is.
import ./ink { InkMap }
import ./plan { Cut, is_inside }

// A cut may move up by this many rows for each row of clearance that it gains.
const rows_per_clearance = 16

pub fn straight_cuts(ink: InkMap, page_height: Int) -> List<Cut> {
  claim every cut in result { is_inside(cut, ink.height) }

  var cuts = List<Cut>()
  for row in 1..ink.height {
    harm = ink.harm(row, 0, ink.width)
    if harm >= ink.forbidden() { continue }
    cuts.push(Cut {
      top: row,
      bottom: row,
      harm,
      awkwardness: crowding(ink.clearance[row], page_height),
    })
  }

  cuts
}

// The awkwardness of a cut that's close to ink. A hundredth of a page is clearance enough.
fn crowding(clearance: Int, page_height: Int) -> Int {
  rows_per_clearance * max(page_height / 100 - clearance, 0)
}
