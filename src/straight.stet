// Lists the straight cuts, and says how good a place each one is.
import ./columns { is_priced }
import ./costs { add_costs }
import ./cuts { Cut, is_inside }
import ./ink { Crossing, InkMap }

// A cut may move up by this many rows for each row of clearance that it gains.
const rows_per_clearance = 16

// Whether a cut is straight and allowed, and has the harm of its row.
pub spec fn is_straight(cut: Cut, ink: InkMap) -> Bool {
  cut.top == cut.bottom
    and cut.harm == ink.harm_along(cut.top, 0, ink.width)
    and cut.harm < ink.barred_harm()
    and cut.backdrop >= 0
}

// Whether these cuts include a straight one at each row where that isn't forbidden.
pub spec fn has_straight_cuts(cuts: [Cut], ink: InkMap) -> Bool {
  every row in 1..ink.height { has_cut_at(cuts, ink, row) }
}

spec fn has_cut_at(cuts: [Cut], ink: InkMap, row: Int) -> Bool {
  ink.harm_along(row, 0, ink.width) >= ink.barred_harm()
    or any cut in cuts { cut.top == row and is_straight(cut, ink) }
}

pub proof fn straight_is_priced(cut: Cut, ink: InkMap, min_gutter: Int) {
  require is_straight(cut, ink)
  claim is_priced(cut, ink, min_gutter)

  prove every right in 0..=ink.width {
    every left in 0..=right { ink.harm_along(cut.top, left, right) <= cut.harm }
  }
}

pub fn straight_cuts(ink: InkMap, page_height: Size) -> List<Cut> {
  claim has_straight_cuts(result, ink)
  claim every cut in result { is_inside(cut, ink.height) and is_straight(cut, ink) }
  claim never panics except [add_costs]

  var cuts = List<Cut>()
  for row in 1..ink.height {
    invariant every above in 1..row { has_cut_at(cuts, ink, above) }

    Crossing { harm, backdrop } = ink.crossing(row, 0, ink.width)
    if harm >= ink.forbidden() { continue }
    cuts.push(Cut {
      top: row,
      bottom: row,
      harm,
      backdrop,
      awkwardness: crowding(ink.clearance[row], page_height),
    })
  }

  cuts
}

// The awkwardness of a cut that's close to ink. A hundredth of a page is clearance enough.
fn crowding(clearance: Int, page_height: Int) -> Int {
  rows_per_clearance * max(page_height / 100 - clearance, 0)
}
