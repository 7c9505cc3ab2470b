// Finds the cuts that are just below a table's rules.
import ./costs { add_costs }
import ./cuts { Cut, Lead, is_inside }
import ./headers { HeaderMap }
import ./ink { InkMap }
import ./sizes { small_size_of }

// Whether a cut is the same as a harmless straight one, but for its backdrop and for a rule that
// has no detail.
pub spec fn is_ruled_as(ruled: Cut, cut: Cut, ink: InkMap) -> Bool {
  cut.top == cut.bottom
    and cut.harm == 0
    and (ruled.top, ruled.bottom, ruled.harm) == (cut.top, cut.bottom, 0)
    and ruled.lead == Lead { ..cut.lead, rule: ruled.lead.rule }
    and ruled.backdrop >= 0
    and ink.lacks_detail_above(cut.top, ruled.lead.rule)
}

// Returns a ruled cut for each of these that could be one. Its uprights count as nothing, and it
// leaves room for the next page to repeat the rule. The planner gets both, so it takes the one
// without the rule only where there's no room for it.
pub fn ruled_cuts(
  cuts: [Cut],
  ink: InkMap,
  header_map: HeaderMap,
  overlap: Size,
  page_height: Size,
) -> List<Cut> {
  proved require header_map.rows() == ink.height
    and every cut in cuts { is_inside(cut, ink.height) }
  claim every ruled in result {
    any cut in cuts { is_ruled_as(ruled, cut, ink) }
  }

  claim never panics except [add_costs]

  if not ink.is_backdrop_set_aside { return [] }

  small_size = small_size_of(page_height)
  is_spanned = List.filled_by(ink.height, y => ink.span(y) is not none)
  var found = List<Cut>()
  for cut in cuts {
    if cut.top < cut.bottom or cut.harm != 0 or cut.backdrop == 0 { continue }
    rows = rule_above(cut.top, is_spanned, ink, small_size) else continue
    backdrop = backdrop_beside_uprights(cut.top, ink, small_size) else continue
    header_has_rule = header_map.after(cut) is some(header) and is_spanned[header.bottom - 1]
    rule = if overlap == 0 or header_has_rule { 0 } else { rows }
    found.push(Cut { ..cut, backdrop, lead: Lead { ..cut.lead, rule } })
  }

  found
}

// How many rows there are in the rule that ends just above this row, if there is one.
fn rule_above(row: Size, is_spanned: [Bool], ink: InkMap, small_size: Size) -> Size? {
  proved require row < ink.height and is_spanned.size == ink.height
  claim if result is some(rows) { ink.lacks_detail_above(row, rows) }
  claim never panics

  if is_spanned[row] { return none }
  top = (try is_spanned[..row].find_last_where(spanned => not spanned)) + 1
  is_rule = 1 <= row - top <= small_size and every y in top..row { not ink.row_has(:detail, y) }
  if is_rule { row - top } else { none }
}

// The other backdrop that's crossed by a cut just below a rule, if it crosses an upright. That's a
// thin stretch of ink that touches the rule's line, even by a corner.
fn backdrop_beside_uprights(row: Size, ink: InkMap, small_size: Size) -> Int? {
  proved require 0 < row < ink.height
  claim if result is some(backdrop) { backdrop >= 0 }
  claim never panics except [add_costs]

  line = try ink.span(row - 1)
  var backdrop = 0, has_upright = false
  for stretch in ink.stretches(row) {
    touches = stretch.left <= line.right and line.left <= stretch.right
    if touches and stretch.right - stretch.left <= small_size {
      has_upright = true
    } else {
      backdrop = add_costs(backdrop, ink.crossing(row, stretch.left, stretch.right).backdrop)
    }
  }

  if has_upright { backdrop } else { none }
}
