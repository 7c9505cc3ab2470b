// Finds the cuts that are just below a table's rules.
import ./headers { HeaderMap }
import ./ink { InkMap }
import ./plan { Cut }

// Returns a ruled cut for each of these that could be one. It counts as crossing no backdrop, and
// leaves room for the next page to repeat the rule. The planner gets both, so it takes the one
// without the rule only where there's no room for it.
pub fn ruled_cuts(
  cuts: [Cut],
  ink: InkMap,
  header_map: HeaderMap,
  overlap: Size,
  page_height: Size,
) -> List<Cut> {
  if not ink.has_backdrop { return [] }

  is_spanned = List.filled_by(ink.height, y => ink.is_spanned(y))
  var ruled = List<Cut>()
  for cut in cuts {
    if cut.top < cut.bottom or cut.harm > 0 or cut.backdrop == 0 { continue }
    rows = rule_above(cut.top, is_spanned, ink, page_height.ceil_div(100)) else continue
    header_has_rule = header_map.after(cut) is some(header) and is_spanned[header.bottom - 1]
    room = if overlap == 0 or header_has_rule { 0 } else { rows }
    ruled.push(Cut { ..cut, backdrop: 0, lead: cut.lead + room })
  }

  ruled
}

// How many rows there are in the rule that ends just above this row, if there is one.
fn rule_above(row: Size, is_spanned: [Bool], ink: InkMap, most_rows: Size) -> Size? {
  if is_spanned[row] { return none }
  top = (try is_spanned[..row].find_last_where(spanned => not spanned)) + 1
  is_rule = 1 <= row - top <= most_rows and every y in top..row { not ink.row_has(:detail, y) }
  if is_rule { row - top } else { none }
}
