// Lists the places where a cut could go, each with all that the planner needs to know of it.
import ./columns { is_priced }
import ./costs { add_costs }
import ./cuts { Cut, Lead, is_in_order, is_inside }
import ./headers { HeaderMap, rows_of }
import ./ink { InkMap }
import ./ruled { ruled_cuts }
import ./sizes { Sizes }
import ./stepped { stepped_cuts }
import ./straight { is_straight, straight_cuts, straight_is_priced }
import ./tight { TightMap }

// Whether a cut is in the picture, doesn't understate its harm, and leaves just the room that the
// next page needs, with or without a rule.
pub spec fn is_candidate(
  cut: Cut,
  ink: InkMap,
  header_map: HeaderMap,
  overlap: Int,
  min_gutter: Int,
) -> Bool {
  rule = cut.lead.rule
  is_inside(cut, ink.height)
    and is_priced(cut, ink, min_gutter)
    and cut.backdrop >= 0
    and has_its_lead(cut, header_map, overlap)
    and (rule == 0
      or (cut.top == cut.bottom and cut.harm == 0 and ink.lacks_detail_above(cut.top, rule)))
}

// Whether the next page has room for just its header, its whole gap and the usual overlap.
spec fn has_its_lead(cut: Cut, header_map: HeaderMap, overlap: Int) -> Bool {
  header = header_map.at(cut.top)
  cut.lead.header == rows_of(header)
    and cut.lead.gap == (if header is none { 0 } else { header_map.gap })
    and cut.lead.overlap == (if cut.harm > 0 { min(overlap, cut.top) } else { 0 })
}

// Whether a cut is the straight one at this row, and leaves no room for a rule.
pub spec fn is_plain_at(
  cut: Cut,
  row: Int,
  ink: InkMap,
  header_map: HeaderMap,
  overlap: Int,
) -> Bool {
  cut.top == row
    and is_straight(cut, ink)
    and has_its_lead(cut, header_map, overlap)
    and cut.lead.rule == 0
}

// Whether there's such a cut at each row where the harm is less than a limit.
pub spec fn has_plain_cuts(
  cuts: [Cut],
  limit: Int,
  ink: InkMap,
  header_map: HeaderMap,
  overlap: Int,
) -> Bool {
  every row in 1..ink.height {
    ink.harm_along(row, 0, ink.width) >= limit
      or any cut in cuts { is_plain_at(cut, row, ink, header_map, overlap) }
  }
}

// Whether these are candidates, in order, and include every straight cut that's allowed.
pub spec fn are_listed(cuts: [Cut], ink: InkMap, header_map: HeaderMap, sizes: Sizes) -> Bool {
  is_in_order(cuts)
    and has_plain_cuts(cuts, ink.barred_harm(), ink, header_map, sizes.overlap)
    and every cut in cuts {
      is_candidate(cut, ink, header_map, sizes.overlap, sizes.min_gutter)
    }
}

// All the places where a cut could go, in order of their tops.
pub fn list_candidates(
  ink: InkMap,
  header_map: HeaderMap,
  sizes: Sizes,
  stretches: Bool,
) -> List<Cut> {
  proved require sizes.min_gutter >= 1 and header_map.rows() == ink.height
  claim are_listed(result, ink, header_map, sizes)
  claim never panics except [add_costs]

  Sizes { page_height, overlap, min_gutter, max_step } = sizes
  straight = straight_cuts(ink, page_height)
  prove every cut in straight { is_priced(cut, ink, min_gutter) } by {
    straight_is_priced(cut, ink, min_gutter)
  }

  spec unadjusted = straight
  tight_map = TightMap.new(ink, straight, page_height)
  places = straight + stepped_cuts(ink, max_step, min_gutter, stretches)
  var candidates = places.map(cut => {
    Cut {
      ..cut,
      is_tight: tight_map.is_tight(cut),
      lead: lead_after(cut, header_map, overlap),
      awkwardness: add_costs(cut.awkwardness, header_map.awkwardness[cut.top]),
    }
  })

  prove has_plain_cuts(candidates, ink.barred_harm(), ink, header_map, overlap) by {
    prove every index, cut in unadjusted {
      is_plain_at(candidates[index], cut.top, ink, header_map, overlap)
    }
  }

  prove every cut in candidates { is_candidate(cut, ink, header_map, overlap, min_gutter) }

  candidates.append(ruled_cuts(candidates, ink, header_map, overlap, page_height))
  candidates.sort_by_int(cut => cut.top)
  candidates
}

// What the page after a cut needs above it, if the cut isn't ruled.
pub inline fn lead_after(cut: Cut, header_map: HeaderMap, overlap: Size) -> Lead {
  repeated_rows = if cut.harm > 0 { min(overlap, cut.top) } else { 0 }
  header = header_map.after(cut) else return Lead { overlap: repeated_rows }
  Lead { header: header.bottom - header.top, gap: header_map.gap, overlap: repeated_rows }
}
