// Moves down any cut that the planner left far too high.
//
// The planner only counts the paper that's left over at the end. So where a later cut is forced, it
// moves an earlier one up any distance for a slightly wider band. Charging each cut for its height
// would stop that, but a long picture's first cuts would then never move to a wider band at all.
import ./costs { add_costs }
import ./cuts { Cut, are_candidates, cut_above, divides, gap_lost, is_no_worse, total_harm }
import ./headers { HeaderMap }
import ./page_heights { PageHeight }
import ./pictures { most_pixels }

// A cut, with the ones on either side of it and the heights of the two pages between them.
data Slot { upper: Cut, cut: Cut, lower: Cut, height: PageHeight, next_height: PageHeight }

// Whether a cut could be made at a lower straight place instead, with the others left where they
// are, and be no worse for detail, tightness, backdrop, the gaps or the headers.
spec fn could_move(
  cuts: [Cut],
  at: Int,
  place: Cut,
  heights: [PageHeight],
  rows: Int,
  header_map: HeaderMap,
) -> Bool {
  require heights.size > 0, 0 <= at < cuts.size

  upper = cut_above(cuts, at)
  moved = cuts.with_item_at(at, place)
  0 <= upper.top <= cuts[at].top < place.top < header_map.rows()
    and place.top == place.bottom
    and is_no_worse(place, cuts[at])
    and divides(moved, heights, rows)
    and gap_lost(moved, at, heights, rows) <= gap_lost(cuts, at, heights, rows)
    and gap_lost(moved, at + 1, heights, rows) <= gap_lost(cuts, at + 1, heights, rows)
    and header_map.awkwardness[place.top] <= header_map.most_awkwardness(upper, cuts[at])
}

// Returns as many cuts, none of which could be made straight more than a fifth of a page lower.
pub fn fill_pages(
  planned: [Cut],
  candidates: [Cut],
  heights: [PageHeight],
  rows: Size,
  header_map: HeaderMap,
  page_height: Size,
) -> List<Cut> {
  proved require heights.size > 0 and rows <= most_pixels and header_map.rows() == rows
  proved require every height in heights { 1 <= height.min <= height.max }
  proved require are_candidates(candidates, rows) and divides(planned, heights, rows)
  proved require every cut in planned { candidates.has(cut) }
  claim divides(result, heights, rows) and every cut in result { candidates.has(cut) }

  // Filling costs no page, and makes no cut cross more detail or backdrop, or become tight.
  claim result.size == planned.size and every at, cut in result { is_no_worse(cut, planned[at]) }
  claim total_harm(result) <= total_harm(planned)

  // It takes nothing from any page's gap.
  claim every page in 0..=result.size {
    gap_lost(result, page, heights, rows) <= gap_lost(planned, page, heights, rows)
  }

  // No page ends more than a fifth of a page early without need.
  claim every at, cut in result {
    every place in candidates {
      if could_move(result, at, place, heights, rows, header_map) {
        5 * (place.top - cut.top) <= page_height
      }
    }
  }

  claim never panics except [add_costs]

  var cuts = copy planned, at = 0
  while at < cuts.size {
    invariant at >= 0 and cuts.size == planned.size and divides(cuts, heights, rows)
    invariant every i, cut in cuts { candidates.has(cut) and is_no_worse(cut, planned[i]) }
    invariant total_harm(cuts) <= total_harm(planned)
    invariant every page in 0..=cuts.size {
      gap_lost(cuts, page, heights, rows) <= gap_lost(planned, page, heights, rows)
    }

    invariant every i in 0..min(at, cuts.size) {
      slot_at(cuts, i, heights, rows).is_settled(candidates, header_map, page_height / 5)
    }

    decreases (cuts.sum(cut => max(rows - cut.top, 0)), cuts.size - at)

    slot = slot_at(cuts, at, heights, rows)
    if slot.lower_place(candidates, header_map, page_height / 5) is some(place) {
      cuts[at] = place

      // That may have made room for the cut above.
      at = max(at - 1, 0)
    } else {
      at += 1
    }
  }

  cuts
}

fn slot_at(cuts: [Cut], at: Int, heights: [PageHeight], rows: Size) -> Slot {
  next_height = heights[min(at + 1, heights.size - 1)]
  Slot {
    upper: cuts.get(at - 1) else Cut { top: 0, bottom: 0 },
    cut: cuts[at],
    lower: cuts.get(at + 1) else Cut { top: rows, bottom: rows },
    height: heights[min(at, heights.size - 1)],
    next_height: if at + 1 < cuts.size { next_height } else { PageHeight { max: next_height.max } },
  }
}

// Whether the cut has no place to move to that's more than `leeway` rows lower.
spec fn Slot.is_settled(self, candidates: [Cut], header_map: HeaderMap, leeway: Int) -> Bool {
  @upper.top <= @cut.top < header_map.rows() and every place in candidates {
    not (@cut.top + leeway < place.top < min(@lower.top, header_map.rows())
      and @allows(place)
      and header_map.awkwardness[place.top] <= header_map.most_awkwardness(@upper, @cut))
  }
}

// If the cut could be more than `leeway` rows lower, returns the best of the places that are within
// `leeway` rows of the lowest.
fn Slot.lower_place(self, candidates: [Cut], header_map: HeaderMap, leeway: Size) -> Cut? {
  spec rows = header_map.rows()

  proved require rows <= most_pixels and are_candidates(candidates, rows)
  proved require @upper.top <= @cut.top < @lower.top and @cut.top < rows
  proved require @height.max >= 1 and @next_height.max >= 1
  claim if result is some(place) {
    candidates.has(place) and @cut.top < place.top < @lower.top and @allows(place)
  }

  claim if result is none { @is_settled(candidates, header_map, leeway) }
  claim never panics except [add_costs]

  start = candidates.partition_point(place => place.top <= @cut.top)
  end = candidates.partition_point(place => place.top < @lower.top)
  most_awkwardness = header_map.most_awkwardness(@upper, @cut)
  places = candidates[start..end].filter(place => {
    @allows(place) and header_map.awkwardness[place.top] <= most_awkwardness
  })

  lowest = try places.last()
  if lowest.top - @cut.top <= leeway { return none }
  places
    .filter(place => lowest.top - place.top <= leeway)
    .min_by(place => (add_costs(place.awkwardness, -place.top), -place.top))
}

// Whether the cut could be made straight at this place instead, and be no worse.
fn Slot.allows(self, place: Cut) -> Bool {
  place.top == place.bottom
    and place.harm <= @cut.harm
    and (@cut.is_tight or not place.is_tight)
    and place.backdrop <= @cut.backdrop
    and @height.min <= place.bottom - @upper.origin()
    and @upper.excess(place.bottom, @height) <= @upper.excess(@cut.bottom, @height)
    and @next_height.min <= @lower.bottom - place.origin()
    and place.excess(@lower.bottom, @next_height)
      <= min(place.lead.gap, @cut.excess(@lower.bottom, @next_height))
}
