// Decides whether to search again with longer steps.
//
// A step is usually as short as it can be. A page's min can rule that one out and yet allow a
// stretched one, but those take far more time and memory to list.
import ./candidates { are_listed, list_candidates }
import ./costs { Cost, Toll, add_costs }
import ./cuts { Cut, Damage, Lead, are_candidates }
import ./headers { HeaderMap }
import ./ink { InkMap }
import ./page_heights { PageHeight }
import ./pictures { most_pixels }
import ./plan { choose_cuts }
import ./range_min { is_less }
import ./sizes { Sizes }

// Whether to use stretched steps.
type Stretching =
  | unneeded
  | if_cheaper  // Only if they lessen the toll, as they aren't stretched just to save a page.
  | needed

// The places for the planner to choose from, with stretched steps if the mins call for them.
pub fn choose_candidates(
  ink: InkMap,
  header_map: HeaderMap,
  heights: [PageHeight],
  sizes: Sizes,
) -> List<Cut> {
  proved require sizes.min_gutter >= 1 and header_map.rows() == ink.height
  proved require heights.size > 0 and every height in heights { 1 <= height.min <= height.max }
  claim are_listed(result, ink, header_map, sizes)
  claim never panics except [add_costs]

  usual = list_candidates(ink, header_map, sizes, stretches: false)
  if heights.all(height => height.min == 1) { return usual }
  toll = least_toll(usual, heights, ink.height)
  if not usual.any(cut => is_worth_stretching(cut, toll)) { return usual }
  stretching = stretching_for(toll, usual, heights, ink.height)
  if stretching is :unneeded { return usual }

  stretched = list_candidates(ink, header_map, sizes, stretches: true)
  if stretching is :needed or is_less(least_toll(stretched, heights, ink.height), toll) {
    stretched
  } else {
    usual
  }
}

// A stretched step has a shorter one within it that's no worse. So it's no use to stretch one that
// does more damage than all of the best way.
fn is_worth_stretching(cut: Cut, toll: Toll?) -> Bool {
  cut.top < cut.bottom and (toll is not some(best) or cut.damage() <= best.damage)
}

// Stretched steps are needed if the mins bring a refusal or more detail crossed, and are worth a
// try if the mins add anything else to `toll`, which is the least that these candidates allow.
fn stretching_for(toll: Toll?, candidates: [Cut], heights: [PageHeight], rows: Size) -> Stretching {
  proved require heights.size > 0 and rows <= most_pixels
  proved require every height in heights { 1 <= height.min <= height.max }
  proved require are_candidates(candidates, rows)
  claim never panics except [add_costs]

  if toll == Toll {} { return :unneeded }
  without_mins = heights.map(height => PageHeight { max: height.max })
  unforced = least_toll(candidates, without_mins, rows) else return :unneeded
  paid = toll else return :needed
  if paid.damage.harm > unforced.damage.harm { return :needed }
  if paid > unforced { return :if_cheaper }

  // A gap can help a page to its min. It mustn't keep the search from steps that would be tried
  // without it, or it could do harm.
  if paid.damage == Damage {} or candidates.all(cut => cut.lead.gap == 0) { return :unneeded }
  without_gaps = candidates.map(cut => Cut { ..cut, lead: Lead { ..cut.lead, gap: 0 } })
  gapless = least_toll(without_gaps, heights, rows)
  if gapless is some(other) and other.damage <= paid.damage { :unneeded } else { :if_cheaper }
}

// The toll of the best way to divide the picture, or none if there's no way.
fn least_toll(candidates: [Cut], heights: [PageHeight], rows: Size) -> Toll? {
  proved require heights.size > 0 and rows <= most_pixels
  proved require every height in heights { 1 <= height.min <= height.max }
  proved require are_candidates(candidates, rows)
  claim never panics except [add_costs]

  cuts = choose_cuts(candidates, heights, rows) catch _ { return none }
  var total = Cost {}
  for index, cut in cuts {
    end = cuts.get(index + 1)?.bottom else rows
    total = total.plus(cut).plus_page(cut, end, heights[min(index + 1, heights.size - 1)])
  }

  total.toll()
}
