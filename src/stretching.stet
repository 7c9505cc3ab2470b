// Decides whether to search again with longer steps.
//
// A step is usually as short as it can be. A page's min can rule that one out and yet allow a
// stretched one, but those take far more time and memory to list.
import ./candidates { are_listed, list_candidates }
import ./costs { Cost, Toll, add_costs }
import ./cuts { Cut, Damage, Lead, are_candidates }
import ./headers { HeaderMap }
import ./ink { InkMap }
import ./page_heights { PageHeight }
import ./pictures { most_pixels }
import ./plan { choose_cuts }
import ./range_min { is_less }
import ./sizes { Sizes }

// The worst thing that the pages' mins force, and so what stretched steps might avoid.
type Forced =
  | nothing
  | milder_toll  // Tight cuts, backdrop or short gaps, or any damage that only the gaps hold off.
  | harm         // More detail crossed, or no way at all.

// The places for the planner to choose from. Their steps are stretched only where the mins call for
// it.
pub fn choose_candidates(
  ink: InkMap,
  header_map: HeaderMap,
  heights: [PageHeight],
  sizes: Sizes,
) -> List<Cut> {
  proved require sizes.min_gutter >= 1 and header_map.rows() == ink.height
  proved require heights.size > 0 and every height in heights { 1 <= height.min <= height.max }
  claim are_listed(result, ink, header_map, sizes)
  claim never panics except [add_costs]

  usual = list_candidates(ink, header_map, sizes, stretches: false)
  if heights.all(height => height.min == 1) { return usual }
  toll = least_toll(usual, heights, ink.height)
  if not usual.any(cut => is_worth_stretching(cut, toll)) { return usual }
  forced = forced_by_mins(toll, usual, heights, ink.height)
  if forced is :nothing { return usual }

  // Against a milder toll, they have to lessen it. Otherwise they could only save a page.
  stretched = list_candidates(ink, header_map, sizes, stretches: true)
  if forced is :harm or is_less(least_toll(stretched, heights, ink.height), toll) {
    stretched
  } else {
    usual
  }
}

// A stretched step has a shorter one within it that's no worse. So it's no use to stretch one that
// does more damage than all of the best way.
fn is_worth_stretching(cut: Cut, toll: Toll?) -> Bool {
  cut.top < cut.bottom and (toll is not some(best) or cut.damage() <= best.damage)
}

// Compares the candidates' least toll with what it would be without the mins.
fn forced_by_mins(toll: Toll?, candidates: [Cut], heights: [PageHeight], rows: Size) -> Forced {
  proved require heights.size > 0 and rows <= most_pixels
  proved require every height in heights { 1 <= height.min <= height.max }
  proved require are_candidates(candidates, rows)
  claim never panics except [add_costs]

  if toll == Toll {} { return :nothing }
  without_mins = heights.map(height => PageHeight { max: height.max })
  unforced = least_toll(candidates, without_mins, rows) else return :nothing
  paid = toll else return :harm
  if paid.damage.harm > unforced.damage.harm { return :harm }
  if paid > unforced { return :milder_toll }

  // A gap can help a page to its min. It mustn't keep the search from steps that would be tried
  // without it, or it could do harm.
  if paid.damage == Damage {} or candidates.all(cut => cut.lead.gap == 0) { return :nothing }
  without_gaps = candidates.map(cut => Cut { ..cut, lead: Lead { ..cut.lead, gap: 0 } })
  gapless = least_toll(without_gaps, heights, rows)
  if gapless is some(other) and other.damage <= paid.damage { :nothing } else { :milder_toll }
}

// The toll of the best way to divide the picture, or none if there's no way.
fn least_toll(candidates: [Cut], heights: [PageHeight], rows: Size) -> Toll? {
  proved require heights.size > 0 and rows <= most_pixels
  proved require every height in heights { 1 <= height.min <= height.max }
  proved require are_candidates(candidates, rows)
  claim never panics except [add_costs]

  cuts = choose_cuts(candidates, heights, rows) catch _ { return none }
  var total = Cost {}
  for index, cut in cuts {
    end = cuts.get(index + 1)?.bottom else rows
    total = total.plus(cut).plus_page(cut, end, heights[min(index + 1, heights.size - 1)])
  }

  total.toll()
}
