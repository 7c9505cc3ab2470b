// Chooses all the cuts together, as the cheapest route from the top of the picture to its bottom.
import ./range_min { RangeMin, lesser }

// The heights that a page may have, in pixels. The last page of a picture may be below its min.
pub data PageHeight { max: Int, min: Int = 1 }

// A place where the picture could be divided. It's straight if its top and bottom are the same row.
pub data Cut {
  top: Size,
  bottom: Size,
  harm: Int = 0,  // This is 0 unless it crosses ink.
  lead: Int = 0,  // The rows that the next page needs above the cut's top, for what it repeats.
  awkwardness: Int = 0,  // How many rows of paper it's worth wasting to avoid it.
}

// The row that lines up with the top of the page that follows the cut.
pub fn Cut.origin(self) -> Int { @top - @lead }

// No pages of the allowed heights get any further down than this row.
pub data Stuck { row: Int }

// Costs are compared field by field, so any amount of one outweighs all of those after it.
data Cost {
  harm: Int = 0,
  cuts: Int = 0,
  stepping: Int = 0,
  waste: Int = 0,      // Each cut's awkwardness, and the rows that are left over for the last page.
  earliness: Int = 0,  // This settles ties in favor of filling the first pages.
}

Cost is Ordered

// The cheapest way to reach the cut with this index.
data Route { cost: Cost, cut: Int }

Route is Ordered

// The cuts that one more page can end at.
type Stage {
  costs: List<Cost?>,
  previous: List<Int>,  // For each cut that has a cost, the cut that its page begins at.
}

// Returns the best cuts, from the top down. The candidates have to be inside the picture, and in
// order of their tops. Each page takes the next of the heights, and the last of those repeats.
pub fn choose_cuts(candidates: [Cut], heights: [PageHeight], rows: Size) -> List<Cut> fails Stuck {
  require heights.size > 0

  cuts = [Cut { top: 0, bottom: 0 }] + candidates
  by_bottom = List.filled_by(cuts.size, i => i).sorted_by(i => cuts[i].bottom)
  var costs = List<Cost?>.filled(cuts.size, none), links = List<List<Int>>()
  costs[0] = Cost {}

  // A run of equal heights at the end takes just one stage, which may hold any number of pages.
  repeated = heights[heights.size - 1]
  opening = (heights.find_last_where(height => height != repeated) else -1) + 1
  var best: Route? = none, furthest = 0
  for page, height in heights[..opening + 1] {
    best = lesser(best, finish(cuts, costs, height, rows))
    Stage { costs: reached, previous } = advance(cuts, by_bottom, costs, height, page == opening)
    costs = reached
    links.push(previous)
    last = costs.find_last_where(cost => cost is not none) else break
    furthest = max(furthest, cuts[last].top)
  }

  route = lesser(best, finish(cuts, costs, repeated, rows)) else fail Stuck { row: furthest }
  var chosen = List<Cut>(), at = route.cut
  for page in reverse 0..route.cost.cuts {
    chosen.push(cuts[at])
    at = links[min(page, opening)][at]
  }

  chosen.reversed()
}

// Adds a page to the routes that have these costs, or one or more pages if it repeats.
fn advance(
  cuts: [Cut],
  by_bottom: [Int],
  costs: [Cost?],
  height: PageHeight,
  repeats: Bool,
) -> Stage {
  var stage = Stage {
    costs: List<Cost?>.filled(cuts.size, none),
    previous: List.filled(cuts.size, 0),
  }

  // This has the routes to the cuts that are wholly above the current one, filed by their origins.
  shift = cuts.map(cut => cut.lead).max() else 0
  var above = RangeMin<Route>.new(cuts[cuts.size - 1].top + shift + 1), passed = 0
  for index, cut in cuts {
    while cuts[by_bottom[passed]].bottom < cut.top {
      decreases cuts.size - passed

      from = by_bottom[passed]
      passed += 1
      cost =
        (if repeats { lesser(costs[from], stage.costs[from]) } else { costs[from] }) else continue
      above.offer(cuts[from].origin() + shift, Route { cost, cut: from })
    }

    end = cut.bottom + shift
    route = above.least(end - height.max, end - height.min) else continue
    stage.costs[index] = route.cost.plus(cut)
    stage.previous[index] = route.cut
  }

  stage
}

// The best of the routes that leave no more than a last page.
fn finish(cuts: [Cut], costs: [Cost?], height: PageHeight, rows: Size) -> Route? {
  var best: Route? = none
  for index, cut in cuts {
    cost = costs[index] else continue
    if rows - cut.origin() > height.max { continue }
    best =
      lesser(best, Route { cost: Cost { ..cost, waste: cost.waste + rows - cut.top }, cut: index })
  }

  best
}

fn Cost.plus(self, cut: Cut) -> Cost {
  Cost {
    harm: @harm + cut.harm,
    cuts: @cuts + 1,
    stepping: @stepping + cut.bottom - cut.top,
    waste: @waste + cut.awkwardness,
    earliness: @earliness - cut.top,
  }
}
