// What the planner's tables hold.
part of plan

// Whether these are the indexes of all the cuts, in order of their bottoms.
spec fn is_by_bottom(cuts: [Cut], order: [Int]) -> Bool {
  order.size == cuts.size
    and (every index in order { 0 <= index < cuts.size })
    and (every index in 0..cuts.size { order.has(index) })
    and every j in 0..order.size {
      every i in 0..j { cuts[order[i]].bottom <= cuts[order[j]].bottom }
    }
}

// The cost of reaching a cut, for a page of this stage that begins there.
spec fn start_cost(costs: [Cost?], reached: [Cost?], repeats: Bool, index: Int) -> Cost? {
  require 0 <= index < costs.size, index < reached.size

  if repeats { lesser(costs[index], reached[index]) } else { costs[index] }
}

// Whether each cut that a stage reached is one allowed page below the cut that it's linked to.
spec fn is_stage(
  cuts: [Cut],
  costs: [Cost?],
  reached: [Cost?],
  previous: [Int],
  height: PageHeight,
  repeats: Bool,
  page: Int,
) -> Bool {
  costs.size == cuts.size
    and reached.size == cuts.size
    and previous.size == cuts.size
    and every i in 0..cuts.size {
      if reached[i] is some(cost) {
        0 <= previous[i] < cuts.size
          and fits(cuts[previous[i]], cuts[i], height)
          and start_cost(costs, reached, repeats, previous[i]) is some(start)
          and cost.cuts == start.cuts + 1
          and cost.harm == start.harm + cuts[i].harm
          and (cost.cuts == page + 1 or (repeats and cost.cuts > page))
      }
    }
}

// Table n has the costs of the routes with n cuts. The one after the opening pages' has those of
// all the longer routes too.
spec fn are_stages(
  cuts: [Cut],
  heights: [PageHeight],
  opening: Int,
  tables: [List<Cost?>],
  links: [List<Int>],
) -> Bool {
  tables.size == links.size + 1
    and links.size <= opening + 1 <= heights.size
    and tables[0].size == cuts.size
    and (every i in 0..cuts.size {
      tables[0][i] == if i == 0 { some(Cost {}) } else { none }
    })
    and every page in 0..links.size {
      is_stage(
        cuts,
        tables[page],
        tables[page + 1],
        links[page],
        heights[page],
        page == opening,
        page,
      )
    }
}

// Whether a route is the one that this table has for its last cut.
spec fn ends_with(cuts: [Cut], costs: [Cost?], route: Route) -> Bool {
  0 <= route.cut < min(cuts.size, costs.size)
    and costs[route.cut] is some(cost)
    and cost.cuts == route.cost.cuts
    and cost.harm == route.cost.harm
}

// Whether a route is in the tables, and leaves no more than a last page.
spec fn is_finished(
  cuts: [Cut],
  heights: [PageHeight],
  rows: Int,
  tables: [List<Cost?>],
  route: Route,
) -> Bool {
  require heights.size > 0, tables.size > 0

  route.cost.cuts >= 0
    and ends_with(cuts, tables[min(route.cost.cuts, tables.size - 1)], route)
    and fits_last(cuts[route.cut], rows, height_of(heights, route.cost.cuts))
}
