// What the planner's tables hold.
part of plan

// The same as `at`, for an index that needn't fit in an Int.
spec fn Table.entry(self, index: Int) -> T? {
  if 0 <= index - @first < @values.size { @values[index - @first] } else { none }
}

spec fn damage_with(start: Cost, cut: Cut) -> (Int, Int, Int) {
  Damage { harm, tight_cuts, backdrop } = start.damage
  (harm + cut.harm, tight_cuts + Int(cut.is_tight), backdrop + cut.backdrop)
}

// The cost of reaching a cut, for a page of this stage that begins there.
spec fn start_cost(costs: Table<Cost>, reached: Table<Cost>, repeats: Bool, index: Int) -> Cost? {
  if repeats { lesser(costs.entry(index), reached.entry(index)) } else { costs.entry(index) }
}

// Whether each cut that a stage reached is one allowed page below the cut that it's linked to.
spec fn is_stage(
  cuts: [Cut],
  costs: Table<Cost>,
  reached: Table<Cost>,
  previous: Table<Int>,
  height: PageHeight,
  repeats: Bool,
  page: Int,
) -> Bool {
  reached.end() <= cuts.size and every i in 0..cuts.size {
    if reached.entry(i) is some(cost) {
      previous.entry(i) is some(from)
        and 0 <= from < cuts.size
        and fits(cuts[from], cuts[i], height)
        and start_cost(costs, reached, repeats, from) is some(start)
        and cost.cuts == start.cuts + 1
        and cost.total_damage() == damage_with(start, cuts[i])
        and (cost.cuts == page + 1 or (repeats and cost.cuts > page))
    }
  }
}

// Whether no page that ends at one of the first few cuts would reach it with less damage.
spec fn misses_nothing(
  cuts: [Cut],
  costs: Table<Cost>,
  reached: Table<Cost>,
  height: PageHeight,
  repeats: Bool,
  count: Int,
) -> Bool {
  count <= cuts.size and every i in 0..count {
    every from in 0..cuts.size {
      if fits(cuts[from], cuts[i], height)
          and start_cost(costs, reached, repeats, from) is some(start) {
        reached.entry(i) is some(cost) and cost.total_damage() <= damage_with(start, cuts[i])
      }
    }
  }
}

// Whether a stage has room for the cuts from start up to end, and has reached none from `index` on.
spec fn Stage.is_filled_to(self, index: Int, start: Int, end: Int) -> Bool {
  (@costs.first, @costs.values.size) == (start, end - start)
    and (@previous.first, @previous.values.size) == (start, end - start)
    and every i in start..end {
      @costs.entry(i) is none or (i < index and @previous.entry(i) is some(from) and from < index)
    }
}

// Whether the first few cuts in an order are wholly above the one with this index, or the last one.
spec fn are_above(order: [Int], count: Int, cuts: [Cut], index: Int) -> Bool {
  0 <= count <= order.size and every from in order[..count] {
    0 <= from < min(index, cuts.size) and cuts[from].bottom < cuts[min(index, cuts.size - 1)].top
  }
}

// Whether what's filed is just the routes to the cuts that were passed.
spec fn are_filed(
  filed: [Filed],
  passed: [Int],
  cuts: [Cut],
  costs: Table<Cost>,
  reached: Table<Cost>,
  repeats: Bool,
) -> Bool {
  require every from in passed { 0 <= from < cuts.size }

  has_only_those = every entry in filed {
    from = entry.route.cut
    passed.has(from)
      and entry.cut == cuts[from]
      and start_cost(costs, reached, repeats, from) == entry.route.cost
  }

  has_only_those and every from in passed {
    start_cost(costs, reached, repeats, from) is none
      or any entry in filed { entry.route.cut == from }
  }
}

// Table n has the costs of the routes with n cuts. The one after the opening pages' has those of
// all the longer routes too.
spec fn are_stages(
  cuts: [Cut],
  heights: [PageHeight],
  opening: Int,
  tables: [Table<Cost>],
  links: [Table<Int>],
) -> Bool {
  tables.size == links.size + 1
    and links.size <= opening + 1 <= heights.size
    and tables[0].end() <= cuts.size
    and (every i in 0..cuts.size {
      tables[0].entry(i) == if i == 0 { some(Cost {}) } else { none }
    })
    and every page in 0..links.size {
      misses_nothing(
        cuts,
        tables[page],
        tables[page + 1],
        heights[page],
        page == opening,
        cuts.size,
      )
        and is_stage(
          cuts,
          tables[page],
          tables[page + 1],
          links[page],
          heights[page],
          page == opening,
          page,
        )
    }
}

// A cut that ends this page is linked to one that ends the page before.
proof fn link_leads_back(
  cuts: [Cut],
  heights: [PageHeight],
  opening: Int,
  tables: [Table<Cost>],
  links: [Table<Int>],
  page: Int,
  at: Int,
) {
  spec reached = tables[min(page + 1, links.size)]

  require opening >= 0 and are_stages(cuts, heights, opening, tables, links)
  require page >= 0 and 0 <= at < cuts.size
  require reached.entry(at) is some(cost) and cost.cuts == page + 1

  claim min(page, opening) < links.size
    and links[min(page, opening)].entry(at) is some(from)
    and 0 <= from < cuts.size
    and fits(cuts[from], cuts[at], heights[min(page, opening)])
    and tables[min(page, links.size)].entry(from) is some(start)
    and start.cuts == page
    and reached.entry(at) is some(cost)
    and cost.total_damage() == damage_with(start, cuts[at])
}

// Whether a route is the one that this table has for its last cut.
spec fn ends_with(cuts: [Cut], costs: Table<Cost>, route: Route) -> Bool {
  0 <= route.cut < cuts.size
    and costs.entry(route.cut) is some(cost)
    and cost.cuts == route.cost.cuts
    and cost.total_damage() == route.cost.total_damage()
}

// Whether a route is in the tables, and leaves no more than a last page.
spec fn is_finished(
  cuts: [Cut],
  heights: [PageHeight],
  rows: Int,
  tables: [Table<Cost>],
  route: Route,
) -> Bool {
  require heights.size > 0, tables.size > 0

  route.cost.cuts >= 0
    and ends_with(cuts, tables[min(route.cost.cuts, tables.size - 1)], route)
    and fits_last(cuts[route.cut], rows, height_of(heights, route.cost.cuts))
}

// Whether no route in this table leaves just a last page, and does less damage than the best.
spec fn is_best(
  cuts: [Cut],
  costs: Table<Cost>,
  height: PageHeight,
  rows: Int,
  best: Route?,
) -> Bool {
  every i in 0..cuts.size {
    if costs.entry(i) is some(cost) and fits_last(cuts[i], rows, height) {
      is_within(best, cost.total_damage())
    }
  }
}

// What's known when the search has been through all the stages, or one that can't improve on the
// best.
spec fn is_searched(
  cuts: [Cut],
  heights: [PageHeight],
  rows: Int,
  opening: Int,
  tables: [Table<Cost>],
  links: [Table<Int>],
  best: Route?,
) -> Bool {
  0 <= opening < heights.size
    and (every page in opening..heights.size { heights[page] == heights[opening] })
    and cuts.size > 0
    and cuts[0] == Cut { top: 0, bottom: 0 }
    and are_stages(cuts, heights, opening, tables, links)
    and (links.size == opening + 1 or every entry in tables[links.size].values {
      entry is not some(cost) or is_within(best, cost.total_damage())
    })
    and (every cut in cuts { cut.harm >= 0 and cut.backdrop >= 0 })
    and every page in 0..tables.size {
      is_best(cuts, tables[page], height_of(heights, page), rows, best)
    }
}

// The tables have each of a rival's cuts, and reach it with no more damage than the rival does,
// until the rival has done as much as the best route.
proof fn rival_is_reached(
  cuts: [Cut],
  heights: [PageHeight],
  rows: Int,
  opening: Int,
  tables: [Table<Cost>],
  links: [Table<Int>],
  best: Route?,
  rival: [Cut],
  page: Int,
) {
  require is_searched(cuts, heights, rows, opening, tables, links, best)
  require divides(rival, heights, rows) and every cut in rival { is_offered(cut, cuts) }
  require 0 <= page <= rival.size
  decreases page
  claim is_within(best, total_damage(rival[..page])) or any i in 0..cuts.size {
    is_as_good(cuts[i], cut_above(rival, page))
      and tables[min(page, links.size)].entry(i) is some(cost)
      and cost.total_damage() <= total_damage(rival[..page])
  }

  if page > 0 {
    rival_is_reached(cuts, heights, rows, opening, tables, links, best, rival, page - 1)
    prove total_harm(rival[..page]) == total_harm(rival[..page - 1]) + rival[page - 1].harm
    prove total_tight(rival[..page])
      == total_tight(rival[..page - 1]) + Int(rival[page - 1].is_tight)
    prove total_backdrop(rival[..page])
      == total_backdrop(rival[..page - 1]) + rival[page - 1].backdrop
    stage = min(page - 1, opening)
    prove rival[page - 1].harm >= 0 and rival[page - 1].backdrop >= 0
    prove stage >= links.size
      or misses_nothing(
        cuts,
        tables[stage],
        tables[stage + 1],
        heights[stage],
        stage == opening,
        cuts.size,
      )
  }
}

proof fn no_rival_is_missed(
  cuts: [Cut],
  heights: [PageHeight],
  rows: Int,
  opening: Int,
  tables: [Table<Cost>],
  links: [Table<Int>],
  best: Route?,
  rival: [Cut],
) {
  require is_searched(cuts, heights, rows, opening, tables, links, best)
  require divides(rival, heights, rows) and every cut in rival { is_offered(cut, cuts) }
  claim is_within(best, total_damage(rival))

  rival_is_reached(cuts, heights, rows, opening, tables, links, best, rival, rival.size)
}
