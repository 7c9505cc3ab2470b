// Chooses all the cuts together, as the cheapest route from the top of the picture to its bottom.
import ./costs { Cost, add_costs }
import ./cuts {
  Cut, Damage, are_candidates, cut_above, divides, fits, fits_last, is_as_good, is_offered,
  total_backdrop, total_damage, total_harm, total_tight,
}
import ./page_heights { PageHeight, height_of }
import ./pictures { most_pixels }
import ./places { Places }
import ./range_min { lesser }
import ./starts { Filed, Route, Starts, is_within }

part proofs/plan

// No pages of the allowed heights get any further down than this row.
pub data Stuck { row: Int }

// A value for some of the cuts, by their indexes. It only has room for those from `first` to its
// end, since a given number of pages may reach just a small part of the picture.
type Table<T: Plain> { first: Size = 0, values: List<T?> = [] }

fn Table.end(self) -> Int { @first + @values.size }

fn Table.at(self, index: Int) -> T? {
  if @first <= index < @end() { @values[index - @first] } else { none }
}

// The first and last indexes that have a value.
fn Table.bounds(self) -> (Int, Int)? {
  from = try @values.find_where(value => value is not none)
  to = try @values.find_last_where(value => value is not none)
  (@first + from, @first + to)
}

// The cuts that one more page can end at.
type Stage {
  costs: Table<Cost>,
  previous: Table<Int>,  // For each cut that has a cost, the cut that its page begins at.
}

// It has room for the cuts from start up to end, and has reached none yet.
fn Stage.new(start: Size, end: Size) -> Stage {
  Stage {
    costs: Table { first: start, values: List<Cost?>.filled(end - start, none) },
    previous: Table { first: start, values: List<Int?>.filled(end - start, none) },
  }
}

// Returns the best cuts, from the top down. Each page takes the next of the heights, and the last
// of those repeats.
pub fn choose_cuts(candidates: [Cut], heights: [PageHeight], rows: Size) -> List<Cut> fails Stuck {
  require heights.size > 0
  proved require rows <= most_pixels and every height in heights { 1 <= height.min <= height.max }
  proved require are_candidates(candidates, rows)
  claim if succeeds {
    divides(result, heights, rows) and every cut in result { candidates.has(cut) }
  }

  // It finds a way if there is one, and no other way does less damage.
  claim every rival: List<Cut> {
    if divides(rival, heights, rows) and every cut in rival { is_offered(cut, candidates) } {
      succeeds and total_damage(result) <= total_damage(rival)
    }
  }

  claim never panics except [add_costs]

  places = Places.new(candidates, proof_only(rows))
  spec cuts = places.cuts()
  var costs = Table<Cost> { values: [Cost {}] }, links = List<Table<Int>>()

  // A run of equal heights at the end takes just one stage, which may hold any number of pages.
  repeated = heights[heights.size - 1]
  opening = (heights.find_last_where(height => height != repeated) else -1) + 1
  var best: Route? = none, furthest = 0
  prove every page in opening..heights.size { heights[page] == repeated }
  spec var tables: [Table<Cost>] = [costs]
  for page, height in heights[..opening + 1] {
    invariant links.size == page and are_stages(cuts, heights, opening, tables, links)
    invariant costs == tables[page]
    invariant every done in 0..page { is_best(cuts, tables[done], heights[done], rows, best) }
    invariant if best is some(route) { is_finished(cuts, heights, rows, tables, route) }

    best = lesser(best, finish(places, costs, height, rows))
    Stage { costs: reached, previous } =
      advance(places, costs, height, page == opening, proof_only(page))
    costs = reached
    spec tables = tables + [costs]
    links.push(previous)
    (_, last) = costs.bounds() else break
    furthest = max(furthest, places.at(last).top)

    // These routes have more cuts than the best one, so they could only win by a lesser toll.
    if best is some(route)
        and costs.values.all(entry => entry is not some(cost) or cost.toll() >= route.cost.toll()) {
      break
    }
  }

  best = lesser(best, finish(places, costs, heights[min(links.size, opening)], rows))
  prove is_searched(cuts, heights, rows, opening, tables, links, best)
  prove every rival: List<Cut> {
    if divides(rival, heights, rows) and every cut in rival { is_offered(cut, candidates) } {
      is_within(best, total_damage(rival))
    }
  } by {
    no_rival_is_missed(cuts, heights, rows, opening, tables, links, best, rival)
  }

  route = best else fail Stuck { row: furthest }
  prove is_finished(cuts, heights, rows, tables, route)
  var chosen = List<Cut>(), at = route.cut
  for page in reverse 0..route.cost.cuts {
    spec count = route.cost.cuts

    invariant chosen.size == count - page and 0 <= at < cuts.size
    invariant tables[min(page, links.size)].at(at) is some(cost)
      and cost.cuts == page
      and cost.damage.harm + total_harm(chosen) == route.cost.damage.harm
      and cost.damage.tight_cuts + total_tight(chosen) == route.cost.damage.tight_cuts
      and cost.damage.backdrop + total_backdrop(chosen) == route.cost.damage.backdrop
    invariant cuts[route.cut] == if page == count { cuts[at] } else { chosen[0] }
    invariant every i in 0..chosen.size {
      upper = if i + 1 < chosen.size { chosen[i + 1] } else { cuts[at] }
      candidates.has(chosen[i]) and fits(upper, chosen[i], height_of(heights, count - 1 - i))
    }

    proof link_leads_back(cuts, heights, opening, tables, links, page, at)
    prove at > 0 and cuts[at] == candidates[at - 1]
    chosen.push(places.at(at))
    at = links[min(page, opening)].at(at) else panic("each cut that was reached has a link")
  }

  chosen.reversed()
}

// Adds a page to the routes that have these costs, or one or more pages if it repeats.
fn advance(
  places: Places,
  costs: Table<Cost>,
  height: PageHeight,
  repeats: Bool,
  page: ProofOnly<Int>,
) -> Stage {
  spec cuts = places.cuts()

  proved require 1 <= height.min <= height.max
  proved require costs.end() <= cuts.size
    and every entry in costs.values { entry is not some(cost) or cost.cuts == page }
  claim is_stage(cuts, costs, result.costs, result.previous, height, repeats, page)
  claim misses_nothing(cuts, costs, result.costs, height, repeats, cuts.size)
  claim never panics except [add_costs]

  // Only the cuts from start up to end can begin or end one of these pages.
  (start, lowest) = costs.bounds() else return Stage.new(0, 0)
  reach = places.at(lowest).top + min(height.max, most_pixels)  // A max may be the greatest Int.
  end = if repeats { places.size() } else { places.count_above(reach + 1) }
  by_bottom = places.by_bottom

  // The routes to the cuts that are wholly above the current one are filed in `starts`.
  var stage = Stage.new(start, end), starts = Starts.new(places, start, end)
  var passed = by_bottom.partition_point(from => places.at(from).bottom < places.at(start).top)
  prove every i in 0..cuts.size { costs.at(i) is none or (start <= i <= lowest and i < end) }
  for index in start..end {
    invariant stage.is_filled_to(index, start, end)
      and every i in start..end { starts.accepts(cuts[i]) }
    invariant is_stage(cuts, costs, stage.costs, stage.previous, height, repeats, page)
    invariant misses_nothing(cuts, costs, stage.costs, height, repeats, index)
    invariant are_above(by_bottom, passed, cuts, index)
    invariant are_filed(starts.filed, by_bottom[..passed], cuts, costs, stage.costs, repeats)

    cut = places.at(index)
    while places.at(by_bottom[passed]).bottom < cut.top {
      invariant are_above(by_bottom, passed, cuts, index)
        and every i in start..end { starts.accepts(cuts[i]) }
      invariant are_filed(starts.filed, by_bottom[..passed], cuts, costs, stage.costs, repeats)
      decreases cuts.size - passed

      // The processor can't foresee this order.
      if by_bottom.get(passed + 16) is some(soon) {
        places.prefetch(soon)
        costs.values.prefetch(soon - costs.first)
      }

      from = by_bottom[passed]
      passed += 1
      cost = if repeats { lesser(costs.at(from), stage.costs.at(from)) } else { costs.at(from) }
      if cost is some(least) {
        starts.file(places.at(from), Route { cost: least, cut: from })
      }
    }

    prove every from in 0..cuts.size {
      if cuts[from].bottom < cut.top { by_bottom[..passed].has(from) }
    }

    route = starts.best(cut.bottom, height) else continue
    stage.costs.values[index - start] = route.cost.plus(cut)
    stage.previous.values[index - start] = route.cut
  }

  stage
}

// The best of the routes that leave no more than a last page.
fn finish(places: Places, costs: Table<Cost>, height: PageHeight, rows: Size) -> Route? {
  spec cuts = places.cuts()

  proved require costs.end() <= cuts.size and height.max >= 1
  claim is_best(cuts, costs, height, rows, result)
  claim if result is some(route) {
    ends_with(cuts, costs, route) and fits_last(cuts[route.cut], rows, height)
  }

  claim never panics except [add_costs]

  var best: Route? = none
  for index in places.count_above(rows - height.max)..costs.end() {
    cost = costs.at(index) else continue
    cut = places.at(index)
    if cut.excess(rows, height) > cut.lead.gap { continue }
    best = lesser(best, Route {
      cost: Cost {
        ..cost.plus_page(cut, rows, height),
        waste: add_costs(cost.waste, rows - cut.top),
      },
      cut: index,
    })
  }

  best
}
