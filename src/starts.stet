// Keeps the routes that a page could follow, and finds the best one for a page that ends at a row.
import ./costs { Cost, add_costs }
import ./cuts { Cut }
import ./page_heights { PageHeight }
import ./pictures { most_lead, most_pixels }
import ./places { Places }
import ./range_min { RangeMin, lesser }

part proofs/starts

// A way to reach the cut with this index.
pub data Route { cost: Cost, cut: Int }

pub Route is Ordered

// Whether there's a route, and it does no more than this damage.
pub spec fn is_within(best: Route?, damage: (Int, Int, Int)) -> Bool {
  best is some(route) and route.cost.total_damage() <= damage
}

// A route, and the cut that it reaches.
pub data Filed { cut: Cut, route: Route }

// Whether a page from this cut down to `end` has an allowed height once its gap has given way.
pub spec fn Filed.suits(self, end: Int, height: PageHeight) -> Bool {
  height.min <= end - @cut.top + @cut.lead.rows() <= height.max + @cut.lead.gap
}

// The routes are filed by their cuts' origins, so that those that suit a page are side by side.
pub type Starts {
  origins: Origins,
  gap: Size,
  whole: RangeMin<Route>,        // All of them, for a page that has room for any gap.
  squeezed: RangeMin<Squeezed>,  // Those with a gap again, for a page where it has to give way.
  pub readonly filed: ProofOnly<List<Filed>> = proof_only([]),
}
  claim @gap == 0 or @squeezed.slots().size == @whole.slots().size
  claim every entry in @filed { @accepts(entry.cut) }
  claim has_whole_routes(@whole.slots(), @origins, @filed)
  claim has_squeezed_routes(@squeezed.slots(), @origins, @filed)

// Whether a route to this cut can be filed.
pub spec fn Starts.accepts(self, cut: Cut) -> Bool {
  origin = cut.top - cut.lead.rows()
  (cut.lead.gap == 0 or cut.lead.gap == @gap)
    and -most_lead <= origin <= most_pixels
    and @origins.has_slot(origin)
    and 0 <= @origins.slot(origin) < @whole.slots().size
}

// Makes room for routes to the cuts from start up to end.
pub fn Starts.new(places: Places, start: Size, end: Size) -> Starts {
  proved require start < end <= places.cuts().size
  claim result.filed.is_empty() and every i in start..end { result.accepts(places.cuts()[i]) }
  claim never panics

  (origins, gap) = (Origins.new(places, start, end), places.gap)
  slots = origins.slot(places.at(end - 1).top) + 1
  Starts {
    origins,
    gap,
    whole: RangeMin.new(slots),
    squeezed: RangeMin.new(if gap > 0 { slots } else { 0 }),
  }
}

pub fn Starts.file(edit self, cut: Cut, route: Route) {
  proved require @accepts(cut)
  claim @filed == old @filed + [Filed { cut, route }]
  claim every other: Cut { @accepts(other) == (old self).accepts(other) }
  claim never panics except [add_costs]

  origin = cut.origin()
  slot = @origins.slot(origin)
  @whole.offer(slot, route)
  if cut.lead.gap > 0 { @squeezed.offer(slot, Squeezed.new(route, origin)) }
  @filed = proof_only(@filed + [Filed { cut, route }])
}

// The best route for a page that ends at this row. Its cost includes that page's gap, if it's
// short.
pub fn Starts.best(self, end: Size, height: PageHeight) -> Route? {
  proved require end <= most_pixels and 1 <= height.min <= height.max
  claim if result is some(route) {
    any entry in @filed { entry.suits(end, height) and is_like(route, entry.route) }
  }

  claim every entry in @filed {
    if entry.suits(end, height) { is_within(result, entry.route.cost.total_damage()) }
  }

  claim never panics except [add_costs]

  first = @origins.slot(end - height.max)
  prove every row in -most_lead..=most_pixels {
    if @origins.has_slot(row) {
      (row < end - height.max) == (@origins.slot(row) < first)
        and (row <= end - height.min) == (@origins.slot(row) < @origins.slot(end - height.min + 1))
    }
  } by {
    slots_keep_order(@origins, row, end - height.max)
  }

  whole = @whole.least(first, @origins.slot(end - height.min + 1) - 1)

  // No page is too tall for such a max, whatever its lead.
  if @gap == 0 or height.max >= end + most_lead { return whole }

  // This is the origin of a page that keeps none of its gap.
  highest = end - height.max - @gap
  short = @squeezed.least(@origins.slot(highest), first - 1) else return whole
  lesser(whole, Route {
    cost: short.cost().with_short_gap(kept: short.origin - highest),
    cut: short.cut,
  })
}

// Whether two routes reach the same cut, by as many cuts and with the same damage.
pub spec fn is_like(a: Route, b: Route) -> Bool {
  a.cut == b.cut and a.cost.cuts == b.cost.cuts and a.cost.total_damage() == b.cost.total_damage()
}

// A route, in a form that can be ranked before it's known how much of its gap the next page keeps.
// Wherever that page ends, it keeps one more row for each row that its origin is lower. So the rank
// is the route's cost, with the origin taken off its gap_rows.
data Squeezed { rank: Cost, cut: Int, origin: Int }

Squeezed is Ordered

inline fn Squeezed.new(route: Route, origin: Int) -> Squeezed {
  rank = Cost { ..route.cost, gap_rows: add_costs(route.cost.gap_rows, -origin) }
  Squeezed { rank, cut: route.cut, origin }
}

inline fn Squeezed.cost(self) -> Cost {
  Cost { ..@rank, gap_rows: add_costs(@rank.gap_rows, @origin) }
}

// Gives each of some cuts' origins a slot, in order. A lead may be far taller than the picture, so
// a row that's above the first cut's top has a slot only if it's an origin.
type Origins { top: Size, outside: List<Int> }
  claim @outside.is_sorted() and every origin in @outside { origin < @top }

fn Origins.new(places: Places, start: Size, end: Size) -> Origins {
  spec cuts = places.cuts()

  proved require start < end <= cuts.size
  claim result.top == cuts[start].top
  claim every i in start..end { result.has_slot(cuts[i].top - cuts[i].lead.rows()) }
  claim never panics

  top = places.at(start).top
  var outside = List<Int>()
  for index in start..end {
    origin = places.at(index).origin()
    if origin < top { outside.push(origin) }
  }

  outside.sort()
  outside.dedup()
  Origins { top, outside }
}

spec fn Origins.has_slot(self, row: Int) -> Bool { row >= @top or @outside.has(row) }

// A row's slot, or the next one if it has none.
fn Origins.slot(self, row: Int) -> Int {
  proved require row <= most_pixels
  claim never panics
  claim terminates

  if row < @top {
    @outside.partition_point(origin => origin < row)
  } else {
    @outside.size + (row - @top)
  }
}
