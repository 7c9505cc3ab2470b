// Lists the cuts that step up or down between columns.
//
// Given a cut's top and bottom, each column between them takes its own least harmful row. Such a
// cut is listed only if it does less harm than every cut, straight or stepped, that lies within the
// same rows. So there's never a step where a straight cut would do as well. Of two rows or cuts
// that do the same harm, the less harmful is the one that crosses less backdrop.
//
// A page's min can rule out such a cut, and yet allow a longer one that does no less harm. Those
// stretched cuts are far more numerous, so they're only listed on request. One has to beat just the
// straight cuts within its rows, and to have a column that favors each of its ends.
import ./columns { Band, is_priced }
import ./costs { add_costs }
import ./cuts { Cut, is_inside }
import ./ink { Crossing, InkMap, harms_add_up, is_occupied }

part proofs/stepped

// A column, as a cut's bottom moves down through it.
data Lane {
  left: Int,
  right: Int,
  reach: Int,      // The lowest bottom at which the gutter on its right is still open.
  best: Crossing,  // That of its best row so far.
}

// Running totals of what's crossed along a row. There are no backdrops unless it's set aside.
data Totals { harms: List<Int> = [], backdrops: List<Int> = [] }

// The totals of each of the last few rows that were added. Row y is in slot y % slots.size.
type RecentRows { slots: List<Totals> }

const nothing = Crossing {}

// Returns cuts whose bottom is at most max_step below their top, in no particular order. Their
// gutters are the ones that columns_at finds, but they're worked out here in one sweep upward.
pub fn stepped_cuts(
  ink: InkMap,
  max_step: Size,
  min_gutter: Size,
  stretches: Bool = false,
) -> List<Cut> {
  require min_gutter >= 1
  claim every cut in result {
    is_inside(cut, ink.height) and is_priced(cut, ink, min_gutter) and cut.backdrop >= 0
  }

  claim never panics except [add_costs]

  var cuts = List<Cut>()
  if max_step == 0 or min_gutter > ink.width - 2 { return cuts }

  var recent = RecentRows { slots: List.filled(min(max_step + 1, ink.height), Totals {}) }

  // For each x, the lowest bottom that a gutter there allows for a cut with the current top.
  var reach = List<Int>.filled(ink.width, ink.height), scanned = ink.height

  // For each row, the least harm of any cut that lies between the current top and that row. If cuts
  // are stretched, it's just that of the straight cut there.
  var least = List.filled(ink.height, nothing)
  barred = Crossing { harm: ink.forbidden() }
  spec kept_rows = recent.slots.size
  for top in reverse 1..ink.height {
    invariant 0 <= scanned <= ink.height and is_reach(ink, reach, scanned, min_gutter)

    // A harmless row is never added, but no cut's bottom gets as far as one.
    invariant every y in top..min(top + kept_rows, ink.height) {
      least[y] == nothing or recent.has(ink, y)
    }

    while scanned > max(top - min_gutter, 0) {
      invariant 0 <= scanned <= ink.height and is_reach(ink, reach, scanned, min_gutter)

      scanned -= 1
      limit_reach(ink.row(scanned), scanned - min_gutter, edit reach)
    }

    least[top] = min(ink.crossing(top, 0, ink.width), barred)
    if least[top] == nothing { continue }
    recent.add(ink, top)

    var lanes = lanes_at(top, reach, min_gutter, recent, proof_only(ink)), to_beat = least[top]
    for bottom in top + 1..min(top + max_step + 1, ink.height) {
      invariant least.size == ink.height
        and every crossing in least { nothing <= crossing <= barred }
      invariant nothing <= to_beat <= barred and every y in top..bottom { recent.has(ink, y) }

      // The lanes cover the width, meet in open gutters, and each has the harm of one of its rows.
      invariant are_lanes(ink, lanes, top, bottom - 1, min_gutter, ink.width)

      to_beat = min(to_beat, least[bottom])
      if to_beat == nothing or lanes.size == 1 { break }
      crossing = deepen(edit lanes, top, bottom, recent, proof_only(ink), proof_only(min_gutter))
      cut = Cut { top, bottom, harm: crossing.harm, backdrop: crossing.backdrop }
      proof lanes_price_cut(ink, lanes, cut, min_gutter)
      if not stretches {
        if crossing < to_beat { cuts.push(cut) }
        to_beat = min(to_beat, crossing)
        least[bottom] = to_beat
      } else if crossing < to_beat and favor_each_end(lanes, top, bottom, recent, proof_only(ink)) {
        cuts.push(cut)
      }
    }
  }

  cuts
}

// Whether some lane does its least harm at the top and not at the bottom, and another the reverse.
fn favor_each_end(
  lanes: [Lane],
  top: Int,
  bottom: Int,
  recent: RecentRows,
  ink: ProofOnly<InkMap>,
) -> Bool {
  proved require recent.has(ink, top) and recent.has(ink, bottom)
  proved require every lane in lanes { 0 <= lane.left <= lane.right <= ink.width }
  claim never panics

  var favors_top = false, favors_bottom = false
  for lane in lanes {
    at_top = recent.crossing(top, lane.left, lane.right)
    at_bottom = recent.crossing(bottom, lane.left, lane.right)
    if at_top == lane.best and at_top < at_bottom { favors_top = true }
    if at_bottom == lane.best and at_bottom < at_top { favors_bottom = true }
  }

  favors_top and favors_bottom
}

simd fn limit_reach(cells: [u8], limit: Int, edit reach: [Int]) {
  require cells.size == reach.size
  claim every x, cell in cells {
    reach[x] == if is_occupied(cell) { limit } else { (old reach)[x] }
  }

  for x, cell in cells {
    reach[x] = if is_occupied(cell) { limit } else { reach[x] }
  }
}

// The lanes of a cut at this top, which meet at each place where a gutter reaches further down than
// it does on either side. A gutter that narrows or forks on the way down has such a place in each
// branch, so lanes only ever merge.
fn lanes_at(
  top: Int,
  reach: [Int],
  min_gutter: Int,
  recent: RecentRows,
  ink: ProofOnly<InkMap>,
) -> List<Lane> {
  proved require 1 <= min_gutter <= ink.width
    and is_reach(ink, reach, max(top - min_gutter, 0), min_gutter)
  proved require recent.has(ink, top)
  claim are_lanes(ink, result, top, top, min_gutter, ink.width)
  claim never panics

  depths = window_minimums(reach, min_gutter)
  var lanes = List<Lane>(), left = 0, is_rising = false
  for x in 1..depths.size {
    invariant left < x and left < ink.width and are_lanes(ink, lanes, top, top, min_gutter, left)

    if depths[x] == depths[x - 1] { continue }
    if is_rising and depths[x] < depths[x - 1] and depths[x - 1] > top {
      lanes.push(Lane {
        left,
        right: x - 1,
        reach: depths[x - 1],
        best: recent.crossing(top, left, x - 1),
      })

      left = x - 1
    }

    is_rising = depths[x] > depths[x - 1]
  }

  right = reach.size
  lanes.push(Lane { left, right, reach: Int.max_value(), best: recent.crossing(top, left, right) })
  lanes
}

// The least of each run of `size` neighboring values.
simd fn window_minimums(values: [Int], size: Int) -> List<Int> {
  require 1 <= size <= values.size
  claim are_minimums(result, values, size)
  claim never panics

  var minimums = copy values, covered = 1
  while covered < size {
    decreases size - covered

    shift = min(covered, size - covered)
    minimums = List.filled_by(minimums.size - shift, i => min(minimums[i], minimums[i + shift]))
    covered += shift
  }

  minimums
}

// Moves a cut's bottom down to this row, and returns what the cut crosses.
fn deepen(
  edit lanes: List<Lane>,
  top: Int,
  bottom: Int,
  recent: RecentRows,
  ink: ProofOnly<InkMap>,
  min_gutter: ProofOnly<Int>,
) -> Crossing {
  proved require top < bottom
    and ink.width > 0
    and are_lanes(ink, lanes, top, bottom - 1, min_gutter, ink.width)
  proved require every y in top..=bottom { recent.has(ink, y) }
  claim are_lanes(ink, lanes, top, bottom, min_gutter, ink.width)
  claim result.backdrop >= 0 and every lane in lanes { 0 <= lane.best.harm <= result.harm }
  claim never panics except [add_costs]

  if lanes.any(lane => lane.reach < bottom) {
    merge(edit lanes, top, bottom, recent, ink, min_gutter)
  }

  harms = recent.slots[bottom % recent.slots.size].harms
  var total = nothing
  for edit lane in lanes {
    // This is the sweep's innermost loop, and most rows are ruled out by their harm alone.
    if harms[lane.right] - harms[lane.left] <= lane.best.harm {
      lane.best = min(lane.best, recent.crossing(bottom, lane.left, lane.right))
    }

    total.harm = add_costs(total.harm, lane.best.harm)
    total.backdrop = add_costs(total.backdrop, lane.best.backdrop)
  }

  total
}

// Joins the lanes whose gutters are closed at this bottom.
fn merge(
  edit lanes: List<Lane>,
  top: Int,
  bottom: Int,
  recent: RecentRows,
  ink: ProofOnly<InkMap>,
  min_gutter: ProofOnly<Int>,
) {
  proved require top < bottom
    and ink.width > 0
    and are_lanes(ink, lanes, top, bottom - 1, min_gutter, ink.width)
  proved require every y in top..=bottom { recent.has(ink, y) }
  claim are_lanes(ink, lanes, top, bottom, min_gutter, ink.width)
  claim never panics

  var kept = 0, left = 0
  for index in 0..lanes.size {
    invariant 0 <= kept <= index and lanes.size == (old lanes).size
    invariant every i in index..lanes.size { lanes[i] == (old lanes)[i] }
    invariant if index < lanes.size { left <= lanes[index].left } else { left == ink.width }
    invariant are_lanes(ink, lanes[..kept], top, bottom, min_gutter, left)

    var lane = lanes[index]
    if lane.reach < bottom { continue }
    if lane.left != left {
      // It takes over the lanes whose gutters have closed, so its best row may be another one.
      lane.left = left
      lane.best = recent.crossing(top, left, lane.right)
      for y in top + 1..bottom {
        invariant lane.has_best_row(ink, top, bottom) and lane.best.backdrop >= 0

        lane.best = min(lane.best, recent.crossing(y, left, lane.right))
      }
    }

    lanes[kept] = lane
    kept += 1
    left = lane.right
  }

  lanes.truncate(kept)
}

fn RecentRows.add(edit self, ink: InkMap, y: Int) {
  proved require 0 <= y < ink.height and @slots.size > 0 and @is_valid(ink)
  claim @slots.size == old @slots.size and @is_valid(ink) and @has(ink, y)
  claim every below in y + 1..y + @slots.size {
    if (old self).has(ink, below) { @has(ink, below) }
  }

  claim never panics except [add_costs]

  edit totals = @slots[y % @slots.size]
  ink.total_harms(y, edit totals.harms)
  ink.total_backdrops(y, edit totals.backdrops)
}

fn RecentRows.crossing(self, y: Int, left: Int, right: Int) -> Crossing {
  claim every ink: InkMap {
    if @has(ink, y) and 0 <= left <= right <= ink.width {
      result.harm == ink.harm_along(y, left, right) and result.backdrop >= 0
    }
  }

  Totals { harms, backdrops } = @slots[y % @slots.size]
  backdrop = if backdrops.is_empty() { 0 } else { backdrops[right] - backdrops[left] }
  Crossing { harm: harms[right] - harms[left], backdrop }
}
