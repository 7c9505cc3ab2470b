// Why the sweep never understates a cut's harm, though its lanes aren't quite the cut's columns.
part of stepped

// Whether each x is free from this row down to min_gutter rows below its reach.
spec fn is_reach(ink: InkMap, reach: [Int], from: Int, min_gutter: Int) -> Bool {
  reach.size == ink.width and every x in 0..reach.size {
    every y in from..reach[x] + min_gutter { ink.is_free(x, y) }
  }
}

spec fn are_minimums(minimums: [Int], values: [Int], size: Int) -> Bool {
  minimums.size == values.size - size + 1 and every i in 0..minimums.size {
    every j in i..i + size { minimums[i] <= values[j] }
  }
}

spec fn RecentRows.is_valid(self, ink: InkMap) -> Bool {
  every totals in @slots {
    (totals.harms.is_empty() or (totals.harms.size == ink.width + 1 and totals.harms[0] == 0))
      and ink.are_backdrop_totals(totals.backdrops)
  }
}

spec fn RecentRows.has(self, ink: InkMap, y: Int) -> Bool {
  y >= 0
    and @slots.size > 0
    and ink.are_totals(y, @slots[y % @slots.size].harms)
    and ink.are_backdrop_totals(@slots[y % @slots.size].backdrops)
}

// Whether some row of the cut does the lane's harm.
spec fn Lane.has_best_row(self, ink: InkMap, top: Int, bottom: Int) -> Bool {
  any y in top..=bottom { ink.harm_along(y, @left, @right) == @best.harm }
}

// Whether a lane ends at the picture's edge, or in a gutter that's open as far as its reach.
spec fn Lane.has_gutter(self, ink: InkMap, top: Int, min_gutter: Int) -> Bool {
  if @right == ink.width { return @reach == Int.max_value() }
  Band { top, bottom: @reach, min_gutter }.are_open(ink, @right, @right + min_gutter)
}

// Whether these lanes of a cut follow each other, from the left edge up to an end.
spec fn are_lanes(
  ink: InkMap,
  lanes: [Lane],
  top: Int,
  bottom: Int,
  min_gutter: Int,
  end: Int,
) -> Bool {
  end == (lanes.last()?.right else 0) and every i, lane in lanes {
    lane.left == (if i == 0 { 0 } else { lanes[i - 1].right })
      and 0 <= lane.left <= lane.right <= end
      and lane.reach >= bottom
      and lane.has_gutter(ink, top, min_gutter)
      and lane.has_best_row(ink, top, bottom)
      and lane.best.backdrop >= 0
  }
}

proof fn lanes_price_cut(ink: InkMap, lanes: [Lane], cut: Cut, min_gutter: Int) {
  require min_gutter >= 1 and cut.top <= cut.bottom and ink.width > 0
  require are_lanes(ink, lanes, cut.top, cut.bottom, min_gutter, ink.width)
  require every lane in lanes { 0 <= lane.best.harm <= cut.harm }
  claim if cut.harm < ink.barred_harm() { is_priced(cut, ink, min_gutter) }

  band = Band { top: cut.top, bottom: cut.bottom, min_gutter }
  prove every right in 0..=ink.width {
    every left in 0..=right {
      if band.is_one_column(ink, left, right) {
        any y in cut.top..=cut.bottom { ink.harm_along(y, left, right) <= cut.harm }
      }
    }
  } by {
    prove if band.are_open(ink, left, right) { ink.harm_along(cut.top, left, right) == 0 }
    prove every x in left..right {
      if band.is_one_column(ink, left, right) and not band.is_open(ink, x) {
        any y in cut.top..=cut.bottom { ink.harm_along(y, left, right) <= cut.harm }
      }
    } by {
      column_is_in_one_lane(ink, lanes, band, cut.harm, left, right, x)
    }
  }
}

// Lanes meet only in gutters. So all that's in a column is in the same lane as the thing at x, and
// that lane's best row will do for the column.
proof fn column_is_in_one_lane(
  ink: InkMap,
  lanes: [Lane],
  band: Band,
  harm: Int,
  left: Int,
  right: Int,
  x: Int,
) {
  require band.min_gutter >= 1 and band.top <= band.bottom
  require are_lanes(ink, lanes, band.top, band.bottom, band.min_gutter, ink.width)
  require every lane in lanes { lane.best.harm <= harm }
  require 0 <= left <= x < right <= ink.width
  require band.is_one_column(ink, left, right) and not band.is_open(ink, x)
  claim any y in band.top..=band.bottom { ink.harm_along(y, left, right) <= harm }

  if lanes.find_where(lane => x < lane.right) is some(i) {
    lane = lanes[i]
    from = max(left, lane.left)
    to = min(right, lane.right)
    prove from <= x < to

    // Wherever the column reaches past the lane, it reaches into a gutter, and has nothing beyond.
    prove if left < from { band.are_open(ink, from, from + band.min_gutter) }

    // The same goes for the right.
    prove if to < right { band.are_open(ink, to, to + band.min_gutter) }
    prove band.are_open(ink, left, from) and band.are_open(ink, to, right)
    prove every y in band.top..=band.bottom {
      ink.harm_along(y, left, right) <= ink.harm_along(y, lane.left, lane.right)
    } by {
      harms_add_up(ink, y, left, from, right)
      harms_add_up(ink, y, from, to, right)
      harms_add_up(ink, y, lane.left, from, lane.right)
      harms_add_up(ink, y, from, to, lane.right)
      prove ink.harm_along(y, left, from) == 0 and ink.harm_along(y, to, right) == 0
    }
  }
}
