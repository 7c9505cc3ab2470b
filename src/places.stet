// Numbers the cuts that a page can begin at, for the planner.
import ./cuts { Cut, are_candidates, is_in_order }
import ./pictures { most_pixels }

const top_edge = Cut { top: 0, bottom: 0 }

// The picture's top edge, and then the candidates. There can be tens of millions of those, so
// they're borrowed and not copied.
pub type Places {
  candidates: [Cut],
  pub readonly by_bottom: List<Int>,  // All the indexes, in order of their cuts' bottoms.
  pub readonly gap: Size,             // The gap of each cut that has one.
}
  claim is_in_order(@cuts()) and are_in_range(@cuts()) and is_by_bottom(@cuts(), @by_bottom)
  claim every cut in @cuts() { cut.lead.gap == 0 or cut.lead.gap == @gap }

pub spec fn Places.cuts(self) -> [Cut] { [top_edge] + @candidates }

spec fn are_in_range(cuts: [Cut]) -> Bool {
  every cut in cuts { cut.top <= cut.bottom <= most_pixels }
}

// Whether these are the indexes of all the cuts, in order of their bottoms.
spec fn is_by_bottom(cuts: [Cut], order: [Int]) -> Bool {
  order.size == cuts.size
    and (every index in order { 0 <= index < cuts.size })
    and (every index in 0..cuts.size { order.has(index) })
    and every j in 0..order.size {
      every i in 0..j { cuts[order[i]].bottom <= cuts[order[j]].bottom }
    }
}

pub fn Places.new(candidates: [Cut], rows: ProofOnly<Int>) -> Places {
  proved require rows <= most_pixels and are_candidates(candidates, rows)
  claim result.cuts() == [top_edge] + candidates
  claim never panics

  by_bottom =
    List.filled_by(candidates.size + 1, i => i).sorted_by(i => cut_at(candidates, i).bottom)
  Places { candidates, by_bottom, gap: candidates.max_by(cut => cut.lead.gap)?.lead.gap else 0 }
}

pub inline fn Places.size(self) -> Int { @candidates.size + 1 }

pub inline fn Places.at(self, index: Int) -> Cut {
  proved require 0 <= index < @cuts().size
  claim result == @cuts()[index]

  cut_at(@candidates, index)
}

pub inline fn Places.prefetch(self, index: Int) { @candidates.prefetch(index - 1) }

// How many of the cuts have their tops above this row.
pub fn Places.count_above(self, row: Int) -> Size {
  claim result <= @cuts().size
    and every index, cut in @cuts() { (cut.top < row) == (index < result) }
  claim never panics

  if row <= 0 { 0 } else { 1 + @candidates.partition_point(cut => cut.top < row) }
}

inline fn cut_at(candidates: [Cut], index: Int) -> Cut {
  if index == 0 { top_edge } else { candidates[index - 1] }
}
