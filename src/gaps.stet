// Has a header's gap give way where its page has no room for all of it.
import ./cuts { Cut, divides, gap_lost, is_inside }
import ./page_heights { PageHeight }
import ./pictures { most_pixels }

pub spec fn are_kept_gaps(gaps: [Size], cuts: [Cut], heights: [PageHeight], rows: Int) -> Bool {
  require heights.size > 0

  gaps.size == cuts.size and every index, cut in cuts {
    gaps[index] == cut.lead.gap - gap_lost(cuts, index + 1, heights, rows)
  }
}

// For each cut, the rows of its gap that the next page has room for.
pub fn kept_gaps(cuts: [Cut], heights: [PageHeight], rows: Size) -> List<Size> {
  proved require heights.size > 0 and rows <= most_pixels and divides(cuts, heights, rows)
  proved require every height in heights { 1 <= height.min <= height.max }
  proved require every cut in cuts { is_inside(cut, rows) }
  claim are_kept_gaps(result, cuts, heights, rows)
  claim never panics

  var kept = List<Size>()
  for index, cut in cuts {
    end = cuts.get(index + 1)?.bottom else rows
    kept.push(cut.lead.gap - cut.excess(end, heights[min(index + 1, heights.size - 1)]))
  }

  kept
}
