// Has a header's gap give way where its page has no room for all of it.
import ./cuts { Cut, divides, gap_lost, is_inside }
import ./page_heights { PageHeight }
import ./pictures { most_pixels }

pub spec fn are_trimmed(trimmed: [Cut], cuts: [Cut], heights: [PageHeight], rows: Int) -> Bool {
  require heights.size > 0

  trimmed.size == cuts.size and every index, cut in cuts {
    lost = gap_lost(cuts, index + 1, heights, rows)
    (trimmed[index].lead, trimmed[index].gap) == (cut.lead - lost, cut.gap - lost)
      and Cut { ..trimmed[index], lead: cut.lead, gap: cut.gap } == cut
  }
}

// Takes from each gap the rows that its page has no room for.
pub fn trim_gaps(cuts: [Cut], heights: [PageHeight], rows: Size) -> List<Cut> {
  proved require heights.size > 0 and rows <= most_pixels and divides(cuts, heights, rows)
  proved require every height in heights { 1 <= height.min <= height.max }
  proved require every cut in cuts { is_inside(cut, rows) }
  claim are_trimmed(result, cuts, heights, rows)
  claim never panics

  var trimmed = List<Cut>()
  for index, cut in cuts {
    end = cuts.get(index + 1)?.bottom else rows
    lost = cut.excess(end, heights[min(index + 1, heights.size - 1)])
    trimmed.push(cut.without(lost))
  }

  trimmed
}
