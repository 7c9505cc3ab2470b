// A cut, and what it takes for some cuts to divide a picture into pages.
import ./page_heights { PageHeight, height_of }

// The rows that a page needs above the top of the cut that it begins at, from the page's top down.
pub data Lead {
  header: Size = 0,
  gap: Size = 0,      // All of the gap that's wanted. It's the only part that can give way.
  overlap: Size = 0,  // The usual one, if the cut crosses detail.
  rule: Size = 0,     // A table's rule, if the cut is ruled.
}

pub inline fn Lead.rows(self) -> Int { @header + @gap + @overlap + @rule }

// A place where the picture could be divided. It's straight if its top and bottom are the same row.
pub data Cut {
  top: Size,
  bottom: Size,
  harm: Int = 0,           // This is 0 unless it crosses detail.
  is_tight: Bool = false,  // Whether it's likely to part a line.
  backdrop: Int = 0,       // How much backdrop it crosses, not counting a ruled cut's uprights.
  lead: Lead = Lead {},    // That of the next page.
  awkwardness: Int = 0,    // How many rows of paper it's worth wasting to avoid it.
}

// The row that lines up with the top of the page that follows the cut, with all of its gap.
pub fn Cut.origin(self) -> Int { @top - @lead.rows() }

// How much too tall the next page would be with all of its gap, if it ended at this row.
pub inline fn Cut.excess(self, end: Int, height: PageHeight) -> Int {
  rows = end - @origin()
  if rows > height.max { rows - height.max } else { 0 }
}

// What some cuts do to the picture. Any amount of one field outweighs all of those after it.
pub data Damage { harm: Int = 0, tight_cuts: Int = 0, backdrop: Int = 0 }

pub Damage is Ordered

pub fn Cut.damage(self) -> Damage {
  Damage { harm: @harm, tight_cuts: Int(@is_tight), backdrop: @backdrop }
}

// The cut that a page begins at.
pub spec fn cut_above(cuts: [Cut], page: Int) -> Cut {
  require 0 <= page <= cuts.size

  if page == 0 { Cut { top: 0, bottom: 0 } } else { cuts[page - 1] }
}

// Whether one cut is wholly above the other, and the page between them has an allowed height once
// its gap has given way.
pub spec fn fits(upper: Cut, lower: Cut, height: PageHeight) -> Bool {
  upper.bottom < lower.top
    and height.min <= lower.bottom - upper.top + upper.lead.rows() <= height.max + upper.lead.gap
}

pub spec fn fits_last(upper: Cut, rows: Int, height: PageHeight) -> Bool {
  rows - upper.top + upper.lead.rows() <= height.max + upper.lead.gap
}

// The height of a page with all of its gap.
pub spec fn full_height(cuts: [Cut], page: Int, rows: Int) -> Int {
  require 0 <= page <= cuts.size

  upper = cut_above(cuts, page)
  (cuts.get(page)?.bottom else rows) - upper.top + upper.lead.rows()
}

// How much of its gap a page has to give up.
pub spec fn gap_lost(cuts: [Cut], page: Int, heights: [PageHeight], rows: Int) -> Int {
  require heights.size > 0, 0 <= page <= cuts.size

  max(full_height(cuts, page, rows) - height_of(heights, page).max, 0)
}

// Whether these cuts, from the top down, divide a picture into pages of the allowed heights.
pub spec fn divides(cuts: [Cut], heights: [PageHeight], rows: Int) -> Bool {
  require heights.size > 0

  (every page in 0..cuts.size {
    fits(cut_above(cuts, page), cuts[page], height_of(heights, page))
  }) and fits_last(cut_above(cuts, cuts.size), rows, height_of(heights, cuts.size))
}

pub spec fn is_inside(cut: Cut, rows: Int) -> Bool { 0 < cut.top <= cut.bottom < rows }

// Whether one of the candidates is in the same place as a cut, and is no worse.
pub spec fn is_offered(cut: Cut, candidates: [Cut]) -> Bool {
  any candidate in candidates { is_as_good(candidate, cut) }
}

pub spec fn is_as_good(a: Cut, b: Cut) -> Bool {
  a.top == b.top
    and a.bottom == b.bottom
    and a.lead.rows() == b.lead.rows()
    and a.lead.gap == b.lead.gap
    and is_no_worse(a, b)
}

pub spec fn is_no_worse(a: Cut, b: Cut) -> Bool {
  a.harm <= b.harm and (b.is_tight or not a.is_tight) and a.backdrop <= b.backdrop
}

pub spec fn total_harm(cuts: [Cut]) -> Int { cuts.sum(cut => cut.harm) }

pub spec fn total_tight(cuts: [Cut]) -> Int { cuts.sum(cut => Int(cut.is_tight)) }

pub spec fn total_backdrop(cuts: [Cut]) -> Int { cuts.sum(cut => cut.backdrop) }

// This is compared as a Damage is. It's a tuple only because a claim's sums needn't fit in an Int.
pub spec fn total_damage(cuts: [Cut]) -> (Int, Int, Int) {
  (total_harm(cuts), total_tight(cuts), total_backdrop(cuts))
}

pub spec fn is_in_order(cuts: [Cut]) -> Bool {
  every j in 0..cuts.size {
    every i in 0..j { cuts[i].top <= cuts[j].top }
  }
}

pub spec fn are_candidates(cuts: [Cut], rows: Int) -> Bool {
  is_in_order(cuts)
    and (every a in cuts {
      every b in cuts {
        a.lead.gap == b.lead.gap or a.lead.gap == 0 or b.lead.gap == 0
      }
    })
    and every cut in cuts { is_inside(cut, rows) and cut.harm >= 0 and cut.backdrop >= 0 }
}
