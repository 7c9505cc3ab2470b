// Adds up the harm and the other costs of cuts.
import ./cuts { Cut, Damage }
import ./page_heights { PageHeight }

// This is the one place where split isn't proved not to panic. A total that overflows would take a
// picture with more than a hundred million pixels along one side, or a gap and a page of over ten
// billion rows.
pub inline fn add_costs(a: Int, b: Int) -> Int { a + b }

// Costs are compared field by field, so any amount of one outweighs all of those after it.
pub data Cost {
  damage: Damage = Damage {},
  short_gaps: Int = 0,
  gap_rows: Int = 0,  // Minus the rows that those keep. The rows that they lose could overflow.
  cuts: Int = 0,
  stepping: Int = 0,
  waste: Int = 0,      // Each cut's awkwardness, and the rows that are left over for the last page.
  earliness: Int = 0,  // This settles ties in favor of filling the first pages.
}

pub Cost is Ordered

// The part of a cost that's worth any number of pages.
pub data Toll { damage: Damage = Damage {}, short_gaps: Int = 0, gap_rows: Int = 0 }

pub Toll is Ordered

// A Cost doesn't hold a Toll, as a second level of records makes the planner's comparisons slower.
pub fn Cost.toll(self) -> Toll {
  Toll { damage: @damage, short_gaps: @short_gaps, gap_rows: @gap_rows }
}

// Its damage, in the form that total_damage gives.
pub spec fn Cost.total_damage(self) -> (Int, Int, Int) {
  (@damage.harm, @damage.tight_cuts, @damage.backdrop)
}

pub fn Cost.plus(self, cut: Cut) -> Cost {
  damage = Damage {
    harm: add_costs(@damage.harm, cut.harm),
    tight_cuts: add_costs(@damage.tight_cuts, Int(cut.is_tight)),
    backdrop: add_costs(@damage.backdrop, cut.backdrop),
  }

  Cost {
    ..self,
    damage,
    cuts: add_costs(@cuts, 1),
    stepping: add_costs(@stepping, cut.bottom - cut.top),
    waste: add_costs(@waste, cut.awkwardness),
    earliness: add_costs(@earliness, -cut.top),
  }
}

// Adds what it costs the gap below a cut if its page ends at this row.
pub inline fn Cost.plus_page(self, upper: Cut, end: Int, height: PageHeight) -> Cost {
  lost = upper.excess(end, height)
  if lost > 0 { @with_short_gap(upper.lead.gap - lost) } else { self }
}

pub fn Cost.with_short_gap(self, kept: Int) -> Cost {
  Cost { ..self, short_gaps: add_costs(@short_gaps, 1), gap_rows: add_costs(@gap_rows, -kept) }
}
