// What the slots hold.
part of starts

proof fn slots_keep_order(origins: Origins, origin: Int, row: Int) {
  require origins.has_slot(origin)
  require -most_lead <= origin <= most_pixels and Int.min_value() <= row <= most_pixels
  claim (origin < row) == (origins.slot(origin) < origins.slot(row))
}

// Whether the slots hold only routes that were filed, each by its origin, and the least damaging
// one for each origin.
spec fn has_whole_routes(slots: [Route?], origins: Origins, filed: [Filed]) -> Bool {
  has_only_those = every slot, held in slots {
    if held is some(route) {
      any entry in filed { entry.route == route and entry.slot(origins) == slot }
    }
  }

  has_only_those and every entry in filed {
    0 <= entry.slot(origins) < slots.size
      and is_within(slots[entry.slot(origins)], entry.route.cost.total_damage())
  }
}

// The same, for just the routes whose cuts have a gap.
spec fn has_squeezed_routes(slots: [Squeezed?], origins: Origins, filed: [Filed]) -> Bool {
  has_only_those = every slot, held in slots {
    if held is some(short) {
      any entry in filed {
        entry.cut.lead.gap > 0
          and entry.slot(origins) == slot
          and short.origin == entry.cut.top - entry.cut.lead.rows()
          and is_like(Route { cost: short.rank, cut: short.cut }, entry.route)
      }
    }
  }

  has_only_those and every entry in filed {
    if entry.cut.lead.gap > 0 {
      0 <= entry.slot(origins) < slots.size
        and slots[entry.slot(origins)] is some(short)
        and short.rank.total_damage() <= entry.route.cost.total_damage()
    }
  }
}

spec fn Filed.slot(self, origins: Origins) -> Int { origins.slot(@cut.top - @cut.lead.rows()) }
