fn straight(row: Size, harm: Int = 0) -> Cut { Cut { top: row, bottom: row, harm } }

fn stretching(cuts: [Cut], heights: [PageHeight], rows: Size) -> Stretching {
  stretching_for(least_toll(cuts, heights, rows), cuts, heights, rows)
}

test "mins do harm only if they rule out every best way" {
  cuts = [straight(4, harm: 1), straight(6, harm: 1), straight(8, harm: 2)]
  least = each(1, 5, 7, 9)
  heights = [PageHeight { min: least, max: 10 }]
  expect stretching(cuts, heights, 12) == if least > 6 { :needed } else { :unneeded }
  expect stretching(cuts, heights, 30) == :unneeded
}

test "mins force a tight cut only if there's a way without one" {
  heights = [PageHeight { min: 5, max: 10 }]
  tight = Cut { top: 6, bottom: 6, is_tight: true }
  expect stretching([straight(4), tight], heights, 12) == :if_cheaper
  expect least_toll([straight(4), tight], heights, 12) == Toll { damage: Damage { tight_cuts: 1 } }
  expect stretching([straight(4, harm: 1), tight], heights, 12) == :unneeded
}

test "mins force backdrop only if there's a way with less" {
  heights = [PageHeight { min: 5, max: 10 }]
  (upper, lower) = (Cut { ..straight(4), backdrop: 2 }, Cut { ..straight(6), backdrop: 2 })
  expect stretching([straight(4), lower], heights, 12) == :if_cheaper
  expect least_toll([straight(4), lower], heights, 12) == Toll { damage: Damage { backdrop: 2 } }
  expect stretching([upper, lower], heights, 12) == :unneeded
}

test "mins force a gap to give way only if there's a way that keeps more of it" {
  heights = [PageHeight { min: 5, max: 10 }]
  spaced = Cut { ..straight(6), lead: Lead { gap: 5 } }
  expect stretching([straight(4), spaced], heights, 12) == :if_cheaper
  expect least_toll([straight(4), spaced], heights, 12) == Toll { short_gaps: 1, gap_rows: -4 }
  expect stretching([spaced], heights, 12) == :unneeded
}

test "having no way is forced by the mins only if there's a way without them" {
  heights = [PageHeight { min: 5, max: 10 }]
  expect least_toll([straight(4)], heights, 12) is none
  expect stretching([straight(4)], heights, 12) == :needed
  expect stretching([straight(1)], heights, 12) == :unneeded
}

test "stretched steps are tried where only a gap keeps the mins from doing damage" {
  heights = [PageHeight { min: 6, max: 6 }]
  first = Cut { ..straight(6, harm: 1), lead: Lead { gap: 2 } }
  expect stretching([first, straight(10), straight(12, harm: 1)], heights, 16) == :if_cheaper
  expect stretching([first, straight(10), straight(12)], heights, 16) == :unneeded
}
