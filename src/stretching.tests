fn straight(row: Size, harm: Int = 0) -> Cut { Cut { top: row, bottom: row, harm } }

fn forced(cuts: [Cut], heights: [PageHeight], rows: Size) -> Forced {
  forced_by_mins(least_toll(cuts, heights, rows), cuts, heights, rows)
}

test "mins do harm only if they rule out every best way" {
  cuts = [straight(4, harm: 1), straight(6, harm: 1), straight(8, harm: 2)]
  least = each(1, 5, 7, 9)
  heights = [PageHeight { min: least, max: 10 }]
  expect forced(cuts, heights, 12) == if least > 6 { :harm } else { :nothing }
  expect forced(cuts, heights, 30) == :nothing
}

test "mins force a tight cut only if there's a way without one" {
  heights = [PageHeight { min: 5, max: 10 }]
  tight = Cut { top: 6, bottom: 6, is_tight: true }
  expect forced([straight(4), tight], heights, 12) == :milder_toll
  expect least_toll([straight(4), tight], heights, 12) == Toll { damage: Damage { tight_cuts: 1 } }
  expect forced([straight(4, harm: 1), tight], heights, 12) == :nothing
}

test "mins force backdrop only if there's a way with less" {
  heights = [PageHeight { min: 5, max: 10 }]
  (upper, lower) = (Cut { ..straight(4), backdrop: 2 }, Cut { ..straight(6), backdrop: 2 })
  expect forced([straight(4), lower], heights, 12) == :milder_toll
  expect least_toll([straight(4), lower], heights, 12) == Toll { damage: Damage { backdrop: 2 } }
  expect forced([upper, lower], heights, 12) == :nothing
}

test "mins force a gap to give way only if there's a way that keeps more of it" {
  heights = [PageHeight { min: 5, max: 10 }]
  spaced = Cut { ..straight(6), lead: Lead { gap: 5 } }
  expect forced([straight(4), spaced], heights, 12) == :milder_toll
  expect least_toll([straight(4), spaced], heights, 12) == Toll { short_gaps: 1, gap_rows: -4 }
  expect forced([spaced], heights, 12) == :nothing
}

test "having no way is forced by the mins only if there's a way without them" {
  heights = [PageHeight { min: 5, max: 10 }]
  expect least_toll([straight(4)], heights, 12) is none
  expect forced([straight(4)], heights, 12) == :harm
  expect forced([straight(1)], heights, 12) == :nothing
}
