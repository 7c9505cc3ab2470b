import random
import ./cuts { Lead }

fn straight(row: Size, harm: Int = 0) -> Cut { Cut { top: row, bottom: row, harm } }

fn rows_chosen(cuts: [Cut], heights: [PageHeight], rows: Size) -> List<Int> {
  choose_cuts(cuts, heights, rows).map(cut => cut.top)
}

test "an early cut is taken when filling the first page would lead into ink" {
  cuts = [straight(7), straight(10), straight(14), straight(18, harm: 1)]
  expect rows_chosen(cuts, [PageHeight { min: 6, max: 10 }], 24) == [7, 14]
}

test "each page has its own height, and the last height repeats" {
  cuts = List.filled_by(19, i => straight(i + 1))
  expect rows_chosen(cuts, [PageHeight { max: 3 }, PageHeight { max: 6 }], 20) == [3, 9, 15]
}

test "a tight cut is worth any number of pages, but no harm" {
  heights = [
    PageHeight { max: 5 },
    PageHeight { max: 6 },
    PageHeight { max: 2 },
    PageHeight { max: 3 },
  ]
  tight = Cut { top: 5, bottom: 5, is_tight: true }
  expect rows_chosen([straight(1), tight, straight(7), straight(8)], heights, 11) == [1, 7, 8]
  expect rows_chosen([straight(1), tight, straight(7), straight(8, harm: 1)], heights, 11) == [5]
}

test "backdrop is worth any number of pages, but no tight cut" {
  heights = [PageHeight { max: 5 }]
  (light, heavy) = (Cut { ..straight(5), backdrop: 1 }, Cut { ..straight(4), backdrop: 999 })
  expect rows_chosen([straight(2), light, straight(7)], heights, 9) == [2, 7]
  expect rows_chosen([heavy, light], heights, 9) == [5]
  expect rows_chosen([heavy, Cut { ..light, is_tight: true }], heights, 9) == [4]
}

test "a lead that's far taller than the picture counts toward its page, and takes no memory" {
  huge = 1 << 56
  lead = Lead { header: huge }
  cuts = [Cut { ..straight(2), lead }, straight(3), Cut { ..straight(6), lead }]
  exactly = PageHeight { min: huge + 4, max: huge + 4 }
  expect rows_chosen(cuts, [PageHeight { max: 2 }, exactly], 10) == [2, 6]
  expect rows_chosen(cuts, [PageHeight { max: 2 }, exactly], 11) fails Stuck { row: 6 }
  expect rows_chosen(cuts, [PageHeight { max: 4 }], 7) == [3]
}

test "a failure says how far the pages got" {
  expect rows_chosen([straight(4), straight(15)], [PageHeight { max: 5 }], 20) fails Stuck {
    row: 4,
  }
}

test "a failure gives the lowest row that any number of pages reached" {
  heights = [PageHeight { max: 9 }, PageHeight { max: 1 }, PageHeight { max: 2 }]
  expect rows_chosen([straight(2), straight(3), straight(9)], heights, 20) fails Stuck { row: 9 }
}

fn rows_in(lead: Lead) -> Int { lead.header + lead.gap + lead.overlap + lead.rule }

// What these cuts cost, or none if they make a page that isn't allowed.
fn score(cuts: [Cut], heights: [PageHeight], rows: Int) -> List<Int>? {
  var upper = Cut { top: 0, bottom: 0 }, lost = List<Int>()
  for page, cut in cuts {
    height = heights[min(page, heights.size - 1)]
    if cut.top <= upper.bottom { return none }
    full_height = cut.bottom - upper.top + rows_in(upper.lead)
    if not (height.min <= full_height <= height.max + upper.lead.gap) { return none }
    lost.push(full_height - height.max)
    upper = cut
  }

  last_lost = rows - upper.top + rows_in(upper.lead) - heights[min(cuts.size, heights.size - 1)].max
  if last_lost > upper.lead.gap { return none }
  lost = (lost + [last_lost]).filter(amount => amount > 0)
  stepping = cuts.sum(cut => cut.bottom - cut.top)
  waste = cuts.sum(cut => cut.awkwardness) + rows - upper.top
  tight_cuts = cuts.count(cut => cut.is_tight)
  (harm, backdrop) = (cuts.sum(cut => cut.harm), cuts.sum(cut => cut.backdrop))
  earliness = -cuts.sum(cut => cut.top)
  [harm, tight_cuts, backdrop, lost.size, lost.sum(), cuts.size, stepping, waste, earliness]
}

fn expect_best(cuts: [Cut], heights: [PageHeight], rows: Size) {
  var choices: List<List<Cut>> = [[]]
  for cut in cuts { choices.append(choices.map(choice => choice + [cut])) }
  if choices.filter_map(choice => score(choice, heights, rows)).min() is some(best) {
    expect score(choose_cuts(cuts, heights, rows), heights, rows) == best
  } else {
    expect choose_cuts(cuts, heights, rows) fails Stuck { .. }
  }
}

test "no other choice of cuts is better" (seed: u64) {
  var rng = random.new(seed)
  rows = 4 + rng.below(12)
  cuts = List
    .filled_by(rng.below(10), _ => {
      top = 1 + rng.below(rows - 1)
      bottom = min(top + rng.below(2) * rng.below(4), rows - 1)
      Cut {
        top,
        bottom,
        harm: rng.below(3),
        is_tight: rng.below(3) == 0,
        backdrop: rng.below(2) * rng.below(4),
        lead: Lead { overlap: rng.below(3) },
        awkwardness: rng.below(5),
      }
    })
    .sorted_by(cut => cut.top)
  heights = List.filled_by(1 + rng.below(4), _ => {
    least = 1 + rng.below(4)
    PageHeight { min: least, max: least + rng.below(7) }
  })

  expect_best(cuts, heights, rows)

  // The same, where some of the leads and heights are taller, even by far more than the picture.
  extra = [1 + rng.below(30), 1 << 56][rng.below(2)]
  taller = heights.map(height => {
    raised = rng.below(3)
    PageHeight { min: height.min + raised / 2 * extra, max: height.max + min(raised, 1) * extra }
  })

  headed = cuts.map(cut => Cut { ..cut, lead: Lead { ..cut.lead, header: rng.below(2) * extra } })
  expect_best(headed, taller, rows)

  // And where some of the cuts have a gap.
  gap = [1 + rng.below(6), extra][rng.below(2)]
  spaced =
    cuts.map(cut => Cut { ..cut, lead: Lead { ..cut.lead, gap: gap * Int(rng.below(4) > 0) } })
  expect_best(spaced, heights, rows)
  expect_best(spaced, taller, rows)
}
