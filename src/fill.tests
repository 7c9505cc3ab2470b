import ./cuts { Lead }

fn straight(row: Size) -> Cut { Cut { top: row, bottom: row } }

// Where these cuts end up, in a picture that has no headers.
fn rows_filled(planned: [Size], candidates: [Cut], height: PageHeight, rows: Size) -> List<Int> {
  no_headers = HeaderMap.new([], [], List.filled(rows, true), height.max)
  fill_pages(planned.map(row => straight(row)), candidates, [height], rows, no_headers, height.max)
    .map(cut => cut.top)
}

test "a cut moves once the one below it has made room" {
  everywhere = List.filled_by(24, i => straight(i + 1))
  expect rows_filled([6, 12, 18], everywhere, PageHeight { min: 6, max: 10 }, 25) == [10, 16, 22]
}

test "a cut that moves still favors a wide band" {
  crowded = Cut { ..straight(20), awkwardness: 3 }
  candidates = [straight(2), straight(18), crowded]
  expect rows_filled([2], candidates, PageHeight { max: 20 }, 21) == [18]
}

test "a cut doesn't move to more ink, a tight place, a step, or where the next page is too tall" {
  worse = each(
    Cut { top: 9, bottom: 9, harm: 1 },
    Cut { top: 9, bottom: 9, backdrop: 1 },
    Cut { top: 9, bottom: 9, is_tight: true },
    Cut { top: 8, bottom: 9 },
    Cut { top: 9, bottom: 9, lead: Lead { header: 8 } },
  )

  expect rows_filled([2], [straight(2), worse], PageHeight { max: 10 }, 12) == [2]
}

test "a cut doesn't move to where either page would lose more of its gap" {
  height = PageHeight { max: 10 }
  spaced = Cut { ..straight(9), lead: Lead { header: 1, gap: 7 } }
  expect rows_filled([2], [straight(2), spaced], height, 12) == [2]

  cuts = [Cut { ..straight(2), lead: Lead { header: 1, gap: 4 } }, straight(4), straight(8)]
  no_headers = HeaderMap.new([], [], List.filled(12, true), 10)
  expect fill_pages(cuts[..2], cuts, [height], 12, no_headers, 10) == cuts[..2]
}
