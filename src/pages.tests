fn body(x: Size, y: Size, width: Size, height: Size, page_y: Int) -> Region {
  Region { kind: :body, source: Rect { x, y, width, height }, page_y }
}

fn clean_seam(rows: [Size], end: Int, origin: Int) -> Seam {
  Seam { rows, overlap_rows: rows, crosses_detail: false, end, origin }
}

test "a straight seam leaves one region on each page" {
  expect lay_out(3, 9, [clean_seam([4, 4, 4], 4, 4)]) == [
    Page { height: 4, regions: [body(0, 0, 3, 4, 0)], starts_in_ink: false },
    Page { height: 5, regions: [body(0, 4, 3, 5, 0)], starts_in_ink: false },
  ]
}

test "the columns beside a step stay lined up" {
  expect lay_out(3, 9, [clean_seam([5, 5, 3], 5, 3)]) == [
    Page { height: 5, regions: [body(0, 0, 2, 5, 0), body(2, 0, 1, 3, 0)], starts_in_ink: false },
    Page { height: 6, regions: [body(0, 5, 2, 4, 2), body(2, 3, 1, 6, 0)], starts_in_ink: false },
  ]
}
