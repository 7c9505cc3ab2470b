fn region(x: Size, y: Size, width: Size, height: Size, page_y: Int) -> Region {
  Region { source: Rect { x, y, width, height }, page_y }
}

test "a straight seam leaves one region on each page" {
  expect lay_out(3, 9, [Seam { rows: [4, 4, 4], end: 4, origin: 4 }]) == [
    Page { height: 4, regions: [region(0, 0, 3, 4, 0)] },
    Page { height: 5, regions: [region(0, 4, 3, 5, 0)] },
  ]
}

test "the columns beside a step stay lined up" {
  expect lay_out(3, 9, [Seam { rows: [5, 5, 3], end: 5, origin: 3 }]) == [
    Page { height: 5, regions: [region(0, 0, 2, 5, 0), region(2, 0, 1, 3, 0)] },
    Page { height: 6, regions: [region(0, 5, 2, 4, 2), region(2, 3, 1, 6, 0)] },
  ]
}
