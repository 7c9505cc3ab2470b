test "a picture's pixels go row by row" {
  expect Picture.new(2, 3, [1, 2, 3, 4, 5, 6]).row(1) == [3, 4]
}

test "pixels that don't fill the grid are refused" {
  expect Picture.new(2, 2, [1, 2, 3]) fails WrongSize { width: 2, height: 2, pixel_count: 3 }
  expect Picture.new(1 << 40, 1 << 40, []) fails WrongSize { .. }
}

test "a rectangle has its top left corner, and not its bottom right" {
  rect = Rect { x: 1, y: 2, width: 2, height: 1 }
  expect rect.contains(1, 2) and rect.contains(2, 2)
  expect not rect.contains(0, 2) and not rect.contains(3, 2) and not rect.contains(1, 3)
}
