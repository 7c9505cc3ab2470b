import ./pictures { Rect }
import ./sketches { sketch }

fn rights(ink: InkMap, row: Int, min_gutter: Int) -> List<Int> {
  columns_at(ink, row, row, min_gutter).map(column => column.right)
}

test "columns meet in gutters that are wide enough, and not in margins" {
  ink = InkMap.new(sketch("..#.#..#.. ..#.#..#.."), 255, 16)
  expect rights(ink, 1, 1) == [3, 6, 10]
  expect rights(ink, 1, 2) == [6, 10]
  expect rights(ink, 1, 3) == [10]
}

test "ink just above or below closes a gutter" {
  ink = InkMap.new(sketch("#### #..# #..# #..# #..# ####"), 255, 16)
  expect rights(ink, 3, 2) == [2, 4]
  expect rights(ink, each(2, 4), 2) == [4]
}

test "a protected rectangle closes a gutter" {
  var ink = InkMap.new(sketch("#..# #..#"), 255, 16)
  ink.protect(Rect { x: 1, y: 0, width: 2, height: 1 })
  expect rights(ink, 1, 1) == [4]
}
