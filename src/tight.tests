import ./backdrop { without_backdrop }
import ./pictures { Picture, Rect }
import ./sketches { sketch }
import ./straight { straight_cuts }

fn map_of(picture: Picture, page_height: Size, protected: [Rect] = []) -> TightMap {
  var ink = InkMap.new(picture, 255, 16)
  for rect in protected { ink.protect(rect) }
  TightMap.new(ink, straight_cuts(ink, page_height), page_height)
}

// The rows where a straight cut is tight.
fn tight_rows(drawing: Str, page_height: Size) -> List<Int> {
  picture = sketch(drawing)
  map = map_of(picture, page_height)
  List.filled_by(picture.height, y => y).filter(y => map.is_tight(Cut { top: y, bottom: y }))
}

test tight_rows {
  // The small run may be above or below.
  "# . # # #", 100           => [1, 2]
  "# # # . #", 100           => [3, 4]
  // It's at most a third as tall as the other,
  "# . # #", 100             => []
  // has no more blank rows than its own height,
  "# . . # # #", 100         => []
  "# # . . # # # # # #", 101 => [2, 3, 4]
  // and is at most a hundredth of a page, rounded up.
  "# # . . # # # # # #", 100 => []
  // Runs that don't touch need no blank row between them.
  "#.. ..# ..# ..#", 100     => [1]
  // Only neighbors count.
  "# . # . # # # # # #", 100 => [3, 4]
}

test "a step is tight if it's within a hundredth of a page of a clean straight cut" {
  // The only clean cuts are at rows 1 and 12.
  map = map_of(sketch(". {"# ".repeat(11)}."), 101)
  expect map.is_tight(Cut { top: 3, bottom: 9 }) and map.is_tight(Cut { top: 4, bottom: 10 })
  expect not map.is_tight(Cut { top: 4, bottom: 9 })
}

test "a protected rectangle doesn't join two runs" {
  // The speck at row 3 is a run of its own, though it's protected along with the line below it.
  map = map_of(sketch("#.. #.. #.. ..# #.. #.. #.."), 100, [
    Rect { x: 0, y: 3, width: 3, height: 4 },
  ])
  expect map.is_tight(Cut { top: 3, bottom: 3 })
}

test "neither the picture's edge nor a protected gap is a clean cut" {
  map = map_of(sketch("# # # . # # #"), 100, [Rect { x: 0, y: 2, width: 1, height: 3 }])
  expect not map.is_tight(each(Cut { top: 1, bottom: 2 }, Cut { top: 5, bottom: 6 }))
}

// Whether a cut that crosses this much backdrop is tight, beside a sidebar.
fn is_tight_by_sidebar(drawing: Str, top: Size, bottom: Size, backdrop: Int) -> Bool {
  require top <= bottom < drawing.words().count()

  picture = sketch(drawing.words().map(row => "+.{row}").join(" "))
  var ink = InkMap.new(picture, 255, 16)
  ink.set_aside_backdrop(InkMap.new(without_backdrop(picture, 255, picture.height), 255, 16))
  TightMap.new(ink, straight_cuts(ink, 100), 100).is_tight(Cut { top, bottom, backdrop })
}

test is_tight_by_sidebar {
  "# . # # #", 2, 2, 1         => true
  "# . # #", 2, 2, 1           => false
  // A step may be near a straight cut that misses the detail, or have one well within its rows.
  ". # # # # # #", 2, 4, 1     => true
  ". # # # # # #", 3, 4, 1     => false
  "# # # # . # # # #", 1, 8, 1 => true
  // That only counts if the step crosses backdrop itself.
  "# # # # . # # # #", 1, 8, 0 => false
}
