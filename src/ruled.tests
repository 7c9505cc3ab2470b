import ./backdrop { without_backdrop }
import ./sketches { sketch }
import ./straight { straight_cuts }

// The ruled cuts, if backdrop's lines are 2 long.
fn cuts_in(drawing: Str, page_height: Size) -> List<Cut> {
  picture = sketch(drawing)
  var ink = InkMap.new(picture, 255, 16)
  ink.set_aside_backdrop(InkMap.new(without_backdrop(picture, 255, 2), 255, 16))
  no_headers = HeaderMap.new([], [], List.filled(ink.height, true), page_height)
  ruled_cuts(straight_cuts(ink, page_height), ink, no_headers, 1, page_height)
}

// The row of each ruled cut and the rows that it repeats.
fn ruled_in(drawing: Str, page_height: Size) -> List<(Int, Int)> {
  cuts_in(drawing, page_height).map(cut => (Int(cut.top), cut.lead.rows()))
}

test ruled_in {
  // A rule is at least half as wide as the picture, wherever it is and whatever its shades,
  "#..... ###... #.....", 100        => [(2, 1)]
  ".....# ...### .....#", 100        => [(2, 1)]
  "#...... ###.... #......", 100     => []
  "#...... ##++... #......", 100     => [(2, 1)]
  // and is unbroken.
  "#..... ##.##. #.....", 100        => []
  // It's at most a hundredth of a page, rounded up.
  "#..... ###### ###### #.....", 100 => []
  "#..... ###### ###### #.....", 101 => [(3, 2)]
  // It has no detail, even beside it.
  "#..... ####.# #.....", 100        => []
  "#..... ####.# ####.. #.....", 101 => []
  // It has a row above it, and the cut below it crosses backdrop.
  "###### #..... #.....", 100        => []
  "#..... ###### ......", 100        => []
}

fn backdrop_counted(drawing: Str, page_height: Size) -> List<Int> {
  cuts_in(drawing, page_height).map(cut => cut.backdrop)
}

test backdrop_counted {
  // An upright is at most a hundredth of a page wide, rounded up,
  "........ ####.... ##......", 100 => []
  "........ ####.... ##......", 101 => [0]
  // and touches the rule's line, if only by a corner.
  "........ ####.... ....#...", 100 => [0]
  "........ ....#### ...#....", 100 => [0]
  ".....#.. ####.#.. .....#..", 100 => []
  // All else counts as in any cut, where an outline is 256.
  "........ ######.. #.###...", 100 => [513]
  ".....#.. ####.#.. #....#..", 100 => [256]
}
