import ./backdrop { without_backdrop }
import ./sketches { sketch }
import ./straight { straight_cuts }

// The row of each ruled cut and the rows that it repeats, if backdrop's lines are 2 long.
fn ruled_in(drawing: Str, page_height: Size) -> List<(Int, Int)> {
  picture = sketch(drawing)
  var ink = InkMap.new(picture, 255, 16)
  ink.set_aside_backdrop(InkMap.new(without_backdrop(picture, 255, 2), 255, 16))
  no_headers = HeaderMap.new([], [], List.filled(ink.height, true), page_height)
  ruled_cuts(straight_cuts(ink, page_height), ink, no_headers, 1, page_height)
    .map(cut => (Int(cut.top), cut.lead))
}

test ruled_in {
  // A rule is at least half as wide as the picture, wherever it is and whatever its shades,
  "#..... ###... #.....", 100        => [(2, 1)]
  ".....# ...### .....#", 100        => [(2, 1)]
  "#...... ###.... #......", 100     => []
  "#...... ##++... #......", 100     => [(2, 1)]
  // and is unbroken.
  "#..... ##.##. #.....", 100        => []
  // It's at most a hundredth of a page, rounded up.
  "#..... ###### ###### #.....", 100 => []
  "#..... ###### ###### #.....", 101 => [(3, 2)]
  // It has no detail, even beside it.
  "#..... ####.# #.....", 100        => []
  "#..... ####.# ####.. #.....", 101 => []
  // It has a row above it, and the cut below it crosses backdrop.
  "###### #..... #.....", 100        => []
  "#..... ###### ......", 100        => []
}
