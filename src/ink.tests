import ./backdrop { without_backdrop }
import ./sketches { sketch }

fn ink_of(drawing: Str) -> InkMap { InkMap.new(sketch(drawing), 255, 16) }

// The harm of a cut between a drawing's two rows.
fn harm_between(drawing: Str) -> Int {
  require drawing.words().count() == 2

  ink = ink_of(drawing)
  ink.harm(1, 0, ink.width)
}

test harm_between {
  "... ..." => 0
  "### ..." => 0
  "... ###" => 0
  "#.. ..#" => 0
  "# #"     => 1
  "### ###" => 3
  ".#. .#." => 256
  // A thin slanted line is joined only by its corners.
  "#.. .#." => 256
  ".#. #.." => 256
  ".#. ..#" => 256
}

// The detail and the backdrop that are crossed below a drawing's first row, if lines are 3 long.
fn crossed_in(drawing: Str) -> (Int, Int) {
  var ink = ink_of(drawing)
  ink.set_aside_backdrop(InkMap.new(without_backdrop(sketch(drawing), 255, 3), 255, 16))
  (ink.harm(1, 0, ink.width), ink.backdrop(1, 0, ink.width))
}

test crossed_in {
  "### ..."     => (0, 0)
  "### ###"     => (0, 3)
  "#.. .#."     => (256, 0)
  "#.. #.. #.." => (0, 256)
  "#.# #.# #.." => (256, 256)
  // It takes two pixels of detail to cross detail.
  "### .#."     => (0, 256)
  ".#. ###"     => (0, 3)
  // An outline is one in the picture, and not where the backdrop was painted out.
  "## ## #."    => (1, 1)
}

test "a stroke on a panel does more harm than the bare panel, whatever its color" {
  bare = harm_between("+++++ +++++")
  expect harm_between(each("++#++ ++#++", "++.++ ++.++")) > bare
}

test "a pixel within the tolerance isn't ink" {
  expect InkMap.new(Picture.new(1, 2, [239, 239]), 255, 16).harm(1, 0, 1) == 0
  expect InkMap.new(Picture.new(1, 2, [238, 238]), 255, 16).harm(1, 0, 1) == 1
}

test "clearance peaks in the middle of a quiet band, even beside a sidebar" {
  expect ink_of(".# .. .. .. .. .#").clearance == [0, 0, 1, 2, 1, 0, 0]
  expect ink_of("+# +. +. +. +. +#").clearance == [0, 0, 1, 2, 1, 0, 0]
}
