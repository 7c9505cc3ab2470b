import ./sketches { sketch }

fn background_of(drawing: Str) -> u8 { estimate(sketch(drawing), 16) }

test background_of {
  "..... .#.#. ....."               => 255
  "##### #.#.# #####"               => 0
  "+++++ +#+.+ +++++"               => 128
  ".# #."                           => 255
  // Blocks that cover most of the paper.
  ".#####. .#####. ....... .#####." => 255
  // A frame, and a sidebar under a banner, aren't the paper.
  "####### #.....# #.....# #.....# #.....# #.....# #######" => 255
  "##.### ###### #..... #..... #..... #..... #....." => 255
}

test "a hairline at each side isn't a margin" {
  row = "#{".".repeat(62)}# "
  expect background_of("{row}{row}{"#".repeat(64)} {row}{row}") == 255
}

test "a picture of one brightness is all background" (level: u8, tolerance: u8) {
  expect estimate(Picture.new(2, 2, List.filled(4, level)), tolerance) == level
}

test "noisy paper outvotes ink of one exact shade" {
  paper = List.filled_by(63, i => u8(220 + i % 21))
  picture = Picture.new(100, 1, paper + List.filled(37, u8(0)))
  expect estimate(picture, 16) == 230
}

test "near shades count together, so the estimate needn't be the commonest brightness" {
  pixels = List.filled_by(600 * 2000, i => {
    row = i / 600 % 100
    u8(if row < 45 { 255 } else if row < 70 { 236 } else { 226 })
  })

  expect estimate(Picture.new(600, 2000, pixels), 16) == 236
}

test "an empty picture is white" { expect estimate(Picture.new(0, 5, []), 16) == 255 }

test "paper that covers most of a picture and its margins is found" (level: u8, specks: List<u8>) {
  pixels = specks.flat_map(speck => [level, speck, level]) + [level, level, level]
  expect estimate(Picture.new(3, specks.size + 1, pixels), 16) == level
}
