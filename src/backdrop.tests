import random
import ./sketches { sketch }

test "a line is backdrop if it's long enough, across or down, and of one brightness" {
  for (drawing, detail) in [
    ("##.### ......", "##.... ......"),
    ("#.# #.# ..#", "#.. #.. ..."),
    ("##+## ..... #.... +.... #....", "##+## ..... #.... +.... #...."),
    // A slanted line isn't one, and nor are two that meet at a corner.
    ("#.. .#. ..#", "#.. .#. ..#"),
    ("##. .#. ...", "##. .#. ..."),
    // A speck on a panel is detail, and so is the panel where it's hemmed in.
    ("+++#+ ++##+ ++#+# +++#+", "...#+ ..##+ ..#+# ...#+"),
  ] {
    expect without_backdrop(sketch(drawing), 255, 3) == sketch(detail)
  }
}

// Whether a pixel is in a line of this length that goes in this direction.
fn is_in_line(picture: Picture, x: Int, y: Int, dx: Int, dy: Int, length: Int) -> Bool {
  any before in 0..length {
    every step in -before..length - before {
      (at_x, at_y) = (x + step * dx, y + step * dy)
      0 <= at_x < picture.width
        and 0 <= at_y < picture.height
        and picture.row(at_y)[at_x] == picture.row(y)[x]
    }
  }
}

test "the lines that are erased are those that a look at each pixel finds" (seed: u64) {
  var rng = random.new(seed)
  (width, height) = (1 + rng.below(70), 1 + rng.below(12))
  rarity = 2 + rng.below(12)
  pixels = List.filled_by(width * height, _ => {
    u8(if rng.below(rarity) == 0 { rng.below(3) } else { 1 })
  })

  picture = Picture.new(width, height, pixels)
  (background, length) = (u8(rng.below(4)), 2 + rng.below(12))
  expect without_backdrop(picture, background, length).pixels == List.filled_by(pixels.size, i => {
    (x, y) = (i % width, i / width)
    is_erased = is_in_line(picture, x, y, 1, 0, length) or is_in_line(picture, x, y, 0, 1, length)
    if is_erased { background } else { pixels[i] }
  })
}
