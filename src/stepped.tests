import random
import ./backdrop { without_backdrop }
import ./columns { columns_at }
import ./pictures { Picture, Rect }
import ./sketches { sketch }

test "a step joins the gaps of two staggered columns" {
  ink = InkMap.new(sketch("#.# ..# #.# #.# #.. #.#"), 255, 16)
  expect stepped_cuts(ink, 3, 1) == [Cut { top: 2, bottom: 4 }]
  expect stepped_cuts(ink, 1, 1).is_empty()
  expect stepped_cuts(ink, 3, 2).is_empty()
}

// For each of a cut's columns, the harm at each of its rows.
fn column_harms(ink: InkMap, top: Int, bottom: Int, min_gutter: Int) -> List<List<Crossing>> {
  columns_at(ink, top, bottom, min_gutter).map(column => {
    List.filled_by(bottom - top + 1, i => ink.crossing(top + i, column.left, column.right))
  })
}

// A cut, with what it crosses worked out from nothing but its own rows.
fn plain_cut(ink: InkMap, top: Int, bottom: Int, min_gutter: Int) -> Cut {
  best =
    column_harms(ink, top, bottom, min_gutter).map(harms => harms.min() else panic("there's a row"))
  Cut { top, bottom, harm: best.sum(row => row.harm), backdrop: best.sum(row => row.backdrop) }
}

fn crossing_of(cut: Cut) -> Crossing { Crossing { harm: cut.harm, backdrop: cut.backdrop } }

fn every_cut(ink: InkMap, max_step: Int, min_gutter: Int) -> List<Cut> {
  var all = List<Cut>()
  for top in reverse 1..ink.height {
    for bottom in top..min(top + max_step + 1, ink.height) {
      all.push(plain_cut(ink, top, bottom, min_gutter))
    }
  }

  all
}

fn plain_stepped_cuts(ink: InkMap, max_step: Int, min_gutter: Int) -> List<Cut> {
  all = every_cut(ink, max_step, min_gutter)
  all.filter(cut => {
    others =
      all.filter(other => other != cut and cut.top <= other.top and other.bottom <= cut.bottom)
    cut.top < cut.bottom
      and cut.harm < ink.forbidden()
      and others.all(other => crossing_of(cut) < crossing_of(other))
  })
}

fn plain_stretched_cuts(ink: InkMap, max_step: Int, min_gutter: Int) -> List<Cut> {
  every_cut(ink, max_step, min_gutter).filter(cut => {
    columns = column_harms(ink, cut.top, cut.bottom, min_gutter)
    cut.harm < ink.forbidden()
      and (every y in cut.top..cut.bottom + 1 { crossing_of(cut) < ink.crossing(y, 0, ink.width) })
      and columns.any(harms => harms.first() == harms.min() and harms.last() != harms.min())
      and columns.any(harms => harms.last() == harms.min() and harms.first() != harms.min())
  })
}

test "the sweep finds the same cuts as trying each top and bottom" (seed: u64) {
  var rng = random.new(seed)
  width = 3 + rng.below(22)
  height = 2 + rng.below(20)
  rects = List.filled_by(1 + rng.below(20), _ => {
    Rect {
      x: rng.below(width),
      y: rng.below(height),
      width: 1 + rng.below(3),
      height: 1 + rng.below(8),
    }
  })

  pixels = List.filled_by(width * height, i => {
    u8(if rects[1..].any(rect => rect.contains(i % width, i / width)) { 0 } else { 255 })
  })

  picture = Picture.new(width, height, pixels)
  var ink = InkMap.new(picture, 255, 16)
  ink.protect(rects[0])
  max_step = rng.below(9)
  min_gutter = 1 + rng.below(4)
  if each(false, true) {
    ink.set_aside_backdrop(InkMap.new(without_backdrop(picture, 255, 2 + rng.below(7)), 255, 16))
  }

  expect stepped_cuts(ink, max_step, min_gutter) == plain_stepped_cuts(ink, max_step, min_gutter)
  expect stepped_cuts(ink, max_step, min_gutter, stretches: true)
    == plain_stretched_cuts(ink, max_step, min_gutter)
}
