// Headers that are found among lines with accents and dots.
import pagecut { Header, Options, Picture, find_headers, split }
import random { Rng }
import ./drawings { Patch, box, drawn, free, on_white, text }

fn heading(y: Size) -> List<Patch> { text(y) + [box(120, 130, y, y + 6)] }

fn dots(y: Size) -> List<Patch> { [box(152, 155, y, y + 2), box(160, 163, y, y + 2)] }

fn accent(y: Size) -> List<Patch> { [box(158, 161, y, y + 1), box(156, 159, y + 1, y + 2)] }

test "a header is found with its dots, and isn't printed twice" {
  bodies = [box(150, 160, 100, 890), box(150, 170, 950, 1800)]
  picture = drawn(1900, [20, 920].flat_map(y => heading(y) + dots(y - 4)) + bodies)
  headers = find_headers(picture, on_white)
  expect headers
    == [Header { top: 16, bottom: 32, until: 890 }, Header { top: 916, bottom: 932, until: 1800 }]

  pages = split(picture, free, Options { ..on_white, headers })
  expect pages.size == 2 and not pages.any(page => page.starts_in_ink)
  expect pages.all(page => page.regions.all(region => region.kind is :body))
}

// A title, a heading and some rows. The title and the first row are longer by `extra`.
fn section(y: Size, extra: Size) -> List<Patch> {
  var patches = heading(y + 30)
  patches += [box(150, 250 + extra, y, y + 12), box(150, 300 + extra, y + 60, y + 72)]
  for row in y + 90..=y + 870 by 30 { patches.push(box(150, 200, row, row + 12)) }
  patches
}

test "the marks of a line that doesn't recur are no header, nor part of one" {
  marks = each(accent(16) + accent(916), dots(76) + dots(976))
  expect find_headers(drawn(1900, section(20, 0) + section(920, 10) + marks), on_white)
    == [Header { top: 50, bottom: 62, until: 932 }, Header { top: 950, bottom: 962, until: 1802 }]
}

// Some inked rows, and the blank rows above them. Runs of one height and shape have the same
// pixels.
data Run { space: Size, height: Size, shape: Size }

// Each row has two specks. The second slants, so that only a run of one row looks like a rule.
fn picture_of(runs: [Run], width: Size) -> Picture {
  var pixels = List<u8>()
  for run in runs {
    pixels.grow_by(run.space * width, 255)
    for y in 0..run.height {
      pixels += List.filled_by(width, x => u8(if x == run.shape or x == 80 + y { 0 } else { 255 }))
    }
  }

  Picture.new(width, pixels.size / width, pixels)
}

fn rows_in(runs: [Run]) -> Size { runs.sum(run => run.space + run.height) }

// A line that may have a mark above it and one below, and is far from the line before.
fn marked_line(edit rng: Rng, shape: Size) -> List<Run> {
  (above, below) = (rng.below(4), rng.below(4))
  var runs: List<Run> = [Run { space: 1 + rng.below(max(above, 1)), height: 9, shape }]
  if above > 0 { runs.insert(0, Run { space: 0, height: above, shape: 0 }) }
  if below > 0 {
    runs.push(Run { space: 1 + rng.below(below), height: below, shape: 0 })
  }

  runs[0].space = 4
  runs
}

// This goes by how the lines were drawn, and not by the rule about marks. All the marks of one
// height look alike, so they recur far more than the lines do.
test "the line that recurs is found with its own marks, and no others" (seed: u64) {
  var rng = random.new(seed)
  header = marked_line(edit rng, 1)
  var runs = List<Run>(), wanted = List<(Int, Int)>()
  for line in 0..24 {
    if line % 12 == 1 {
      wanted.push((rows_in(runs) + 4, rows_in(runs) + rows_in(header)))
      runs += header
    } else {
      runs += marked_line(edit rng, 2 + line)
    }
  }

  found = find_headers(picture_of(runs, 300), on_white)
  expect found.map(one => (Int(one.top), Int(one.bottom))) == wanted
}

// The neighbor that a run is a mark of, by README.md's rule.
fn owner_of(runs: [Run], index: Int, width: Int) -> Int? {
  mark = runs[index]
  spaces = [(index + 1, runs.get(index + 1)?.space else 0), (index - 1, mark.space)]
  qualified = spaces.filter(((neighbor, space)) => {
    3 * mark.height <= (runs.get(neighbor)?.height else 0)
      and space <= mark.height
      and 100 * (mark.height - 1) < width
  })

  qualified.min_by(((neighbor, space)) => (space, -neighbor))?.0
}

test "a header has all of a line and its marks or none, however they're crowded" (seed: u64) {
  var rng = random.new(seed)
  width = [100, 101, 200, 201, 400][rng.below(5)]
  section = List.filled_by(25, shape => {
    Run { space: 1 + rng.below(4), height: 1 + rng.below([4, 13][rng.below(2)]), shape }
  })

  // The second section has a few of the first one's runs, among runs of its own.
  start = rng.below(5)
  end = start + 1 + rng.below(6)
  runs = section + List.filled_by(25, i => {
    if start <= i < end { section[i] } else { Run { ..section[rng.below(25)], shape: 25 + i } }
  })

  for header in find_headers(picture_of(runs, width), on_white) {
    is_in_header = List.filled_by(runs.size, i => header.top < rows_in(runs[..=i]) <= header.bottom)
    for index in 0..runs.size {
      owner = owner_of(runs, index, width) else continue
      expect is_in_header[index] == is_in_header[owner]
    }
  }
}
