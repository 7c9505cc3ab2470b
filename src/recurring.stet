// Finds a header that occurs several times in a picture.
import ./headers { Header }
import ./pictures { Picture }
import ./range_min { lesser }

// Some rows that begin and end with ink. It's a run between blank rows, or a line with its marks.
data Block { top: Size, bottom: Size }

// Whether each block has some of these rows, and is below the ones before it.
spec fn are_blocks(blocks: [Block], rows: Int) -> Bool {
  every index, block in blocks {
    block.top < block.bottom <= rows
      and every above in 0..index { blocks[above].bottom <= block.top }
  }
}

// Whether these are the indexes of some of the first few blocks, in order.
spec fn are_starts(starts: [Int], count: Int) -> Bool {
  every i, start in starts {
    0 <= start < count and every before in 0..i { starts[before] < start }
  }
}

// What a header heads, with the header itself, is at least this many times as tall as the header.
const section_ratio = 4

// Returns each occurrence of the picture's header, or nothing if it has none. The header starts
// with the first line that recurs pixel for pixel, and takes in the lines that always follow that
// one. `detail` is the picture without its backdrop, which would keep a rule from looking plain.
pub fn recurring_header(
  picture: Picture,
  detail: Picture,
  is_blank: [Bool],
  paper: u8,
  tolerance: u8,
) -> List<Header> {
  proved require is_blank.size == picture.height and detail.height == picture.height
  claim every header in result { header.top < header.bottom <= picture.height }
  claim never panics

  blocks = lines_of(runs_of(is_blank), picture.width.ceil_div(100))
  var occurrences = Map<[u8], List<Int>>()
  for index, block in blocks {
    invariant every _, starts in occurrences { are_starts(starts, index) }

    occurrences.get_or_insert(picture.rows(block.top, block.bottom), []).push(index)
  }

  for _, starts in occurrences {
    if starts.size < 2 or is_plain(detail, blocks[starts[0]], paper, tolerance) { continue }
    count = header_blocks(picture, blocks, starts)
    if count == 0 { continue }

    return List.filled_by(starts.size, i => {
      next = starts.get(i + 1) else blocks.size
      bottom = blocks[starts[i] + count - 1].bottom
      Header { top: blocks[starts[i]].top, bottom, until: blocks[next - 1].bottom }
    })
  }

  []
}

fn runs_of(is_blank: [Bool]) -> List<Block> {
  claim are_blocks(result, is_blank.size)
  claim never panics

  var blocks = List<Block>()
  for y, blank in is_blank {
    invariant are_blocks(blocks, y) and (y == 0 or is_blank[y - 1] or blocks.size > 0)

    if blank { continue }
    if y == 0 or is_blank[y - 1] { blocks.push(Block { top: y, bottom: y }) }
    blocks[blocks.size - 1].bottom = y + 1
  }

  blocks
}

// Joins each mark, such as an accent or a row of dots, to its line.
fn lines_of(runs: [Block], tallest_mark: Size) -> List<Block> {
  spec rows = runs.last()?.bottom else 0

  proved require are_blocks(runs, rows)
  claim are_blocks(result, rows)
  claim never panics

  var lines = List<Block>()
  for index, run in runs {
    invariant (index == 0 or lines.size > 0)
      and are_blocks(lines, if index == 0 { 0 } else { runs[index - 1].bottom })

    continues_line = index > 0
      and (owner_of(runs, index, tallest_mark) == index - 1
        or owner_of(runs, index - 1, tallest_mark) == index)
    if continues_line { lines[lines.size - 1].bottom = run.bottom } else { lines.push(run) }
  }

  lines
}

// The neighbor that a run is a mark of. Of two, it's the nearer, or the lower on a tie.
fn owner_of(runs: [Block], index: Int, tallest_mark: Size) -> Int? {
  mark = runs[index]
  if mark.height() > tallest_mark { return none }
  above = if index > 0 { mark.distance_as_mark(runs[index - 1]) } else { none }
  below = if index + 1 < runs.size { mark.distance_as_mark(runs[index + 1]) } else { none }
  nearest = try lesser(above, below)
  if below == nearest { index + 1 } else { index - 1 }
}

// The blank rows between this run and a neighbor, if it's small and near enough to be its mark.
fn Block.distance_as_mark(self, neighbor: Block) -> Int? {
  distance = max(neighbor.top - @bottom, @top - neighbor.bottom)
  if 3 * @height() <= neighbor.height() and distance <= @height() { distance } else { none }
}

fn Block.height(self) -> Int { @bottom - @top }

// A rule or a line of dashes is the same all the way down, except that smoothing makes some of its
// rows fainter. So each row is compared with the boldest one, faded to match it at the boldest x.
fn is_plain(picture: Picture, block: Block, paper: u8, tolerance: u8) -> Bool {
  proved require block.top < block.bottom <= picture.height
  claim never panics

  var boldest_row = picture.row(block.top), boldest_x = 0, boldest = 0
  for y in block.top..block.bottom {
    for x, pixel in picture.row(y) {
      if (Int(pixel) - paper).abs() <= boldest.abs() { continue }
      boldest_row = picture.row(y)
      boldest_x = x
      boldest = Int(pixel) - paper
    }
  }

  for y in block.top..block.bottom {
    row = picture.row(y)
    for x, pixel in row {
      faded = (Int(boldest_row[x]) - paper) * (Int(row[boldest_x]) - paper)
      if ((Int(pixel) - paper) * boldest - faded).abs() > tolerance * boldest.abs() { return false }
    }
  }

  true
}

// How many blocks make up a header that begins at each of these. It's 0 if they're too close
// together to be headers, or if the last of them heads nothing.
fn header_blocks(picture: Picture, blocks: [Block], starts: [Int]) -> Int {
  proved require are_blocks(blocks, picture.height)
    and starts.size > 0
    and are_starts(starts, blocks.size)
  claim result >= 0 and every start in starts { start + result < blocks.size }
  claim never panics

  var spacing = picture.height
  for i in 1..starts.size {
    spacing = min(spacing, blocks[starts[i]].top - blocks[starts[i - 1]].top)
  }

  first = starts[0]
  most = blocks.size - 1 - starts[starts.size - 1]
  for count in 0..most {
    if (blocks[first + count].bottom - blocks[first].top) * section_ratio > spacing { return count }
    if count == 0 { continue }
    wanted = with_gap_above(picture, blocks, first + count)
    if starts.any(start => with_gap_above(picture, blocks, start + count) != wanted) {
      return count
    }
  }

  most
}

fn with_gap_above(picture: Picture, blocks: [Block], index: Int) -> [u8] {
  picture.rows(blocks[index - 1].bottom, blocks[index].bottom)
}
