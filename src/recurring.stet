// Finds a header that occurs several times in a picture.
import ./headers { Header }
import ./pictures { Picture }
import ./range_min { lesser }
import ./runs { Run, are_runs, runs_between_blank_rows }

// Whether these are the indexes of some of the first few lines, in order.
spec fn are_starts(starts: [Int], count: Int) -> Bool {
  every i, start in starts {
    0 <= start < count and every before in 0..i { starts[before] < start }
  }
}

// What a header heads, with the header itself, is at least this many times as tall as the header.
const section_ratio = 4

// Returns each occurrence of the picture's header, or nothing if it has none. The header starts
// with the first line that recurs pixel for pixel, and takes in the lines that always follow that
// one. `detail` is the picture without its backdrop, which would keep a rule from looking plain.
pub fn recurring_header(
  picture: Picture,
  detail: Picture,
  lacks_detail: [Bool],
  background: u8,
  tolerance: u8,
) -> List<Header> {
  proved require lacks_detail.size == picture.height and detail.height == picture.height
  claim every header in result { header.top < header.bottom <= picture.height }
  claim never panics

  // This goes by the width, and not by a page as for tight cuts, since find_headers has no pages.
  tallest_mark = picture.width.ceil_div(100)
  lines = lines_of(runs_between_blank_rows(lacks_detail), tallest_mark)
  var occurrences = Map<[u8], List<Int>>()
  for index, line in lines {
    invariant every _, starts in occurrences { are_starts(starts, index) }

    occurrences.get_or_insert(picture.rows(line.top, line.bottom), []).push(index)
  }

  for _, starts in occurrences {
    if starts.size < 2 or is_plain(detail, lines[starts[0]], background, tolerance) { continue }
    count = header_lines(picture, lines, starts)
    if count == 0 { continue }

    return List.filled_by(starts.size, i => {
      next = starts.get(i + 1) else lines.size
      bottom = lines[starts[i] + count - 1].bottom
      Header { top: lines[starts[i]].top, bottom, until: lines[next - 1].bottom }
    })
  }

  []
}

// Joins each mark, such as an accent or a row of dots, to its line, to make one run of them.
fn lines_of(runs: [Run], tallest_mark: Size) -> List<Run> {
  spec rows = runs.last()?.bottom else 0

  proved require are_runs(runs, rows)
  claim are_runs(result, rows)
  claim never panics

  var lines = List<Run>()
  for index, run in runs {
    invariant (index == 0 or lines.size > 0)
      and are_runs(lines, if index == 0 { 0 } else { runs[index - 1].bottom })

    continues_line = index > 0
      and (owner_of(runs, index, tallest_mark) == index - 1
        or owner_of(runs, index - 1, tallest_mark) == index)
    if continues_line { lines[lines.size - 1].bottom = run.bottom } else { lines.push(run) }
  }

  lines
}

// The neighbor that a run is a mark of. Of two, it's the nearer, or the lower on a tie.
fn owner_of(runs: [Run], index: Int, tallest_mark: Size) -> Int? {
  mark = runs[index]
  above = if index > 0 { mark.distance_as_mark(runs[index - 1], tallest_mark) } else { none }
  below = if index + 1 < runs.size {
    mark.distance_as_mark(runs[index + 1], tallest_mark)
  } else {
    none
  }

  nearest = try lesser(above, below)
  if below == nearest { index + 1 } else { index - 1 }
}

// A rule or a line of dashes is the same all the way down, except that smoothing makes some of its
// rows fainter. So each row is compared with the boldest one, faded to match it at the boldest x.
fn is_plain(picture: Picture, line: Run, background: u8, tolerance: u8) -> Bool {
  proved require line.top < line.bottom <= picture.height
  claim never panics

  var boldest_row = picture.row(line.top), boldest_x = 0, boldest = 0
  for y in line.top..line.bottom {
    for x, pixel in picture.row(y) {
      if (Int(pixel) - background).abs() <= boldest.abs() { continue }
      boldest_row = picture.row(y)
      boldest_x = x
      boldest = Int(pixel) - background
    }
  }

  for y in line.top..line.bottom {
    row = picture.row(y)
    for x, pixel in row {
      faded = (Int(boldest_row[x]) - background) * (Int(row[boldest_x]) - background)
      if ((Int(pixel) - background) * boldest - faded).abs() > tolerance * boldest.abs() {
        return false
      }
    }
  }

  true
}

// How many lines make up a header that begins at each of these. It's 0 if they're too close
// together to be headers, or if the last of them heads nothing.
fn header_lines(picture: Picture, lines: [Run], starts: [Int]) -> Int {
  proved require are_runs(lines, picture.height)
    and starts.size > 0
    and are_starts(starts, lines.size)
  claim result >= 0 and every start in starts { start + result < lines.size }
  claim never panics

  var spacing = picture.height
  for i in 1..starts.size {
    spacing = min(spacing, lines[starts[i]].top - lines[starts[i - 1]].top)
  }

  first = starts[0]
  most = lines.size - 1 - starts[starts.size - 1]
  for count in 0..most {
    if (lines[first + count].bottom - lines[first].top) * section_ratio > spacing { return count }
    if count == 0 { continue }
    wanted = with_gap_above(picture, lines, first + count)
    if starts.any(start => with_gap_above(picture, lines, start + count) != wanted) { return count }
  }

  most
}

fn with_gap_above(picture: Picture, lines: [Run], index: Int) -> [u8] {
  picture.rows(lines[index - 1].bottom, lines[index].bottom)
}
