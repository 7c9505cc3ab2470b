import ./background { blank_rows }
import ./sketches { sketch }

// Each letter stands for a line that's two rows tall, and a - for a rule. A blank row follows each.
fn found_in(lines: Str) -> List<(Int, Int, Int)> {
  var drawing = "........ "
  for line in lines.bytes {
    bits = Int(line).to_radix(2, 8).replace("0", ".").replace("1", "#")
    drawing.add(if line == '-' { "######## ######## " } else { "#....... {bits} " })
    drawing.add("........ ")
  }

  picture = sketch(drawing)
  found = recurring_header(picture, picture, blank_rows(picture, 255, 16), 255, 16)
  found.map(header => (header.top / 3, header.bottom / 3, header.until / 3))
}

// The answers count lines: where the header starts, where it ends, and where its section ends.
test found_in {
  "HabcHde"            => [(0, 1, 4), (4, 5, 7)]
  "tHabcHde"           => [(1, 2, 5), (5, 6, 8)]
  "HIabcdefHIg"        => [(0, 2, 8), (8, 10, 11)]
  "H-abcdefH-g"        => [(0, 2, 8), (8, 10, 11)]
  "HIabcdefHIghijklHm" => [(0, 1, 8), (8, 9, 16), (16, 17, 18)]
  // A footer comes second, so it isn't taken for the header.
  "HabFHcdF"           => [(0, 1, 4), (4, 5, 8)]
  // Nothing recurs but a rule, a line that's soon repeated, or a line that heads nothing.
  "abcdef"             => []
  "-abc-de"            => []
  "aabcde"             => []
  "HaHb"               => []
  "abcda"              => []
  ""                   => []
}

// The height of each line, given the rows of run, blank, run, blank and so on.
fn line_heights(rows: [Size], tallest_mark: Size) -> List<Int> {
  var lacks_detail = List<Bool>()
  for index, count in rows { lacks_detail.grow_by(count, index % 2 == 1) }
  lines_of(runs_between_blank_rows(lacks_detail), tallest_mark).map(line => line.height())
}

test line_heights {
  // A mark may be above its line or below, and may have a mark of its own.
  [2, 2, 6], 2       => [10]
  [6, 2, 2], 2       => [10]
  [1, 1, 3, 3, 9], 3 => [17]
  // It's at most a third as tall, no further off than its height, and no taller than the limit.
  [2, 2, 5], 2       => [2, 5]
  [2, 3, 6], 2       => [2, 6]
  [2, 2, 6], 1       => [2, 6]
  // Between two lines, it goes with the nearer, or the lower on a tie,
  [6, 1, 2, 2, 7], 2 => [9, 7]
  [6, 2, 2, 1, 7], 2 => [6, 10]
  [6, 2, 2, 2, 7], 2 => [6, 11]
  // unless only the further one is tall enough.
  [6, 2, 2, 1, 5], 2 => [10, 5]
  // A line is measured without its other marks.
  [1, 1, 4, 2, 2], 2 => [6, 2]
}
