import ./background { blank_rows }
import ./sketches { sketch }

// Each letter stands for a line that's two rows tall, and a - for a rule. A blank row follows each.
fn found_in(lines: Str) -> List<(Int, Int, Int)> {
  var drawing = "........ "
  for line in lines.bytes {
    bits = Int(line).to_radix(2, 8).replace("0", ".").replace("1", "#")
    drawing.add(if line == '-' { "######## ######## " } else { "#....... {bits} " })
    drawing.add("........ ")
  }

  picture = sketch(drawing)
  found = recurring_header(picture, picture, blank_rows(picture, 255, 16), 255, 16)
  found.map(header => (header.top / 3, header.bottom / 3, header.until / 3))
}

// The answers count lines: where the header starts, where it ends, and where its section ends.
test found_in {
  "HabcHde"            => [(0, 1, 4), (4, 5, 7)]
  "tHabcHde"           => [(1, 2, 5), (5, 6, 8)]
  "HIabcdefHIg"        => [(0, 2, 8), (8, 10, 11)]
  "H-abcdefH-g"        => [(0, 2, 8), (8, 10, 11)]
  "HIabcdefHIghijklHm" => [(0, 1, 8), (8, 9, 16), (16, 17, 18)]
  // A footer comes second, so it isn't taken for the header.
  "HabFHcdF"           => [(0, 1, 4), (4, 5, 8)]
  // Nothing recurs but a rule, a line that's soon repeated, or a line that heads nothing.
  "abcdef"             => []
  "-abc-de"            => []
  "aabcde"             => []
  "HaHb"               => []
  "abcda"              => []
  ""                   => []
}
