// Works out the path of a cut that was chosen, and what the next page repeats.
import ./columns { Band, columns_at, is_priced }
import ./costs { add_costs }
import ./cuts { Cut, Lead, is_inside }
import ./ink { Crossing, InkMap }
import ./pages { Seam }
import ./pictures { Extent, Rect }

// A level part of a cut, from x = left up to x = right.
data Tread { left: Int, right: Int, row: Size }

// Whether a seam stays between a cut's top and bottom, does no more harm at any x than the whole
// cut was said to, and steps only in gutters.
pub spec fn follows(rows: [Size], cut: Cut, ink: InkMap, min_gutter: Int) -> Bool {
  band = Band { top: cut.top, bottom: cut.bottom, min_gutter }
  every x, row in rows {
    cut.top <= row <= cut.bottom
      and ink.harm_at(x, row) <= cut.harm
      and (x == 0 or rows[x - 1] == row or band.is_open(ink, x))
  }
}

// Whether the overlap begins at `from`, for a seam that's at this x and row.
pub spec fn is_overlap(
  from: Int,
  x: Int,
  row: Int,
  crosses_detail: Bool,
  ink: InkMap,
  overlap: Int,
  rule: Int,
) -> Bool {
  (from == max(row - overlap, 0) and crosses_detail)
    or (from == row - rule and not ink.is_crossed(x, row))
}

pub spec fn is_seam_of(seam: Seam, cut: Cut, ink: InkMap, overlap: Int, min_gutter: Int) -> Bool {
  seam.rows.size == ink.width
    and seam.overlap_rows.size == ink.width
    and follows(seam.rows, cut, ink, min_gutter)
    and (every x, row in seam.rows {
      is_overlap(seam.overlap_rows[x], x, row, seam.crosses_detail, ink, overlap, cut.lead.rule)
    })
    and seam.crosses_detail == (any x in 0..ink.width { ink.is_crossed(x, seam.rows[x]) })
    and seam.end == cut.bottom
    and seam.origin == cut.top - (cut.lead.header + seam.gap + cut.lead.overlap + cut.lead.rule)
}

pub fn seam_of(
  cut: Cut,
  header: Rect?,
  kept_gap: Size,
  ink: InkMap,
  overlap: Size,
  min_gutter: Size,
) -> Seam {
  proved require min_gutter >= 1 and is_inside(cut, ink.height) and is_priced(cut, ink, min_gutter)
  proved require cut.lead.rule <= cut.top and (cut.harm == 0 or cut.lead.rule == 0)
  claim is_seam_of(result, cut, ink, overlap, min_gutter)
  claim result.header == header and result.gap == kept_gap
  claim never panics except [add_costs]

  rule = cut.lead.rule
  treads = treads_of(cut, ink, min_gutter)
  var rows = List<Size>(), overlap_rows = List<Size>(), crosses_detail = false
  for index, tread in treads {
    invariant rows.size == (if index == 0 { 0 } else { treads[index - 1].right })
      and overlap_rows.size == rows.size
    invariant every x, row in rows {
      is_overlap(overlap_rows[x], x, row, crosses_detail, ink, overlap, rule)
    }

    invariant crosses_detail == any x in 0..rows.size { ink.is_crossed(x, rows[x]) }

    rows.grow_to(tread.right, tread.row)
    overlap_rows.grow_to(tread.right, tread.row - rule)
    if ink.harm(tread.row, tread.left, tread.right) == 0 { continue }
    crosses_detail = true

    // Only the columns whose detail is crossed are repeated, or the rest would show slices of
    // lines.
    from = max(tread.row - overlap, 0)
    columns = columns_at(ink, from, tread.row, min_gutter)
    for at, column in columns {
      spec done = if at == 0 { 0 } else { columns[at - 1].right }

      invariant overlap_rows.size == rows.size
      invariant every x, row in rows {
        is_overlap(overlap_rows[x], x, row, crosses_detail, ink, overlap, rule)
          or (x >= max(done, tread.left) and overlap_rows[x] == row)
      }

      left = max(column.left, tread.left)
      right = min(column.right, tread.right)
      if left < right and ink.harm(tread.row, left, right) > 0 {
        overlap_rows[left..right].fill(from)
      }
    }
  }

  Seam {
    rows,
    overlap_rows,
    crosses_detail,
    header,
    gap: kept_gap,
    end: cut.bottom,
    origin: cut.top - Lead { ..cut.lead, gap: kept_gap }.rows(),
  }
}

// Whether a cut at this row does no more harm than the whole cut's, at each x from left up to
// right.
spec fn is_fair(row: Int, left: Int, right: Int, cut: Cut, ink: InkMap) -> Bool {
  cut.top <= row <= cut.bottom and every x in left..right { ink.harm_at(x, row) <= cut.harm }
}

// Whether these treads of a cut follow each other from the left edge up to an end, and meet in
// gutters.
spec fn are_treads(treads: [Tread], cut: Cut, ink: InkMap, min_gutter: Int, end: Int) -> Bool {
  band = Band { top: cut.top, bottom: cut.bottom, min_gutter }
  end == (treads.last()?.right else 0) and every i, tread in treads {
    tread.left == (if i == 0 { 0 } else { treads[i - 1].right })
      and 0 <= tread.left <= tread.right <= end
      and (i == 0 or band.is_open(ink, tread.left))
      and is_fair(tread.row, tread.left, tread.right, cut, ink)
  }
}

// Takes each column at one of its least harmful rows, with as few steps as that allows.
fn treads_of(cut: Cut, ink: InkMap, min_gutter: Size) -> List<Tread> {
  proved require min_gutter >= 1 and is_inside(cut, ink.height) and is_priced(cut, ink, min_gutter)
  claim are_treads(result, cut, ink, min_gutter, ink.width)

  spec band = Band { top: cut.top, bottom: cut.bottom, min_gutter }
  claim never panics except [add_costs]

  prove every x in 0..ink.width { band.is_one_column(ink, x, x + 1) }
  if cut.top == cut.bottom { return [Tread { left: 0, right: ink.width, row: cut.top }] }

  var treads = List<Tread>(), left = 0, shared_rows = List<Int>()
  columns = columns_at(ink, cut.top, cut.bottom, min_gutter)
  choices = choices_of(cut, columns, ink)
  for index, column in columns {
    spec done = if index == 0 { 0 } else { columns[index - 1].right }

    invariant 0 <= left <= done and are_treads(treads, cut, ink, min_gutter, left)
    invariant treads.is_empty() or band.is_open(ink, left)
    invariant every row in shared_rows { is_fair(row, left, done, cut, ink) }

    own_rows = choices[index]
    prove every row in own_rows { is_fair(row, column.left, column.right, cut, ink) }
    common = own_rows.filter(row => shared_rows.has(row))
    if common.is_empty() and index > 0 {
      treads.push(Tread { left, right: column.left, row: middle(shared_rows) })
      left = column.left
    }

    shared_rows = if common.is_empty() { own_rows } else { common }
  }

  treads + [Tread { left, right: ink.width, row: middle(shared_rows) }]
}

// The rows that each column may be cut at.
fn choices_of(cut: Cut, columns: [Extent], ink: InkMap) -> List<List<Int>> {
  proved require is_inside(cut, ink.height)
  proved require every column in columns { 0 <= column.left <= column.right <= ink.width }
  claim result.size == columns.size
  claim every i, rows in result {
    not rows.is_empty() and are_best_rows(rows, cut, columns[i], ink)
  }

  claim never panics except [add_costs]

  var choices = List<List<Int>>()
  for column in columns { choices.push(best_rows(cut, column, ink)) }
  pin_end(edit choices, cut.top, cut.bottom)
  pin_end(edit choices, cut.bottom, cut.top)
  choices
}

// Has a column take one end of a cut, so that a stretched cut is as long as was planned. It's the
// one with the fewest rows to choose from, of those that favor this end over the other.
fn pin_end(edit choices: List<List<Int>>, end: Int, other_end: Int) {
  claim choices.size == (old choices).size
  claim every i, rows in choices {
    rows == (old choices)[i] or (rows == [end] and (old choices)[i].has(end))
  }

  claim never panics

  favoring = List
    .filled_by(choices.size, i => i)
    .filter(i => choices[i].has(end) and not choices[i].has(other_end))
  if favoring.min_by(i => choices[i].size) is some(at) { choices[at] = [end] }
}

spec fn are_best_rows(rows: [Int], cut: Cut, column: Extent, ink: InkMap) -> Bool {
  every row in rows {
    cut.top <= row <= cut.bottom and every other in cut.top..=cut.bottom {
      ink.harm_along(row, column.left, column.right)
        <= ink.harm_along(other, column.left, column.right)
    }
  }
}

fn best_rows(cut: Cut, column: Extent, ink: InkMap) -> List<Int> {
  proved require is_inside(cut, ink.height) and 0 <= column.left <= column.right <= ink.width
  claim not result.is_empty()
  claim are_best_rows(result, cut, column, ink)
  claim never panics except [add_costs]

  var rows = List<Int>(), least = Crossing { harm: Int.max_value(), backdrop: Int.max_value() }
  for row in cut.top..cut.bottom + 1 {
    invariant every y in rows {
      cut.top <= y < row and ink.harm_along(y, column.left, column.right) == least.harm
    }

    invariant every y in cut.top..row { least.harm <= ink.harm_along(y, column.left, column.right) }

    crossing = ink.crossing(row, column.left, column.right)
    if crossing < least { rows.clear() }
    least = min(least, crossing)
    if crossing == least { rows.push(row) }
  }

  rows
}

fn middle(rows: [Int]) -> Int { rows[rows.size / 2] }
