// Groups a picture's inked rows into runs, and says when one is a mark of another, like an accent.
//
// Tight cuts and found headers share that test. They differ on purpose in where a run ends, and in
// how tall a mark may be.
import ./ink { Counted, InkMap }

// The rows from top up to bottom, of which the first and the last have ink.
pub data Run { top: Size, bottom: Size }

pub fn Run.height(self) -> Int { @bottom - @top }

// Whether each run has some of these rows, and is below the ones before it.
pub spec fn are_runs(runs: [Run], rows: Int) -> Bool {
  every index, run in runs {
    run.top < run.bottom <= rows and every above in 0..index { runs[above].bottom <= run.top }
  }
}

// The runs for tight cuts. One ends wherever a straight cut would cross no ink that counts, since a
// cut needs no blank row.
pub fn runs_between_cuts(ink: InkMap, counted: Counted) -> List<Run> {
  claim are_runs(result, ink.height)
  claim never panics

  runs_of(ink.height, y => ink.row_has(counted, y), y => ink.crosses(counted, y))
}

// The runs for finding headers. Only a row with no detail ends one, since a header has to have such
// rows above and below it.
pub fn runs_between_blank_rows(lacks_detail: [Bool]) -> List<Run> {
  claim are_runs(result, lacks_detail.size)
  claim never panics

  runs_of(lacks_detail.size, y => not lacks_detail[y], y => not lacks_detail[y - 1])
}

inline fn runs_of(
  rows: Size,
  has_ink: pure fn(Int) -> Bool,
  joins_above: pure fn(Int) -> Bool,
) -> List<Run> {
  var runs = List<Run>()
  for y in 0..rows {
    invariant are_runs(runs, y)

    if not has_ink(y) { continue }
    if runs.is_empty() or not joins_above(y) { runs.push(Run { top: y, bottom: y }) }
    runs[runs.size - 1].bottom = y + 1
  }

  runs
}

// The blank rows between this run and a neighbor, if it's small and near enough to be its mark.
pub fn Run.distance_as_mark(self, neighbor: Run, tallest_mark: Size) -> Int? {
  distance = max(neighbor.top - @bottom, @top - neighbor.bottom)
  is_small = @height() <= tallest_mark and 3 * @height() <= neighbor.height()
  if is_small and distance <= @height() { distance } else { none }
}
