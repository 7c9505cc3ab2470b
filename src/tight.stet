// Says which cuts are tight, and so likely to part a line even if they cross no ink.
import ./ink { InkMap, distances_to }
import ./plan { Cut }

// Inked rows that no straight cut can divide without crossing ink.
data Run { top: Size, bottom: Size }

// What makes a cut tight, for each row that it could be at.
pub type TightMap {
  parts_runs: List<Bool>,     // Whether it's between a run and a small one that belongs with it.
  is_near_clean: List<Bool>,  // Whether it's close to a straight cut that crosses nothing.
}
  claim @parts_runs.size == @is_near_clean.size

pub spec fn TightMap.rows(self) -> Int { @parts_runs.size }

pub fn TightMap.new(ink: InkMap, is_blank: [Bool], straight: [Cut], page_height: Size) -> TightMap {
  proved require is_blank.size == ink.height and every cut in straight { cut.top < ink.height }
  claim result.rows() == ink.height
  claim never panics

  small = page_height.ceil_div(100)
  var parts_runs = List.filled(ink.height, false)
  runs = runs_of(ink, is_blank)
  for index in 1..runs.size {
    (upper, lower) = (runs[index - 1], runs[index])
    if belong_together(upper, lower, small) { parts_runs[upper.bottom..=lower.top].fill(true) }
  }

  var is_clean = List.filled(ink.height, false)
  for cut in straight { is_clean[cut.top] = cut.harm == 0 and cut.backdrop == 0 }
  TightMap { parts_runs, is_near_clean: distances_to(is_clean).map(rows => rows <= small) }
}

// A step never has a clean straight cut within its own rows, so only its ends need a look.
pub fn TightMap.is_tight(self, cut: Cut) -> Bool {
  if cut.top == cut.bottom { return @parts_runs[cut.top] }
  @is_near_clean[cut.top] or @is_near_clean[cut.bottom]
}

// Whether one of two neighbors is like an accent or an underline of the other.
fn belong_together(upper: Run, lower: Run, small: Int) -> Bool {
  shorter = min(upper.bottom - upper.top, lower.bottom - lower.top)
  taller = max(upper.bottom - upper.top, lower.bottom - lower.top)
  shorter <= small and 3 * shorter <= taller and lower.top - upper.bottom <= shorter
}

fn runs_of(ink: InkMap, is_blank: [Bool]) -> List<Run> {
  proved require is_blank.size == ink.height
  claim every index, run in result {
    run.top < run.bottom <= ink.height and (index == 0 or result[index - 1].bottom <= run.top)
  }

  claim never panics

  var runs = List<Run>()
  for y, blank in is_blank {
    if blank { continue }
    if runs.is_empty() or not ink.crosses_ink(y) { runs.push(Run { top: y, bottom: y }) }
    runs[runs.size - 1].bottom = y + 1
  }

  runs
}
