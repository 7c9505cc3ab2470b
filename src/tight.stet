// Says which cuts are tight, and so likely to part a line even if they cross no ink.
import ./cuts { Cut }
import ./ink { Counted, InkMap }
import ./runs { Run, runs_between_cuts }
import ./sizes { small_size_of }

// What makes a cut tight, for each row that it could be at, going by the ink that's counted.
type Layer {
  parts_runs: List<Bool>,  // Whether it's between a run and a small one that belongs with it.
  next_clean: List<Int>,   // The first straight cut from there down that crosses nothing.
}
  claim @parts_runs.size == @next_clean.size

pub type TightMap { small_size: Size, all_ink: Layer, detail: Layer? }
  claim @detail is not some(layer) or layer.parts_runs.size == @all_ink.parts_runs.size

pub spec fn TightMap.rows(self) -> Int { @all_ink.parts_runs.size }

pub fn TightMap.new(ink: InkMap, straight: [Cut], page_height: Size) -> TightMap {
  proved require every cut in straight { cut.top < ink.height }
  claim result.rows() == ink.height
  claim never panics

  small_size = small_size_of(page_height)
  TightMap {
    small_size,
    all_ink: Layer.new(ink, :all_ink, straight, small_size),
    detail: if ink.is_backdrop_set_aside {
      Layer.new(ink, :detail, straight, small_size)
    } else {
      none
    },
  }
}

// A cut that crosses backdrop is also tight if it would be with detail as the only ink.
pub fn TightMap.is_tight(self, cut: Cut) -> Bool {
  @all_ink.is_tight(cut, @small_size)
    or (cut.backdrop > 0 and @detail is some(layer) and layer.is_tight(cut, @small_size))
}

fn Layer.new(ink: InkMap, counted: Counted, straight: [Cut], small_size: Size) -> Layer {
  proved require every cut in straight { cut.top < ink.height }
  claim result.parts_runs.size == ink.height
  claim never panics

  var parts_runs = List.filled(ink.height, false)
  runs = runs_between_cuts(ink, counted)
  for index in 1..runs.size {
    (upper, lower) = (runs[index - 1], runs[index])
    if belong_together(upper, lower, small_size) { parts_runs[upper.bottom..=lower.top].fill(true) }
  }

  var next_clean = List.filled(ink.height, Int.max_value())
  for cut in straight {
    if cut.harm == 0 and (counted is :detail or cut.backdrop == 0) { next_clean[cut.top] = cut.top }
  }

  for y in reverse 1..ink.height { next_clean[y - 1] = min(next_clean[y - 1], next_clean[y]) }
  Layer { parts_runs, next_clean }
}

fn Layer.is_tight(self, cut: Cut, small_size: Size) -> Bool {
  if cut.top == cut.bottom { return @parts_runs[cut.top] }
  @next_clean[max(cut.top - small_size, 0)] <= cut.bottom + small_size
}

// Whether one of two neighbors is a mark of the other, like an accent or an underline.
fn belong_together(upper: Run, lower: Run, small_size: Size) -> Bool {
  upper.distance_as_mark(lower, small_size) is not none
    or lower.distance_as_mark(upper, small_size) is not none
}
