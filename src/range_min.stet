// A row of slots that can say which value is least in any range of them, in logarithmic time.

// The slots are the second half of the nodes. Node i has the lesser of nodes 2i and 2i + 1.
pub type RangeMin<T: Ordered + Plain> { nodes: List<T?> }

pub fn RangeMin.new(size: Size) -> RangeMin<T> {
  RangeMin { nodes: List<T?>.filled(2 * size, none) }
}

// Puts a value in a slot, unless the slot has a lesser one.
pub fn RangeMin.offer(edit self, slot: Int, value: T) {
  require 0 <= slot < @nodes.size / 2

  var node = @nodes.size / 2 + slot
  while node > 0 {
    if @nodes[node] is some(held) and held <= value { return }
    @nodes[node] = value
    node /= 2
  }
}

// The least value in the slots from first to last. The range may reach past either end.
pub fn RangeMin.least(self, first: Int, last: Int) -> T? {
  size = @nodes.size / 2
  var low = size + first.clamp(0, size), high = size + last.clamp(-1, size - 1) + 1
  var best: T? = none
  while low < high {
    if low % 2 == 1 { best = lesser(best, @nodes[low]) }
    if high % 2 == 1 { best = lesser(best, @nodes[high - 1]) }
    low = (low + 1) / 2
    high /= 2
  }

  best
}

pub fn lesser<T: Ordered + Plain>(a: T?, b: T?) -> T? {
  if a is some(x) and b is some(y) and y < x { b } else { a else b }
}
