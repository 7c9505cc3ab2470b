// A row of slots that can say which value is least in any range of them, in logarithmic time.

// The slots are the second half of the nodes. Node i has the lesser of nodes 2i and 2i + 1.
pub type RangeMin<T: Ordered + Plain> { nodes: List<T?> }
  claim @nodes.size % 2 == 0
  claim every node in 1..@nodes.size / 2 { is_settled(@nodes, node) }

spec fn is_settled<T: Ordered + Plain>(nodes: [T?], node: Int) -> Bool {
  require 0 <= 2 * node < nodes.size - 1

  nodes[node] == lesser(nodes[2 * node], nodes[2 * node + 1])
}

pub spec fn RangeMin.slots(self) -> [T?] { @nodes[@nodes.size / 2..] }

pub fn RangeMin.new(size: Size) -> RangeMin<T> {
  claim result.slots().size == size and every slot in result.slots() { slot is none }

  RangeMin { nodes: List<T?>.filled(2 * size, none) }
}

// Puts a value in a slot, unless the slot has a lesser one.
pub fn RangeMin.offer(edit self, slot: Int, value: T) {
  require 0 <= slot < @nodes.size / 2
  spec before = (old self).slots()
  claim @slots() == before.with_item_at(slot, lesser(before[slot], value))

  spec size = @nodes.size / 2
  spec start = @nodes
  var node = @nodes.size / 2 + slot
  while node > 0 {
    invariant node == size + slot or node < size
    invariant every i in size..2 * size {
      @nodes[i] == if i == size + slot and node < size { lesser(start[i], value) } else { start[i] }
    }

    invariant every i in 1..size { i == node or is_settled(@nodes, i) }
    invariant if 0 < node < size {
      lesser(@nodes[node], value) == lesser(@nodes[2 * node], @nodes[2 * node + 1])
    }

    if @nodes[node] is some(held) and held <= value { return }
    @nodes[node] = value
    node /= 2
  }
}

// The least value in the slots from first to last. The range may reach past either end.
pub fn RangeMin.least(self, first: Int, last: Int) -> T? {
  spec from = max(first, 0)
  spec to = min(last + 1, @slots().size)
  claim result is none or any slot in from..to { @slots()[slot] == result }
  claim every slot in from..to { is_at_most(result, @slots()[slot]) }

  size = @nodes.size / 2
  var low = size + first.clamp(0, size), high = size + last.clamp(-1, size - 1) + 1
  var best: T? = none
  while low < high {
    invariant 0 <= low and high <= 2 * size and (low >= high or low >= 1)

    // The nodes that are left hold only values from the range, and stand for all that isn't seen
    // yet.
    invariant every node in low..high {
      any slot in from..to { @slots()[slot] == @nodes[node] }
    }

    invariant every slot in from..to {
      is_at_most(best, @slots()[slot])
        or any node in low..high { is_at_most(@nodes[node], @slots()[slot]) }
    }

    if low % 2 == 1 and is_less(@nodes[low], best) { best = @nodes[low] }
    if high % 2 == 1 and is_less(@nodes[high - 1], best) { best = @nodes[high - 1] }
    prove every node in low..high {
      is_at_most(best, @nodes[node])
        or ((low + 1) / 2 <= node / 2 < high / 2 and is_at_most(@nodes[node / 2], @nodes[node]))
    }

    low = (low + 1) / 2
    high /= 2
  }

  best
}

// Having no value is worse than having any.
pub spec fn is_at_most<T: Ordered + Plain>(a: T?, b: T?) -> Bool {
  if b is some(y) { a is some(x) and x <= y } else { true }
}

pub inline fn is_less<T: Ordered + Plain>(a: T?, b: T?) -> Bool {
  a is some(x) and (b is not some(y) or x < y)
}

pub inline fn lesser<T: Ordered + Plain>(a: T?, b: T?) -> T? {
  if a is some(x) and b is some(y) and y < x { b } else { a else b }
}
