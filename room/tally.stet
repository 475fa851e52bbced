// A row of slots, each filled or vacant, that counts the filled ones before any slot in logarithmic
// time. It's a Fenwick tree.

pub type Tally { pub readonly filled: List<Bool> = [], counts: List<Size> = [] }
  claim @counts.size == @filled.size
  claim every node in 0..@counts.size { @counts[node] == filled_in_span(@filled, node) }

pub fn Tally.new() -> Tally {
  claim result.filled.is_empty()

  Tally {}
}

// Each node of the tree counts a span of slots, which starts here and ends with the node's own.
fn span_start(node: Size) -> Size {
  claim result <= node

  node & (node + 1)
}

// Returns the next node whose span includes this one's.
fn parent(node: Size) -> Int { node | (node + 1) }

proof fn parent_is_next(node: Size) {
  claim node < parent(node)
  claim parent(node) > 1 << 56 or span_start(parent(node)) <= span_start(node)
  claim every other: Size {
    if node < other < parent(node) { node < span_start(other) }
  }
}

pub spec fn filled_before(filled: [Bool], end: Int) -> Int {
  if 0 <= end <= filled.size { filled[..end].count(is_filled => is_filled) } else { 0 }
}

spec fn filled_in_span(filled: [Bool], node: Size) -> Int {
  filled_before(filled, node + 1) - filled_before(filled, span_start(node))
}

pub fn Tally.count_before(self, end: Size) -> Size {
  require end <= @filled.size
  claim result == filled_before(@filled, end)

  var count: Size = 0, rest = end
  while rest > 0 {
    count += @counts[rest - 1]
    rest = span_start(rest - 1)
  }

  count
}

// Adds a filled slot at the end.
pub fn Tally.push(edit self) {
  claim @filled == old @filled + [true]

  node = @filled.size
  @counts.push(@count_before(node) - @count_before(span_start(node)) + 1)
  @filled.push(true)
}

pub fn Tally.vacate(edit self, slot: Size) {
  require slot < @filled.size and @filled[slot]
  claim @filled == (old @filled).with_item_at(slot, false)

  @filled[slot] = false
  var node: Int = slot
  while node < @counts.size {
    // Of the nodes whose spans include the slot, `node` is the first that still counts it.
    invariant slot <= node and (node >= @counts.size or span_start(node) <= slot)
    invariant every other in 0..@counts.size {
      @counts[other]
        == filled_in_span(@filled, other) + Int(node <= other and span_start(other) <= slot)
    }

    proof parent_is_next(node)
    @counts[node] -= 1
    node = parent(node)
  }
}

pub proof fn vacating_lowers_counts(filled: [Bool], slot: Int) {
  require 0 <= slot < filled.size and filled[slot]
  claim every end in 0..=filled.size {
    filled_before(filled.with_item_at(slot, false), end)
      == filled_before(filled, end) - Int(slot < end)
  }
}

pub proof fn counts_grow(filled: [Bool]) {
  claim every end in 0..=filled.size {
    every slot in 0..end {
      filled_before(filled, slot) + Int(filled[slot]) <= filled_before(filled, end)
    }
  }
}
