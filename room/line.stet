// A line that visitors join at the back and may leave from anywhere. Every operation takes
// logarithmic time (amortized), and memory follows the number who are in line now.

import ./tally { Tally, counts_grow, filled_before, vacating_lowers_counts }
import ./visitor { Visitor }

// A visitor who leaves is only marked vacant in the tally, so that nobody else has to move.
pub type Line {
  slots: List<Visitor> = [],
  slot_of: Map<Visitor, Size> = Map(),
  tally: Tally = Tally(),
  front: Size = 0,  // Every slot before this one is vacant.
}
  claim @tally.filled.size == @slots.size
  claim every visitor, slot in @slot_of {
    slot < @slots.size and @slots[slot] == visitor and @tally.filled[slot]
  }
  claim every slot, visitor in @slots { not @tally.filled[slot] or @slot_of.get(visitor) == slot }
  claim @slot_of.size == filled_before(@tally.filled, @slots.size)
  claim @front <= @slots.size and filled_before(@tally.filled, @front) == 0

// How many are ahead of a visitor, or -1 if they aren't in line.
pub spec fn Line.rank(self, visitor: Visitor) -> Int {
  opaque

  claim -1 <= result < @size()
  claim (result >= 0) == @has(visitor)

  slot = @slot_of.get(visitor) else return -1
  filled_before(@tally.filled, slot)
}

// The line has just these visitors, in this order.
pub spec fn Line.is_in_order(self, visitors: [Visitor]) -> Bool {
  visitors.size == @size()
    and (every index, visitor in visitors { @rank(visitor) == index })
    and (every visitor: Visitor { not @has(visitor) or visitors[@rank(visitor)] == visitor })
}

// This is what `was` becomes if the visitor leaves: those behind move up by one.
pub spec fn Line.is_without(self, visitor: Visitor, was: Line) -> Bool {
  not @has(visitor) and every other: Visitor {
    other == visitor
      or @rank(other) == was.rank(other) - Int(0 <= was.rank(visitor) < was.rank(other))
  }
}

// This is `was` with some visitors gone, and the rest in the same order.
pub spec fn Line.is_rest_of(self, was: Line) -> Bool {
  (every visitor: Visitor { @rank(visitor) <= was.rank(visitor) }) and every a: Visitor {
    every b: Visitor { not 0 <= @rank(a) < @rank(b) or was.rank(a) < was.rank(b) }
  }
}

// Every rank is also below the size, so a rank is exactly the number of visitors with a lower one.
pub proof fn ranks_differ(line: Line) {
  claim every a: Visitor {
    every b: Visitor {
      if line.has(a) and line.rank(a) == line.rank(b) { a == b }
    }
  }
}

pub fn Line.of(visitors: [Visitor]) -> Line {
  proved require every j in 0..visitors.size {
    every i in 0..j { visitors[i] != visitors[j] }
  }

  claim result.is_in_order(visitors)

  var line = Line {}
  for index, visitor in visitors {
    invariant line.is_in_order(visitors[..index])

    line.join(visitor)
  }

  line
}

// Returns none if a visitor is listed twice.
pub fn Line.of_distinct(visitors: [Visitor]) -> Line? {
  claim if result is some(line) { line.is_in_order(visitors) }

  var line = Line {}
  for visitor in visitors {
    if line.has(visitor) { return none }
    line.join(visitor)
  }

  line
}

pub fn Line.size(self) -> Size { @slot_of.size }

pub fn Line.has(self, visitor: Visitor) -> Bool { @slot_of.has(visitor) }

// Returns how many are ahead of a visitor, or none if they aren't in line.
pub fn Line.ahead_of(self, visitor: Visitor) -> Size? {
  claim (result else -1) == @rank(visitor)

  @tally.count_before(try @slot_of.get(visitor))
}

// Returns everyone in line, from the front.
pub fn Line.visitors(self) -> List<Visitor> {
  claim @is_in_order(result)

  var visitors = List<Visitor>()
  for slot, visitor in @slots {
    invariant visitors.size == filled_before(@tally.filled, slot)
    invariant every earlier in 0..slot {
      not @tally.filled[earlier]
        or visitors.get(filled_before(@tally.filled, earlier)) == @slots[earlier]
    }

    if @tally.filled[slot] { visitors.push(visitor) }
  }

  visitors
}

pub fn Line.join(edit self, visitor: Visitor) {
  proved require not @has(visitor)
  claim @rank(visitor) == old @size() and @size() == old @size() + 1
  claim every other: Visitor { other == visitor or @rank(other) == (old self).rank(other) }

  @slot_of[visitor] = @slots.size
  @slots.push(visitor)
  @tally.push()
}

// Does nothing if the visitor isn't in line.
pub fn Line.leave(edit self, visitor: Visitor) {
  claim @is_without(visitor, old self)
  claim @size() == old @size() - Int((old self).has(visitor))

  proof counts_grow(@tally.filled)
  slot = @slot_of.swap_remove(visitor) else return
  proof vacating_lowers_counts(@tally.filled, slot)
  @tally.vacate(slot)
  prove @is_without(visitor, old self)

  // Waiting until most slots are vacant spreads the cost of closing up over those who left.
  if @slots.size > 4 * @size() { @close_up() }
}

fn Line.close_up(edit self) {
  claim @size() == old @size()
  claim every visitor: Visitor { @rank(visitor) == (old self).rank(visitor) }

  self = Line.of(@visitors())
}

// Removes and returns whoever is at the front.
pub fn Line.pop_first(edit self) -> Visitor? {
  claim if result is some(first) { (old self).rank(first) == 0 and @is_without(first, old self) }
  claim @size() == max(old @size() - 1, 0)
  claim if result is none {
    @size() == 0 and every visitor: Visitor { not (old self).has(visitor) }
  }

  while @front < @slots.size and not @tally.filled[@front] {
    invariant @front <= @slots.size and filled_before(@tally.filled, @front) == 0

    @front += 1
  }

  first = try @slots.get(@front)
  @leave(first)
  first
}
