// A line that visitors join at the back and may leave from anywhere. Every operation takes
// logarithmic time (amortized), and memory follows the number who are in line now.

import ./tally { Tally }
import ./visitor { Visitor }

// A visitor who leaves is only marked vacant in the tally, so that nobody else has to move.
pub type Line {
  slots: List<Visitor> = [],
  slot_of: Map<Visitor, Size> = Map(),
  tally: Tally = Tally(),
  front: Size = 0,  // Every slot before this one is vacant.
}

pub fn Line.of(visitors: [Visitor]) -> Line {
  var line = Line {}
  for visitor in visitors { line.join(visitor) }
  line
}

pub fn Line.size(self) -> Size { @slot_of.size }

pub fn Line.has(self, visitor: Visitor) -> Bool { @slot_of.has(visitor) }

// Returns how many are ahead of a visitor, or none if they aren't in line.
pub fn Line.ahead_of(self, visitor: Visitor) -> Size? {
  @tally.count_before(try @slot_of.get(visitor))
}

// Returns everyone in line, from the front.
pub fn Line.visitors(self) -> List<Visitor> {
  var visitors = List<Visitor>()
  for slot, visitor in @slots {
    if @tally.filled[slot] { visitors.push(visitor) }
  }

  visitors
}

pub fn Line.join(edit self, visitor: Visitor) {
  require not @has(visitor)

  @slot_of[visitor] = @slots.size
  @slots.push(visitor)
  @tally.push()
}

// Does nothing if the visitor isn't in line.
pub fn Line.leave(edit self, visitor: Visitor) {
  slot = @slot_of.swap_remove(visitor) else return
  @tally.vacate(slot)

  // Waiting until most slots are vacant spreads the cost of closing up over those who left.
  if @slots.size > 4 * @size() { self = Line.of(@visitors()) }
}

// Removes and returns whoever is at the front.
pub fn Line.pop_first(edit self) -> Visitor? {
  while @front < @slots.size and not @tally.filled[@front] { @front += 1 }
  first = try @slots.get(@front)
  @leave(first)
  first
}
