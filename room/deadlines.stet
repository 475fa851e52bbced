// The time until which each visitor's place, invitation or session is kept.

import sorted
import ./visitor { Visitor }

// A pause moves both of these times later.
pub data Deadline { visitor: Visitor, until: Moment, arrived_at: Moment }

pub type Deadlines {
  pub readonly until: Map<Visitor, Moment> = Map(),
  // Each value is when that visitor arrived, which costs less here than in a map of its own.
  by_time: sorted.SortedMap<(Moment, Visitor), Moment> = sorted.SortedMap.new(),
}
  claim @by_time.is_valid()
  claim every visitor, time in @until { @by_time.has((time, visitor)) }
  claim every entry in @by_time.entries() { @until.get(entry.key.1) == entry.key.0 }

pub fn Deadlines.new() -> Deadlines { Deadlines {} }

// If a visitor is listed twice, the first counts.
pub fn Deadlines.of(list: [Deadline]) -> Deadlines {
  claim every deadline in list { result.until.has(deadline.visitor) }
  claim every visitor, until in result.until {
    any deadline in list { deadline.visitor == visitor and deadline.until == until }
  }

  var deadlines = Deadlines()
  for deadline in list {
    Deadline { visitor, until, arrived_at } = deadline
    if deadlines.until.has(visitor) { continue }
    deadlines.until[visitor] = until
    _ = deadlines.by_time.put((until, visitor), arrived_at)
  }

  deadlines
}

// Returns every deadline, earliest first.
pub fn Deadlines.list(self) -> List<Deadline> {
  claim every deadline in result { @until.get(deadline.visitor) == deadline.until }
  claim every visitor, _ in @until {
    any deadline in result { deadline.visitor == visitor }
  }

  @by_time.iter().map(((until, visitor), arrived_at) => Deadline { visitor, until, arrived_at })
}

// Keeps a visitor for at least this long. A deadline is a promise, so it never moves earlier.
pub fn Deadlines.extend(edit self, visitor: Visitor, now: Moment, length: Duration) {
  claim @until.get(visitor) == max(now + length, (old @until).get(visitor) else (now + length))
  claim @matches_apart_from(visitor, old self)

  time = now + length
  if @until.get(visitor) is some(promised) and promised >= time { return }
  arrived_at = match @until.put(visitor, time) {
    some(earlier) => @by_time.remove((earlier, visitor))
    none => none
  }

  _ = @by_time.put((time, visitor), arrived_at else now)
}

// Returns the deadline that the visitor had, if any.
pub fn Deadlines.remove(edit self, visitor: Visitor) -> Deadline? {
  claim not @until.has(visitor)
  claim @matches_apart_from(visitor, old self)

  until = try @until.swap_remove(visitor)
  Deadline { visitor, until, arrived_at: try @by_time.remove((until, visitor)) }
}

// Returns the visitor with the earliest deadline, and that deadline, if it's before `now`.
pub fn Deadlines.first_overdue(self, now: Moment) -> (Visitor, Moment)? {
  claim if result is some((visitor, time)) { @until.get(visitor) == time and time < now }
  claim if result is none {
    every _, time in @until { time >= now }
  }

  (time, visitor) = (try @by_time.first()).key
  if time < now { (visitor, time) } else { none }
}

pub spec fn Deadlines.matches_apart_from(self, visitor: Visitor, was: Deadlines) -> Bool {
  every other: Visitor {
    other == visitor or @until.get(other) == was.until.get(other)
  }
}
