// The time until which each visitor's place, invitation or session is kept.

import sorted
import ./visitor { Visitor }

pub type Deadlines {
  pub readonly until: Map<Visitor, Moment> = Map(),
  by_time: sorted.SortedMap<(Moment, Visitor), ()> = sorted.SortedMap.new(),
}
  claim @by_time.is_valid()
  claim every visitor, time in @until { @by_time.has((time, visitor)) }
  claim every entry in @by_time.entries() { @until.get(entry.key.1) == entry.key.0 }

pub fn Deadlines.new() -> Deadlines { Deadlines {} }

// Keeps a visitor until at least this time. A deadline is a promise, so it never moves earlier.
pub fn Deadlines.extend(edit self, visitor: Visitor, time: Moment) {
  claim @until.get(visitor) == max(time, (old @until).get(visitor) else time)
  claim @matches_apart_from(visitor, old self)

  if @until.get(visitor) is some(promised) and promised >= time { return }
  if @until.put(visitor, time) is some(earlier) { _ = @by_time.remove((earlier, visitor)) }
  _ = @by_time.put((time, visitor), ())
}

pub fn Deadlines.remove(edit self, visitor: Visitor) {
  claim not @until.has(visitor)
  claim @matches_apart_from(visitor, old self)

  if @until.swap_remove(visitor) is some(time) { _ = @by_time.remove((time, visitor)) }
}

// Returns the visitor with the earliest deadline, and that deadline, if it's before `now`.
pub fn Deadlines.first_overdue(self, now: Moment) -> (Visitor, Moment)? {
  claim if result is some((visitor, time)) { @until.get(visitor) == time and time < now }
  claim if result is none {
    every _, time in @until { time >= now }
  }

  (time, visitor) = (try @by_time.first()).key
  if time < now { (visitor, time) } else { none }
}

pub spec fn Deadlines.matches_apart_from(self, visitor: Visitor, was: Deadlines) -> Bool {
  every other: Visitor {
    other == visitor or @until.get(other) == was.until.get(other)
  }
}
