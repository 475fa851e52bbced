// The time until which each visitor's place, invitation or session is kept.

import sorted
import ./visitor { Visitor }

pub type Deadlines {
  pub readonly until: Map<Visitor, Moment> = Map(),
  // Each value is how much later that deadline is than the first one that its visitor had.
  by_time: sorted.SortedMap<(Moment, Visitor), Duration> = sorted.SortedMap.new(),
}
  claim @by_time.is_valid()
  claim every visitor, time in @until { @by_time.has((time, visitor)) }
  claim every entry in @by_time.entries() { @until.get(entry.key.1) == entry.key.0 }

pub fn Deadlines.new() -> Deadlines { Deadlines {} }

// Keeps a visitor until at least this time. A deadline is a promise, so it never moves earlier.
pub fn Deadlines.extend(edit self, visitor: Visitor, time: Moment) {
  claim @until.get(visitor) == max(time, (old @until).get(visitor) else time)
  claim @matches_apart_from(visitor, old self)

  if @until.get(visitor) is some(promised) and promised >= time { return }
  var extended_by = 0s
  if @until.put(visitor, time) is some(earlier)
      and @by_time.remove((earlier, visitor)) is some(so_far) {
    extended_by = so_far + (time - earlier)
  }

  _ = @by_time.put((time, visitor), extended_by)
}

// Returns how far the deadline had been extended in all, or none if the visitor had no deadline.
pub fn Deadlines.remove(edit self, visitor: Visitor) -> Duration? {
  claim not @until.has(visitor)
  claim @matches_apart_from(visitor, old self)

  time = try @until.swap_remove(visitor)
  @by_time.remove((time, visitor))
}

// Returns the visitor with the earliest deadline, and that deadline, if it's before `now`.
pub fn Deadlines.first_overdue(self, now: Moment) -> (Visitor, Moment)? {
  claim if result is some((visitor, time)) { @until.get(visitor) == time and time < now }
  claim if result is none {
    every _, time in @until { time >= now }
  }

  (time, visitor) = (try @by_time.first()).key
  if time < now { (visitor, time) } else { none }
}

pub spec fn Deadlines.matches_apart_from(self, visitor: Visitor, was: Deadlines) -> Bool {
  every other: Visitor {
    other == visitor or @until.get(other) == was.until.get(other)
  }
}
