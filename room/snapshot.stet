// What a save holds, and how a room is rebuilt from it.

part of waiting_room

// A room as its last call left it, without its indexes. What had fallen due by `saved_at` is left
// for `restore` to do, so that saving needs no copy of the room to do it on.
data Snapshot is Bytes {
  saved_at: Moment,
  settings: Settings,
  secret: Secret,
  now: Moment,
  paused_at: Moment?,
  resumed_at: Moment?,
  line: List<Visitor>,
  seats: Map<Visitor, Seat>,
  deadlines: List<Deadline>,
  learned: Learned,
}

fn Room.snapshot(self, saved_at: Moment) -> Snapshot {
  Snapshot {
    saved_at,
    settings: @settings,
    secret: @secret,
    now: @now,
    paused_at: @paused_at,
    resumed_at: @resumed_at,
    line: @line.visitors(),
    seats: @seats,
    deadlines: @deadlines.list(),
    learned: @pace.learned(),
  }
}

// Returns none if the room would break a rule, since a right checksum doesn't show that a room
// wrote these.
fn Snapshot.to_room(self) -> Room? {
  if @paused_at is some(paused_at) and paused_at > @now { return none }
  if @seats.size > @settings.capacity { return none }
  if @now < @settings.opens_at and not @seats.is_empty() { return none }

  var line = Line.of([])
  for visitor in @line {
    if line.has(visitor) or @seats.has(visitor) { return none }
    line.join(visitor)
  }

  deadlines = Deadlines.of(@deadlines)
  if deadlines.until.size != @deadlines.size { return none }
  if not @line.all(visitor => deadlines.until.has(visitor)) { return none }
  if not @seats.all((visitor, _) => deadlines.until.has(visitor)) { return none }
  for visitor, until in deadlines.until {
    seat = @seats.get(visitor)
    if (seat is none and not line.has(visitor)) or not @allows(until, seat) { return none }
  }

  Room {
    settings: @settings,
    secret: @secret,
    now: @now,
    paused_at: @paused_at,
    resumed_at: @resumed_at,
    line,
    seats: @seats,
    deadlines,
    pace: try Pace.from_learned(@learned, @settings, @now),
  }
}

// Says whether a visitor at this stage can have this deadline.
fn Snapshot.allows(self, until: Moment, seat: Seat?) -> Bool {
  longest = match seat {
    none | some(:reserved) => @settings.max_absence
    some(:invited) => @settings.invitation_time
    some(:inside) => max(@settings.session_idle, @settings.invitation_time)
  }

  start = @paused_at else @now
  start <= until <= start + longest
}
