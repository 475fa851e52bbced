// What a save holds, and how a room is rebuilt from it.

part of waiting_room

// A room as its last call left it, without its indexes. What had fallen due by `saved_at` is left
// for `restore` to do, so that saving needs no copy of the room to do it on.
data Snapshot is Bytes {
  saved_at: Moment,
  // As `Room.settings` reports them, so during a cut their capacity is the number of seats in use.
  settings: Settings,
  secret: Secret,
  now: Moment,
  paused_at: Moment?,
  resumed_at: Moment?,
  line: List<Visitor>,
  seats: Map<Visitor, Seat>,
  deadlines: List<Deadline>,
  learned: Learned,
  // During a cut, this is the number that the server last set.
  lowering_to: Size? = none,
}

// A room that's rebuilt from a snapshot has everyone where they were, and all that was learned.
pub proof fn rebuilding_loses_nothing(room: Room, saved_at: Moment) {
  claim if room.snapshot(saved_at).to_room() is some(rebuilt) {
    rebuilt.settings == room.settings
      and rebuilt.secret == room.secret
      and rebuilt.now == room.now
      and rebuilt.paused_at == room.paused_at
      and identical(rebuilt.pace.learned(), room.pace.learned())
      and every visitor: Visitor {
        rebuilt.line.rank(visitor) == room.line.rank(visitor)
          and rebuilt.seats.get(visitor) == room.seats.get(visitor)
          and rebuilt.deadlines.until.get(visitor) == room.deadlines.until.get(visitor)
      }
  }
}

fn Room.snapshot(self, saved_at: Moment) -> Snapshot {
  Snapshot {
    saved_at,
    settings: @settings(),
    secret: @secret,
    now: @now,
    paused_at: @paused_at,
    resumed_at: @resumed_at,
    line: @line.visitors(),
    seats: @seats,
    deadlines: @deadlines.list(),
    learned: @pace.learned(),
    lowering_to: if @seats.size > @settings.capacity { @settings.capacity } else { none },
  }
}

// Returns none if the room would break a rule, since a right checksum doesn't show that a room
// wrote these.
fn Snapshot.to_room(self) -> Room? {
  // So no more seats are in use than the save's capacity.
  claim if result is some(room) { room.settings() == @settings }

  if @paused_at is some(paused_at) and paused_at > @now { return none }
  if @seats.size > @settings.capacity { return none }
  if @now < @settings.opens_at and not @seats.is_empty() { return none }
  if @lowering_to is some(target) {
    if not 1 <= target < @seats.size or @seats.size != @settings.capacity { return none }
  }

  line = try Line.of_distinct(@line)
  deadlines = Deadlines.of(@deadlines)
  if deadlines.until.size != @deadlines.size or not @accounts_for(line, deadlines) { return none }

  pace = try Pace.from_learned(@learned, @settings, @now)
  Room {
    settings: Settings { ..@settings, capacity: @lowering_to else @settings.capacity },
    secret: @secret,
    now: @now,
    paused_at: @paused_at,
    resumed_at: @resumed_at,
    line,
    seats: @seats,
    deadlines,
    pace,
  }
}

// Says whether everyone has a deadline that the settings allow, and either a place or a seat.
fn Snapshot.accounts_for(self, line: Line, deadlines: Deadlines) -> Bool {
  proved require line.is_in_order(@line)
  claim if result {
    every visitor: Visitor {
      Int(line.has(visitor)) + Int(@seats.has(visitor)) == Int(deadlines.until.has(visitor))
    }
  }

  claim if result {
    every visitor, until in deadlines.until { @allows(until, @seats.get(visitor)) }
  }

  @line.all(visitor => deadlines.until.has(visitor))
    and @seats.all((visitor, _) => deadlines.until.has(visitor))
    and deadlines.until.all((visitor, until) => {
      seat = @seats.get(visitor)
      line.has(visitor) == (seat is none) and @allows(until, seat)
    })
}

// Says whether a visitor at this stage can have this deadline.
fn Snapshot.allows(self, until: Moment, seat: Seat?) -> Bool {
  longest = match seat {
    none | some(:reserved) => @settings.max_absence
    some(:invited) => @settings.invitation_time
    some(:inside) => max(@settings.session_idle, @settings.invitation_time)
  }

  start = @paused_at else @now
  start <= until <= start + longest
}
