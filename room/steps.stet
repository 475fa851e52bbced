// The private steps that the room's calls are made of. The proofs of the rules are built from their
// claims, whose terms are at the end of this file.

part of waiting_room

fn Room.is_open(self) -> Bool {
  // The rules call this too, so a slip here would otherwise change them along with the code.
  claim result == (@settings.opens_at - @now <= 0s)

  @now >= @settings.opens_at
}

fn Room.is_paused(self) -> Bool {
  claim result == (@paused_at != none)

  @paused_at is not none
}

// The time that deadlines are measured from, which stands still in a pause.
fn Room.running_until(self) -> Moment {
  claim if @paused_at is some(paused_at) { result == paused_at } else { result == @now }

  @paused_at else @now
}

// Moves the room's clock, and does whatever has fallen due.
fn Room.catch_up(edit self, now: Moment) {
  claim @now == max(old @now, now)
  claim every visitor: Visitor { @was_fair_to(visitor, old self) }
  claim every visitor: Visitor { @knows(visitor) == (old self).is_kept_until(visitor, @now) }
  claim every visitor: Visitor { @left_alone(visitor, old self) }
  claim @wastes_no_seat() and @has_nobody_overdue()
  claim @gave_no_seat_beyond(@settings.capacity, old self)
  claim not @is_paused() or (@seated_nobody(old self) and identical(@pace, old @pace))

  was_open = @is_open()

  // Threads that read the clock and then wait for a lock report their times out of order.
  @now = max(@now, now)
  if not @is_paused() { @drop_overdue() }
  if @is_open() and not was_open { @shuffle_line() }
  @fill_seats()
}

fn Room.drop_overdue(edit self) {
  proved require not @is_paused()
  claim @now == old @now and @has_nobody_overdue() and @only_dropped_overdue(old self)

  while @deadlines.first_overdue(@now) is some((visitor, deadline)) {
    invariant not @is_paused() and @only_dropped_overdue(old self)
    decreases @deadlines.until.size

    @pace.pass_time(deadline, @occupancy())
    @see_off(visitor, :lapsed)
  }

  @pace.pass_time(@now, @occupancy())
}

fn Room.shuffle_line(edit self) {
  claim identical(self, Room { ..old self, line: @line })
  claim every a: Visitor {
    every b: Visitor {
      not 0 <= @line.rank(a) < @line.rank(b) or lottery.beats(a, b, @secret)
    }
  }

  var early = @line.visitors()
  lottery.shuffle(edit early, @secret)
  @line = Line.of(early)
}

// Invites strictly in order. Someone who is away isn't skipped: their seat waits for them, as their
// place would have.
fn Room.fill_seats(edit self) {
  claim @wastes_no_seat() and @only_seated_the_front(old self)
  claim identical(@pace, old @pace) and (not @is_paused() or identical(self, old self))
  claim old @seats.size <= @seats.size <= @settings.capacity or identical(@seats, old @seats)

  if not @is_open() or @is_paused() { return }
  while @seats.size < @settings.capacity {
    invariant @only_seated_the_front(old self)
    invariant old @seats.size <= @seats.size <= @settings.capacity or identical(@seats, old @seats)
    decreases @line.size()

    proof ranks_differ(@line)
    first = @line.pop_first() else return
    @seats[first] = :reserved
  }
}

fn Room.after_pause(self, deadline: Deadline, paused_at: Moment) -> Deadline {
  time_left = max(deadline.until - paused_at, @settings.max_absence)

  // The arrival moves too, or a pause would make a quick look pass for a long wait.
  waited = max(paused_at - max(deadline.arrived_at, @settings.opens_at), 0s)
  Deadline { visitor: deadline.visitor, until: @now + time_left, arrived_at: @now - waited }
}

// Removes a visitor, and returns what they had, or none if they weren't here.
fn Room.forget(edit self, visitor: Visitor) -> Leaver? {
  claim @only_forgot(visitor, old self) and identical(@pace, old @pace)

  seat = @seats.swap_remove(visitor)
  @line.leave(visitor)
  Leaver { seat, deadline: try @deadlines.remove(visitor) }
}

// Renews a visitor's deadline, unless the room is paused, and returns their status.
fn Room.check_in(edit self, visitor: Visitor) -> Status {
  claim not @is_paused() or identical(self, old self)
  claim @backs_up(result, visitor) and @only_renewed(visitor, old self)
  claim if (old self).has_nobody_overdue() { @gave_due_time(result, visitor, old self) }

  if @is_paused() { return @status_in_pause(visitor) }
  match @seats.get(visitor) {
    none => @check_in_line(visitor)
    some(:reserved) => {
      @seats[visitor] = :invited
      @deadlines.extend(visitor, @now, @settings.invitation_time)
      :invited(@deadlines.until[visitor])
    }
    // This isn't renewed, or a forgotten tab that keeps polling would hold its seat forever.
    some(:invited) => :invited(@deadlines.until[visitor])
    some(:inside) => {
      @deadlines.extend(visitor, @now, @settings.session_idle)
      :inside(@deadlines.until[visitor])
    }
  }
}

fn Room.check_in_line(edit self, visitor: Visitor) -> Status {
  proved require not @is_paused()

  ahead = @line.ahead_of(visitor) else return :unknown
  @deadlines.extend(visitor, @now, @settings.max_absence)
  if not @is_open() {
    return :early(@settings.opens_at - @now, polling.delay_without_estimate(@settings, visitor))
  }

  wait = @wait_at(ahead + 1)
  :waiting(ahead + 1, wait, polling.delay_in_line(@settings, visitor, wait))
}

fn Room.wait_at(self, position: Size) -> Duration { @pace.wait_at(position, @occupancy()) }

fn Room.occupancy(self) -> Occupancy {
  // The estimates go by the number that was set, even while more seats are in use.
  claim result.capacity == @settings.capacity

  Occupancy { capacity: @settings.capacity, seated: @seats.size, in_line: @line.size() }
}

fn Room.status_in_pause(self, visitor: Visitor) -> Status {
  if not @knows(visitor) { return :unknown }
  position: Size? = if @is_open() and @line.ahead_of(visitor) is some(ahead) {
    ahead + 1
  } else {
    none
  }

  :paused(position, polling.delay_without_estimate(@settings, visitor))
}

// Only those whose time ran out are gone, and the rest have what they had.
spec fn Room.only_dropped_overdue(self, was: Room) -> Bool {
  @line.is_rest_of(was.line) and every visitor: Visitor {
    if @knows(visitor) {
      @deadlines.until.get(visitor) == was.deadlines.until.get(visitor)
        and @seats.get(visitor) == was.seats.get(visitor)
    } else {
      not was.is_kept_until(visitor, @now)
    }
  }
}

// The visitor is gone, those behind them have moved up, and nobody else was touched.
spec fn Room.only_forgot(self, visitor: Visitor, was: Room) -> Bool {
  @now == was.now
    and not @knows(visitor)
    and @deadlines.until.size == was.deadlines.until.size - Int(was.knows(visitor))
    and @line.is_without(visitor, was.line)
    and @deadlines.matches_apart_from(visitor, was.deadlines)
    and every other: Visitor {
      other == visitor or @seats.get(other) == was.seats.get(other)
    }
}

// Some number of visitors went from the front of the line to seats, and the rest moved up.
spec fn Room.only_seated_the_front(self, was: Room) -> Bool {
  count = was.line.size() - @line.size()
  count >= 0
    and @now == was.now
    and @settings == was.settings
    and @secret == was.secret
    and @paused_at == was.paused_at
    and identical(@deadlines, was.deadlines)
    and every visitor: Visitor {
      rank = was.line.rank(visitor)
      @line.rank(visitor) == max(rank - count, -1)
        and @seats.get(visitor)
          == if 0 <= rank < count { some(:reserved) } else { was.seats.get(visitor) }
    }
}

// The line is as it was, nobody else was touched, and the visitor has lost nothing.
spec fn Room.only_renewed(self, visitor: Visitor, was: Room) -> Bool {
  @now == was.now
    and identical(@line, was.line)
    and @seats.size == was.seats.size
    and @deadlines.matches_apart_from(visitor, was.deadlines)
    and (every other: Visitor {
      other == visitor or @seats.get(other) == was.seats.get(other)
    })
    and (if was.knows(visitor) { @kept_promises_to(visitor, was) } else { not @knows(visitor) })
}
