// The terms that the room's claims are written in.

part of waiting_room

// Of what the room was made with, only the capacity may have changed since `was`.
spec fn Room.kept_fixed_settings(self, was: Room) -> Bool {
  @settings == Settings { ..was.settings, capacity: @settings.capacity } and @secret == was.secret
}

// The visitor's deadline is at this time or later.
spec fn Room.has_until(self, visitor: Visitor, time: Moment) -> Bool {
  @deadlines.until.get(visitor) is some(until) and until >= time
}

// The visitor's place, invitation or session is kept until at least this time. A paused room keeps
// it for any length of time.
spec fn Room.is_kept_until(self, visitor: Visitor, time: Moment) -> Bool {
  @has_until(visitor, time) or (@is_paused() and @knows(visitor))
}

// The first visitor has a seat or a place, and the second is in line behind them.
spec fn Room.is_ahead(self, first: Visitor, second: Visitor) -> Bool {
  @line.has(second)
    and (@seats.has(first) or (@line.has(first) and @line.rank(first) < @line.rank(second)))
}

// Since `was`, the visitor has lost nothing, unless their time has run out.
spec fn Room.was_fair_to(self, visitor: Visitor, was: Room) -> Bool {
  not was.is_kept_until(visitor, @now)
    or (@kept_promises_to(visitor, was) and @kept_place_of(visitor, was))
}

spec fn Room.kept_promises_to(self, visitor: Visitor, was: Room) -> Bool {
  was.deadlines.until.get(visitor) is some(until)
    and @has_until(visitor, until)
    and (not was.seats.has(visitor) or @seats.has(visitor))
    and (was.seats.get(visitor) != some(:inside) or @seats.get(visitor) == some(:inside))
}

// The count ahead hasn't risen, except by the shuffle at opening, and nobody has passed.
spec fn Room.kept_place_of(self, visitor: Visitor, was: Room) -> Bool {
  (@opened_since(was) or @line.rank(visitor) <= was.line.rank(visitor)) and every other: Visitor {
    not @is_ahead(other, visitor) or @may_be_ahead(other, visitor, was)
  }
}

// The first visitor has been here since `was`, and was ahead then. If the doors have just opened,
// they have to have won in the lottery instead, whenever they came and however they reloaded.
spec fn Room.may_be_ahead(self, first: Visitor, second: Visitor, was: Room) -> Bool {
  if not was.is_kept_until(first, @now) { return false }
  if @opened_since(was) {
    lottery.beats(first, second, @secret)
  } else {
    was.is_ahead(first, second)
  }
}

spec fn Room.opened_since(self, was: Room) -> Bool { was.now < @settings.opens_at <= @now }

// Nobody waits while a seat is free, unless the room is paused.
spec fn Room.wastes_no_seat(self) -> Bool {
  not @is_open() or @is_paused() or @line.size() == 0 or @seats.size >= @settings.capacity
}

// If more seats than this are in use, each has been held without a break since `was`. So a room
// that was within the limit still is, and one that's over it has seated nobody.
spec fn Room.gave_no_seat_beyond(self, limit: Size, was: Room) -> Bool {
  @seats.size <= limit or every visitor: Visitor {
    not @seats.has(visitor) or (was.seats.has(visitor) and was.is_kept_until(visitor, @now))
  }
}

// Nobody holds a place or a seat after their time has run out.
spec fn Room.has_nobody_overdue(self) -> Bool {
  every visitor: Visitor { not @knows(visitor) or @has_until(visitor, @running_until()) }
}

// The status is true of the visitor, and what it promises is on record.
spec fn Room.backs_up(self, status: Status, visitor: Visitor) -> Bool {
  if @is_paused() and status is not :paused(_, _) | :unknown { return false }
  match status {
    :early(opens_in, poll_after) => not @is_open()
      and opens_in == @settings.opens_at - @now
      and polling.is_about(poll_after, @settings.longest_poll, @settings)
      and @allows_absence(visitor, poll_after)
    :waiting(position, wait, poll_after) => @is_open()
      and position == @line.rank(visitor) + 1
      and wait >= 1s
      and polling.is_about(poll_after, min(wait / 4, @settings.longest_poll), @settings)
      and @allows_absence(visitor, poll_after)
    :invited(until) =>
      @seats.get(visitor) == some(:invited) and @deadlines.until.get(visitor) == until
    :inside(until) =>
      @seats.get(visitor) == some(:inside) and @deadlines.until.get(visitor) == until
    :unknown => not @line.has(visitor) and not @seats.has(visitor)
    :paused(position, poll_after) => @is_paused()
      and (@line.has(visitor) or @seats.has(visitor))
      and (position is not none) == (@is_open() and @line.has(visitor))
      and (if position is some(place) { place == @line.rank(visitor) + 1 })
      and polling.is_about(poll_after, @settings.longest_poll, @settings)
      and @settings.shortest_poll <= poll_after <= @settings.max_absence / 2
  }
}

// The visitor's place is kept for a full absence from now, which is time to miss one poll.
spec fn Room.allows_absence(self, visitor: Visitor, poll_after: Duration) -> Bool {
  @line.has(visitor)
    and @has_until(visitor, @now + @settings.max_absence)
    and @settings.shortest_poll <= poll_after <= @settings.max_absence / 2
}

// The visitor has a seat at this stage, and it's kept until at least this time.
spec fn Room.holds_seat(self, visitor: Visitor, seat: Seat, time: Moment) -> Bool {
  @seats.get(visitor) == some(seat) and @is_kept_until(visitor, time)
}

// The visitor has been told of their seat, and it's kept until at least this time.
spec fn Room.has_told(self, visitor: Visitor, time: Moment) -> Bool {
  @holds_seat(visitor, :invited, time) or @holds_seat(visitor, :inside, time)
}

// A visitor who may think that they're still in line can be away for a full absence from now,
// whichever call they made and whatever its reply was.
spec fn Room.survives_lost_reply(self, visitor: Visitor, was: Room) -> Bool {
  not @knows(visitor)
    or was.has_told(visitor, @now)
    or @is_kept_until(visitor, @now + @settings.max_absence)
}

// The call that gave the visitor this status left them exactly the time that they're due.
spec fn Room.gave_due_time(self, status: Status, visitor: Visitor, was: Room) -> Bool {
  promised = match was.deadlines.until.get(visitor) {
    some(until) if was.has_told(visitor, @now) => until
    else => @now + @settings.invitation_time
  }

  match status {
    :early(_, _) | :waiting(_, _, _) =>
      @deadlines.until.get(visitor) == @now + @settings.max_absence
    :invited(until) => until == promised
    :inside(until) => until == max(promised, @now + @settings.session_idle)
    :unknown => not @knows(visitor)
    :paused(_, _) => @deadlines.until.get(visitor)
      == (was.deadlines.until.get(visitor) else (@running_until() + @settings.max_absence))
  }
}

// If the visitor is here, they have what they had in `was`, except that their turn may have come.
spec fn Room.left_alone(self, visitor: Visitor, was: Room) -> Bool {
  if not @knows(visitor) { return true }
  @deadlines.until.get(visitor) == was.deadlines.until.get(visitor) and @kept_stage_of(visitor, was)
}

spec fn Room.kept_stage_of(self, visitor: Visitor, was: Room) -> Bool {
  turn_came = was.line.has(visitor) and @seats.get(visitor) == some(:reserved)
  turn_came or @seats.get(visitor) == was.seats.get(visitor)
}

// The visitor has the time that they had left when `was` was paused, or a full absence if that's
// more.
spec fn Room.gave_time_back(self, visitor: Visitor, was: Room) -> Bool {
  if not @knows(visitor) { return true }
  was.paused_at is some(paused_at)
    and was.deadlines.until.get(visitor) is some(until)
    and @deadlines.until.get(visitor)
      == max(@now + (until - paused_at), @now + @settings.max_absence)
    and @kept_stage_of(visitor, was)
}

// Since `was`, nobody has been given a seat, been told of one or begun a session.
spec fn Room.seated_nobody(self, was: Room) -> Bool {
  every visitor: Visitor {
    not @seats.has(visitor) or @seats.get(visitor) == was.seats.get(visitor)
  }
}

// The visitor is inside, and not by a session that has lasted since `was`.
spec fn Room.began_session_of(self, visitor: Visitor, was: Room) -> Bool {
  @seats.get(visitor) == some(:inside) and not was.holds_seat(visitor, :inside, @now)
}

// The furthest off that the visitor's deadline may be. A session keeps its invitation's time.
spec fn Room.longest_hold(self, visitor: Visitor) -> Duration {
  match @seats.get(visitor) {
    none | some(:reserved) => @settings.max_absence
    some(:invited) => @settings.invitation_time
    some(:inside) => max(@settings.session_idle, @settings.invitation_time)
  }
}
