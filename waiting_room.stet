// Holds a rush of visitors in a fair line, and invites them in as seats come free. A seat is one
// unit of capacity, held first by an invitation and then by the session that follows.
//
// The server keeps the cookies, the connections and the clock. Each call that changes the room is
// told the time and first does whatever has fallen due, so the room needs no timer.
//
// This file has the room, its rules and the calls that a server makes. Their private steps are in
// room/steps.stet, and the terms that the rules are written in are in room/rules.stet.

pub module

// A panic would close the handle, and lose everyone's place.
must only panic explicitly

part room/leaving, room/rules, room/snapshot, room/steps

import bytes { Bytes }
import ./room/deadlines { Deadline, Deadlines }
import ./room/envelope
import ./room/line { Line, ranks_differ }
import ./room/lottery
import ./room/pace { Learned, Occupancy, Pace }
import ./room/polling
import ./room/settings
import ./room/visitor

pub type BadSave = envelope.BadSave
pub type Secret = lottery.Secret
pub type Settings = settings.Settings
pub type Visitor = visitor.Visitor

// What to tell a visitor.
pub type Status =
  // The doors aren't open yet, so there's no position. Everyone who is here then is shuffled.
  | early(opens_in: Duration, poll_after: Duration)
  // In line. Position 1 is next, so `position - 1` people are ahead.
  | waiting(position: Size, estimated_wait: Duration, poll_after: Duration)
  // A seat is being held. Call `enter` by this time to take it.
  | invited(until: Moment)
  // Has a session, which ends after this time unless there's another call. This is the only status
  // that allows use of the portal.
  | inside(until: Moment)
  // Never arrived, has departed, or ran out of time.
  | unknown
  // Has a place or a seat, which is kept for as long as the room is paused. There's a position for
  // someone who is in line, once the opening time has come.
  | paused(position: Size?, poll_after: Duration)

// How many visitors are at each stage.
pub data Counts { waiting: Size, invited: Size, inside: Size }

// Why a capacity can't be set.
pub type BadCapacity = | zero

pub BadCapacity is Shown {
  fn text(self) -> Text { "capacity must be at least 1" }
}

// A seat is `reserved` from when a visitor's turn comes until their next call tells them so.
type Seat = reserved | invited | inside

// One waiting room, for one opening.
pub type Room {
  // Its capacity is the number of seats that the server last set, however many are in use.
  settings: Settings,
  secret: Secret,
  now: Moment,  // The latest time that any call has given.
  paused_at: Moment? = none,
  resumed_at: Moment? = none,  // When the latest pause ended, which only the estimates go by.
  line: Line = Line.of([]),
  seats: Map<Visitor, Seat> = Map(),
  deadlines: Deadlines = Deadlines(),
  pace: Pace,
}
  // These hold of every call. One that's refused changes nothing, as `set_capacity` claims.
  //
  // The portal is never overfull: nobody is given a seat beyond the capacity. More can only be in
  // use after a cut, which takes nobody's seat. The call that makes a cut first does what had
  // fallen due, by the old number.
  claim every pub method {
    if succeeds {
      @gave_no_seat_beyond(max(old @settings.capacity, @settings.capacity), old self)
    }
  }
  // Nobody is left waiting while a seat is free, and nobody stays after their time has run out.
  claim every pub method {
    if succeeds { @wastes_no_seat() and @has_nobody_overdue() }
  }
  // Of the settings, only the capacity ever changes.
  claim every method { @kept_fixed_settings(old self) }

  // Each of these names the only calls that may do something, and holds of all the others.
  //
  // Only `set_capacity` changes the capacity.
  claim every method except [set_capacity] { @settings.capacity == old @settings.capacity }
  // Only `arrive` gives a place.
  claim every pub method except [arrive] {
    every visitor: Visitor {
      if succeeds and @knows(visitor) { (old self).is_kept_until(visitor, @now) }
    }
  }
  // Only `enter` begins a session.
  claim every pub method except [enter] {
    every visitor: Visitor {
      if succeeds { not @began_session_of(visitor, old self) }
    }
  }
  // Only `depart` costs anyone their place, moves them back or lets another pass them. It claims
  // that it does so to nobody but its own visitor.
  claim every pub method except [depart] {
    every visitor: Visitor {
      if succeeds { @was_fair_to(visitor, old self) }
    }
  }
  // Only a visitor's own call, or the end of a pause, gives them more time or starts their
  // invitation's clock. The first three claim that they leave everyone else alone, and `resume`
  // that it leaves everyone alone if the room wasn't paused.
  claim every pub method except [arrive, poll, enter, resume] {
    every visitor: Visitor { @left_alone(visitor, old self) }
  }
  // Only `pause` and `resume` start or end a pause.
  claim every method except [pause, resume] { @paused_at == old @paused_at }
  // In a pause, nobody is seated and nothing is learned until `resume`.
  claim every pub method except [resume] {
    if (old self).is_paused() { @seated_nobody(old self) and identical(@pace, old @pace) }
  }

  // These hold of every room, even one that has just been restored.
  //
  // Nobody gets in before opening.
  claim @is_open() or @seats.is_empty()
  // Everyone who is here has a deadline, and either a place in line or a seat.
  claim every visitor: Visitor {
    Int(@line.has(visitor)) + Int(@seats.has(visitor)) == Int(@deadlines.until.has(visitor))
  }
  // Nobody can build up time: what's left is never more than the settings allow at that stage.
  claim every visitor, until in @deadlines.until {
    until <= @running_until() + @longest_hold(visitor)
  }
  // Nobody is overdue in a pause.
  claim if @paused_at is some(paused_at) { paused_at <= @now and @has_nobody_overdue() }

// Makes an empty room. The secret decides the shuffle, so it should be sixteen fresh random bytes.
export fn Room.new(settings: Settings, secret: Secret, now: Moment) -> Room {
  claim terminates
  claim result.settings == settings and result.secret == secret and result.now == now
  claim result.line.size() == 0 and result.seats.is_empty() and result.paused_at is none

  Room { settings, secret, now, pace: Pace(settings, now) }
}

// Gives a new visitor a place. For one who is already here, it's the same as `poll`. Whoever knows
// a visitor's id can use their place, so make it up at random.
export fn Room.arrive(edit self, visitor: Visitor, now: Moment) -> Status {
  claim terminates
  claim @now == max(old @now, now)
  claim @backs_up(result, visitor) and result is not :unknown
  claim @gave_due_time(result, visitor, old self)
  claim @survives_lost_reply(visitor, old self)
  claim every other: Visitor { other == visitor or @left_alone(other, old self) }

  @catch_up(now)
  if not @knows(visitor) {
    arrived_at = @running_until()
    @line.join(visitor)
    @deadlines.extend(visitor, arrived_at, @settings.max_absence)
    @fill_seats()
  }

  @check_in(visitor)
}

// Says where a visitor stands, and notes that they're still present.
export fn Room.poll(edit self, visitor: Visitor, now: Moment) -> Status {
  claim terminates
  claim @now == max(old @now, now)
  claim @backs_up(result, visitor)
  claim @gave_due_time(result, visitor, old self)
  claim @survives_lost_reply(visitor, old self)
  claim every other: Visitor { other == visitor or @left_alone(other, old self) }

  @catch_up(now)
  @check_in(visitor)
}

// Turns an invitation into a session. For anyone else, or in a pause, it's the same as `poll`. Call
// it for every request to the portal, since that keeps a session alive, and finds out if it has
// ended.
export fn Room.enter(edit self, visitor: Visitor, now: Moment) -> Status {
  claim terminates
  claim @now == max(old @now, now)
  claim @backs_up(result, visitor) and result is not :invited(_)
  claim @gave_due_time(result, visitor, old self)
  claim @survives_lost_reply(visitor, old self)
  claim every other: Visitor { other == visitor or @left_alone(other, old self) }

  @catch_up(now)

  // This starts an invitation that they haven't heard of yet, so they get its time as in a poll.
  status = @check_in(visitor)
  if status is not :invited(_) { return status }
  @seats[visitor] = :inside
  @check_in(visitor)
}

// Gives up a visitor's place, invitation or session, if they have one. Call it when they sign out
// or ask to leave, and not when a page or a connection closes, as it does in a reload.
export fn Room.depart(edit self, visitor: Visitor, now: Moment) {
  claim terminates
  claim @now == max(old @now, now)
  claim @backs_up(:unknown, visitor)
  claim every other: Visitor { other == visitor or @was_fair_to(other, old self) }

  @catch_up(now)
  @see_off(visitor, :departed)
  @fill_seats()
}

// Counts the visitors, for monitoring. It takes time in proportion to the seats in use.
export fn Room.counts(edit self, now: Moment) -> Counts {
  claim terminates
  claim @now == max(old @now, now)
  claim result.invited + result.inside == @seats.size and result.waiting == @line.size()
  claim result.inside == @seats.values().count_of(:inside)

  @catch_up(now)
  Counts {
    waiting: @line.size(),
    invited: @seats.count((_, seat) => seat is not :inside),
    inside: @seats.count((_, seat) => seat is :inside),
  }
}

// Does whatever has fallen due, and then stops everyone's time until `resume`. Visitors can still
// arrive and depart, and the opening time doesn't move. A second pause does nothing extra.
export fn Room.pause(edit self, now: Moment) {
  claim terminates
  claim @now == max(old @now, now)
  claim @paused_at == (old @paused_at else @now)

  // A seat that had come free goes to the next in line first.
  claim (old self).is_paused()
    or not @is_open()
    or @line.size() == 0
    or @seats.size >= @settings.capacity

  @catch_up(now)
  @paused_at = @running_until()
}

// Gives everyone the time that they had left when the pause began, or `max_absence` if that's more,
// and fills the free seats. It takes time in proportion to the visitors, if the room was paused.
export fn Room.resume(edit self, now: Moment) {
  claim terminates
  claim @now == max(old @now, now) and @paused_at is none
  claim every visitor: Visitor {
    if (old self).is_paused() {
      @gave_time_back(visitor, old self)
    } else {
      @left_alone(visitor, old self)
    }
  }

  // However long the pause was, everyone is still here, and has time to come back.
  claim every visitor: Visitor {
    if (old self).is_paused() and (old self).knows(visitor) {
      @has_until(visitor, @now + @settings.max_absence)
    }
  }

  claim every position: Size {
    if (old self).is_paused() { @wait_at(position) == (old self).wait_at(position) }
  }

  @catch_up(now)
  paused_at = @paused_at else return
  @deadlines = Deadlines.of(@deadlines.list().map(deadline => @after_pause(deadline, paused_at)))
  @paused_at = none
  @resumed_at = @now
  @pace.skip_to(@now)
  @fill_seats()
}

// Does whatever has fallen due, and from then on gives out seats and estimates by the new number.
// Nobody loses a seat, so if more than that are in use, none is given until enough have come free.
export fn Room.set_capacity(edit self, capacity: Size, now: Moment) fails BadCapacity {
  claim terminates
  claim fails == (capacity == 0)
  claim if fails { identical(self, old self) }
  claim if succeeds {
    @now == max(old @now, now) and @settings.capacity == capacity
  }

  if capacity == 0 { fail :zero }
  @catch_up(now)
  @settings.capacity = capacity
  @fill_seats()
}

// Returns the bytes that `restore` needs. They hold the secret and every id, so keep them private.
// It takes time in proportion to the visitors.
export fn Room.save(self, now: Moment) -> List<u8> {
  claim terminates

  envelope.seal(bytes.encode(@snapshot(saved_at: now)))
}

// Returns the room that was saved, as it would have been if it had been paused then.
export fn Room.restore(save: [u8]) -> Room fails BadSave {
  claim terminates
  claim if succeeds { result.is_paused() }

  snapshot = bytes.try_decode<Snapshot>(envelope.open(save)) else fail BadSave.damaged
  var room = snapshot.to_room() else fail BadSave.damaged
  room.pause(snapshot.saved_at)
  room
}

// Says whether the visitor had a place or a seat after the last call, which may since have lapsed.
// Any call that's told the time can shift the estimates a little, and this changes nothing, so use
// it to turn away a made-up id.
export fn Room.knows(self, visitor: Visitor) -> Bool {
  claim terminates
  claim result == (@line.has(visitor) or @seats.has(visitor))

  @deadlines.until.has(visitor)
}

// Returns the room's settings. While a cut leaves more seats in use than the number that was last
// set, the capacity that it reports is the number in use after the last call.
export fn Room.settings(self) -> Settings {
  claim terminates
  claim result.capacity == max(@settings.capacity, @seats.size)
  claim Settings { ..result, capacity: @settings.capacity } == @settings

  Settings { ..@settings, capacity: max(@settings.capacity, @seats.size) }
}
