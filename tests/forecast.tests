// Plays out whole sign-ups, and compares the estimates that visitors were given with their waits.

import random
import waiting_room { Room, Settings, Visitor }

// How 3,000 visitors behave. Half come in the 10 minutes before opening, and half in the 30 after.
data Crowd {
  // Sessions last 2 to 14 minutes, and with the seats that go unused, a seat is held for about 8.
  typical_session: Duration = 8m,
  // Each visitor gives up after some time between none and this.
  most_patience: Duration = 5h,
  // The share who take a look and leave, of those who come before opening and after it.
  early_lookers: F64 = 0.0,
  late_lookers: F64 = 0.0,
  look: Duration = 0s,
  // Whether the early ones stay until opening, and then take their look.
  waits_to_look: Bool = false,
  // Whether those who leave the line say so, or just stop polling.
  says_goodbye: Bool = false,
}

// The server changes the room's 200 seats to this many, this long after opening.
data Change { capacity: Size, after: Duration }

type Action = arrive | poll | depart
type Event { time: Moment, id: Size, action: Action }
type Person { gives_up_at: Moment, first_estimate: (Moment, Duration)? = none }

// When an estimate was given, and the real wait from then divided by it.
type Outcome { given_at: Moment, ratio: F64 }

type SignUp {
  crowd: Crowd,
  room: Room,
  rng: random.Rng,
  people: List<Person> = [],
  agenda: Heap<Event> = Heap(),
  long_waits: List<Outcome> = [],
}

const opening = Moment.epoch()

fn is_sooner(a: Event, b: Event) -> Bool { a.time < b.time }

// Returns how the first estimate turned out for everyone who waited over five minutes.
fn play(crowd: Crowd, seed: u64, change: Change? = none) -> List<Outcome> {
  settings = Settings { capacity: 200, opens_at: opening, typical_session: crowd.typical_session }
  room = Room(settings, [7; 16], opening - 10m)
  var sign_up = SignUp { crowd, room, rng: random.new(seed) }
  for id in 0..3000 { sign_up.add_person(is_early: id % 2 == 0) }

  var pending = change
  while sign_up.agenda.pop(is_sooner) is some(event) {
    if pending is some(Change { capacity, after }) and event.time >= opening + after {
      sign_up.room.set_capacity(capacity, opening + after)
      pending = none
    }

    sign_up.act(event)
  }

  sign_up.long_waits
}

fn SignUp.up_to(edit self, most: Duration) -> Duration { most / 10_000 * @rng.below(10_000) }

fn SignUp.plan(edit self, time: Moment, id: Size, action: Action) {
  @agenda.push(Event { time, id, action }, is_sooner)
}

fn SignUp.add_person(edit self, is_early: Bool) {
  arrival = if is_early { opening - @up_to(10m) } else { opening + @up_to(30m) }
  lookers = if is_early { @crowd.early_lookers } else { @crowd.late_lookers }
  gives_up_at = if @rng.float() >= lookers {
    arrival + @up_to(@crowd.most_patience)
  } else if @crowd.waits_to_look {
    max(arrival, opening) + @crowd.look
  } else {
    arrival + @crowd.look
  }

  @plan(arrival, @people.size, :arrive)
  @people.push(Person { gives_up_at })
}

fn SignUp.act(edit self, event: Event) {
  Event { time, id, action } = event
  status = match action {
    :arrive => @room.arrive(Visitor(id), time)
    :poll => @room.poll(Visitor(id), time)
    :depart => return @room.depart(Visitor(id), time)
  }

  match status {
    :early(_, poll_after) => @wait_until(time + poll_after, id)
    :waiting(_, estimate, poll_after) => {
      if @people[id].first_estimate is none { @people[id].first_estimate = (time, estimate) }
      @wait_until(time + poll_after, id)
    }
    :invited(_) => @answer_invitation(time, id)
    :inside(_) | :unknown => panic("a visitor who polled on time is neither in line nor invited")
    :paused(_, _) => panic("nothing pauses this room")
  }
}

fn SignUp.wait_until(edit self, next_poll: Moment, id: Size) {
  gives_up_at = @people[id].gives_up_at
  if next_poll <= gives_up_at {
    @plan(next_poll, id, :poll)
  } else if @crowd.says_goodbye {
    @plan(gives_up_at, id, :depart)
  }
}

// One in ten never enters, and one in ten of the rest never signs out.
fn SignUp.answer_invitation(edit self, now: Moment, id: Size) {
  if @people[id].first_estimate is some((given_at, estimate)) and now - given_at > 5m {
    ratio = (now - given_at).float_seconds() / estimate.float_seconds()
    @long_waits.push(Outcome { given_at, ratio })
  }

  if @rng.below(10) == 0 { return }
  expect @room.enter(Visitor(id), now) is :inside(_)
  session = 2m + @up_to(12m)
  if @rng.below(10) != 0 { @plan(now + session, id, :depart) }
}

fn came_last(outcome: Outcome) -> Bool { outcome.given_at > opening + 25m }

fn median(outcomes: [Outcome]) -> F64 {
  expect outcomes.size >= 50
  outcomes.sorted_by(outcome => outcome.ratio)[outcomes.size / 2].ratio
}

test "a patient crowd's median wait is within a tenth of its first estimate" {
  expect 0.9 <= median(play(Crowd { most_patience: each(5h, 1000h) }, each(1, 2))) <= 1.1
}

test "if everyone gives up within an hour, the median wait is up to a fifth shorter" {
  expect 0.8 <= median(play(Crowd { most_patience: 1h }, each(1, 2))) <= 1.0
}

// Those who just stop polling still count in the positions at opening, and some keep a seat until
// they lapse. Both make the estimates longer.
test "early visitors who only take a look don't make the estimates too hopeful" {
  crowd = Crowd { early_lookers: 0.5, look: each(0s, 45s), says_goodbye: each(false, true) }
  least = if crowd.says_goodbye { 0.9 } else { 0.88 }
  expect least <= median(play(crowd, 1)) <= 1.1
}

test "early visitors who tire of the countdown don't make the estimates too hopeful" {
  crowd = Crowd { early_lookers: 0.5, look: 3m, says_goodbye: each(false, true) }
  expect 0.9 <= median(play(crowd, 1)) <= 1.1
}

test "early visitors who see their position and leave don't make later estimates too hopeful" {
  says_goodbye = each(false, true)
  outcomes = play(Crowd { early_lookers: 0.5, look: 45s, waits_to_look: true, says_goodbye }, 1)
  expect 0.9 <= median(outcomes.filter(came_last)) <= 1.1
}

test "late visitors who see the line and leave don't make the estimates too hopeful" {
  outcomes = play(Crowd { late_lookers: 0.5, says_goodbye: each(false, true) }, 1)
  expect 0.9 <= median(outcomes.filter(came_last)) <= 1.1
}

test "a typical session that's far too short is unlearned in half an hour" {
  outcomes = play(Crowd { typical_session: 3m }, 1)
  expect 0.9 <= median(outcomes.filter(came_last)) <= 1.1
}

// At opening, waits are a little over a third of their estimates.
test "a typical session that's far too long is partly unlearned in half an hour" {
  outcomes = play(Crowd { typical_session: 24m }, 1)
  expect 0.6 <= median(outcomes.filter(came_last)) <= 1.1
}

// This crowd stays. With 20 seats, waits outlast the usual one's patience, which makes the
// estimates too long even if there were only ever 20.
test "after a change of capacity, even a deep cut, the median wait is within 15% of its estimate" {
  change = Change { capacity: each(400, 100, 20), after: 10m }
  outcomes = play(Crowd { most_patience: 1000h }, 1, change)
  expect 0.85 <= median(outcomes.filter(outcome => outcome.given_at > opening + 10m)) <= 1.15
}

type Seats = Int where 1 <= it <= 60

// The sessions end evenly over a typical one, so the room's first guess at their length is right.
test "after any cut, nobody in the first roomful waits longer than they were told" (
  kept: Seats,
  removed: Seats,
) {
  seats = kept + removed
  settings = Settings { capacity: seats, opens_at: opening, max_absence: 1h, invitation_time: 1h }
  var room = Room(settings, [7; 16], opening)
  for id in 0..seats + kept { _ = room.arrive(Visitor(id), opening) }
  room.set_capacity(kept, opening)
  replies = List.filled_by(kept, ahead => room.poll(Visitor(seats + ahead), opening))

  for ended in 1..=seats {
    waited = settings.typical_session * ended / seats
    room.depart(Visitor(ended - 1), opening + waited)
    if ended <= removed { continue }
    ahead = ended - removed - 1
    expect room.poll(Visitor(seats + ahead), opening + waited) is :invited(_)
    expect replies[ahead] is :waiting(_, estimate, _) and waited <= estimate
  }
}
