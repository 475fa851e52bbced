// Compares a Room with a slow model, through the calls that a server can make.

import random
import siphash
import waiting_room { Counts, Room, Secret, Settings, Status, Visitor }
import ./helpers { Call, draw_server_call, draw_visitor, draw_visitor_call, reply_to }
import ./model_advice { Observer, poll_after }

// What a status says, apart from the estimate and the time to poll.
type Standing = early | waiting(Int) | invited(Moment) | inside(Moment) | unknown | paused(Int?)

fn standing(status: Status) -> Standing {
  match status {
    :early(_, _) => :early
    :waiting(position, _, _) => :waiting(position)
    :invited(until) => :invited(until)
    :inside(until) => :inside(until)
    :unknown => :unknown
    :paused(position, _) => :paused(position.map(place => Int(place)))
  }
}

type Person {
  visitor: Visitor,
  until: Moment,
  // How long they've been here while the doors were open and the room was running.
  waited: Duration = 0s,
  waited_when_seen: Duration = 0s,
  was_told: Bool = false,
  has_entered: Bool = false,
  // They had a seat at the latest pause or change of capacity, and so keep it whatever the number.
  keeps_seat: Bool = false,
  time_left: Duration = 0s,  // This only matters in a pause.
}

// Everyone is in one list. Once the doors are open, the first `capacity` of them have the seats, as
// does anyone who had one when that number was set.
type Model {
  settings: Settings,
  secret: Secret,
  now: Moment,
  observer: Observer,
  people: List<Person> = [],
  is_paused: Bool = false,
  resumed_at: Moment? = none,
}

fn Model.new(settings: Settings, secret: Secret, now: Moment) -> Model {
  Model { settings, secret, now, observer: Observer(settings, now) }
}

fn Model.seated(self) -> Int {
  kept = @people.count(person => person.keeps_seat)
  if @is_paused { return kept }
  if @now < @settings.opens_at { 0 } else { max(kept, min(@people.size, @settings.capacity)) }
}

fn Model.remove(edit self, index: Size, seated: Int) {
  person = @people.remove(index)
  if not @is_paused {
    @observer.see_leave(index < seated, person.was_told, person.waited_when_seen, seated)
  }
}

// Signing out of the line shows that they waited until now. After their turn has come, it doesn't.
fn Model.sign_out(edit self, index: Size) {
  seated = @seated()
  edit person = @people[index]
  if index >= seated {
    person.waited_when_seen = person.waited
  } else {
    // A deadline that was cut short by the end of time makes the silence seem that much longer.
    silence = @now - (person.until - @settings.max_absence)
    person.waited_when_seen = min(person.waited_when_seen, person.waited - silence)
  }

  @remove(index, seated)
}

fn Model.move_to(edit self, time: Moment) {
  if time < @now { return }
  if not @is_paused { @run_until(time) }
  if @now < @settings.opens_at <= time { @hold_lottery() }
  @now = time
}

// Ties go by id. That decides which of them end a cut, and which the estimates then learn from.
fn Model.next_to_lapse(self) -> Size? {
  @people.find_min_by(person => (person.until, i128(person.visitor)))
}

fn Model.run_until(edit self, time: Moment) {
  // A seat that comes free between calls stays empty until the next one.
  var seated = @seated()
  while @next_to_lapse() is some(index) and @people[index].until < time {
    @observer.watch_until(@people[index].until, @people.size - seated, seated)
    @remove(index, seated)
    if index < seated { seated -= 1 }
  }

  @observer.watch_until(time, @people.size - seated, seated)
  for edit person in @people {
    person.waited += max(time, @settings.opens_at) - max(@now, @settings.opens_at)
  }
}

fn Model.pause(edit self) {
  if @is_paused { return }
  seated = @seated()
  for index, edit person in @people {
    person.keeps_seat = index < seated
    person.time_left = person.until - @now
  }

  @is_paused = true
}

fn Model.resume(edit self) {
  if not @is_paused { return }
  for edit person in @people {
    person.waited_when_seen = 0s
    person.until = max(@now + person.time_left, @now + @settings.max_absence)
  }

  @observer.look_away_until(@now)
  @is_paused = false
  @resumed_at = @now
}

fn Model.set_capacity(edit self, capacity: Size) {
  seated = @seated()
  for index, edit person in @people { person.keeps_seat = index < seated }
  @settings.capacity = capacity
  @observer.see_capacity(capacity)
}

// Calls out the lowest ticket that's left, until everyone has been called.
fn Model.hold_lottery(edit self) {
  var crowd = replace(edit @people, [])
  while crowd.find_min_by(person => @ticket(person.visitor)) is some(index) {
    @people.push(crowd.remove(index))
  }
}

// SipHash-1-3 of the id's sixteen bytes, lowest first.
fn Model.ticket(self, visitor: Visitor) -> u64 {
  bytes = List.filled_by(16, index => u8.wrap(i128(visitor) >> (8 * index)))
  siphash.siphash13(@secret, bytes.le64(0) else panic("there are 16 bytes"), bytes[8..])
}

fn Model.answer(edit self, call: Call, visitor: Visitor) -> Standing {
  if call is :pause | :restart { @pause() }
  if call is :resume { @resume() }
  if call is :set_capacity(capacity) { @set_capacity(capacity) }
  if call is :pause | :resume | :restart | :set_capacity(_) { return :unknown }
  if call is :arrive and @people.all(person => person.visitor != visitor) {
    @people.push(Person { visitor, until: @now })
  }

  index = @people.find_where(person => person.visitor == visitor) else return :unknown
  if call is :depart {
    @sign_out(index)
    return :unknown
  }

  // A poll at the very moment of resuming gains no time, so it isn't taken as coming back.
  if @resumed_at != @now { @people[index].waited_when_seen = @people[index].waited }

  if @is_paused {
    has_position = @now >= @settings.opens_at and index >= @seated()
    return :paused(if has_position { index - @seated() + 1 } else { none })
  }

  seated = @seated()
  edit person = @people[index]
  if index >= seated {
    person.until = @now + @settings.max_absence
    return if @now < @settings.opens_at { :early } else { :waiting(index - seated + 1) }
  }

  if not person.was_told { person.until = @now + @settings.invitation_time }
  person.was_told = true
  if call is :enter or person.has_entered {
    person.has_entered = true
    person.until = max(person.until, @now + @settings.session_idle)
    return :inside(person.until)
  }

  :invited(person.until)
}

fn Model.counts(self) -> Counts {
  seated = @seated()
  inside = @people.count(person => person.has_entered)
  Counts { waiting: @people.size - seated, invited: seated - inside, inside }
}

fn compare(edit room: Room, edit model: Model, call: Call, visitor: Visitor, now: Moment) {
  status = reply_to(edit room, call, visitor, now)
  if call is :set_capacity(0) { return }  // It's refused, so the model hears nothing of it.
  model.move_to(now)
  expect standing(status) == model.answer(call, visitor)
  if status is :early(opens_in, delay) {
    expect opens_in == model.settings.opens_at - model.now
    expect delay == poll_after(model.settings, visitor, none)
  }

  if status is :waiting(position, wait, delay) {
    model.observer.expect_wait(position, model.seated(), wait)
    expect delay == poll_after(model.settings, visitor, wait)
  }

  if status is :paused(_, delay) { expect delay == poll_after(model.settings, visitor, none) }
  expect room.knows(visitor) == model.people.any(person => person.visitor == visitor)
  expect room.counts(now) == model.counts()
  expect room.settings()
    == Settings { ..model.settings, capacity: max(model.settings.capacity, model.seated()) }
}

type Capacity = Int where 1 <= it <= 3
type Id = Int where 0 <= it < 6

// Time moves in half minutes, so that calls often land exactly on a deadline or on the opening.
type HalfMinutes = Int where -1 <= it <= 5
type Step = call(Call, Id) | pass(HalfMinutes)

test "a small room agrees with the model" (
  capacity: Capacity,
  opens: HalfMinutes,
  secret: Secret,
  steps: [Step],
) {
  var now = Moment.epoch()
  settings = Settings { capacity, opens_at: now + 30s * opens, session_idle: each(1m, 4m) }
  var room = Room(settings, secret, now), model = Model(settings, secret, now)
  for step in steps {
    match step {
      :call(call, id) => compare(edit room, edit model, call, Visitor(id), now)
      :pass(half_minutes) => now += 30s * half_minutes
    }
  }
}

test "a long, crowded run agrees with the model" {
  has_pauses = each(false, true)
  has_changes = each(false, true)
  var rng = random.new(each(1..=3)), now = Moment.epoch()
  settings = Settings { capacity: 20, opens_at: now + 3m, session_idle: 4m }
  secret: Secret = [7; 16]
  var room = Room(settings, secret, now), model = Model(settings, secret, now)
  for _ in 0..10_000 {
    // An occasional lull makes most of the line run out of time at once.
    now += if rng.below(2000) == 0 { 110s } else { 100ms * rng.below(4) }

    visitor = draw_visitor(edit rng, 200)
    compare(edit room, edit model, draw_visitor_call(edit rng), visitor, now)
    if has_pauses and rng.below(300) == 0 {
      compare(edit room, edit model, draw_server_call(edit rng), visitor, now)
    }

    if has_changes and rng.below(500) == 0 {
      capacity = 1 + rng.below(40)
      room.set_capacity(capacity, now)
      model.set_capacity(capacity)
    }
  }
}

test "any settings and times, however extreme, agree with the model" (
  settings: Settings,
  secret: Secret,
  start: Moment,
  steps: [(Call, Id, Moment)],
) {
  var room = Room(settings, secret, start), model = Model(settings, secret, start)
  for (call, id, now) in steps { compare(edit room, edit model, call, Visitor(id), now) }
}
