// Compares a Room with a slow model, through the calls that a server can make.

import random
import siphash
import waiting_room { Counts, Room, Secret, Settings, Status, Visitor }

type Call = arrive | poll | enter | depart

// What a status says, without the estimate and the time to poll.
type Standing = early | waiting(Int) | invited(Moment) | inside(Moment) | unknown

fn standing(status: Status) -> Standing {
  match status {
    :early(_, _) => :early
    :waiting(position, _, _) => :waiting(position)
    :invited(until) => :invited(until)
    :inside(until) => :inside(until)
    :unknown => :unknown
  }
}

type Person { visitor: Visitor, until: Moment, was_told: Bool = false, has_entered: Bool = false }

// Everyone is in one list. Once the doors are open, the first `capacity` of them have the seats.
type Model { settings: Settings, secret: Secret, now: Moment, people: List<Person> = [] }

fn Model.move_to(edit self, time: Moment) {
  if time < @now { return }
  @people.retain(person => person.until >= time)
  if @now < @settings.opens_at <= time { @hold_lottery() }
  @now = time
}

// Calls out the lowest ticket that's left, until everyone has been called.
fn Model.hold_lottery(edit self) {
  var crowd = replace(edit @people, [])
  while crowd.find_min_by(person => @ticket(person.visitor)) is some(index) {
    @people.push(crowd.remove(index))
  }
}

// SipHash-1-3 of the id's sixteen bytes, lowest first.
fn Model.ticket(self, visitor: Visitor) -> u64 {
  bytes = List.filled_by(16, index => u8.wrap(i128(visitor) >> (8 * index)))
  siphash.siphash13(@secret, bytes.le64(0) else panic("there are 16 bytes"), bytes[8..])
}

fn Model.answer(edit self, call: Call, visitor: Visitor) -> Standing {
  if call is :depart { @people.retain(person => person.visitor != visitor) }
  if call is :arrive and @people.all(person => person.visitor != visitor) {
    @people.push(Person { visitor, until: @now })
  }

  index = @people.find_where(person => person.visitor == visitor) else return :unknown
  edit person = @people[index]
  if @now < @settings.opens_at or index >= @settings.capacity {
    person.until = @now + @settings.max_absence
    return if @now < @settings.opens_at { :early } else { :waiting(index - @settings.capacity + 1) }
  }

  if call is :enter or person.has_entered {
    person.has_entered = true
    person.until = max(person.until, @now + @settings.session_idle)
    return :inside(person.until)
  }

  if not person.was_told { person.until = @now + @settings.invitation_time }
  person.was_told = true
  :invited(person.until)
}

fn Model.counts(self) -> Counts {
  seated = if @now < @settings.opens_at { 0 } else { min(@people.size, @settings.capacity) }
  inside = @people.count(person => person.has_entered)
  Counts { waiting: @people.size - seated, invited: seated - inside, inside }
}

fn compare(edit room: Room, edit model: Model, call: Call, visitor: Visitor, now: Moment) {
  status: Status = match call {
    :arrive => room.arrive(visitor, now)
    :poll => room.poll(visitor, now)
    :enter => room.enter(visitor, now)
    :depart => {
      room.depart(visitor, now)
      :unknown
    }
  }

  model.move_to(now)
  expect standing(status) == model.answer(call, visitor)
  expect room.counts(now) == model.counts()
}

type Capacity = Int where 1 <= it <= 3
type Id = Int where 0 <= it < 6

// Time moves in half minutes, so that calls often land exactly on a deadline or on the opening.
type HalfMinutes = Int where -1 <= it <= 5
type Step = call(Call, Id) | pass(HalfMinutes)

test "a small room agrees with the model" (
  capacity: Capacity,
  opens: HalfMinutes,
  secret: Secret,
  steps: [Step],
) {
  var now = Moment.epoch()
  settings = Settings { capacity, opens_at: now + 30s * opens, session_idle: each(1m, 4m) }
  var room = Room(settings, secret, now), model = Model { settings, secret, now }
  for step in steps {
    match step {
      :call(call, id) => compare(edit room, edit model, call, Visitor(id), now)
      :pass(half_minutes) => now += 30s * half_minutes
    }
  }
}

test "a long, crowded run agrees with the model" {
  var rng = random.new(each(1..=3)), now = Moment.epoch()
  settings = Settings { capacity: 20, opens_at: now + 3m, session_idle: 4m }
  secret: Secret = [7; 16]
  var room = Room(settings, secret, now), model = Model { settings, secret, now }
  calls: [Call; 8] = [:arrive, :arrive, :arrive, :poll, :poll, :enter, :enter, :depart]
  for _ in 0..10_000 {
    // An occasional lull makes most of the line run out of time at once.
    now += if rng.below(2000) == 0 { 110s } else { 100ms * rng.below(4) }

    // Like a server's ids, these use all 128 bits.
    visitor = Visitor(i128(rng.below(200)) *% 0x5851_f42d_4c95_7f2d_1405_7b7e_f767_814f)
    compare(edit room, edit model, calls[rng.below(8)], visitor, now)
  }
}

test "any settings and times, however extreme, agree with the model" (
  settings: Settings,
  secret: Secret,
  start: Moment,
  steps: [(Call, Id, Moment)],
) {
  var room = Room(settings, secret, start), model = Model { settings, secret, now: start }
  for (call, id, now) in steps { compare(edit room, edit model, call, Visitor(id), now) }
}
