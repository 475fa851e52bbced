const ann = Visitor(1)
const bob = Visitor(2)
const cat = Visitor(3)
const dan = Visitor(4)

// The doors open at 0.
fn at(time: Duration) -> Moment { Moment.epoch() + time }

fn empty_room(capacity: Size) -> Room { Room(Settings { capacity, opens_at: at(0s) }, at(-1h)) }

// Has one seat. Ann is inside, and Bob and then Cat are in line, all since opening.
fn busy_room() -> Room {
  var room = empty_room(1)
  for visitor in [ann, bob, cat] { _ = room.arrive(visitor, at(0s)) }
  _ = room.enter(ann, at(0s))
  room
}

fn Status.position(self) -> Size? {
  if self is :waiting(position) { position } else { none }
}

test "visitors are invited until the seats are taken, and then line up in order" {
  var room = empty_room(2)
  expect room.arrive(ann, at(1s)) is :invited
  expect room.arrive(bob, at(1s)) is :invited
  expect room.arrive(cat, at(1s)).position() == 1
  expect room.arrive(dan, at(1s)).position() == 2
  expect room.enter(bob, at(2s)) is :inside
  expect room.counts(at(2s)) == Counts { waiting: 2, invited: 1, inside: 1 }
}

test "a session's end invites the next in line" {
  var room = busy_room()
  room.depart(ann, at(5s))
  expect room.poll(cat, at(5s)).position() == 1
  expect room.poll(bob, at(5s)) is :invited
  expect room.poll(ann, at(5s)) is :unknown
}

test "nobody enters without an invitation" {
  var room = busy_room()
  expect room.enter(bob, at(1s)).position() == 1
  expect room.enter(dan, at(1s)) is :unknown
  expect room.counts(at(1s)) == Counts { waiting: 2, invited: 0, inside: 1 }
}

test "nobody is invited before opening" {
  var room = empty_room(1)
  expect room.arrive(ann, at(-10s)) == :early(10s)
  expect room.enter(ann, at(-1us)) is :early(_)
  expect room.poll(ann, at(0s)) is :invited
}

test "reloading changes nothing" {
  var room = busy_room()
  expect room.arrive(bob, at(1s)).position() == 1
  expect room.arrive(cat, at(1s)).position() == 2
  expect room.arrive(ann, at(1s)) is :inside
}

test "someone who departs and comes back starts at the back" {
  var room = busy_room()
  room.depart(bob, at(1s))
  expect room.arrive(bob, at(1s)).position() == 2
}

test "a departure that's reported twice frees one seat" {
  var room = busy_room()
  for _ in 0..2 { room.depart(ann, at(1s)) }
  expect room.counts(at(1s)) == Counts { waiting: 1, invited: 1, inside: 0 }
}

test "a clock that steps back doesn't shut the doors again" {
  var room = busy_room()
  expect room.arrive(dan, at(-5s)).position() == 3
}
