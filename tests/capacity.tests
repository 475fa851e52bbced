import waiting_room { Room, Visitor }
import ./helpers { ann, at, bob, cat, counts, dan, empty_room, eve, full_room, room_with_a_line }

test "added seats go at once to the front of the line" {
  var room = room_with_a_line(bob_came: 10s, cat_came: 20s)
  _ = room.arrive(dan, at(30s))
  room.set_capacity(3, at(60s))
  expect room.counts(at(60s)) == counts(1, 2, 1)
  for visitor in [bob, cat] { expect room.poll(visitor, at(61s)) == :invited(at(241s)) }
  expect room.poll(dan, at(61s)) is :waiting(1, _, _)
}

test "after a cut, seats are given out by the lower number" {
  var room = empty_room(3)
  _ = room.arrive(ann, at(0s))
  _ = room.enter(ann, at(0s))
  room.set_capacity(2, at(10s))
  expect room.arrive(bob, at(20s)) == :invited(at(200s))
  expect room.arrive(cat, at(30s)) is :waiting(1, _, _)
  room.depart(ann, at(40s))
  expect room.poll(cat, at(41s)) == :invited(at(221s))
}

test "the doors open with the capacity that was last set" {
  var room = empty_room(5, opens: 100s)
  five = List.filled_by(5, id => Visitor(id))
  for visitor in five { _ = room.arrive(visitor, at(50s)) }
  room.set_capacity(2, at(60s))
  expect room.counts(at(60s)) == counts(5, 0, 0)

  replies = five.map(visitor => room.poll(visitor, at(100s)))
  expect replies.count(reply => reply == :invited(at(280s))) == 2
  for place in 1..=3 {
    expect replies.any(reply => reply is :waiting(position, _, _) and position == place)
  }
}

test "a seat that's added in a pause is kept by a save, and filled on resuming" {
  var room = room_with_a_line(bob_came: 10s, cat_came: 20s)
  room.pause(at(30s))
  room.set_capacity(2, at(40s))
  expect room.poll(bob, at(50s)) is :paused(some(1), _)

  var restored = Room.restore(room.save(at(60s)))
  restored.resume(at(500s))
  expect restored.poll(bob, at(501s)) == :invited(at(681s))
  expect restored.poll(cat, at(501s)) is :waiting(1, _, _)
}

test "an added seat doesn't go to someone whose time had run out" {
  var room = room_with_a_line(bob_came: 10s, cat_came: 20s)
  room.set_capacity(2, at(131s))
  expect room.poll(bob, at(132s)) is :unknown
  expect room.poll(cat, at(132s)) == :invited(at(312s))
}

test "a turn that had fallen due before a cut is given by the old number" {
  var room = empty_room(3, opens: 100s)
  for visitor in [ann, bob, cat, dan] { _ = room.arrive(visitor, at(50s)) }
  room.set_capacity(1, at(100s))
  expect room.counts(at(100s)) == counts(1, 3, 0)
}

test "a capacity of 0 is refused, and doesn't even move the room's clock" {
  var room = full_room()
  _ = room.arrive(bob, at(10s))
  before = room.save(at(10s))
  expect room.set_capacity(0, at(each(20s, 1h))) fails :zero
  expect room.save(at(10s)) == before
  expect room.poll(bob, at(30s)) is :waiting(1, _, _)
  room.depart(ann, at(40s))
  expect room.poll(bob, at(41s)) == :invited(at(221s))
}

test "estimates go by the new number, and keep how long a seat is held" {
  var room = full_room()
  for visitor in [bob, cat, dan] { _ = room.arrive(visitor, at(0s)) }
  expect room.poll(dan, at(60s)) is :waiting(3, wait, _) and wait == 1809s
  room.set_capacity(2, at(60s))
  expect room.poll(dan, at(60s)) is :waiting(2, wait, _) and wait == 603s
}

test "estimates keep how many give up" {
  var room = full_room()
  for visitor in [bob, cat, dan] { _ = room.arrive(visitor, at(0s)) }
  room.depart(bob, at(60s))
  expect room.poll(cat, at(60s)) is :waiting(1, wait, _) and wait == 560s
  room.set_capacity(2, at(60s))
  expect room.arrive(bob, at(60s)) is :waiting(2, wait, _) and wait == 560s
}

// Three seats were cut to one at 10 s. Ann is inside, Bob is invited, Cat's turn has come unheard,
// and Dan is in line.
fn room_coming_down() -> Room {
  var room = full_room()
  for visitor in [bob, cat, dan] { _ = room.arrive(visitor, at(0s)) }
  room.set_capacity(3, at(0s))
  _ = room.poll(bob, at(0s))
  room.set_capacity(1, at(10s))
  room
}

test "a cut takes away no session, invitation or turn" {
  var room = room_coming_down()
  expect room.counts(at(10s)) == counts(1, 2, 1)
  expect room.poll(bob, at(20s)) == :invited(at(180s))
  expect room.poll(cat, at(20s)) == :invited(at(200s))
  for visitor in [ann, bob, cat] { expect room.enter(visitor, at(30s)) == :inside(at(930s)) }
  expect room.enter(dan, at(30s)) is :waiting(1, _, _)
}

test "the reported capacity falls as seats come free, and only then is anyone invited" {
  var room = room_coming_down()
  expect room.settings().capacity == 3
  room.depart(ann, at(100s))
  expect room.poll(dan, at(100s)) is :waiting(1, _, _) and room.settings().capacity == 2

  // Cat's turn lapses, and then Bob's invitation.
  expect room.poll(dan, at(121s)) is :waiting(1, _, _) and room.settings().capacity == 1
  expect room.poll(dan, at(181s)) == :invited(at(361s)) and room.settings().capacity == 1
}

test "a later change replaces a cut that isn't over" {
  var room = room_coming_down()
  room.set_capacity(3, at(20s))
  expect room.poll(dan, at(20s)) is :waiting(1, _, _)
  room.depart(ann, at(30s))
  expect room.poll(dan, at(30s)) == :invited(at(210s))
}

test "a room that's saved on its way down keeps its seats, and carries on down" {
  var room = Room.restore(room_coming_down().save(at(10s)))
  room.resume(at(500s))
  expect room.counts(at(500s)) == counts(1, 2, 1)
  expect room.poll(dan, at(500s)) == room_coming_down().poll(dan, at(10s))
  for visitor in [ann, bob] { room.depart(visitor, at(510s)) }
  expect room.poll(dan, at(510s)) is :waiting(1, _, _) and room.settings().capacity == 1
  room.depart(cat, at(520s))
  expect room.poll(dan, at(520s)) == :invited(at(700s))
}

// Four seats were cut to two at 0. Ann, Bob, Cat and Dan are inside, and Eve is in line.
fn room_cut_in_half() -> Room {
  var room = empty_room(4)
  for visitor in [ann, bob, cat, dan, eve] {
    _ = room.arrive(visitor, at(0s))
    _ = room.enter(visitor, at(0s))
  }

  room.set_capacity(2, at(0s))
  room
}

test "during a cut, an estimate allows for the seats that must come free first" {
  var room = room_cut_in_half()
  for (visitor, expected) in [(ann, 600s), (bob, 500s), (cat, 300s)] {
    expect room.poll(eve, at(0s)) is :waiting(1, wait, _) and wait == expected
    room.depart(visitor, at(0s))
  }

  expect room.poll(eve, at(0s)) == :invited(at(180s))
}

test "a sign-out in a pause shortens the wait for a cut, and the pause itself doesn't" {
  (departs, expected) = each((true, 500s), (false, 600s))
  var room = room_cut_in_half()
  room.pause(at(0s))
  if departs { room.depart(ann, at(10s)) }

  var restored = Room.restore(room.save(at(20s)))
  restored.resume(at(500s))
  expect restored.poll(eve, at(500s)) is :waiting(1, wait, _) and wait == expected
}

test "a second change during a cut sets how far the reported capacity falls" {
  var room = room_cut_in_half()
  room.set_capacity(3, at(0s))
  expect room.poll(eve, at(0s)) is :waiting(1, wait, _) and wait == 350s
  expect room.settings().capacity == 4
  room.depart(ann, at(0s))
  expect room.poll(eve, at(0s)) is :waiting(1, wait, _) and wait == 200s
  expect room.settings().capacity == 3
  room.depart(bob, at(0s))
  expect room.poll(eve, at(0s)) == :invited(at(180s)) and room.settings().capacity == 3
}

test "a cut can end in a pause, and the seat that's then free is filled after a restart" {
  var room = room_cut_in_half()
  room.pause(at(0s))
  for (visitor, capacity) in [(ann, 3), (bob, 2), (cat, 2)] {
    room.depart(visitor, at(10s))
    expect room.settings().capacity == capacity
  }

  var restored = Room.restore(room.save(at(20s)))
  restored.resume(at(500s))
  expect restored.poll(eve, at(500s)) == :invited(at(680s))
  expect restored.counts(at(500s)) == counts(0, 1, 1)
}

test "after a deep cut, the front of the line isn't told that it's about to get in" {
  var room = empty_room(2000)
  for id in 0..3000 {
    _ = room.arrive(Visitor(id), at(0s))
    _ = room.enter(Visitor(id), at(0s))
  }

  room.set_capacity(1000, at(0s))
  :waiting(1, wait, poll_after) = room.poll(Visitor(2000), at(0s)) else panic("they're next")
  expect wait == 301s and 22.5s <= poll_after <= 30s
}
