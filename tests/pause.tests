import waiting_room { Visitor }
import ./helpers { ann, at, bob, cat, counts, empty_room, full_room, room_with_a_line }

test "a place gets a full absence after a pause, and a session the time that it had left" {
  var room = room_with_a_line(bob_came: 10s, cat_came: 20s)
  room.pause(at(60s))
  room.resume(at(660s))
  expect room.poll(cat, at(780s)) is :waiting(2, _, _)
  expect room.poll(bob, at(781s)) is :unknown
  expect room.counts(at(1500s)) == counts(0, 0, 1)
  expect room.counts(at(1501s)) == counts(0, 0, 0)
}

test "an invitation can't be used in a pause, and then has its time left or a full absence" {
  var room = empty_room(2)
  expect room.arrive(ann, at(0s)) == :invited(at(180s))
  expect room.arrive(bob, at(100s)) == :invited(at(280s))
  room.pause(at(150s))
  expect room.enter(ann, at(200s)) is :paused(none, _)
  room.resume(at(1000s))
  expect room.poll(ann, at(1001s)) == :invited(at(1120s))
  expect room.poll(bob, at(1001s)) == :invited(at(1130s))
}

test "visitors come and go in a pause, and a seat that comes free waits for its end" {
  var room = full_room()
  _ = room.arrive(bob, at(10s))
  room.pause(at(20s))
  expect room.arrive(cat, at(30s)) is :paused(some(2), _)
  room.depart(ann, at(40s))
  expect room.poll(bob, at(500s)) is :paused(some(1), _)
  expect room.counts(at(500s)) == counts(2, 0, 0)
  room.resume(at(600s))
  expect room.poll(cat, at(601s)) is :waiting(1, _, _)
  expect room.poll(bob, at(602s)) == :invited(at(782s))
  room.resume(at(700s))
  expect room.poll(bob, at(701s)) == :invited(at(782s))
}

test "an estimate is the same after a pause as before it" {
  var room = full_room()
  _ = room.arrive(bob, at(0s))
  expect room.poll(bob, at(60s)) is :waiting(1, wait, _) and wait == 603s
  room.pause(at(60s))
  room.resume(at(3660s))
  expect room.poll(bob, at(3660s)) is :waiting(1, wait, _) and wait == 603s
}

test "someone who ran out of time before a pause stays gone" {
  var room = room_with_a_line(bob_came: 10s, cat_came: 11s)
  room.pause(at(131s))
  expect room.poll(bob, at(131s)) is :unknown
  expect room.poll(cat, at(1h)) is :paused(some(1), _)
}

test "neither a second pause nor a request in one changes the time that's left" {
  var room = full_room()
  room.pause(at(1m))
  room.pause(at(5m))
  expect room.enter(ann, at(6m)) is :paused(none, _)
  room.resume(at(10m))
  expect room.counts(at(24m)) == counts(0, 0, 1)
  expect room.counts(at(24m + 1us)) == counts(0, 0, 0)
}

test "a turn that came unheard before a pause has its full time to enter after it" {
  var room = full_room()
  _ = room.arrive(bob, at(0s))
  room.depart(ann, at(1s))
  room.pause(at(2s))
  expect room.poll(bob, at(3s)) is :paused(none, _)
  room.resume(at(10m))
  expect room.poll(bob, at(12m)) == :invited(at(15m))
}

test "an opening in a pause has the same shuffle, and later arrivals go behind" {
  var room = empty_room(opens: 100s), unpaused = empty_room(opens: 100s)
  early = List.filled_by(20, id => Visitor(id + 10))
  for index, visitor in early {
    if index == 10 { room.pause(at(50s)) }
    _ = room.arrive(visitor, at(50s))
    _ = unpaused.arrive(visitor, at(50s))
  }

  expect room.poll(early[0], at(100s - 1us)) is :paused(none, _)
  expect room.arrive(ann, at(100s)) is :paused(some(21), _)
  room.resume(at(100s))
  for visitor in early {
    expect room.poll(visitor, at(100s)) == unpaused.poll(visitor, at(100s))
  }
}

// Bob waits from 0 until the room is paused, and either departs at `leaves` from the pause's end or
// never calls again. Returns the estimate of Cat, who was behind him, once he's gone.
fn estimate_after(before: Duration, length: Duration, leaves: Duration?) -> Duration {
  var room = room_with_a_line()
  _ = room.poll(bob, at(before))
  room.pause(at(before))
  end = at(before + length)
  if leaves is some(time) and time < 0s { room.depart(bob, end + time) }
  room.resume(end)
  if leaves is some(time) and time >= 0s { room.depart(bob, end + time) }
  _ = room.poll(cat, end + 1m)
  :waiting(1, wait, _) = room.poll(cat, end + 121s) else panic("Cat is next")
  wait
}

// If nobody has given up, the estimate is 600 s and 1/22 of the time that Ann has been inside.
test "the time in a pause doesn't turn a quick look into giving up" {
  length = each(1s, 1h)
  expect estimate_after(30s, length, leaves: 30s - 1us) == 607s
  expect estimate_after(30s, length, leaves: 30s) < 580s
}

test "someone who leaves in a pause, or never comes back from it, hasn't given up" {
  expect estimate_after(90s, 1h, leaves: each(some(-1s), none)) == 610s
  expect estimate_after(90s, 1h, leaves: 0s) < 580s
}

test "a poll at the very moment of resuming isn't coming back, and one a second later is" {
  bob_polls = each(none, some(200s), some(201s))
  expected = if bob_polls == 201s { 568s } else { 610s }
  var room = room_with_a_line()
  for visitor in [bob, cat] { _ = room.poll(visitor, at(90s)) }
  room.pause(at(90s))
  room.resume(at(200s))
  if bob_polls is some(time) { _ = room.poll(bob, at(time)) }
  _ = room.poll(cat, at(260s))
  expect room.poll(cat, at(322s)) is :waiting(1, wait, _) and wait == expected
}

test "each pause gives a full absence again" {
  var room = full_room()
  _ = room.arrive(bob, at(0s))
  for start in [100s, 200s] {
    room.pause(at(start))
    room.resume(at(start + 1s))
  }

  var later = copy room
  expect room.poll(bob, at(321s)) is :waiting(1, _, _)
  expect later.poll(bob, at(322s)) is :unknown
}
