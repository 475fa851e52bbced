import ./tests/helpers { ann, at, bob, cat, dan, empty_room, room_with_a_line, secret }

fn Status.position(self) -> Size? {
  if self is :waiting(position, _, _) { position } else { none }
}

test "visitors are invited until the seats are taken, and then line up in order" {
  var room = empty_room(2)
  expect room.arrive(ann, at(1s)) is :invited(_)
  expect room.arrive(bob, at(1s)) is :invited(_)
  expect room.arrive(cat, at(1s)).position() == 1
  expect room.arrive(dan, at(1s)).position() == 2
  expect room.enter(bob, at(2s)) is :inside(_)
  expect room.counts(at(2s)) == Counts { waiting: 2, invited: 1, inside: 1 }
}

test "a session's end invites the next in line" {
  var room = room_with_a_line()
  room.depart(ann, at(5s))
  expect room.poll(cat, at(5s)).position() == 1
  expect room.poll(bob, at(5s)) is :invited(_)
  expect room.poll(ann, at(5s)) is :unknown
}

test "nobody enters without an invitation" {
  var room = room_with_a_line()
  expect room.enter(bob, at(1s)).position() == 1
  expect room.enter(dan, at(1s)) is :unknown
  expect room.counts(at(1s)) == Counts { waiting: 2, invited: 0, inside: 1 }
}

test "nobody is invited before opening" {
  var room = empty_room(1)
  expect room.arrive(ann, at(-10s)) is :early(opens_in, _) and opens_in == 10s
  expect room.enter(ann, at(-1us)) is :early(_, _)
  expect room.poll(ann, at(0s)) is :invited(_)
}

test "reloading changes nothing" {
  var room = room_with_a_line()
  expect room.arrive(bob, at(1s)).position() == 1
  expect room.arrive(cat, at(1s)).position() == 2
  expect room.arrive(ann, at(1s)) is :inside(_)
}

test "someone who departs and comes back starts at the back" {
  var room = room_with_a_line()
  room.depart(bob, at(1s))
  expect room.arrive(bob, at(1s)).position() == 2
}

test "a departure that's reported twice frees one seat" {
  var room = room_with_a_line()
  for _ in 0..2 { room.depart(ann, at(1s)) }
  expect room.counts(at(1s)) == Counts { waiting: 1, invited: 1, inside: 0 }
}

test "a clock that steps back doesn't shut the doors again" {
  var room = room_with_a_line()
  expect room.arrive(dan, at(-5s)).position() == 3
}

test "a brief absence keeps a place, and a longer one loses it" {
  var room = room_with_a_line()
  expect room.poll(cat, at(2m)).position() == 2
  expect room.poll(cat, at(2m + 1us)).position() == 1
  expect room.poll(bob, at(2m + 1us)) is :unknown
}

test "someone who arrives again after too long starts at the back" {
  var room = room_with_a_line()
  _ = room.poll(cat, at(2m))
  expect room.arrive(bob, at(3m)).position() == 2
}

test "a turn that comes during a brief absence is held, with its full time to enter" {
  var room = room_with_a_line()
  room.depart(ann, at(1s))
  expect room.poll(cat, at(119s)).position() == 1
  expect room.poll(bob, at(2m)) == :invited(at(5m))
  expect room.enter(bob, at(5m)) == :inside(at(20m))
}

test "a reload that takes a turn doesn't lose it to a brief absence, even if sessions are short" {
  var room = Room(Settings { capacity: 1, opens_at: at(0s), session_idle: 1m }, secret, at(0s))
  for visitor in [ann, bob] { _ = room.arrive(visitor, at(0s)) }
  room.depart(ann, at(1s))
  _ = room.enter(bob, at(30s))  // His connection drops before this reply reaches him.
  expect room.enter(bob, at(30s + 95s)) == :inside(at(30s + 3m))
}

test "the seat of someone who never returns goes to the next in line" {
  var room = room_with_a_line()
  room.depart(ann, at(1m))
  expect room.poll(cat, at(2m)).position() == 1
  expect room.poll(cat, at(2m + 1us)) is :invited(_)
  expect room.enter(bob, at(2m + 1us)) is :unknown
}

test "polling or reloading doesn't prolong an invitation" {
  var room = empty_room(1)
  expect room.arrive(ann, at(0s)) == :invited(at(3m))
  expect room.poll(ann, at(1m)) == :invited(at(3m))
  expect room.arrive(ann, at(3m)) == :invited(at(3m))
  expect room.enter(ann, at(3m + 1us)) is :unknown
}

test "a session lasts while it's used, and ends when it's idle" {
  var room = room_with_a_line()
  expect room.enter(ann, at(15m)) == :inside(at(30m))
  expect room.arrive(dan, at(30m)).position() == 1
  expect room.poll(dan, at(30m + 1us)) is :invited(_)
  expect room.enter(ann, at(30m + 1us)) is :unknown
}

test "a time that was promised is kept, even if sessions are shorter than invitations" {
  var room = Room(Settings { capacity: 1, opens_at: at(0s), session_idle: 1m }, secret, at(0s))
  expect room.arrive(ann, at(0s)) == :invited(at(3m))
  expect room.enter(ann, at(1s)) == :inside(at(3m))
}

test "an early visitor has to stay until opening" {
  var room = empty_room(1)
  _ = room.arrive(ann, at(-10m))
  expect room.poll(ann, at(0s)) is :unknown
}

test "a clock that steps back doesn't shorten an absence" {
  var room = room_with_a_line()
  _ = room.poll(cat, at(1m))
  _ = room.poll(bob, at(-1h))
  expect room.poll(bob, at(3m)).position() == 1
}

// Brings these visitors in before opening, and returns the positions of 0 to 19 once it's open.
fn positions_at_opening(arrivals: [Int], key: Secret) -> List<Size?> {
  var room = Room(Settings { capacity: 1, opens_at: at(0s) }, key, at(-1m))
  for index, id in arrivals { _ = room.arrive(Visitor(id), at(-1m + 1s * index)) }
  List.filled_by(20, id => room.poll(Visitor(id), at(0s)).position())
}

test "early visitors are shuffled by the secret, whenever they came and however they reloaded" {
  ids = List.filled_by(20, id => Int(id))
  positions = positions_at_opening(ids, secret)
  expect positions.filter_map(position => position).sorted() == List.filled_by(19, i => Size(i + 1))
  expect positions == positions_at_opening(ids.reversed() + [3, 3, 3, 11], secret)
  expect positions != positions_at_opening(ids, [8; 16])
}

test "the first to come, the last, a reloader and one who rejoins all have the same chance" {
  var times_at = Map<(Visitor, Size?), Int>()
  for round in 0..2000 {
    var key: Secret = [0; 16]
    key[8..].copy_from(u64(round).le_bytes())
    var room = Room(Settings { capacity: 1, opens_at: at(0s) }, key, at(-2m))
    for visitor in [ann, bob, cat] { _ = room.arrive(visitor, at(-2m)) }
    for time in [-90s, -60s, -30s] {
      _ = room.arrive(bob, at(time))
      room.depart(cat, at(time))
      _ = room.arrive(cat, at(time))
    }

    _ = room.arrive(dan, at(-1us))
    for visitor in [ann, bob, cat, dan] {
      times_at.increment((visitor, room.poll(visitor, at(0s)).position()))
    }
  }

  // The standard deviation is 19.
  expect times_at.size == 16 and times_at.all((_, times) => 430 <= times <= 570)
}

test "no reply before opening hints at the draw" (key: Secret, ids: [i128]) {
  var room = empty_room(1), other = Room(Settings { capacity: 1, opens_at: at(0s) }, key, at(-1h))
  for id in ids + ids {
    expect room.arrive(Visitor(id), at(-1us)) == other.arrive(Visitor(id), at(-1us))
  }
}

test "someone who comes at the moment of opening is behind everyone who came early" {
  var room = empty_room(1)
  for id in 10..30 { _ = room.arrive(Visitor(id), at(-1us)) }
  expect room.arrive(ann, at(0s)).position() == 20
}

fn Status.estimated_wait(self) -> Duration? {
  if self is :waiting(_, wait, _) { wait } else { none }
}

test "the first estimates are a typical session for each roomful ahead" {
  var room = empty_room(2)
  for visitor in [ann, bob] { _ = room.arrive(visitor, at(0s)) }
  expect room.arrive(cat, at(0s)).estimated_wait() == 5m
  expect room.arrive(dan, at(0s)).estimated_wait() == 10m
}

// Returns Cat's estimate at 1m, if Bob was ahead of her and left at this time.
fn estimate_after_leaving(time: Duration, max_absence: Duration) -> Duration? {
  settings = Settings { capacity: 1, opens_at: at(0s), max_absence, invitation_time: max_absence }
  var room = Room(settings, secret, at(0s))
  for visitor in [ann, bob, cat] { _ = room.arrive(visitor, at(0s)) }
  room.depart(bob, at(time))
  room.poll(cat, at(1m)).estimated_wait()
}

test "leaving counts as giving up after a minute, even if places are kept forever" {
  max_absence = each(2m, Duration.from_seconds(Int.max_value()))
  expect estimate_after_leaving(1m - 1us, max_absence) == 603s
  expect estimate_after_leaving(1m, max_absence) == 559s
}

test "a night with no calls doesn't count as one long session" {
  var room = room_with_a_line()
  _ = room.arrive(ann, at(12h))
  expect room.arrive(bob, at(12h)).estimated_wait() is some(wait) and 9m <= wait <= 11m
}

fn Status.poll_after(self) -> Duration? {
  if self is :early(_, delay) | :waiting(_, _, delay) { delay } else { none }
}

// A seat is expected to come free every 6 s.
test "a visitor is told to poll sooner as they near the front" {
  var room = empty_room(100), delays = List<Duration>()
  last = Visitor(each(1024, 1279))  // These have the least and the most taken off their delays.
  for id in 0..130 { _ = room.arrive(Visitor(id), at(0s)) }
  for id in 100..130 {
    room.depart(Visitor(id), at(0s))
    delays.push(room.arrive(last, at(0s)).poll_after() else panic("they're still in line"))
  }

  expect delays.reversed().is_sorted()
  expect 22.5s <= delays[0] <= 30s    // At position 30.
  expect 11.25s <= delays[20] <= 15s  // At position 10.
  expect delays[29] == 2s
}

test "a crowd that comes together is told to poll at different times" {
  var room = empty_room(1)
  now = at(each(-1s, 1s))
  _ = room.arrive(ann, now)
  delays = List.filled_by(100, id => room.arrive(Visitor(id + 10), now).poll_after())
  expect Set.of(delays).size == 100
}

test "someone who polls when they're told keeps their place, even if every other poll is lost" {
  var room = empty_room(1), time = -1h
  _ = room.arrive(bob, at(time))
  while time < 0s {
    :early(_, poll_after) = room.poll(bob, at(time)) else panic("Bob lost his place")
    time += poll_after * 2
  }

  expect room.poll(bob, at(time)) is :invited(_)
}

// Bob tries to poll at this interval, and none of his calls get through during the outage.
fn keeps_place_in_outage(interval: Duration, start: Duration, length: Duration) -> Bool {
  var room = room_with_a_line(), time = 0s
  while time <= start + length {
    if time < start { _ = room.poll(bob, at(time)) }
    time += interval
  }

  room.poll(bob, at(time)).position() == 1
}

test "an outage of a minute costs no place, and one of two minutes always does" {
  interval = each(2s, 22.5s, 24.1s, 30s)
  start = 1s * each(1..=60)
  expect keeps_place_in_outage(interval, start, 1m)
  expect not keeps_place_in_outage(interval, start, 2m)
}

test "an outage of 75 s can cost a place" { expect not keeps_place_in_outage(24.1s, 24s, 75s) }
