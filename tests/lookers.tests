// Someone who only takes a look, and never hears of a seat, shortens nobody's estimate.

import random
import waiting_room { Room, Status, Visitor }
import ./helpers {
  ann, at, bob, cat, counts, dan, draw_server_call, empty_room, full_room, reply_to,
}

// Returns the estimate of position 800, three minutes after 200 seats opened to 1,000 who stay.
fn estimate_after_crowd(lookers: Size) -> Duration {
  var room = empty_room(200, opens: 60s)
  stayers = List.filled_by(1000, id => Visitor(id))
  for visitor in stayers { _ = room.arrive(visitor, at(0s)) }
  for index in 0..lookers {
    _ = room.arrive(Visitor(1000 + index), at(60s * index / lookers))
  }

  for seconds in 60..=240 by 10 {
    for visitor in stayers { _ = room.enter(visitor, at(1s * seconds)) }
  }

  expect room.counts(at(240s)) == counts(800, 0, 200)
  for visitor in stayers {
    if room.poll(visitor, at(240s)) is :waiting(800, wait, _) { return wait }
  }

  panic("someone is last in line")
}

test "a crowd that looks just before opening doesn't shorten the estimates" {
  expect estimate_after_crowd(0) == 2743s
  expect 2400s <= estimate_after_crowd(each(1000, 9000)) <= 2743s
}

test "a turn that goes to someone who only looked doesn't shorten an estimate" {
  departs = each(none, some(70), some(120))
  var room = empty_room(opens: 60s)
  _ = room.arrive(dan, at(0s))
  for visitor in [ann, bob] { _ = room.arrive(visitor, at(60s)) }
  for seconds in 60..=180 by 10 {
    if departs == seconds { room.depart(dan, at(1s * seconds)) }
    for visitor in [ann, bob] { _ = room.enter(visitor, at(1s * seconds)) }
  }

  expect room.poll(ann, at(180s)) is :inside(_)
  expect room.poll(bob, at(180s)) is :waiting(1, wait, _) and 600s <= wait <= 606s
}

// With one seat, each that comes free takes 1/22 off the estimate.
test "an invitation that was told of and went unused counts as a seat that came free" {
  var room = empty_room()
  expect room.arrive(dan, at(0s)) is :invited(_)
  if each(false, true) { room.depart(dan, at(180s)) }
  _ = room.arrive(ann, at(181s))
  expect room.arrive(bob, at(181s)) is :waiting(1, wait, _) and wait == 581s
}

test "the unheard turn of someone who had waited a minute counts as a seat that came free" {
  var room = empty_room()
  for visitor in [ann, dan] { _ = room.arrive(visitor, at(0s)) }
  expect room.poll(dan, at(60s)) is :waiting(1, _, _)
  room.depart(ann, at(60s))
  if each(false, true) { room.depart(dan, at(180s)) }
  _ = room.arrive(ann, at(181s))
  expect room.arrive(bob, at(181s)) is :waiting(1, wait, _) and wait == 555s
}

test "someone who signs out after their turn came unheard had only waited until their last poll" {
  (last_poll, expected) = each((59s, 578s), (60s, 551s))
  var room = full_room()
  for visitor in [bob, cat, dan] { _ = room.arrive(visitor, at(0s)) }
  _ = room.poll(bob, at(last_poll))
  room.depart(ann, at(70s))
  room.depart(bob, at(100s))
  expect room.poll(dan, at(100s)) is :waiting(1, wait, _) and wait == expected
}

// What a visitor would be told if they came now, and any pause ended.
fn would_be_told(room: Room, visitor: Visitor, now: Moment) -> Status {
  var trial = copy room
  trial.resume(now)
  trial.arrive(visitor, now)
}

// The estimate that position 20 would have, which is none before opening.
fn estimate_far_back(room: Room, now: Moment) -> Duration? {
  var trial = copy room
  trial.resume(now)
  for id in 100..130 {
    if trial.arrive(Visitor(id), now) is :waiting(20, wait, _) { return wait }
  }

  none
}

// Visitors 0 to 7 only ever look. The rest call at every step until they sign out, and that's the
// only thing here that may shorten an estimate.
test "whenever lookers come and however they leave, no estimate falls" {
  var rng = random.new(each(1..=40))
  opens = 1s * rng.below(200)
  var room = empty_room(1 + rng.below(3), opens), now = at(0s), estimate = 0s
  var look_ends = Map<Visitor, Moment>()
  for _ in 0..300 {
    now += 1s * rng.below(20)
    _ = room.counts(now)
    for id in 8..12 { _ = room.enter(Visitor(id), now) }

    looker = Visitor(rng.below(8))
    stayer = Visitor(8 + rng.below(4))
    has_turn = would_be_told(room, looker, now) is :invited(_)
    if not room.knows(looker) { look_ends[looker] = max(now, at(opens)) + 1m }
    is_looking = now < look_ends[looker]
    match rng.below(8) {
      0..=2 => if is_looking and not has_turn { _ = room.arrive(looker, now) }
      3 | 4 => if is_looking or has_turn { room.depart(looker, now) }
      5 => _ = reply_to(edit room, draw_server_call(edit rng), looker, now)
      6 => _ = room.arrive(stayer, now)
      else => {
        expect (estimate_far_back(room, now) else 0s) >= estimate
        room.depart(stayer, now)
        estimate = 0s
      }
    }

    latest = estimate_far_back(room, now) else 0s
    expect latest >= estimate
    estimate = latest
  }
}
