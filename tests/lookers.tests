// Someone who only takes a look, and never hears of a seat, shortens nobody's estimate.

import waiting_room { Visitor }
import ./helpers { ann, at, bob, counts, dan, empty_room }

// Returns the estimate of position 800, three minutes after 200 seats opened to 1,000 who stay.
fn estimate_after_crowd(lookers: Size) -> Duration {
  var room = empty_room(200, opens: 60s)
  stayers = List.filled_by(1000, id => Visitor(id))
  for visitor in stayers { _ = room.arrive(visitor, at(0s)) }
  for index in 0..lookers {
    _ = room.arrive(Visitor(1000 + index), at(60s * index / lookers))
  }

  for seconds in 60..=240 by 10 {
    for visitor in stayers { _ = room.enter(visitor, at(1s * seconds)) }
  }

  expect room.counts(at(240s)) == counts(800, 0, 200)
  for visitor in stayers {
    if room.poll(visitor, at(240s)) is :waiting(800, wait, _) { return wait }
  }

  panic("someone is last in line")
}

test "a crowd that looks just before opening doesn't shorten the estimates" {
  expect estimate_after_crowd(0) == 2743s
  expect 2400s <= estimate_after_crowd(each(1000, 9000)) <= 2743s
}

test "a turn that goes to someone who only looked doesn't shorten an estimate" {
  departs = each(none, some(70), some(120))
  var room = empty_room(opens: 60s)
  _ = room.arrive(dan, at(0s))
  for visitor in [ann, bob] { _ = room.arrive(visitor, at(60s)) }
  for seconds in 60..=180 by 10 {
    if departs == seconds { room.depart(dan, at(1s * seconds)) }
    for visitor in [ann, bob] { _ = room.enter(visitor, at(1s * seconds)) }
  }

  expect room.poll(ann, at(180s)) is :inside(_)
  expect room.poll(bob, at(180s)) is :waiting(1, wait, _) and 600s <= wait <= 606s
}

// With one seat, each that comes free takes 1/22 off the estimate.
test "an invitation that was told of and went unused counts as a seat that came free" {
  var room = empty_room()
  expect room.arrive(dan, at(0s)) is :invited(_)
  if each(false, true) { room.depart(dan, at(180s)) }
  _ = room.arrive(ann, at(181s))
  expect room.arrive(bob, at(181s)) is :waiting(1, wait, _) and wait == 581s
}

test "the unheard turn of someone who had waited a minute counts as a seat that came free" {
  var room = empty_room()
  for visitor in [ann, dan] { _ = room.arrive(visitor, at(0s)) }
  expect room.poll(dan, at(60s)) is :waiting(1, _, _)
  room.depart(ann, at(60s))
  if each(false, true) { room.depart(dan, at(180s)) }
  _ = room.arrive(ann, at(181s))
  expect room.arrive(bob, at(181s)) is :waiting(1, wait, _) and wait == 555s
}
