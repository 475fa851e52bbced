// Takes a crowded room through pauses and restarts, and looks for any harm that they did.

import random
import waiting_room { Room, Settings, Status, Visitor }
import ./helpers {
  Call, at, counts, draw_server_call, draw_visitor, draw_visitor_call, empty_room, reply_to, secret,
}

type Step { call: Call, visitor: Visitor, time: Duration }

// Forty visitors make these calls, about 1.5 s apart.
fn drawn_steps(edit rng: random.Rng, start: Duration, count: Size) -> List<Step> {
  var time = start, steps = List<Step>()
  for _ in 0..count {
    time += 1ms * rng.below(3000)
    visitor = draw_visitor(edit rng, 40)
    steps.push(Step { call: draw_visitor_call(edit rng), visitor, time })
  }

  steps
}

fn crowded_room(opens: Duration) -> Room {
  Room(Settings { capacity: 5, opens_at: at(opens), session_idle: 4m }, secret, at(0s))
}

// Unlike the model, this allows the estimates no rounding.
test "a restored room answers exactly as one that was paused when it was saved" {
  var rng = random.new(each(1..=10)), restarted = crowded_room(5m), paused = crowded_room(5m)
  has_changes = each(false, true)
  for step in drawn_steps(edit rng, 0s, 2000) {
    var call = if rng.below(10) == 0 { draw_server_call(edit rng) } else { step.call }
    if has_changes and rng.below(50) == 0 { call = :set_capacity(rng.below(7)) }

    // The clock sometimes steps back.
    now = at(step.time - 1s * rng.below(3))
    expect reply_to(edit restarted, call, step.visitor, now)
      == reply_to(edit paused, if call is :restart { :pause } else { call }, step.visitor, now)
    expect restarted.counts(now) == paused.counts(now)
  }
}

fn moved_back(status: Status, time: Duration) -> Status {
  match status {
    :invited(until) => :invited(until - time)
    :inside(until) => :inside(until - time)
    else => status
  }
}

test "neither the length of a pause nor the polls in it change any later reply" {
  var rng = random.new(each(1..=10)), short = crowded_room(0s)
  before = drawn_steps(edit rng, 0s, 300)
  for step in before {
    _ = reply_to(edit short, step.call, step.visitor, at(step.time))
  }

  start = before[299].time
  short.pause(at(start))

  var long = copy short
  length = each(1s, 3m, 1000h)
  for step in before[280..] { _ = long.enter(step.visitor, at(start + length / 2)) }
  short.resume(at(start))
  long.resume(at(start + length))
  for step in drawn_steps(edit rng, start, 300) {
    expect moved_back(reply_to(edit long, step.call, step.visitor, at(step.time + length)), length)
      == reply_to(edit short, step.call, step.visitor, at(step.time))
  }
}

test "an outage costs none of 3,000 visitors their place, their seat or their estimate" {
  var room = empty_room(200, opens: 1m)
  crowd = List.filled_by(3000, id => Visitor(id))
  for visitor in crowd { _ = room.arrive(visitor, at(0s)) }
  before = crowd.map(visitor => room.enter(visitor, at(2m)))

  _ = reply_to(edit room, each(Call.pause, Call.restart), crowd[0], at(2m))
  length = each(3m, 24h)
  room.resume(at(2m + length))
  expect room.counts(at(2m + length)) == counts(2800, 0, 200)
  expect crowd.map(visitor => moved_back(room.poll(visitor, at(2m + length)), length)) == before
}
