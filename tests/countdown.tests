// All that the countdown decides is who is there at opening.

import waiting_room { Room, Settings, Visitor }
import ./helpers { VisitorCall, at, reply_to, secret }

type Id = Int where 0 <= it < 8
type Seconds = Int where 0 <= it <= 90

// The next step comes `gap` after this one.
type Step { call: VisitorCall, id: Id, gap: Seconds }

// The doors open at 0. Whatever the countdown held, just visitors 0 to 5 are there at its end.
fn room_after(countdown: [Step]) -> Room {
  end = at(-1s)
  var now = end - 1s * countdown.sum(step => step.gap)
  var room = Room(Settings { capacity: 1, opens_at: at(0s) }, secret, now)
  for step in countdown {
    _ = reply_to(edit room, step.call, Visitor(step.id), now)
    now += 1s * step.gap
  }

  for id in 0..6 { _ = room.arrive(Visitor(id), end) }
  for id in 6..8 { room.depart(Visitor(id), end) }
  room
}

test "how the crowd gathered changes no reply after opening" (countdown: [Step], later: [Step]) {
  var busy = room_after(countdown), quiet = room_after([]), now = at(0s)
  for step in later {
    expect reply_to(edit busy, step.call, Visitor(step.id), now)
      == reply_to(edit quiet, step.call, Visitor(step.id), now)
    now += 1s * step.gap
  }
}
