// All that the countdown decides is who is there at opening.

import waiting_room { Room, Settings, Status, Visitor }

type Call = arrive | poll | enter | depart
type Id = Int where 0 <= it < 8
type Seconds = Int where 0 <= it <= 90
type Step { call: Call, id: Id, pause: Seconds }

const opening = Moment.epoch()

fn replies_to(edit room: Room, steps: [Step], start: Moment) -> List<Status> {
  var now = start, replies = List<Status>()
  for step in steps {
    visitor = Visitor(step.id)
    match step.call {
      :arrive => replies.push(room.arrive(visitor, now))
      :poll => replies.push(room.poll(visitor, now))
      :enter => replies.push(room.enter(visitor, now))
      :depart => room.depart(visitor, now)
    }

    now += 1s * step.pause
  }

  replies
}

// Whatever the countdown held, just visitors 0 to 5 are there at its end.
fn room_after(countdown: [Step]) -> Room {
  end = opening - 1s
  start = end - 1s * countdown.sum(step => step.pause)
  var room = Room(Settings { capacity: 1, opens_at: opening }, [7; 16], start)
  _ = replies_to(edit room, countdown, start)
  for id in 0..6 { _ = room.arrive(Visitor(id), end) }
  for id in 6..8 { room.depart(Visitor(id), end) }
  room
}

test "how the crowd gathered changes no reply after opening" (countdown: [Step], later: [Step]) {
  var busy = room_after(countdown), quiet = room_after([])
  expect replies_to(edit busy, later, opening) == replies_to(edit quiet, later, opening)
}
