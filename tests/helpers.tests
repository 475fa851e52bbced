// What the tests of pausing and of saving share.

import waiting_room { Counts, Room, Settings, Status, Visitor }

pub const ann = Visitor(1)
pub const bob = Visitor(2)
pub const cat = Visitor(3)

pub fn at(time: Duration) -> Moment { Moment.epoch() + time }

pub fn empty_room(capacity: Size = 1, opens: Duration = 0s) -> Room {
  Room(Settings { capacity, opens_at: at(opens) }, [7; 16], at(0s))
}

// Has one seat, which Ann took when the doors opened at 0.
pub fn full_room() -> Room {
  var room = empty_room()
  _ = room.arrive(ann, at(0s))
  _ = room.enter(ann, at(0s))
  room
}

pub fn counts(waiting: Size, invited: Size, inside: Size) -> Counts {
  Counts { waiting, invited, inside }
}
