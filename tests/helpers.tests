// What several of the tests share.

import random
import waiting_room { Counts, Room, Secret, Settings, Status, Visitor }

pub const ann = Visitor(1)
pub const bob = Visitor(2)
pub const cat = Visitor(3)
pub const dan = Visitor(4)
pub const eve = Visitor(5)

pub const secret: Secret = [7; 16]

pub fn at(time: Duration) -> Moment { Moment.epoch() + time }

// It's made an hour before 0, so that visitors can come early.
pub fn empty_room(capacity: Size = 1, opens: Duration = 0s) -> Room {
  Room(Settings { capacity, opens_at: at(opens) }, secret, at(-1h))
}

// Has one seat, which Ann took when the doors opened at 0.
pub fn full_room() -> Room {
  var room = empty_room()
  _ = room.arrive(ann, at(0s))
  _ = room.enter(ann, at(0s))
  room
}

// Has one seat. Ann is inside, and Bob and then Cat joined the line at these times.
pub fn room_with_a_line(bob_came: Duration = 0s, cat_came: Duration = 0s) -> Room {
  var room = full_room()
  _ = room.arrive(bob, at(bob_came))
  _ = room.arrive(cat, at(cat_came))
  room
}

pub fn counts(waiting: Size, invited: Size, inside: Size) -> Counts {
  Counts { waiting, invited, inside }
}

// These are few, so that a drawn change often fills the room, or is less than the seats in use.
pub type FewSeats = Int where 0 <= it <= 6
pub type Call = arrive | poll | enter | depart | pause | resume | restart | set_capacity(FewSeats)

pub type VisitorCall = Call where it is :arrive | :poll | :enter | :depart

const visitor_calls: [Call; 8] = [:arrive, :arrive, :arrive, :poll, :poll, :enter, :enter, :depart]
const server_calls: [Call; 5] = [:pause, :restart, :resume, :resume, :resume]

pub fn draw_visitor_call(edit rng: random.Rng) -> Call { visitor_calls[rng.below(8)] }

// Most of these resume, so that the room is usually running.
pub fn draw_server_call(edit rng: random.Rng) -> Call { server_calls[rng.below(5)] }

// Draws one of this many visitors. Like a server's ids, theirs use all 128 bits.
pub fn draw_visitor(edit rng: random.Rng, crowd: Size) -> Visitor {
  Visitor(i128(rng.below(crowd)) *% 0x5851_f42d_4c95_7f2d_1405_7b7e_f767_814f)
}

// A call that has no reply gives `unknown`.
pub fn reply_to(edit room: Room, call: Call, visitor: Visitor, now: Moment) -> Status {
  match call {
    :arrive => return room.arrive(visitor, now)
    :poll => return room.poll(visitor, now)
    :enter => return room.enter(visitor, now)
    :depart => room.depart(visitor, now)
    :pause => room.pause(now)
    :resume => room.resume(now)
    :restart => room = Room.restore(room.save(now))
    :set_capacity(0) => { expect room.set_capacity(0, now) fails :zero }
    :set_capacity(capacity) => room.set_capacity(capacity, now)
  }

  :unknown
}
