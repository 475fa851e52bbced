// Restores saves whose checksums are right, but which no room wrote.

import ../tests/helpers { ann, at, bob, cat, dan, empty_room, eve }

// At 0, Ann is inside, Bob is invited, Cat's turn has come unheard, and Dan is in line.
fn true_snapshot() -> Snapshot {
  var room = empty_room(3)
  for visitor in [ann, bob, eve, cat, dan] { _ = room.arrive(visitor, at(0s)) }
  _ = room.enter(ann, at(0s))
  room.depart(eve, at(0s))
  room.snapshot(saved_at: at(0s))
}

fn restored(snapshot: Snapshot) -> Room { Room.restore(envelope.seal(bytes.encode(snapshot))) }

fn Snapshot.add_time(edit self, visitor: Visitor, time: Duration) {
  for edit deadline in @deadlines {
    if deadline.visitor == visitor { deadline.until += time }
  }
}

type Forgery =
  | overfull
  | seated_before_opening
  | paused_in_the_future
  | in_line_twice
  | in_line_and_seated
  | two_deadlines
  | place_with_no_deadline
  | seat_with_no_deadline
  | deadline_with_no_place
  | overdue_in_a_pause
  | lowering_to_zero
  | lowering_to_more
  | lowering_with_a_free_seat

test "a save that breaks a rule is refused" {
  var snapshot = true_snapshot()
  expect restored(snapshot).counts(at(0s)) == Counts { waiting: 1, invited: 2, inside: 1 }
  match each(Forgery.all) {
    :overfull => snapshot.settings = Settings { ..snapshot.settings, capacity: 2 }
    :seated_before_opening => snapshot.settings = Settings {
      ..snapshot.settings,
      opens_at: at(1us),
    }
    :paused_in_the_future => snapshot.paused_at = at(1us)
    :in_line_twice => snapshot.line.push(dan)
    :in_line_and_seated => snapshot.line.push(cat)
    :two_deadlines => snapshot.deadlines.push(snapshot.deadlines[0])
    :place_with_no_deadline => snapshot.line.push(eve)
    :seat_with_no_deadline => snapshot.deadlines.retain(deadline => deadline.visitor != ann)
    :deadline_with_no_place => snapshot.line.clear()
    :overdue_in_a_pause => {
      snapshot.paused_at = at(0s)
      snapshot.add_time(dan, -2m - 1us)
    }
    :lowering_to_zero => snapshot.lowering_to = 0
    :lowering_to_more => snapshot.lowering_to = 4
    :lowering_with_a_free_seat => {
      snapshot.settings.capacity = 4
      snapshot.lowering_to = 2
    }
  }

  expect restored(snapshot) fails :damaged
}

test "a save that gives anyone more time than the settings allow is refused" {
  var snapshot = true_snapshot()
  snapshot.add_time(each(ann, bob, cat, dan), 1us)
  expect restored(snapshot) fails :damaged
}

test "a save that no estimate could be made from is refused" {
  var snapshot = true_snapshot()
  amount = each(-1.0, F64.infinity(), 0.0 / 0.0)
  match each(0, 1, 2) {
    0 => snapshot.learned.hold_seconds = amount
    1 => snapshot.learned.given_up = amount
    else => snapshot.learned.waiting_seconds = amount
  }

  expect restored(snapshot) fails :damaged
}

test "whichever bit of the contents is flipped, the save is refused or its room can be used" {
  var contents = bytes.encode(Snapshot { ..true_snapshot(), lowering_to: each(none, some(2)) })
  bit = each(0..8 * contents.size)
  contents[bit / 8] ^= u8(1) << (bit % 8)
  var room = Room.restore(envelope.seal(contents)) catch :damaged { return }

  room.resume(at(1m))
  for visitor in [ann, bob, cat, dan, eve] { expect room.arrive(visitor, at(1m)) is not :unknown }
  counts = room.counts(at(1m))
  expect counts.invited + counts.inside <= room.settings().capacity
  _ = Room.restore(room.save(at(1m)))
}
