import codec
import waiting_room { Room, Visitor }
import ./helpers { at, bob, cat, counts, empty_room, full_room, room_with_a_line }

test "a restored room has the estimates that were learned before the save" {
  var room = full_room()
  _ = room.arrive(bob, at(0s))
  expect room.poll(bob, at(60s)) is :waiting(1, wait, _) and wait == 603s
  var restored = Room.restore(room.save(at(60s)))
  restored.resume(at(3660s))
  expect restored.poll(bob, at(3660s)) is :waiting(1, wait, _) and wait == 603s
}

// Bob's place lasts until 130 s, and Cat's until 131 s.
test "a save keeps those who had time left, and gives them no more in the running room" {
  var room = room_with_a_line(bob_came: 10s, cat_came: 11s)
  var restored = Room.restore(room.save(at(131s)))
  restored.resume(at(5000s))
  expect restored.poll(bob, at(5001s)) is :unknown
  expect restored.poll(cat, at(5001s)) is :waiting(1, _, _)
  expect room.poll(cat, at(132s)) is :unknown
}

test "a room that's resumed by a clock that's behind goes by the time of its save" {
  var room = full_room()
  _ = room.arrive(bob, at(0s))
  var restored = Room.restore(room.save(at(100s)))
  restored.resume(at(50s))

  var later = copy restored
  expect restored.poll(bob, at(220s)) is :waiting(1, _, _)
  expect later.poll(bob, at(221s)) is :unknown
}

test "a room that was saved before opening has the same shuffle" {
  var room = empty_room(opens: 100s)
  five = List.filled_by(5, id => Visitor(id + 10))
  fay = Visitor(6)
  for visitor in five { _ = room.arrive(visitor, at(50s)) }
  var restored = Room.restore(room.save(at(60s)))
  expect restored.poll(five[0], at(70s)) is :paused(none, _)
  expect restored.arrive(fay, at(200s)) is :paused(some(6), _)
  restored.resume(at(300s))

  var positions = List<Size>()
  for visitor in five {
    status = restored.poll(visitor, at(300s))
    if room.poll(visitor, at(100s)) is :waiting(position, _, _) {
      expect status is :waiting(same, _, _) and same == position
      positions.push(position)
    } else {
      expect status == :invited(at(480s))
    }
  }

  expect positions.sorted() == [1, 2, 3, 4]
  expect restored.poll(fay, at(300s)) is :waiting(5, _, _)
}

test "a save that's cut short, lengthened or has any bit flipped is refused" {
  save = room_with_a_line(bob_came: 10s, cat_came: 11s).save(at(131s))
  _ = Room.restore(save)
  for size in 0..save.size { expect Room.restore(save[..size]) fails _ }
  for byte in 0..256 { expect Room.restore(save + [u8(byte)]) fails :damaged }
  for bit in 0..8 * save.size {
    var flipped = copy save
    flipped[bit / 8] ^= u8(1) << (bit % 8)
    expect Room.restore(flipped) fails _
  }
}

// An earlier version saved this at 131 s. Ann was inside, and Bob and Cat had joined the line at
// 10 s and 11 s. Later versions have to restore it too.
test "a save in format 1 is restored" {
  hex = [
    "77616974696e6720726f6f6d2073617665018afc016d0f0e1331141a4e214e46b232b7d1c83af262",
    "0203500707070707070707070707070707070788942b8a903b9391a5cfb137bc29e46fed001b80c3",
    "c9011b0095ba0a011b00e9a4351b000e27071a80841e1b0046c3231bc0e6ce07e0e01ac0d8a76201",
    "c0242c83464b50501082e2000000000000f03fe20000000000c48240e20000000000000000a30362",
    "8bfa9b71ba1a8096981b80a4bf07021ac0d8a71bc0e6ce0703001b00e9a435018837b0f33f6ad9ce",
  ].join("")
  var room = Room.restore(codec.from_hex(hex) else panic("it's all hex"))
  room.resume(at(5000s))
  expect room.poll(cat, at(5000s)) is :waiting(1, wait, _) and wait == 606s
  expect room.counts(at(5769s)) == counts(0, 0, 1)
  expect room.counts(at(5770s)) == counts(0, 0, 0)
}

// An earlier version saved this at 20 s. Four seats were in use and had been cut to two at 0, and
// visitor 5 was in line.
test "a save from partway through a cut is restored" {
  hex = [
    "77616974696e6720726f6f6d2073617665018bfc016d0f0e1331141a4e214e46b232b78cc7d1c83a",
    "f26105500707070707070707070707070707070788942b8a903b9391a5cfb137bc29e46fed001b80",
    "c3c9011b0095ba0a041b00e9a4351b000e27071a80841e1b0046c3231b002d3101e0e0006801c024",
    "2c02c0242c03c0242c04c0242c0283464b50501082e20000000000000000e20000000000c08240e2",
    "0000000000000000a503628bfa9b71ba001b000e270705001b00e9a43501001b00e9a43502001b00",
    "e9a43503001b00e9a4350456f42313c3ece5d7",
  ].join("")
  var room = Room.restore(codec.from_hex(hex) else panic("it's all hex"))
  room.resume(at(500s))
  expect room.counts(at(500s)) == counts(1, 0, 4)
  expect room.poll(Visitor(5), at(500s)) is :waiting(1, wait, _) and wait == 600s
}
