import ../tests/helpers { at }

test "visitors fall due earliest first, and only once their time has passed" {
  var deadlines = Deadlines()
  deadlines.extend(Visitor(1), at(0s), 20s)
  deadlines.extend(Visitor(2), at(0s), 10s)
  deadlines.extend(Visitor(3), at(0s), 10s)
  expect deadlines.first_overdue(at(10s)) is none
  expect deadlines.first_overdue(at(30s)) == (Visitor(2), at(10s))

  expect deadlines.remove(Visitor(2))?.arrived_at == at(0s)
  expect deadlines.first_overdue(at(30s)) == (Visitor(3), at(10s))
}

test "a deadline moves later, but never earlier" {
  var deadlines = Deadlines()
  for length in [10s, 20s, 15s] { deadlines.extend(Visitor(1), at(0s), length) }
  expect deadlines.first_overdue(at(30s)) == (Visitor(1), at(20s))
}

test "removing a deadline says what it was and when its visitor came, and forgets that" {
  var deadlines = Deadlines()
  for time in [10s, 20s, 20s, 25s] { deadlines.extend(Visitor(1), at(time), 1m) }
  expect deadlines.remove(Visitor(1))
    == Deadline { visitor: Visitor(1), until: at(85s), arrived_at: at(10s) }
  expect deadlines.remove(Visitor(1)) is none

  deadlines.extend(Visitor(1), at(30s), 1m)
  expect deadlines.remove(Visitor(1))?.arrived_at == at(30s)
}
