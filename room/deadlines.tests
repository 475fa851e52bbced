fn at(seconds: u16) -> Moment { Moment.from_seconds(seconds) }

test "visitors fall due earliest first, and only once their time has passed" {
  var deadlines = Deadlines()
  deadlines.extend(Visitor(1), at(0), 20s)
  deadlines.extend(Visitor(2), at(0), 10s)
  deadlines.extend(Visitor(3), at(0), 10s)
  expect deadlines.first_overdue(at(10)) is none
  expect deadlines.first_overdue(at(30)) == (Visitor(2), at(10))

  expect deadlines.remove(Visitor(2))?.arrived_at == at(0)
  expect deadlines.first_overdue(at(30)) == (Visitor(3), at(10))
}

test "a deadline moves later, but never earlier" {
  var deadlines = Deadlines()
  for seconds in [u16(10), 20, 15] { deadlines.extend(Visitor(1), at(0), 1s * seconds) }
  expect deadlines.first_overdue(at(30)) == (Visitor(1), at(20))
}

test "removing a deadline says what it was and when its visitor came, and forgets that" {
  var deadlines = Deadlines()
  for seconds in [u16(10), 20, 20, 25] { deadlines.extend(Visitor(1), at(seconds), 1m) }
  expect deadlines.remove(Visitor(1))
    == Deadline { visitor: Visitor(1), until: at(85), arrived_at: at(10) }
  expect deadlines.remove(Visitor(1)) is none

  deadlines.extend(Visitor(1), at(30), 1m)
  expect deadlines.remove(Visitor(1))?.arrived_at == at(30)
}
