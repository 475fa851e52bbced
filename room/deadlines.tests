fn at(seconds: u16) -> Moment { Moment.from_seconds(seconds) }

test "visitors fall due earliest first, and only once their time has passed" {
  var deadlines = Deadlines()
  deadlines.extend(Visitor(1), at(20))
  deadlines.extend(Visitor(2), at(10))
  deadlines.extend(Visitor(3), at(10))
  expect deadlines.first_overdue(at(10)) is none
  expect deadlines.first_overdue(at(30)) == (Visitor(2), at(10))

  expect deadlines.remove(Visitor(2)) == 0s
  expect deadlines.first_overdue(at(30)) == (Visitor(3), at(10))
}

test "a deadline moves later, but never earlier" {
  var deadlines = Deadlines()
  for seconds in [u16(10), 20, 15] { deadlines.extend(Visitor(1), at(seconds)) }
  expect deadlines.first_overdue(at(30)) == (Visitor(1), at(20))
}

test "removing a deadline says how far it was extended, and forgets that" {
  var deadlines = Deadlines()
  for seconds in [u16(10), 20, 15, 25] { deadlines.extend(Visitor(1), at(seconds)) }
  expect deadlines.remove(Visitor(1)) == 15s
  expect deadlines.remove(Visitor(1)) is none

  deadlines.extend(Visitor(1), at(30))
  expect deadlines.remove(Visitor(1)) == 0s
}
