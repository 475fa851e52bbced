fn shuffled(ids: [i128], secret: Secret) -> List<Visitor> {
  var visitors = ids.map(id => Visitor(id))
  shuffle(edit visitors, secret)
  visitors
}

test "the order of arrival makes no difference" (ids: List<i128>, secret: Secret) {
  expect shuffled(ids, secret) == shuffled(ids.reversed(), secret)
}

// The ids differ in only their low half, or only their high half.
test "every order is about equally likely" {
  step = each(i128(1), i128(1) << 64)
  var times_seen = Map<List<Visitor>, Int>()
  for round in 0..6000 {
    var secret: Secret = [0; 16]
    secret[..8].copy_from(u64(round).le_bytes())
    times_seen.increment(shuffled([step, 2 * step, 3 * step], secret))
  }

  // The standard deviation is 29.
  expect times_seen.size == 6 and times_seen.all((_, times) => 900 <= times <= 1100)
}
