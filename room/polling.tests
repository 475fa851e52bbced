const defaults = Settings { capacity: 1, opens_at: Moment.epoch() }

test "the nearer the front, the sooner the next poll" {
  expect delay_in_line(defaults, Visitor(0), 1s) == 2s
  expect delay_in_line(defaults, Visitor(0), 1m) == 15s
  expect delay_in_line(defaults, Visitor(0), 5h) == 30s
}

test "visitors who came together are told different times" {
  delays = List.filled_by(256, id => delay_without_estimate(defaults, Visitor(id)))
  expect Set.of(delays).size == 256
  expect delays.all(delay => 22.5s <= delay <= 30s)
}
