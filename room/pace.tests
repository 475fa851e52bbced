const full = Occupancy { capacity: 10, seated: 10, in_line: 1000 }

// Expects sessions of 10 minutes.
fn new_pace() -> Pace {
  Pace(Settings { capacity: 10, opens_at: Moment.epoch(), typical_session: 10m }, Moment.epoch())
}

// Runs the full room for four hours.
fn pace_after(seats_freed_per_minute: Int, given_up_per_minute: Int) -> Pace {
  var pace = new_pace()
  for second in 1..=4 * 3600 {
    pace.pass_time(Moment.from_seconds(second), full)
    if second * seats_freed_per_minute % 60 < seats_freed_per_minute { pace.note_seat_freed(full) }
    if second * given_up_per_minute % 60 < given_up_per_minute { pace.note_given_up() }
  }

  pace
}

test "at first, the estimate goes by the typical session" {
  expect new_pace().wait_at(1, full) == 1m and new_pace().wait_at(90, full) == 90m
}

test "the estimate learns how fast seats really come free" {
  expect 29m <= pace_after(2, 0).wait_at(60, full) <= 31m
}

// If 1% of those ahead give up each minute, and one is invited, then 100 take 69 minutes.
test "the estimate allows for those ahead who will give up" {
  expect 66m <= pace_after(1, 10).wait_at(100, full) <= 72m
}

test "the estimate grows while no seat comes free" { expect pace_after(0, 0).wait_at(1, full) > 5m }

test "a wait that's too long to express is as good as forever" {
  forever = Duration.from_seconds(Int.max_value())
  settings = Settings { capacity: 1, opens_at: Moment.epoch(), typical_session: forever }
  one_seat = Occupancy { capacity: 1, seated: 1, in_line: 1_000_000_000 }
  expect Pace(settings, Moment.epoch()).wait_at(1_000_000_000, one_seat) == forever
}
