// The slow model's estimated waits and times to poll. It shares no code with the library.

import waiting_room { Settings, Visitor }

// What has been seen of the room so far. All amounts of time are in seconds.
pub type Observer {
  settings: Settings,
  watched_until: Moment,
  // The time for which the latest seats were held, in all. At first each had a typical session.
  seat_time: F64,
  // These two fade as time passes.
  line_time: F64 = 0.0,
  quitters: F64 = 0.0,
}

fn latest_seats(settings: Settings) -> F64 { F64(2 * settings.capacity + 20) }

pub fn Observer.new(settings: Settings, now: Moment) -> Observer {
  seat_time = settings.typical_session.float_seconds() * latest_seats(settings)
  Observer { settings, watched_until: now, seat_time }
}

pub fn Observer.watch_until(edit self, time: Moment, in_line: Int, seated: Int) {
  seconds = (time - @watched_until).float_seconds()
  fade = (-seconds / (30.0 * 60.0)).exp()
  if seated <= @settings.capacity { @seat_time += F64(seated) * seconds }
  open_for = max(time, @settings.opens_at) - max(@watched_until, @settings.opens_at)
  @line_time = fade * @line_time + F64(in_line) * open_for.float_seconds()
  @quitters *= fade
  @watched_until = time
}

pub fn Observer.look_away_until(edit self, time: Moment) { @watched_until = time }

pub fn Observer.see_capacity(edit self, capacity: Size) {
  per_seat = @seat_time / latest_seats(@settings)
  @settings.capacity = capacity
  @seat_time = per_seat * latest_seats(@settings)
}

pub fn Observer.see_leave(
  edit self,
  frees_seat: Bool,
  was_told: Bool,
  waited: Duration,
  seated: Int,
) {
  only_looked = waited < 1m
  if only_looked and not was_told { return }
  if frees_seat {
    if seated <= @settings.capacity { @seat_time -= @seat_time / latest_seats(@settings) }
  } else {
    @quitters += 1.0
  }
}

// The library rounds differently along the way, so it may be off by one part in a million.
pub fn Observer.expect_wait(self, position: Int, seated: Int, wait: Duration) {
  seats_per_second = F64(@settings.capacity) * latest_seats(@settings) / @seat_time
  quit_rate = @quitters / (@line_time + 3600.0)
  if_all_stay = F64(position) / seats_per_second
  quitting = quit_rate * if_all_stay
  var seconds = if_all_stay * if quitting == 0.0 { 1.0 } else { quitting.log1p() / quitting }
  if seated > @settings.capacity {
    share_to_go = F64(seated - @settings.capacity) / F64(seated)
    seconds += share_to_go * @seat_time / latest_seats(@settings)
  }

  expect whole_seconds(seconds * 0.999_999) <= wait <= whole_seconds(seconds * 1.000_001)
}

fn whole_seconds(seconds: F64) -> Duration { 1s * seconds.ceil().to_int_clamped(low: 1) }

// There's no estimated wait before opening or in a pause.
pub fn poll_after(settings: Settings, visitor: Visitor, wait: Duration?) -> Duration {
  var delay = settings.longest_poll
  if wait is some(time) and time / 4 < delay { delay = time / 4 }
  delay -= delay / 1024 * Int(i128(visitor) & 255)
  if delay < settings.shortest_poll { settings.shortest_poll } else { delay }
}
