// Learns how fast the line moves, to estimate waits. Nothing here affects who gets in.

import ./settings { Settings }

// How long it takes for what was seen of people giving up to fade to about a third of its weight.
const memory_seconds = 1800.0

// It's assumed that this much waiting was seen with nobody giving up, so that the first few who do
// can't make the line look as if it's melting away.
const assumed_waiting_seconds = 3600.0

pub type Pace {
  counted_until: Moment,
  // A moving average of how long a seat is held, by sessions and by unused invitations alike.
  hold_seconds: F64,
  // How many have given up lately, and how long everyone has spent in line over the same period.
  given_up: F64 = 0.0,
  waiting_seconds: F64 = 0.0,
}

// The part of a Pace that the settings and the time don't give.
pub data Learned { hold_seconds: F64, given_up: F64, waiting_seconds: F64 }

// How full the room is. More can be seated than the capacity after a cut.
pub data Occupancy { capacity: Size, seated: Size, in_line: Size }

// It only starts to learn at opening, since a countdown says nothing of people's patience in line.
pub fn Pace.new(settings: Settings, now: Moment) -> Pace {
  Pace {
    counted_until: max(now, settings.opens_at),
    hold_seconds: settings.typical_session.float_seconds(),
  }
}

pub fn Pace.learned(self) -> Learned {
  Learned { hold_seconds: @hold_seconds, given_up: @given_up, waiting_seconds: @waiting_seconds }
}

// Returns none if an amount is negative or isn't finite, since no estimate could be made from it.
pub fn Pace.from_learned(learned: Learned, settings: Settings, now: Moment) -> Pace? {
  Learned { hold_seconds, given_up, waiting_seconds } = learned
  amounts = [hold_seconds, given_up, waiting_seconds]
  if not amounts.all(amount => amount.is_finite() and amount >= 0.0) { return none }
  Pace { ..Pace(settings, now), hold_seconds, given_up, waiting_seconds }
}

// Records that the room was this full from the last call until now.
pub fn Pace.pass_time(edit self, now: Moment, room: Occupancy) {
  if now < @counted_until { return }
  seconds = (now - @counted_until).float_seconds()
  @counted_until = now

  // A seat's time counts as it passes. If it only counted at the end, the first sessions to finish,
  // which are the short ones, would pass for typical.
  if learns_hold_time(room) {
    @hold_seconds += seconds * F64(room.seated) / seats_averaged(room)
  }

  fade = (-seconds / memory_seconds).exp()
  @given_up *= fade
  @waiting_seconds = @waiting_seconds * fade + seconds * F64(room.in_line)
}

// Leaves the time since the last call uncounted.
pub fn Pace.skip_to(edit self, now: Moment) { @counted_until = max(@counted_until, now) }

// Records that a seat came free, in a room that was this full until then.
pub fn Pace.note_seat_freed(edit self, room: Occupancy) {
  if learns_hold_time(room) { @hold_seconds *= 1.0 - 1.0 / seats_averaged(room) }
}

// Records that someone gave up waiting in line.
pub fn Pace.note_given_up(edit self) { @given_up += 1.0 }

// Estimates the time until the visitor at this position is invited, in whole seconds.
pub fn Pace.wait_at(self, position: Size, room: Occupancy) -> Duration {
  claim result >= 1s

  capacity = F64(room.capacity)
  if_all_stay = F64(position) * @hold_seconds / capacity

  // With n ahead, the line moves at capacity / hold_seconds + n * give_up_rate. Adding up the time
  // that each step takes gives a logarithm, which is too imprecise to use when it hardly matters.
  give_up_rate = @given_up / (@waiting_seconds + assumed_waiting_seconds)
  thinning = give_up_rate * if_all_stay
  seconds = if thinning < 0.000_001 { if_all_stay } else { (1.0 + thinning).ln() / give_up_rate }

  // After a cut, the line stands still until the extra seats are gone. This takes it that all the
  // seats in use end evenly, over the time that one is held.
  extra_seats = F64(max(room.seated - room.capacity, 0))
  cut_seconds = @hold_seconds * extra_seats / (capacity + extra_seats)

  Duration.from_seconds((seconds + cut_seconds).ceil().to_int_clamped(low: 1))
}

// After a cut, seats end and none begin until the extra ones are gone. There may be many more of
// them than the average spans, so counting them would make a seat look as if it's hardly held.
fn learns_hold_time(room: Occupancy) -> Bool { room.seated <= room.capacity }

// About how many of the latest seats the average is of. Sessions that begin together at opening
// tend to end together, so it spans more than one roomful.
fn seats_averaged(room: Occupancy) -> F64 { 2.0 * F64(room.capacity) + 20.0 }
