// Decides when a visitor should poll again.

import ./settings { Settings }
import ./visitor { Visitor }

// The delay is at most a quarter under its aim, and is only over it to reach `shortest_poll`.
pub spec fn is_about(delay: Duration, aim: Duration, settings: Settings) -> Bool {
  aim - aim / 4 <= delay <= max(aim, settings.shortest_poll)
}

// Those near the front poll often, since a seat is idle until its visitor hears of it.
pub fn delay_in_line(settings: Settings, visitor: Visitor, estimated_wait: Duration) -> Duration {
  claim settings.shortest_poll <= result <= settings.longest_poll
  claim is_about(result, min(estimated_wait / 4, settings.longest_poll), settings)

  spread(settings, visitor, min(estimated_wait / 4, settings.longest_poll))
}

// There's no estimate before opening or in a pause. This doesn't aim at the opening, which would
// bring the whole crowd back in the same second.
pub fn delay_without_estimate(settings: Settings, visitor: Visitor) -> Duration {
  claim settings.shortest_poll <= result <= settings.longest_poll
  claim is_about(result, settings.longest_poll, settings)

  spread(settings, visitor, settings.longest_poll)
}

// Takes up to a quarter off a delay, so that visitors who came together drift apart. It goes by the
// id and not the lottery's draw, which mustn't show before opening.
fn spread(settings: Settings, visitor: Visitor, delay: Duration) -> Duration {
  max(delay - delay / 1024 * Int(u8.wrap(i128(visitor))), settings.shortest_poll)
}
