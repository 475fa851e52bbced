// How a waiting room is set up.
pub data Settings {
  // The most sessions and open invitations that there may be, taken together.
  capacity: Size,
  // When the doors open. Nobody is invited before then.
  opens_at: Moment,
} where capacity >= 1, "capacity must be at least 1"
