// How a waiting room is set up.
pub data Settings {
  // How many seats are given out, to sessions and open invitations taken together. This alone can
  // be changed later, by `Room.set_capacity`.
  capacity: Size,
  // When the doors open. Nobody is invited before then.
  opens_at: Moment,
  // A first guess at how long a seat is held, which includes `session_idle` for those who don't
  // sign out. Estimated waits start from it, and then learn.
  typical_session: Duration = 10m,
  // The least time that a visitor is told to leave between polls.
  shortest_poll: Duration = 2s,
  // The most time that a visitor is told to leave between polls.
  longest_poll: Duration = 30s,
  // How long a place is kept after the visitor's last call.
  max_absence: Duration = 2m,
  // How long a visitor has to enter, from the first reply that says they're invited.
  invitation_time: Duration = 3m,
  // How long a session lasts after the visitor's last call.
  session_idle: Duration = 15m,
}
  where capacity >= 1, "capacity must be at least 1",
    0s < shortest_poll <= longest_poll, "shortest_poll must be positive, and at most longest_poll",
    // Or else one lost poll could cost a place.
    longest_poll <= max_absence / 2, "max_absence must be at least twice longest_poll",
    // Or else a visitor who missed their invitation's reply could lose it in a brief absence.
    invitation_time >= max_absence, "invitation_time must be at least max_absence",
    session_idle > 0s, "session_idle must be positive",
    typical_session > 0s, "typical_session must be positive"
