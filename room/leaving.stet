// What the estimates learn when someone leaves. `lesson_from` is the whole rule, and nothing here
// affects who gets in.

part of waiting_room

// Many visitors take a look and leave at once, which says nothing of the patience of those who
// stay, or of how long a seat is held. A look is any time in line that's shorter than this.
const quick_look = 1m

type Exit = departed | lapsed

// What a visitor had when they left. Someone who was in line has no seat.
type Leaver { seat: Seat?, deadline: Deadline }

type Lesson = seat_came_free | gave_up | nothing

// Removes a visitor, if they're here, and lets the estimates learn from it.
fn Room.see_off(edit self, visitor: Visitor, exit: Exit) {
  claim @only_forgot(visitor, old self)
  claim not @is_paused() or identical(@pace, old @pace)

  before = @occupancy()
  leaver = @forget(visitor) else return
  match @lesson_from(leaver, exit) {
    :seat_came_free => @pace.note_seat_freed(before)
    :gave_up => @pace.note_given_up()
    :nothing => {}
  }
}

fn Room.lesson_from(self, leaver: Leaver, exit: Exit) -> Lesson {
  // Someone who leaves in a pause may be leaving because of it.
  if @is_paused() { return :nothing }

  // A seat that its visitor was told of always counts, whether or not they used it.
  if leaver.seat is some(:invited | :inside) { return :seat_came_free }

  // The rest only count if they did more than take a look. The countdown isn't time in line, since
  // they had no position yet. Nor is a pause, which `after_pause` has taken out of their arrival.
  last_seen = @last_seen_in_line(leaver, exit) else return :nothing
  stayed = last_seen - max(leaver.deadline.arrived_at, @settings.opens_at)
  if stayed < quick_look { return :nothing }

  if leaver.seat is none { :gave_up } else { :seat_came_free }
}

// Returns the last time that the visitor is known to have been waiting, or none if they never came
// back after a pause, since they may have left because of it.
fn Room.last_seen_in_line(self, leaver: Leaver, exit: Exit) -> Moment? {
  // Departing from the line shows that they waited until now. Once their turn has come it doesn't,
  // or a looker's late sign-out would count as a seat that came free.
  if exit is :departed and leaver.seat is none { return @now }

  // A call in line sets the deadline `max_absence` ahead, and a turn that comes unheard doesn't
  // move it. So neither the room nor a save has to keep the time of the call as well.
  renewed_at = leaver.deadline.until - @settings.max_absence

  // Resuming renews every place in the same way, so a deadline that runs from then isn't from a
  // call. A poll at that very moment leaves the deadline as it was, and so isn't coming back.
  if @resumed_at == renewed_at { none } else { renewed_at }
}
