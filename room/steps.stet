// What each of the room's private steps may change. The proofs of the rules are built from these.

part of waiting_room

// Only those whose time ran out are gone, and the rest have what they had.
spec fn Room.only_dropped_overdue(self, was: Room) -> Bool {
  @line.is_rest_of(was.line) and every visitor: Visitor {
    if @knows(visitor) {
      @deadlines.until.get(visitor) == was.deadlines.until.get(visitor)
        and @seats.get(visitor) == was.seats.get(visitor)
    } else {
      not was.is_kept_until(visitor, @now)
    }
  }
}

// The visitor is gone, those behind them have moved up, and nobody else was touched.
spec fn Room.only_forgot(self, visitor: Visitor, was: Room) -> Bool {
  @now == was.now
    and not @knows(visitor)
    and @deadlines.until.size == was.deadlines.until.size - Int(was.knows(visitor))
    and @line.is_without(visitor, was.line)
    and @deadlines.matches_apart_from(visitor, was.deadlines)
    and every other: Visitor {
      other == visitor or @seats.get(other) == was.seats.get(other)
    }
}

// Some number of visitors went from the front of the line to seats, and the rest moved up.
spec fn Room.only_seated_the_front(self, was: Room) -> Bool {
  count = was.line.size() - @line.size()
  count >= 0
    and @now == was.now
    and @settings == was.settings
    and @secret == was.secret
    and @paused_at == was.paused_at
    and identical(@deadlines, was.deadlines)
    and every visitor: Visitor {
      rank = was.line.rank(visitor)
      @line.rank(visitor) == max(rank - count, -1)
        and @seats.get(visitor)
          == if 0 <= rank < count { some(:reserved) } else { was.seats.get(visitor) }
    }
}

// The line is as it was, nobody else was touched, and the visitor has lost nothing.
spec fn Room.only_renewed(self, visitor: Visitor, was: Room) -> Bool {
  @now == was.now
    and identical(@line, was.line)
    and @seats.size == was.seats.size
    and @deadlines.matches_apart_from(visitor, was.deadlines)
    and (every other: Visitor {
      other == visitor or @seats.get(other) == was.seats.get(other)
    })
    and (if was.knows(visitor) { @kept_promises_to(visitor, was) } else { not @knows(visitor) })
}
