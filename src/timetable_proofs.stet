// What the claims about line starts are written in, and what's proved of the line as a whole.
// Nothing here runs.
part of timetable

// `line_start`, for claims.
pub spec fn line_start_micros(morning: Morning, round: Round, ticket: Int, now: Moment) -> Int {
  earliest = max(morning.plan.opens_at, now)
  micros_after(earliest, total_wait_ms(morning, round, ticket, earliest))
}

// The sum of `wait_ms`, for claims, where it can't overflow.
pub spec fn total_wait_ms(morning: Morning, round: Round, ticket: Int, earliest: Moment) -> Int {
  morning.landings.values()
    .sum(other => wait_for_boat(morning.plan, other, round, ticket, earliest))
}

// Whether this is one of the morning's turns, with the right times.
pub spec fn is_slot_of(morning: Morning, slot: Slot, now: Moment) -> Bool {
  due = micros_after(slot.start, length_ms(morning.plan, slot.turn.boxes))
  morning.landings.get(slot.boat)?.turn(slot.round) == slot.turn and match slot.turn.stage {
    :waiting => slot.start.micros() == line_start_micros(morning, slot.round, slot.turn.ticket, now)
      and slot.end.micros() == due
    :unloading(since) => slot.start == since and slot.end.micros() == max(due, now.micros())
    :finished(since, until) => slot.start == since and slot.end == until
  }
}

// ## What a change does to the others' waits

// Whether every boat but `changed` has the same turns in `after`, and its first one starts no
// later.
pub spec fn delays_no_first_turn(
  before: Morning,
  after: Morning,
  changed: Str,
  now: Moment,
) -> Bool {
  every boat, landing in before.landings {
    if boat != changed {
      after.landings.get(boat) == landing
        and if landing.first is some(turn) {
          total_wait_ms(after, :first, turn.ticket, now)
            <= total_wait_ms(before, :first, turn.ticket, now)
        }
    }
  }
}

// Whether, if this boat hasn't begun unloading and `boxes` fit in its first turn, each first turn
// behind it starts earlier in `after` by all the time that's saved.
pub spec fn brings_forward(before: Morning, after: Morning, boat: Str, boxes: Int) -> Bool {
  if before.landings.get(boat) is some(landing)
      and not landing.has_begun()
      and landing.first is some(turn)
      and boxes <= turn.boxes {
    saved = length_ms(before.plan, turn.boxes - boxes)
    every ticket: Int {
      every now: Moment {
        if ticket > turn.ticket {
          total_wait_ms(after, :first, ticket, now)
            == total_wait_ms(before, :first, ticket, now) - saved
        }
      }
    }
  } else {
    true
  }
}

// Whether, now that this boat's count is cleared, each first turn behind it waits longer by just
// the boxes that the count had taken off its first turn. No other wait for a first turn changes,
// and nor does any other boat's landing.
pub spec fn clearing_costs_only_its_boxes(before: Morning, after: Morning, boat: Str) -> Bool {
  was = before.landings.get(boat) else return false
  turn = after.landings.get(boat)?.first else return false
  lost = length_ms(before.plan, was.declared - (was.first?.boxes else 0))
  (every other: Text {
    other == boat or after.landings.get(other) == before.landings.get(other)
  })
    and every ticket: Int {
      every now: Moment {
        total_wait_ms(after, :first, ticket, now)
          == total_wait_ms(before, :first, ticket, now)
            + if ticket > turn.ticket { lost } else { 0 }
      }
    }
}

// ## The line runs back to back

// A waiting turn never starts before one that's ahead of it has had all its time.
pub proof fn turns_never_overlap(
  morning: Morning,
  boat: Str,
  its_round: Round,
  round: Round,
  ticket: Int,
  earliest: Moment,
) {
  claim if morning.landings.get(boat)?.turn(its_round) is some(ahead)
      and ahead.stage is :waiting
      and (its_round == round and ahead.ticket < ticket
        or its_round is :first and round is :second) {
    total_wait_ms(morning, round, ticket, earliest)
      >= total_wait_ms(morning, its_round, ahead.ticket, earliest)
        + unloading_ms(morning.plan, ahead.boxes)
  }
}

// No wait is longer than it has to be. A turn with nothing before it has none, and the one that's
// directly behind `ahead` starts just as that ends.
pub proof fn line_has_no_gaps(
  morning: Morning,
  boat: Str,
  its_round: Round,
  round: Round,
  ticket: Int,
  earliest: Moment,
) {
  claim if (every _, other in morning.landings {
    every other_round: Round {
      other.turn(other_round)?.stage is not some(:unloading(_))
        and not waits_before(other, other_round, round, ticket)
    }
  }) {
    total_wait_ms(morning, round, ticket, earliest) == 0
  }

  claim if morning.landings.get(boat) is some(landing)
      and landing.turn(its_round) is some(ahead)
      and waits_before(landing, its_round, round, ticket)
      and (every id, other in morning.landings {
        every other_round: Round {
          (id == boat and other_round == its_round)
            or waits_before(other, other_round, round, ticket)
              == waits_before(other, other_round, its_round, ahead.ticket)
        }
      }) {
    total_wait_ms(morning, round, ticket, earliest)
      == total_wait_ms(morning, its_round, ahead.ticket, earliest)
        + length_ms(morning.plan, ahead.boxes)
  }
}

spec fn waits_before(landing: Landing, its_round: Round, round: Round, ticket: Int) -> Bool {
  landing.turn(its_round) is some(turn)
    and turn.stage is :waiting
    and (Int(its_round), turn.ticket) < (Int(round), ticket)
}
