// When each turn starts and ends by its place in line. forecast.stet has the likely times. No time
// is saved for a waiting turn, so none can be out of date.
import ../share/landing { Count, Landing, Round, Turn }
import ./morning { Morning, Plan }

// A turn, with the times that it had or is expected to have.
pub data Slot { boat: Text, round: Round, turn: Turn, start: Moment, end: Moment }

// A hundredth of a minute is 600 ms.
pub fn unloading_ms(plan: Plan, boxes: Count) -> Int { boxes * plan.minutes_per_box.units * 600 }

// The start that a waiting turn's place gives it. The crane finishes the turn that it's on, and
// then takes every first turn before any second turn.
pub fn line_start(morning: Morning, round: Round, ticket: Int, now: Moment) -> Moment {
  claim result.micros() == line_start_micros(morning, round, ticket, now)

  earliest = max(morning.plan.opens_at, now)
  earliest + wait_ms(morning, round, ticket, earliest) * 1ms
}

// The same for claims. A Moment goes no further than 2^59 microseconds, some 18,000 years from now.
pub spec fn line_start_micros(morning: Morning, round: Round, ticket: Int, now: Moment) -> Int {
  earliest = max(morning.plan.opens_at, now)
  min(earliest.micros() + 1000 * total_wait_ms(morning, round, ticket, earliest), 1 << 59)
}

// When the crane is next open and free, which is when a turn ahead of all the others would start.
pub fn free_at(morning: Morning, now: Moment) -> Moment {
  claim result >= max(morning.plan.opens_at, now)
  claim every _, landing in morning.landings {
    every round: Round {
      if landing.turn(round) is some(turn) and turn.stage is :unloading(since) {
        result >= since + unloading_ms(morning.plan, turn.boxes) * 1ms
      }
    }
  }

  line_start(morning, :first, Int.min_value(), now)
}

fn wait_ms(morning: Morning, round: Round, ticket: Int, earliest: Moment) -> Int {
  claim result == total_wait_ms(morning, round, ticket, earliest)

  morning.landings.values()
    .sum(other => wait_for_boat(morning.plan, other, round, ticket, earliest))
}

// The same sum for claims, where it can't overflow.
pub spec fn total_wait_ms(morning: Morning, round: Round, ticket: Int, earliest: Moment) -> Int {
  morning.landings.values()
    .sum(other => wait_for_boat(morning.plan, other, round, ticket, earliest))
}

pub fn wait_for_boat(
  plan: Plan,
  other: Landing,
  round: Round,
  ticket: Int,
  earliest: Moment,
) -> Int {
  wait_for_turn(plan, other.first, is_ahead(other.first, :first, round, ticket), earliest)
    + wait_for_turn(plan, other.second, is_ahead(other.second, :second, round, ticket), earliest)
}

fn is_ahead(other: Turn?, other_round: Round, round: Round, ticket: Int) -> Bool {
  turn = other else return false
  if other_round == round { turn.ticket < ticket } else { other_round is :first }
}

// How long another turn keeps the crane, counting from `earliest`.
fn wait_for_turn(plan: Plan, other: Turn?, goes_ahead: Bool, earliest: Moment) -> Int {
  turn = other else return 0
  length = unloading_ms(plan, turn.boxes)
  match turn.stage {
    :waiting => if goes_ahead { length } else { 0 }
    :unloading(since) => max(0, length - (earliest - since).ms())
    :finished(_, _) => 0
  }
}

// Returns every turn: those that are finished, the one on the crane, and then the line.
pub fn slots(morning: Morning, now: Moment) -> List<Slot> {
  claim every slot in result { is_slot_of(morning, slot, now) }
  claim every boat, landing in morning.landings {
    every round: Round {
      landing.turn(round) is none
        or any slot in result { slot.boat == boat and slot.round == round }
    }
  }

  var found = List<Slot>()
  for boat, landing in morning.landings {
    for round in Round.all {
      turn = landing.turn(round) else continue
      (start, end) = times_of(morning, round, turn, now)
      found.push(Slot { boat, round, turn, start, end })
    }
  }

  found.sort_by(slot => (slot.turn.stage is :waiting, slot.turn.lift, slot.start, slot.end))
  found
}

// Whether this is one of the morning's turns, with the right times.
pub spec fn is_slot_of(morning: Morning, slot: Slot, now: Moment) -> Bool {
  length = slot.turn.boxes * morning.plan.minutes_per_box.units * 600_000
  due = min(slot.start.micros() + length, 1 << 59)
  morning.landings.get(slot.boat)?.turn(slot.round) == slot.turn and match slot.turn.stage {
    :waiting => slot.start.micros() == line_start_micros(morning, slot.round, slot.turn.ticket, now)
      and slot.end.micros() == due
    :unloading(since) => slot.start == since and slot.end.micros() == max(due, now.micros())
    :finished(since, until) => slot.start == since and slot.end == until
  }
}

fn times_of(morning: Morning, round: Round, turn: Turn, now: Moment) -> (Moment, Moment) {
  length = unloading_ms(morning.plan, turn.boxes) * 1ms
  match turn.stage {
    :waiting => {
      start = line_start(morning, round, turn.ticket, now)
      (start, start + length)
    }
    :unloading(since) => (since, max(since + length, now))
    :finished(since, until) => (since, until)
  }
}

// It's 0 for a turn whose last box is ashore by the auction's start, and is otherwise rounded up.
pub fn minutes_late(plan: Plan, end: Moment) -> Int {
  claim (result > 0) == (end > plan.auction_at)

  max(0, (end - plan.auction_at).micros().ceil_div(1m.micros()))
}

// Whether every boat but `changed` has the same turns in `after`, and its first one starts no
// later.
pub spec fn delays_no_first_turn(
  before: Morning,
  after: Morning,
  changed: Str,
  now: Moment,
) -> Bool {
  every boat, landing in before.landings {
    if boat != changed {
      after.landings.get(boat) == landing
        and if landing.first is some(turn) {
          total_wait_ms(after, :first, turn.ticket, now)
            <= total_wait_ms(before, :first, turn.ticket, now)
        }
    }
  }
}

// Whether, if this boat hasn't begun unloading and `boxes` fit in its first turn, each first turn
// behind it starts earlier in `after` by all the time that's saved.
pub spec fn brings_forward(before: Morning, after: Morning, boat: Str, boxes: Int) -> Bool {
  if before.landings.get(boat) is some(landing)
      and not landing.has_begun()
      and landing.first is some(turn)
      and boxes <= turn.boxes {
    saved = (turn.boxes - boxes) * before.plan.minutes_per_box.units * 600
    every ticket: Int {
      every now: Moment {
        if ticket > turn.ticket {
          total_wait_ms(after, :first, ticket, now)
            == total_wait_ms(before, :first, ticket, now) - saved
        }
      }
    }
  } else {
    true
  }
}

// Whether, now that this boat's count is cleared, each first turn behind it waits longer by just
// the boxes that the count had taken off its first turn. No other wait for a first turn changes,
// and nor does any other boat's landing.
pub spec fn clearing_costs_only_its_boxes(before: Morning, after: Morning, boat: Str) -> Bool {
  was = before.landings.get(boat) else return false
  turn = after.landings.get(boat)?.first else return false
  lost = (was.declared - (was.first?.boxes else 0)) * before.plan.minutes_per_box.units * 600
  (every other: Text {
    other == boat or after.landings.get(other) == before.landings.get(other)
  })
    and every ticket: Int {
      every now: Moment {
        total_wait_ms(after, :first, ticket, now)
          == total_wait_ms(before, :first, ticket, now)
            + if ticket > turn.ticket { lost } else { 0 }
      }
    }
}

// A waiting turn never starts before one that's ahead of it has had all its time.
pub proof fn turns_never_overlap(
  morning: Morning,
  boat: Str,
  its_round: Round,
  round: Round,
  ticket: Int,
  earliest: Moment,
) {
  claim if morning.landings.get(boat)?.turn(its_round) is some(ahead)
      and ahead.stage is :waiting
      and (its_round == round and ahead.ticket < ticket
        or its_round is :first and round is :second) {
    total_wait_ms(morning, round, ticket, earliest)
      >= total_wait_ms(morning, its_round, ahead.ticket, earliest)
        + unloading_ms(morning.plan, ahead.boxes)
  }
}

// No wait is longer than it has to be. A turn with nothing before it has none, and the one that's
// directly behind `ahead` starts just as that ends.
pub proof fn line_has_no_gaps(
  morning: Morning,
  boat: Str,
  its_round: Round,
  round: Round,
  ticket: Int,
  earliest: Moment,
) {
  claim if (every _, other in morning.landings {
    every other_round: Round {
      other.turn(other_round)?.stage is not some(:unloading(_))
        and not waits_before(other, other_round, round, ticket)
    }
  }) {
    total_wait_ms(morning, round, ticket, earliest) == 0
  }

  claim if morning.landings.get(boat) is some(landing)
      and landing.turn(its_round) is some(ahead)
      and waits_before(landing, its_round, round, ticket)
      and (every id, other in morning.landings {
        every other_round: Round {
          (id == boat and other_round == its_round)
            or waits_before(other, other_round, round, ticket)
              == waits_before(other, other_round, its_round, ahead.ticket)
        }
      }) {
    total_wait_ms(morning, round, ticket, earliest)
      == total_wait_ms(morning, its_round, ahead.ticket, earliest)
        + ahead.boxes * morning.plan.minutes_per_box.units * 600
  }
}

spec fn waits_before(landing: Landing, its_round: Round, round: Round, ticket: Int) -> Bool {
  landing.turn(its_round) is some(turn)
    and turn.stage is :waiting
    and (Int(its_round), turn.ticket) < (Int(round), ticket)
}
