// When each turn starts and ends by its place in line. forecast.stet has the likely times. No time
// is saved for a waiting turn, so none can be out of date.
import ../share/landing { Count, Landing, Round, Turn }
import ./claim_units { length_ms, micros_after }
import ./morning { Morning, Plan }

part timetable_proofs

// A turn, with the times that it had or is expected to have.
pub data Slot { boat: Text, round: Round, turn: Turn, start: Moment, end: Moment }

// A hundredth of a minute is 600 ms.
pub fn unloading_ms(plan: Plan, boxes: Count) -> Int { boxes * plan.minutes_per_box.units * 600 }

// The start that a waiting turn's place gives it. The crane finishes the turn that it's on, and
// then takes every first turn before any second turn.
pub fn line_start(morning: Morning, round: Round, ticket: Int, now: Moment) -> Moment {
  claim result.micros() == line_start_micros(morning, round, ticket, now)

  earliest = max(morning.plan.opens_at, now)
  earliest + wait_ms(morning, round, ticket, earliest) * 1ms
}

// When the crane is next open and free, which is when a turn ahead of all the others would start.
pub fn free_at(morning: Morning, now: Moment) -> Moment {
  claim result >= max(morning.plan.opens_at, now)
  claim every _, landing in morning.landings {
    every round: Round {
      if landing.turn(round) is some(turn) and turn.stage is :unloading(since) {
        result >= since + unloading_ms(morning.plan, turn.boxes) * 1ms
      }
    }
  }

  line_start(morning, :first, Int.min_value(), now)
}

fn wait_ms(morning: Morning, round: Round, ticket: Int, earliest: Moment) -> Int {
  claim result == total_wait_ms(morning, round, ticket, earliest)

  morning.landings.values()
    .sum(other => wait_for_boat(morning.plan, other, round, ticket, earliest))
}

pub fn wait_for_boat(
  plan: Plan,
  other: Landing,
  round: Round,
  ticket: Int,
  earliest: Moment,
) -> Int {
  wait_for_turn(plan, other.first, is_ahead(other.first, :first, round, ticket), earliest)
    + wait_for_turn(plan, other.second, is_ahead(other.second, :second, round, ticket), earliest)
}

fn is_ahead(other: Turn?, other_round: Round, round: Round, ticket: Int) -> Bool {
  turn = other else return false
  if other_round == round { turn.ticket < ticket } else { other_round is :first }
}

// How long another turn keeps the crane, counting from `earliest`.
fn wait_for_turn(plan: Plan, other: Turn?, goes_ahead: Bool, earliest: Moment) -> Int {
  turn = other else return 0
  length = unloading_ms(plan, turn.boxes)
  match turn.stage {
    :waiting => if goes_ahead { length } else { 0 }
    :unloading(since) => max(0, length - (earliest - since).ms())
    :finished(_, _) => 0
  }
}

// Returns every turn: those that are finished, the one on the crane, and then the line.
pub fn slots(morning: Morning, now: Moment) -> List<Slot> {
  claim every slot in result { is_slot_of(morning, slot, now) }
  claim every boat, landing in morning.landings {
    every round: Round {
      landing.turn(round) is none
        or any slot in result { slot.boat == boat and slot.round == round }
    }
  }

  var found = List<Slot>()
  for boat, landing in morning.landings {
    for round in Round.all {
      turn = landing.turn(round) else continue
      (start, end) = times_of(morning, round, turn, now)
      found.push(Slot { boat, round, turn, start, end })
    }
  }

  found.sort_by(slot => (slot.turn.stage is :waiting, slot.turn.lift, slot.start, slot.end))
  found
}

fn times_of(morning: Morning, round: Round, turn: Turn, now: Moment) -> (Moment, Moment) {
  length = unloading_ms(morning.plan, turn.boxes) * 1ms
  match turn.stage {
    :waiting => {
      start = line_start(morning, round, turn.ticket, now)
      (start, start + length)
    }
    :unloading(since) => (since, max(since + length, now))
    :finished(since, until) => (since, until)
  }
}

// It's 0 for a turn whose last box is ashore by the auction's start, and is otherwise rounded up.
pub fn minutes_late(plan: Plan, end: Moment) -> Int {
  claim (result > 0) == (end > plan.auction_at)

  max(0, (end - plan.auction_at).micros().ceil_div(1m.micros()))
}
