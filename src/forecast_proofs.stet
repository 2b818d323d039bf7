// What the claims about likely times are written in, and the proof that extra boxes delay none of a
// first turn's. Nothing here runs.
part of forecast

// Whether this is one of the morning's waiting turns, at its full length, and no sooner than the
// crane is free and its boat is expected.
pub spec fn is_possible(morning: Morning, slot: Slot, now: Moment) -> Bool {
  morning.landings.get(slot.boat) is some(landing)
    and landing.turn(slot.round) == slot.turn
    and slot.turn.stage is :waiting
    and slot.end.micros() == micros_after(slot.start, length_ms(morning.plan, slot.turn.boxes))
    and slot.start >= free_at(morning, now)
    and if landing.count is none and landing.expected_at is some(at) { slot.start >= at }
}

spec fn is_for(plan: Plan, slot: Slot, queued: Queued) -> Bool {
  (slot.boat, slot.turn, slot.end)
    == (queued.boat, queued.turn, end_of(plan, queued.turn, slot.start))
}

spec fn are_in_order(slots: [Slot]) -> Bool {
  every j, later in slots {
    every i in 0..j { slots[i].end <= later.start }
  }
}

spec fn is_clear_of(slot: Slot, others: [Slot]) -> Bool {
  every other in others { slot.end <= other.start or other.end <= slot.start }
}

// ## Extra boxes never delay a first turn's likely start

// Adding, changing or removing second turns that aren't on the crane changes no first turn's likely
// times.
pub proof fn waiting_seconds_delay_no_first_turn(before: Morning, after: Morning, now: Moment) {
  require differ_only_in_second_turns(before, after)
  require every boat, was in before.landings {
    if is_unloading(was.second) or is_unloading(after.landings.get(boat)?.second) {
      after.landings.get(boat)?.second == was.second
    }
  }

  claim Forecast(after, now).firsts == Forecast(before, now).firsts

  spec earliest = max(before.plan.opens_at, now)
  prove total_wait_ms(after, :first, Int.min_value(), earliest)
    == total_wait_ms(before, :first, Int.min_value(), earliest)
  prove free_at(after, now) == free_at(before, now)

  same_first_turns(before, after, now)
}

// Nor does starting one.
pub proof fn starting_a_second_delays_no_first_turn(before: Morning, boat: Str, now: Moment) {
  claim if with_second_started(before, boat, now) is some(after) {
    Forecast(after, now).firsts == Forecast(before, now).firsts
  }

  if with_second_started(before, boat, now) is some(after) {
    prove differ_only_in_second_turns(before, after)
    prove free_at(before, now) == now
    turn = before.landings.get(boat)?.second else never
    prove free_at(after, now) == now + unloading_ms(before.plan, turn.boxes) * 1ms
    prove every _, landing in before.landings {
      if landing.first?.stage == :waiting {
        landing.awaited_at(now) is some(at) and at >= free_at(after, now)
      }
    }

    same_first_turns(before, after, now)
  }
}

spec fn with_second_started(before: Morning, boat: Str, now: Moment) -> Morning? {
  var after = copy before
  crane.start(edit after, crane.TurnId { boat, round: :second }, now) catch _ { return none }
  after
}

proof fn same_first_turns(before: Morning, after: Morning, now: Moment) {
  require differ_only_in_second_turns(before, after)
  require free_at(after, now) == free_at(before, now) or every _, landing in before.landings {
    if landing.first?.stage == :waiting {
      landing.awaited_at(now) is some(at) and at >= max(free_at(before, now), free_at(after, now))
    }
  }

  claim Forecast(after, now).firsts == Forecast(before, now).firsts

  (free, was_free) = (free_at(after, now), free_at(before, now))
  prove every boat in before.landings.keys() {
    identical(
      as_queued(after, boat, :first, free, now),
      as_queued(before, boat, :first, was_free, now),
    )
  }

  prove identical(
    after.landings.keys().filter_map(boat => as_queued(after, boat, :first, free, now)),
    before.landings.keys().filter_map(boat => as_queued(before, boat, :first, was_free, now)),
  )
  prove queue(after, :first, now) == queue(before, :first, now)
}

spec fn differ_only_in_second_turns(before: Morning, after: Morning) -> Bool {
  after.plan == before.plan
    and after.landings.keys() == before.landings.keys()
    and every boat, was in before.landings {
      after.landings.get(boat) is some(landing)
        and (landing.first, landing.expected_at) == (was.first, was.expected_at)
        and (landing.count is none) == (was.count is none)
    }
}
