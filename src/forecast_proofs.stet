// Extra boxes never delay a first turn's likely start. Nothing here runs.
part of forecast

// Adding, changing or removing second turns that aren't on the crane changes no first turn's likely
// times.
pub proof fn waiting_seconds_delay_no_first_turn(before: Morning, after: Morning, now: Moment) {
  require differ_only_in_second_turns(before, after)
  require every boat, was in before.landings {
    if is_unloading(was.second) or is_unloading(after.landings.get(boat)?.second) {
      after.landings.get(boat)?.second == was.second
    }
  }

  claim Forecast(after, now).firsts == Forecast(before, now).firsts

  prove free_at(after, now) == free_at(before, now)

  same_first_turns(before, after, now)
}

// Nor does starting one.
pub proof fn starting_a_second_delays_no_first_turn(before: Morning, boat: Str, now: Moment) {
  claim if with_second_started(before, boat, now) is some(after) {
    Forecast(after, now).firsts == Forecast(before, now).firsts
  }

  if with_second_started(before, boat, now) is some(after) {
    prove differ_only_in_second_turns(before, after)
    prove free_at(before, now) == now
    turn = before.landings.get(boat)?.second else never
    prove free_at(after, now) == now + unloading_ms(before.plan, turn.boxes) * 1ms
    prove every _, landing in before.landings {
      if landing.first?.stage == :waiting {
        landing.awaited_at(now) is some(at) and at >= free_at(after, now)
      }
    }

    same_first_turns(before, after, now)
  }
}

spec fn with_second_started(before: Morning, boat: Str, now: Moment) -> Morning? {
  var after = copy before
  crane.start(edit after, crane.TurnId { boat, round: :second }, now) catch _ { return none }
  after
}

proof fn same_first_turns(before: Morning, after: Morning, now: Moment) {
  require differ_only_in_second_turns(before, after)
  require free_at(after, now) == free_at(before, now) or every _, landing in before.landings {
    if landing.first?.stage == :waiting {
      landing.awaited_at(now) is some(at) and at >= max(free_at(before, now), free_at(after, now))
    }
  }

  claim Forecast(after, now).firsts == Forecast(before, now).firsts

  (free, was_free) = (free_at(after, now), free_at(before, now))
  prove every boat in before.landings.keys() {
    identical(
      as_queued(after, boat, :first, free, now),
      as_queued(before, boat, :first, was_free, now),
    )
  }

  prove identical(
    after.landings.keys().filter_map(boat => as_queued(after, boat, :first, free, now)),
    before.landings.keys().filter_map(boat => as_queued(before, boat, :first, was_free, now)),
  )
  prove queue(after, :first, now) == queue(before, :first, now)
}

spec fn differ_only_in_second_turns(before: Morning, after: Morning) -> Bool {
  after.plan == before.plan
    and after.landings.keys() == before.landings.keys()
    and every boat, was in before.landings {
      after.landings.get(boat) is some(landing)
        and (landing.first, landing.expected_at) == (was.first, was.expected_at)
        and (landing.count is none) == (was.count is none)
    }
}
