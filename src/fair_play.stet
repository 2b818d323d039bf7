// What `State.rules` asks of every change to a morning. These judge the morning before and after,
// and don't call the code that made the change, so a slip in that code can't hide in them.
import ../share/landing { Landing, Turn }
import ./claim_units { ms_per_pace_unit }
import ./morning { Morning }
import ./timetable { delays_no_first_turn, line_start }

pub fn changed_boats(before: Morning, after: Morning) -> List<Text> {
  gone = before.landings.keys().filter(boat => not after.landings.has(boat))
  gone + after.landings.keys().filter(boat => after.landings.get(boat) != before.landings.get(boat))
}

// Whether a boat's declaration or count has changed, or how the count is shared between its turns.
pub fn has_new_numbers(was: Landing?, landing: Landing?) -> Bool {
  was?.declared != landing?.declared
    or was?.count != landing?.count
    or (was?.first?.boxes else 0) != (landing?.first?.boxes else 0)
}

// Clearing a count puts right a mistake, as an undo does, and isn't a larger catch.
pub fn is_cleared(was: Landing?, landing: Landing?) -> Bool {
  was?.count is not none and landing is some(it) and it.count is none
}

// When a boat's numbers change, no other boat's first turn starts later, unless a count is cleared.
pub fn pushes_nobody_back(before: Morning, after: Morning, now: Moment) -> Bool {
  changed_boats(before, after).all(boat => {
    (was, it_is) = (before.landings.get(boat), after.landings.get(boat))
    not has_new_numbers(was, it_is)
      or is_cleared(was, it_is)
      or before.landings.all(
        (other, _) => other == boat or starts_no_later(before, after, other, now)
      )
  })
}

// The same for proofs, and for every time of day.
pub spec fn never_pushes_back(before: Morning, after: Morning) -> Bool {
  every boat: Text {
    (was, it_is) = (before.landings.get(boat), after.landings.get(boat))
    if has_new_numbers(was, it_is) and not is_cleared(was, it_is) {
      after.plan == before.plan
        and every now: Moment { delays_no_first_turn(before, after, boat, now) }
    }
  }
}

fn starts_no_later(before: Morning, after: Morning, boat: Str, now: Moment) -> Bool {
  was = before.landings.get(boat)?.first else return true
  if was.stage is not :waiting { return true }
  turn = after.landings.get(boat)?.first else return false
  line_start(after, :first, turn.ticket, now) <= line_start(before, :first, was.ticket, now)
}

// A first turn that's new, that grows before it has finished, or whose declaration is raised goes
// behind all the others. Any other boat keeps its place, even while a count leaves it with no first
// turn, and when that count is cleared.
pub fn keeps_places(before: Morning, after: Morning) -> Bool {
  after.landings.all((boat, landing) => {
    if before.landings.get(boat) is some(was) and not asks_for_more(was, landing) {
      return ticket_of(landing) == ticket_of(was)
    }

    ticket = ticket_of(landing) else return true
    after.landings.all((id, other) => id == boat or (ticket_of(other) else return true) < ticket)
  })
}

// Whether a boat's declaration is raised, or it moves from the place that it held.
pub fn takes_new_place(was: Landing, landing: Landing) -> Bool {
  landing.declared > was.declared or (ticket_of(was) is some(held) and ticket_of(landing) != held)
}

fn ticket_of(landing: Landing) -> Int? { (landing.first else return landing.kept_ticket).ticket }

fn asks_for_more(was: Landing, landing: Landing) -> Bool {
  grows = (landing.first?.boxes else 0) > (was.first?.boxes else 0)
  is_given_back = is_cleared(was, landing) and ticket_of(was) is not none
  landing.declared > was.declared
    or (grows and not is_given_back and not stays_finished(was.first, landing.first))
}

fn stays_finished(was: Turn?, turn: Turn?) -> Bool {
  was?.stage is some(:finished(_, _)) and turn?.stage is some(:finished(_, _))
}

fn is_before(other: Turn?, turn: Turn) -> Bool { (other else return true).ticket < turn.ticket }

// A declaration stays as it is from a count's entry to its clearing, so the boat gets back just the
// boxes that it had.
pub fn keeps_counted_declarations(before: Morning, after: Morning) -> Bool {
  after.landings.all((boat, landing) => {
    was = before.landings.get(boat) else return true
    landing.declared == was.declared or (was.count is none and landing.count is none)
  })
}

// A boat's expected time only changes while it has no count, and nothing else in the morning
// changes with it. So it also outlasts every other change, for as long as the boat is in the line.
pub fn changes_expected_times_alone(before: Morning, after: Morning) -> Bool {
  after.landings.all((boat, landing) => {
    was = before.landings.get(boat) else return true
    landing.expected_at == was.expected_at
      or (was.count is none
        and landing == Landing { ..was, expected_at: landing.expected_at }
        and after.plan == before.plan
        and changed_boats(before, after).all(id => id == boat))
  })
}

// An expected time that's new is after now, and before the morning is over.
pub fn gives_times_to_come(before: Morning, after: Morning, now: Moment) -> Bool {
  after.landings.all((boat, landing) => {
    at = landing.expected_at else return true
    before.landings.get(boat)?.expected_at == at or now < at < after.plan.auction_at + 12h
  })
}

// A second turn that's new, or that grows before it has finished, goes behind all the others. Any
// other stays where it is.
pub fn keeps_second_places(before: Morning, after: Morning) -> Bool {
  after.landings.all((boat, landing) => {
    turn = landing.second else return true
    if before.landings.get(boat)?.second is some(was)
        and (turn.boxes <= was.boxes or stays_finished(was, turn)) {
      turn.ticket == was.ticket
    } else {
      after.landings.all((id, other) => id == boat or is_before(other.second, turn))
    }
  })
}

// A turn that has started only grows once it has finished, and no count removes it. Otherwise it
// could be removed by one change and come back larger in the next. Undo removes one that's empty.
pub fn keeps_started_turns(before: Morning, after: Morning) -> Bool {
  all_started_turns(before, after, (was, turn, is_recounted) => {
    kept = turn else return was.boxes == 0 and not is_recounted
    kept.boxes <= was.boxes or stays_finished(was, kept)
  })
}

// A first turn's boxes and those taken off it add up to what it held when it started. So it never
// grows past that.
pub fn keeps_starting_sizes(before: Morning, after: Morning) -> Bool {
  after.landings.all((boat, landing) => {
    turn = landing.first else return true
    if before.landings.get(boat)?.first is some(was)
        and was.stage is not :waiting
        and turn.stage is not :waiting {
      turn.boxes + turn.taken_off == was.boxes + was.taken_off
    } else {
      turn.taken_off == 0
    }
  })
}

// A corrected count leaves a started turn's stage alone, and nothing rewrites a recorded time. Only
// an undo takes one away.
pub fn keeps_recorded_times(before: Morning, after: Morning) -> Bool {
  all_started_turns(before, after, (was, turn, is_recounted) => {
    stage = turn?.stage else return not is_recounted
    match (was.stage, stage) {
      _ if is_recounted => stage == was.stage
      (_, :waiting) => true
      (:unloading(since), :finished(kept, _)) | (:finished(since, _), :unloading(kept)) =>
        kept == since
      else => stage == was.stage
    }
  })
}

// A turn that starts is numbered after every turn that had started, and it keeps that number unless
// it goes back in the line.
pub fn keeps_crane_order(before: Morning, after: Morning) -> Bool {
  after.landings.all((boat, landing) => {
    was = before.landings.get(boat)
    [(was?.first, landing.first), (was?.second, landing.second)].all(((old_turn, new_turn)) => {
      turn = new_turn else return true
      if turn.stage is :waiting { return true }
      if old_turn is some(it) and it.stage is not :waiting { return turn.lift == it.lift }
      before.landings.all(
        (_, other) => was_lifted_before(other.first, turn) and was_lifted_before(other.second, turn)
      )
    })
  })
}

fn was_lifted_before(other: Turn?, turn: Turn) -> Bool {
  earlier = other else return true
  earlier.stage is :waiting or earlier.lift < turn.lift
}

// Tests each turn that had started, as it was and as it is, and with whether its boat has new
// numbers.
fn all_started_turns(
  before: Morning,
  after: Morning,
  holds: fn(Turn, Turn?, Bool) -> Bool,
) -> Bool {
  before.landings.all((boat, was) => {
    landing = after.landings.get(boat)
    is_recounted = has_new_numbers(was, landing)
    [(was.first, landing?.first), (was.second, landing?.second)].all(((old_turn, turn)) => {
      started = old_turn else return true
      started.stage is :waiting or holds(started, turn, is_recounted)
    })
  })
}

// Whether every waiting first turn's boat is at sea, isn't overdue, and is expected no earlier than
// this second turn would end if it started at `since`.
pub fn fits_gap(morning: Morning, turn: Turn, since: Moment, now: Moment) -> Bool {
  end = since + turn.boxes * morning.plan.minutes_per_box.units * ms_per_pace_unit * 1ms
  morning.landings.all((_, other) => {
    other.first?.stage != :waiting
      or (other.count is none and other.expected_at is some(at) and at >= now and at >= end)
  })
}

// The crane has one turn at most, and a second turn only goes on it if it fits.
pub fn shares_crane(before: Morning, after: Morning, now: Moment) -> Bool {
  landings = after.landings.values()
  on_crane =
    landings.count(it => is_unloading(it.first)) + landings.count(it => is_unloading(it.second))
  on_crane <= 1 and after.landings.all((boat, landing) => {
    goes_on_only_in_gap(before.landings.get(boat)?.second, landing.second, after, now)
  })
}

// A turn that's put back on the crane counts from its recorded start, and any other from now.
fn goes_on_only_in_gap(was: Turn?, second: Turn?, after: Morning, now: Moment) -> Bool {
  turn = second else return true
  :unloading(since) = turn.stage else return true
  match was?.stage {
    some(:unloading(_)) => true
    some(:finished(_, _)) => fits_gap(after, turn, since, now)
    else => fits_gap(after, turn, max(since, now), now)
  }
}

// The same for proofs, which can't assume that the crane had only one turn before. A turn only goes
// on the crane if it's then alone there.
pub spec fn never_crowds_crane(before: Morning, after: Morning, now: Moment) -> Bool {
  every boat, landing in after.landings {
    was = before.landings.get(boat)
    first_starts = is_unloading(landing.first) and not is_unloading(was?.first)
    second_starts = is_unloading(landing.second) and not is_unloading(was?.second)
    goes_on_only_in_gap(was?.second, landing.second, after, now)
      and every id, other in after.landings {
        (if first_starts {
          (id == boat or not is_unloading(other.first)) and not is_unloading(other.second)
        })
          and if second_starts {
            (id == boat or not is_unloading(other.second)) and not is_unloading(other.first)
          }
      }
  }
}

fn is_unloading(turn: Turn?) -> Bool { turn?.stage is some(:unloading(_)) }
