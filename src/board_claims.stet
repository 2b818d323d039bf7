// What's proved of the times that a board shows. Nothing here runs.
import ../share/landing { Round, Stage }
import ./claim_units { length_ms, micros_after }
import ./fair_play
import ./forecast { Forecast }
import ./harbor_clock { HarborClock, next_whole_minute }
import ./listed_turns { ListedTurn }
import ./morning { Morning }
import ./timetable { Slot }

// Whether these are all of the morning's turns and no others, each with its own boxes and times.
pub spec fn lists_truly(
  turns: [ListedTurn],
  morning: Morning,
  clock: HarborClock,
  now: Moment,
) -> Bool {
  (every listed in turns { shows_truly(listed, morning, clock, now) })
    and every boat, landing in morning.landings {
      every round: Round {
        landing.turn(round) is none
          or any listed in turns { listed.boat_id == boat and listed.round == round }
      }
    }
}

pub spec fn shows_truly(
  listed: ListedTurn,
  morning: Morning,
  clock: HarborClock,
  now: Moment,
) -> Bool {
  turn = morning.landings.get(listed.boat_id)?.turn(listed.round) else return false
  slot = Slot {
    boat: listed.boat_id,
    round: listed.round,
    turn,
    start: listed.start.at,
    end: listed.end.at,
  }

  is_open = not morning.plan.is_over(now)
  (if turn.stage is :waiting {
    listed.line_start.at.micros()
        == timetable.line_start_micros(morning, listed.round, turn.ticket, now)
      and Forecast(morning, now) returns _
      and Forecast(morning, now).slot(listed.boat_id, listed.round) == slot
  } else {
    timetable.is_slot_of(morning, slot, now) and listed.line_start == listed.start
  })
    and listed.boxes == turn.boxes
    and (if turn.boxes == 0 { listed.minutes_late == 0 })
    and (if is_open and turn.boxes > 0 {
      (listed.minutes_late > 0) == (listed.end.at > morning.plan.auction_at)
    })
    and if is_open and turn.stage is :waiting {
      listed.start.text == clock.text(next_whole_minute(listed.start.at))
        and listed.line_start.text == clock.text(next_whole_minute(listed.line_start.at))
    }
}

// Rule 1, as a skipper sees it. Take a board from just before a boat's numbers change, other than
// by clearing its count, and one from just after. Every other boat's waiting first turn is still
// listed, and its line start is no later, both exactly and to the minute that's printed.
// `State.rules` proves `never_pushes_back` of every change, and board.stet proves `lists_truly` of
// every board.
pub proof fn no_listed_start_is_later(
  before: Morning,
  after: Morning,
  changed: Str,
  old_turns: [ListedTurn],
  turns: [ListedTurn],
  clock: HarborClock,
  now: Moment,
) {
  require fair_play.never_pushes_back(before, after)
  require fair_play.has_new_numbers(before.landings.get(changed), after.landings.get(changed))
  require not fair_play.is_cleared(before.landings.get(changed), after.landings.get(changed))
  require lists_truly(old_turns, before, clock, now) and lists_truly(turns, after, clock, now)

  claim every was in old_turns {
    if was.boat_id != changed
        and was.round is :first
        and before.landings.get(was.boat_id)?.first?.stage == :waiting {
      (any listed in turns { listed.boat_id == was.boat_id and listed.round is :first })
        and every listed in turns {
          if listed.boat_id == was.boat_id and listed.round is :first {
            listed.line_start.at <= was.line_start.at
              and next_whole_minute(listed.line_start.at) <= next_whole_minute(was.line_start.at)
          }
        }
    }
  }
}

// Take any waiting turn on a board. It has all its time between its likely start and end. That
// comes after the crane's opening, now, the turn on the crane and the time that a boat at sea gave,
// and it overlaps no other waiting turn's.
pub proof fn likely_times_never_overlap(
  morning: Morning,
  listed: ListedTurn,
  other: ListedTurn,
  clock: HarborClock,
  now: Moment,
) {
  require shows_truly(listed, morning, clock, now) and shows_truly(other, morning, clock, now)
  require stage_of(morning, listed) == :waiting

  claim listed.end.at.micros()
    == micros_after(listed.start.at, length_ms(morning.plan, listed.boxes))
  claim listed.start.at >= max(morning.plan.opens_at, now)
  claim if morning.landings.get(listed.boat_id) is some(landing)
      and landing.count is none
      and landing.expected_at is some(at) {
    listed.start.at >= at
  }

  claim if stage_of(morning, other) is some(:unloading(_)) { other.end.at <= listed.start.at }
  claim if stage_of(morning, other) == :waiting
      and (listed.boat_id, listed.round) != (other.boat_id, other.round) {
    other.end.at <= listed.start.at or listed.end.at <= other.start.at
  }
}

spec fn stage_of(morning: Morning, listed: ListedTurn) -> Stage? {
  morning.landings.get(listed.boat_id)?.turn(listed.round)?.stage
}
