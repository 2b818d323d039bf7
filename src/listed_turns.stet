// A morning's turns, as the board lists them.
import fields
import server/backend { User }
import ../share/landing { Round }
import ./access
import ./board_claims { lists_truly }
import ./crane { TurnId }
import ./forecast { Forecast }
import ./harbor_clock { ClockTime, HarborClock }
import ./morning { Morning }
import ./state { State }
import ./timetable { Slot }

// A turn is `left_undone` if the morning ended before it was finished.
pub type Status = at_sea | at_quay | next | unloading | finished | left_undone

// A waiting turn's `start` and `end` are its likely times, and `line_start` is what its place gives
// it. For any other turn the two starts are the same.
pub data ListedTurn {
  key id: Text,
  boat_id: Text,
  boat: Text,
  mark: Text,
  is_own: Bool,
  round: Round,
  boxes: Int,
  declared: Int,
  count: Int?,
  status: Status,
  place: Int?,  // It counts the waiting turns, from 1.
  start: ClockTime,
  end: ClockTime,
  line_start: ClockTime,
  minutes_late: Int,
  expected: ClockTime?,  // Only a boat at sea has one.
  is_overdue: Bool,
  stays_alongside: Bool,  // It's a few boxes, which are likely to follow straight on.
}

pub ListedTurn is fields.Fields

pub fn list(
  db: State,
  user: User,
  morning: Morning,
  clock: HarborClock,
  now: Moment,
) -> List<ListedTurn> {
  claim succeeds and lists_truly(result, morning, clock, now)

  (slots, outlook) = (timetable.slots(morning, now), Outlook(morning, now))
  var turns = List<ListedTurn>(), next_place = 1
  for done, slot in slots {
    invariant turns.size == done
    invariant every listed in turns { board_claims.shows_truly(listed, morning, clock, now) }
    invariant every i in 0..done {
      turns[i].boat_id == slots[i].boat and turns[i].round == slots[i].round
    }

    turn = listed_turn(db, user, morning, outlook, slot, next_place, clock, now)
    if turn.place is not none { next_place += 1 }
    turns.push(turn)
  }

  turns
}

// What's worked out once for the whole morning.
data Outlook { forecast: Forecast, staying_alongside: List<Text>, next: TurnId?, is_over: Bool }

fn Outlook.new(morning: Morning, now: Moment) -> Outlook {
  forecast = Forecast(morning, now)
  Outlook {
    staying_alongside: forecast.staying_alongside(morning, now),
    forecast,
    next: crane.next_up(morning, now),
    is_over: morning.plan.is_over(now),
  }
}

fn Outlook.status(self, slot: Slot, is_counted: Bool) -> Status {
  match slot.turn.stage {
    :finished(_, _) => :finished
    _ if @is_over => :left_undone
    :unloading(_) => :unloading
    :waiting if @next == TurnId { boat: slot.boat, round: slot.round } => :next
    :waiting => if is_counted { :at_quay } else { :at_sea }
  }
}

// A turn that has started has its own times.
fn Outlook.likely(self, slot: Slot) -> Slot {
  if slot.turn.stage is not :waiting { return slot }
  @forecast.slot(slot.boat, slot.round) else never
}

// The turn gets `next_place` if it's in line.
fn listed_turn(
  db: State,
  user: User,
  morning: Morning,
  outlook: Outlook,
  slot: Slot,
  next_place: Int,
  clock: HarborClock,
  now: Moment,
) -> ListedTurn {
  (boat, landing) = (access.boat_in_line(db, slot.boat), morning.landing(slot.boat))
  status = outlook.status(slot, is_counted: landing.count is not none)
  is_in_line = status is :at_sea | :at_quay | :next
  Times { start, end, line_start } = shown_times(status, slot, outlook.likely(slot), clock)
  may_miss = status is not :left_undone and slot.turn.boxes > 0
  expected = if status is :at_sea { landing.expected_at } else { none }
  ListedTurn {
    id: "{slot.boat}-{slot.round.name}",
    boat_id: slot.boat,
    boat: boat.name,
    mark: boat.mark,
    is_own: access.is_own(user, boat),
    round: slot.round,
    boxes: slot.turn.boxes,
    declared: landing.declared,
    count: landing.count,
    status,
    place: if is_in_line { next_place } else { none },
    minutes_late: if may_miss { timetable.minutes_late(morning.plan, end.at) } else { 0 },
    start,
    end,
    line_start,
    expected: expected.map(at => clock.reading(at)),
    is_overdue: expected is not none and landing.awaited_at(now) is none,
    stays_alongside: is_in_line
      and slot.round is :second
      and outlook.staying_alongside.has(slot.boat),
  }
}

data Times { start: ClockTime, end: ClockTime, line_start: ClockTime }

// A time that's still to come is rounded up to the minute, and a recorded one isn't.
fn shown_times(status: Status, slot: Slot, likely: Slot, clock: HarborClock) -> Times {
  match status {
    :at_sea | :at_quay | :next => Times {
      start: clock.rounded_up(likely.start),
      end: clock.rounded_up(likely.end),
      line_start: clock.rounded_up(slot.start),
    }
    :unloading | :left_undone => Times {
      start: clock.reading(likely.start),
      end: clock.rounded_up(likely.end),
      line_start: clock.reading(slot.start),
    }
    :finished => Times {
      start: clock.reading(likely.start),
      end: clock.reading(likely.end),
      line_start: clock.reading(slot.start),
    }
  }
}
