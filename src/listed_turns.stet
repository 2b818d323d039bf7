// A morning's turns, as the board lists them.
import fields
import server/backend { User }
import ../share/landing { Round }
import ./access
import ./board_claims { lists_truly }
import ./crane { TurnId }
import ./forecast { Forecast }
import ./harbor_clock { ClockTime, HarborClock }
import ./morning { Morning }
import ./state { State }
import ./timetable { Slot }

// A turn is `left_undone` if the morning ended before it was finished.
pub type Status = at_sea | at_quay | next | unloading | finished | left_undone

// A waiting turn's `start` and `end` are its likely times, and `line_start` is what its place gives
// it. For any other turn the two starts are the same.
pub data ListedTurn {
  key id: Text,
  boat_id: Text,
  boat: Text,
  mark: Text,
  is_own: Bool,
  round: Round,
  boxes: Int,
  declared: Int,
  count: Int?,
  status: Status,
  place: Int?,  // It counts the waiting turns, from 1.
  start: ClockTime,
  end: ClockTime,
  line_start: ClockTime,
  minutes_late: Int,
  expected: ClockTime?,  // Only a boat at sea has one.
  is_overdue: Bool,
  stays_alongside: Bool,  // It's a few boxes, which are likely to follow straight on.
}

pub ListedTurn is fields.Fields

pub fn list(
  db: State,
  user: User,
  morning: Morning,
  clock: HarborClock,
  now: Moment,
) -> List<ListedTurn> {
  claim succeeds and lists_truly(result, morning, clock, now)

  next = crane.next_up(morning, now)
  is_over = morning.plan.is_over(now)
  var turns = List<ListedTurn>(), waiting = 0
  (slots, forecast) = (timetable.slots(morning, now), Forecast(morning, now))
  staying = forecast.staying_alongside(morning, now)
  for done, slot in slots {
    invariant turns.size == done
    invariant every listed in turns { board_claims.shows_truly(listed, morning, clock, now) }
    invariant every i in 0..done {
      turns[i].boat_id == slots[i].boat and turns[i].round == slots[i].round
    }

    (boat, landing) = (access.boat_in_line(db, slot.boat), morning.landing(slot.boat))
    status = status_of(slot, is_counted: landing.count is not none, next, is_over)
    is_in_line = status is :at_sea | :at_quay | :next
    if is_in_line { waiting += 1 }
    likely = if slot.turn.stage is :waiting {
      forecast.slot(slot.boat, slot.round) else never
    } else {
      slot
    }

    expected = if status is :at_sea { landing.expected_at } else { none }
    turns.push(ListedTurn {
      id: "{slot.boat}-{slot.round.name}",
      boat_id: slot.boat,
      boat: boat.name,
      mark: boat.mark,
      is_own: access.is_own(user, boat),
      round: slot.round,
      boxes: slot.turn.boxes,
      declared: landing.declared,
      count: landing.count,
      status,
      place: if is_in_line { waiting } else { none },
      start: if is_in_line { clock.rounded_up(likely.start) } else { clock.reading(likely.start) },
      end: if status is :finished {
        clock.reading(likely.end)
      } else {
        clock.rounded_up(likely.end)
      },
      line_start: if is_in_line { clock.rounded_up(slot.start) } else { clock.reading(slot.start) },
      minutes_late: if status is :left_undone or slot.turn.boxes == 0 {
        0
      } else {
        timetable.minutes_late(morning.plan, likely.end)
      },
      expected: expected.map(at => clock.reading(at)),
      is_overdue: expected is not none and landing.awaited_at(now) is none,
      stays_alongside: is_in_line and slot.round is :second and staying.has(slot.boat),
    })
  }

  turns
}

fn status_of(slot: Slot, is_counted: Bool, next: TurnId?, is_over: Bool) -> Status {
  match slot.turn.stage {
    :finished(_, _) => :finished
    _ if is_over => :left_undone
    :unloading(_) => :unloading
    :waiting if next == TurnId { boat: slot.boat, round: slot.round } => :next
    :waiting => if is_counted { :at_quay } else { :at_sea }
  }
}
