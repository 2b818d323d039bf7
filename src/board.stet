// All that one morning's screen shows.
import time
import server/backend { Now, User }
import ./access
import ./board_claims { lists_truly }
import ./harbor_clock { ClockTime, HarborClock }
import ./listed_boats { BoardBoat }
import ./listed_turns { ListedTurn }
import ./mornings { Schedule }
import ./quay { CraneConsole }
import ./state { State }
import ./time_scale { TimeScale }

pub data Board {
  date: time.Date,
  open_dates: List<time.Date>,  // The mornings that aren't over, to switch between.
  schedule: Schedule,
  opens: ClockTime,
  auction: ClockTime,
  now: ClockTime,
  is_over: Bool,
  scale: TimeScale,
  turns: List<ListedTurn>,
  boats: List<BoardBoat>,
  console: CraneConsole?,  // Only the crew has one, and only until the morning is over.
  is_master: Bool,
}

// The first screen has the morning that matters now, or says what's missing.
pub type Home = no_boat | boat_waiting | nothing_planned(may_plan: Bool) | morning(Board)

export query home(user: User, db: State, now: Now) -> Home {
  claim if succeeds and result is :morning(board) { is_true_board(board, db, now) }

  if not access.may_see_mornings(db, user) {
    return if access.own_boats(db, user).is_empty() { :no_boat } else { :boat_waiting }
  }

  open = access.open_dates(db, user, now)
  date = (open.first_where(it => is_current(db, user, it, now)) else open.last())
    else return :nothing_planned(access.is_master(user))
  :morning(board_of(db, user, date, now))
}

// A morning gives way to the next an hour into its auction, unless a boat that the user acts for
// has a turn left.
fn is_current(db: State, user: User, date: time.Date, now: Moment) -> Bool {
  morning = access.morning(db, user, date)
  now < morning.plan.auction_at + 1h
    or access.boats_to_act_for(db, user)
      .any(((id, _)) => morning.landings.get(id)?.has_turn_left() == true)
}

export query on_date(user: User, db: State, now: Now, date: time.Date) -> Board {
  claim if succeeds { result.date == date and is_true_board(result, db, now) }

  board_of(db, user, date, now)
}

fn board_of(db: State, user: User, date: time.Date, now: Moment) -> Board {
  claim if succeeds { result.date == date and is_true_board(result, db, now) }

  morning = access.morning(db, user, date)
  clock = HarborClock(morning.plan.zone, date)
  is_over = morning.plan.is_over(now)
  turns = listed_turns.list(db, user, morning, clock, now)
  Board {
    date,
    open_dates: access.open_dates(db, user, now),
    schedule: Schedule.of(morning.plan, date),
    opens: clock.reading(morning.plan.opens_at),
    auction: clock.reading(morning.plan.auction_at),
    now: clock.reading(now),
    is_over,
    scale: TimeScale(morning.plan, turns, clock),
    turns,
    boats: listed_boats.list(db, user, date, morning, clock, now),
    console: if access.is_crew(user) and not is_over {
      quay.console(date, morning, turns, now)
    } else {
      none
    },
    is_master: access.is_master(user),
  }
}

// Whether it lists the turns that are saved for its date, by that morning's own clocks.
spec fn is_true_board(board: Board, db: State, now: Moment) -> Bool {
  morning = db.mornings.row(board.date) else return false
  clock = HarborClock(morning.plan.zone, board.date) catch _ { return false }
  lists_truly(board.turns, morning, clock, now)
}
