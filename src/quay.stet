// The crew's work at the crane. crane.stet has the rules.
import calls { Seen }
import time
import server/backend { Now, User }
import ./access
import ./crane { TurnId }
import ./landing { Turn }
import ./listed_turns { ListedTurn }
import ./morning { Morning }
import ./state { State }

// A turn as one of the crew saw it. If two of them press the same button, the second is refused.
pub data CraneTurn { date: time.Date, id: TurnId, turn: Turn }

pub data ConsoleTurn { seen: CraneTurn, listed: ListedTurn }

// `latest` is on the crane, or else is the last turn that was finished.
pub data CraneConsole {
  latest: ConsoleTurn?,
  next: ConsoleTurn?,
  is_next_out_of_order: Bool,  // It's only next because its boat is alongside.
}

pub fn console(
  date: time.Date,
  morning: Morning,
  turns: [ListedTurn],
  now: Moment,
) -> CraneConsole {
  CraneConsole {
    latest: console_turn(date, morning, turns, crane.latest(morning)),
    next: console_turn(date, morning, turns, crane.next_up(morning, now)),
    is_next_out_of_order: crane.is_next_out_of_order(morning, now),
  }
}

fn console_turn(
  date: time.Date,
  morning: Morning,
  turns: [ListedTurn],
  wanted: TurnId?,
) -> ConsoleTurn? {
  id = try wanted
  ConsoleTurn {
    seen: CraneTurn { date, id, turn: try crane.turn_of(morning, id) },
    listed: try turns.first_where(it => it.boat_id == id.boat and it.round == id.round),
  }
}

export mutation start(user: User, edit db: State, now: Now, seen: Seen<CraneTurn>) {
  var morning = as_seen(db, user, seen, now)
  crane.start(edit morning, seen.value.id, now)
  db.mornings.put(seen.value.date, morning)
}

export mutation finish(user: User, edit db: State, now: Now, seen: Seen<CraneTurn>) {
  var morning = as_seen(db, user, seen, now)
  crane.finish(edit morning, seen.value.id, now)
  db.mornings.put(seen.value.date, morning)
}

export mutation undo(user: User, edit db: State, now: Now, seen: Seen<CraneTurn>) {
  var morning = as_seen(db, user, seen, now)
  crane.undo(edit morning, seen.value.id, now)
  db.mornings.put(seen.value.date, morning)
}

fn as_seen(db: State, user: User, seen: Seen<CraneTurn>, now: Moment) -> Morning {
  CraneTurn { date, id, .. } = seen.value
  morning = access.morning_at_crane(db, user, date, now)
  turn = crane.turn_of(morning, id) else fail calls.not_found("That turn is no longer in the line.")
  seen.check_unchanged(
    CraneTurn { date, id, turn },
    message: "Someone else has just changed that turn.",
  )
  morning
}
