// The crew's work at the crane. crane.stet has the rules.
import calls { Seen }
import time
import server/backend { Now, User }
import ../share/landing { Turn }
import ./access
import ./crane { TurnId, UndoneFinish }
import ./listed_turns { ListedTurn }
import ./morning { Morning }
import ./state { State }

// A turn as one of the crew saw it. If two of them press the same button, the second is refused.
// `if_undone` is what they were told that undoing its finish would do, and only `undo` reads it.
pub data CraneTurn { date: time.Date, id: TurnId, turn: Turn, if_undone: UndoneFinish? }

pub data ConsoleTurn { seen: CraneTurn, listed: ListedTurn }

// `latest` is on the crane, or else is the last turn that was finished.
pub data CraneConsole {
  latest: ConsoleTurn?,
  next: ConsoleTurn?,
  is_next_out_of_order: Bool,  // It's only next because its boat is alongside.
}

pub fn console(
  date: time.Date,
  morning: Morning,
  turns: [ListedTurn],
  now: Moment,
) -> CraneConsole {
  CraneConsole {
    latest: console_turn(date, morning, turns, crane.latest(morning), now),
    next: console_turn(date, morning, turns, crane.next_up(morning, now), now),
    is_next_out_of_order: crane.is_next_out_of_order(morning, now),
  }
}

fn console_turn(
  date: time.Date,
  morning: Morning,
  turns: [ListedTurn],
  wanted: TurnId?,
  now: Moment,
) -> ConsoleTurn? {
  id = try wanted
  turn = try crane.turn_of(morning, id)
  ConsoleTurn {
    seen: CraneTurn { date, id, turn, if_undone: crane.undone_finish(morning, id, now) },
    listed: try turns.first_where(it => it.boat_id == id.boat and it.round == id.round),
  }
}

export mutation start(user: User, edit db: State, now: Now, seen: Seen<CraneTurn>) {
  var morning = as_seen(db, user, seen, now)
  crane.start(edit morning, seen.value.id, now)
  db.mornings.put(seen.value.date, morning)
}

export mutation finish(user: User, edit db: State, now: Now, seen: Seen<CraneTurn>) {
  var morning = as_seen(db, user, seen, now)
  crane.finish(edit morning, seen.value.id, now)
  db.mornings.put(seen.value.date, morning)
}

export mutation undo(user: User, edit db: State, now: Now, seen: Seen<CraneTurn>) {
  // A finished turn is only undone in the way that the caller was told.
  claim if succeeds and saved_turn(old db, seen.value)?.stage is some(:finished(_, _)) {
    match seen.value.if_undone {
      some(:back_on_crane(since)) => saved_turn(db, seen.value)?.stage == :unloading(since)
      some(:back_in_line) => saved_turn(db, seen.value)?.stage == :waiting
      some(:removed) => saved_turn(db, seen.value) is none
      none => false
    }
  }

  var morning = as_seen(db, user, seen, now)
  seen.check_unchanged(
    CraneTurn { ..seen.value, if_undone: crane.undone_finish(morning, seen.value.id, now) },
    message: "Undoing that finish would now do something else. Check it, and try again.",
  )
  crane.undo(edit morning, seen.value.id, now)
  db.mornings.put(seen.value.date, morning)
}

// Returns the morning, if the user may work its crane and the turn is as they saw it.
fn as_seen(db: State, user: User, seen: Seen<CraneTurn>, now: Moment) -> Morning {
  morning = access.morning_at_crane(db, user, seen.value.date, now)
  turn = crane.turn_of(morning, seen.value.id)
    else fail calls.not_found("That turn is no longer in the line.")
  seen.check_unchanged(
    CraneTurn { ..seen.value, turn },
    message: "Someone else has just changed that turn.",
  )
  morning
}

spec fn saved_turn(db: State, seen: CraneTurn) -> Turn? {
  crane.turn_of(try db.mornings.row(seen.date), seen.id)
}
