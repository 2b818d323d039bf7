// What `State.rules` asks of every change to a morning. These judge the morning before and after,
// and don't call the code that made the change, so a slip in that code can't hide in them.
import ./landing { Landing, Turn }
import ./morning { Morning }
import ./timetable { delays_no_first_turn, start_of }

pub fn changed_boats(before: Morning, after: Morning) -> List<Text> {
  gone = before.landings.keys().filter(boat => not after.landings.has(boat))
  gone + after.landings.keys().filter(boat => after.landings.get(boat) != before.landings.get(boat))
}

// When a boat's declaration or count changes, no other boat's first turn starts later.
pub fn pushes_nobody_back(before: Morning, after: Morning, now: Moment) -> Bool {
  changed_boats(before, after).all(boat => {
    (was, it_is) = (before.landings.get(boat), after.landings.get(boat))
    (was?.declared == it_is?.declared and was?.count == it_is?.count)
      or before.landings.all(
        (other, _) => other == boat or starts_no_later(before, after, other, now)
      )
  })
}

// The same for proofs, and for every time of day.
pub spec fn never_pushes_back(before: Morning, after: Morning) -> Bool {
  every boat: Text {
    (was, it_is) = (before.landings.get(boat), after.landings.get(boat))
    if was?.declared != it_is?.declared or was?.count != it_is?.count {
      after.plan == before.plan
        and every now: Moment { delays_no_first_turn(before, after, boat, now) }
    }
  }
}

fn starts_no_later(before: Morning, after: Morning, boat: Str, now: Moment) -> Bool {
  was = before.landings.get(boat)?.first else return true
  if was.stage is not :waiting { return true }
  turn = after.landings.get(boat)?.first else return false
  start_of(after, :first, turn.ticket, now) <= start_of(before, :first, was.ticket, now)
}

// A first turn that's new, that grows or whose declaration is raised goes behind all the others.
// Any other stays where it is.
pub fn keeps_places(before: Morning, after: Morning) -> Bool {
  after.landings.all((boat, landing) => {
    turn = landing.first else return true
    if before.landings.get(boat) is some(was) and not asks_for_more(was, landing) {
      turn.ticket == was.first?.ticket
    } else {
      after.landings.all((id, other) => id == boat or is_before(other.first, turn))
    }
  })
}

fn asks_for_more(was: Landing, landing: Landing) -> Bool {
  landing.declared > was.declared or (landing.first?.boxes else 0) > (was.first?.boxes else 0)
}

fn is_before(other: Turn?, turn: Turn) -> Bool { (other else return true).ticket < turn.ticket }

// The crane has one turn at most, and a second turn only goes on it if no first turn is waiting.
pub fn shares_crane(before: Morning, after: Morning) -> Bool {
  landings = after.landings.values()
  on_crane =
    landings.count(it => is_unloading(it.first)) + landings.count(it => is_unloading(it.second))
  second_starts = after.landings.any((boat, landing) => {
    is_unloading(landing.second) and not is_unloading(before.landings.get(boat)?.second)
  })

  on_crane <= 1 and not (second_starts and landings.any(it => it.first?.stage == :waiting))
}

fn is_unloading(turn: Turn?) -> Bool { turn?.stage is some(:unloading(_)) }
