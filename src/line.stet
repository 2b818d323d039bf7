// How a boat joins a morning's line, changes its numbers and leaves. morning.stet has the rules.
import calls { Seen }
import time
import server/backend { Now, User }
import ./access { LineAction }
import ./landing { Boxes, Count, Landing }
import ./morning { Morning }
import ./state { State }

// A boat's numbers as someone saw them. A change is refused if they're out of date, so that a
// skipper who means to lower a declaration can't raise it, and lose their place.
pub data Figures { date: time.Date, boat_id: Text, declared: Boxes, count: Count? }

pub fn Figures.new(date: time.Date, boat_id: Str, landing: Landing) -> Figures {
  Figures { date, boat_id, declared: landing.declared, count: landing.count }
}

export mutation reserve(
  user: User,
  edit db: State,
  now: Now,
  date: time.Date,
  boat_id: Text,
  boxes: Boxes,
) {
  var morning = access.line(db, user, date, boat_id, :reserve, now)
  morning.reserve(boat_id, boxes)
  db.mornings.put(date, morning)
}

export mutation declare(user: User, edit db: State, now: Now, seen: Seen<Figures>, boxes: Boxes) {
  var morning = as_seen(db, user, seen, :declare, now)
  morning.declare(seen.value.boat_id, boxes)
  db.mornings.put(seen.value.date, morning)
}

export mutation enter_count(
  user: User,
  edit db: State,
  now: Now,
  seen: Seen<Figures>,
  count: Count,
) {
  var morning = as_seen(db, user, seen, :enter_count, now)
  if not morning.plan.takes_counts(now) {
    fail calls.invalid("That morning is over a day away. Enter the count when you arrive.")
  }

  morning.enter_count(seen.value.boat_id, count)
  db.mornings.put(seen.value.date, morning)
}

export mutation take_back_count(user: User, edit db: State, now: Now, seen: Seen<Figures>) {
  var morning = as_seen(db, user, seen, :take_back_count, now)
  morning.take_back_count(seen.value.boat_id)
  db.mornings.put(seen.value.date, morning)
}

export mutation leave(user: User, edit db: State, now: Now, seen: Seen<Figures>) {
  var morning = as_seen(db, user, seen, :leave, now)
  morning.leave(seen.value.boat_id)
  db.mornings.put(seen.value.date, morning)
}

// Returns the morning, if the user may do `action` and the boat's figures are as they saw them.
fn as_seen(db: State, user: User, seen: Seen<Figures>, action: LineAction, now: Moment) -> Morning {
  Figures { date, boat_id, .. } = seen.value
  morning = access.line(db, user, date, boat_id, action, now)
  seen.check_unchanged(
    Figures(date, boat_id, morning.landing(boat_id)),
    message: "That boat's numbers have just changed. Check them, and try again.",
  )
  morning
}
