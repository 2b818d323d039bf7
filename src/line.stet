// How a boat joins a morning's line, changes its numbers or its expected time, and leaves.
// morning.stet has the rules.
import calls { Seen }
import time
import server/backend { Now, User }
import ../share/figures { ExpectedTime, Figures }
import ../share/landing { Boxes, Count }
import ./access { LineAction }
import ./boats { mark_key }
import ./harbor_clock { HarborClock }
import ./morning { Morning, Plan }
import ./state { State }

// `is_warned` is whether the form said that the auction has started.
export mutation reserve(
  user: User,
  edit db: State,
  now: Now,
  date: time.Date,
  boat_id: Text,
  boxes: Boxes,
  expected: time.TimeOfDay? = none,
  is_warned: Bool = false,
) {
  claim if succeeds and not is_warned {
    db.mornings.row(date) is some(saved) and now < saved.plan.auction_at
  }

  var morning = access.line(db, user, date, boat_id, :reserve, now)
  if now >= morning.plan.auction_at and not is_warned {
    fail calls.invalid("That morning's auction has just started. Check the day, and try again.")
  }

  expected_at = read_expected(expected, date, morning.plan, now)
  hull = mark_key(access.boat_in_line(db, boat_id).mark)
  if not morning.landings.has(boat_id) and hulls_in(db, morning).has(hull) {
    fail calls.invalid("That boat is already in the line, under another entry in the register.")
  }

  morning.reserve(boat_id, boxes, expected_at: expected_at)
  db.mornings.put(date, morning)
}

// The `mark_key` of each boat in the line. A boat that has changed hands may be there under its old
// entry, which keeps its turns when it's suspended.
pub fn hulls_in(db: State, morning: Morning) -> Set<Text> {
  claim every id, _ in morning.landings {
    if db.boats.get(id) is some(boat) { result.has(mark_key(boat.mark)) }
  }

  Set.of(morning.landings.keys().map(id => mark_key(access.boat_in_line(db, id).mark)))
}

export mutation declare(user: User, edit db: State, now: Now, seen: Seen<Figures>, boxes: Boxes) {
  action: LineAction = if boxes > seen.value.declared { :raise } else { :declare }
  var morning = as_seen(db, user, seen, action, now)
  morning.declare(seen.value.boat_id, boxes)
  db.mornings.put(seen.value.date, morning)
}

// With no `expected`, it removes the time.
export mutation set_expected_time(
  user: User,
  edit db: State,
  now: Now,
  seen: Seen<ExpectedTime>,
  expected: time.TimeOfDay?,
) {
  ExpectedTime { date, boat_id, .. } = seen.value
  var morning = access.line(db, user, date, boat_id, :set_expected_time, now)
  seen.check_unchanged(
    ExpectedTime(date, boat_id, morning.landing(boat_id)),
    message: "That boat's expected time has just changed. Check it, and try again.",
  )
  morning.set_expected_time(boat_id, read_expected(expected, date, morning.plan, now))
  db.mornings.put(date, morning)
}

fn read_expected(typed: time.TimeOfDay?, date: time.Date, plan: Plan, now: Moment) -> Moment? {
  at = HarborClock(plan.zone, date).moment(try typed, "expected")
  if at <= now {
    fail calls.invalid("Give a time that's still to come.", field: "expected")
  }

  if plan.is_over(at) {
    fail calls.invalid("The morning is over by then.", field: "expected")
  }

  at
}

export mutation enter_count(
  user: User,
  edit db: State,
  now: Now,
  seen: Seen<Figures>,
  count: Count,
) {
  var morning = as_seen(db, user, seen, :enter_count, now)
  if not morning.plan.takes_counts(now) {
    fail calls.invalid("That morning is over a day away. Enter the count when you arrive.")
  }

  morning.enter_count(seen.value.boat_id, count)
  db.mornings.put(seen.value.date, morning)
}

export mutation clear_count(user: User, edit db: State, now: Now, seen: Seen<Figures>) {
  var morning = as_seen(db, user, seen, :clear_count, now)
  morning.clear_count(seen.value.boat_id)
  db.mornings.put(seen.value.date, morning)
}

export mutation leave(user: User, edit db: State, now: Now, seen: Seen<Figures>) {
  var morning = as_seen(db, user, seen, :leave, now)
  morning.leave(seen.value.boat_id)
  db.mornings.put(seen.value.date, morning)
}

// Returns the morning, if the user may do `action` and the boat's figures are as they saw them.
fn as_seen(db: State, user: User, seen: Seen<Figures>, action: LineAction, now: Moment) -> Morning {
  Figures { date, boat_id, .. } = seen.value
  morning = access.line(db, user, date, boat_id, action, now)
  seen.check_unchanged(
    Figures(date, boat_id, morning.landing(boat_id)),
    message: "That boat's numbers have just changed. Check them, and try again.",
  )
  morning
}
