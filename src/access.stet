// Who may see and do what. Queries and mutations get their rows from these functions, and don't
// test the user themselves. An export that takes `Staff` is for harbor masters only.

import calls
import time
import server/backend { User }
import server/private_rows
import server/private_rows { Private }
import ../share/landing { Landing }
import ./morning { Morning }
import ./roles { Role }
import ./state { Boat, Contact, Phone, Standing, State }

// A harbor master counts as crew.
pub fn is_crew(user: User) -> Bool { user.role >= Role.crew.rank() }

pub fn is_master(user: User) -> Bool { user.role >= Role.harbor_master.rank() }

fn check_crew(user: User) {
  if not is_crew(user) { fail calls.forbidden("Only the quay crew can do that.") }
}

// ## Boats
// The lists have each boat with its id, oldest first.

pub fn own_boats(db: State, user: User) -> List<(Text, Boat)> {
  db.boats.all_with_key(it => it.skipper, user.id).to_list()
}

pub fn all_boats(db: State, user: User) -> List<(Text, Boat)> {
  check_crew(user)
  db.boats.all().to_list()
}

pub fn boats_to_act_for(db: State, user: User) -> List<(Text, Boat)> {
  if is_crew(user) { all_boats(db, user) } else { own_boats(db, user) }
}

pub fn own_boat(db: State, user: User, id: Str) -> Boat {
  if db.boats.get(id) is some(boat) and is_own(user, boat) { return boat }
  fail calls.not_found(not_yours)
}

pub fn is_own(user: User, boat: Boat) -> Bool { boat.skipper_id == user.id }

// Whoever may see a morning may see the names of its boats.
pub fn boat_in_line(db: State, id: Str) -> Boat {
  db.boats.get(id) else panic("a boat that was admitted is never removed")
}

// A harbor master can turn away anyone's boat.
pub fn boat_to_withdraw(db: State, user: User, id: Str) -> Boat {
  if not is_master(user) { return own_boat(db, user, id) }
  db.boats.get(id) else fail calls.not_found("That boat has been withdrawn.")
}

// ## Mornings
// Catches move the auction's prices, so someone who has only joined isn't shown them.

pub fn may_see_mornings(db: State, user: User) -> Bool {
  is_crew(user) or own_boats(db, user).any(((_, boat)) => boat.standing is not :waiting)
}

fn check_may_see_mornings(db: State, user: User) {
  if not may_see_mornings(db, user) {
    fail calls.forbidden("You'll see the line once the harbor master has admitted your boat.")
  }
}

// Gives the oldest first.
pub fn dates(db: State, user: User) -> List<time.Date> {
  check_may_see_mornings(db, user)
  db.mornings.all().keys()
}

// Gives the oldest first. A morning ends within two days of its date in any zone.
pub fn open_dates(db: State, user: User, now: Moment) -> List<time.Date> {
  check_may_see_mornings(db, user)
  recent = db.mornings.all().from(time.date(now - 48h)).to_list()
  recent.filter(((_, it)) => not it.plan.is_over(now)).map(((date, _)) => date)
}

pub fn morning(db: State, user: User, date: time.Date) -> Morning {
  check_may_see_mornings(db, user)
  db.mornings.get(date) else fail calls.not_found("There's no landing planned for that morning.")
}

// Returns a morning that can still be changed.
pub fn open_morning(db: State, user: User, date: time.Date, now: Moment) -> Morning {
  found = morning(db, user, date)
  if found.plan.is_over(now) {
    fail calls.invalid("That morning is over, so it can't be changed.")
  }

  found
}

pub fn morning_at_crane(db: State, user: User, date: time.Date, now: Moment) -> Morning {
  check_crew(user)
  open_morning(db, user, date, now)
}

// ## The line

// To `raise` is to declare more than before, which takes a new place.
pub type LineAction =
  | reserve
  | declare
  | raise
  | set_expected_time
  | enter_count
  | clear_count
  | leave

// Returns the morning, if the user may do `action` for this boat in it.
pub fn line(
  db: State,
  user: User,
  date: time.Date,
  boat_id: Str,
  action: LineAction,
  now: Moment,
) -> Morning {
  claim if succeeds and action is :enter_count and user.role < Role.crew.rank() {
    result.landings.get(boat_id)?.has_begun() != true
  }

  found = open_morning(db, user, date, now)
  boat = db.boats.get(boat_id) else fail calls.forbidden(not_yours)
  if line_refusal(user, boat, found.landings.get(boat_id), action) is some(reason) {
    fail calls.forbidden(reason)
  }

  found
}

// Returns why the user may not, or none if they may. The board asks this too, so the page offers
// only what the server allows.
pub fn line_refusal(user: User, boat: Boat, landing: Landing?, action: LineAction) -> Str? {
  claim if boat.skipper_id != user.id
      and (action is :declare | :raise or user.role < Role.crew.rank()) {
    result is not none
  }

  claim if action is :reserve | :raise and boat.standing is not :admitted { result is not none }

  // The skipper of an admitted boat isn't turned away before it unloads.
  claim if boat.skipper_id == user.id
      and boat.standing is :admitted
      and landing?.has_begun() != true {
    action is :clear_count or result is none
  }

  // Nor is the skipper of a suspended one, unless they ask for a new place.
  claim if boat.skipper_id == user.id and landing?.has_begun() != true {
    action is :reserve | :raise | :clear_count or result is none
  }

  line_rules(
    action,
    is_crew(user),
    is_own(user, boat),
    boat.standing,
    has_begun: landing?.has_begun() == true,
  )
}

const not_yours = "That isn't one of your boats."

// The first row that matches wins.
table line_rules(
  action: LineAction,
  by_crew: Bool,
  is_theirs: Bool,
  standing: Standing,
  has_begun: Bool,
) -> Str? {
  _                  | false | false | _                      | _    => not_yours
  :declare or :raise | _     | false | _                      | _    => "Only its skipper can change a boat's declaration."
  :raise             | _     | _     | :suspended             | _    => "That boat is suspended, so it can't raise its declaration."
  :reserve or :raise | _     | _     | :waiting or :suspended | _    => "That boat isn't admitted to the harbor."
  :clear_count       | false | _     | _                      | _    => "Only the quay crew can do that."
  :enter_count       | false | _     | _                      | true => "Unloading has begun, so ask the crew to correct it."
  _                  | _     | _     | _                      | _    => none
}

// ## Phone numbers

// It's "" if the boat has none, or if the user may not see it.
pub fn phone(db: State, user: User, boat_id: Str) -> Phone {
  stored = db.contacts.get(boat_id) else return ""
  contact(user, stored)?.phone else ""
}

pub fn contact(user: User, stored: Private<Contact>) -> read Contact? {
  from stored

  claim (result is not none) == (stored.owner == user.id or user.role >= Role.crew.rank())

  stored.read(private_rows.read_as(if is_crew(user) { stored.owner } else { user.id }))
}
