// What the server saves, and the rules that every change has to follow. Rows are held in memory,
// and each change is synced to a log on disk before the reply is sent.
import time
import server/members
import server/private_rows { Private }
import server/saved_state
import server/store
import ../share/landing { Landing }
import ./boats { mark_key }
import ./fair_play
import ./log_entry { LogEntry }
import ./morning { Morning }
import ./roles { Role }

// A form shows the message that follows each `where`.
pub type UserName = Text
  where not it.is_blank() and it.char_count() <= 100, "Enter a name of up to 100 characters."

pub type BoatName = Text
  where not it.is_blank() and it.char_count() <= 40, "Enter a name of up to 40 characters."

// The letters and numbers on the bow, which tell two boats of the same name apart.
pub type Mark = Text
  where not it.is_blank() and it.char_count() <= 16, "Enter a registration of up to 16 characters."

// Anyone can join and register a boat, so the harbor master has to admit it before it can reserve.
pub type Standing = waiting | admitted | suspended

pub data Boat { name: BoatName, mark: Mark, skipper_id: Text, standing: Standing = :waiting }

pub data BoatIndexes { skipper: store.Index<Text> }

pub BoatIndexes is store.Indexes<Text, Boat> {
  fn add_keys(edit self, _id: Text, boat: Boat) { @skipper.add(boat.skipper_id) }
}

pub type Phone = Text where it.char_count() <= 30, "Enter a number of up to 30 characters."

pub data Contact { phone: Phone }

pub type State {
  // By user id. Others are shown these, and not email addresses.
  pub names: store.Table<Text, UserName> = store.Table(),
  pub boats: store.Table<Text, Boat, store.InMemory, BoatIndexes> = store.Table(),  // by id
  // By boat id. Each belongs to the boat's skipper.
  pub contacts: store.Table<Text, Private<Contact>> = store.Table(),
  pub mornings: store.Table<time.Date, Morning> = store.Table(),
  pub logbook: store.Table<(time.Date, Text), LogEntry> = store.Table(),
}

pub State is store.Tables

pub const database = saved_state.Database<State>.new()

// Users sign in with an email address that they've shown is theirs. Their session is in a cookie.
pub const store_options: saved_state.Options = saved_state.Options {
  members: members.Options {
    token_transport: :cookie,
    names: :confirmed_emails,
    top_role: Role.harbor_master.rank(),  // So that one who leaves can be removed by another.
  },
}

pub State is saved_state.Stored {
  keeps_members = true
  keeps_jobs = true
  staff_role = Role.harbor_master.rank()  // An export that takes `Staff` is for harbor masters.

  // Writing the logbook here means that no mutation can forget to.
  fn add_to_change(before: State, edit after: State, edit tx: saved_state.Tx) {
    var entries = List<(time.Date, LogEntry)>()
    _ = after.mornings.all_changes(before.mornings, (date, was, morning) => {
      for change in log_entry.changes(was, morning) {
        entries.push((date, LogEntry { at: tx.now, user_id: tx.user_id, change }))
      }

      true
    })

    spec earlier = after.logbook
    for (date, entry) in entries {
      invariant every key: (time.Date, Text) {
        if earlier.row(key) is some(row) {
          after.logbook.row(key) is some(kept) and identical(kept, row)
        }
      }

      after.logbook.insert((date, tx.new_id()), entry)
    }
  }

  // This runs after every change, whichever mutation, job or sign-up made it. If a rule is broken,
  // nothing is saved. That a boat's turns add up is a `where` on Landing.
  fn rules(before: State, after: State, edit tx: saved_state.Tx) {
    // A new table needs a rule.
    State { names: _, boats: _, contacts: _, mornings: _, logbook } = after
    guard_register(before, after, edit tx)
    guard_mornings(before, after, edit tx)

    // The rules below compare a morning with what it was, so this is what they start from.
    empty_lines = after.mornings.all_changes(before.mornings, (_, was, morning) => {
      match (was, morning) {
        (some(only), none) | (none, some(only)) => only.landings.is_empty()
        else => true
      }
    })

    kept_empty = tx.keeps_rule("a morning is only added or removed with an empty line", empty_lines)
    proved require kept_empty

    nobody_pushed_back = all_morning_edits(before, after, (was, morning) => {
      fair_play.pushes_nobody_back(was, morning, tx.now)
    })

    tx.guard_rule("one boat's catch never pushes back another's first turn", nobody_pushed_back)

    places_kept = all_morning_edits(before, after, fair_play.keeps_places)
    kept_places =
      tx.keeps_rule("a boat gives up its place if, and only if, it asks for more", places_kept)
    proved require kept_places

    seconds_kept = all_morning_edits(before, after, fair_play.keeps_second_places)
    kept_seconds = tx.keeps_rule(
      "a second turn goes to the end if, and only if, it's new or grows",
      seconds_kept,
    )
    proved require kept_seconds

    started_kept = all_morning_edits(before, after, fair_play.keeps_started_turns)
    kept_started = tx.keeps_rule(
      "a started turn only grows once it's finished, and only goes once it's empty",
      started_kept,
    )
    proved require kept_started

    sizes_kept = all_morning_edits(before, after, fair_play.keeps_starting_sizes)
    kept_sizes = tx.keeps_rule("a first turn never grows past what it started with", sizes_kept)
    proved require kept_sizes

    times_kept = all_morning_edits(before, after, fair_play.keeps_recorded_times)
    kept_times = tx.keeps_rule("a turn's recorded times are never rewritten", times_kept)
    proved require kept_times

    counted_kept = all_morning_edits(before, after, fair_play.keeps_counted_declarations)
    kept_counted = tx.keeps_rule("a declaration only changes while there's no count", counted_kept)
    proved require kept_counted

    changed_alone = all_morning_edits(before, after, fair_play.changes_expected_times_alone)
    kept_alone = tx.keeps_rule(
      "an expected time only changes by itself, while there's no count",
      changed_alone,
    )
    proved require kept_alone

    to_come = all_morning_edits(before, after, (was, morning) => {
      fair_play.gives_times_to_come(was, morning, tx.now)
    })

    kept_to_come = tx.keeps_rule("a new expected time is still to come that morning", to_come)
    proved require kept_to_come

    crane_shared = all_morning_edits(before, after, (was, morning) => {
      fair_play.shares_crane(was, morning, tx.now)
    })

    tx.guard_rule(
      "the crane takes one turn at a time, and a second turn only if it fits",
      crane_shared,
    )

    order_kept = all_morning_edits(before, after, fair_play.keeps_crane_order)
    kept_order = tx.keeps_rule("turns keep the order in which they went on the crane", order_kept)
    proved require kept_order

    if not tx.skips_proof {
      proved require every date: time.Date {
        if before.mornings.row(date) is some(was) and after.mornings.row(date) is some(morning) {
          fair_play.never_pushes_back(was, morning)
        }
      }

      proved require every date: time.Date {
        if before.mornings.row(date) is some(was) and after.mornings.row(date) is some(morning) {
          fair_play.never_crowds_crane(was, morning, tx.now)
        }
      }
    }

    kept_logbook =
      tx.keeps_rule("the logbook is never edited", logbook.all_old_rows(before.logbook, _ => false))
    proved require kept_logbook
  }
}

// Tests each morning that was edited, as it was and as it is.
fn all_morning_edits(before: State, after: State, holds: fn(Morning, Morning) -> Bool) -> Bool {
  after.mornings.all_changes(before.mornings, (_, was, morning) => {
    holds(was else return true, morning else return true)
  })
}

fn guard_register(before: State, after: State, edit tx: saved_state.Tx) {
  // Past mornings name it, and the rules for its landings go by its skipper.
  admitted_stay = after.boats.all_changes(before.boats, (_, old_boat, new_boat) => {
    was = old_boat else return true
    was.standing is :waiting
      or (new_boat is some(boat)
        and boat.standing is not :waiting
        and boat == Boat { ..was, standing: boat.standing })
  })

  kept_admitted = tx.keeps_rule(
    "a boat that was admitted is only ever suspended, or admitted again",
    admitted_stay,
  )
  proved require kept_admitted

  if tx.role >= Role.harbor_master.rank() { return }

  only_own_name = after.names.all_changes(before.names, (id, _, _) => id == tx.user_id)
  tx.guard_rule("only a harbor master can set someone else's name", only_own_name)

  only_own_boats = after.boats.all_changes(before.boats, (_, was, boat) => {
    is_own_and_waiting(was, tx.user_id) and is_own_and_waiting(boat, tx.user_id)
  })

  kept_own_boats =
    tx.keeps_rule("a skipper can only change their own waiting boats", only_own_boats)
  proved require kept_own_boats

  only_own_contacts = after.contacts.all_old_rows(before.contacts, row => row.owner == tx.user_id)
    and after.contacts.all_new_values(before.contacts, row => row.owner, id => id == tx.user_id)
  tx.guard_rule("a skipper can only change their own phone number", only_own_contacts)
}

// Whether it's this user's boat, and is waiting to be admitted. It's also true if there's no boat,
// as before one is added.
fn is_own_and_waiting(row: Boat?, user_id: Str) -> Bool {
  boat = row else return true
  boat.skipper_id == user_id and boat.standing is :waiting
}

fn guard_mornings(before: State, after: State, edit tx: saved_state.Tx) {
  is_crew = tx.role >= Role.crew.rank()
  same_plans =
    after.mornings.all_changes(before.mornings, (_, was, morning) => was?.plan == morning?.plan)
  kept_plans = tx.keeps_rule(
    "only a harbor master plans a morning",
    same_plans or tx.role >= Role.harbor_master.rank(),
  )
  proved require kept_plans

  only_open = after.mornings.all_old_rows(before.mornings, was => not was.plan.is_over(tx.now))
  kept_open = tx.keeps_rule("a morning that's over never changes", only_open)
  proved require kept_open

  only_own_landings = all_landing_changes(before, after, (boat, was, landing) => {
    boat?.skipper_id == tx.user_id and was?.has_begun() != true and landing?.has_begun() != true
  })

  kept_own_landings = tx.keeps_rule(
    "a skipper only acts for their own boats, until they unload",
    only_own_landings or is_crew,
  )
  proved require kept_own_landings

  only_own_declarations = all_landing_changes(before, after, (boat, was, landing) => {
    boat?.skipper_id == tx.user_id
      or (was else return true).declared == (landing else return true).declared
  })

  kept_declarations =
    tx.keeps_rule("only its skipper changes a boat's declaration", only_own_declarations)
  proved require kept_declarations

  clears_no_count = all_landing_changes(before, after, (_, was, landing) => {
    was?.count is none or landing is none or landing?.count is not none
  })

  kept_counts = tx.keeps_rule("only the crew clears a count", clears_no_count or is_crew)
  proved require kept_counts

  only_admitted = all_landing_changes(
    before,
    after,
    (boat, was, _) => was is not none or boat?.standing == :admitted,
  )
  kept_only_admitted = tx.keeps_rule("only an admitted boat can reserve", only_admitted)
  proved require kept_only_admitted

  suspended_stay = all_landing_changes(before, after, (boat, was, landing) => {
    boat?.standing == :admitted
      or not fair_play.takes_new_place(was else return true, landing else return true)
  })

  kept_suspended = tx.keeps_rule("only an admitted boat takes a new place", suspended_stay)
  proved require kept_suspended

  one_place = all_morning_edits(before, after, (was, morning) => {
    morning.landings.all((id, _) => {
      was.landings.has(id)
        or morning.landings.all((other, _) => other == id or not is_same_hull(before, id, other))
    })
  })

  kept_one_place =
    tx.keeps_rule("a boat has one place each morning, under all of its entries", one_place)
  proved require kept_one_place
}

// A boat that has changed hands has an entry in the register for each skipper.
fn is_same_hull(db: State, id: Str, other_id: Str) -> Bool {
  db.boats.get(id) is some(boat)
    and db.boats.get(other_id) is some(other)
    and mark_key(boat.mark) == mark_key(other.mark)
}

// Tests each boat whose landing changed, with that landing as it was and as it is.
fn all_landing_changes(
  before: State,
  after: State,
  is_allowed: fn(Boat?, Landing?, Landing?) -> Bool,
) -> Bool {
  all_morning_edits(before, after, (was, morning) => {
    fair_play.changed_boats(was, morning).all(id => {
      is_allowed(before.boats.get(id), was.landings.get(id), morning.landings.get(id))
    })
  })
}
