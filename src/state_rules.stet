// Each rule that `State.rules` lists, in the same order. `guard_rule` checks one before a change is
// saved. `keeps_rule` does that too, and its `proved require` has `stet prove` show that no
// mutation can fail the check.
part of state

// ## Checked, and proved in other words

fn no_catch_pushes_back_a_first_turn(before: State, after: State, edit tx: saved_state.Tx) {
  holds = all_morning_edits(before, after, (was, morning) => {
    fair_play.pushes_nobody_back(was, morning, tx.now)
  })

  tx.guard_rule("one boat's catch never pushes back another's first turn", holds)
}

spec fn never_pushes_back(before: State, after: State) -> Bool {
  every date: time.Date {
    if before.mornings.row(date) is some(was) and after.mornings.row(date) is some(morning) {
      fair_play.never_pushes_back(was, morning)
    }
  }
}

fn crane_takes_one_turn_that_fits(before: State, after: State, edit tx: saved_state.Tx) {
  holds = all_morning_edits(before, after, (was, morning) => {
    fair_play.shares_crane(was, morning, tx.now)
  })

  tx.guard_rule("the crane takes one turn at a time, and a second turn only if it fits", holds)
}

spec fn never_crowds_crane(before: State, after: State, now: Moment) -> Bool {
  every date: time.Date {
    if before.mornings.row(date) is some(was) and after.mornings.row(date) is some(morning) {
      fair_play.never_crowds_crane(was, morning, now)
    }
  }
}

// ## Checked and proved: who may change what

fn only_a_master_names_someone_else(before: State, after: State, edit tx: saved_state.Tx) {
  holds = is_by_master(tx) or after.names.all_changes(before.names, (id, _, _) => id == tx.user_id)
  is_kept = tx.keeps_rule("only a harbor master can set someone else's name", holds)
  proved require is_kept
}

// Past mornings name such a boat, and the rules for its landings go by its skipper.
fn admitted_boats_stay_in_the_register(before: State, after: State, edit tx: saved_state.Tx) {
  holds = after.boats.all_changes(before.boats, (_, old_boat, new_boat) => {
    was = old_boat else return true
    was.standing is :waiting
      or (new_boat is some(boat)
        and boat.standing is not :waiting
        and boat == Boat { ..was, standing: boat.standing })
  })

  is_kept =
    tx.keeps_rule("a boat that was admitted is only ever suspended, or admitted again", holds)
  proved require is_kept
}

fn skippers_change_only_their_waiting_boats(before: State, after: State, edit tx: saved_state.Tx) {
  holds = is_by_master(tx) or after.boats.all_changes(before.boats, (_, was, boat) => {
    is_own_and_waiting(was, tx.user_id) and is_own_and_waiting(boat, tx.user_id)
  })

  is_kept = tx.keeps_rule("a skipper can only change their own waiting boats", holds)
  proved require is_kept
}

// Whether it's this user's boat, and is waiting to be admitted. It's also true if there's no boat,
// as before one is added.
fn is_own_and_waiting(row: Boat?, user_id: Str) -> Bool {
  boat = row else return true
  boat.skipper_id == user_id and boat.standing is :waiting
}

fn only_a_master_plans_a_morning(before: State, after: State, edit tx: saved_state.Tx) {
  holds = is_by_master(tx)
    or after.mornings.all_changes(before.mornings, (_, was, morning) => was?.plan == morning?.plan)
  is_kept = tx.keeps_rule("only a harbor master plans a morning", holds)
  proved require is_kept
}

fn mornings_that_are_over_never_change(before: State, after: State, edit tx: saved_state.Tx) {
  holds = after.mornings.all_old_rows(before.mornings, was => not was.plan.is_over(tx.now))
  is_kept = tx.keeps_rule("a morning that's over never changes", holds)
  proved require is_kept
}

fn skippers_act_only_for_their_boats_until_they_unload(
  before: State,
  after: State,
  edit tx: saved_state.Tx,
) {
  holds = is_by_crew(tx) or all_landing_changes(before, after, (boat, was, landing) => {
    boat?.skipper_id == tx.user_id and was?.has_begun() != true and landing?.has_begun() != true
  })

  is_kept = tx.keeps_rule("a skipper only acts for their own boats, until they unload", holds)
  proved require is_kept
}

fn only_its_skipper_changes_a_declaration(before: State, after: State, edit tx: saved_state.Tx) {
  holds = all_landing_changes(before, after, (boat, was, landing) => {
    boat?.skipper_id == tx.user_id
      or (was else return true).declared == (landing else return true).declared
  })

  is_kept = tx.keeps_rule("only its skipper changes a boat's declaration", holds)
  proved require is_kept
}

fn only_the_crew_clears_a_count(before: State, after: State, edit tx: saved_state.Tx) {
  holds = is_by_crew(tx) or all_landing_changes(before, after, (_, was, landing) => {
    was?.count is none or landing is none or landing?.count is not none
  })

  is_kept = tx.keeps_rule("only the crew clears a count", holds)
  proved require is_kept
}

fn only_admitted_boats_reserve(before: State, after: State, edit tx: saved_state.Tx) {
  holds = all_landing_changes(before, after, (boat, was, _) => {
    was is not none or boat?.standing == :admitted
  })

  is_kept = tx.keeps_rule("only an admitted boat can reserve", holds)
  proved require is_kept
}

fn only_admitted_boats_take_a_new_place(before: State, after: State, edit tx: saved_state.Tx) {
  holds = all_landing_changes(before, after, (boat, was, landing) => {
    boat?.standing == :admitted
      or not fair_play.takes_new_place(was else return true, landing else return true)
  })

  is_kept = tx.keeps_rule("only an admitted boat takes a new place", holds)
  proved require is_kept
}

fn each_hull_has_one_place(before: State, after: State, edit tx: saved_state.Tx) {
  holds = all_morning_edits(before, after, (was, morning) => {
    morning.landings.all((id, _) => {
      was.landings.has(id)
        or morning.landings.all((other, _) => other == id or not is_same_hull(before, id, other))
    })
  })

  is_kept = tx.keeps_rule("a boat has one place each morning, under all of its entries", holds)
  proved require is_kept
}

// A boat that has changed hands has an entry in the register for each skipper.
fn is_same_hull(db: State, id: Str, other_id: Str) -> Bool {
  db.boats.get(id) is some(boat)
    and db.boats.get(other_id) is some(other)
    and mark_key(boat.mark) == mark_key(other.mark)
}

// ## Checked and proved: how a morning may change

// Most rules compare a morning with what it was, so this is what they start from.
fn mornings_come_and_go_with_an_empty_line(before: State, after: State, edit tx: saved_state.Tx) {
  holds = after.mornings.all_changes(before.mornings, (_, was, morning) => {
    match (was, morning) {
      (some(only), none) | (none, some(only)) => only.landings.is_empty()
      else => true
    }
  })

  is_kept = tx.keeps_rule("a morning is only added or removed with an empty line", holds)
  proved require is_kept
}

fn only_asking_for_more_costs_a_place(before: State, after: State, edit tx: saved_state.Tx) {
  holds = all_morning_edits(before, after, fair_play.keeps_places)
  is_kept = tx.keeps_rule("a boat gives up its place if, and only if, it asks for more", holds)
  proved require is_kept
}

fn new_or_larger_second_turns_go_to_the_end(before: State, after: State, edit tx: saved_state.Tx) {
  holds = all_morning_edits(before, after, fair_play.keeps_second_places)
  is_kept = tx.keeps_rule("a second turn goes to the end if, and only if, it's new or grows", holds)
  proved require is_kept
}

fn started_turns_stay_and_grow_only_once_finished(
  before: State,
  after: State,
  edit tx: saved_state.Tx,
) {
  holds = all_morning_edits(before, after, fair_play.keeps_started_turns)
  is_kept = tx.keeps_rule(
    "a started turn only grows once it's finished, and only goes once it's empty",
    holds,
  )
  proved require is_kept
}

fn first_turns_never_outgrow_their_start(before: State, after: State, edit tx: saved_state.Tx) {
  holds = all_morning_edits(before, after, fair_play.keeps_starting_sizes)
  is_kept = tx.keeps_rule("a first turn never grows past what it started with", holds)
  proved require is_kept
}

fn recorded_times_are_never_rewritten(before: State, after: State, edit tx: saved_state.Tx) {
  holds = all_morning_edits(before, after, fair_play.keeps_recorded_times)
  is_kept = tx.keeps_rule("a turn's recorded times are never rewritten", holds)
  proved require is_kept
}

fn a_count_closes_the_declaration(before: State, after: State, edit tx: saved_state.Tx) {
  holds = all_morning_edits(before, after, fair_play.keeps_counted_declarations)
  is_kept = tx.keeps_rule("a declaration only changes while there's no count", holds)
  proved require is_kept
}

fn expected_times_change_by_themselves(before: State, after: State, edit tx: saved_state.Tx) {
  holds = all_morning_edits(before, after, fair_play.changes_expected_times_alone)
  is_kept = tx.keeps_rule("an expected time only changes by itself, while there's no count", holds)
  proved require is_kept
}

fn new_expected_times_are_still_to_come(before: State, after: State, edit tx: saved_state.Tx) {
  holds = all_morning_edits(before, after, (was, morning) => {
    fair_play.gives_times_to_come(was, morning, tx.now)
  })

  is_kept = tx.keeps_rule("a new expected time is still to come that morning", holds)
  proved require is_kept
}

fn turns_keep_their_order_on_the_crane(before: State, after: State, edit tx: saved_state.Tx) {
  holds = all_morning_edits(before, after, fair_play.keeps_crane_order)
  is_kept = tx.keeps_rule("turns keep the order in which they went on the crane", holds)
  proved require is_kept
}

fn logbook_is_never_edited(before: State, after: State, edit tx: saved_state.Tx) {
  holds = after.logbook.all_old_rows(before.logbook, _ => false)
  is_kept = tx.keeps_rule("the logbook is never edited", holds)
  proved require is_kept
}

// ## Only checked

fn skippers_change_only_their_phone_numbers(before: State, after: State, edit tx: saved_state.Tx) {
  holds = is_by_master(tx)
    or (after.contacts.all_old_rows(before.contacts, row => row.owner == tx.user_id)
      and after.contacts.all_new_values(before.contacts, row => row.owner, id => id == tx.user_id))
  tx.guard_rule("a skipper can only change their own phone number", holds)
}

// ## What the rules share

fn is_by_master(tx: saved_state.Tx) -> Bool { tx.role >= Role.harbor_master.rank() }

fn is_by_crew(tx: saved_state.Tx) -> Bool { tx.role >= Role.crew.rank() }

// Tests each morning that was edited, as it was and as it is.
fn all_morning_edits(before: State, after: State, holds: fn(Morning, Morning) -> Bool) -> Bool {
  after.mornings.all_changes(before.mornings, (_, was, morning) => {
    holds(was else return true, morning else return true)
  })
}

// Tests each boat whose landing changed, with that landing as it was and as it is.
fn all_landing_changes(
  before: State,
  after: State,
  is_allowed: fn(Boat?, Landing?, Landing?) -> Bool,
) -> Bool {
  all_morning_edits(before, after, (was, morning) => {
    fair_play.changed_boats(was, morning).all(id => {
      is_allowed(before.boats.get(id), was.landings.get(id), morning.landings.get(id))
    })
  })
}
