// What the server saves, and the rules that every change has to follow. Rows are held in memory,
// and each change is synced to a log on disk before the reply is sent.
import time
import server/members
import server/private_rows { Private }
import server/saved_state
import server/store
import ../share/landing { Landing }
import ./boats { mark_key }
import ./fair_play
import ./log_entry { LogEntry }
import ./morning { Morning }
import ./roles { Role }

part state_rules

// A form shows the message that follows each `where`.
pub type UserName = Text
  where not it.is_blank() and it.char_count() <= 100, "Enter a name of up to 100 characters."

pub type BoatName = Text
  where not it.is_blank() and it.char_count() <= 40, "Enter a name of up to 40 characters."

// The letters and numbers on the bow, which tell two boats of the same name apart.
pub type Mark = Text
  where not it.is_blank() and it.char_count() <= 16, "Enter a registration of up to 16 characters."

// Anyone can join and register a boat, so the harbor master has to admit it before it can reserve.
pub type Standing = waiting | admitted | suspended

pub data Boat { name: BoatName, mark: Mark, skipper_id: Text, standing: Standing = :waiting }

pub data BoatIndexes { skipper: store.Index<Text> }

pub BoatIndexes is store.Indexes<Text, Boat> {
  fn add_keys(edit self, _id: Text, boat: Boat) { @skipper.add(boat.skipper_id) }
}

pub type Phone = Text where it.char_count() <= 30, "Enter a number of up to 30 characters."

pub data Contact { phone: Phone }

pub type State {
  // By user id. Others are shown these, and not email addresses.
  pub names: store.Table<Text, UserName> = store.Table(),
  pub boats: store.Table<Text, Boat, store.InMemory, BoatIndexes> = store.Table(),  // by id
  // By boat id. Each belongs to the boat's skipper.
  pub contacts: store.Table<Text, Private<Contact>> = store.Table(),
  pub mornings: store.Table<time.Date, Morning> = store.Table(),
  pub logbook: store.Table<(time.Date, Text), LogEntry> = store.Table(),
}

pub State is store.Tables

pub const database = saved_state.Database<State>.new()

// Users sign in with an email address that they've shown is theirs. Their session is in a cookie.
pub const store_options: saved_state.Options = saved_state.Options {
  members: members.Options {
    token_transport: :cookie,
    names: :confirmed_emails,
    top_role: Role.harbor_master.rank(),  // So that one who leaves can be removed by another.
  },
}

pub State is saved_state.Stored {
  keeps_members = true
  keeps_jobs = true
  staff_role = Role.harbor_master.rank()  // An export that takes `Staff` is for harbor masters.

  // Writing the logbook here means that no mutation can forget to.
  fn add_to_change(before: State, edit after: State, edit tx: saved_state.Tx) {
    var entries = List<(time.Date, LogEntry)>()
    _ = after.mornings.all_changes(before.mornings, (date, was, morning) => {
      for change in log_entry.changes(was, morning) {
        entries.push((date, LogEntry { at: tx.now, user_id: tx.user_id, change }))
      }

      true
    })

    spec earlier = after.logbook
    for (date, entry) in entries {
      invariant every key: (time.Date, Text) {
        if earlier.row(key) is some(row) {
          after.logbook.row(key) is some(kept) and identical(kept, row)
        }
      }

      after.logbook.insert((date, tx.new_id()), entry)
    }
  }

  // This runs after every change, whichever mutation, job or sign-up made it. If a rule is broken,
  // nothing is saved, and the log names the first. state_rules.stet has each rule. That a boat's
  // turns add up is a `where` on Landing.
  fn rules(before: State, after: State, edit tx: saved_state.Tx) {
    // A new table needs a rule.
    State { names: _, boats: _, contacts: _, mornings: _, logbook: _ } = after

    // Checked, and proved in other words, which is why these two come back below. The first is
    // checked at this moment, and proved for every time of day. The second is checked by counting
    // the turns on the crane. A proof starts from any rows at all, even two turns on the crane, so
    // it shows that a turn only goes on if it's then alone there. The `if` leaves out the tests
    // that break a rule on purpose, as `keeps_rule` does for the rest.
    no_catch_pushes_back_a_first_turn(before, after, edit tx)
    crane_takes_one_turn_that_fits(before, after, edit tx)
    if not tx.skips_proof {
      proved require never_pushes_back(before, after)
      proved require never_crowds_crane(before, after, tx.now)
    }

    // Checked and proved: who may change what.
    only_a_master_names_someone_else(before, after, edit tx)
    admitted_boats_stay_in_the_register(before, after, edit tx)
    skippers_change_only_their_waiting_boats(before, after, edit tx)
    only_a_master_plans_a_morning(before, after, edit tx)
    mornings_that_are_over_never_change(before, after, edit tx)
    skippers_act_only_for_their_boats_until_they_unload(before, after, edit tx)
    only_its_skipper_changes_a_declaration(before, after, edit tx)
    only_the_crew_clears_a_count(before, after, edit tx)
    only_admitted_boats_reserve(before, after, edit tx)
    only_admitted_boats_take_a_new_place(before, after, edit tx)
    each_hull_has_one_place(before, after, edit tx)

    // Checked and proved: how a morning may change.
    mornings_come_and_go_with_an_empty_line(before, after, edit tx)
    only_asking_for_more_costs_a_place(before, after, edit tx)
    new_or_larger_second_turns_go_to_the_end(before, after, edit tx)
    started_turns_stay_and_grow_only_once_finished(before, after, edit tx)
    first_turns_never_outgrow_their_start(before, after, edit tx)
    recorded_times_are_never_rewritten(before, after, edit tx)
    a_count_closes_the_declaration(before, after, edit tx)
    expected_times_change_by_themselves(before, after, edit tx)
    new_expected_times_are_still_to_come(before, after, edit tx)
    turns_keep_their_order_on_the_crane(before, after, edit tx)
    logbook_is_never_edited(before, after, edit tx)

    // Only checked. A proof would need to know that each saved number belongs to its boat's
    // skipper, and nothing says that of the rows that it starts from.
    skippers_change_only_their_phone_numbers(before, after, edit tx)
  }
}
