// What the server saves, and the rules that every change has to follow. Rows are held in memory,
// and each change is synced to a log on disk before the reply is sent.
import time
import server/members
import server/private_rows { Private }
import server/saved_state
import server/store
import ./morning { Morning }
import ./roles { Role }

// A form shows the message that follows each `where`.
pub type UserName = Text
  where not it.is_blank() and it.char_count() <= 100, "Enter a name of up to 100 characters."

pub type BoatName = Text
  where not it.is_blank() and it.char_count() <= 40, "Enter a name of up to 40 characters."

// The letters and numbers on the bow, which tell two boats of the same name apart.
pub type Mark = Text
  where not it.is_blank() and it.char_count() <= 16, "Enter a registration of up to 16 characters."

// Anyone can join and register a boat, so the harbor master has to admit it before it can reserve.
pub type Standing = waiting | admitted | suspended

pub data Boat { name: BoatName, mark: Mark, skipper_id: Text, standing: Standing = :waiting }

pub data BoatIndexes { skipper: store.Index<Text> }

pub BoatIndexes is store.Indexes<Text, Boat> {
  fn add_keys(edit self, _id: Text, boat: Boat) { @skipper.add(boat.skipper_id) }
}

pub type Phone = Text where it.char_count() <= 30, "Enter a number of up to 30 characters."

pub data Contact { phone: Phone }

pub type State {
  // By user id. Others are shown these, and not email addresses.
  pub names: store.Table<Text, UserName> = store.Table(),
  pub boats: store.Table<Text, Boat, store.InMemory, BoatIndexes> = store.Table(),  // by id
  // By boat id. Each belongs to the boat's skipper.
  pub contacts: store.Table<Text, Private<Contact>> = store.Table(),
  pub mornings: store.Table<time.Date, Morning> = store.Table(),
}

pub State is store.Tables

pub const database = saved_state.Database<State>.new()

// Users sign in with an email address that they've shown is theirs. Their session is in a cookie.
pub const store_options: saved_state.Options = saved_state.Options {
  members: members.Options {
    token_transport: :cookie,
    names: :confirmed_emails,
    top_role: Role.harbor_master.rank(),  // So that one who leaves can be removed by another.
  },
}

pub State is saved_state.Stored {
  keeps_members = true
  keeps_jobs = true
  staff_role = Role.harbor_master.rank()  // An export that takes `Staff` is for harbor masters.

  // This runs after every change, whichever mutation, job or sign-up made it. If a rule is broken,
  // nothing is saved.
  fn rules(before: State, after: State, edit tx: saved_state.Tx) {
    State { names, boats, contacts, mornings } = after
    is_master = tx.role >= Role.harbor_master.rank()

    only_own_name = names.all_changes(before.names, (member_id, _, _) => member_id == tx.user_id)
    tx.guard_rule("only a harbor master can set someone else's name", only_own_name or is_master)

    only_own_boats = boats.all_changes(before.boats, (_, old_boat, new_boat) => {
      is_awaited_by(old_boat, tx.user_id) and is_awaited_by(new_boat, tx.user_id)
    })

    tx.guard_rule("a skipper can only change their own waiting boats", only_own_boats or is_master)

    only_own_contacts = contacts.all_old_rows(before.contacts, row => row.owner == tx.user_id)
      and contacts.all_new_values(before.contacts, row => row.owner, id => id == tx.user_id)
    tx.guard_rule(
      "a skipper can only change their own phone number",
      only_own_contacts or is_master,
    )

    same_plans = mornings.all_changes(before.mornings, (_, was, now) => was?.plan == now?.plan)
    tx.guard_rule("only a harbor master plans a morning", same_plans or is_master)

    only_open = mornings.all_old_rows(before.mornings, was => not was.plan.is_over(tx.now))
    tx.guard_rule("a morning that's over never changes", only_open)
  }
}

// It's also true if there's no boat, as before one is added.
fn is_awaited_by(row: Boat?, user_id: Str) -> Bool {
  boat = row else return true
  boat.skipper_id == user_id and boat.standing is :waiting
}
