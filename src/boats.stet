// A skipper's own boats.
import calls { Edit }
import unicode
import server/backend { Tx, User }
import server/private_rows { Private }
import ./access
import ./state { Boat, BoatName, Contact, Mark, Phone, Standing, State }

// This keeps a stranger from flooding the harbor master's register.
const max_waiting_boats = 5

pub data OwnBoat { key id: Text, name: Text, mark: Text, standing: Standing, phone: Phone }

export query mine(user: User, db: State) -> List<OwnBoat> {
  access.own_boats(db, user).map(((id, boat)) => {
    OwnBoat {
      id,
      name: boat.name,
      mark: boat.mark,
      standing: boat.standing,
      phone: access.phone(db, user, id),
    }
  })
}

// Returns the new boat's id.
export mutation register(
  user: User,
  edit db: State,
  edit tx: Tx,
  name: BoatName,
  mark: Mark,
  phone: Phone,
) -> Text {
  own = access.own_boats(db, user)
  if own.any(((_, boat)) => mark_key(boat.mark) == mark_key(mark)) {
    fail calls.invalid("You've already registered that boat.", field: "mark")
  }

  if own.count(((_, boat)) => boat.standing is :waiting) >= max_waiting_boats {
    fail calls.invalid(
      "You have {max_waiting_boats} boats waiting. Ask the harbor master to admit those first."
    )
  }

  id = tx.new_id()
  db.boats.insert(id, Boat { name, mark, skipper_id: user.id })
  db.contacts.insert(id, Private(user.id, Contact { phone }))
  id
}

export mutation set_phone(user: User, edit db: State, id: Text, change: Edit<Phone>) -> Phone {
  _ = access.own_boat(db, user, id)
  phone = change.over(access.phone(db, user, id))
  db.contacts.put(id, Private(user.id, Contact { phone }))
  phone
}

// A boat that was ever admitted stays in the register, since past mornings name it.
export mutation withdraw(user: User, edit db: State, id: Text) {
  boat = access.boat_to_withdraw(db, user, id)
  if boat.standing is not :waiting {
    fail calls.invalid("{boat.name} has been admitted, so it stays in the register.")
  }

  db.boats.remove(id)
  db.contacts.remove(id)
}

// "PD 340", "pd340" and "PD-340" are the same boat, whichever keyboard or document they came from.
pub fn mark_key(mark: Str) -> Text {
  var key = ""
  for char in unicode.name_key(unicode.nfkc(mark)).chars {
    if not is_separator(char) { key.push_char(char) }
  }

  key
}

// Unicode doesn't file the minus sign or the swung dash under dashes.
fn is_separator(char: Char) -> Bool {
  char.is_space()
    or char is '.' | '\u{2212}' | '\u{2053}'
    or unicode.category(char) is :dash_punctuation
    or unicode.is_default_ignorable(char)
}
