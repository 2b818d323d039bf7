// A skipper's own boats.
import calls
import unicode
import server/backend { Tx, User }
import ./access
import ./state { Boat, BoatName, Mark, Standing, State }

// This keeps a stranger from flooding the harbor master's register.
const max_waiting_boats = 5

pub data OwnBoat { key id: Text, name: Text, mark: Text, standing: Standing }

export query mine(user: User, db: State) -> List<OwnBoat> {
  access.own_boats(db, user).map(((id, boat)) => {
    OwnBoat { id, name: boat.name, mark: boat.mark, standing: boat.standing }
  })
}

// Returns the new boat's id.
export mutation register(
  user: User,
  edit db: State,
  edit tx: Tx,
  name: BoatName,
  mark: Mark,
) -> Text {
  own = access.own_boats(db, user)
  if own.any(((_, boat)) => mark_key(boat.mark) == mark_key(mark)) {
    fail calls.invalid("You've already registered that boat.", field: "mark")
  }

  if own.count(((_, boat)) => boat.standing is :waiting) >= max_waiting_boats {
    fail calls.invalid(
      "You have {max_waiting_boats} boats waiting. Ask the harbor master to admit those first."
    )
  }

  id = tx.new_id()
  db.boats.insert(id, Boat { name, mark, skipper_id: user.id })
  id
}

// "PD 340", "pd340" and "PD-340" are the same boat.
fn mark_key(mark: Str) -> Text {
  unicode.name_key(mark).replace(" ", "").replace("-", "").replace(".", "")
}
