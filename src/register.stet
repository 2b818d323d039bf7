// The harbor's register of boats. The crew can read it, and a harbor master decides who is on it.
import calls { Seen }
import fields
import server/backend { Staff, User }
import ./access
import ./account
import ./boats { mark_key }
import ./roles { Role }
import ./state { Boat, Standing, State }

// What a harbor master's decision on a boat rests on.
pub data Entry { key id: Text, name: Text, mark: Text, standing: Standing }

pub data ListedBoat { entry: Entry, skipper: Text, phone: Text }

pub ListedBoat is fields.Fields

fn Entry.new(id: Str, boat: Boat) -> Entry {
  Entry { id, name: boat.name, mark: boat.mark, standing: boat.standing }
}

export query list(user: User, db: State) -> List<ListedBoat> {
  access.all_boats(db, user).map(((id, boat)) => ListedBoat {
    entry: Entry(id, boat),
    skipper: account.name_of(db, boat.skipper_id),
    phone: access.phone(db, user, id),
  })
}

// It's 0 for anyone who couldn't admit them.
export query waiting_count(user: User, db: State) -> Int {
  claim if user.role < Role.harbor_master.rank() { succeeds and result == 0 }

  if not access.is_master(user) { return 0 }
  access.all_boats(db, user).count(((_, boat)) => boat.standing is :waiting)
}

export mutation admit(_: Staff, edit db: State, seen: Seen<Entry>) {
  boat = unchanged_boat(db, seen)

  // One hull under two entries could hold two places in line.
  if db.boats.all()
      .values()
      .any(it => it.standing is :admitted and mark_key(it.mark) == mark_key(boat.mark)) {
    fail calls.invalid("A boat marked {boat.mark} is already admitted. Suspend that one first.")
  }

  db.boats.put(seen.value.id, Boat { ..boat, standing: :admitted })
}

// The boat can't reserve until it's admitted again, and keeps the turns that it has.
export mutation suspend(_: Staff, edit db: State, seen: Seen<Entry>) {
  boat = unchanged_boat(db, seen)
  if boat.standing is not :admitted { fail calls.invalid("{boat.name} isn't admitted.") }
  db.boats.put(seen.value.id, Boat { ..boat, standing: :suspended })
}

fn unchanged_boat(db: State, seen: Seen<Entry>) -> Boat {
  boat = db.boats.get(seen.value.id) else fail calls.not_found("That boat has been withdrawn.")
  seen.check_unchanged(Entry(seen.value.id, boat))
  boat
}
