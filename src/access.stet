// Who may see and do what. Queries and mutations get their rows from these functions, and don't
// test the user themselves. An export that takes `Staff` is for harbor masters only.

import server/backend { User }
import ./state { Boat, State }

// ## Boats

// Returns each with its id, oldest first.
pub fn own_boats(db: State, user: User) -> List<(Text, Boat)> {
  db.boats.all_with_key(it => it.skipper, user.id).to_list()
}
