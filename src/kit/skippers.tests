// Skippers and their boats, and what a harbor master decides about those.
import calls { Seen }
import server/scenarios { TestClient }
import ../../share/figures { ExpectedTime, Figures }
import ../../share/landing { Boxes, Count, Landing }
import ../board
import ../boats
import ../line
import ../listed_boats { BoardBoat }
import ../register { Entry }
import ./accounts { joined, signed_in }
import ./times { at, clock, harbor_day }

pub data Skipper { client: TestClient, boat_id: Text }

pub fn skipper_of(boat: Str, name: Str) -> Skipper {
  client = joined(name)
  Skipper { boat_id: admitted_boat(client, boat), client }
}

// Registers a boat, has the harbor master admit it, and returns its id.
pub fn admitted_boat(skipper: TestClient, name: Str) -> Text {
  id = skipper.send(Server.boats.register(name, name.first_bytes(16), ""))
  signed_in("admin").send(Server.register.admit(Seen.of(entry_of(id))))
  id
}

pub fn entry_of(id: Str) -> Entry {
  listed = signed_in("admin").send(Server.register.list())
  copy (listed.first_where(it => it.entry.id == id) else panic("not listed")).entry
}

pub fn suspend(boat_id: Str) {
  signed_in("admin").send(Server.register.suspend(Seen.of(entry_of(boat_id))))
}

// ## What a skipper does in the morning

pub fn Skipper.reserve(self, boxes: Boxes, expected: Str? = none) {
  @client.send(Server.line.reserve(harbor_day, @boat_id, boxes, expected.map(clock)))
}

pub fn Skipper.declare(self, boxes: Boxes) {
  @client.send(Server.line.declare(@figures_shown_to(@client), boxes))
}

pub fn Skipper.set_time(self, expected: Str?) {
  @client.send(Server.line.set_expected_time(@time_shown_to(@client), expected.map(clock)))
}

pub fn Skipper.count(self, count: Count) {
  @client.send(Server.line.enter_count(@figures_shown_to(@client), count))
}

pub fn Skipper.leave(self) { @client.send(Server.line.leave(@figures_shown_to(@client))) }

// ## What a change says that it has seen

// The boat as this person's board has it now.
pub fn Skipper.shown_to(self, client: TestClient) -> BoardBoat {
  boats = client.send(Server.board.on_date(harbor_day)).boats
  copy (boats.first_where(it => it.id == @boat_id) else panic("not listed"))
}

pub fn Skipper.figures_shown_to(self, client: TestClient) -> Seen<Figures> {
  Seen.of(Figures(harbor_day, @boat_id, @landing_shown_to(client)))
}

pub fn Skipper.time_shown_to(self, client: TestClient) -> Seen<ExpectedTime> {
  Seen.of(ExpectedTime(harbor_day, @boat_id, @landing_shown_to(client)))
}

fn Skipper.landing_shown_to(self, client: TestClient) -> Landing {
  @shown_to(client).landing else panic("not in the line")
}

// This and `seen_time` are for a call that a test makes by hand, which may be late or forged.
pub fn Skipper.seen(self, declared: Boxes, count: Count? = none) -> Seen<Figures> {
  Seen.of(Figures { date: harbor_day, boat_id: @boat_id, declared, count })
}

pub fn Skipper.seen_time(self, given: Str? = none) -> Seen<ExpectedTime> {
  Seen.of(ExpectedTime { date: harbor_day, boat_id: @boat_id, at: given.map(at) })
}
