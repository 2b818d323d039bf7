// Skippers and their boats, and what a harbor master decides about those.
import calls { Seen }
import server/scenarios { TestClient }
import ../boats
import ../landing { Boxes, Count }
import ../line { ExpectedTime, Figures }
import ../register { Entry }
import ./accounts { joined, signed_in }
import ./times { clock, march }

pub data Skipper { client: TestClient, boat_id: Text }

pub fn skipper_of(boat: Str, name: Str, phone: Str = "") -> Skipper {
  client = joined(name)
  Skipper { boat_id: admitted_boat(client, boat, phone), client }
}

// Registers a boat, has the harbor master admit it, and returns its id.
pub fn admitted_boat(skipper: TestClient, name: Str, phone: Str = "") -> Text {
  id = skipper.send(Server.boats.register(name, name.first_bytes(16), phone))
  signed_in("admin").send(Server.register.admit(Seen.of(entry_of(id))))
  id
}

pub fn entry_of(id: Str) -> Entry {
  listed = signed_in("admin").send(Server.register.list())
  copy (listed.first_where(it => it.entry.id == id) else panic("not listed")).entry
}

pub fn suspend(boat_id: Str) {
  signed_in("admin").send(Server.register.suspend(Seen.of(entry_of(boat_id))))
}

pub fn Skipper.reserve(self, boxes: Boxes) {
  @client.send(Server.line.reserve(march(1), @boat_id, boxes))
}

pub fn Skipper.seen(self, declared: Boxes, count: Count? = none) -> Seen<Figures> {
  Seen.of(Figures { date: march(1), boat_id: @boat_id, declared, count })
}

pub fn Skipper.seen_time(self, at: Str? = none) -> Seen<ExpectedTime> {
  Seen.of(ExpectedTime {
    date: march(1),
    boat_id: @boat_id,
    at: at.map(it => march(1).at(clock(it))),
  })
}
