// What the board offers each person for each boat.
import calls { Seen }
import test_tabs { css }
import server/scenarios { TestClient, becomes_true }
import ../share/figures { ExpectedTime, Figures }
import ./kit/accounts { signed_in }
import ./kit/setups { crane_open, three_in_line }
import ./kit/skippers { skipper_of, suspend }
import ./kit/times { clock, harbor_day }
import ./main { play }

fn attempt(client: TestClient, boat: BoardBoat, action: LineAction) {
  landing = boat.landing else Landing.reserved(1, 1)
  (seen, seen_time) = (
    Seen.of(Figures(boat.date, boat.id, landing)),
    Seen.of(ExpectedTime(boat.date, boat.id, landing)),
  )
  match action {
    :reserve => client.send(Server.line.reserve(harbor_day, boat.id, 5))
    :declare => client.send(Server.line.declare(seen, 5))
    :raise => client.send(Server.line.declare(seen, 50))
    :set_expected_time => client.send(Server.line.set_expected_time(seen_time, clock("11:00")))
    :enter_count => client.send(Server.line.enter_count(seen, 5))
    :clear_count => client.send(Server.line.clear_count(seen))
    :leave => client.send(Server.line.leave(seen))
  }
}

test "the board offers each person just what the server allows them" with scenarios {
  set_time_limit(120s)
  play(() => {
    // Auk is unloading, Brent is at the quay, Coot is at sea and Dunlin hasn't reserved.
    ((harbor, auk, brent, coot), dunlin) = (crane_open(), skipper_of("Dunlin", "di"))
    harbor.start()
    brent.count(10)

    skipper = copy [auk, brent, coot, dunlin][each(0..4)]
    client = if each(true, false) { copy harbor.crew } else { copy skipper.client }
    boat = skipper.shown_to(client)
    for action in LineAction.all {
      if not boat.offered.has(action) {
        expect attempt(client, boat, action) fails e and e.kind is not :failed
      }
    }

    if boat.offered.get(each(0..5)) is some(action) { attempt(client, boat, action) }
  })
}

test "a boat that's in the line under its old entry isn't offered another place"
    with scenarios, test_tabs {
  play(() => {
    ((_, auk, _, _), master) = (three_in_line(), signed_in("admin"))
    suspend(auk.boat_id)
    tab = skipper_of("AUK", "di").client.open_tab("/")
    expect tab.has_text(css(".own-turns"), "already in the line")
    expect not tab.is_visible("Reserve a turn")
    expect not master.open_tab("/", browser: "office").is_visible("Add a boat")
    auk.leave()
    expect becomes_true(5s, () => tab.is_visible("Reserve a turn"))
  })
}
