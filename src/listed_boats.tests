// What skippers, and the crew on their behalf, do through the page.
import calls { Seen }
import test_tabs { css, role }
import server/scenarios { TestClient, becomes_true, wait }
import ./kit/accounts { signed_in }
import ./kit/page { own_turns, rows }
import ./kit/setups { crane_open, three_in_line }
import ./kit/skippers { skipper_of, suspend }
import ./kit/times { clock, harbor_day, march, schedule }
import ./main { play }
import ./mornings

test "a skipper reserves the time that they were offered, once, whatever the network does"
    with scenarios, test_tabs {
  play(() => {
    _ = three_in_line()
    tab = skipper_of("Dunlin", "di").client.open_tab("/")
    expect tab.has_text(css(".own-turns"), "you'd start at about 11:30")
    tab.type("Boxes you expect", "0")
    tab.click("Reserve a turn")
    expect tab.is_visible("Enter a number of boxes from 1 to 9,999.")
    tab.type("Boxes you expect", "4")
    tab.set_network(each(:ok, :lost_request(1), :lost_reply(1)))
    tab.click("Reserve a turn")
    wait(45s)
    expect own_turns(tab)
      == ["11:30", "First turn, 4 boxes", "Number 4 in line. Done by about 11:36"]
    expect rows(tab)[3..] == ["11:30-11:36 Dunlin 4 At sea, Misses by 6 min"]
    expect not tab.has_text(css("body"), "already in the line")
  })
}

test "a skipper behind boats that are still at sea is told to be ready sooner"
    with scenarios, test_tabs {
  play(() => {
    (_, _, _, coot) = three_in_line()
    coot.count(32)
    tab = coot.client.open_tab("/")
    expect own_turns(tab)[..3] == [
      "10:45",
      "First turn, 30 boxes",
      "Be ready sooner: you're next if the boats ahead stay at sea",
    ]
    expect tab.texts(css(".own-turn .badge")) == ["Misses the auction by 3 min"]
  })
}

test "a skipper isn't offered a count days ahead" with scenarios, test_tabs {
  play(() => {
    auk = skipper_of("Auk", "ann")
    _ = signed_in("admin").send(Server.mornings.add(march(3), schedule()))
    auk.client.send(Server.line.reserve(march(3), auk.boat_id, 20))
    tab = auk.client.open_tab("/")
    expect tab.texts(css(".own-turns button"))
      == ["Give an expected time", "Change the declaration", "Leave the line"]
  })
}

test "a skipper leaves the line, after being asked" with scenarios, test_tabs {
  play(() => {
    tab = three_in_line().2.client.open_tab("/")
    tab.click("Leave the line")
    tab.click("Cancel")
    expect rows(tab).size == 3
    tab.click("Leave the line")
    tab.click("Take it off")
    expect rows(tab)
      == ["10:00-10:30 Auk 20 At sea, In time", "10:30-11:15 Coot 30 At sea, In time"]
    expect tab.is_visible("Reserve a turn")
  })
}

// ## What's offered

fn attempt(client: TestClient, boat: BoardBoat, action: LineAction) {
  seen = Seen.of(boat.figures
    else Figures { date: harbor_day, boat_id: boat.id, declared: 1, count: none })
  match action {
    :reserve => client.send(Server.line.reserve(harbor_day, boat.id, 5))
    :declare => client.send(Server.line.declare(seen, 5))
    :raise => client.send(Server.line.declare(seen, 50))
    :set_expected_time =>
      client.send(Server.line.set_expected_time(Seen.of(boat.expected), clock("11:00")))
    :enter_count => client.send(Server.line.enter_count(seen, 5))
    :take_back_count => client.send(Server.line.take_back_count(seen))
    :leave => client.send(Server.line.leave(seen))
  }
}

test "the board offers each person just what the server allows them" with scenarios {
  set_time_limit(120s)
  play(() => {
    // Auk is unloading, Brent is at the quay, Coot is at sea and Dunlin hasn't reserved.
    ((harbor, auk, brent, coot), dunlin) = (crane_open(), skipper_of("Dunlin", "di"))
    harbor.start()
    brent.count(10)

    skipper = copy [auk, brent, coot, dunlin][each(0..4)]
    client = if each(true, false) { copy harbor.crew } else { copy skipper.client }
    boat = skipper.shown_to(client)
    for action in LineAction.all {
      if not boat.offered.has(action) {
        expect attempt(client, boat, action) fails e and e.kind is not :failed
      }
    }

    if boat.offered.get(each(0..5)) is some(action) { attempt(client, boat, action) }
  })
}

test "a boat that's in the line under its old entry isn't offered another place"
    with scenarios, test_tabs {
  play(() => {
    ((_, auk, _, _), master) = (three_in_line(), signed_in("admin"))
    suspend(auk.boat_id)
    tab = skipper_of("AUK", "di").client.open_tab("/")
    expect tab.has_text(css(".own-turns"), "already in the line")
    expect not tab.is_visible("Reserve a turn")
    expect not master.open_tab("/", browser: "office").is_visible("Add a boat")
    auk.leave()
    expect becomes_true(5s, () => tab.is_visible("Reserve a turn"))
  })
}

// ## The crew

test "the crew counts for a skipper, and clears the count of a boat that isn't there"
    with scenarios, test_tabs {
  play(() => {
    tab = three_in_line().0.crew.open_tab("/")
    tab.click("Actions for Auk")
    expect tab.texts(role(:menuitem))
      == ["Enter the count", "Give an expected time", "Call 555 0100", "Take off the line"]
    expect tab.attribute("Call 555 0100", "href") == "tel:5550100"
    tab.click("Enter the count")
    tab.type("Boxes in all", "24")
    tab.click("Save the count")
    expect rows(tab)[3] == "11:30-11:36 Auk 4 At the quay, Misses by 6 min"

    for button in ["Actions for Auk's second turn", "Not at the quay", "Clear the count"] {
      tab.click(button)
    }

    expect rows(tab).size == 3 and rows(tab)[0] == "10:00-10:30 Auk 20 At sea, In time"
  })
}

test "the crew takes a boat off the line, and adds it at the back when it turns up"
    with scenarios, test_tabs {
  play(() => {
    (harbor, _, brent, _) = three_in_line()
    brent.count(0)
    tab = harbor.crew.open_tab("/")
    expect tab.has_text(css("main"), "Brent came in empty.") and not tab.is_visible("Add a boat")
    for button in ["Actions for Auk", "Take off the line", "Take it off", "Add a boat"] {
      tab.click(button)
    }

    tab.type("Which boat", "Auk (Auk)")
    tab.type("Boxes declared", "16")
    tab.click("Add it at the back")
    expect rows(tab)
      == ["10:00-10:45 Coot 30 At sea, In time", "10:45-11:09 Auk 16 At sea, In time"]
  })
}

test "a skipper's page has none of the crew's controls" with scenarios, test_tabs {
  play(() => {
    tab = three_in_line().2.client.open_tab("/")
    expect tab.count(css(".line button")) == 0 and tab.count(css(".crane-panel")) == 0
    expect not tab.is_visible("Change the plan") and not tab.received_text().contains("555 0100")
  })
}
