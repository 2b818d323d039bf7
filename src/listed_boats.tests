// What skippers, and the crew on their behalf, do through the page.
import calls { Seen }
import test_tabs { BrowserTab, css, role }
import server/scenarios { TestClient, becomes_true, wait }
import ./kit/accounts { sign_in_by_form, signed_in }
import ./kit/harbor { Harbor }
import ./kit/page { outcome, own_turns, rows }
import ./kit/setups { crane_open, three_in_line }
import ./kit/skippers { skipper_of, suspend }
import ./kit/times { clock, harbor_day, march, schedule }
import ./main { play }
import ./board
import ./mornings

test "a skipper reserves the time that they were offered, once, whatever the network does"
    with scenarios, test_tabs {
  play(() => {
    _ = three_in_line()
    tab = skipper_of("Dunlin", "di").client.open_tab("/")
    expect tab.has_text(css(".own-turns"), "you'd start at about 11:30")
    tab.type("Boxes you expect", "0")
    tab.click("Reserve a turn")
    expect tab.is_visible("Enter a number of boxes from 1 to 9,999.")
    tab.type("Boxes you expect", "4")
    tab.set_network(each(:ok, :lost_request(1), :lost_reply(1)))
    tab.click("Reserve a turn")
    wait(45s)
    expect own_turns(tab)
      == ["11:30", "First turn, 4 boxes", "Number 4 in line. Done by about 11:36"]
    expect rows(tab)[3..] == ["11:30-11:36 Dunlin 4 At sea, Misses by 6 min"]
    expect not tab.has_text(css("body"), "already in the line")
  })
}

test "a skipper is told what a count will do, and then sees both turns" with scenarios, test_tabs {
  play(() => {
    tab = three_in_line().1.client.open_tab("/")
    tab.click("I'm in: enter the count")
    for (typed, expected) in [
      ("0", "With nothing aboard, the boat gives up its turn."),
      (
        "19",
        "The first turn shrinks to 19 boxes. Check the number, since it only grows back if the crew clears the count.",
      ),
      ("20", "It all fits in the first turn."),
      ("26", "The first turn takes 20 boxes. A second turn, at the end, takes the other 6."),
    ] {
      tab.type("Boxes in all", typed)
      expect outcome(tab) == expected
    }

    tab.click("Save the count")
    expect own_turns(tab) == [
      "10:00", "First turn, 20 boxes", "You're next. Done by about 10:30",
      "11:30", "Second turn, 6 boxes", "Number 4 in line. Done by about 11:39",
    ]
    expect not tab.is_visible("Change the declaration")

    tab.click("Correct the count")
    tab.type("Boxes in all", "0")
    tab.click("Save the count")
    expect tab.is_visible("You came in empty, so you have no turn.")
    expect rows(tab)[0] == "10:00-10:15 Brent 10 At sea, In time"

    tab.click("Correct the count")
    tab.type("Boxes in all", "20")
    expect outcome(tab)
      == "The first turn was given up, so these all go in a second turn, at the end."
  })
}

test "a skipper behind boats that are still at sea is told to be ready sooner"
    with scenarios, test_tabs {
  play(() => {
    (_, _, _, coot) = three_in_line()
    coot.count(32)
    tab = coot.client.open_tab("/")
    expect own_turns(tab)[..3] == [
      "10:45",
      "First turn, 30 boxes",
      "Be ready sooner: you're next if the boats ahead stay at sea",
    ]
    expect tab.texts(css(".own-turn .badge")) == ["Misses the auction by 3 min"]
  })
}

test "a skipper lowers a declaration for nothing, and is warned before raising it"
    with scenarios, test_tabs {
  play(() => {
    tab = three_in_line().1.client.open_tab("/")
    tab.click("Change the declaration")
    tab.type("Boxes you now expect", "12")
    tab.click("Save the declaration")
    expect own_turns(tab)
      == ["10:00", "First turn, 12 boxes", "Number 1 in line. Done by about 10:18"]

    tab.click("Change the declaration")
    tab.type("Boxes you now expect", "14")
    expect outcome(tab).starts_with("You'd give up your place, and start at about 11:00.")
    tab.click("Raise it and go to the back")
    expect own_turns(tab)
      == ["11:00", "First turn, 14 boxes", "Number 3 in line. Done by about 11:21"]
  })
}

test "a suspended boat's skipper is told beforehand that a raise won't be saved"
    with scenarios, test_tabs {
  play(() => {
    (harbor, auk, _, _) = three_in_line()
    suspend(auk.boat_id)
    tab = auk.client.open_tab("/")
    tab.click("Change the declaration")
    tab.type("Boxes you now expect", "500")
    expect outcome(tab).starts_with("This boat is suspended, so a raise can't be saved.")
    tab.click("Save the declaration")
    expect tab.is_visible("That boat is suspended, so it can't raise its declaration.")
    tab.type("Boxes you now expect", "15")
    expect outcome(tab)
      == "You keep your place. It can't be raised again while the boat is suspended."
    tab.click("Save the declaration")
    expect harbor.order() == ["Auk 15", "Brent 10", "Coot 30"]
  })
}

test "a skipper is warned of a raise that's typed with a comma" with scenarios, test_tabs {
  play(() => {
    tab = three_in_line().1.client.open_tab("/")
    tab.click("Change the declaration")
    tab.type("Boxes you now expect", "1,000")
    expect outcome(tab).starts_with("You'd give up your place")
    expect not tab.is_visible("Save the declaration")
  })
}

// Ways to type a number on either side of Auk's 20, and some that aren't a number of boxes.
const spellings: List<Text> = [
  "15", "25", " 015 ", "+25", "1,000", "1.000", "1 000", "１５", "２５", "١٥", "٢٥", "25\u{a0}",
  "25.0", "1e2", "-25", "10000", "",
]

fn anns_tab_in(language: Str) -> BrowserTab {
  tab = test_tabs.open_blank_tab()
  tab.set_language(language)
  tab.visit("/")
  sign_in_by_form(tab, "ann", "a-password")
  tab
}

test "however a declaration is typed, the dialog says just what saving it does"
    with scenarios, test_tabs {
  set_time_limit(5m)
  play(() => {
    ((harbor, auk, _, _), tab) = (three_in_line(), anns_tab_in(each("en-US", "de-DE")))
    tab.click("Change the declaration")
    tab.type("Boxes you now expect", spellings[each(0..spellings.size)])
    (said, is_red) = (outcome(tab), tab.is_visible("Raise it and go to the back"))
    tab.press_in("Boxes you now expect", "enter")
    first = copy harbor.order()[0]
    lost_place = first == "Brent 10"
    expect said.starts_with("You'd give up your place") == lost_place and is_red == lost_place
    expect said.is_empty() == (first == "Auk 20")
  })
}

test "however a count is typed, the dialog says just what saving it does"
    with scenarios, test_tabs {
  set_time_limit(5m)
  play(() => {
    ((_, auk, _, _), tab) = (three_in_line(), anns_tab_in(each("en-US", "de-DE")))
    tab.click("I'm in: enter the count")
    tab.type("Boxes in all", spellings[each(0..spellings.size)])
    said = outcome(tab)
    tab.press_in("Boxes in all", "enter")
    match auk.client.send(Server.board.on_date(harbor_day)).turns[0].count {
      none => expect said == ""
      some(count) if count < 20 => expect said.contains("shrinks to {count} boxes")
      some(count) => expect said.ends_with("takes the other {count - 20}.")
    }
  })
}

test "a lowering that another device has turned into a raise isn't sent unread"
    with scenarios, test_tabs {
  play(() => {
    (_, auk, _, _) = three_in_line()
    tab = auk.client.open_tab("/")
    tab.click("Change the declaration")
    tab.type("Boxes you now expect", "15")
    tab.set_network(:late_request(2s))
    tab.click("Save the declaration")
    auk.declare(10)
    expect becomes_true(10s, () => tab.has_text(css("dialog"), "numbers have just changed"))
    expect rows(auk.client.open_tab("/", browser: "phone"))[0]
      == "10:00-10:15 Auk 10 At sea, In time"
  })
}

test "a skipper isn't offered a count days ahead" with scenarios, test_tabs {
  play(() => {
    auk = skipper_of("Auk", "ann")
    _ = signed_in("admin").send(Server.mornings.add(march(3), schedule()))
    auk.client.send(Server.line.reserve(march(3), auk.boat_id, 20))
    tab = auk.client.open_tab("/")
    expect tab.texts(css(".own-turns button"))
      == ["Give an expected time", "Change the declaration", "Leave the line"]
  })
}

test "a skipper leaves the line, after being asked" with scenarios, test_tabs {
  play(() => {
    tab = three_in_line().2.client.open_tab("/")
    tab.click("Leave the line")
    tab.click("Cancel")
    expect rows(tab).size == 3
    tab.click("Leave the line")
    tab.click("Take it off")
    expect rows(tab)
      == ["10:00-10:30 Auk 20 At sea, In time", "10:30-11:15 Coot 30 At sea, In time"]
    expect tab.is_visible("Reserve a turn")
  })
}

// ## What's offered

fn attempt(client: TestClient, boat: BoardBoat, action: LineAction) {
  seen = Seen.of(boat.figures
    else Figures { date: harbor_day, boat_id: boat.id, declared: 1, count: none })
  match action {
    :reserve => client.send(Server.line.reserve(harbor_day, boat.id, 5))
    :declare => client.send(Server.line.declare(seen, 5))
    :raise => client.send(Server.line.declare(seen, 50))
    :set_expected_time =>
      client.send(Server.line.set_expected_time(Seen.of(boat.expected), clock("11:00")))
    :enter_count => client.send(Server.line.enter_count(seen, 5))
    :take_back_count => client.send(Server.line.take_back_count(seen))
    :leave => client.send(Server.line.leave(seen))
  }
}

test "the board offers each person just what the server allows them" with scenarios {
  set_time_limit(120s)
  play(() => {
    // Auk is unloading, Brent is at the quay, Coot is at sea and Dunlin hasn't reserved.
    ((harbor, auk, brent, coot), dunlin) = (crane_open(), skipper_of("Dunlin", "di"))
    harbor.start()
    brent.count(10)

    skipper = copy [auk, brent, coot, dunlin][each(0..4)]
    client = if each(true, false) { copy harbor.crew } else { copy skipper.client }
    boat = skipper.shown_to(client)
    for action in LineAction.all {
      if not boat.offered.has(action) {
        expect attempt(client, boat, action) fails e and e.kind is not :failed
      }
    }

    if boat.offered.get(each(0..5)) is some(action) { attempt(client, boat, action) }
  })
}

test "a boat that's in the line under its old entry isn't offered another place"
    with scenarios, test_tabs {
  play(() => {
    ((_, auk, _, _), master) = (three_in_line(), signed_in("admin"))
    suspend(auk.boat_id)
    tab = skipper_of("AUK", "di").client.open_tab("/")
    expect tab.has_text(css(".own-turns"), "already in the line")
    expect not tab.is_visible("Reserve a turn")
    expect not master.open_tab("/", browser: "office").is_visible("Add a boat")
    auk.leave()
    expect becomes_true(5s, () => tab.is_visible("Reserve a turn"))
  })
}

// ## The crew

test "the crew counts for a skipper, and clears the count of a boat that isn't there"
    with scenarios, test_tabs {
  play(() => {
    tab = three_in_line().0.crew.open_tab("/")
    tab.click("Actions for Auk")
    expect tab.texts(role(:menuitem))
      == ["Enter the count", "Give an expected time", "Call 555 0100", "Take off the line"]
    expect tab.attribute("Call 555 0100", "href") == "tel:5550100"
    tab.click("Enter the count")
    tab.type("Boxes in all", "24")
    tab.click("Save the count")
    expect rows(tab)[3] == "11:30-11:36 Auk 4 At the quay, Misses by 6 min"

    for button in ["Actions for Auk's second turn", "Not at the quay", "Clear the count"] {
      tab.click(button)
    }

    expect rows(tab).size == 3 and rows(tab)[0] == "10:00-10:30 Auk 20 At sea, In time"
  })
}

fn advice(tab: BrowserTab) -> Text { tab.texts(css(".advice")).join("") }

test "the count dialog says where clearing would help, and nowhere else" with scenarios, test_tabs {
  play(() => {
    (harbor, auk, brent, _) = crane_open()
    harbor.count(auk, 3)
    harbor.count(brent, 10)
    (tab, phone) = (harbor.crew.open_tab("/"), auk.client.open_tab("/", browser: "phone"))
    helps = "The boat then has a first turn of 20 boxes again, in its old place."
    phone.click("Correct the count")
    phone.type("Boxes in all", "4")
    expect advice(phone)
      == "If the count of 3 was a mistake, ask the crew to clear it first. {helps}"

    for (button, boat, count, expected) in [
      (
        "",
        "Auk",
        "20",
        "If the count of 3 was a mistake, clear it first, with “Not at the quay”. {helps}",
      ),
      ("", "Auk", "3", ""),
      ("", "Brent", "12", ""),
      ("Start Auk", "Auk", "20", ""),
    ] {
      if button != "" { tab.click(button) }
      tab.click("Actions for {boat}")
      tab.click("Correct the count")
      tab.type("Boxes in all", count)
      expect advice(tab) == expected
      tab.click("Cancel")
    }
  })
}

test "the crew isn't promised a count that would be refused" with scenarios, test_tabs {
  play(() => {
    tab = crane_open().0.crew.open_tab("/")
    for button in ["Start Auk", "Actions for Auk", "Correct the count"] { tab.click(button) }
    tab.type("Boxes in all", "0")
    expect outcome(tab)
      == "That would empty the turn that's on the crane, so it can't be saved until that turn is finished or undone."
  })
}

// Auk has 26 boxes and Brent 16, so each has a second turn, and Auk's goes first. The crew works
// the crane for `presses` starts and finishes.
fn harbor_after(presses: Int) -> Harbor {
  (harbor, _, brent, coot) = crane_open()
  harbor.take_off(coot)
  harbor.count(brent, 16)
  for press in 0..presses {
    if press % 2 == 0 { harbor.start() } else { harbor.finish() }
  }

  harbor
}

test "at every stage of a morning, the count dialog says just what saving does"
    with scenarios, test_tabs {
  set_time_limit(5m)
  play(() => {
    (harbor, count) = (harbor_after(each(0, 1, 2, 5, 7)), each(0, 1, 19, 20, 21, 25, 27))
    tab = harbor.crew.open_tab("/")
    for button in ["Actions for Auk", "Correct the count"] { tab.click(button) }
    tab.type("Boxes in all", "{count}")
    said = outcome(tab)
    tab.click("Save the count")

    turns = harbor.board().turns
    auks = turns.filter(turn => turn.boat == "Auk")
    is_saved = auks.sum(turn => turn.boxes) == count
    expect said.contains("can't be saved") == not is_saved
    expect said.contains("gives up its turn") == auks.is_empty()
    expect said.contains("first turn shrinks") == (not auks.is_empty() and 0 < auks[0].boxes < 20)
    expect said.contains("first turn is left with no boxes") == (auks.first()?.boxes == 0)
    expect said.contains("second turn is left with no boxes") == (auks.get(1)?.boxes == 0)
    expect said.contains("second turn is removed") == (auks.size < 2)
    expect said.contains("at the end") == (turns.last()?.boat == "Auk")
    if is_saved and auks.size == 2 and auks[1].boxes > 0 {
      expect said.ends_with("the other {auks[1].boxes}.")
    }
  })
}

test "the crew is told when a first turn can grow back, and that it will"
    with scenarios, test_tabs {
  play(() => {
    harbor = crane_open().0
    tab = harbor.crew.open_tab("/")
    for (press, count, expected) in [
      (
        "Start Auk",
        "2",
        "The first turn shrinks to 2 boxes, and can't grow back until it's finished. The second turn is removed.",
      ),
      ("", "20", "The first turn takes 2 boxes. A second turn, at the end, takes the other 18."),
      (
        "Finish Auk",
        "20",
        "The finished first turn grows back to 20 boxes. The second turn is removed.",
      ),
    ] {
      if press != "" { tab.click(press) }
      for button in ["Actions for Auk", "Correct the count"] { tab.click(button) }
      tab.type("Boxes in all", count)
      expect outcome(tab) == expected
      tab.click("Save the count")
    }

    expect harbor.order() == ["Auk 20", "Brent 10", "Coot 30"]
  })
}

test "the crew takes a boat off the line, and adds it at the back when it turns up"
    with scenarios, test_tabs {
  play(() => {
    (harbor, _, brent, _) = three_in_line()
    brent.count(0)
    tab = harbor.crew.open_tab("/")
    expect tab.has_text(css("main"), "Brent came in empty.") and not tab.is_visible("Add a boat")
    for button in ["Actions for Auk", "Take off the line", "Take it off", "Add a boat"] {
      tab.click(button)
    }

    tab.type("Which boat", "Auk (Auk)")
    tab.type("Boxes declared", "16")
    tab.click("Add it at the back")
    expect rows(tab)
      == ["10:00-10:45 Coot 30 At sea, In time", "10:45-11:09 Auk 16 At sea, In time"]
  })
}

test "a skipper's page has none of the crew's controls" with scenarios, test_tabs {
  play(() => {
    tab = three_in_line().2.client.open_tab("/")
    expect tab.count(css(".line button")) == 0 and tab.count(css(".crane-panel")) == 0
    expect not tab.is_visible("Change the plan") and not tab.received_text().contains("555 0100")
  })
}
