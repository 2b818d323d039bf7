// The dialog that enters or corrects a count, and what it says before that's saved.
import test_tabs { BrowserTab, css }
import server/scenarios
import ../board
import ../kit/harbor { Harbor, new_morning }
import ../kit/page { outcome, own_turns, rows, totals }
import ../kit/setups { crane_open, three_in_line }
import ../kit/times { harbor_day }
import ../kit/typing { anns_tab_in, spellings }
import ../main { play }

fn correcting(harbor: Harbor, row: Str) -> BrowserTab {
  tab = harbor.crew.open_tab("/")
  for button in ["Actions for {row}", "Correct the count"] { tab.click(button) }
  tab
}

// ## What saving will do

test "a skipper is told what a count will do, and then sees both turns" with scenarios, test_tabs {
  play(() => {
    tab = three_in_line().1.client.open_tab("/")
    tab.click("I'm in: enter the count")
    for (typed, expected) in [
      ("0", "With nothing aboard, the boat gives up its turn."),
      (
        "19",
        "The first turn shrinks to 19 boxes. Check the number, since it only grows back if the crew clears the count.",
      ),
      ("20", "It all fits in the first turn."),
      ("26", "The first turn takes 20 boxes. A second turn, at the end, takes the other 6."),
    ] {
      tab.type("Boxes in all", typed)
      expect outcome(tab) == expected
    }

    tab.click("Save the count")
    expect own_turns(tab) == [
      "10:00", "First turn, 20 boxes", "You're next. Done by about 10:30",
      "11:30", "Second turn, 6 boxes", "Number 4 in line. Done by about 11:39",
    ]
    expect not tab.is_visible("Change the declaration")

    tab.click("Correct the count")
    tab.type("Boxes in all", "0")
    tab.click("Save the count")
    expect tab.is_visible("You came in empty, so you have no turn.")
    expect rows(tab)[0] == "10:00-10:15 Brent 10 At sea, In time"

    tab.click("Correct the count")
    tab.type("Boxes in all", "20")
    expect outcome(tab)
      == "The first turn was given up, so these all go in a second turn, at the end."
  })
}

test "however a count is typed, the dialog says just what saving it does"
    with scenarios, test_tabs {
  set_time_limit(5m)
  play(() => {
    ((_, auk, _, _), tab) = (three_in_line(), anns_tab_in(each("en-US", "de-DE")))
    tab.click("I'm in: enter the count")
    tab.type("Boxes in all", spellings[each(0..spellings.size)])
    said = outcome(tab)
    tab.press_in("Boxes in all", "enter")
    match auk.client.send(Server.board.on_date(harbor_day)).turns[0].count {
      none => expect said == ""
      some(count) if count < 20 => expect said.contains("shrinks to {count} boxes")
      some(count) => expect said.ends_with("takes the other {count - 20}.")
    }
  })
}

test "the crew isn't promised a count that would be refused" with scenarios, test_tabs {
  play(() => {
    tab = crane_open().0.crew.open_tab("/")
    for button in ["Start Auk", "Actions for Auk", "Correct the count"] { tab.click(button) }
    tab.type("Boxes in all", "0")
    expect outcome(tab)
      == "That would empty the turn that's on the crane, so it can't be saved until that turn is finished or undone."
  })
}

test "the crew undoes a turn before counting it away" with scenarios, test_tabs {
  play(() => {
    tab = crane_open().0.crew.open_tab("/")
    for button in ["Start Auk", "Actions for Auk", "Correct the count"] { tab.click(button) }
    tab.type("Boxes in all", "0")
    tab.click("Save the count")
    expect tab.is_visible(
      "That would empty the turn that's on the crane. Finish or undo that turn first."
    )
    expect rows(tab)[0].contains("Auk 20 On the crane")

    for button in ["Cancel", "Undo the start", "Actions for Auk", "Correct the count"] {
      tab.click(button)
    }

    tab.type("Boxes in all", "0")
    tab.click("Save the count")
    expect tab.is_visible("Auk came in empty.")
  })
}

// Auk has 26 boxes and Brent 16, so each has a second turn, and Auk's goes first. The crew works
// the crane for `presses` starts and finishes.
fn harbor_after(presses: Int) -> Harbor {
  (harbor, _, brent, coot) = crane_open()
  harbor.take_off(coot)
  harbor.count(brent, 16)
  for press in 0..presses {
    if press % 2 == 0 { harbor.start() } else { harbor.finish() }
  }

  harbor
}

test "at every stage of a morning, the count dialog says just what saving does"
    with scenarios, test_tabs {
  set_time_limit(5m)
  play(() => {
    (harbor, count) = (harbor_after(each(0, 1, 2, 5, 7)), each(0, 1, 19, 20, 21, 25, 27))
    tab = harbor.crew.open_tab("/")
    for button in ["Actions for Auk", "Correct the count"] { tab.click(button) }
    tab.type("Boxes in all", "{count}")
    said = outcome(tab)
    tab.click("Save the count")

    turns = harbor.board().turns
    auks = turns.filter(turn => turn.boat == "Auk")
    is_saved = auks.sum(turn => turn.boxes) == count
    expect said.contains("can't be saved") == not is_saved
    expect said.contains("gives up its turn") == auks.is_empty()
    expect said.contains("first turn shrinks") == (not auks.is_empty() and 0 < auks[0].boxes < 20)
    expect said.contains("first turn is left with no boxes") == (auks.first()?.boxes == 0)
    expect said.contains("second turn is left with no boxes") == (auks.get(1)?.boxes == 0)
    expect said.contains("second turn is removed") == (auks.size < 2)
    expect said.contains("at the end") == (turns.last()?.boat == "Auk")
    if is_saved and auks.size == 2 and auks[1].boxes > 0 {
      expect said.ends_with("the other {auks[1].boxes}.")
    }
  })
}

test "the crew is told when a first turn can grow back, and that it will"
    with scenarios, test_tabs {
  play(() => {
    harbor = crane_open().0
    tab = harbor.crew.open_tab("/")
    for (press, count, expected) in [
      (
        "Start Auk",
        "2",
        "The first turn shrinks to 2 boxes, and can't grow back until it's finished. The second turn is removed.",
      ),
      ("", "20", "The first turn takes 2 boxes. A second turn, at the end, takes the other 18."),
      (
        "Finish Auk",
        "20",
        "The finished first turn grows back to 20 boxes. The second turn is removed.",
      ),
    ] {
      if press != "" { tab.click(press) }
      for button in ["Actions for Auk", "Correct the count"] { tab.click(button) }
      tab.type("Boxes in all", count)
      expect outcome(tab) == expected
      tab.click("Save the count")
    }

    expect harbor.order() == ["Auk 20", "Brent 10", "Coot 30"]
  })
}

test "a second turn that would grow is said to go to the end, and one that shrinks to stay"
    with scenarios, test_tabs {
  play(() => {
    (harbor, auk, brent) = new_morning()
    auk.reserve(20)
    auk.count(30)
    brent.reserve(10)
    brent.count(20)
    tab = auk.client.open_tab("/")
    tab.click("Correct the count")
    tab.type("Boxes in all", "31")
    expect outcome(tab)
      == "The first turn takes 20 boxes. A second turn, at the end, takes the other 11."
    tab.type("Boxes in all", "28")
    expect outcome(tab)
      == "The first turn takes 20 boxes. A second turn, which keeps its place, takes the other 8."
    tab.click("Save the count")
    expect harbor.starts() == ["Auk 05:00", "Brent 05:20", "Auk+ 05:30", "Brent+ 05:38"]
  })
}

test "a boat that gave up its first turn is told that its finished second takes the rest"
    with scenarios, test_tabs {
  play(() => {
    (harbor, auk, _) = new_morning()
    auk.reserve(20)
    auk.count(0)
    auk.count(8)
    harbor.unload(["05:00", "05:08"])
    expect harbor.turns() == ["05:00-05:08 Auk +8 finished"]
    tab = correcting(harbor, "Auk's second turn")
    tab.type("Boxes in all", "12")
    expect outcome(tab)
      == "The first turn was given up. The finished second turn takes the other 12."
    tab.click("Save the count")
    expect harbor.turns() == ["05:00-05:08 Auk +12 finished"]
    expect harbor.last_entry()
      == "Auk's count was corrected from 8 to 12. Its finished second turn grew from 8 to 12."
  })
}

fn advice(tab: BrowserTab) -> Text { tab.texts(css(".advice")).join("") }

test "the count dialog says where clearing would help, and nowhere else" with scenarios, test_tabs {
  play(() => {
    (harbor, auk, brent, _) = crane_open()
    harbor.count(auk, 3)
    harbor.count(brent, 10)
    (tab, phone) = (harbor.crew.open_tab("/"), auk.client.open_tab("/", browser: "phone"))
    helps = "The boat then has a first turn of 20 boxes again, in its old place."
    phone.click("Correct the count")
    phone.type("Boxes in all", "4")
    expect advice(phone)
      == "If the count of 3 was a mistake, ask the crew to clear it first. {helps}"

    for (button, boat, count, expected) in [
      (
        "",
        "Auk",
        "20",
        "If the count of 3 was a mistake, clear it first, with “Not at the quay”. {helps}",
      ),
      ("", "Auk", "3", ""),
      ("", "Brent", "12", ""),
      ("Start Auk", "Auk", "20", ""),
    ] {
      if button != "" { tab.click(button) }
      tab.click("Actions for {boat}")
      tab.click("Correct the count")
      tab.type("Boxes in all", count)
      expect advice(tab) == expected
      tab.click("Cancel")
    }
  })
}

// ## The boxes that are ashore

const include = "Include the boxes that are ashore."
const too_few = "That's fewer than are already ashore."

fn reminder(tab: BrowserTab) -> Text { tab.texts(css("dialog .ashore")).join("") }

test "a correction asks for the boxes ashore too, and warns of fewer, which can still be saved"
    with scenarios, test_tabs {
  play(() => {
    (harbor, auk, _) = new_morning()
    auk.reserve(20)
    harbor.count(auk, 30)
    harbor.unload(["05:00", "05:20"])
    tab = correcting(harbor, "Auk")
    expect reminder(tab) == "{include} Auk has landed 20 boxes in finished turns."
    for (typed, is_warned) in [("12", true), ("19", true), ("20", false), ("32", false)] {
      tab.type("Boxes in all", typed)
      expect tab.is_visible(too_few) == is_warned
    }

    count = each(32, 12)
    tab.type("Boxes in all", "{count}")
    tab.click("Save the count")
    if count == 32 {
      expect harbor.turns() == ["05:00-05:20 Auk 20 finished", "05:20-05:32 Auk +12 next"]
    } else {
      expect harbor.turns() == ["05:00-05:20 Auk 12 finished"]
    }
  })
}

test "at every stage, a count is warned of just if it's below what the totals have ashore"
    with scenarios, test_tabs {
  set_time_limit(5m)
  play(() => {
    (harbor, auk, brent) = new_morning()
    for boat in [copy brent, copy auk] { boat.reserve(20) }

    // Brent's boxes are ashore as well, and aren't Auk's. A 0 leaves Auk only a second turn.
    harbor.count(brent, 7)
    harbor.unload(["05:00", "05:07"])
    has_first_turn = each(true, false)
    if not has_first_turn { harbor.count(auk, 0) }
    harbor.count(auk, 30)
    presses = each(0..if has_first_turn { 5 } else { 3 })
    for press in 0..presses {
      if press % 2 == 0 { harbor.start("05:1{press}") } else { harbor.finish("05:1{press}") }
    }

    tab = correcting(harbor, "Auk's second turn")
    ashore = (totals(tab)[2].cut(' ').0.to_int() else never) - 7
    expect reminder(tab) == match (presses, ashore) {
      (0, _) => ""
      (_, 0) => include
      else => "{include} Auk has landed {ashore} boxes in finished turns."
    }

    for count in [0, 1, 19, 20, 21, 29, 30, 31] {
      tab.type(css("dialog input"), "{count}")
      expect tab.is_visible(too_few) == (count < ashore)
    }
  })
}
