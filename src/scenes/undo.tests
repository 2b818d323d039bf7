// Undoing a start or a finish.
import test_tabs { css }
import server/scenarios { becomes_true, move_clock, wait }
import ../../share/landing { Round }
import ../kit/harbor { Harbor, new_morning }
import ../kit/page { outcome, rows, totals }
import ../kit/setups { crane_open, gap_before_brent }
import ../kit/skippers { Skipper, skipper_of }
import ../main { play }

test "a press by mistake is undone" with scenarios, test_tabs {
  play(() => {
    tab = crane_open().0.crew.open_tab("/")
    for button in ["Start Auk", "Finish Auk", "Undo the finish", "Undo it"] { tab.click(button) }
    expect rows(tab)[0].contains("Auk 20 On the crane")
    tab.click("Undo the start")
    expect rows(tab)[0].contains("Auk 20 Next up")
  })
}

test "undo takes back the turn that was just finished, though the clock was set back"
    with scenarios, test_tabs {
  play(() => {
    (harbor, _, brent, _) = crane_open()
    brent.count(10)
    harbor.start()
    wait(20m)
    harbor.finish()
    move_clock(-10m)
    harbor.start()
    wait(5m)
    tab = harbor.crew.open_tab("/")
    tab.click("Finish Brent")
    expect tab.is_visible("The crane is free. Brent finished at 10:15.")
    for button in ["Undo the finish", "Undo it"] { tab.click(button) }
    expect rows(tab)[..2]
      == ["10:00-10:20 Auk 20 Finished, In time", "10:10-10:26 Brent 10 On the crane, In time"]
  })
}

test "a finished turn with no boxes stays on the board, misses nothing, and is removed by undo"
    with scenarios, test_tabs {
  play(() => {
    (harbor, auk, brent, coot) = crane_open()
    harbor.take_off(brent)
    harbor.take_off(coot)
    harbor.start()
    wait(100m)
    harbor.finish()
    tab = harbor.crew.open_tab("/")
    expect rows(tab)[0] == "10:00-11:40 Auk 20 Finished, Missed by 11 min"

    harbor.count(auk, 0)
    expect becomes_true(5s, () => rows(tab) == ["10:00-11:40 Auk 0 Finished, No boxes"])
    expect totals(tab)[2..] == ["0 of 0", "11:40", "All in time"]
    expect not tab.has_text(css("main"), "came in empty")
    expect tab.is_visible("That turn has no boxes, so undoing it removes it and its times.")
    phone = auk.client.open_tab("/", browser: "phone")
    expect phone.is_visible("First turn, 0 boxes") and phone.count(css(".own-turn .badge")) == 0
    expect phone.count(css(".own-turns button")) == 0

    tab.click("Undo the finish")
    expect rows(tab).size == 1
    tab.click("Undo it")
    expect rows(tab).is_empty() and tab.has_text(css("main"), "Auk came in empty.")
  })
}

test "undo puts a second turn back on the crane only while it fits" with scenarios {
  play(() => {
    (harbor, _, brent) = gap_before_brent()
    harbor.unload(["05:21", "05:23"])
    harbor.undo()
    expect harbor.turns()[1] == "05:21-05:31 Auk +10 unloading"
    harbor.finish("05:31")
    harbor.count(brent, 10)
    harbor.undo()
    expect harbor.turns()[1..] == ["05:31-05:41 Brent 10 next", "05:41-05:51 Auk +10 at_quay"]
  })
}

// ## The question before a finish is undone

// It's 05:10. Golden Harvest has landed 10 boxes, and its second turn of 20 is on the crane. Brent
// hasn't reserved.
fn second_turn_on_crane() -> (Harbor, Skipper, Skipper) {
  ((harbor, _, brent), harvest) = (new_morning(), skipper_of("Golden Harvest", "gus"))
  harvest.reserve(10)
  harbor.count(harvest, 30)
  harbor.unload(["05:00", "05:10"])
  harbor.start("05:10")
  (harbor, harvest, brent)
}

fn come_in(harbor: Harbor, boat: Skipper) {
  boat.reserve(10)
  harbor.count(boat, 10)
}

const back_on_crane = "Golden Harvest's turn would go back on the crane."
const back_in_line = "Golden Harvest's turn would go back in the line and lose its times."

test "a second tap after Finish only asks, and the turn is undone once the crew agrees"
    with scenarios, test_tabs {
  play(() => {
    (harbor, _, brent) = second_turn_on_crane()
    harbor.wait_until("05:11")
    come_in(harbor, brent)
    harbor.wait_until("05:30")
    tab = harbor.crew.open_tab("/")
    tab.resize(390, 800)
    tab.click("Finish Golden Harvest")
    wait(600ms)
    tab.click("Undo the finish")
    expect harbor.turns()[1] == "05:10-05:30 Golden Harvest +20 finished"
    expect outcome(tab) == back_in_line

    tab.click("Cancel")
    expect harbor.turns()[1] == "05:10-05:30 Golden Harvest +20 finished"
    expect totals(tab)[2] == "30 of 40"
    expect harbor.last_entry() == "Golden Harvest's second turn was finished."

    for button in ["Undo the finish", "Undo it"] { tab.click(button) }
    expect totals(tab)[2] == "10 of 40" and tab.is_enabled("Start Brent")
    expect harbor.starts() == ["Brent 05:30", "Golden Harvest+ 05:40"]
    expect tab.count(css("dialog")) == 0
  })
}

test "the question follows a boat that comes in while it's open" with scenarios, test_tabs {
  play(() => {
    (harbor, _, brent) = second_turn_on_crane()
    harbor.finish("05:30")
    tab = harbor.crew.open_tab("/")
    tab.click("Undo the finish")
    expect outcome(tab) == back_on_crane
    come_in(harbor, brent)
    expect becomes_true(5s, () => outcome(tab) == back_in_line)
  })
}

test "a first turn would go back on the crane, or be removed once it's empty"
    with scenarios, test_tabs {
  play(() => {
    (harbor, auk, _) = new_morning()
    auk.reserve(20)
    harbor.count(auk, 20)
    harbor.unload(["05:00", "05:20"])
    tab = harbor.crew.open_tab("/")
    tab.click("Undo the finish")
    expect outcome(tab) == "Auk's turn would go back on the crane."
    tab.click("Undo it")
    expect tab.texts(css(".on-crane .summary"))[0].starts_with("20 boxes since 05:00,")

    tab.click("Finish Auk")
    harbor.count(auk, 0)
    wait(5s)
    tab.click("Undo the finish")
    expect outcome(tab) == "Auk's turn has no boxes, so it would be removed."
  })
}

// ## Whatever happens while the question is open

type Meanwhile =
  | nothing
  | boat_comes_in
  | boat_leaves
  | boat_falls_overdue
  | turn_grows
  | turn_empties

fn happen(meanwhile: Meanwhile, harbor: Harbor, harvest: Skipper, brent: Skipper) {
  match meanwhile {
    :nothing => {}
    :boat_comes_in => harbor.count(brent, 10)
    :boat_leaves => harbor.take_off(brent)
    :boat_falls_overdue => wait(3s)
    :turn_grows => harbor.count(harvest, 50)
    :turn_empties => harbor.count(harvest, 0)
  }
}

// What has become of Golden Harvest's turn, in the question's words. It's none if it's still
// finished.
fn fate(harbor: Harbor, round: Round) -> Text? {
  match harbor.board().turns.first_where(it => it.boat != "Brent" and it.round == round)?.status {
    some(:finished) => none
    some(:unloading) => back_on_crane
    some(_) => back_in_line
    none => "Golden Harvest's turn has no boxes, so it would be removed."
  }
}

test "a finish is only undone by agreeing to a question that says just what then happens"
    with scenarios, test_tabs {
  set_time_limit(5m)
  play(() => {
    ((harbor, harvest, brent), round) = (second_turn_on_crane(), each(Round.first, Round.second))
    if round is :first { harbor.undo() } else { harbor.finish("05:30") }
    meanwhile = Meanwhile.all[each(0..Meanwhile.all.size)]
    awaited = if meanwhile is :boat_falls_overdue { "05:31" } else { "05:40" }
    brent.reserve(10, expected: each(some(awaited), none))
    harbor.wait_until("05:30:58")
    tab = harbor.crew.open_tab("/")
    tab.click("Undo the finish")
    expect fate(harbor, round) is none

    // It happens either before they agree, or while their answer is on its way.
    is_in_time = each(true, false)
    if is_in_time {
      happen(meanwhile, harbor, harvest, brent)
      wait(1s)
    } else {
      tab.set_network(:late_request(4s), only: "undo")
    }

    var told = outcome(tab)
    tab.click("Undo it")
    if not is_in_time { happen(meanwhile, harbor, harvest, brent) }
    wait(6s)

    // A press that a change has stopped works the next time.
    if fate(harbor, round) is none {
      expect meanwhile is not :nothing
      if not is_in_time { told = outcome(tab) }
      tab.click("Undo it")
      wait(6s)
    }

    expect fate(harbor, round) == told
  })
}
