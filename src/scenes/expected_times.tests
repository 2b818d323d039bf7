// Saying when a boat will be in.
import sim
import test_tabs { css, role }
import server/scenarios { kill, wait }
import ../kit/accounts { signed_in }
import ../kit/harbor { new_morning }
import ../kit/page { line_notes, rows }
import ../kit/setups { both_unloaded, gap_before_brent }
import ../kit/skippers { skipper_of, suspend }
import ../kit/times { at, clock, harbor_day, march, schedule }
import ../logbook
import ../main { play }
import ../mornings { Schedule }
import ../line

test "a time is still to come and within the morning, and the logbook says who gave it"
    with scenarios {
  play(() => {
    (harbor, auk, brent) = new_morning()
    auk.reserve(20)
    brent.reserve(10)
    expect auk.set_time("03:59") fails e and e.message == "Give a time that's still to come."
    expect auk.set_time("19:00") fails e and e.message == "The morning is over by then."
    auk.set_time("18:59")
    auk.set_time("04:30")
    expect harbor.starts() == ["Auk 05:00", "Brent 05:20"]

    meddling = Server.line.set_expected_time(auk.seen_time("04:30"), clock("05:40"))
    expect brent.client.send(meddling) fails e and e.kind is :forbidden
    harbor.set_time(auk, "05:40")
    suspend(auk.boat_id)
    auk.set_time(none)

    expect skipper_of("Coot", "cy").reserve(5, expected: "03:30") fails e
      and e.message == "Give a time that's still to come."
    expect harbor.turns() == ["05:00-05:20 Auk 20 at_sea", "05:20-05:30 Brent 10 at_sea"]
    lines = harbor.crew.send(Server.logbook.page(harbor_day, "")).lines
    expect lines[..5].map(it => "{it.by}: {it.text}") == [
      "ann: Auk's expected time of 05:40 was removed.",
      "kit: Auk's expected time was changed from 04:30 to 05:40.",
      "ann: Auk's expected time was changed from 18:59 to 04:30.",
      "ann: Auk is expected at 18:59.",
      "bo: Brent reserved a turn for 10 boxes.",
    ]
  })
}

test "a time survives a raise, a restart and a new plan, but not leaving the line" with scenarios {
  play(() => {
    (harbor, auk, brent) = new_morning()
    auk.reserve(20, expected: "05:40")
    expect harbor.last_entry() == "Auk reserved a turn for 20 boxes, and is expected at 05:40."
    brent.reserve(10)
    auk.declare(25)
    expect harbor.starts() == ["Brent 05:00", "Auk 05:40, in line 05:10"]

    kill()
    scenarios.start([])
    harbor.replan(was => Schedule { ..was, opens: clock("05:35") })
    expect harbor.starts() == ["Brent 05:35", "Auk 05:45"]
    expect harbor.expected_at(auk) == at("05:40")

    auk.leave()
    auk.reserve(20)
    expect harbor.expected_at(auk) is none
  })
}

test "a time is read by the harbor's clocks, and stays the same moment in a new zone"
    with scenarios {
  play(() => {
    (harbor, auk, _) = new_morning()
    auk.reserve(20, expected: "05:40")
    harbor.replan(was => Schedule { ..was, zone: "Europe/Oslo" })
    expect harbor.expected_at(auk) == at("05:40")
    auk.set_time("05:40")
    expect harbor.expected_at(auk) == at("04:40")

    _ = signed_in("admin").send(Server.mornings.add(march(28), schedule(zone: "Europe/Oslo")))
    expect auk.client.send(Server.line.reserve(march(28), auk.boat_id, 5, clock("02:30"))) fails e
      and e.message.starts_with("The clocks go forward")
  })
}

test "a time can't change while there's a count, and comes back when that's cleared"
    with scenarios {
  play(() => {
    (harbor, auk, _) = new_morning()
    auk.reserve(20, expected: "05:40")
    harbor.count(auk, each(0, 25))
    expect harbor.set_time(auk, each(some("06:00"), none)) fails e
      and e.message == "That boat is already in, so its expected time can't change."
    harbor.clear(auk)
    expect harbor.expected_at(auk) == at("05:40")
  })
}

// ## On the page

const warning = "A boat that comes in early waits for the turn on the crane"

test "a skipper gives a time when reserving, then changes it and removes it"
    with scenarios, test_tabs {
  play(() => {
    (harbor, auk, _) = new_morning()
    tab = auk.client.open_tab("/")
    expect tab.has_text(css(".own-turns form"), warning)
    tab.type("Boxes you expect", "20")
    tab.type("Expected in at (optional)", "03:30")
    tab.click("Reserve a turn")
    expect tab.texts(css(".field-error")) == ["Give a time that's still to come."]
    tab.type("Expected in at (optional)", "05:40")
    tab.click("Reserve a turn")
    expect harbor.expected_at(auk) == at("05:40")

    tab.click("Change the expected time")
    expect tab.has_text(css("dialog"), "Given so far: 05:40.")
      and tab.has_text(css("dialog"), warning)
    tab.type("Expected in at", "06:10")
    tab.click("Save the time")
    expect harbor.expected_at(auk) == at("06:10")
    for button in ["Change the expected time", "Remove the time"] { tab.click(button) }
    expect harbor.expected_at(auk) is none and tab.is_visible("Give an expected time")
  })
}

test "the crew gives a boat's time, as it's added or later, until it's in"
    with scenarios, test_tabs {
  play(() => {
    (harbor, auk, _) = new_morning()
    tab = harbor.crew.open_tab("/")
    tab.click("Add a boat")
    expect tab.has_text(css("dialog"), warning)
    tab.type("Which boat", "Auk (Auk)")
    tab.type("Boxes declared", "20")
    tab.type("Expected in at (optional)", "05:40")
    tab.click("Add it at the back")
    expect harbor.expected_at(auk) == at("05:40")

    for button in ["Actions for Auk", "Change the expected time"] { tab.click(button) }
    tab.type("Expected in at", "19:00")
    tab.click("Save the time")
    expect tab.texts(css(".field-error")) == ["The morning is over by then."]
    tab.type("Expected in at", "06:10")
    tab.click("Save the time")
    expect harbor.expected_at(auk) == at("06:10")

    harbor.count(auk, 20)
    tab.reload()
    tab.click("Actions for Auk")
    expect tab.texts(role(:menuitem))
      == ["Correct the count", "Not at the quay", "Take off the line"]
  })
}

test "the form that changes a time starts at the one given so far, by the harbor's clocks"
    with scenarios, test_tabs {
  play(() => {
    (harbor, auk, _) = new_morning()
    auk.reserve(20, expected: "06:30")
    tab = auk.client.open_tab("/")
    tab.click("Change the expected time")
    expect tab.value("Expected in at") == "06:30"
    tab.type("Expected in at", "06:10")
    for button in ["Cancel", "Change the expected time"] { tab.click(button) }
    expect tab.value("Expected in at") == "06:30"
    tab.click("Save the time")
    expect harbor.expected_at(auk) == at("06:30")

    // In this zone, that moment is on the evening before.
    auk.set_time("06:45")
    harbor.replan(was => Schedule { ..was, zone: "America/Los_Angeles" })
    tab.reload()
    tab.click("Change the expected time")
    expect tab.has_text(css("dialog"), "Given so far: Mon 1 Mar 22:45.")
    expect tab.value("Expected in at") == "22:45"

    for button in ["Remove the time", "Give an expected time"] { tab.click(button) }
    expect tab.value("Expected in at") == ""
  })
}

test "the crew's form for a boat that's still awaited starts at its time"
    with scenarios, test_tabs {
  play(() => {
    (harbor, _, _) = both_unloaded()
    skipper_of("Coot", "cy").reserve(10, expected: "06:30")
    tab = harbor.crew.open_tab("/")
    for button in ["Start Brent", "Actions for Coot", "Change the expected time"] {
      tab.click(button)
    }

    expect tab.value("Expected in at") == "06:30"
  })
}

test "a boat is shown as overdue once its time has passed, until the morning is over"
    with scenarios, test_tabs {
  play(() => {
    (harbor, _, brent) = gap_before_brent()
    harbor.wait_until("05:44")
    tab = brent.client.open_tab("/mornings/2027-03-02")
    expect rows(tab)[1] == "05:45-05:55 Brent 10 At sea, In time"
    wait(90s)
    expect rows(tab)[1..]
      == ["05:46-05:56 Brent 10 Overdue, In time", "05:56-06:06 Auk 10 At the quay, In time"]
    expect line_notes(tab) == ["was expected 05:45"]
    expect tab.is_visible("Overdue: you were expected at 05:45.")
    tab.close()

    harbor.wait_until("19:00")
    expect line_notes(brent.client.open_tab("/mornings/2027-03-02")).is_empty()
  })
}
