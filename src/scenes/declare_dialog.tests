// The dialog that changes a declaration, and what it says before that's saved.
import test_tabs { css }
import server/scenarios { becomes_true }
import ../kit/page { outcome, own_turns, rows }
import ../kit/setups { three_in_line }
import ../kit/skippers { suspend }
import ../kit/typing { anns_tab_in, spellings }
import ../main { play }

test "a skipper lowers a declaration for nothing, and is warned before raising it"
    with scenarios, test_tabs {
  play(() => {
    tab = three_in_line().1.client.open_tab("/")
    tab.click("Change the declaration")
    tab.type("Boxes you now expect", "12")
    tab.click("Save the declaration")
    expect own_turns(tab)
      == ["10:00", "First turn, 12 boxes", "Number 1 in line. Done by about 10:18"]

    tab.click("Change the declaration")
    tab.type("Boxes you now expect", "14")
    expect outcome(tab).starts_with("You'd give up your place, and start at about 11:00.")
    tab.click("Raise it and go to the back")
    expect own_turns(tab)
      == ["11:00", "First turn, 14 boxes", "Number 3 in line. Done by about 11:21"]
  })
}

test "a suspended boat's skipper is told beforehand that a raise won't be saved"
    with scenarios, test_tabs {
  play(() => {
    (harbor, auk, _, _) = three_in_line()
    suspend(auk.boat_id)
    tab = auk.client.open_tab("/")
    tab.click("Change the declaration")
    tab.type("Boxes you now expect", "500")
    expect outcome(tab).starts_with("This boat is suspended, so a raise can't be saved.")
    tab.click("Save the declaration")
    expect tab.is_visible("That boat is suspended, so it can't raise its declaration.")
    tab.type("Boxes you now expect", "15")
    expect outcome(tab)
      == "You keep your place. It can't be raised again while the boat is suspended."
    tab.click("Save the declaration")
    expect harbor.order() == ["Auk 15", "Brent 10", "Coot 30"]
  })
}

test "a skipper is warned of a raise that's typed with a comma" with scenarios, test_tabs {
  play(() => {
    tab = three_in_line().1.client.open_tab("/")
    tab.click("Change the declaration")
    tab.type("Boxes you now expect", "1,000")
    expect outcome(tab).starts_with("You'd give up your place")
    expect not tab.is_visible("Save the declaration")
  })
}

test "however a declaration is typed, the dialog says just what saving it does"
    with scenarios, test_tabs {
  set_time_limit(5m)
  play(() => {
    ((harbor, auk, _, _), tab) = (three_in_line(), anns_tab_in(each("en-US", "de-DE")))
    tab.click("Change the declaration")
    tab.type("Boxes you now expect", spellings[each(0..spellings.size)])
    (said, is_red) = (outcome(tab), tab.is_visible("Raise it and go to the back"))
    tab.press_in("Boxes you now expect", "enter")
    first = copy harbor.order()[0]
    lost_place = first == "Brent 10"
    expect said.starts_with("You'd give up your place") == lost_place and is_red == lost_place
    expect said.is_empty() == (first == "Auk 20")
  })
}

test "a lowering that another device has turned into a raise isn't sent unread"
    with scenarios, test_tabs {
  play(() => {
    (_, auk, _, _) = three_in_line()
    tab = auk.client.open_tab("/")
    tab.click("Change the declaration")
    tab.type("Boxes you now expect", "15")
    tab.set_network(:late_request(2s))
    tab.click("Save the declaration")
    auk.declare(10)
    expect becomes_true(10s, () => tab.has_text(css("dialog"), "numbers have just changed"))
    expect rows(auk.client.open_tab("/", browser: "phone"))[0]
      == "10:00-10:15 Auk 10 At sea, In time"
  })
}
