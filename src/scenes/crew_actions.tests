// The crew's menu for a boat, and the form that adds one to the line.
import test_tabs { css, role }
import server/scenarios
import ../../share/landing { Count }
import ../kit/harbor { new_morning }
import ../kit/page { next_up, rows }
import ../kit/setups { crane_open, three_in_line }
import ../main { play }

test "the crew counts for a skipper, and clears the count of a boat that isn't there"
    with scenarios, test_tabs {
  play(() => {
    tab = three_in_line().0.crew.open_tab("/")
    tab.click("Actions for Auk")
    expect tab.texts(role(:menuitem))
      == ["Enter the count", "Give an expected time", "Call 555 0100", "Take off the line"]
    expect tab.attribute("Call 555 0100", "href") == "tel:5550100"
    tab.click("Enter the count")
    tab.type("Boxes in all", "24")
    tab.click("Save the count")
    expect rows(tab)[3] == "11:30-11:36 Auk 4 At the quay, Misses by 6 min"

    for button in ["Actions for Auk's second turn", "Not at the quay", "Clear the count"] {
      tab.click(button)
    }

    expect rows(tab).size == 3 and rows(tab)[0] == "10:00-10:30 Auk 20 At sea, In time"
  })
}

test "the crew is told, and the logbook says, what clearing a count gives back"
    with scenarios, test_tabs {
  play(() => {
    (harbor, _, _, coot) = crane_open()
    count = Count.of(each(0, 3)) else never
    harbor.count(coot, count)
    tab = harbor.crew.open_tab("/")
    for button in ["Actions for Coot", "Not at the quay"] { tab.click(button) }
    expect tab.has_text(
      css("dialog"),
      "It gets back its first turn of 30 boxes, in its old place. The boats behind lose the time",
    )
    tab.click("Clear the count")
    expect tab.texts(css(".logbook li p"))[0]
      == "Coot's count of {count} was cleared. It has a first turn of 30 boxes again, in its old place."
  })
}

test "the crew is told that clearing a large count keeps the place and removes the second turn"
    with scenarios, test_tabs {
  play(() => {
    (harbor, auk, brent) = new_morning()
    auk.reserve(20)
    auk.count(30)
    brent.reserve(10)
    tab = harbor.crew.open_tab("/")
    for button in ["Actions for Auk", "Not at the quay"] { tab.click(button) }
    expect tab.is_visible(
      "It keeps its place. Its second turn is removed. It's passed over until it has a new count."
    )
    tab.click("Clear the count")
    expect rows(tab)
      == ["05:00-05:20 Auk 20 At sea, In time", "05:20-05:30 Brent 10 At sea, In time"]
    expect next_up(tab) == ["No boat is waiting at the quay."]
  })
}

test "the crew takes a boat off the line, and adds it at the back when it turns up"
    with scenarios, test_tabs {
  play(() => {
    (harbor, _, brent, _) = three_in_line()
    brent.count(0)
    tab = harbor.crew.open_tab("/")
    expect tab.has_text(css("main"), "Brent came in empty.") and not tab.is_visible("Add a boat")
    for button in ["Actions for Auk", "Take off the line", "Take it off", "Add a boat"] {
      tab.click(button)
    }

    tab.type("Which boat", "Auk (Auk)")
    tab.type("Boxes declared", "16")
    tab.click("Add it at the back")
    expect rows(tab)
      == ["10:00-10:45 Coot 30 At sea, In time", "10:45-11:09 Auk 16 At sea, In time"]
  })
}
