// A skipper's panel for their own boat.
import test_tabs { css }
import server/scenarios { becomes_true, wait }
import ../kit/accounts { signed_in }
import ../kit/page { own_turns, rows }
import ../kit/setups { crane_open, three_in_line }
import ../kit/skippers { skipper_of }
import ../kit/times { march, schedule }
import ../line
import ../main { play }
import ../mornings

test "a skipper reserves the time that they were offered, once, whatever the network does"
    with scenarios, test_tabs {
  play(() => {
    _ = three_in_line()
    tab = skipper_of("Dunlin", "di").client.open_tab("/")
    expect tab.has_text(css(".own-turns"), "you'd start at about 11:30")
    tab.type("Boxes you expect", "0")
    tab.click("Reserve a turn")
    expect tab.is_visible("Enter a number of boxes from 1 to 9,999.")
    tab.type("Boxes you expect", "4")
    tab.set_network(each(:ok, :lost_request(1), :lost_reply(1)))
    tab.click("Reserve a turn")
    wait(45s)
    expect own_turns(tab)
      == ["11:30", "First turn, 4 boxes", "Number 4 in line. Done by about 11:36"]
    expect rows(tab)[3..] == ["11:30-11:36 Dunlin 4 At sea, Misses by 6 min"]
    expect not tab.has_text(css("body"), "already in the line")
  })
}

test "a skipper behind boats that are still at sea is told to be ready sooner"
    with scenarios, test_tabs {
  play(() => {
    (_, _, _, coot) = three_in_line()
    coot.count(32)
    tab = coot.client.open_tab("/")
    expect own_turns(tab)[..3] == [
      "10:45",
      "First turn, 30 boxes",
      "Be ready sooner: you're next if the boats ahead stay at sea",
    ]
    expect tab.texts(css(".own-turn .badge")) == ["Misses the auction by 3 min"]
  })
}

test "a skipper isn't offered a count days ahead" with scenarios, test_tabs {
  play(() => {
    auk = skipper_of("Auk", "ann")
    _ = signed_in("admin").send(Server.mornings.add(march(3), schedule()))
    auk.client.send(Server.line.reserve(march(3), auk.boat_id, 20))
    tab = auk.client.open_tab("/")
    expect tab.texts(css(".own-turns button"))
      == ["Give an expected time", "Change the declaration", "Leave the line"]
  })
}

test "a skipper leaves the line, after being asked" with scenarios, test_tabs {
  play(() => {
    tab = three_in_line().2.client.open_tab("/")
    tab.click("Leave the line")
    tab.click("Cancel")
    expect rows(tab).size == 3
    tab.click("Leave the line")
    tab.click("Take it off")
    expect rows(tab)
      == ["10:00-10:30 Auk 20 At sea, In time", "10:30-11:15 Coot 30 At sea, In time"]
    expect tab.is_visible("Reserve a turn")
  })
}

test "a skipper follows their own turn onto the crane and off it" with scenarios, test_tabs {
  play(() => {
    (harbor, auk, _, _) = crane_open()
    expect not harbor.crew.open_tab("/").has_text(css(".next-up"), "goes ahead of")
    harbor.start()
    tab = auk.client.open_tab("/", browser: "phone")
    expect tab.texts(css(".own-turn p"))[0] == "On the crane until about 10:31"
    expect tab.is_visible("If the count of 26 boxes is wrong, tell the crew.")
    wait(4m)
    harbor.finish()
    expect becomes_true(5s, () => tab.texts(css(".own-turn p"))[0] == "Finished at 10:04")
  })
}

test "a skipper's page has none of the crew's controls" with scenarios, test_tabs {
  play(() => {
    tab = three_in_line().2.client.open_tab("/")
    expect tab.count(css(".line button")) == 0 and tab.count(css(".crane-panel")) == 0
    expect not tab.is_visible("Change the plan") and not tab.received_text().contains("555 0100")
  })
}
