import test_tabs { css }
import server/scenarios { becomes_true, wait }
import ./kit/accounts { signed_in }
import ./kit/harbor { new_morning }
import ./kit/page { rows, totals }
import ./kit/setups { three_in_line }
import ./kit/skippers { skipper_of }
import ./kit/times { harbor_day, schedule }
import ./main { play }

test "on a phone, each waiting turn has its place number" with scenarios, test_tabs {
  set_time_limit(120s)
  play(() => {
    tab = three_in_line().2.client.open_tab("/")
    tab.resize(320, 700)
    (places, names) = (tab.bounding_boxes(css(".place")), tab.bounding_boxes(css(".boat-name")))
    expect tab.texts(css(".place")) == ["1", "2", "3"] and places.size == 3
    for i, place in places {
      expect place.width > 0.0 and place.x + place.width <= names[i].x
    }

    expect not tab.overflows_horizontally(css(".line"))
  })
}

test "the board shows everyone's times, and follows a count from another device"
    with scenarios, test_tabs {
  play(() => {
    (_, auk, brent, coot) = three_in_line()
    tab = brent.client.open_tab("/")
    expect rows(tab) == [
      "10:00-10:30 Auk 20 At sea, In time",
      "10:30-10:45 Brent 10 At sea, In time",
      "10:45-11:30 Coot 30 At sea, In time",
    ]
    expect totals(tab) == ["10:00", "11:30", "0 of 60", "11:30", "All in time"]

    coot.count(37)
    auk.count(18)
    expect becomes_true(
      5s,
      () => rows(tab) == [
        "10:00-10:27 Auk 18 Next up, In time",
        "10:27-10:42 Brent 10 At sea, In time",
        "10:42-11:27 Coot 30 At the quay, In time",
        "11:27-11:38 Coot 7 At the quay, Misses by 8 min",
      ],
    )
    expect totals(tab) == ["10:00", "11:30", "0 of 65", "11:38", "1 turn misses the auction"]
    expect tab.texts(css(".boxes small"))
      == ["of 20 declared", "declared", "of 37 counted", "extra, of 37 counted"]
    expect tab.texts(css(".place")) == ["1", "2", "3", "4"]
    expect tab.texts(css(".is-own .boat-name")) == ["Brent"]
  })
}

test "waiting turns slip while the crane stands idle, and end with the morning"
    with scenarios, test_tabs {
  play(() => {
    (harbor, auk, _, _) = three_in_line()
    harbor.wait_until("10:04:59")
    tab = auk.client.open_tab("/mornings/2027-03-02")
    wait(5m - 10s)
    expect rows(tab)[2] == "10:55-11:40 Coot 30 At sea, Misses by 10 min"
    tab.close()

    wait(14h)
    later = auk.client.open_tab("/mornings/2027-03-02")
    expect rows(later)[0] == "–-– Auk 20 Not finished, Missed"
    expect totals(later)[2..] == ["0 of 60", "–", "3 turns missed the auction"]
    expect auk.shown_to(auk.client).offered.is_empty()
    later.click("Mornings")
    expect later.count(css(".row-link")) == 1 and not later.is_visible("Open")
    later.click("Line")
    expect later.is_visible("No morning is open")
  })
}

test "a morning that's over is shown to the crew as a record, with no controls"
    with scenarios, test_tabs {
  play(() => {
    (harbor, auk, brent) = new_morning()
    auk.reserve(20)
    auk.count(20)
    harbor.unload(["05:00", "05:20"])
    brent.reserve(10)
    harbor.wait_until("19:00")
    tab = harbor.crew.open_tab("/mornings/2027-03-02")
    expect tab.is_visible("This morning is over, and is kept as a record.")
    expect tab.count(css(".crane-panel")) == 0 and tab.count(css(".line button")) == 0
    expect rows(tab)
      == ["05:00-05:20 Auk 20 Finished, In time", "–-– Brent 10 Not finished, Missed"]
    expect totals(tab)[2..] == ["20 of 30", "05:20", "1 turn missed the auction"]
    expect tab.is_visible("Last turn ended")
  })
}

test "a new plan moves everyone's times, and keeps their order" with scenarios, test_tabs {
  play(() => {
    _ = three_in_line()
    tab = signed_in("admin").open_tab("/")
    tab.click("Change the plan")
    tab.type("Crane opens", "10:20")
    tab.type("Minutes per box", "2")
    tab.type("Notice to skippers (optional)", "One winch is down.")
    tab.click("Save the plan")
    expect tab.is_visible("One winch is down.")
    expect rows(tab) == [
      "10:20-11:00 Auk 20 At sea, In time",
      "11:00-11:20 Brent 10 At sea, In time",
      "11:20-12:20 Coot 30 At sea, Misses by 50 min",
    ]
    tab.click("Mornings")
    expect tab.is_visible("Open")
    expect tab.texts(css("tbody td"))[1..] == ["10:20", "11:30", "3", "60"]
  })
}

test "times are the harbor's, and one on another day says so" with scenarios, test_tabs {
  play(() => {
    (master, auk) = (signed_in("admin"), skipper_of("Auk", "ann"))
    _ = master.send(Server.mornings.add(harbor_day, schedule(zone: "Pacific/Auckland")))
    auk.reserve(1000)
    expect rows(auk.client.open_tab("/"))
      == ["04:00-Wed 3 Mar 05:00 Auk 1000 At sea, Misses by 1,380 min"]
  })
}
