// The crew's panels for the turn on the crane and the one that's next up.
import test_tabs { css }
import server/scenarios { becomes_true, wait }
import ../kit/harbor { new_morning }
import ../kit/page { next_up, rows, totals }
import ../kit/setups { crane_open, gap_before_brent, three_in_line }
import ../kit/skippers { skipper_of }
import ../main { play }

test "the crew works through a morning, and sees what misses the auction"
    with scenarios, test_tabs {
  set_time_limit(120s)
  play(() => {
    (harbor, _, brent, coot) = crane_open()
    tab = harbor.crew.open_tab("/")
    tab.click("Start Auk")
    expect tab.texts(css(".on-crane .summary")) == ["20 boxes since 10:00, done by about 10:31"]
    expect tab.has_text(
      css(".next-up"),
      "Second turns are waiting for Brent and Coot, still at sea.",
    )

    coot.count(30)
    wait(20m)
    expect tab.is_disabled("Start Coot") and tab.is_visible("It goes ahead of Brent, still at sea.")
    tab.click("Finish Auk")
    tab.click("Start Coot")
    brent.count(10)
    wait(55m)
    tab.click("Finish Coot")
    tab.click("Start Brent")
    expect rows(tab) == [
      "10:00-10:20 Auk 20 Finished, In time",
      "10:20-11:15 Coot 30 Finished, In time",
      "11:15-11:31 Brent 10 On the crane, Misses by 1 min",
      "11:31-11:40 Auk 6 Next up, Misses by 10 min",
    ]
    expect totals(tab)[2..] == ["50 of 66", "11:40", "2 turns miss the auction"]

    for button in ["Finish Brent", "Start Auk", "Finish Auk"] { tab.click(button) }
    expect totals(tab)[2..] == ["66 of 66", "11:15", "All in time"]
    expect tab.is_visible("No turn is waiting.")
  })
}

test "the crane can't be started before it opens" with scenarios, test_tabs {
  set_time_limit(120s)
  play(() => {
    (harbor, auk, _, _) = three_in_line()
    auk.count(20)
    tab = harbor.crew.open_tab("/")
    expect tab.is_disabled("Start Auk") and tab.is_visible("The crane opens at 10:00.")
    expect harbor.start() fails e and e.message == "The crane isn't open yet."
    wait(1h)
    expect becomes_true(30s, () => tab.is_enabled("Start Auk"))
  })
}

test "the crew is told which boats are awaited, and until when" with scenarios, test_tabs {
  set_time_limit(120s)
  play(() => {
    (harbor, _, brent) = gap_before_brent()
    tab = harbor.crew.open_tab("/")
    expect next_up(tab) == [
      "Auk",
      "10 boxes, second turn",
      "It goes ahead of Brent, still at sea. Brent is awaited at 05:45.",
    ]

    // The gap becomes too short at 05:35, while the press is on its way.
    harbor.wait_until("05:34")
    wait(59s)
    tab.set_network(:late_request(2s))
    tab.click("Start Auk")
    wait(5s)
    expect tab.has_text(css("body"), "That turn isn't the next one.")
    (waiting, advice) =
      ("Second turns are waiting for Brent", "If a boat isn't coming, take it off the line.")
    expect next_up(tab) == ["{waiting}, still at sea. Brent is awaited at 05:45. {advice}"]
    harbor.wait_until("05:46")
    expect next_up(tab)
      == ["{waiting}, still at sea. Brent is overdue, and was awaited at 05:45. {advice}"]

    harbor.set_time(brent, "06:30")
    expect becomes_true(5s, () => tab.is_visible("Start Auk"))
    skipper_of("Coot", "cy").reserve(5)
    expect becomes_true(
      5s,
      () => next_up(tab) == [
        "{waiting} and Coot, still at sea. Brent is awaited at 06:30. There's no expected time for Coot. {advice}",
      ],
    )
  })
}

test "the crew starts a second turn ahead of one that's too long for the gap"
    with scenarios, test_tabs {
  play(() => {
    ((harbor, auk, brent), coot) = (new_morning(), skipper_of("Coot", "cy"))
    auk.reserve(20)
    harbor.count(auk, 45)
    brent.reserve(10)
    harbor.count(brent, 15)
    coot.reserve(30, expected: "05:50")
    harbor.unload(["05:00", "05:20", "05:30"])
    tab = harbor.crew.open_tab("/")
    expect next_up(tab)[3] == "The gap is too short for the extra boxes of Auk."
    tab.click("Start Brent")
    expect harbor.starts() == ["Coot 05:50, in line 05:35", "Auk+ 06:20, in line 06:05"]
  })
}
