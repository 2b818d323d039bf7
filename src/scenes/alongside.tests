// Mornings in which a boat has only a few boxes left while it's alongside.
import sim
import test_tabs { BrowserTab, css }
import server/scenarios { becomes_true, kill, wait }
import ../kit/page { next_up }
import ../kit/races { race }
import ../kit/setups { both_in, both_unloaded }
import ../kit/skippers { skipper_of }
import ../kit/times { clock }
import ../main { play }
import ../mornings { Schedule }
import ../line
import ../quay

// ## At the crane

test "a boat's few boxes are a turn of their own, which is started, finished, undone and logged"
    with scenarios {
  play(() => {
    (harbor, _, _) = both_unloaded()
    harbor.start("05:30")
    expect harbor.last_entry() == "Brent's second turn started."
    harbor.finish("05:33")
    expect harbor.turns() == [
      "05:00-05:20 Auk 20 finished", "05:20-05:30 Brent 10 finished",
      "05:30-05:33 Brent +3 finished", "05:33-05:53 Auk +20 next",
    ]

    harbor.undo()
    expect harbor.turns()[2] == "05:30-05:33 Brent +3 unloading"
    harbor.undo()
    expect harbor.offered() == "Brent's second"
    expect harbor.board().turns[2..].map(it => "{it.place else 0} {it.boat}")
      == ["1 Auk", "2 Brent"]
  })
}

test "a correction changes the offer" with scenarios {
  play(() => {
    (harbor, _, brent) = both_unloaded()
    harbor.count(brent, 15)
    expect harbor.offered() == "Brent's second"
    expect harbor.starts() == ["Auk+ 05:35, in line 05:30", "Brent+ 05:30, in line 05:50"]
    harbor.count(brent, 16)
    expect harbor.offered() == "Auk's second"
    expect harbor.starts() == ["Auk+ 05:30", "Brent+ 05:50"]
    harbor.count(brent, 14)
    expect harbor.offered() == "Brent's second"
    expect harbor.starts() == ["Auk+ 05:34, in line 05:30", "Brent+ 05:30, in line 05:50"]
  })
}

test "a boat has cast off once another turn starts, unless that's undone" with scenarios {
  play(() => {
    (harbor, _, brent) = both_unloaded(brent_counts: 16)
    harbor.start("05:30")
    harbor.wait_until("05:31")
    harbor.count(brent, 13)
    expect harbor.starts() == ["Brent+ 05:50"]
    harbor.undo()
    expect harbor.offered() == "Brent's second"
    expect harbor.starts() == ["Auk+ 05:34, in line 05:31", "Brent+ 05:31, in line 05:51"]
  })
}

test "a Start and a correction at the same moment go by whichever came first" (seed: sim.Seed)
    with scenarios {
  play(() => {
    (harbor, _, brent) = both_unloaded(brent_counts: 16)
    (turn, figures) = (harbor.next_turn(), brent.seen(10, 16))
    replies = race(seed, 2, i => match i {
      0 => harbor.crew.post_call(Server.quay.start(turn))
      else => harbor.crew.post_call(Server.line.enter_count(figures, 13))
    })

    expect replies[1].status() == 200 and harbor.last_entry().starts_with("Brent's count")
    expect replies[0].status() == 200 or replies[0].contains("That turn isn't the next one.")
    expect harbor.turns().has("05:30-05:50 Auk +20 unloading") == (replies[0].status() == 200)
    expect harbor.offered() == "Brent's second"
  })
}

// ## Likely times

test "likely times allow for a boat's few boxes, and places and line starts don't" with scenarios {
  play(() => {
    (harbor, _, _) = both_in()
    expect harbor.starts()
      == ["Auk 05:00", "Brent 05:20", "Auk+ 05:33, in line 05:30", "Brent+ 05:30, in line 05:50"]
    harbor.replan(was => Schedule { ..was, auction: clock("05:40") })
    expect harbor.board().turns.map(it => (it.place else 0, it.minutes_late))
      == [(1, 0), (2, 0), (3, 13), (4, 0)]
  })
}

test "a boat's few boxes go first in a gap, and the boat at sea is no later" with scenarios {
  play(() => {
    (harbor, _, _) = both_in()
    skipper_of("Coot", "cy").reserve(10, expected: "06:30")
    expect harbor.starts() == [
      "Auk 05:00", "Brent 05:20", "Coot 06:30, in line 05:30",
      "Auk+ 05:33, in line 05:40", "Brent+ 05:30, in line 06:00",
    ]
    harbor.unload(["05:00", "05:20", "05:30"])
    expect harbor.offered() == "Brent's second"
    harbor.start("05:30")
    expect harbor.starts() == ["Coot 06:30, in line 05:33", "Auk+ 05:33, in line 05:43"]
  })
}

test "a turn that's passed may no longer fit its gap" with scenarios {
  play(() => {
    (harbor, _, _) = both_in()
    skipper_of("Coot", "cy").reserve(10, expected: "05:52")
    expect harbor.starts()[2..]
      == ["Coot 05:52, in line 05:30", "Auk+ 06:02, in line 05:40", "Brent+ 05:30, in line 06:00"]
  })
}

test "a boat's few boxes wait their turn if another boat is at the quay" with scenarios {
  play(() => {
    ((harbor, _, _), coot) = (both_in(), skipper_of("Coot", "cy"))
    coot.reserve(10)
    harbor.count(coot, 10)
    expect harbor.starts()
      == ["Auk 05:00", "Brent 05:20", "Coot 05:30", "Auk+ 05:40", "Brent+ 06:00"]
    harbor.unload(["05:00", "05:20", "05:30"])
    expect harbor.offered() == "Coot's first"
  })
}

test "a boat that has only a second turn is never alongside" with scenarios {
  play(() => {
    (harbor, _, brent) = both_in(brent_counts: 0)
    harbor.count(brent, 3)
    expect harbor.starts() == ["Auk 05:00", "Auk+ 05:20", "Brent+ 05:40"]
    harbor.unload(["05:00", "05:20"])
    expect harbor.offered() == "Auk's second"
  })
}

// ## On the page

const reason = "Brent is alongside, with only 3 boxes left."
const advice = "Stay alongside for your second turn."

fn speaks_of_alongside(tab: BrowserTab) -> Bool {
  tab.texts(css(".panels")).any(it => it.contains("alongside"))
}

test "the crew is told why a boat's few boxes are next, and takes them after its first turn"
    with scenarios, test_tabs {
  play(() => {
    (harbor, _, _) = both_in()
    harbor.unload(["05:00", "05:20"])
    harbor.start("05:20")
    tab = harbor.crew.open_tab("/")
    expect next_up(tab) == ["Brent", "3 boxes, second turn", reason]
    expect tab.is_disabled("Start Brent")
    expect harbor.crew.send(Server.quay.start(harbor.next_turn())) fails e
      and e.message.contains("Finish that first")

    for (at, button) in [
      ("05:30", "Finish Brent"), ("05:30", "Start Brent"), ("05:33", "Finish Brent"),
    ] {
      harbor.wait_until(at)
      tab.click(button)
    }

    expect harbor.turns()[2] == "05:30-05:33 Brent +3 finished"
    expect next_up(tab) == ["Auk", "20 boxes, second turn"]
  })
}

test "the reason is only given where being alongside changes the offer" with scenarios, test_tabs {
  play(() => {
    (harbor, auk, brent) = both_unloaded(brent_counts: 11)
    skipper_of("Coot", "cy").reserve(10, expected: "06:30")
    tab = harbor.crew.open_tab("/")
    awaited = "It goes ahead of Coot, still at sea. Coot is awaited at 06:30."
    expect next_up(tab)[2..] == [awaited, "Brent is alongside, with only 1 box left."]

    // Auk's second turn grows, which puts it behind Brent's.
    harbor.count(auk, 41)
    expect becomes_true(5s, () => next_up(tab) == ["Brent", "1 box, second turn", awaited])
    expect brent.client.open_tab("/", browser: "phone").is_visible(advice)
  })
}

test "a Start is refused once a correction has changed the offer, which outlasts a restart"
    with scenarios, test_tabs {
  play(() => {
    (harbor, _, brent) = both_unloaded(brent_counts: 16)
    tab = harbor.crew.open_tab("/")
    tab.set_network(:late_request(2s))
    tab.click("Start Auk")
    harbor.count(brent, 13)
    wait(5s)
    expect tab.has_text(css("body"), "That turn isn't the next one.")
    expect next_up(tab) == ["Brent", "3 boxes, second turn", reason]

    kill()
    scenarios.start([])
    tab.set_network(:ok)
    tab.reload()
    expect next_up(tab) == ["Brent", "3 boxes, second turn", reason]
  })
}

test "a skipper is told to stay alongside until their few boxes start" with scenarios, test_tabs {
  play(() => {
    (harbor, auk, brent) = both_in()
    (anns, bos) = (auk.client.open_tab("/"), brent.client.open_tab("/", browser: "phone"))
    expect bos.is_visible(advice) and not speaks_of_alongside(anns)
    for tab in [anns, bos] { tab.close() }

    harbor.unload(["05:00", "05:20", "05:30"])
    later = brent.client.open_tab("/", browser: "phone")
    expect later.is_visible(advice)
    harbor.start("05:30")
    expect becomes_true(5s, () => not later.is_visible(advice))
  })
}

test "nothing says that a boat is alongside once it has cast off" with scenarios, test_tabs {
  play(() => {
    (harbor, _, brent) = both_unloaded(brent_counts: 16)
    harbor.start("05:30")
    harbor.wait_until("05:31")
    harbor.count(brent, 13)
    (kits, bos) = (harbor.crew.open_tab("/"), brent.client.open_tab("/", browser: "phone"))
    for tab in [kits, bos] { expect not speaks_of_alongside(tab) }
    kits.click("Undo the start")
    expect kits.is_visible(reason) and becomes_true(5s, () => bos.is_visible(advice))
  })
}

test "nobody is told to stay alongside once the morning is over" with scenarios {
  play(() => {
    (harbor, _, _) = both_unloaded()
    harbor.wait_until("19:00")
    expect not harbor.board().turns.any(it => it.stays_alongside)
  })
}
