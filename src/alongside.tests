// Mornings in which a boat has only a few boxes left while it's alongside.
import sim
import server/scenarios
import ./expected_times { offered }
import ./harbor { Harbor, new_morning, reserve }
import ./landing { Count }
import ./line { Skipper, race }
import ./main { play }
import ./mornings { march }
import ./quay { next_turn }

// It's 04:00. Auk has declared 20 and counted 40, and then Brent has declared 10.
fn both_in(brent_counts: Count = 13) -> (Harbor, Skipper, Skipper) {
  (harbor, auk, brent) = new_morning()
  reserve(auk, 20)
  harbor.count(auk, 40)
  reserve(brent, 10)
  harbor.count(brent, brent_counts)
  (harbor, auk, brent)
}

// It's 05:30, and Brent's first turn has just followed Auk's.
fn both_unloaded(brent_counts: Count = 13) -> (Harbor, Skipper, Skipper) {
  (harbor, auk, brent) = both_in(brent_counts: brent_counts)
  harbor.unload(["05:00", "05:20", "05:30"])
  (harbor, auk, brent)
}

// ## At the crane

test "a boat's few boxes are a turn of their own, which is started, finished, undone and logged"
    with scenarios {
  play(() => {
    (harbor, _, _) = both_unloaded()
    harbor.start("05:30")
    expect harbor.last_entry() == "Brent's second turn started."
    harbor.finish("05:33")
    expect harbor.turns() == [
      "05:00-05:20 Auk 20 finished", "05:20-05:30 Brent 10 finished",
      "05:30-05:33 Brent +3 finished", "05:33-05:53 Auk +20 next",
    ]

    harbor.undo()
    expect harbor.turns()[2] == "05:30-05:33 Brent +3 unloading"
    harbor.undo()
    expect offered(harbor) == "Brent's second"
    expect harbor.board().turns[2..].map(it => "{it.place else 0} {it.boat}")
      == ["1 Auk", "2 Brent"]
  })
}

test "a correction changes the offer" with scenarios {
  play(() => {
    (harbor, _, brent) = both_unloaded()
    harbor.count(brent, 15)
    expect offered(harbor) == "Brent's second"
    harbor.count(brent, 16)
    expect offered(harbor) == "Auk's second"
    harbor.count(brent, 14)
    expect offered(harbor) == "Brent's second"
  })
}

test "a boat has cast off once another turn starts, unless that's undone" with scenarios {
  play(() => {
    (harbor, _, brent) = both_unloaded(brent_counts: 16)
    harbor.start("05:30")
    harbor.wait_until("05:31")
    harbor.count(brent, 13)
    expect harbor.starts() == ["Brent+ 05:50"]
    harbor.undo()
    expect offered(harbor) == "Brent's second"
  })
}

test "a Start and a correction at the same moment go by whichever came first" (seed: sim.Seed)
    with scenarios {
  play(() => {
    (harbor, _, brent) = both_unloaded(brent_counts: 16)
    (turn, figures) = (next_turn(harbor.crew, march(2)), harbor.seen(brent))
    replies = race(seed, 2, i => match i {
      0 => harbor.crew.post_call(Server.quay.start(turn))
      else => harbor.crew.post_call(Server.line.enter_count(figures, 13))
    })

    expect replies[1].status() == 200 and harbor.last_entry().starts_with("Brent's count")
    expect replies[0].status() == 200 or replies[0].contains("That turn isn't the next one.")
    expect harbor.turns().has("05:30-05:50 Auk +20 unloading") == (replies[0].status() == 200)
    expect offered(harbor) == "Brent's second"
  })
}
