// Second turns that go on the crane before a boat at sea is expected.
import sim
import server/scenarios
import ../kit/harbor { new_morning }
import ../kit/races { race }
import ../kit/setups { gap_before_brent }
import ../kit/skippers { skipper_of }
import ../kit/times { clock }
import ../line
import ../main { play }
import ../quay

test "a gap goes to the earliest second turn that fits, even on the dot" with scenarios {
  play(() => {
    ((harbor, auk, brent), coot) = (new_morning(), skipper_of("Coot", "cy"))
    auk.reserve(20)
    harbor.count(auk, 45)
    brent.reserve(10)
    harbor.count(brent, 16)
    coot.reserve(30, expected: "05:50")
    expect harbor.starts() == [
      "Auk 05:00", "Brent 05:20", "Coot 05:50, in line 05:30",
      "Auk+ 06:20, in line 06:00", "Brent+ 05:30, in line 06:25",
    ]
    coot.set_time("05:55")
    expect harbor.starts()[2..]
      == ["Coot 05:55, in line 05:30", "Auk+ 05:30, in line 06:00", "Brent+ 06:25"]
    harbor.count(auk, 46)
    expect harbor.starts()[2..]
      == ["Coot 05:55, in line 05:30", "Brent+ 05:30, in line 06:00", "Auk+ 06:25, in line 06:06"]
  })
}

test "a second turn is offered while it fits, and Start checks again" with scenarios {
  play(() => {
    (harbor, _, brent) = gap_before_brent()
    expect harbor.offered() == "Auk's second"
    seen = harbor.next_turn()
    harbor.wait_until("05:36")
    expect harbor.crew.send(Server.quay.start(seen)) fails e
      and e.message == "That turn isn't the next one."

    harbor.wait_until("05:46")
    expect harbor.offered() is none
    expect harbor.starts() == ["Brent 05:46", "Auk+ 05:56"] and harbor.board().turns[1].is_overdue
    harbor.set_time(brent, "06:30")
    expect harbor.offered() == "Auk's second"
    skipper_of("Coot", "cy").reserve(5)
    expect harbor.offered() is none
  })
}

test "a boat that comes in early waits for the second turn on the crane" with scenarios {
  play(() => {
    (harbor, _, brent) = gap_before_brent()
    harbor.start("05:21")
    expect harbor.starts() == ["Brent 05:45, in line 05:31"]
    harbor.wait_until("05:25")
    harbor.count(brent, 10)
    expect harbor.starts() == ["Brent 05:31"] and harbor.board().turns[2].expected is none
    expect brent.set_time("06:00") fails e and e.kind is :invalid
    harbor.clear(brent)
    expect harbor.starts() == ["Brent 05:45, in line 05:31"]
    expect harbor.board().turns[2].expected?.text == "05:45"
  })
}

test "a second turn doesn't start once an earlier time has closed its gap" (seed: sim.Seed)
    with scenarios {
  play(() => {
    (harbor, _, brent) = gap_before_brent()
    (turn, time_in) = (harbor.next_turn(), brent.seen_time("05:45"))
    replies = race(seed, 2, i => match i {
      0 => harbor.crew.post_call(Server.quay.start(turn))
      else => brent.client.post_call(Server.line.set_expected_time(time_in, clock("05:25")))
    })

    expect harbor.last_entry() == "Brent's expected time was changed from 05:45 to 05:25."
    expect replies[0].status() == 200 or replies[0].contains("That turn isn't the next one.")
    expect harbor.turns().has("05:21-05:31 Auk +10 unloading") == (replies[0].status() == 200)
  })
}
