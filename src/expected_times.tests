// Mornings in which boats say when they'll be in.
import calls { Edit, Seen }
import server/scenarios { kill }
import ./account { signed_in }
import ./harbor { Harbor, new_morning, reserve }
import ./line { Skipper, skipper_of }
import ./logbook
import ./main { play }
import ./morning { at }
import ./mornings { Schedule, clock, march, schedule }
import ./register { entry_of }

fn saved_time(harbor: Harbor, boat: Skipper) -> Moment? { harbor.seen_time(boat).value.at }

fn replan(harbor: Harbor, change: fn(Schedule) -> Schedule) {
  was = harbor.board().schedule
  _ = signed_in("admin").send(Server.mornings.change(march(2), Edit.of(was, change(was))))
}

// ## Giving a time

test "a time is still to come and within the morning, and the logbook says who gave it"
    with scenarios {
  play(() => {
    (harbor, auk, brent) = new_morning()
    reserve(auk, 20)
    reserve(brent, 10)
    expect harbor.set_time(auk, "03:59") fails e
      and e.message == "Give a time that's still to come."
    expect harbor.set_time(auk, "19:00") fails e and e.message == "The morning is over by then."
    harbor.set_time(auk, "18:59")
    harbor.set_time(auk, "04:30")
    expect harbor.turns()[0] == "05:00-05:20 Auk 20 at_sea"

    expect harbor.set_time(auk, "05:40", by: brent.client) fails e and e.kind is :forbidden
    harbor.set_time(auk, "05:40", by: harbor.crew)
    signed_in("admin").send(Server.register.suspend(Seen.of(entry_of(auk.boat_id))))
    harbor.set_time(auk, none)

    expect reserve(skipper_of("Coot", "cy"), 5, expected: "03:30") fails e
      and e.message == "Give a time that's still to come."
    expect harbor.turns() == ["05:00-05:20 Auk 20 at_sea", "05:20-05:30 Brent 10 at_sea"]
    lines = harbor.crew.send(Server.logbook.page(march(2), "")).lines
    expect lines[..5].map(it => "{it.by}: {it.text}") == [
      "ann: Auk's expected time of 05:40 was removed.",
      "kit: Auk's expected time was changed from 04:30 to 05:40.",
      "ann: Auk's expected time was changed from 18:59 to 04:30.",
      "ann: Auk is expected at 18:59.",
      "bo: Brent reserved a turn for 10 boxes.",
    ]
  })
}

test "a time survives a raise, a restart and a new plan, but not leaving the line" with scenarios {
  play(() => {
    (harbor, auk, brent) = new_morning()
    reserve(auk, 20, expected: "05:40")
    expect harbor.last_entry() == "Auk reserved a turn for 20 boxes, and is expected at 05:40."
    reserve(brent, 10)
    auk.client.send(Server.line.declare(harbor.seen(auk), 25))

    kill()
    scenarios.start([])
    replan(harbor, was => Schedule { ..was, opens: clock("05:35") })
    expect saved_time(harbor, auk) == at("05:40")

    auk.client.send(Server.line.leave(harbor.seen(auk)))
    reserve(auk, 20)
    expect saved_time(harbor, auk) is none
  })
}

test "a time is read by the harbor's clocks, and stays the same moment in a new zone"
    with scenarios {
  play(() => {
    (harbor, auk, _) = new_morning()
    reserve(auk, 20, expected: "05:40")
    replan(harbor, was => Schedule { ..was, zone: "Europe/Oslo" })
    expect saved_time(harbor, auk) == at("05:40")
    harbor.set_time(auk, "05:40")
    expect saved_time(harbor, auk) == at("04:40")

    _ = signed_in("admin").send(Server.mornings.add(march(28), schedule(zone: "Europe/Oslo")))
    expect auk.client.send(Server.line.reserve(march(28), auk.boat_id, 5, clock("02:30"))) fails e
      and e.message.starts_with("The clocks go forward")
  })
}

test "a time can't change while there's a count, and comes back when that's cleared"
    with scenarios {
  play(() => {
    (harbor, auk, _) = new_morning()
    reserve(auk, 20, expected: "05:40")
    harbor.count(auk, each(0, 25))
    expect harbor.set_time(auk, each(some("06:00"), none), by: harbor.crew) fails e
      and e.message == "That boat is already in, so its expected time can't change."
    harbor.clear(auk)
    expect saved_time(harbor, auk) == at("05:40")
  })
}
