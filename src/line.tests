import sim
import tasks
import extra/data_table { Query }
import server/scenarios { TestClient, anonymous, wait }
import ./kit/accounts { joined, signed_in }
import ./kit/harbor { new_morning }
import ./kit/races { race }
import ./kit/setups { three_in_line }
import ./kit/skippers { skipper_of, suspend }
import ./kit/times { at, clock, harbor_day, march, schedule }
import ./main { play }
import ./logbook
import ./mornings

fn boxes_expected(client: TestClient) -> Int {
  client.send(Server.mornings.list(Query {})).rows[0].boxes
}

test "a skipper can't act for another's boat, and nor can a stranger" with scenarios {
  play(() => {
    (_, auk, brent, _) = three_in_line()
    for (client, kind) in [
      (brent.client, calls.CallErrorKind.forbidden),
      (joined("mal"), calls.CallErrorKind.forbidden),
      (anonymous(), calls.CallErrorKind.signed_out),
    ] {
      attempts = [
        Server.line.reserve(harbor_day, auk.boat_id, 5),
        Server.line.declare(auk.seen(20), 25),
        Server.line.set_expected_time(auk.seen_time(), clock("10:30")),
        Server.line.enter_count(auk.seen(20), 1),
        Server.line.clear_count(auk.seen(20)),
        Server.line.leave(auk.seen(20)),
      ]

      for attempt in attempts { expect client.send(attempt) fails e and e.kind == kind }
    }

    expect boxes_expected(auk.client) == 60
  })
}

test "the crew acts for any boat, but never changes its declaration" with scenarios {
  play(() => {
    (harbor, auk, _, _) = three_in_line()
    expect harbor.crew.send(Server.line.declare(auk.seen(20), 25)) fails e
      and e.message.starts_with("Only its skipper")
    harbor.crew.send(Server.line.enter_count(auk.seen(20), 27))
    expect boxes_expected(harbor.crew) == 67
    expect auk.client.send(Server.line.clear_count(auk.seen(20, 27))) fails e
      and e.kind is :forbidden
    harbor.crew.send(Server.line.clear_count(auk.seen(20, 27)))
    harbor.crew.send(Server.line.leave(auk.seen(20)))
    harbor.crew.send(Server.line.reserve(harbor_day, auk.boat_id, 8))
    expect boxes_expected(harbor.crew) == 48
  })
}

test "a suspended boat keeps its turn, but can't reserve another" with scenarios {
  play(() => {
    (harbor, auk, _, _) = three_in_line()
    suspend(auk.boat_id)
    auk.client.send(Server.line.enter_count(auk.seen(20), 20))
    auk.client.send(Server.line.leave(auk.seen(20, 20)))
    expect auk.reserve(20) fails e and e.message == "That boat isn't admitted to the harbor."
  })
}

test "a suspended boat can't raise its declaration, but lowers it and counts" with scenarios {
  play(() => {
    (harbor, auk, brent) = new_morning()
    auk.reserve(20)
    brent.reserve(10)
    suspend(auk.boat_id)
    expect auk.declare(21) fails e and e.message.contains("is suspended")
    auk.declare(20)
    expect harbor.turns() == ["05:00-05:20 Auk 20 at_sea", "05:20-05:30 Brent 10 at_sea"]

    // Nor can it pass off a raise as a lowering.
    forged = auk.seen(600)
    expect auk.client.send(Server.line.declare(forged, 500)) fails e
      and e.message.contains("numbers have just changed")

    auk.declare(15)
    auk.count(18)
    expect harbor.turns()
      == ["05:00-05:15 Auk 15 next", "05:15-05:25 Brent 10 at_sea", "05:25-05:28 Auk +3 at_quay"]
  })
}

test "a boat that has passed to a new skipper doesn't get a second place" with scenarios {
  play(() => {
    ((harbor, auk, _, _), master) = (three_in_line(), signed_in("admin"))
    suspend(auk.boat_id)
    dunlin = skipper_of("AUK", "di")
    expect dunlin.reserve(20) fails e and e.message.contains("under another entry")
    expect harbor.order() == ["Auk 20", "Brent 10", "Coot 30"]

    master.send(Server.line.leave(auk.seen(20)))
    dunlin.reserve(20)
    expect harbor.order() == ["Brent 10", "Coot 30", "AUK 20"]
  })
}

test "a declaration from a screen that's out of date doesn't cost a place" with scenarios {
  play(() => {
    (_, auk, _, _) = three_in_line()
    auk.client.send(Server.line.declare(auk.seen(20), 12))
    expect auk.client.send(Server.line.declare(auk.seen(20), 15)) fails e
      and e.message.contains("numbers have just changed")
  })
}

test "a count isn't taken days ahead, and nothing is once the morning is over" with scenarios {
  play(() => {
    ((_, auk, _, _), master) = (three_in_line(), signed_in("admin"))
    _ = master.send(Server.mornings.add(march(4), schedule()))
    auk.client.send(Server.line.reserve(march(4), auk.boat_id, 20))
    later = Seen.of(Figures { ..auk.seen(20).value, date: march(4) })
    expect auk.client.send(Server.line.enter_count(later, 20)) fails e
      and e.message.contains("over a day away")
    expect master.send(Server.line.enter_count(later, 20)) fails e
      and e.message.contains("over a day away")
    expect master.send(Server.mornings.call_off(march(4))) fails e
      and e.message.starts_with("Boats have reserved.")

    wait(19h)
    auk.client.send(Server.line.enter_count(later, 20))
    expect auk.client.send(Server.line.enter_count(auk.seen(20), 20)) fails e
      and e.message.contains("is over")
  })
}

// ## Several at once

test "skippers who count and reserve at the same moment each get a time of their own" (
  seed: sim.Seed,
) with scenarios {
  play(() => {
    ((harbor, auk, brent, coot), dunlin) = (three_in_line(), skipper_of("Dunlin", "di"))
    _ = race(seed, 5, i => match i {
      0 => auk.client.post_call(Server.line.enter_count(auk.seen(20), 26))
      1 => brent.client.post_call(Server.line.enter_count(brent.seen(10), 4))
      2 => coot.client.post_call(Server.line.enter_count(coot.seen(30), 32))
      else => dunlin.client.post_call(Server.line.reserve(harbor_day, dunlin.boat_id, 8))
    })

    turns = harbor.order()
    expect turns[..4] == ["Auk 20", "Brent 4", "Coot 30", "Dunlin 8"]
    expect turns[4..].sorted() == ["Auk +6", "Coot +2"]
    starts = harbor.board().turns.map(turn => copy turn.start.text)
    expect starts[..5] == ["10:00", "10:30", "10:36", "11:21", "11:33"]
    expect starts[5] == if turns[4] == "Auk +6" { "11:42" } else { "11:36" }
  })
}

test "a boat isn't taken off the line at the moment that it comes in" (seed: sim.Seed)
    with scenarios {
  play(() => {
    (harbor, auk, _, _) = three_in_line()
    replies = race(seed, 2, i => match i {
      0 => auk.client.post_call(Server.line.enter_count(auk.seen(20), 20))
      else => harbor.crew.post_call(Server.line.leave(auk.seen(20)))
    })

    expect replies.count(reply => reply.status() == 200) == 1
    expect harbor.order().has("Auk 20") == (replies[0].status() == 200)
  })
}

test "of two expected times that are given at once, the later is refused" (seed: sim.Seed)
    with scenarios {
  play(() => {
    (harbor, auk, _, _) = three_in_line()
    replies = race(seed, 2, i => match i {
      0 => auk.client.post_call(Server.line.set_expected_time(auk.seen_time(), clock("10:20")))
      else => harbor.crew.post_call(Server.line.set_expected_time(auk.seen_time(), clock("10:40")))
    })

    expect replies.count(reply => reply.contains("expected time has just changed")) == 1
    saved = if replies[0].status() == 200 { "10:20" } else { "10:40" }
    expect harbor.expected_at(auk) == at(saved)
  })
}

test "a count is saved once, even if the server crashes or its disk fails" with scenarios {
  set_time_limit(120s)
  play(() => {
    (harbor, auk, _, _) = three_in_line()
    (same_call, counting) =
      (auk.client.with_header("idempotency-key", "k1"), Server.line.enter_count(auk.seen(20), 26))
    _ = simulate(() => same_call.post_call(counting))
    same_call.send(counting)
    expect harbor.order() == ["Auk 20", "Brent 10", "Coot 30", "Auk +6"]
    expect auk.client.send(Server.logbook.page(harbor_day, "")).lines.size == 5
  })
}
