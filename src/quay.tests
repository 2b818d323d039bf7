import sim
import server/scenarios { anonymous, kill }
import ./kit/accounts { invited }
import ./kit/harbor { new_morning }
import ./kit/races { race }
import ./kit/setups { crane_open }
import ./kit/times { harbor_day }
import ./main { play }
import ./board
import ./line

test "a skipper can't work the crane, or change a count once unloading has begun" with scenarios {
  play(() => {
    (harbor, auk, _, _) = crane_open()
    expect auk.client.send(Server.board.on_date(harbor_day)).console is none
    expect auk.client.send(Server.quay.start(harbor.next_turn())) fails e and e.kind is :forbidden
    harbor.start()
    refused = [
      Server.quay.finish(harbor.latest_turn()),
      Server.quay.undo(harbor.latest_turn()),
      Server.line.enter_count(auk.seen(20, 26), 30),
    ]

    for call in refused {
      expect auk.client.send(call) fails e and e.kind is :forbidden
      expect anonymous().send(call) fails e and e.kind is :signed_out
    }

    expect auk.client.send(Server.line.leave(auk.seen(20, 26))) fails e
      and e.message.contains("has begun")
    harbor.count(auk, 30)
  })
}

test "an undo or a Start that arrives after the line has changed is refused, and says why"
    with scenarios {
  play(() => {
    (harbor, auk, brent) = new_morning()
    auk.reserve(10)
    auk.count(30)
    harbor.unload(["05:00", "05:10", "05:30"])
    late_undo = Server.quay.undo(harbor.latest_turn())
    brent.reserve(10)
    brent.count(10)
    expect harbor.crew.send(late_undo) fails e
      and e.message == "Undoing that finish would now do something else. Check it, and try again."

    late_start = Server.quay.start(harbor.next_turn())
    brent.leave()
    expect harbor.crew.send(late_start) fails e
      and e.message == "That turn is no longer in the line."
    expect harbor.turns() == ["05:00-05:10 Auk 10 finished", "05:10-05:30 Auk +20 finished"]
  })
}

// ## Several at once

test "an undo isn't applied to a turn that's emptied at that moment" (seed: sim.Seed)
    with scenarios {
  play(() => {
    (harbor, auk, _, _) = crane_open()
    harbor.start()
    harbor.finish()
    seen = harbor.latest_turn()
    replies = race(seed, 2, i => match i {
      0 => harbor.crew.post_call(Server.quay.undo(seen))
      else => harbor.crew.post_call(Server.line.enter_count(auk.seen(20, 26), 0))
    })

    if replies[0].status() == 200 {
      expect replies[1].contains("Finish or undo that turn first.")
      expect harbor.order() == ["Auk 20", "Brent 10", "Coot 30", "Auk +6"]
    } else {
      expect replies[0].contains("Someone else has just changed that turn.")
      expect harbor.order() == ["Auk 0", "Brent 10", "Coot 30"]
    }
  })
}

test "when two of the crew undo at once, only one step is undone" (seed: sim.Seed) with scenarios {
  play(() => {
    (harbor, (lu, _)) = (crane_open().0, invited("lu", :crew))
    harbor.start()
    harbor.finish()
    (both, seen) = ([copy harbor.crew, lu], harbor.latest_turn())
    replies = race(seed, 2, i => both[i].post_call(Server.quay.undo(seen)))
    expect replies.count(reply => reply.contains("Someone else has just changed that turn.")) == 1
    expect harbor.console().latest?.listed.status == :unloading
  })
}

test "a turn either starts or is counted away, and never both" (seed: sim.Seed) with scenarios {
  play(() => {
    (harbor, auk, _, _) = crane_open()
    seen = harbor.next_turn()
    replies = race(seed, 4, i => match i {
      0 => harbor.crew.post_call(Server.quay.start(seen))
      1 => harbor.crew.post_call(Server.line.enter_count(auk.seen(20, 26), 0))
      2 => harbor.crew.post_call(Server.line.clear_count(auk.seen(20, 26)))
      else => auk.client.post_call(Server.line.leave(auk.seen(20, 26)))
    })

    winner = replies.find_where(reply => reply.status() == 200)
    expect replies.count(reply => reply.status() is 400 | 403 | 404) == 3
    expect (harbor.console().latest is not none) == (winner == 0)
    expect harbor.order() == match winner {
      some(0) => ["Auk 20", "Brent 10", "Coot 30", "Auk +6"]
      some(2) => ["Auk 20", "Brent 10", "Coot 30"]
      else => ["Brent 10", "Coot 30"]
    }
  })
}

test "a second turn doesn't start once a late boat has reserved" (seed: sim.Seed) with scenarios {
  play(() => {
    (harbor, _, brent, coot) = crane_open()
    harbor.take_off(brent)
    harbor.take_off(coot)
    harbor.start()
    harbor.finish()
    seen = harbor.next_turn()
    replies = race(seed, 2, i => match i {
      0 => harbor.crew.post_call(Server.quay.start(seen))
      else => brent.client.post_call(Server.line.reserve(harbor_day, brent.boat_id, 8))
    })

    expect harbor.last_entry() == "Brent reserved a turn for 8 boxes."
    if replies[0].status() == 200 {
      expect harbor.order() == ["Auk 20", "Auk +6", "Brent 8"]
    } else {
      expect replies[0].contains("That turn isn't the next one.")
      expect harbor.order() == ["Auk 20", "Brent 8", "Auk +6"]
    }
  })
}

test "a turn stays on the crane through a restart, and is finished once" with scenarios {
  set_time_limit(120s)
  play(() => {
    harbor = crane_open().0
    harbor.start()
    kill()
    scenarios.start([])
    (same_call, finishing) =
      (harbor.crew.with_header("idempotency-key", "k1"), Server.quay.finish(harbor.latest_turn()))
    _ = simulate(() => same_call.post_call(finishing))
    same_call.send(finishing)
    expect harbor.console().latest?.listed.status == :finished
  })
}
