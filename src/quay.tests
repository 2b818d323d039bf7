import sim
import test_tabs { css }
import server/scenarios { anonymous, becomes_true, kill, move_clock, wait }
import ./kit/accounts { invited }
import ./kit/page { rows, totals }
import ./kit/races { race }
import ./kit/setups { crane_open }
import ./kit/times { harbor_day }
import ./main { play }
import ./board
import ./line

test "a press by mistake is undone" with scenarios, test_tabs {
  play(() => {
    tab = crane_open().0.crew.open_tab("/")
    for button in ["Start Auk", "Finish Auk", "Undo the finish", "Undo it"] { tab.click(button) }
    expect rows(tab)[0].contains("Auk 20 On the crane")
    tab.click("Undo the start")
    expect rows(tab)[0].contains("Auk 20 Next up")
  })
}

test "undo takes back the turn that was just finished, though the clock was set back"
    with scenarios, test_tabs {
  play(() => {
    (harbor, _, brent, _) = crane_open()
    brent.count(10)
    harbor.start()
    wait(20m)
    harbor.finish()
    move_clock(-10m)
    harbor.start()
    wait(5m)
    tab = harbor.crew.open_tab("/")
    tab.click("Finish Brent")
    expect tab.is_visible("The crane is free. Brent finished at 10:15.")
    for button in ["Undo the finish", "Undo it"] { tab.click(button) }
    expect rows(tab)[..2]
      == ["10:00-10:20 Auk 20 Finished, In time", "10:10-10:26 Brent 10 On the crane, In time"]
  })
}

test "a skipper can't work the crane, or change a count once unloading has begun" with scenarios {
  play(() => {
    (harbor, auk, _, _) = crane_open()
    expect auk.client.send(Server.board.on_date(harbor_day)).console is none
    expect auk.client.send(Server.quay.start(harbor.next_turn())) fails e and e.kind is :forbidden
    harbor.start()
    refused = [
      Server.quay.finish(harbor.latest_turn()),
      Server.quay.undo(harbor.latest_turn()),
      Server.line.enter_count(auk.seen(20, 26), 30),
    ]

    for call in refused {
      expect auk.client.send(call) fails e and e.kind is :forbidden
      expect anonymous().send(call) fails e and e.kind is :signed_out
    }

    expect auk.client.send(Server.line.leave(auk.seen(20, 26))) fails e
      and e.message.contains("has begun")
    harbor.count(auk, 30)
  })
}

test "a finished turn with no boxes stays on the board, misses nothing, and is removed by undo"
    with scenarios, test_tabs {
  play(() => {
    (harbor, auk, brent, coot) = crane_open()
    harbor.take_off(brent)
    harbor.take_off(coot)
    harbor.start()
    wait(100m)
    harbor.finish()
    tab = harbor.crew.open_tab("/")
    expect rows(tab)[0] == "10:00-11:40 Auk 20 Finished, Missed by 11 min"

    harbor.count(auk, 0)
    expect becomes_true(5s, () => rows(tab) == ["10:00-11:40 Auk 0 Finished, No boxes"])
    expect totals(tab)[2..] == ["0 of 0", "11:40", "All in time"]
    expect not tab.has_text(css("main"), "came in empty")
    expect tab.is_visible("That turn has no boxes, so undoing it removes it and its times.")
    phone = auk.client.open_tab("/", browser: "phone")
    expect phone.is_visible("First turn, 0 boxes") and phone.count(css(".own-turn .badge")) == 0
    expect phone.count(css(".own-turns button")) == 0

    tab.click("Undo the finish")
    expect rows(tab).size == 1
    tab.click("Undo it")
    expect rows(tab).is_empty() and tab.has_text(css("main"), "Auk came in empty.")
  })
}

// ## Several at once

test "an undo isn't applied to a turn that's emptied at that moment" (seed: sim.Seed)
    with scenarios {
  play(() => {
    (harbor, auk, _, _) = crane_open()
    harbor.start()
    harbor.finish()
    seen = harbor.latest_turn()
    replies = race(seed, 2, i => match i {
      0 => harbor.crew.post_call(Server.quay.undo(seen))
      else => harbor.crew.post_call(Server.line.enter_count(auk.seen(20, 26), 0))
    })

    if replies[0].status() == 200 {
      expect replies[1].contains("Finish or undo that turn first.")
      expect harbor.order() == ["Auk 20", "Brent 10", "Coot 30", "Auk +6"]
    } else {
      expect replies[0].contains("Someone else has just changed that turn.")
      expect harbor.order() == ["Auk 0", "Brent 10", "Coot 30"]
    }
  })
}

test "when two of the crew undo at once, only one step is undone" (seed: sim.Seed) with scenarios {
  play(() => {
    (harbor, (lu, _)) = (crane_open().0, invited("lu", :crew))
    harbor.start()
    harbor.finish()
    (both, seen) = ([copy harbor.crew, lu], harbor.latest_turn())
    replies = race(seed, 2, i => both[i].post_call(Server.quay.undo(seen)))
    expect replies.count(reply => reply.contains("Someone else has just changed that turn.")) == 1
    expect harbor.console().latest?.listed.status == :unloading
  })
}

test "a turn either starts or is counted away, and never both" (seed: sim.Seed) with scenarios {
  play(() => {
    (harbor, auk, _, _) = crane_open()
    seen = harbor.next_turn()
    replies = race(seed, 4, i => match i {
      0 => harbor.crew.post_call(Server.quay.start(seen))
      1 => harbor.crew.post_call(Server.line.enter_count(auk.seen(20, 26), 0))
      2 => harbor.crew.post_call(Server.line.take_back_count(auk.seen(20, 26)))
      else => auk.client.post_call(Server.line.leave(auk.seen(20, 26)))
    })

    winner = replies.find_where(reply => reply.status() == 200)
    expect replies.count(reply => reply.status() is 400 | 403 | 404) == 3
    expect (harbor.console().latest is not none) == (winner == 0)
    expect harbor.order() == match winner {
      some(0) => ["Auk 20", "Brent 10", "Coot 30", "Auk +6"]
      some(2) => ["Auk 20", "Brent 10", "Coot 30"]
      else => ["Brent 10", "Coot 30"]
    }
  })
}

test "a second turn doesn't start once a late boat has reserved" (seed: sim.Seed) with scenarios {
  play(() => {
    (harbor, _, brent, coot) = crane_open()
    harbor.take_off(brent)
    harbor.take_off(coot)
    harbor.start()
    harbor.finish()
    seen = harbor.next_turn()
    replies = race(seed, 2, i => match i {
      0 => harbor.crew.post_call(Server.quay.start(seen))
      else => brent.client.post_call(Server.line.reserve(harbor_day, brent.boat_id, 8))
    })

    expect harbor.last_entry() == "Brent reserved a turn for 8 boxes."
    if replies[0].status() == 200 {
      expect harbor.order() == ["Auk 20", "Auk +6", "Brent 8"]
    } else {
      expect replies[0].contains("That turn isn't the next one.")
      expect harbor.order() == ["Auk 20", "Brent 8", "Auk +6"]
    }
  })
}

test "a turn stays on the crane through a restart, and is finished once" with scenarios {
  set_time_limit(120s)
  play(() => {
    harbor = crane_open().0
    harbor.start()
    kill()
    scenarios.start([])
    (same_call, finishing) =
      (harbor.crew.with_header("idempotency-key", "k1"), Server.quay.finish(harbor.latest_turn()))
    _ = simulate(() => same_call.post_call(finishing))
    same_call.send(finishing)
    expect harbor.console().latest?.listed.status == :finished
  })
}
