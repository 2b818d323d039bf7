import sim
import test_tabs { css }
import time
import server/scenarios { TestClient, anonymous, becomes_true, kill, move_clock, wait }
import ./board { wait_until }
import ./kit/accounts { invited }
import ./kit/page { rows, totals }
import ./kit/races { race }
import ./kit/skippers { Skipper }
import ./kit/times { march }
import ./line { three_in_line, turns_of }
import ./logbook
import ./main { play }

const first_day = march(1)

pub fn console_of(crew: TestClient, date: time.Date = first_day) -> CraneConsole {
  crew.send(Server.board.on_date(date)).console else panic("not crew")
}

pub fn next_turn(crew: TestClient, date: time.Date = first_day) -> Seen<CraneTurn> {
  Seen.of((console_of(crew, date).next else panic("none is next")).seen)
}

pub fn latest_turn(crew: TestClient, date: time.Date = first_day) -> Seen<CraneTurn> {
  Seen.of((console_of(crew, date).latest else panic("none has started")).seen)
}

// It's just after 10:00, and Auk is in with 26 boxes. Returns the skippers, and Kit of the crew.
pub fn crane_open() -> (Skipper, Skipper, Skipper, TestClient) {
  ((ann, bo, cy), (crew, _)) = (three_in_line(), invited("kit", :crew))
  ann.client.send(Server.line.enter_count(ann.seen(20), 26))
  wait_until(crew, "10:00")
  wait(2s)
  (ann, bo, cy, crew)
}

test "the crew works through a morning, and sees what misses the auction"
    with scenarios, test_tabs {
  set_time_limit(120s)
  play(() => {
    (_, bo, cy, crew) = crane_open()
    tab = crew.open_tab("/")
    tab.click("Start Auk")
    expect tab.texts(css(".on-crane .summary")) == ["20 boxes since 10:00, done by about 10:31"]
    expect tab.has_text(
      css(".next-up"),
      "Second turns are waiting for Brent and Coot, still at sea.",
    )

    cy.client.send(Server.line.enter_count(cy.seen(30), 30))
    wait(20m)
    expect tab.is_disabled("Start Coot") and tab.is_visible("It goes ahead of Brent, still at sea.")
    tab.click("Finish Auk")
    tab.click("Start Coot")
    bo.client.send(Server.line.enter_count(bo.seen(10), 10))
    wait(55m)
    tab.click("Finish Coot")
    tab.click("Start Brent")
    expect rows(tab) == [
      "10:00-10:20 Auk 20 Finished, In time",
      "10:20-11:15 Coot 30 Finished, In time",
      "11:15-11:31 Brent 10 On the crane, Misses by 1 min",
      "11:31-11:40 Auk 6 Next up, Misses by 10 min",
    ]
    expect totals(tab)[2..] == ["50 of 66", "11:40", "2 turns miss the auction"]

    for button in ["Finish Brent", "Start Auk", "Finish Auk"] { tab.click(button) }
    expect totals(tab)[2..] == ["66 of 66", "11:15", "All in time"]
    expect tab.is_visible("No turn is waiting.")
  })
}

test "a skipper follows their own turn onto the crane and off it" with scenarios, test_tabs {
  play(() => {
    (ann, _, _, crew) = crane_open()
    expect not crew.open_tab("/").has_text(css(".next-up"), "goes ahead of")
    crew.send(Server.quay.start(next_turn(crew)))
    tab = ann.client.open_tab("/", browser: "phone")
    expect tab.texts(css(".own-turn p"))[0] == "On the crane until about 10:31"
    expect tab.is_visible("If the count of 26 boxes is wrong, tell the crew.")
    wait(4m)
    crew.send(Server.quay.finish(latest_turn(crew)))
    expect becomes_true(5s, () => tab.texts(css(".own-turn p"))[0] == "Finished at 10:04")
  })
}

test "a press by mistake is undone" with scenarios, test_tabs {
  play(() => {
    tab = crane_open().3.open_tab("/")
    for button in ["Start Auk", "Finish Auk", "Undo the finish", "Undo it"] { tab.click(button) }
    expect rows(tab)[0].contains("Auk 20 On the crane")
    tab.click("Undo the start")
    expect rows(tab)[0].contains("Auk 20 Next up")
  })
}

test "undo takes back the turn that was just finished, though the clock was set back"
    with scenarios, test_tabs {
  play(() => {
    (_, bo, _, crew) = crane_open()
    bo.client.send(Server.line.enter_count(bo.seen(10), 10))
    crew.send(Server.quay.start(next_turn(crew)))
    wait(20m)
    crew.send(Server.quay.finish(latest_turn(crew)))
    move_clock(-10m)
    crew.send(Server.quay.start(next_turn(crew)))
    wait(5m)
    tab = crew.open_tab("/")
    tab.click("Finish Brent")
    expect tab.is_visible("The crane is free. Brent finished at 10:15.")
    for button in ["Undo the finish", "Undo it"] { tab.click(button) }
    expect rows(tab)[..2]
      == ["10:00-10:20 Auk 20 Finished, In time", "10:10-10:26 Brent 10 On the crane, In time"]
  })
}

test "the crane can't be started before it opens" with scenarios, test_tabs {
  set_time_limit(120s)
  play(() => {
    ((ann, _, _), (crew, _)) = (three_in_line(), invited("kit", :crew))
    ann.client.send(Server.line.enter_count(ann.seen(20), 20))
    tab = crew.open_tab("/")
    expect tab.is_disabled("Start Auk") and tab.is_visible("The crane opens at 10:00.")
    expect crew.send(Server.quay.start(next_turn(crew))) fails e
      and e.message == "The crane isn't open yet."
    wait(1h)
    expect becomes_true(30s, () => tab.is_enabled("Start Auk"))
  })
}

test "a skipper can't work the crane, or change a count once unloading has begun" with scenarios {
  play(() => {
    (ann, _, _, crew) = crane_open()
    expect ann.client.send(Server.board.on_date(march(1))).console is none
    expect ann.client.send(Server.quay.start(next_turn(crew))) fails e and e.kind is :forbidden
    crew.send(Server.quay.start(next_turn(crew)))
    refused = [
      Server.quay.finish(latest_turn(crew)),
      Server.quay.undo(latest_turn(crew)),
      Server.line.enter_count(ann.seen(20, 26), 30),
    ]

    for call in refused {
      expect ann.client.send(call) fails e and e.kind is :forbidden
      expect anonymous().send(call) fails e and e.kind is :signed_out
    }

    expect ann.client.send(Server.line.leave(ann.seen(20, 26))) fails e
      and e.message.contains("has begun")
    crew.send(Server.line.enter_count(ann.seen(20, 26), 30))
  })
}

test "the crew undoes a turn before counting it away" with scenarios, test_tabs {
  play(() => {
    tab = crane_open().3.open_tab("/")
    for button in ["Start Auk", "Actions for Auk", "Correct the count"] { tab.click(button) }
    tab.type("Boxes in all", "0")
    tab.click("Save the count")
    expect tab.is_visible(
      "That would empty the turn that's on the crane. Finish or undo that turn first."
    )
    expect rows(tab)[0].contains("Auk 20 On the crane")

    for button in ["Cancel", "Undo the start", "Actions for Auk", "Correct the count"] {
      tab.click(button)
    }

    tab.type("Boxes in all", "0")
    tab.click("Save the count")
    expect tab.is_visible("Auk came in empty.")
  })
}

test "a finished turn with no boxes stays on the board, misses nothing, and is removed by undo"
    with scenarios, test_tabs {
  play(() => {
    (ann, bo, cy, crew) = crane_open()
    crew.send(Server.line.leave(bo.seen(10)))
    crew.send(Server.line.leave(cy.seen(30)))
    crew.send(Server.quay.start(next_turn(crew)))
    wait(100m)
    crew.send(Server.quay.finish(latest_turn(crew)))
    tab = crew.open_tab("/")
    expect rows(tab)[0] == "10:00-11:40 Auk 20 Finished, Missed by 11 min"

    crew.send(Server.line.enter_count(ann.seen(20, 26), 0))
    expect becomes_true(5s, () => rows(tab) == ["10:00-11:40 Auk 0 Finished, No boxes"])
    expect totals(tab)[2..] == ["0 of 0", "11:40", "All in time"]
    expect not tab.has_text(css("main"), "came in empty")
    expect tab.is_visible("That turn has no boxes, so undoing it removes it and its times.")
    phone = ann.client.open_tab("/", browser: "phone")
    expect phone.is_visible("First turn, 0 boxes") and phone.count(css(".own-turn .badge")) == 0
    expect phone.count(css(".own-turns button")) == 0

    tab.click("Undo the finish")
    expect rows(tab).size == 1
    tab.click("Undo it")
    expect rows(tab).is_empty() and tab.has_text(css("main"), "Auk came in empty.")
  })
}

// ## Several at once

test "an undo isn't applied to a turn that's emptied at that moment" (seed: sim.Seed)
    with scenarios {
  play(() => {
    (ann, _, _, crew) = crane_open()
    crew.send(Server.quay.start(next_turn(crew)))
    crew.send(Server.quay.finish(latest_turn(crew)))
    seen = latest_turn(crew)
    replies = race(seed, 2, i => match i {
      0 => crew.post_call(Server.quay.undo(seen))
      else => crew.post_call(Server.line.enter_count(ann.seen(20, 26), 0))
    })

    if replies[0].status() == 200 {
      expect replies[1].contains("Finish or undo that turn first.")
      expect turns_of(crew) == ["Auk 20", "Brent 10", "Coot 30", "Auk 6"]
    } else {
      expect replies[0].contains("Someone else has just changed that turn.")
      expect turns_of(crew) == ["Auk 0", "Brent 10", "Coot 30"]
    }
  })
}

test "when two of the crew undo at once, only one step is undone" (seed: sim.Seed) with scenarios {
  play(() => {
    (kit, (lu, _)) = (crane_open().3, invited("lu", :crew))
    kit.send(Server.quay.start(next_turn(kit)))
    kit.send(Server.quay.finish(latest_turn(kit)))
    (crew, seen) = ([copy kit, lu], latest_turn(kit))
    replies = race(seed, 2, i => crew[i].post_call(Server.quay.undo(seen)))
    expect replies.count(reply => reply.contains("Someone else has just changed that turn.")) == 1
    expect console_of(kit).latest?.listed.status == :unloading
  })
}

test "a turn either starts or is counted away, and never both" (seed: sim.Seed) with scenarios {
  play(() => {
    (ann, _, _, crew) = crane_open()
    seen = next_turn(crew)
    replies = race(seed, 4, i => match i {
      0 => crew.post_call(Server.quay.start(seen))
      1 => crew.post_call(Server.line.enter_count(ann.seen(20, 26), 0))
      2 => crew.post_call(Server.line.take_back_count(ann.seen(20, 26)))
      else => ann.client.post_call(Server.line.leave(ann.seen(20, 26)))
    })

    winner = replies.find_where(reply => reply.status() == 200)
    expect replies.count(reply => reply.status() is 400 | 403 | 404) == 3
    expect (console_of(crew).latest is not none) == (winner == 0)
    expect turns_of(crew) == match winner {
      some(0) => ["Auk 20", "Brent 10", "Coot 30", "Auk 6"]
      some(2) => ["Auk 20", "Brent 10", "Coot 30"]
      else => ["Brent 10", "Coot 30"]
    }
  })
}

test "a second turn doesn't start once a late boat has reserved" (seed: sim.Seed) with scenarios {
  play(() => {
    (_, bo, cy, crew) = crane_open()
    crew.send(Server.line.leave(bo.seen(10)))
    crew.send(Server.line.leave(cy.seen(30)))
    crew.send(Server.quay.start(next_turn(crew)))
    crew.send(Server.quay.finish(latest_turn(crew)))
    seen = next_turn(crew)
    replies = race(seed, 2, i => match i {
      0 => crew.post_call(Server.quay.start(seen))
      else => bo.client.post_call(Server.line.reserve(march(1), bo.boat_id, 8))
    })

    newest = copy crew.send(Server.logbook.page(march(1), "")).lines[0].text
    expect newest == "Brent reserved a turn for 8 boxes."
    if replies[0].status() == 200 {
      expect turns_of(crew) == ["Auk 20", "Auk 6", "Brent 8"]
    } else {
      expect replies[0].contains("That turn isn't the next one.")
      expect turns_of(crew) == ["Auk 20", "Brent 8", "Auk 6"]
    }
  })
}

test "a turn stays on the crane through a restart, and is finished once" with scenarios {
  set_time_limit(120s)
  play(() => {
    crew = crane_open().3
    crew.send(Server.quay.start(next_turn(crew)))
    kill()
    scenarios.start([])
    (same_call, finishing) =
      (crew.with_header("idempotency-key", "k1"), Server.quay.finish(latest_turn(crew)))
    _ = simulate(() => same_call.post_call(finishing))
    same_call.send(finishing)
    expect console_of(crew).latest?.listed.status == :finished
  })
}
