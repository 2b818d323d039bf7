import sim
import tasks
import extra/data_table { Query }
import server/scenarios { Reply, TestClient, anonymous, wait }
import ./kit/accounts { invited, joined, signed_in }
import ./kit/races { race }
import ./kit/skippers { Skipper, skipper_of, suspend }
import ./kit/times { clock, march, schedule }
import ./main { play }
import ./board
import ./logbook
import ./mornings

// It's just after 09:00. The crane opens at 10:00 and takes a minute and a half for each box, and
// the auction is at 11:30. Ann's Auk has declared 20 boxes, Bo's Brent 10 and Cy's Coot 30, which
// just fills that time.
pub fn three_in_line() -> (Skipper, Skipper, Skipper) {
  _ = signed_in("admin")
    .send(Server.mornings.add(march(1), schedule(opens: "10:00", auction: "11:30")))
  (ann, bo, cy) =
    (skipper_of("Auk", "ann", "555 0100"), skipper_of("Brent", "bo"), skipper_of("Coot", "cy"))
  ann.reserve(20)
  bo.reserve(10)
  cy.reserve(30)
  (ann, bo, cy)
}

fn boxes_expected(client: TestClient) -> Int {
  client.send(Server.mornings.list(Query {})).rows[0].boxes
}

test "a skipper can't act for another's boat, and nor can a stranger" with scenarios {
  play(() => {
    (ann, bo, _) = three_in_line()
    for (client, kind) in [
      (bo.client, calls.CallErrorKind.forbidden),
      (joined("mal"), calls.CallErrorKind.forbidden),
      (anonymous(), calls.CallErrorKind.signed_out),
    ] {
      attempts = [
        Server.line.reserve(march(1), ann.boat_id, 5),
        Server.line.declare(ann.seen(20), 25),
        Server.line.set_expected_time(ann.seen_time(), clock("10:30")),
        Server.line.enter_count(ann.seen(20), 1),
        Server.line.take_back_count(ann.seen(20)),
        Server.line.leave(ann.seen(20)),
      ]

      for attempt in attempts { expect client.send(attempt) fails e and e.kind == kind }
    }

    expect boxes_expected(ann.client) == 60
  })
}

test "the crew acts for any boat, but never changes its declaration" with scenarios {
  play(() => {
    ((ann, _, _), (crew, _)) = (three_in_line(), invited("kit", :crew))
    expect crew.send(Server.line.declare(ann.seen(20), 25)) fails e
      and e.message.starts_with("Only its skipper")
    crew.send(Server.line.enter_count(ann.seen(20), 27))
    expect boxes_expected(crew) == 67
    expect ann.client.send(Server.line.take_back_count(ann.seen(20, 27))) fails e
      and e.kind is :forbidden
    crew.send(Server.line.take_back_count(ann.seen(20, 27)))
    crew.send(Server.line.leave(ann.seen(20)))
    crew.send(Server.line.reserve(march(1), ann.boat_id, 8))
    expect boxes_expected(crew) == 48
  })
}

test "a suspended boat keeps its turn, but can't reserve another" with scenarios {
  play(() => {
    (ann, _, _) = three_in_line()
    suspend(ann.boat_id)
    ann.client.send(Server.line.enter_count(ann.seen(20), 20))
    ann.client.send(Server.line.leave(ann.seen(20, 20)))
    expect ann.reserve(20) fails e and e.message == "That boat isn't admitted to the harbor."
  })
}

test "a boat that has passed to a new skipper doesn't get a second place" with scenarios {
  play(() => {
    ((ann, _, _), master) = (three_in_line(), signed_in("admin"))
    suspend(ann.boat_id)
    di = skipper_of("AUK", "di")
    expect di.reserve(20) fails e and e.message.contains("under another entry")
    expect turns_of(master) == ["Auk 20", "Brent 10", "Coot 30"]

    master.send(Server.line.leave(ann.seen(20)))
    di.reserve(20)
    expect turns_of(master) == ["Brent 10", "Coot 30", "AUK 20"]
  })
}

test "a declaration from a screen that's out of date doesn't cost a place" with scenarios {
  play(() => {
    (ann, _, _) = three_in_line()
    ann.client.send(Server.line.declare(ann.seen(20), 12))
    expect ann.client.send(Server.line.declare(ann.seen(20), 15)) fails e
      and e.message.contains("numbers have just changed")
  })
}

test "a count isn't taken days ahead, and nothing is once the morning is over" with scenarios {
  play(() => {
    ((ann, _, _), master) = (three_in_line(), signed_in("admin"))
    _ = master.send(Server.mornings.add(march(3), schedule()))
    ann.client.send(Server.line.reserve(march(3), ann.boat_id, 20))
    later = Seen.of(Figures { ..ann.seen(20).value, date: march(3) })
    expect ann.client.send(Server.line.enter_count(later, 20)) fails e
      and e.message.contains("over a day away")
    expect master.send(Server.line.enter_count(later, 20)) fails e
      and e.message.contains("over a day away")
    expect master.send(Server.mornings.call_off(march(3))) fails e
      and e.message.starts_with("Boats have reserved.")

    wait(19h)
    ann.client.send(Server.line.enter_count(later, 20))
    expect ann.client.send(Server.line.enter_count(ann.seen(20), 20)) fails e
      and e.message.contains("is over")
  })
}

// ## Several at once

// Each turn as "Auk 20", in order.
pub fn turns_of(client: TestClient) -> List<Text> {
  client.send(Server.board.on_date(march(1))).turns.map(turn => "{turn.boat} {turn.boxes}")
}

test "skippers who count and reserve at the same moment each get a time of their own" (
  seed: sim.Seed,
) with scenarios {
  play(() => {
    ((ann, bo, cy), di) = (three_in_line(), skipper_of("Dunlin", "di"))
    _ = race(seed, 5, i => match i {
      0 => ann.client.post_call(Server.line.enter_count(ann.seen(20), 26))
      1 => bo.client.post_call(Server.line.enter_count(bo.seen(10), 4))
      2 => cy.client.post_call(Server.line.enter_count(cy.seen(30), 32))
      else => di.client.post_call(Server.line.reserve(march(1), di.boat_id, 8))
    })

    turns = turns_of(ann.client)
    expect turns[..4] == ["Auk 20", "Brent 4", "Coot 30", "Dunlin 8"]
    expect turns[4..].sorted() == ["Auk 6", "Coot 2"]
    starts = ann.client.send(Server.board.on_date(march(1))).turns.map(turn => copy turn.start.text)
    expect starts[..5] == ["10:00", "10:30", "10:36", "11:21", "11:33"]
    expect starts[5] == if turns[4] == "Auk 6" { "11:42" } else { "11:36" }
  })
}

test "a boat isn't taken off the line at the moment that it comes in" (seed: sim.Seed)
    with scenarios {
  play(() => {
    ((ann, _, _), (crew, _)) = (three_in_line(), invited("kit", :crew))
    replies = race(seed, 2, i => match i {
      0 => ann.client.post_call(Server.line.enter_count(ann.seen(20), 20))
      else => crew.post_call(Server.line.leave(ann.seen(20)))
    })

    expect replies.count(reply => reply.status() == 200) == 1
    expect turns_of(crew).has("Auk 20") == (replies[0].status() == 200)
  })
}

test "of two expected times that are given at once, the later is refused" (seed: sim.Seed)
    with scenarios {
  play(() => {
    ((ann, _, _), (crew, _)) = (three_in_line(), invited("kit", :crew))
    replies = race(seed, 2, i => match i {
      0 => ann.client.post_call(Server.line.set_expected_time(ann.seen_time(), clock("10:20")))
      else => crew.post_call(Server.line.set_expected_time(ann.seen_time(), clock("10:40")))
    })

    expect replies.count(reply => reply.contains("expected time has just changed")) == 1
    saved = if replies[0].status() == 200 { "10:20" } else { "10:40" }
    expect ann.client.send(Server.board.on_date(march(1))).boats[0].expected
      == ann.seen_time(saved).value
  })
}

test "a count is saved once, even if the server crashes or its disk fails" with scenarios {
  set_time_limit(120s)
  play(() => {
    (ann, _, _) = three_in_line()
    (same_call, counting) =
      (ann.client.with_header("idempotency-key", "k1"), Server.line.enter_count(ann.seen(20), 26))
    _ = simulate(() => same_call.post_call(counting))
    same_call.send(counting)
    expect turns_of(ann.client) == ["Auk 20", "Brent 10", "Coot 30", "Auk 6"]
    expect ann.client.send(Server.logbook.page(march(1), "")).lines.size == 5
  })
}
