import calls { Edit, Seen }
import server/access_test { Customer }
import server/scenarios { TestClient, anonymous }
import server/two_worlds
import ./account { joined, signed_in }
import ./line { Figures, skipper_of }
import ./main { play }
import ./mornings { Schedule, march, schedule }
import ./people { invited }
import ./quay { latest_turn, next_turn }
import ./register { admitted_boat }
import ./boats

// This fails if a user can see or change what's another's, or use what's only for a higher role. It
// finds each export by itself.
test "each route keeps users apart" with scenarios {
  set_time_limit(5m)
  access_test.run(with_open_crane, set_up_users, [
    :shared("/_calls/account/join"),
    :shared("/_calls/reset/*"),
    // A morning's row has every boat's turns. state.stet keeps them apart.
    :shared_table("mornings"),
    // Every skipper in the harbor sees the same mornings.
    :shared_reply("/_calls/mornings/list /_calls/board/* /_calls/logbook/*"),
  ])
}

const crew_may_not = """
  /_calls/people/* /_calls/register/* /_calls/mornings/*
  except /_calls/register/list /_calls/register/waiting_count /_calls/mornings/list
  """

fn all_day() -> Schedule { schedule(opens: "08:00", auction: "20:00") }

fn with_open_crane(scene: fn()) {
  play(() => {
    _ = signed_in("admin").send(Server.mornings.add(march(1), all_day()))
    scene()
  })
}

// This is called for each of two skippers, on one server.
fn set_up_users(name: Str) -> Customer {
  (skipper, signed_out, master) = (joined(name), joined("old-{name}"), signed_in("admin"))
  expect signed_out.post("/_calls/sign_out", "").status() == 204
  ((crew, _), (leaver, leaver_id)) =
    (invited("crew-{name}", :crew), invited("left-{name}", :harbor_master))
  reserve_and_stay_at_sea(skipper, crew, admitted_boat(skipper, name))
  unload(skipper, crew, admitted_boat(skipper, "{name} II"))
  _ = master.send(Server.mornings.change(march(1), Edit.of(all_day(), all_day())))
  _ = master.send(Server.mornings.add(march(name.size), schedule()))
  Customer {
    people: [skipper],
    staff: [copy master, copy crew],  // They may see every skipper's data.
    staff_only: [
      "/_calls/people/* /_calls/register/* /_calls/mornings/* except /_calls/mornings/list /_calls/register/waiting_count",
      "/_calls/line/take_back_count /_calls/quay/*",
    ],
    refused: [(signed_out, "/_calls/account/me"), (crew, crew_may_not)],
    leavers: [(leaver, master.new_call(Server.people.set_disabled(leaver_id, true)))],
  }
}

// These send the requests that the access test can't make up by itself.

fn reserve_and_stay_at_sea(skipper: TestClient, crew: TestClient, boat_id: Str) {
  figures = Figures { date: march(1), boat_id, declared: 20, count: none }
  skipper.send(Server.line.reserve(march(1), boat_id, 20))
  skipper.send(Server.line.declare(Seen.of(figures), 20))
  skipper.send(Server.line.enter_count(Seen.of(figures), 25))
  crew.send(Server.line.take_back_count(Seen.of(Figures { ..figures, count: 25 })))
}

fn unload(skipper: TestClient, crew: TestClient, boat_id: Str) {
  skipper.send(Server.line.reserve(march(1), boat_id, 5))
  skipper.send(
    Server.line.enter_count(
      Seen.of(Figures { date: march(1), boat_id, declared: 5, count: none }),
      5,
    )
  )
  crew.send(Server.quay.start(next_turn(crew)))
  crew.send(Server.quay.finish(latest_turn(crew)))
  crew.send(Server.quay.undo(latest_turn(crew)))
  crew.send(Server.quay.finish(latest_turn(crew)))
}

// ## Secrets
// Each of these plays a scene twice, changing only a secret, and fails if any route then sends an
// outsider something different.

test "only a harbor master can tell what someone's email address is" with scenarios {
  set_time_limit(5m)
  two_worlds.run(play, worlds => {
    (master, (bo, _)) = (signed_in("admin"), invited("bo"))
    _ = worlds.secretly_either(
      owner: master,
      outsiders: [copy bo, anonymous()],
      () => master.post_call(Server.people.invite("Ann", "ann@example.com", :skipper)),
      () => master.post_call(Server.people.invite("Ann", "amy@example.com", :skipper)),
    )

    try_to_plan(bo)
  })
}

test "a skipper can't tell another boat's phone number" with scenarios {
  set_time_limit(5m)
  two_worlds.run(play, worlds => {
    (ann, bo) = (joined("ann"), joined("bo"))
    (auk, _) = (admitted_boat(ann, "Auk"), admitted_boat(bo, "Brent"))
    _ = signed_in("admin").send(Server.mornings.add(march(2), schedule()))
    _ = worlds.secretly_either(
      owner: ann,
      outsiders: [copy bo, anonymous()],
      () => ann.post_call(Server.boats.set_phone(auk, Edit.of("", "555 0100"))),
      () => ann.post_call(Server.boats.set_phone(auk, Edit.of("", "555 0199"))),
    )

    _ = bo.post_call(Server.boats.set_phone(auk, Edit.of("555 0100", "")))
    try_to_plan(bo)
  })
}

test "someone who has only joined can't tell what a boat has caught" with scenarios {
  set_time_limit(5m)
  two_worlds.run(with_open_crane, worlds => {
    (ann, mal) = (skipper_of("Auk", "ann"), joined("mal"))
    _ = mal.send(Server.boats.register("Spy", "S1", ""))
    ann.reserve(20)
    _ = worlds.secretly_either(
      owner: ann.client,
      outsiders: [copy mal, anonymous()],
      () => ann.client.post_call(Server.line.enter_count(ann.seen(20), 15)),
      () => ann.client.post_call(Server.line.enter_count(ann.seen(20), 45)),
    )

    _ = mal.post_call(Server.line.leave(ann.seen(20, 15)))
    try_to_plan(mal)
  })
}

// two_worlds can't make up a schedule by itself.
fn try_to_plan(outsider: TestClient) {
  _ = outsider.post_call(Server.mornings.add(march(9), schedule()))
  _ = outsider.post_call(Server.mornings.change(march(2), Edit.of(schedule(), schedule())))
}
