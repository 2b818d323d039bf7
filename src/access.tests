import calls { Edit, ExportCall, Seen }
import server/access_test { Customer }
import server/scenarios { TestClient, anonymous, checkpoint }
import server/two_worlds
import ../share/figures { ExpectedTime, Figures }
import ./kit/accounts { id_of, invited, joined, mailed_code, signed_in }
import ./kit/harbor { Harbor }
import ./kit/skippers { admitted_boat, entry_of, skipper_of }
import ./kit/times { clock, harbor_day, march, schedule }
import ./line
import ./main { play }
import ./mornings { Schedule }
import ./boats
import ./reset
import ./people
import ./register
import ./quay

// This fails if a user can see or change what's another's, or use what's only for a higher role. It
// finds each export by itself.
test "each route keeps users apart" with scenarios {
  set_time_limit(5m)
  access_test.run(with_open_crane, set_up_users, [
    :shared("/_calls/account/join"),
    :shared("/_calls/reset/*"),
    // A morning's row has every boat's turns. state.stet keeps them apart.
    :shared_table("mornings"),
    // Every skipper in the harbor sees the same mornings.
    :shared_reply("/_calls/mornings/list /_calls/board/* /_calls/logbook/*"),
  ])
}

const crew_may_not = """
  /_calls/people/* /_calls/register/* /_calls/mornings/*
  except /_calls/register/list /_calls/register/waiting_count /_calls/mornings/list
  """

// Someone who has been made a skipper, and has no boat.
const demoted_may_not = """
  /_calls/people/* /_calls/register/* /_calls/mornings/* /_calls/line/* /_calls/quay/*
  /_calls/logbook/* /_calls/board/on_date except /_calls/register/waiting_count
  """

const needs_account = """
  /_calls/* except /_calls/account/join /_calls/account/sign_in /_calls/reset/*
  /_calls/session /_calls/sign_out
  """

fn all_day() -> Schedule { schedule(opens: "08:00", auction: "20:00") }

fn with_open_crane(scene: fn()) {
  play(() => {
    master = signed_in("admin")
    _ = master.send(Server.mornings.add(harbor_day, all_day()))
    Harbor { crew: master }.wait_until("09:00")
    scene()
  })
}

// This is called for each of two skippers, on one server.
fn set_up_users(name: Str) -> Customer {
  (skipper, signed_out, master) = (joined(name), joined("old-{name}"), signed_in("admin"))
  expect signed_out.post("/_calls/sign_out", "").status() == 204
  ((crew, _), (leaver, leaver_id)) =
    (invited("crew-{name}", :crew), invited("left-{name}", :harbor_master))
  ((disabled, disabled_id), (demoted, demoted_id)) =
    (invited("gone-{name}", :harbor_master), invited("was-{name}", :harbor_master))
  master.send(Server.people.set_disabled(disabled_id, true))
  master.send(Server.people.set_role(demoted_id, :skipper))
  reserve_and_stay_at_sea(skipper, crew, admitted_boat(skipper, name))
  unload(skipper, crew, admitted_boat(skipper, "{name} II"))

  // This one is left waiting, so that `waiting_count` has something that it could leak.
  _ = skipper.send(Server.boats.register("{name} III", "{name} 3", "{name} phone"))
  _ = master.send(Server.mornings.change(harbor_day, Edit.of(all_day(), all_day())))
  _ = master.send(Server.mornings.add(march(name.size), schedule()))
  Customer {
    people: [skipper],
    staff: [copy master, copy crew],  // They may see every skipper's data.
    staff_only: [
      "/_calls/people/* /_calls/register/* /_calls/mornings/* except /_calls/mornings/list /_calls/register/waiting_count",
      "/_calls/line/clear_count /_calls/quay/*",
    ],
    refused: [
      (signed_out, "/_calls/account/me"),
      (crew, crew_may_not),
      (disabled, needs_account),
      (demoted, demoted_may_not),
    ],
    leavers: [(leaver, master.new_call(Server.people.set_disabled(leaver_id, true)))],
  }
}

// These send the requests that the access test can't make up by itself.

fn reserve_and_stay_at_sea(skipper: TestClient, crew: TestClient, boat_id: Str) {
  figures = Figures { date: harbor_day, boat_id, declared: 20, count: none }
  skipper.send(Server.line.reserve(harbor_day, boat_id, 20))
  skipper.send(Server.line.leave(Seen.of(figures)))
  skipper.send(Server.line.reserve(harbor_day, boat_id, 20))
  skipper.send(Server.line.declare(Seen.of(figures), 20))
  no_time = ExpectedTime { date: harbor_day, boat_id, at: none }
  skipper.send(Server.line.set_expected_time(Seen.of(no_time), clock("19:00")))
  skipper.send(Server.line.enter_count(Seen.of(figures), 25))
  crew.send(Server.line.clear_count(Seen.of(Figures { ..figures, count: 25 })))
}

fn unload(skipper: TestClient, crew: TestClient, boat_id: Str) {
  skipper.send(Server.line.reserve(harbor_day, boat_id, 5))
  skipper.send(
    Server.line.enter_count(
      Seen.of(Figures { date: harbor_day, boat_id, declared: 5, count: none }),
      5,
    )
  )
  harbor = Harbor { crew }
  harbor.start()
  harbor.finish()
  harbor.undo()
  harbor.finish()
}

// ## People who have left
// The access test only tries a leaver on reads that take an id, and this app has none. So these
// send each call that takes one, and then show that it would have worked.

test "a skipper who is disabled can't use their boats' ids, until they're enabled" with scenarios {
  with_open_crane(() => {
    (ann, master) = (skipper_of("Auk", "ann"), signed_in("admin"))
    spare = ann.client.send(Server.boats.register("Tern", "T1", ""))
    ann.reserve(20)
    attempts = [
      Server.line.declare(ann.seen(20), 15),
      Server.line.set_expected_time(ann.seen_time(), clock("19:00")),
      Server.line.enter_count(ann.seen(15), 15),
      Server.line.leave(ann.seen(15, 15)),
      Server.line.reserve(harbor_day, ann.boat_id, 5),
      Server.boats.withdraw(spare),
    ]

    new_phone = Server.boats.set_phone(ann.boat_id, Edit.of("", "555 0100"))
    master.send(Server.people.set_disabled(id_of(master, "ann"), true))
    for call in attempts {
      expect ann.client.send(call) fails e and e.kind is :signed_out
    }

    expect ann.client.send(new_phone) fails e and e.kind is :signed_out

    master.send(Server.people.set_disabled(id_of(master, "ann"), false))
    back = signed_in("ann")
    for call in attempts { expect back.send(call) succeeds }
    expect back.send(new_phone) == "555 0100"
  })
}

type Removal = disabled | demoted

test "a harbor master who is removed can't use the ids that they were shown" with scenarios {
  removal = each(Removal.disabled, Removal.demoted)
  with_open_crane(() => {
    (ann, master, (max, max_id)) =
      (skipper_of("Auk", "ann"), signed_in("admin"), invited("max", :harbor_master))
    spare = ann.client.send(Server.boats.register("Tern", "T1", ""))
    ann.reserve(20)
    max.send(Server.line.enter_count(ann.seen(20), 20))
    master.send(match removal {
      :disabled => Server.people.set_disabled(max_id, true)
      :demoted => Server.people.set_role(max_id, :skipper)
    })

    harbor = Harbor { crew: master }
    refuses_only(max, master, Server.quay.start(harbor.next_turn()))
    refuses_only(max, master, Server.quay.finish(harbor.latest_turn()))
    for _ in 0..2 {
      refuses_only(max, master, Server.quay.undo(harbor.latest_turn()))
    }

    refuses_only(max, master, Server.line.enter_count(ann.seen(20, 20), 25))
    refuses_only(max, master, Server.line.clear_count(ann.seen(20, 25)))
    refuses_only(max, master, Server.line.set_expected_time(ann.seen_time(), clock("19:00")))
    refuses_only(max, master, Server.line.leave(ann.seen(20)))
    refuses_only(max, master, Server.line.reserve(harbor_day, ann.boat_id, 5))
    refuses_only(max, master, Server.register.suspend(Seen.of(entry_of(ann.boat_id))))
    refuses_only(max, master, Server.register.admit(Seen.of(entry_of(ann.boat_id))))
    refuses_only(max, master, Server.boats.withdraw(spare))
    refuses_only(max, master, Server.people.set_role(id_of(master, "ann"), :crew))
    refuses_only(max, master, Server.people.set_disabled(id_of(master, "ann"), true))
  })
}

fn refuses_only(leaver: TestClient, master: TestClient, call: ExportCall<()>) {
  expect leaver.send(call) fails e and e.kind is :signed_out | :forbidden | :not_found
  expect master.send(call) succeeds
}

// ## Secrets
// Each of these plays a scene twice, changing only a secret, and fails if any route then sends an
// outsider something different.

test "only a harbor master can tell what someone's email address is" with scenarios {
  set_time_limit(5m)
  two_worlds.run(play, worlds => {
    (master, (bo, _), (kit, _)) = (signed_in("admin"), invited("bo"), invited("kit", :crew))
    _ = worlds.secretly_either(
      owner: master,
      outsiders: [copy bo, copy kit, anonymous()],
      () => master.post_call(Server.people.invite("Ann", "ann@example.com", :skipper)),
      () => master.post_call(Server.people.invite("Ann", "amy@example.com", :skipper)),
    )

    for outsider in [bo, kit] {
      try_to_plan(outsider)
      try_to_give_time(outsider, "no-boat")
    }
  })
}

test "a skipper can't tell another boat's phone number" with scenarios {
  set_time_limit(5m)
  two_worlds.run(play, worlds => {
    (ann, bo, _) = (joined("ann"), joined("bo"), joined("spare"))
    (auk, _) = (admitted_boat(ann, "Auk"), admitted_boat(bo, "Brent"))
    _ = signed_in("admin").send(Server.mornings.add(harbor_day, schedule()))
    _ = worlds.secretly_either(
      owner: ann,
      outsiders: [copy bo, anonymous()],
      () => ann.post_call(Server.boats.set_phone(auk, Edit.of("", "555 0100"))),
      () => ann.post_call(Server.boats.set_phone(auk, Edit.of("", "555 0199"))),
    )

    _ = bo.post_call(Server.boats.set_phone(auk, Edit.of("555 0100", "")))
    try_to_give_time(bo, auk)
    try_to_plan(bo)
    for outsider in [bo, anonymous()] { try_to_set_password(outsider) }
  })
}

test "someone who has only joined can't tell what a boat has caught" with scenarios {
  set_time_limit(5m)
  two_worlds.run(with_open_crane, worlds => {
    (ann, mal, _) = (skipper_of("Auk", "ann"), joined("mal"), joined("spare"))
    _ = mal.send(Server.boats.register("Spy", "S1", ""))
    ann.reserve(20)
    _ = worlds.secretly_either(
      owner: ann.client,
      outsiders: [copy mal, anonymous()],
      () => ann.client.post_call(Server.line.enter_count(ann.seen(20), 15)),
      () => ann.client.post_call(Server.line.enter_count(ann.seen(20), 45)),
    )

    _ = mal.post_call(Server.line.leave(ann.seen(20, 15)))
    try_to_give_time(mal, ann.boat_id)
    try_to_plan(mal)
    for outsider in [mal, anonymous()] { try_to_set_password(outsider) }
  })
}

test "a skipper can't tell how many boats are waiting to be admitted" with scenarios {
  set_time_limit(5m)
  two_worlds.run(with_open_crane, worlds => {
    (ann, bo, _) = (joined("ann"), skipper_of("Brent", "bo").client, joined("spare"))
    _ = worlds.secretly(
      owner: ann,
      outsiders: [copy bo, anonymous()],
      () => ann.post_call(Server.boats.register("Auk", "PD 9", "")),
    )

    try_to_plan(bo)
    for outsider in [bo, anonymous()] { try_to_set_password(outsider) }
  })
}

// two_worlds can't make up a schedule by itself.
fn try_to_plan(outsider: TestClient) {
  _ = outsider.post_call(Server.mornings.add(march(9), schedule()))
  _ = outsider.post_call(Server.mornings.change(harbor_day, Edit.of(schedule(), schedule())))
}

// Nor can it make up a time of day.
fn try_to_give_time(outsider: TestClient, boat_id: Str) {
  no_time = ExpectedTime { date: harbor_day, boat_id, at: none }
  _ = outsider.post_call(Server.line.reserve(harbor_day, boat_id, 5, clock("19:00")))
  _ = outsider.post_call(Server.line.set_expected_time(Seen.of(no_time), clock("19:00")))
}

// Nor can it make up a mailed code, so this gets a real one for a spare account.
fn try_to_set_password(outsider: TestClient) {
  since = checkpoint()
  outsider.send(Server.reset.send_link("spare@example.com"))
  outsider.send(Server.reset.set_password(mailed_code("spare", since), "a-password"))
}
