// These tests break each rule in `State.rules` on purpose. The mutations never do, so nothing else
// would notice if a rule were weakened or removed.

import ../share/landing { Count, Stage, Turn }
import ./kit/plain_morning { three_boats }
import ./kit/times { at }

const day = time.Date { year: 2027, month: 3, day: 2 }

fn boat_of(skipper_id: Str, standing: Standing) -> Boat {
  Boat { name: "Tern", mark: "T1", skipper_id, standing }
}

// Ann has two admitted boats, one of them in the line, and one that's waiting. Bo has an entry for
// the one that's in the line too, and his Brent is suspended. Cy's Coot is admitted.
fn sample_state(morning: Morning) -> State {
  var sample = State {}
  sample.boats.insert("tern", boat_of("ann", :admitted))
  sample.boats.insert("new", boat_of("ann", :waiting))
  sample.contacts.insert("tern", Private("ann", Contact { phone: "556" }))
  sample.boats.insert("auk", Boat { ..boat_of("ann", :admitted), mark: "A1" })
  sample.boats.insert("sold", Boat { ..boat_of("bo", :admitted), mark: "a 1" })
  sample.boats.insert("brent", Boat { ..boat_of("bo", :suspended), mark: "B1" })
  sample.boats.insert("coot", Boat { ..boat_of("cy", :admitted), mark: "C1" })
  sample.mornings.insert(day, morning)
  sample.logbook.insert((day, "1"), LogEntry {
    at: at("01:00"),
    user_id: "bo",
    change: :plan(none, morning.plan),
  })

  sample
}

fn broken_rule(
  user_id: Str,
  role: Role,
  make_edit: fn(edit State),
  now: Str = "04:10",
  morning: Morning? = none,
) -> Text? {
  before = sample_state(morning else three_boats())
  var after = copy before, tx = saved_state.fake_tx(user_id, at(now), role.rank())
  make_edit(edit after)
  saved_state.run_rules(before, after, edit tx)
  tx.broken_rule.map(error => "{error.text()}")
}

fn is_allowed(user_id: Str, role: Role, make_edit: fn(edit State), now: Str = "04:10") -> Bool {
  broken_rule(user_id, role, make_edit, now) is none
}

test "only a harbor master can set someone else's name" {
  expect is_allowed("ann", :skipper, db => db.names.put("ann", "Ann"))
  expect not is_allowed("bo", :crew, db => db.names.put("ann", "Ann"))
  expect is_allowed("bo", :harbor_master, db => db.names.put("ann", "Ann"))
}

test "a skipper can only change their own waiting boats" {
  expect is_allowed("ann", :skipper, db => db.boats.put("third", boat_of("ann", :waiting)))
  expect is_allowed("ann", :skipper, db => db.boats.remove("new"))
  expect is_allowed("bo", :harbor_master, db => db.boats.put("new", boat_of("ann", :admitted)))
  expect not is_allowed("ann", :crew, db => db.boats.put("new", boat_of("ann", :admitted)))
  expect not is_allowed("ann", :skipper, db => db.boats.remove("tern"))
  expect not is_allowed("bo", :skipper, db => db.boats.put("new", boat_of("bo", :waiting)))
  expect not is_allowed("bo", :skipper, db => db.boats.put("third", boat_of("ann", :waiting)))
}

test "a boat that was admitted is only ever suspended, or admitted again" {
  tern = boat_of("ann", :admitted)
  expect is_allowed("bo", :harbor_master, db => db.boats.put("tern", boat_of("ann", :suspended)))
  expect is_allowed("bo", :harbor_master, db => db.boats.remove("new"))
  expect not is_allowed("bo", :harbor_master, db => db.boats.remove("tern"))
  changed = each(
    Boat { ..tern, standing: :waiting },
    Boat { ..tern, skipper_id: "bo" },
    Boat { ..tern, name: "Skua" },
    Boat { ..tern, mark: "T2" },
  )
  expect not is_allowed("bo", :harbor_master, db => db.boats.put("tern", changed))
}

test "a skipper can only change their own phone number" {
  anns = Private("ann", Contact { phone: "555" })
  expect is_allowed("ann", :skipper, db => db.contacts.put("new", anns))
  expect not is_allowed("bo", :crew, db => db.contacts.put("new", anns))
  expect not is_allowed("bo", :crew, db => db.contacts.remove("tern"))
}

fn slower() -> Morning {
  var morning = three_boats()
  morning.plan.minutes_per_box = 2
  morning
}

test "only a harbor master plans a morning" {
  expect is_allowed("bo", :harbor_master, db => db.mornings.put(day, slower()))
  expect not is_allowed("bo", :crew, db => db.mornings.put(day, slower()))
  expect not is_allowed("bo", :crew, db => db.mornings.remove(day))
}

test "a morning that's over never changes" {
  expect is_allowed("bo", :harbor_master, db => db.mornings.put(day, slower()), now: "17:59")
  expect not is_allowed("bo", :harbor_master, db => db.mornings.put(day, slower()), now: "18:00")
}

// Returns the rule that's broken by forcing this landing into the morning. By default that's done
// by Ann as one of the crew, who may both declare for her boats and work the crane.
fn forcing(boat: Str, landing: Landing, user_id: Str = "ann", role: Role = :crew) -> Text? {
  var morning = three_boats()
  morning.landings[boat] = landing
  broken_rule(user_id, role, db => db.mornings.put(day, morning))
}

test "one boat's catch never pushes back another's first turn" {
  pushed = "one boat's catch never pushes back another's first turn"
  expect forcing("auk", Landing.reserved(20, 1).with_count(35, 4)) is none
  expect forcing("auk", Landing.reserved(35, 1).with_count(35, 4)) == pushed
  expect forcing("tern", Landing.reserved(5, 0)) == pushed

  // Nor does a waiting first turn grow back, by a new count or by the same one.
  regrown = Landing.reserved(20, 1).with_count(20, 4)
  expect forcing_after(3, regrown, "cy", :crew) == pushed
  var before = three_boats(), after = three_boats()
  before.landings["auk"] = regrown.with_count(3, 4).with_count(20, 4)
  after.landings["auk"] = regrown
  expect broken_rule("cy", :crew, db => db.mornings.put(day, after), morning: before) == pushed
}

test "a boat gives up its place if, and only if, it asks for more" {
  misplaced = "a boat gives up its place if, and only if, it asks for more"
  expect forcing("auk", Landing.reserved(21, 4)) is none
  expect forcing("auk", Landing.reserved(19, 1)) is none
  expect forcing("auk", Landing.reserved(21, 3)) == misplaced
  expect forcing("auk", Landing.reserved(19, 4)) == misplaced
  expect forcing("coot", Landing.reserved(30, 0)) == misplaced
}

test "a skipper only acts for their own boats, and only an admitted boat can reserve" {
  expect forcing("tern", Landing.reserved(5, 4), "ann", :skipper) is none
  expect forcing("tern", Landing.reserved(5, 4), "bo", :skipper)
    == "a skipper only acts for their own boats, until they unload"
  expect forcing("new", Landing.reserved(5, 4)) == "only an admitted boat can reserve"
}

test "only an admitted boat takes a new place" {
  expect forcing("brent", Landing.reserved(11, 4), "bo", :skipper)
    == "only an admitted boat takes a new place"
  allowed = each(
    Landing.reserved(9, 2),
    Landing.reserved(10, 2).with_count(15, 4),
    Landing.reserved(10, 2).with_count(0, 4),
  )
  expect forcing("brent", allowed, "bo", :skipper) is none
}

test "a boat has one place each morning, under all of its entries" {
  expect forcing("sold", Landing.reserved(5, 4))
    == "a boat has one place each morning, under all of its entries"

  // A line that an earlier release let it into twice can still be worked.
  var doubled = three_boats()
  doubled.reserve("sold", 5)
  var after = copy doubled
  after.enter_count("sold", 5)
  expect broken_rule("cy", :crew, db => db.mornings.put(day, after), morning: doubled) is none
}

// Returns the rule that's broken by forcing this landing on Ann's Auk, which declared 20 boxes and
// has `count`.
fn forcing_after(count: Count?, landing: Landing, user_id: Str, role: Role) -> Text? {
  var before = three_boats()
  if count is some(boxes) { before.enter_count("auk", boxes) }
  var after = copy before
  after.landings["auk"] = landing
  broken_rule(user_id, role, db => db.mornings.put(day, after), morning: before)
}

test "only its skipper changes a boat's declaration" {
  (refused, role) =
    ("only its skipper changes a boat's declaration", each(Role.crew, Role.harbor_master))
  changed = each(Landing.reserved(19, 1), Landing.reserved(21, 4))
  expect forcing_after(none, changed, "ann", each(Role.skipper, role)) is none
  expect forcing_after(none, changed, "cy", role) == refused
  expect forcing_after(none, changed.with_count(19, 5), "cy", role) == refused

  // A cleared count leaves the declaration as it was.
  expect forcing_after(15, Landing.reserved(20, 1), "cy", role) is none
  expect forcing_after(15, each(Landing.reserved(15, 1), Landing.reserved(21, 4)), "cy", role)
    == refused
}

test "a cleared count gives back no more than the boat had, even for its own skipper" {
  (misplaced, count) = (
    "a boat gives up its place if, and only if, it asks for more",
    Count.of(each(0, 3, 25)) else never,
  )
  expect forcing_after(count, Landing.reserved(20, 1), "ann", :crew) is none
  expect forcing_after(count, Landing.reserved(20, each(0, 5)), "ann", :crew) == misplaced
  expect forcing_after(count, Landing.reserved(21, 1), "ann", :crew) == misplaced
  expect forcing_after(count, Landing.reserved(21, 5), "ann", :crew)
    == "a declaration only changes while there's no count"
}

test "a place is kept through a count of 0, and nobody is given it meanwhile" {
  misplaced = "a boat gives up its place if, and only if, it asks for more"
  empty = Landing.reserved(20, 1).with_count(0, 4)
  expect forcing("auk", empty) is none
  expect forcing("auk", Landing { ..empty, kept_ticket: each(none, some(0)) }) == misplaced

  var before = three_boats()
  before.enter_count("coot", 0)
  var taken = copy before
  taken.landings["tern"] = Landing.reserved(5, 3)
  expect broken_rule("cy", :crew, db => db.mornings.put(day, taken), morning: before) == misplaced

  // An earlier release kept no place, so that boat goes to the back.
  before.landings["coot"] = Landing { declared: 30, count: 0, first: none }
  var cleared = copy before, jumped = copy before
  cleared.clear_count("coot")
  jumped.landings["coot"] = Landing.reserved(30, 2)
  expect broken_rule("cy", :crew, db => db.mornings.put(day, cleared), morning: before) is none
  expect broken_rule("cy", :crew, db => db.mornings.put(day, jumped), morning: before) == misplaced
}

test "only the crew clears a count" {
  expect forcing_after(25, Landing.reserved(20, 1), "cy", :crew) is none
  expect forcing_after(25, Landing.reserved(20, 1), "ann", :skipper)
    == "only the crew clears a count"
}

test "an expected time only changes by itself, while there's no count" {
  mixed = "an expected time only changes by itself, while there's no count"
  timed = Landing.reserved(20, 1, expected_at: at("05:00"))
  expect forcing("auk", timed, "ann", :skipper) is none
  expect forcing("auk", timed, "bo", :skipper) is not none
  expect forcing("auk", each(timed.with_declaration(19, 4), timed.with_count(20, 4))) == mixed
  expect forcing_after(20, timed.with_count(20, 4), "cy", :crew) == mixed

  // Nor is it lost to another change.
  expect forcing_alone(timed, Landing.reserved(20, 1).with_count(20, 2)) == mixed
  expect forcing_alone(timed.with_count(20, 2), Landing.reserved(20, 1)) == mixed

  var replanned = slower(), both = three_boats()
  replanned.set_expected_time("auk", at("05:00"))
  for boat in ["auk", "coot"] { both.set_expected_time(boat, at("05:00")) }
  for after in [replanned, both] {
    expect broken_rule("cy", :harbor_master, db => db.mornings.put(day, after)) == mixed
  }
}

test "a new expected time is still to come that morning" {
  (boat, declared, ticket): (Str, landing.Boxes, Int) = each(("auk", 20, 1), ("tern", 5, 4))
  for (time_in, is_taken) in [
    ("04:10", false), ("04:11", true), ("17:59", true), ("18:00", false),
  ] {
    expect forcing(boat, Landing.reserved(declared, ticket, expected_at: at(time_in)))
      == if is_taken { none } else { some("a new expected time is still to come that morning") }
  }

  overdue = Landing.reserved(20, 1, expected_at: at("04:00"))
  expect forcing_alone(overdue, overdue.with_count(20, 2)) is none
}

test "a morning is only added or removed with an empty line" {
  (next_day, empty) = (time.Date { ..day, day: 3 }, Morning { plan: three_boats().plan })
  expect is_allowed("bo", :harbor_master, db => db.mornings.put(next_day, empty))
  expect not is_allowed("bo", :harbor_master, db => db.mornings.put(next_day, three_boats()))
  expect broken_rule("bo", :harbor_master, db => db.mornings.remove(day), morning: empty) is none
  expect not is_allowed("bo", :harbor_master, db => db.mornings.remove(day))
}

test "the crane takes one turn at a time, and a second turn only if it fits" {
  (auk, lifting) = (Landing.reserved(20, 1).with_count(25, 4), Stage.unloading(at("04:10")))
  crowded = "the crane takes one turn at a time, and a second turn only if it fits"
  expect forcing("auk", auk.with_stage(:first, lifting)) is none
  expect forcing("auk", auk.with_stage(:first, lifting), "ann", :skipper) is not none

  var before = three_boats()
  before.landings["auk"] = auk.with_stage(:first, :finished(at("04:00"), at("04:05")))
  for boat in ["brent", "coot"] { before.enter_count(boat, 10) }
  var early_second = copy before, two_at_once = copy before
  early_second.landings["auk"] = before.landing("auk").with_stage(:second, lifting)
  for boat in ["brent", "coot"] {
    two_at_once.landings[boat] = before.landing(boat).with_stage(:first, lifting)
  }

  for after in [early_second, two_at_once] {
    expect broken_rule("cy", :crew, db => db.mornings.put(day, after), morning: before) == crowded
  }
}

// Returns the rule that's broken, at 04:10, by putting Auk's second turn on the crane `since` then.
// It takes 9 minutes, and Coot has reserved behind it.
fn forcing_into_gap(from: Stage, since: Str, coot: Landing) -> Text? {
  var before = second_round(from)
  before.landings["coot"] = coot
  var after = copy before
  lift = if from is :waiting { 1 } else { 0 }
  after.landings["auk"] =
    before.landing("auk").with_stage(:second, :unloading(at(since)), lift: lift)
  broken_rule("cy", :crew, db => db.mornings.put(day, after), morning: before)
}

fn expected(time_in: Str) -> Landing { Landing.reserved(30, 5, expected_at: at(time_in)) }

test "a second turn only goes ahead of a boat that's expected after it ends" {
  crowded = "the crane takes one turn at a time, and a second turn only if it fits"
  expect forcing_into_gap(:waiting, "04:10", expected("04:19")) is none
  expect forcing_into_gap(:waiting, each("04:10", "04:05"), expected("04:18")) == crowded
  expect forcing_into_gap(:waiting, "04:10", expected("05:00").with_count(30, 6)) == crowded
  expect forcing_into_gap(:waiting, "04:10", Landing.reserved(30, 5)) == crowded

  done = Stage.finished(at("04:00"), at("04:08"))
  expect forcing_into_gap(done, "04:00", expected("04:10")) is none
  expect forcing_into_gap(done, "04:00", expected("04:09")) == crowded
}

// Auk and Brent are the only boats. Their first turns are finished, and Auk's second turn, of 6
// boxes, is at `stage`. Brent's second turn is waiting behind it.
fn second_round(stage: Stage) -> Morning {
  var morning = three_boats()
  morning.leave("coot")
  for (boat, count, since, until) in [
    ("auk", 26, "04:00", "04:02"), ("brent", 12, "04:02", "04:04"),
  ] {
    morning.enter_count(boat, count)
    morning.landings[boat] =
      morning.landing(boat).with_stage(:first, :finished(at(since), at(until)))
  }

  morning.landings["auk"] = morning.landing("auk").with_stage(:second, stage)
  morning
}

// Returns the rule that's broken by giving Auk this second turn, and the count to match.
fn forcing_second(from: Stage, turn: Turn?) -> Text? {
  before = second_round(from)
  var after = copy before
  after.landings["auk"] = Landing {
    ..before.landing("auk"),
    count: 20 + (turn?.boxes else 0),
    second: turn,
  }

  broken_rule("cy", :crew, db => db.mornings.put(day, after), morning: before)
}

test "a second turn goes to the end if, and only if, it's new or grows" {
  misplaced = "a second turn goes to the end if, and only if, it's new or grows"
  expect second_round(:waiting).landings.values().map(it => it.second?.ticket else 0) == [3, 4]
  expect forcing_second(:waiting, Turn { boxes: 7, ticket: 5 }) is none
  expect forcing_second(:waiting, Turn { boxes: 5, ticket: 3 }) is none
  expect forcing_second(:waiting, none) is none
  expect forcing_second(:waiting, Turn { boxes: 7, ticket: each(3, 4) }) == misplaced
  expect forcing_second(:waiting, Turn { boxes: each(5, 6), ticket: each(2, 5) }) == misplaced

  var jumped = second_round(:waiting)
  jumped.enter_count("brent", 10)
  before = copy jumped
  jumped.landings["brent"] = before.landing("brent").with_count(12, 0)
  expect broken_rule("cy", :crew, db => db.mornings.put(day, jumped), morning: before) == misplaced
}

test "a started turn only grows once it's finished, and only goes once it's empty" {
  changed = "a started turn only grows once it's finished, and only goes once it's empty"
  (lifting, done) = (Stage.unloading(at("04:05")), Stage.finished(at("04:05"), at("04:08")))
  stage = each(lifting, done)
  expect forcing_second(stage, Turn { boxes: 5, ticket: 3, stage }) is none
  expect forcing_second(lifting, Turn { boxes: 7, ticket: 5, stage }) == changed
  expect forcing_second(done, Turn { boxes: each(0, 7), ticket: 3, stage: done }) is none
  expect forcing_second(stage, none) == changed

  begun = Landing.reserved(20, 1).with_count(15, 4).with_stage(:first, stage)
  expect forcing_alone(begun, none) == changed
  expect forcing_alone(begun, Landing.reserved(20, 4).with_count(16, 5).with_stage(:first, lifting))
    == changed

  empty = begun.with_stage(:first, done).with_count(0, 4)
  expect forcing_alone(empty, empty.without_empty_turn(:first)) is none
  expect forcing_alone(empty, empty.without_empty_turn(:first).with_count(5, 4)) == changed
  expect forcing_alone(empty, none) == changed
}

// Returns the rule that's broken by this change to Auk, which is alone, so that there's nobody to
// push back.
fn forcing_alone(was: Landing, landing: Landing?) -> Text? {
  var before = Morning { plan: three_boats().plan }
  var after = copy before
  before.landings["auk"] = was
  if landing is some(it) { after.landings["auk"] = it }
  broken_rule("cy", :crew, db => db.mornings.put(day, after), morning: before)
}

test "a first turn never grows past what it started with" {
  (grown, done) =
    ("a first turn never grows past what it started with", Stage.finished(at("04:05"), at("04:08")))
  waiting = Landing.reserved(20, 1).with_count(15, 4)
  finished = waiting.with_stage(:first, done)
  expect forcing_alone(finished.with_count(2, 4), finished) is none
  expect forcing_alone(finished, Landing.reserved(20, 1).with_count(16, 4).with_stage(:first, done))
    == grown

  padded = Turn { boxes: 15, ticket: 1, stage: :unloading(at("04:05")), taken_off: 5 }
  expect forcing_alone(waiting, Landing { ..waiting, first: padded }) == grown
}

test "a turn's recorded times are never rewritten" {
  (since, until, wrong) = (at("04:05"), at("04:08"), at("04:06"))
  (lifting, done) = (Stage.unloading(since), Stage.finished(since, until))
  for (from, stage) in [
    (lifting, done),
    (done, lifting),
    (lifting, Stage.waiting),
    (done, Stage.waiting),
  ] {
    expect forcing_second(from, Turn { boxes: 6, ticket: 3, stage }) is none

    // The same step is refused as part of a corrected count.
    expect forcing_second(from, Turn { boxes: 5, ticket: 3, stage })
      == "a turn's recorded times are never rewritten"
  }

  stage = each(Stage.unloading(wrong), Stage.finished(wrong, until))
  for (from, to) in [(lifting, stage), (done, stage), (done, Stage.finished(since, wrong))] {
    expect forcing_second(from, Turn { boxes: 6, ticket: 3, stage: to })
      == "a turn's recorded times are never rewritten"
  }
}

test "turns keep the order in which they went on the crane" {
  (reordered, lifting) =
    ("turns keep the order in which they went on the crane", Stage.unloading(at("04:05")))
  turn = Turn { boxes: 6, ticket: 3, stage: lifting, lift: 1 }
  expect forcing_second(:waiting, turn) is none
  expect forcing_second(:waiting, Turn { ..turn, lift: 0 }) == reordered
  expect forcing_second(lifting, turn) == reordered
}

test "the logbook is never edited" {
  expect not is_allowed("bo", :harbor_master, db => db.logbook.remove((day, "1")))
}
