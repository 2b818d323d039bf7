import ./kit/plain_morning { line, three_boats }
import ./kit/times { at }

fn first(boat: Str) -> TurnId { TurnId { boat, round: :first } }
fn second(boat: Str) -> TurnId { TurnId { boat, round: :second } }

fn unload(edit morning: Morning, id: TurnId, since: Str, until: Str) {
  start(edit morning, id, at(since))
  finish(edit morning, id, at(until))
}

test "the line follows the crane as it runs on time, overruns and finishes" {
  var morning = three_boats()
  morning.enter_count("auk", 20)
  expect start(edit morning, first("auk"), at("03:59")) fails e
    and e.message == "The crane isn't open yet."
  start(edit morning, first("auk"), at("04:05"))
  expect line(morning, "04:20") == ["04:05 auk 20", "04:35 brent 10", "04:50 coot 30"]
  expect line(morning, "04:42") == ["04:05 auk 20", "04:42 brent 10", "04:57 coot 30"]
  finish(edit morning, first("auk"), at("04:25"))
  expect line(morning, "04:25") == ["04:05 auk 20", "04:25 brent 10", "04:40 coot 30"]
}

test "a boat that's still at sea is passed over, and keeps its place" {
  var morning = three_boats()
  expect next_up(morning, at("04:00")) is none
  morning.enter_count("coot", 30)
  morning.enter_count("brent", 10)
  expect start(edit morning, first(each("auk", "coot")), at("04:00")) fails _
  start(edit morning, first("brent"), at("04:00"))
  morning.enter_count("auk", 20)
  expect line(morning, "04:01") == ["04:00 brent 10", "04:15 auk 20", "04:45 coot 30"]
  expect start(edit morning, first("auk"), at("04:01")) fails e
    and e.message.contains("Finish that first")
}

test "a second turn waits for boats at sea, until they're taken off the line" {
  var morning = three_boats()
  morning.enter_count("auk", 25)
  unload(edit morning, first("auk"), "04:00", "04:30")
  morning.leave("brent")
  expect next_up(morning, at("04:30")) is none
  morning.leave("coot")
  expect next_up(morning, at("04:30")) == second("auk")
  expect morning.leave("auk") fails e and e.message.contains("has begun unloading")
}

test "more boxes that are found on the crane don't hold up the next boat" {
  var morning = three_boats()
  morning.enter_count("auk", 20)
  start(edit morning, first("auk"), at("04:00"))
  morning.enter_count("auk", 60)
  expect line(morning, "04:10")
    == ["04:00 auk 20", "04:30 brent 10", "04:45 coot 30", "05:30 auk +40"]
}

test "undo steps back through the latest turn, and no other" {
  var morning = three_boats()
  morning.enter_count("auk", 20)
  morning.enter_count("brent", 10)
  unload(edit morning, first("auk"), "04:00", "04:30")
  start(edit morning, first("brent"), at("04:30"))
  expect undo(edit morning, first("auk"), at("04:30")) fails e
    and e.message.contains("Only the latest")
  undo(edit morning, first("brent"), at("04:30"))
  expect next_up(morning, at("04:30")) == first("brent")
  undo(edit morning, first("auk"), at("04:30"))
  expect turn_of(morning, first("auk"))?.stage == :unloading(at("04:00"))
}

test "a second turn that's undone goes behind a boat that has reserved since" {
  var morning = three_boats()
  for boat in ["brent", "coot"] { morning.leave(boat) }
  morning.enter_count("auk", 30)
  unload(edit morning, first("auk"), "04:00", "04:30")
  unload(edit morning, second("auk"), "04:30", "04:31")
  morning.reserve("dunlin", 2)
  undo(edit morning, second("auk"), at("04:32"))
  expect line(morning, "04:32") == ["04:00 auk 20", "04:32 dunlin 2", "04:35 auk +10"]
}

test "turns that started before lifts were numbered go by their times, and before any newer turn" {
  var morning = three_boats()
  for (boat, since, until) in [("auk", "04:20", "04:30"), ("brent", "04:00", "04:20")] {
    morning.enter_count(boat, 10)
    set_stage(edit morning, first(boat), :finished(at(since), at(until)), 0)
  }

  expect latest(morning) == first("auk")
  morning.enter_count("coot", 30)
  unload(edit morning, first("coot"), "04:10", "04:15")
  expect latest(morning) == first("coot")
  expect line(morning) == ["04:00 brent 10", "04:20 auk 10", "04:10 coot 30"]
}

// ## Gaps

// The first turns of Auk and Brent are finished at 04:45. Auk's second turn takes 30 minutes, and
// Brent's, behind it, takes 9, which is more than a few boxes. Coot is at sea.
fn waiting_for_coot(expected: Str) -> Morning {
  var morning = three_boats()
  morning.enter_count("auk", 40)
  morning.enter_count("brent", 16)
  morning.set_expected_time("coot", at(expected))
  unload(edit morning, first("auk"), "04:00", "04:30")
  unload(edit morning, first("brent"), "04:30", "04:45")
  morning
}

test "the earliest second turn that fits is offered, even one that ends on the dot" {
  morning = waiting_for_coot("05:15")
  expect next_up(morning, at("04:45")) == second("auk")
  expect next_up(morning, at("04:45") + 1us) == second("brent")
  expect next_up(morning, at("05:06")) == second("brent")
  expect next_up(morning, each(at("05:06") + 1us, at("05:15"), at("05:16"))) is none
}

test "a gap is counted from when the crane is next free" {
  var morning = waiting_for_coot("05:15")
  undo(edit morning, first("brent"), at("04:31"))
  expect next_up(morning, at("04:31")) == second("auk")
  morning.set_expected_time("coot", at("05:14"))
  expect next_up(morning, at("04:31")) == second("brent")
}

test "a second turn that's passed over keeps its place" {
  var morning = waiting_for_coot("05:00")
  expect start(edit morning, second("auk"), at("04:45")) fails _
  start(edit morning, second("brent"), at("04:45"))
  undo(edit morning, second("brent"), at("04:46"))
  expect line(morning, "04:46")[2..] == ["04:46 coot 30", "05:31 auk +20", "06:01 brent +6"]
}

test "an undone second turn stays off the crane if it has grown, or a boat is overdue" {
  for (count, now, stage) in [
    (16, "05:00", Stage.unloading(at("04:45"))),
    (16, "05:01", Stage.waiting),
    (20, "04:52", Stage.unloading(at("04:45"))),
    (21, "04:52", Stage.waiting),
  ] {
    var morning = waiting_for_coot("05:00")
    unload(edit morning, second("brent"), "04:45", "04:51")
    morning.enter_count("brent", Count.of(count) else never)
    undo(edit morning, second("brent"), at(now))
    expect turn_of(morning, second("brent"))?.stage == stage
  }
}

// ## A boat's last few boxes

// As `waiting_for_coot`, but Coot has left the line, and Brent has 4 boxes left, which take 6
// minutes.
fn brent_alongside() -> Morning {
  var morning = waiting_for_coot("05:15")
  morning.leave("coot")
  morning.enter_count("brent", 14)
  morning
}

test "a boat's few boxes never go ahead of a first turn that needs the crane" {
  var morning = brent_alongside()
  expect next_up(morning, at("04:45")) == second("brent")
  morning.reserve("dunlin", 5, expected_at: at("04:51"))
  expect next_up(morning, at("04:45")) == second("brent")
  for expected in [some(at("04:51") - 1us), some(at("04:44")), none] {
    morning.set_expected_time("dunlin", expected)
    expect next_up(morning, at("04:45")) is none
  }

  morning.enter_count("dunlin", 5)
  expect start(edit morning, second("brent"), at("04:45")) fails _
  unload(edit morning, first("dunlin"), "04:45", "04:50")
  expect next_up(morning, at("04:50")) == second("auk")
}

test "undoing a later first turn puts a boat alongside again" {
  var morning = brent_alongside()
  morning.reserve("dunlin", 5)
  morning.enter_count("dunlin", 5)
  unload(edit morning, first("dunlin"), "04:45", "04:50")
  undo(edit morning, first("dunlin"), at("04:50"))
  expect alongside(morning) == "dunlin"
  undo(edit morning, first("dunlin"), at("04:50"))
  morning.leave("dunlin")
  expect next_up(morning, at("04:50")) == second("brent")
}
