import ./morning { at, line, three_boats }

fn first(boat: Str) -> TurnId { TurnId { boat, round: :first } }
fn second(boat: Str) -> TurnId { TurnId { boat, round: :second } }

fn unload(edit morning: Morning, id: TurnId, since: Str, until: Str) {
  start(edit morning, id, at(since))
  finish(edit morning, id, at(until))
}

test "the line follows the crane as it runs on time, overruns and finishes" {
  var morning = three_boats()
  morning.enter_count("auk", 20)
  expect start(edit morning, first("auk"), at("03:59")) fails e
    and e.message == "The crane isn't open yet."
  start(edit morning, first("auk"), at("04:05"))
  expect line(morning, "04:20") == ["04:05 auk 20", "04:35 brent 10", "04:50 coot 30"]
  expect line(morning, "04:42") == ["04:05 auk 20", "04:42 brent 10", "04:57 coot 30"]
  finish(edit morning, first("auk"), at("04:25"))
  expect line(morning, "04:25") == ["04:05 auk 20", "04:25 brent 10", "04:40 coot 30"]
}

test "a boat that's still at sea is passed over, and keeps its place" {
  var morning = three_boats()
  expect next_up(morning) is none
  morning.enter_count("coot", 30)
  morning.enter_count("brent", 10)
  expect start(edit morning, first(each("auk", "coot")), at("04:00")) fails _
  start(edit morning, first("brent"), at("04:00"))
  morning.enter_count("auk", 20)
  expect line(morning, "04:01") == ["04:00 brent 10", "04:15 auk 20", "04:45 coot 30"]
  expect start(edit morning, first("auk"), at("04:01")) fails e
    and e.message.contains("Finish that first")
}

test "a second turn waits for boats at sea, until they're taken off the line" {
  var morning = three_boats()
  morning.enter_count("auk", 25)
  unload(edit morning, first("auk"), "04:00", "04:30")
  morning.leave("brent")
  expect next_up(morning) is none
  morning.leave("coot")
  expect next_up(morning) == second("auk")
  expect morning.leave("auk") fails e and e.message.contains("has begun unloading")
}

test "more boxes that are found on the crane don't hold up the next boat" {
  var morning = three_boats()
  morning.enter_count("auk", 20)
  start(edit morning, first("auk"), at("04:00"))
  morning.enter_count("auk", 60)
  expect line(morning, "04:10")
    == ["04:00 auk 20", "04:30 brent 10", "04:45 coot 30", "05:30 auk +40"]
}

test "undo steps back through the latest turn, and no other" {
  var morning = three_boats()
  morning.enter_count("auk", 20)
  morning.enter_count("brent", 10)
  unload(edit morning, first("auk"), "04:00", "04:30")
  start(edit morning, first("brent"), at("04:30"))
  expect undo(edit morning, first("auk")) fails e and e.message.contains("Only the latest")
  undo(edit morning, first("brent"))
  expect next_up(morning) == first("brent")
  undo(edit morning, first("auk"))
  expect turn_of(morning, first("auk"))?.stage == :unloading(at("04:00"))
}

test "a second turn that's undone goes behind a boat that has reserved since" {
  var morning = three_boats()
  for boat in ["brent", "coot"] { morning.leave(boat) }
  morning.enter_count("auk", 30)
  unload(edit morning, first("auk"), "04:00", "04:30")
  unload(edit morning, second("auk"), "04:30", "04:31")
  morning.reserve("dunlin", 2)
  undo(edit morning, second("auk"))
  expect line(morning, "04:32") == ["04:00 auk 20", "04:32 dunlin 2", "04:35 auk +10"]
}

test "turns that started before lifts were numbered go by their times, and before any newer turn" {
  var morning = three_boats()
  for (boat, since, until) in [("auk", "04:20", "04:30"), ("brent", "04:00", "04:20")] {
    morning.enter_count(boat, 10)
    set_stage(edit morning, first(boat), :finished(at(since), at(until)), 0)
  }

  expect latest(morning) == first("auk")
  morning.enter_count("coot", 30)
  unload(edit morning, first("coot"), "04:10", "04:15")
  expect latest(morning) == first("coot")
  expect line(morning) == ["04:00 brent 10", "04:20 auk 10", "04:10 coot 30"]
}
