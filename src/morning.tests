import ./kit/plain_morning { line, three_boats }
import ./kit/times { at }
import ./timetable { minutes_late }

expect line(three_boats()) == ["04:00 auk 20", "04:30 brent 10", "04:45 coot 30"]
expect line(three_boats(), "04:10") == ["04:10 auk 20", "04:40 brent 10", "04:55 coot 30"]

test "a small catch brings the boats behind it forward" {
  var morning = three_boats()
  morning.enter_count("brent", 4)
  expect line(morning) == ["04:00 auk 20", "04:30 brent 4", "04:36 coot 30"]
  morning.enter_count("auk", 0)
  expect line(morning) == ["04:00 brent 4", "04:06 coot 30"]
}

test "extra boxes go to the end, in the order that they were counted" {
  var morning = three_boats()
  morning.enter_count("brent", 12)
  morning.enter_count("auk", 26)
  expect line(morning)
    == ["04:00 auk 20", "04:30 brent 10", "04:45 coot 30", "05:30 brent +2", "05:33 auk +6"]
}

test "a boat that reserves late still goes before every second turn" {
  var morning = three_boats()
  morning.enter_count("auk", 26)
  morning.reserve("dunlin", 2)
  expect line(morning)[3..] == ["05:30 dunlin 2", "05:33 auk +6"]
}

test "a raised declaration goes to the back, and a lowered one stays" {
  var morning = three_boats()
  morning.declare("auk", 22)
  morning.declare("brent", 8)
  expect line(morning) == ["04:00 brent 8", "04:12 coot 30", "04:57 auk 22"]
}

test "a boat that leaves and reserves again goes to the back" {
  var morning = three_boats()
  expect morning.reserve("auk", 5) fails e and e.message == "That boat is already in the line."
  morning.leave("auk")
  expect morning.leave("auk") fails e and e.kind is :not_found
  morning.reserve("auk", 20)
  expect line(morning) == ["04:00 brent 10", "04:15 coot 30", "05:00 auk 20"]
}

test "a turn that ends on the dot is in time for the auction" {
  plan = three_boats().plan
  expect minutes_late(plan, at(each("05:00", "06:00"))) == 0
  expect minutes_late(plan, at("06:00") + each(1ms, 1m)) == 1
  expect minutes_late(plan, at("06:01") + 1s) == 2
}
