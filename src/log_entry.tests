// The logbook settles arguments, so its words can't leave out anything that a change did.
import time
import ../share/landing { Boxes, Count, Stage }
import ./kit/times { at }
import ./morning { Pace }

type Step = declare(Boxes) | count(Count) | clear_count

fn after(landing: Landing, step: Step) -> Landing {
  match step {
    :declare(boxes) => landing.with_declaration(boxes, 9)
    :count(count) => landing.with_count(count, 9)
    :clear_count => landing.with_count_cleared(9)
  }
}

fn entry(was: Landing, now: Landing) -> Text {
  describe_landing("Auk", was, now, HarborClock("UTC", time.date(at("04:00"))))
}

fn numbers_in(text: Str) -> List<Int> {
  text.replace(",", "").replace(".", "").words().list().filter_map(word => word.to_int())
}

test "an entry gives each of a boat's numbers that changed" (declared: Boxes, steps: List<Step>) {
  var was = Landing.reserved(declared, 1)
  for step in steps {
    now = after(was, step) catch _ { continue }
    told = numbers_in(entry(was, now))
    if now.declared != was.declared { expect told.has(was.declared) and told.has(now.declared) }
    if now.count != was.count and now.count is some(count) { expect told.has(count) }
    if now.first?.boxes != was.first?.boxes and now.first is some(turn) and now.second is none {
      expect told.has(turn.boxes)
    }

    was = now
  }
}

test "an entry says what a count did to a finished turn" {
  done = Stage.finished(at("04:00"), at("04:20"))
  var was =
    Landing.reserved(20, 1).with_count(22, 2).with_stage(:first, done).with_stage(:second, done)
  recounts: List<(Count, Text)> = [
    (20, "22 to 20. Its finished second turn is left with no boxes."),
    (0, "20 to 0. Its finished first turn is left with no boxes."),
    (
      23,
      "0 to 23. Its finished first turn grew from 0 to 20. Its finished second turn grew from 0 to 3.",
    ),
  ]

  for (count, told) in recounts {
    now = was.with_count(count, 9)
    expect entry(was, now) == "Auk's count was corrected from {told}"
    was = now
  }
}

test "an entry says what became of a count that an earlier release saved or cleared" {
  saved = Landing { declared: 30, count: 0, first: none }.with_count(4, 2)
  expect entry(saved, saved.with_count_cleared(9))
    == "Auk's count of 4 was cleared. It has a first turn of 30 boxes again, at the back. Its second turn is gone."
  expect entry(Landing.reserved(30, 1).with_count(3, 2), Landing.reserved(3, 1))
    == "Auk isn't at the quay, so its count was cleared. Its declaration dropped from 30 to 3."
}

test "an entry gives each part of a plan that changed" {
  earlier = Plan {
    opens_at: at("04:00"),
    auction_at: at("06:00"),
    minutes_per_box: 1.5,
    notice: "Fog.",
  }

  plan = Plan {
    opens_at: at(each("04:00", "04:15")),
    auction_at: at(each("06:00", "06:30")),
    minutes_per_box: Pace.units(each(150, 225)),
    zone: each("UTC", "Africa/Accra"),
    notice: each("Fog.", "Ice.", ""),
  }

  was = each(some(earlier), none)
  clock = HarborClock(plan.zone, time.date(plan.opens_at))
  told = describe_plan(was, plan, clock)
  for (has_changed, words) in [
    (plan.opens_at != was?.opens_at, clock.text(plan.opens_at)),
    (plan.auction_at != was?.auction_at, clock.text(plan.auction_at)),
    (plan.minutes_per_box != was?.minutes_per_box, "{plan.minutes_per_box}"),
    (plan.zone != (was?.zone else plan.zone), plan.zone),
    (
      plan.notice != (was?.notice else ""),
      if plan.notice == "" { "taken down" } else { plan.notice },
    ),
  ] {
    if has_changed { expect told.contains(words) }
  }
}
