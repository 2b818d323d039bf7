// What the logbook saves, and how it's put into words. An entry holds the facts before and after,
// so it can't say anything but what happened.
import ../share/landing { Landing, Round, Turn, is_finished }
import ./fair_play
import ./harbor_clock { HarborClock }
import ./morning { Morning, Plan }

pub type Change =
  | plan(was: Plan?, now: Plan?)
  | landing(boat_id: Text, was: Landing?, now: Landing?)

pub data LogEntry { at: Moment, user_id: Text, change: Change }

pub fn changes(before: Morning?, after: Morning?) -> List<Change> {
  var found = List<Change>()
  if before?.plan != after?.plan { found.push(:plan(before?.plan, after?.plan)) }
  if before is some(was) and after is some(now) {
    for id in fair_play.changed_boats(was, now) {
      found.push(:landing(id, was.landings.get(id), now.landings.get(id)))
    }
  }

  found
}

pub fn describe_plan(was: Plan?, now: Plan?, clock: HarborClock) -> Text {
  plan = now else return "The morning was called off."
  notice = if plan.notice.is_blank() {
    "The notice was taken down."
  } else {
    "Notice: {plan.notice}"
  }

  if was is some(earlier) and plan == Plan { ..earlier, notice: plan.notice } { return notice }

  what = if was is none { "The morning was planned" } else { "The plan was changed" }
  var text = "{what}: crane at {clock.text(plan.opens_at)}, auction at {clock.text(plan.auction_at)}, {plan.minutes_per_box} minutes per box."
  if was is some(earlier) and earlier.zone != plan.zone {
    text.add(" The time zone went from {earlier.zone} to {plan.zone}.")
  }

  if plan.notice != (was?.notice else "") { text.add(" {notice}") }
  text
}

pub fn describe_landing(boat: Str, before: Landing?, after: Landing?, clock: HarborClock) -> Text {
  now = after else return "{boat} left the line."
  was = before else return describe_reservation(boat, now, clock)
  if now.expected_at != was.expected_at { return describe_expected_time(boat, was, now, clock) }
  if (now.count else was.count) is not none and fair_play.has_new_numbers(was, now) {
    return describe_count(boat, was, now)
  }

  if now.declared > was.declared {
    return "{boat} raised its declaration from {was.declared} to {now.declared}, and went to the back."
  }

  if now.declared < was.declared {
    return "{boat} lowered its declaration from {was.declared} to {now.declared}, and kept its place."
  }

  round: Round = if now.first != was.first { :first } else { :second }
  "{boat}'s {round.name} turn {describe_stage(was.turn(round), now.turn(round))}."
}

fn describe_reservation(boat: Str, now: Landing, clock: HarborClock) -> Text {
  expected = if now.expected_at is some(at) { ", and is expected at {clock.text(at)}" } else { "" }
  "{boat} reserved a turn for {boxes(now.declared)}{expected}."
}

fn describe_expected_time(boat: Str, was: Landing, now: Landing, clock: HarborClock) -> Text {
  match (was.expected_at, now.expected_at) {
    (some(earlier), some(at)) =>
      "{boat}'s expected time was changed from {clock.text(earlier)} to {clock.text(at)}."
    (none, some(at)) => "{boat} is expected at {clock.text(at)}."
    (earlier, none) => "{boat}'s expected time of {clock.text(earlier else never)} was removed."
  }
}

fn describe_count(boat: Str, was: Landing, now: Landing) -> Text {
  count = now.count else return describe_clearing(boat, was, now)
  var text = match was.count {
    none => "{boat} came in with {boxes(count)}, having declared {now.declared}."
    some(earlier) if earlier == count => "{boat}'s count of {count} was saved again."
    some(earlier) => "{boat}'s count was corrected from {earlier} to {count}."
  }

  for round in Round.all {
    (held, holds) = (was.boxes_in(round), now.boxes_in(round))
    if is_finished(now.turn(round)) and holds > held {
      text.add(" Its finished {round.name} turn grew from {held} to {holds}.")
    } else if is_finished(now.turn(round)) and holds == 0 and held > 0 {
      text.add(" Its finished {round.name} turn is left with no boxes.")
    } else if round is :second and holds > 0 {
      text.add(" A second turn takes {holds}.")
    }
  }

  if now.boxes_in(:first) > was.boxes_in(:first) and was.second is not none and now.second is none {
    text.add(" Its second turn is gone.")
  }

  text
}

fn describe_clearing(boat: Str, was: Landing, now: Landing) -> Text {
  if now.boxes_in(:first) > was.boxes_in(:first) {
    place = if was.held_ticket() is none { "at the back" } else { "in its old place" }
    second = if was.second is none { "" } else { " Its second turn is gone." }
    return "{boat}'s count of {was.count else never} was cleared. It has a first turn of {boxes(now.declared)} again, {place}.{second}"
  }

  fact = "{boat} isn't at the quay, so its count was cleared."
  if now.declared == was.declared { return fact }

  // Only an earlier release did this, and its entries are still read.
  "{fact} Its declaration dropped from {was.declared} to {now.declared}."
}

fn describe_stage(was: Turn?, now: Turn?) -> Str {
  match (was?.stage, now?.stage) {
    (some(:waiting), _) => "started"
    (_, none) => "had no boxes, so undoing it removed it"
    (_, some(:finished(_, _))) => "was finished"
    (_, some(:unloading(_))) => "went back on the crane"
    else => "went back in the line"
  }
}

fn boxes(count: Int) -> Text { count.with_noun("box", "boxes") }
