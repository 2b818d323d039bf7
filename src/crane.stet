// Which turn the crane takes next, and how a turn starts and finishes.
import calls
import ../share/landing { Count, Landing, Round, Stage, Turn, is_unloading }
import ./fair_play { fits_gap }
import ./morning { Morning }
import ./timetable { free_at }

part crane_proofs

pub data TurnId { boat: Text, round: Round }

pub fn turn_of(morning: Morning, id: TurnId) -> Turn? {
  morning.landings.get(id.boat)?.turn(id.round)
}

pub fn is_waiting(turn: Turn?) -> Bool { turn?.stage == :waiting }

pub fn is_busy(morning: Morning) -> Bool {
  morning.landings.any((_, landing) => is_unloading(landing.first) or is_unloading(landing.second))
}

// Whether a second turn of `boxes` that starts at `since` ends before any first turn needs the
// crane.
fn fits(morning: Morning, boxes: Count, since: Moment, now: Moment) -> Bool {
  end = since + timetable.unloading_ms(morning.plan, boxes) * 1ms
  morning.landings.all((_, landing) => {
    not is_waiting(landing.first) or (landing.awaited_at(now) is some(at) and end <= at)
  })
}

// A boat is alongside while its first turn is on the crane, or was the last turn on it.
pub fn alongside(morning: Morning) -> Text? {
  id = try latest(morning)
  if id.round is :first { id.boat } else { none }
}

// Casting off and tying up again would take longer than lifting this many.
pub fn has_few_boxes(second: Turn) -> Bool { second.boxes <= 5 }

// The second turn of the boat that's alongside, if it's only a few boxes. Like any second turn it
// has to fit, so that it pushes back no first turn.
pub fn few_boxes_alongside(morning: Morning, now: Moment) -> TurnId? {
  claim if result is some(id) {
    is_few_boxes_alongside(morning, id)
      and turn_of(morning, id) is some(turn)
      and fits_gap(morning, turn, free_at(morning, now), now)
  }

  id = TurnId { boat: try alongside(morning), round: :second }
  turn = try turn_of(morning, id)
  may_go = turn.stage is :waiting
    and has_few_boxes(turn)
    and fits(morning, turn.boxes, free_at(morning, now), now)
  if may_go { id } else { none }
}

pub fn next_up(morning: Morning, now: Moment) -> TurnId? {
  // A first turn is offered while any boat at the quay waits for one, so no second turn is, however
  // few its boxes.
  claim every _, landing in morning.landings {
    if landing.count is not none and landing.first?.stage == :waiting { result?.round == :first }
  }

  // Nor is the crew left with no turn while a second turn fits.
  claim every _, landing in morning.landings {
    if landing.second is some(turn)
        and turn.stage is :waiting
        and fits_gap(morning, turn, free_at(morning, now), now) {
      result is not none
    }
  }

  // The few boxes of the boat that's alongside come first, if they fit.
  claim every id: TurnId {
    if is_few_boxes_alongside(morning, id)
        and turn_of(morning, id) is some(turn)
        and fits_gap(morning, turn, free_at(morning, now), now) {
      result == id
    }
  }

  few_boxes_alongside(morning, now) else next_in_line(morning, now)
}

// Whether the turn that's offered is only next because its boat is alongside.
pub fn is_next_out_of_order(morning: Morning, now: Moment) -> Bool {
  next_up(morning, now) != next_in_line(morning, now)
}

// A boat that's still at sea is passed over, and so is a second turn that doesn't fit. Each keeps
// its place.
fn next_in_line(morning: Morning, now: Moment) -> TurnId? {
  claim if result is some(id) {
    is_waiting(turn_of(morning, id)) and is_earliest(morning, id, free_at(morning, now), now)
  }

  has_boat_in = morning.landings.any((_, landing) => is_ready(landing, :first))
  round: Round = if has_boat_in { :first } else { :second }
  since = free_at(morning, now)
  ready = morning.landings.keys().filter(boat => {
    landing = morning.landings.get(boat) else never
    is_ready(landing, round)
      and (round is :first or fits(morning, landing.second?.boxes else 0, since, now))
  })

  boat = try ready.min_by(it => morning.landings.get(it)?.turn(round)?.ticket else 0)
  TurnId { boat, round }
}

fn is_ready(landing: Landing, round: Round) -> Bool {
  landing.count is not none and is_waiting(landing.turn(round))
}

pub fn start(edit morning: Morning, id: TurnId, now: Moment) {
  claim if succeeds { not is_busy(old morning) and now >= morning.plan.opens_at }
  claim if succeeds and id.round is :second {
    turn_of(old morning, id) is some(turn) and fits_gap(old morning, turn, now, now)
  }

  claim if succeeds {
    moves_only(old morning, morning, id, :unloading(now), next_lift(old morning))
  }

  claim if succeeds {
    next_up(old morning, now) == id and is_waiting(turn_of(old morning, id))
  }

  // A free crane doesn't refuse the turn that's next.
  claim if next_up(old morning, now) == id
      and not is_busy(old morning)
      and now >= morning.plan.opens_at {
    succeeds
  }

  // Nobody who is at the quay, and ahead in the same round, is passed over, except for a second
  // turn that doesn't fit, or by the few boxes of the boat that's alongside.
  claim if succeeds {
    is_earliest(old morning, id, now, now) or is_few_boxes_alongside(old morning, id)
  }

  if now < morning.plan.opens_at { fail calls.invalid("The crane isn't open yet.") }
  if is_busy(morning) {
    fail calls.invalid("Another turn is on the crane. Finish that first.")
  }

  if next_up(morning, now) != id { fail calls.invalid("That turn isn't the next one.") }
  prove free_at(morning, now) == now

  set_stage(edit morning, id, :unloading(now), next_lift(morning))
}

fn next_lift(morning: Morning) -> Int {
  claim every _, other in morning.landings { highest_lift(other) < result }

  (morning.landings.values().map(highest_lift).max() else 0) + 1
}

fn highest_lift(landing: Landing) -> Int {
  max(landing.first?.lift else 0, landing.second?.lift else 0)
}

fn lift_of(morning: Morning, id: TurnId) -> Int { turn_of(morning, id)?.lift else 0 }

pub fn finish(edit morning: Morning, id: TurnId, now: Moment) {
  claim never panics
  claim succeeds == is_unloading(turn_of(old morning, id))
  claim if turn_of(old morning, id)?.stage is some(:unloading(since)) {
    moves_only(old morning, morning, id, :finished(since, now), lift_of(old morning, id))
  }

  some(:unloading(since)) =
    turn_of(morning, id)?.stage else fail calls.invalid("That turn isn't on the crane.")
  set_stage(edit morning, id, :finished(since, now), lift_of(morning, id))
}

// The turn that `undo` applies to. It's the one on the crane, or else the last that was on it.
pub fn latest(morning: Morning) -> TurnId? {
  claim if result is some(id) {
    is_latest(morning, id)
  } else {
    every _, landing in morning.landings { not landing.has_begun() }
  }

  ids = morning.landings.keys().flat_map(boat => Round.all.map(round => TurnId { boat, round }))
  prove every boat, _ in morning.landings {
    every round: Round { ids.has(TurnId { boat, round }) }
  }

  ids.first_where(id => is_unloading(turn_of(morning, id))) else last_finished(morning, ids)
}

data FinishedTurn { id: TurnId, lift: Int, since: Moment, until: Moment }

// Turns that started before lifts were numbered all have lift 0, so they go by their times.
fn last_finished(morning: Morning, ids: [TurnId]) -> TurnId? {
  finished = ids.filter_map(id => {
    turn = try turn_of(morning, id)
    :finished(since, until) = turn.stage else return none
    FinishedTurn { id, lift: turn.lift, since, until }
  })

  finished.max_by(it => (it.lift, it.until, it.since))?.id
}

pub type UndoneFinish = back_on_crane(since: Moment) | back_in_line | removed

// What undoing this turn's finish would do. It's none unless the turn has finished.
pub fn undone_finish(morning: Morning, id: TurnId, now: Moment) -> UndoneFinish? {
  turn = try turn_of(morning, id)
  :finished(since, _) = turn.stage else return none

  // A turn that has no boxes has nothing to go back for.
  if turn.boxes == 0 { return :removed }

  // A boat may have reserved or come in since a second turn was finished, and it goes first.
  may_resume = id.round is :first or fits(morning, turn.boxes, since, now)
  if may_resume { :back_on_crane(since) } else { :back_in_line }
}

// Takes the latest turn one stage back, for a button that was pressed by mistake.
pub fn undo(edit morning: Morning, id: TurnId, now: Moment) {
  claim never panics
  claim succeeds == (latest(old morning) == id)
  claim if succeeds { is_latest(old morning, id) }
  claim if succeeds {
    if turn_of(old morning, id)?.boxes == 0 {
      changes_only(old morning, morning, id, none)
    } else if turn_of(old morning, id) is some(turn)
        and turn.stage is :finished(since, _)
        and (id.round is :first or fits_gap(old morning, turn, since, now)) {
      moves_only(old morning, morning, id, :unloading(since), lift_of(old morning, id))
    } else {
      moves_only(old morning, morning, id, :waiting, 0)
    }
  }

  if latest(morning) != id { fail calls.invalid("Only the latest turn can be undone.") }
  match undone_finish(morning, id, now) {
    some(:removed) =>
      morning.landings[id.boat] = morning.landing(id.boat).without_empty_turn(id.round)
    some(:back_on_crane(since)) =>
      set_stage(edit morning, id, :unloading(since), lift_of(morning, id))
    some(:back_in_line) | none => set_stage(edit morning, id, :waiting, 0)
  }
}

fn set_stage(edit morning: Morning, id: TurnId, stage: Stage, lift: Int) {
  morning.landings[id.boat] = morning.landing(id.boat).with_stage(id.round, stage, lift)
}
