// Which turn the crane takes next, and how a turn starts and finishes.
import calls
import ./landing { Landing, Round, Stage, Turn }
import ./morning { Morning }

pub data TurnId { boat: Text, round: Round }

pub fn turn_of(morning: Morning, id: TurnId) -> Turn? {
  morning.landings.get(id.boat)?.turn(id.round)
}

pub fn is_waiting(turn: Turn?) -> Bool { turn?.stage == :waiting }

pub fn is_unloading(turn: Turn?) -> Bool { turn?.stage is some(:unloading(_)) }

pub fn is_busy(morning: Morning) -> Bool {
  morning.landings.any((_, landing) => is_unloading(landing.first) or is_unloading(landing.second))
}

fn has_first_turn_waiting(morning: Morning) -> Bool {
  morning.landings.any((_, landing) => is_waiting(landing.first))
}

// A boat that's still at sea is passed over, and keeps its place. Second turns wait even for such a
// boat, since it might arrive while one was on the crane.
pub fn next_up(morning: Morning) -> TurnId? {
  round: Round = if has_first_turn_waiting(morning) { :first } else { :second }
  ready = morning.landings.keys().filter(boat => is_ready(morning.landings.get(boat), round))
  boat = try ready.min_by(it => morning.landings.get(it)?.turn(round)?.ticket else 0)
  TurnId { boat, round }
}

fn is_ready(landing: Landing?, round: Round) -> Bool {
  landing is some(it) and it.count is not none and is_waiting(it.turn(round))
}

pub fn start(edit morning: Morning, id: TurnId, now: Moment) {
  claim if succeeds { not is_busy(old morning) and now >= morning.plan.opens_at }
  claim if succeeds and id.round is :second { not has_first_turn_waiting(old morning) }

  // Nobody who is at the quay, and ahead in the same round, is passed over.
  claim if succeeds {
    every _, other in (old morning).landings {
      if other.count is not none and other.turn(id.round) is some(turn) and turn.stage is :waiting {
        turn_of(old morning, id) is some(own) and own.ticket <= turn.ticket
      }
    }
  }

  if now < morning.plan.opens_at { fail calls.invalid("The crane isn't open yet.") }
  if is_busy(morning) {
    fail calls.invalid("Another turn is on the crane. Finish that first.")
  }

  if next_up(morning) != id { fail calls.invalid("That turn isn't the next one.") }
  set_stage(edit morning, id, :unloading(now))
}

pub fn finish(edit morning: Morning, id: TurnId, now: Moment) {
  some(:unloading(since)) =
    turn_of(morning, id)?.stage else fail calls.invalid("That turn isn't on the crane.")
  set_stage(edit morning, id, :finished(since, now))
}

// The turn that `undo` applies to. It's the one on the crane, or else the last to be finished.
pub fn latest(morning: Morning) -> TurnId? {
  ids = morning.landings.keys().flat_map(boat => Round.all.map(round => TurnId { boat, round }))
  started = ids.filter(id => turn_of(morning, id) is some(turn) and turn.stage is not :waiting)
  started.max_by(id => match turn_of(morning, id)?.stage {
    some(:finished(since, until)) => (false, until, since)
    else => (true, Moment.epoch(), Moment.epoch())
  })
}

// Takes the latest turn one stage back, for a button that was pressed by mistake.
pub fn undo(edit morning: Morning, id: TurnId) {
  if latest(morning) != id { fail calls.invalid("Only the latest turn can be undone.") }

  // A boat may have reserved since a second turn was finished, and it goes first.
  must_wait = id.round is :second and has_first_turn_waiting(morning)
  stage: Stage = match turn_of(morning, id)?.stage {
    some(:finished(since, _)) if not must_wait => :unloading(since)
    else => :waiting
  }

  set_stage(edit morning, id, stage)
}

fn set_stage(edit morning: Morning, id: TurnId, stage: Stage) {
  morning.landings[id.boat] = morning.landing(id.boat).with_stage(id.round, stage)
}
