// What the claims about the crane are written in. Nothing here runs.
part of crane

// Whether no turn that could start at `since` is ahead of this one in its round.
spec fn is_earliest(morning: Morning, id: TurnId, since: Moment, now: Moment) -> Bool {
  every _, other in morning.landings {
    if other.count is not none
        and other.turn(id.round) is some(turn)
        and turn.stage is :waiting
        and (id.round is :first or fits_gap(morning, turn, since, now)) {
      turn_of(morning, id) is some(own) and own.ticket <= turn.ticket
    }
  }
}

// Whether this is a waiting second turn of 5 boxes or fewer, and its boat's first turn is the
// latest.
spec fn is_few_boxes_alongside(morning: Morning, id: TurnId) -> Bool {
  id.round is :second
    and latest(morning) == TurnId { boat: id.boat, round: :first }
    and turn_of(morning, id) is some(turn)
    and turn.stage is :waiting
    and turn.boxes <= 5
}

// Whether this turn is on the crane, or else the crane is free and no turn went on it after this.
// Turns that have no lift go by their times.
spec fn is_latest(morning: Morning, id: TurnId) -> Bool {
  match turn_of(morning, id)?.stage {
    some(:unloading(_)) => true
    some(:finished(_, until)) => every _, landing in morning.landings {
      every round: Round {
        match landing.turn(round)?.stage {
          some(:unloading(_)) => false
          some(:finished(_, other_until)) =>
            (landing.turn(round)?.lift else 0, other_until) <= (lift_of(morning, id), until)
          else => true
        }
      }
    }
    else => false
  }
}

// Whether this turn is now at `stage` and `lift`, and nothing else in the morning has changed. One
// that's back in the line forgets what it held when it started.
spec fn moves_only(before: Morning, after: Morning, id: TurnId, stage: Stage, lift: Int) -> Bool {
  turn_of(before, id) is some(was)
    and turn_of(after, id) is some(turn)
    and (turn.boxes, turn.ticket, turn.stage, turn.lift) == (was.boxes, was.ticket, stage, lift)
    and (stage is :waiting or turn.taken_off == was.taken_off)
    and changes_only(before, after, id, turn)
}

// Whether this turn is now `turn`, and nothing else in the morning has changed.
spec fn changes_only(before: Morning, after: Morning, id: TurnId, turn: Turn?) -> Bool {
  after.plan == before.plan
    and (every boat: Text {
      if boat != id.boat { after.landings.get(boat) == before.landings.get(boat) }
    })
    and before.landings.get(id.boat) is some(was)
    and after.landings.get(id.boat) is some(landing)
    and (landing.declared, landing.count, landing.held_ticket())
      == (was.declared, was.count, was.held_ticket())
    and landing.expected_at == was.expected_at
    and every round: Round {
      landing.turn(round) == if round == id.round { turn } else { was.turn(round) }
    }
}
