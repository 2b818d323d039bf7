// Each waiting turn's likely times, from playing the morning forward. The first turns are played by
// themselves, and the second turns then fill the gaps, so extra boxes can't delay a first turn.
import ../share/landing { Round, Turn, is_unloading }
import ./claim_units { length_ms, micros_after }
import ./crane
import ./morning { Morning, Plan }
import ./timetable { Slot, free_at, total_wait_ms, unloading_ms }

part forecast_proofs

// Each list is in the order that the crane would take them.
pub data Forecast { firsts: List<Slot>, seconds: List<Slot> }

pub fn Forecast.new(morning: Morning, now: Moment) -> Forecast {
  claim every slot in result.firsts { slot.round is :first and is_possible(morning, slot, now) }
  claim every slot in result.seconds { slot.round is :second and is_possible(morning, slot, now) }
  claim are_in_order(result.firsts) and are_in_order(result.seconds)
  claim every second in result.seconds { is_clear_of(second, result.firsts) }
  claim every boat, landing in morning.landings {
    every round: Round {
      if landing.turn(round)?.stage == :waiting { result.slot(boat, round) is not none }
    }
  }

  claim result.firsts == take_as_they_come(morning.plan, queue(morning, :first, now), now)

  firsts = take_as_they_come(morning.plan, queue(morning, :first, now), now)
  (from, alongside) = (free_at(morning, now), crane.alongside(morning))
  seconds = fill_gaps(morning.plan, queue(morning, :second, now), firsts, from, alongside)
  Forecast { firsts, seconds }
}

// It's none unless that turn is waiting.
pub fn Forecast.slot(self, boat: Str, round: Round) -> Slot? {
  match round {
    :first => @firsts.first_where(it => it.boat == boat)
    :second => @seconds.first_where(it => it.boat == boat)
  }
}

// The boats whose few boxes are likely to follow straight on from their first turn.
pub fn Forecast.staying_alongside(self, morning: Morning, now: Moment) -> List<Text> {
  offered = crane.few_boxes_alongside(morning, now)
  staying = @seconds.filter(it => {
    it.boat == offered?.boat
      or (crane.has_few_boxes(it.turn) and @slot(it.boat, :first)?.end == it.start)
  })

  staying.map(it => copy it.boat)
}

// The waiting first turns in the order that their boats are in. The crane is busy with them at the
// same times whichever it takes first, so a start at the back can be read from this without
// playing the morning again for each boat.
pub type Arrivals { plan: Plan, free_at: Moment, firsts: List<Queued> }

pub fn Arrivals.new(morning: Morning, now: Moment) -> Arrivals {
  firsts = queue(morning, :first, now).sorted_by(it => it.ready_at)
  Arrivals { plan: morning.plan, free_at: free_at(morning, now), firsts }
}

// The likely start of this boat's first turn, if that went behind all the others.
pub fn Arrivals.start_at_back(self, boat: Str, awaited_at: Moment?) -> Moment {
  var free = @free_at
  for other in @firsts {
    if other.boat == boat { continue }
    if other.ready_at > max(free, awaited_at else free) { break }
    free = end_of(@plan, other.turn, max(free, other.ready_at))
  }

  max(free, awaited_at else free)
}

// A waiting turn, with when it could start if no other were waiting.
data Queued { boat: Text, turn: Turn, ready_at: Moment }

// The waiting turns of one round, in the line's order.
fn queue(morning: Morning, round: Round, now: Moment) -> List<Queued> {
  claim every queued in result {
    morning.landings.get(queued.boat) is some(landing)
      and landing.turn(round) == queued.turn
      and queued.turn.stage is :waiting
      and queued.ready_at >= free_at(morning, now)
      and if landing.count is none and landing.expected_at is some(at) { queued.ready_at >= at }
  }

  claim every boat, landing in morning.landings {
    if landing.turn(round)?.stage == :waiting {
      any queued in result { queued.boat == boat }
    }
  }

  free = free_at(morning, now)
  waiting = morning.landings.keys().filter_map(boat => as_queued(morning, boat, round, free, now))
  waiting.sorted_by(it => it.turn.ticket)
}

fn as_queued(morning: Morning, boat: Str, round: Round, free: Moment, now: Moment) -> Queued? {
  landing = try morning.landings.get(boat)
  turn = try landing.turn(round)
  if turn.stage is not :waiting { return none }
  Queued { boat, turn, ready_at: max(free, landing.awaited_at(now) else free) }
}

fn end_of(plan: Plan, turn: Turn, start: Moment) -> Moment {
  start + unloading_ms(plan, turn.boxes) * 1ms
}

// A free crane takes the earliest in line of the boats that are in, or else waits for the next.
fn take_as_they_come(plan: Plan, firsts: [Queued], now: Moment) -> List<Slot> {
  claim are_in_order(result)
  claim every slot in result {
    slot.round is :first
      and any queued in firsts { is_for(plan, slot, queued) and slot.start >= queued.ready_at }
  }

  claim every queued in firsts {
    any slot in result { slot.boat == queued.boat }
  }

  var waiting = firsts.list(), slots = List<Slot>(), free = now
  while waiting.min_by(it => it.ready_at)?.ready_at is some(soonest) {
    invariant are_in_order(slots) and every slot in slots { slot.end <= free }
    invariant every queued in waiting { firsts.has(queued) }
    invariant every slot in slots {
      slot.round is :first
        and any queued in firsts { is_for(plan, slot, queued) and slot.start >= queued.ready_at }
    }

    invariant every queued in firsts {
      waiting.has(queued) or any slot in slots { slot.boat == queued.boat }
    }

    start = max(free, soonest)
    Queued { boat, turn, .. } =
      waiting.remove(waiting.find_where(it => it.ready_at <= start) else never)
    free = end_of(plan, turn, start)
    slots.push(Slot { boat, round: :first, turn, start, end: free })
  }

  slots
}

// Before each first turn, the crane takes second turns that fit until none does. The rest follow
// the last first turn.
fn fill_gaps(
  plan: Plan,
  seconds: [Queued],
  firsts: [Slot],
  from: Moment,
  alongside_now: Text?,
) -> List<Slot> {
  proved require are_in_order(firsts) and every first in firsts { from <= first.start <= first.end }

  claim are_in_order(result)
  claim every slot in result {
    slot.round is :second
      and slot.start >= from
      and is_clear_of(slot, firsts)
      and any queued in seconds { is_for(plan, slot, queued) }
  }

  claim every queued in seconds {
    any slot in result { slot.boat == queued.boat }
  }

  var waiting = seconds.list(), slots = List<Slot>(), free = from, passed = 0
  var alongside = alongside_now
  while not waiting.is_empty() {
    invariant 0 <= passed <= firsts.size and free >= from
    invariant every i, first in firsts {
      if i < passed { first.end <= free } else { free <= first.start }
    }

    invariant are_in_order(slots) and every slot in slots { slot.end <= free }
    invariant every queued in waiting { seconds.has(queued) }
    invariant every slot in slots {
      slot.round is :second
        and slot.start >= from
        and is_clear_of(slot, firsts)
        and any queued in seconds { is_for(plan, slot, queued) }
    }

    invariant every queued in seconds {
      waiting.has(queued) or any slot in slots { slot.boat == queued.boat }
    }

    if next_in_gap(plan, waiting, alongside, free, firsts.get(passed)?.start) is some(i) {
      Queued { boat, turn, .. } = waiting.remove(i)
      slots.push(Slot { boat, round: :second, turn, start: free, end: end_of(plan, turn, free) })
      free = end_of(plan, turn, free)
      alongside = none
    } else {
      free = firsts[passed].end
      alongside = firsts[passed].boat
      passed += 1
    }
  }

  slots
}

// Of the second turns that fit, it finds the few boxes of the boat that's alongside, or else the
// earliest.
fn next_in_gap(
  plan: Plan,
  seconds: [Queued],
  alongside: Text?,
  from: Moment,
  until: Moment?,
) -> Int? {
  own = seconds.find_where(it => it.boat == alongside and crane.has_few_boxes(it.turn))
  if own is some(i) and fits(plan, seconds[i].turn, from, until) { return i }
  seconds.find_where(it => fits(plan, it.turn, from, until))
}

fn fits(plan: Plan, turn: Turn, from: Moment, until: Moment?) -> Bool {
  end_of(plan, turn, from) <= (until else return true)
}
