// Each waiting turn's likely times, from playing the morning forward. The first turns are played by
// themselves, and the second turns then fill the gaps, so extra boxes can't delay a first turn.
import ./landing { Landing, Round, Turn }
import ./morning { Morning, Plan }
import ./timetable { Slot, free_at, unloading_ms }

// Each list is in the order that the crane would take them.
pub data Forecast { firsts: List<Slot>, seconds: List<Slot> }

pub fn Forecast.new(morning: Morning, now: Moment) -> Forecast {
  firsts = take_as_they_come(morning.plan, queue(morning, :first, now), now)
  seconds = fill_gaps(morning.plan, queue(morning, :second, now), firsts, free_at(morning, now))
  Forecast { firsts, seconds }
}

// It's none unless that turn is waiting.
pub fn Forecast.slot(self, boat: Str, round: Round) -> Slot? {
  match round {
    :first => @firsts.first_where(it => it.boat == boat)
    :second => @seconds.first_where(it => it.boat == boat)
  }
}

// The waiting first turns in the order that their boats are in. The crane is busy with them at the
// same times whichever it takes first, so a start at the back can be read from this without
// playing the morning again for each boat.
pub type Arrivals { plan: Plan, free_at: Moment, firsts: List<Queued> }

pub fn Arrivals.new(morning: Morning, now: Moment) -> Arrivals {
  firsts = queue(morning, :first, now).sorted_by(it => it.ready_at)
  Arrivals { plan: morning.plan, free_at: free_at(morning, now), firsts }
}

// The likely start of this boat's first turn, if that went behind all the others.
pub fn Arrivals.start_at_back(self, boat: Str, awaited_at: Moment?) -> Moment {
  var free = @free_at
  for other in @firsts {
    if other.boat == boat { continue }
    if other.ready_at > max(free, awaited_at else free) { break }
    free = end_of(@plan, other.turn, max(free, other.ready_at))
  }

  max(free, awaited_at else free)
}

// A waiting turn, with when it could start if no other were waiting.
data Queued { boat: Text, turn: Turn, ready_at: Moment }

// The waiting turns of one round, in the line's order.
fn queue(morning: Morning, round: Round, now: Moment) -> List<Queued> {
  free = free_at(morning, now)
  waiting = morning.landings.keys().filter_map(boat => {
    landing = try morning.landings.get(boat)
    turn = try landing.turn(round)
    if turn.stage is not :waiting { return none }
    Queued { boat, turn, ready_at: max(free, landing.awaited_at(now) else free) }
  })

  waiting.sorted_by(it => it.turn.ticket)
}

fn end_of(plan: Plan, turn: Turn, start: Moment) -> Moment {
  start + unloading_ms(plan, turn.boxes) * 1ms
}

// A free crane takes the earliest in line of the boats that are in, or else waits for the next.
fn take_as_they_come(plan: Plan, firsts: [Queued], now: Moment) -> List<Slot> {
  var waiting = firsts.list(), slots = List<Slot>(), free = now
  while waiting.min_by(it => it.ready_at)?.ready_at is some(soonest) {
    start = max(free, soonest)
    Queued { boat, turn, .. } =
      waiting.remove(waiting.find_where(it => it.ready_at <= start) else never)
    free = end_of(plan, turn, start)
    slots.push(Slot { boat, round: :first, turn, start, end: free })
  }

  slots
}

// Before each first turn, the crane takes the earliest second turn that fits until none does. The
// rest follow the last first turn.
fn fill_gaps(plan: Plan, seconds: [Queued], firsts: [Slot], from: Moment) -> List<Slot> {
  var waiting = seconds.list(), slots = List<Slot>(), free = from, passed = 0
  while not waiting.is_empty() {
    next = firsts.get(passed)
    if waiting.find_where(it => end_of(plan, it.turn, free) <= (next else return true).start)
        is some(i) {
      Queued { boat, turn, .. } = waiting.remove(i)
      slots.push(Slot { boat, round: :second, turn, start: free, end: end_of(plan, turn, free) })
      free = end_of(plan, turn, free)
    } else {
      free = firsts[passed].end
      passed += 1
    }
  }

  slots
}
