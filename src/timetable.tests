// Compares the line with a plain model, which is written from NOTES.md. It has no tickets: it keeps
// its turns in two queues, and a stack of those that have been on the crane.
import ../share/landing { Count }
import ./crane { TurnId }
import ./forecast { Arrivals, Forecast }
import ./kit/times { at }
import ./morning { Pace }

type Hull = auk | brent | coot | dunlin
type Few = Int where 1 <= it <= 12
type Minutes = Int where 0 <= it <= 40

type Step =
  | reserve(Hull, Few)
  | declare(Hull, Few)
  | expect_in(Hull, Minutes?)
  | count(Hull, Few)
  | come_in_empty(Hull)
  | clear_count(Hull)
  | leave(Hull)
  | start(Hull, Round)
  | finish(Hull, Round)
  | undo(Hull, Round)
  | replan(opens_after_four: Minutes, quarter_minutes_per_box: Few)
  | wait(Minutes)
  | set_clock_back(Minutes)
  // These press the button that the crew is offered, so that more runs get far into a morning.
  | start_next
  | finish_latest
  | undo_latest

// A turn stays in its queue once it has started, so that it has its place if that's undone. A first
// turn also stays when it has no boxes, so that it has its place if the count is cleared.
data Queued { id: TurnId, boxes: Int }
data Lift { id: TurnId, started_with: Int, since: Moment, until: Moment? = none }

type Model {
  opens_at: Moment = at("04:00"),
  per_box: Duration = 45s,
  firsts: List<Queued> = [],
  seconds: List<Queued> = [],
  lifts: List<Lift> = [],
  declared: Map<Text, Int> = Map(),
  counts: Map<Text, Int> = Map(),
  expected: Map<Text, Moment> = Map(),
}

// Each step returns whether it was allowed.
fn Model.apply(edit self, step: Step, now: Moment) -> Bool {
  match step {
    :reserve(hull, boxes) => not @declared.has(hull.name) and @join(hull.name, boxes)
    :declare(hull, boxes) => @declare(hull.name, boxes)
    :expect_in(hull, minutes) => @expect_at(hull.name, minutes.map(it => now + 1m * it))
    :count(hull, boxes) => @count(hull.name, boxes)
    :come_in_empty(hull) => @count(hull.name, 0)
    :clear_count(hull) => @clear_count(hull.name)
    :leave(hull) => @declared.has(hull.name) and not @has_begun(hull.name) and @forget(hull.name)
    :start(hull, round) => @next(now) == TurnId { boat: hull.name, round } and @start(now)
    :finish(hull, round) => @latest() == TurnId { boat: hull.name, round } and @finish(now)
    :undo(hull, round) => @latest() == TurnId { boat: hull.name, round } and @undo(now)
    :replan(minutes, quarters) => {
      (@opens_at, @per_box) = (at("04:00") + 1m * minutes, 15s * quarters)
      true
    }
    :wait(_) | :set_clock_back(_) => true
    :start_next => @start(now)
    :finish_latest => @finish(now)
    :undo_latest => @undo(now)
  }
}

fn Model.join(edit self, boat: Str, boxes: Int) -> Bool {
  @declared[boat] = boxes
  @firsts.push(Queued { id: TurnId { boat, round: :first }, boxes })
  true
}

fn Model.forget(edit self, boat: Str) -> Bool {
  drop(edit @firsts, boat)
  drop(edit @seconds, boat)
  _ = @declared.swap_remove(boat)
  _ = @counts.swap_remove(boat)
  _ = @expected.swap_remove(boat)
  true
}

fn Model.declare(edit self, boat: Str, boxes: Int) -> Bool {
  was = @declared.get(boat) else return false
  if @counts.has(boat) { return false }
  if boxes > was {
    drop(edit @firsts, boat)
    return @join(boat, boxes)
  }

  @declared[boat] = boxes
  refill(edit @firsts, boat, boxes)
  true
}

fn Model.expect_at(edit self, boat: Str, expected: Moment?) -> Bool {
  if not @declared.has(boat) or @counts.has(boat) { return false }
  if expected is some(moment) { @expected[boat] = moment } else { _ = @expected.swap_remove(boat) }
  true
}

fn Model.count(edit self, boat: Str, boxes: Int) -> Bool {
  if not @declared.has(boat) { return false }
  (first, second) = (TurnId { boat, round: :first }, TurnId { boat, round: :second })
  in_first = min(boxes, @finished_lift(first)?.started_with else boxes_in(@firsts, boat))
  (rest, in_second) = (boxes - in_first, boxes_in(@seconds, boat))
  if @is_on_crane(first) and boxes == 0 { return false }
  if @is_on_crane(second) and not (1 <= rest <= in_second) { return false }

  @counts[boat] = boxes
  refill(edit @firsts, boat, in_first)
  if @finished_lift(second) is not none or rest <= in_second {
    refill(edit @seconds, boat, rest)
  } else {
    drop(edit @seconds, boat)
    @seconds.push(Queued { id: second, boxes: rest })
  }

  true
}

fn Model.clear_count(edit self, boat: Str) -> Bool {
  if not @counts.has(boat) or @has_begun(boat) { return false }
  _ = @counts.swap_remove(boat)
  refill(edit @firsts, boat, @declared.get(boat) else never)
  drop(edit @seconds, boat)
  true
}

fn Model.start(edit self, now: Moment) -> Bool {
  id = @next(now) else return false
  if now < @opens_at or @lifts.any(it => it.until is none) { return false }
  @lifts.push(Lift { id, started_with: @boxes_of(id), since: now })
  true
}

fn Model.finish(edit self, now: Moment) -> Bool {
  position = @lifts.find_where(it => it.until is none) else return false
  @lifts[position].until = now
  true
}

fn Model.undo(edit self, now: Moment) -> Bool {
  lift = @lifts.pop() else return false
  if @boxes_of(lift.id) == 0 { return true }
  may_resume = lift.id.round is :first
    or @fits(lift.since + @per_box * @boxes_of(lift.id), @waiting(@firsts), now)
  if lift.until is not none and may_resume { @lifts.push(Lift { ..lift, until: none }) }
  true
}

fn Model.has_started(self, id: TurnId) -> Bool { @lifts.any(it => it.id == id) }
fn Model.has_begun(self, boat: Str) -> Bool { @lifts.any(it => it.id.boat == boat) }
fn Model.latest(self) -> TurnId? { @lifts.last()?.id }

fn Model.is_on_crane(self, id: TurnId) -> Bool {
  @lifts.any(it => it.id == id and it.until is none)
}

fn Model.finished_lift(self, id: TurnId) -> Lift? {
  @lifts.first_where(it => it.id == id and it.until is not none)
}

fn Model.boxes_of(self, id: TurnId) -> Int {
  boxes_in(if id.round is :first { @firsts } else { @seconds }, id.boat)
}

fn Model.waiting(self, queue: [Queued]) -> List<Queued> {
  queue.filter(it => it.boxes > 0 and not @has_started(it.id))
}

// It's none for a boat that's in, that gave no time or that's overdue.
fn Model.due(self, boat: Str, now: Moment) -> Moment? {
  expected = try @expected.get(boat)
  if @counts.has(boat) or now > expected { none } else { expected }
}

fn Model.fits(self, end: Moment, firsts: [Queued], now: Moment) -> Bool {
  firsts.all(it => @due(it.id.boat, now) is some(expected) and expected >= end)
}

fn Model.next_free(self, now: Moment) -> Moment {
  lift = @lifts.first_where(it => it.until is none) else return max(@opens_at, now)
  max(max(@opens_at, now), lift.since + @per_box * @boxes_of(lift.id))
}

fn Model.next(self, now: Moment) -> TurnId? {
  firsts = @waiting(@firsts)
  if firsts.first_where(it => @counts.has(it.id.boat)) is some(queued) { return queued.id }
  fitting =
    @waiting(@seconds).filter(it => @fits(@next_free(now) + @per_box * it.boxes, firsts, now))
  (fitting.first_where(it => follows_on(it, @latest())) else fitting.first())?.id
}

// Whether this second turn is 5 boxes or fewer, and the crane's last turn was its boat's first.
fn follows_on(second: Queued, last: TurnId?) -> Bool {
  second.boxes < 6 and last == TurnId { boat: second.id.boat, round: :first }
}

fn boxes_in(queue: [Queued], boat: Str) -> Int {
  queue.filter(it => it.id.boat == boat).sum(it => it.boxes)
}

fn drop(edit queue: List<Queued>, boat: Str) { queue.retain(it => it.id.boat != boat) }

fn refill(edit queue: List<Queued>, boat: Str, boxes: Int) {
  for edit queued in queue {
    if queued.id.boat == boat { queued.boxes = boxes }
  }
}

data Row { id: TurnId, boxes: Int, stage: Text, start: Moment, end: Moment }

// What has been on the crane, and then the line, back to back.
fn Model.rows(self, now: Moment) -> List<Row> {
  var rows = List<Row>(), start = @next_free(now)
  for Lift { id, since, until, .. } in @lifts {
    boxes = @boxes_of(id)
    end = until else max(since + @per_box * boxes, now)
    stage = if until is none { "unloading" } else { "finished" }
    rows.push(Row { id, boxes, stage, start: since, end })
  }

  for Queued { id, boxes } in @waiting(@firsts + @seconds) {
    rows.push(Row { id, boxes, stage: "waiting", start, end: start + @per_box * boxes })
    start += @per_box * boxes
  }

  rows
}

// Plays the morning forward, and gives the waiting turns as the crane would take them.
fn Model.likely_rows(self, now: Moment) -> List<Row> {
  var firsts = @waiting(@firsts), seconds = @waiting(@seconds)
  var rows = List<Row>(), start = @next_free(now)
  while firsts.size + seconds.size > 0 {
    fitting = seconds.filter(it => @fits(start + @per_box * it.boxes, firsts, now))
    taken = firsts.first_where(it => (@due(it.id.boat, now) else start) <= start)
      else fitting.first_where(it => follows_on(it, rows.last()?.id else @latest()))
      else fitting.first()
    if copy taken is some(Queued { id, boxes }) {
      rows.push(Row { id, boxes, stage: "waiting", start, end: start + @per_box * boxes })
      start += @per_box * boxes
      if id.round is :first { drop(edit firsts, id.boat) } else { drop(edit seconds, id.boat) }
    } else {
      start = firsts.filter_map(it => @due(it.id.boat, now)).min() else never
    }
  }

  rows
}

fn Model.staying_alongside(self, now: Moment) -> List<Text> {
  var boats = List<Text>(), last = @latest()
  for Row { id, boxes, .. } in @likely_rows(now) {
    if id.round is :second and follows_on(Queued { id, boxes }, last) { boats.push(id.boat) }
    last = id
  }

  boats
}

// ## The real line

fn apply(edit morning: Morning, step: Step, now: Moment) -> Bool {
  {
    match step {
      :reserve(hull, boxes) => morning.reserve(hull.name, boxes)
      :declare(hull, boxes) => morning.declare(hull.name, boxes)
      :expect_in(hull, minutes) =>
        morning.set_expected_time(hull.name, minutes.map(it => now + 1m * it))
      :count(hull, boxes) => morning.enter_count(hull.name, boxes)
      :come_in_empty(hull) => morning.enter_count(hull.name, 0)
      :clear_count(hull) => morning.clear_count(hull.name)
      :leave(hull) => morning.leave(hull.name)
      :start(hull, round) => crane.start(edit morning, TurnId { boat: hull.name, round }, now)
      :finish(hull, round) => crane.finish(edit morning, TurnId { boat: hull.name, round }, now)
      :undo(hull, round) => crane.undo(edit morning, TurnId { boat: hull.name, round }, now)
      :replan(minutes, quarters) => morning.plan = plan_of(minutes, quarters)
      :wait(_) | :set_clock_back(_) => {}
      :start_next => crane.start(edit morning, crane.next_up(morning, now) else return false, now)
      :finish_latest => crane.finish(edit morning, crane.latest(morning) else return false, now)
      :undo_latest => crane.undo(edit morning, crane.latest(morning) else return false, now)
    }
  } catch _ {
    return false
  }

  true
}

fn plan_of(opens_after_four: Minutes, quarter_minutes_per_box: Few) -> Plan {
  Plan {
    opens_at: at("04:00") + 1m * opens_after_four,
    auction_at: at("06:00"),
    minutes_per_box: Pace.units(25 * quarter_minutes_per_box),
  }
}

fn rows_of(morning: Morning, now: Moment) -> List<Row> { as_rows(slots(morning, now)) }

fn likely_rows_of(morning: Morning, now: Moment) -> List<Row> {
  Forecast { firsts, seconds } = Forecast(morning, now)
  as_rows(firsts + seconds).sorted_by(row => row.start)
}

fn as_rows(found: [Slot]) -> List<Row> {
  found.map(slot => Row {
    id: TurnId { boat: slot.boat, round: slot.round },
    boxes: slot.turn.boxes,
    stage: match slot.turn.stage {
      :waiting => "waiting"
      :unloading(_) => "unloading"
      :finished(_, _) => "finished"
    },
    start: slot.start,
    end: slot.end,
  })
}

// Takes each step in both, `tick` after the last, and compares all that the board is drawn from.
// The store's clock can stand still, so a tick may be 0.
fn compare(steps: [Step], tick: Duration) {
  var model = Model {}, morning = Morning { plan: plan_of(0, 3) }, now = at("04:10")
  for step in steps {
    now += match step {
      :wait(minutes) => 1m * minutes
      :set_clock_back(minutes) => -1m * minutes
      else => tick
    }

    expect apply(edit morning, step, now) == model.apply(step, now)
    expect rows_of(morning, now) == model.rows(now)
    expect likely_rows_of(morning, now) == model.likely_rows(now)
    expect Forecast(morning, now).staying_alongside(morning, now) == model.staying_alongside(now)
    expect (crane.next_up(morning, now), crane.latest(morning)) == (model.next(now), model.latest())
    for hull in Hull.all {
      landing = morning.landings.get(hull.name)
      expect landing.map(it => Int(it.declared)) == model.declared.get(hull.name)
      expect landing?.count.map(it => Int(it)) == model.counts.get(hull.name)
      expect landing?.expected_at == model.expected.get(hull.name)
    }
  }
}

test "the line runs back to back, in the order of a plain pair of queues" (steps: List<Step>) {
  for tick in [1s, 0s] { compare(steps, tick) }
}

// Generated steps seldom get a second turn onto the crane by themselves. Here Auk and Brent each
// have one.
const whole_morning: List<Step> = [
  :reserve(:auk, 5), :reserve(:brent, 4), :count(:brent, 7), :count(:auk, 9),
  :start_next, :finish_latest, :start_next, :finish_latest,
  :start_next, :finish_latest, :start_next, :finish_latest,
]

test "the line agrees with the model from every point in a morning" (steps: List<Step>) {
  for tick in [1s, 0s] {
    for done in 1..=whole_morning.size { compare(whole_morning[..done] + steps, tick) }
  }
}

// Here Coot and Dunlin are still at sea, with gaps before each. Auk's second turn is too long for
// the first gap, and Brent's goes ahead of it.
const morning_with_gaps: List<Step> = [
  :reserve(:coot, 3), :reserve(:auk, 2), :reserve(:dunlin, 4), :reserve(:brent, 2),
  :expect_in(:coot, 8), :expect_in(:dunlin, 25), :count(:auk, 12), :count(:brent, 6),
  :start_next, :finish_latest, :start_next, :finish_latest, :wait(2), :start_next, :finish_latest,
  :count(:coot, 4), :start_next, :finish_latest, :start_next, :finish_latest,
]

test "the line agrees with the model from every point in a morning with gaps" (steps: List<Step>) {
  for tick in [1s, 0s] {
    for done in 4..=morning_with_gaps.size { compare(morning_with_gaps[..done] + steps, tick) }
  }
}

// Here every boat has extra boxes. Coot's few pass Auk's and Brent's in the gap before Dunlin, and
// Dunlin's pass them at the end.
const morning_with_few_boxes: List<Step> = [
  :reserve(:auk, 2), :reserve(:brent, 2), :reserve(:coot, 2), :reserve(:dunlin, 2),
  :count(:auk, 8), :count(:brent, 3), :count(:coot, 7), :expect_in(:dunlin, 12),
  :start_next, :finish_latest, :start_next, :finish_latest, :start_next, :finish_latest,
  :start_next, :finish_latest, :count(:dunlin, 4), :start_next, :finish_latest, :start_next,
]

test "the line agrees with the model from every point in a morning with few boxes" (
  steps: List<Step>,
) {
  for tick in [1s, 0s] {
    for done in 7..=morning_with_few_boxes.size {
      compare(morning_with_few_boxes[..done] + steps, tick)
    }
  }
}

// ## What a gap must never cost
// These don't use the model. Each morning has as many boats as were generated, and runs for a
// while.

data Arrival { declared: Few, count: Few?, minutes_out: Minutes? }

fn crowded_morning(arrivals: [Arrival], presses: Few) -> Morning {
  var morning = Morning { plan: plan_of(0, 3) }
  for i, Arrival { declared, count, minutes_out } in arrivals {
    morning.reserve("{i}", declared, expected_at: minutes_out.map(it => at("04:00") + 3m * it))
    if count is some(boxes) { morning.enter_count("{i}", boxes) }
  }

  for press in 1..presses {
    _ = apply(edit morning, if press % 2 == 1 { :start_next } else { :finish_latest }, at("04:05"))
  }

  morning
}

test "no first turn's likely start depends on second turns, whether they wait or start" (
  arrivals: List<Arrival>,
  presses: Few,
) {
  (morning, now) = (crowded_morning(arrivals, presses), at("04:10") + 1500us)
  var trimmed = copy morning, started = copy morning
  for boat, landing in morning.landings {
    if landing.second?.stage == :waiting { trimmed.enter_count(boat, landing.declared) }
  }

  if crane.next_up(morning, now)?.round == :second { _ = apply(edit started, :start_next, now) }
  for other in [trimmed, started] {
    expect Forecast(other, now).firsts == Forecast(morning, now).firsts
  }
}

test "likely times never overlap, or come before a boat does" (
  arrivals: List<Arrival>,
  presses: Few,
) {
  (morning, now) = (crowded_morning(arrivals, presses), at("04:10") + 1500us)
  var free = rows_of(morning, now).first_where(it => it.stage == "unloading")?.end else now
  for row in likely_rows_of(morning, now) {
    landing = morning.landing(row.id.boat)
    expect row.start >= free
    if landing.count is none { expect row.start >= (landing.expected_at else now) }
    free = row.end
  }
}

test "the start that's offered at the back is the one that reserving or raising gives" (
  arrivals: List<Arrival>,
  presses: Few,
) {
  (morning, now) = (crowded_morning(arrivals, presses), at("04:10"))
  for boat in morning.landings.keys() + ["new"] {
    landing = morning.landings.get(boat)
    if landing?.count is not none { continue }
    var after = copy morning
    if landing is none { after.reserve(boat, 13) } else { after.declare(boat, 13) }
    expect Arrivals(morning, now).start_at_back(boat, landing?.awaited_at(now))
      == Forecast(after, now).slot(boat, :first)?.start
  }
}

test "with no expected times, the likely times are the line's, but for the last boat's few boxes" (
  arrivals: List<Arrival>,
  presses: Few,
) {
  morning = crowded_morning(arrivals.map(it => Arrival { ..it, minutes_out: none }), presses)
  now = at(each("03:00", "04:10")) + 1500us
  var line = rows_of(morning, now)

  // They go straight after its first turn, and each turn that they pass is later by just their
  // time.
  if line.find_last_where(it => it.id.round is :first) is some(last)
      and line[last + 1..].all(it => it.stage == "waiting")
      and line.find_last_where(it => it.id.boat == line[last].id.boat) is some(own)
      and own > last + 1
      and line[own].boxes <= 5 {
    (few, start) = (line.remove(own), line[last + 1].start)
    length = few.end - few.start
    for i in last + 1..own {
      line[i].start += length
      line[i].end += length
    }

    line.insert(last + 1, Row { ..few, start, end: start + length })
  }

  expect likely_rows_of(morning, now) == line.filter(it => it.stage == "waiting")
}

test "if every boat comes in on time, the crew is offered each turn at its likely start" (
  arrivals: List<Arrival>,
) {
  var morning = crowded_morning(arrivals, 1)
  for row in likely_rows_of(morning, at("04:10")) {
    for boat, landing in copy morning.landings {
      if landing.count is none and (landing.expected_at else row.start) <= row.start {
        morning.enter_count(boat, landing.declared)
      }
    }

    expect crane.next_up(morning, row.start) == row.id
    crane.start(edit morning, row.id, row.start)
    crane.finish(edit morning, row.id, row.end)
  }
}

// ## What a slip must never cost
// These don't use the model.

test "once a boat's turns are finished, its real count puts right any run of slips" (
  slips: List<Count>,
) {
  for (done, real) in [(whole_morning.size, 9), (8, 5)] {
    var morning = Morning { plan: plan_of(0, 3) }
    for step in whole_morning[..done] { expect apply(edit morning, step, at("04:10")) }
    morning.enter_count("auk", Count.of(real) else never)
    right = rows_of(morning, at("04:20"))
    for slip in slips { morning.enter_count("auk", slip) }
    morning.enter_count("auk", Count.of(real) else never)
    expect rows_of(morning, at("04:20")) == right
  }
}

test "once a count is cleared, the line is as if it had never been entered" (
  earlier: List<Step>,
  slip: Count,
  corrections: List<Few>,
  meanwhile: List<Step>,
) {
  var untouched = Morning { plan: plan_of(0, 3) }, now = at("04:10")
  for step in earlier { _ = apply(edit untouched, step, now) }
  untouched.reserve("eider", 10)  // No step names this boat.

  for first_count in [slip, 0] {
    var right = copy untouched, wrong = copy untouched
    wrong.enter_count("eider", first_count)
    for count in corrections { wrong.enter_count("eider", Count.of(count) else never) }

    // A count changes whose turn is next, so the crane stands still.
    for step in meanwhile {
      if step is :start(_, _) | :start_next | :undo(_, _) | :undo_latest { continue }
      expect apply(edit wrong, step, now) == apply(edit right, step, now)
    }

    wrong.clear_count("eider")
    expect rows_of(wrong, now) == rows_of(right, now)
  }
}
