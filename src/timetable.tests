// Compares the timetable with a plain model, which has no tickets and keeps its turns in two
// queues.
import ./crane { TurnId }
import ./morning { at }

type Hull = auk | brent | coot | dunlin
type Few = Int where 1 <= it <= 12

type Step =
  | reserve(Hull, Few)
  | declare(Hull, Few)
  | count(Hull, Few)
  | come_in_empty(Hull)
  | leave(Hull)
  | unload_next

data Queued { boat: Text, boxes: Int }

type Model {
  firsts: List<Queued> = [],
  seconds: List<Queued> = [],
  declared: Map<Text, Int> = Map(),
  counted: Set<Text> = Set(),
  begun: Set<Text> = Set(),
}

fn Model.apply(edit self, step: Step) {
  match step {
    :reserve(hull, boxes) => if not @declared.has(hull.name) { @join(hull.name, boxes) }
    :declare(hull, boxes) => @declare(hull.name, boxes)
    :count(hull, boxes) => @count(hull.name, boxes)
    :come_in_empty(hull) => @count(hull.name, 0)
    :leave(hull) => if not @begun.has(hull.name) { @forget(hull.name) }
    :unload_next => @unload_next()
  }
}

fn Model.join(edit self, boat: Str, boxes: Int) {
  @declared[boat] = boxes
  @firsts.push(Queued { boat, boxes })
}

fn Model.forget(edit self, boat: Str) {
  @firsts.retain(it => it.boat != boat)
  @seconds.retain(it => it.boat != boat)
  _ = @declared.swap_remove(boat)
  _ = @counted.swap_remove(boat)
}

fn Model.declare(edit self, boat: Str, boxes: Int) {
  was = @declared.get(boat) else return
  if @counted.has(boat) { return }
  if boxes > was {
    @forget(boat)
    return @join(boat, boxes)
  }

  @declared[boat] = boxes
  cut(edit @firsts, boat, boxes)
}

fn Model.count(edit self, boat: Str, boxes: Int) {
  if not @declared.has(boat) or @begun.has(boat) { return }
  _ = @counted.add(boat)
  cut(edit @firsts, boat, boxes)
  extra = boxes - boxes_in(@firsts, boat)
  if extra <= boxes_in(@seconds, boat) { return cut(edit @seconds, boat, extra) }
  @seconds.retain(it => it.boat != boat)
  @seconds.push(Queued { boat, boxes: extra })
}

fn Model.unload_next(edit self) {
  edit queue = if @firsts.is_empty() { @seconds } else { @firsts }
  position = queue.find_where(it => @counted.has(it.boat)) else return
  _ = @begun.add(queue.remove(position).boat)
}

fn boxes_in(queue: [Queued], boat: Str) -> Int {
  queue.filter(it => it.boat == boat).sum(it => it.boxes)
}

fn cut(edit queue: List<Queued>, boat: Str, most: Int) {
  for edit queued in queue {
    if queued.boat == boat { queued.boxes = min(queued.boxes, most) }
  }

  queue.retain(it => it.boxes > 0)
}

fn apply(edit morning: Morning, step: Step, now: Moment) {
  match step {
    :reserve(hull, boxes) => morning.reserve(hull.name, boxes)
    :declare(hull, boxes) => morning.declare(hull.name, boxes)
    :count(hull, boxes) => count_unless_begun(edit morning, hull.name, boxes)
    :come_in_empty(hull) => count_unless_begun(edit morning, hull.name, 0)
    :leave(hull) => morning.leave(hull.name)
    :unload_next => {
      id = crane.next_up(morning) else return
      crane.start(edit morning, id, now)
      crane.finish(edit morning, id, now)
    }
  }
}

// The model has no finished turns to correct.
fn count_unless_begun(edit morning: Morning, boat: Str, count: Int) {
  if not morning.landing(boat).has_begun() { morning.enter_count(boat, count) }
}

test "the line runs back to back, in the order of a plain pair of queues" (steps: List<Step>) {
  now = at("04:10")
  var model = Model {}
  var morning = Morning {
    plan: Plan { opens_at: at("04:00"), auction_at: at("06:00"), minutes_per_box: 0.75 },
  }

  for step in steps {
    model.apply(step)
    apply(edit morning, step, now) catch _ {}
    var expected = List<(Text, Int, Moment, Moment)>(), free_at = now
    for queued in model.firsts + model.seconds {
      expected.push((queued.boat, queued.boxes, free_at, free_at + 45s * queued.boxes))
      free_at += 45s * queued.boxes
    }

    waiting = slots(morning, now).filter(slot => slot.turn.stage is :waiting)
    expect waiting.map(slot => (slot.boat, Int(slot.turn.boxes), slot.start, slot.end)) == expected
  }
}
