// A morning at the times that the owner's cases use, and what the crew does in it.
import calls { Edit, Seen }
import time
import server/scenarios { TestClient, wait }
import ../board
import ../landing { Boxes, Count }
import ../line { ExpectedTime, Figures }
import ../logbook
import ../mornings { Schedule }
import ../quay { console_of, latest_turn, next_turn }
import ./accounts { invited, signed_in }
import ./skippers { Skipper, skipper_of }
import ./times { clock, march, schedule }

pub data Harbor { crew: TestClient }

// It's 04:00 on 2 March. The crane opens at 05:00 and takes a minute for each box, and the auction
// is at 07:00. Auk and Brent haven't reserved.
pub fn new_morning() -> (Harbor, Skipper, Skipper) {
  plan = Schedule { ..schedule(opens: "05:00", auction: "07:00"), minutes_per_box: 1 }
  _ = signed_in("admin").send(Server.mornings.add(march(2), plan))
  harbor = Harbor { crew: invited("kit", :crew).0 }
  (auk, brent) = (skipper_of("Auk", "ann"), skipper_of("Brent", "bo"))
  harbor.wait_until("04:00")
  (harbor, auk, brent)
}

pub fn Harbor.board(self) -> board.Board { @crew.send(Server.board.on_date(march(2))) }

pub fn Harbor.wait_until(self, text: Str) { wait(march(2).at(clock(text)) - @board().now.at) }

pub fn Harbor.seen(self, boat: Skipper) -> Seen<Figures> {
  listed = @board().boats.first_where(it => it.id == boat.boat_id)
  Seen.of(listed?.figures else panic("not in the line"))
}

pub fn Harbor.seen_time(self, boat: Skipper) -> Seen<ExpectedTime> {
  Seen.of(
    @board().boats.first_where(it => it.id == boat.boat_id)?.expected else panic("not listed")
  )
}

// The boat's skipper does this, unless it's `by` someone else.
pub fn Harbor.set_time(self, boat: Skipper, expected: Str?, by: TestClient? = none) {
  (by else boat.client).send(Server.line.set_expected_time(@seen_time(boat), expected.map(clock)))
}

pub fn Harbor.count(self, boat: Skipper, count: Count) {
  @crew.send(Server.line.enter_count(@seen(boat), count))
}

pub fn Harbor.clear(self, boat: Skipper) { @crew.send(Server.line.take_back_count(@seen(boat))) }

pub fn Harbor.start(self, at: Str) {
  @wait_until(at)
  @crew.send(Server.quay.start(next_turn(@crew, march(2))))
}

pub fn Harbor.finish(self, at: Str) {
  @wait_until(at)
  @crew.send(Server.quay.finish(latest_turn(@crew, march(2))))
}

// The crane takes a turn between each of these times and the next.
pub fn Harbor.unload(self, times: [Str]) {
  for i in 1..times.size {
    @start(times[i - 1])
    @finish(times[i])
  }
}

pub fn Harbor.undo(self) { @crew.send(Server.quay.undo(latest_turn(@crew, march(2)))) }

// A harbor master does this.
pub fn Harbor.replan(self, change: fn(Schedule) -> Schedule) {
  was = @board().schedule
  _ = signed_in("admin").send(Server.mornings.change(march(2), Edit.of(was, change(was))))
}

// The turn that's next up, as "Auk's second".
pub fn Harbor.offered(self) -> Text? {
  console_of(@crew, march(2)).next.map(it => "{it.listed.boat}'s {it.listed.round.name}")
}

pub fn Harbor.expected_at(self, boat: Skipper) -> Moment? { @seen_time(boat).value.at }

// Each turn as "05:00-05:20 Auk 20 finished", with a plus sign before the boxes of a second turn.
// A call takes a few milliseconds, so these times aren't rounded up.
pub fn Harbor.turns(self) -> List<Text> {
  @board().turns.map(turn => {
    sign = if turn.round is :second { "+" } else { "" }
    "{minute(turn.start.at)}-{minute(turn.end.at)} {turn.boat} {sign}{turn.boxes} {turn.status.name}"
  })
}

// Each waiting turn in the line's order, as "Auk 05:00", or as "Auk 06:40, in line 05:00" if its
// likely start isn't its line start.
pub fn Harbor.starts(self) -> List<Text> {
  @board().turns.filter(turn => turn.place is not none).map(turn => {
    sign = if turn.round is :second { "+" } else { "" }
    in_line = if turn.line_start == turn.start {
      ""
    } else {
      ", in line {minute(turn.line_start.at)}"
    }

    "{turn.boat}{sign} {minute(turn.start.at)}{in_line}"
  })
}

fn minute(at: Moment) -> Text {
  read = time.time_of_day(at)
  "{read.hour.zero_pad(2)}:{read.minute.zero_pad(2)}"
}

pub fn Harbor.last_entry(self) -> Text {
  copy @crew.send(Server.logbook.page(march(2), "")).lines[0].text
}

pub fn reserve(boat: Skipper, boxes: Boxes, expected: Str? = none) {
  boat.client.send(Server.line.reserve(march(2), boat.boat_id, boxes, expected.map(clock)))
}
