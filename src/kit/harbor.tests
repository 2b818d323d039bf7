// The morning of 2 March on a running server: what the crew does in it, and what its board says.
import calls { Edit, Seen }
import time
import server/scenarios { TestClient, move_clock, wait }
import ../../share/landing { Count }
import ../board { Board }
import ../line
import ../listed_turns { ListedTurn }
import ../logbook
import ../mornings { Schedule }
import ../quay { CraneConsole, CraneTurn }
import ./accounts { invited, signed_in }
import ./skippers { Skipper, skipper_of }
import ./times { clock, harbor_day, march, schedule }

pub data Harbor { crew: TestClient }

// By default it's 04:00. The crane opens at 05:00 and takes a minute for each box, and the auction
// is at 07:00. Kit is the crew. Ann's Auk and Bo's Brent haven't reserved.
pub fn new_morning(plan: Schedule? = none, now: Str = "04:00") -> (Harbor, Skipper, Skipper) {
  usual = Schedule { ..schedule(opens: "05:00", auction: "07:00"), minutes_per_box: 1 }
  _ = signed_in("admin").send(Server.mornings.add(harbor_day, plan else usual))
  harbor = Harbor { crew: invited("kit", :crew).0 }
  (auk, brent) = (skipper_of("Auk", "ann"), skipper_of("Brent", "bo"))

  // To wait through the night would leave a simulation too little time to try every fault.
  move_clock(harbor_day.at(clock(now)) - harbor.board().now.at)
  (harbor, auk, brent)
}

// The next call comes a few milliseconds after this time, which a board may round up to the next
// minute.
pub fn Harbor.wait_until(self, text: Str) { wait(harbor_day.at(clock(text)) - @board().now.at) }

// A harbor master does this.
pub fn Harbor.replan(self, change: fn(Schedule) -> Schedule) {
  was = @board().schedule
  _ = signed_in("admin").send(Server.mornings.change(harbor_day, Edit.of(was, change(was))))
}

// A harbor master plans another day in March, with the same times.
pub fn Harbor.plan_day(self, day: Int) {
  _ = signed_in("admin").send(Server.mornings.add(march(day), @board().schedule))
}

// ## What the crew does for a boat

pub fn Harbor.set_time(self, boat: Skipper, expected: Str?) {
  @crew.send(Server.line.set_expected_time(boat.time_shown_to(@crew), expected.map(clock)))
}

pub fn Harbor.count(self, boat: Skipper, count: Count) {
  @crew.send(Server.line.enter_count(boat.figures_shown_to(@crew), count))
}

pub fn Harbor.clear(self, boat: Skipper) {
  @crew.send(Server.line.clear_count(boat.figures_shown_to(@crew)))
}

pub fn Harbor.take_off(self, boat: Skipper) {
  @crew.send(Server.line.leave(boat.figures_shown_to(@crew)))
}

// ## What the crew does at the crane

// Starts the turn that's next up, either now or `at` that time.
pub fn Harbor.start(self, at: Str? = none) {
  if at is some(text) { @wait_until(text) }
  @crew.send(Server.quay.start(@next_turn()))
}

pub fn Harbor.finish(self, at: Str? = none) {
  if at is some(text) { @wait_until(text) }
  @crew.send(Server.quay.finish(@latest_turn()))
}

pub fn Harbor.undo(self) { @crew.send(Server.quay.undo(@latest_turn())) }

// The crane takes a turn between each of these times and the next.
pub fn Harbor.unload(self, times: [Str]) {
  for i in 1..times.size {
    @start(times[i - 1])
    @finish(times[i])
  }
}

// ## What the crew's board says

pub fn Harbor.board(self) -> Board { @crew.send(Server.board.on_date(harbor_day)) }

pub fn Harbor.console(self) -> CraneConsole { @board().console else panic("not crew") }

pub fn Harbor.next_turn(self) -> Seen<CraneTurn> {
  Seen.of((@console().next else panic("none is next")).seen)
}

pub fn Harbor.latest_turn(self) -> Seen<CraneTurn> {
  Seen.of((@console().latest else panic("none has started")).seen)
}

// The turn that's next up, as "Auk's second".
pub fn Harbor.offered(self) -> Text? {
  @console().next.map(it => "{it.listed.boat}'s {it.listed.round.name}")
}

pub fn Harbor.expected_at(self, boat: Skipper) -> Moment? { boat.time_shown_to(@crew).value.at }

// Each turn as "05:00-05:20 Auk 20 finished", with a plus sign before the boxes of a second turn.
// A call takes a few milliseconds, so these times aren't rounded up.
pub fn Harbor.turns(self) -> List<Text> {
  @board().turns.map(turn => {
    times = "{minute(turn.start.at)}-{minute(turn.end.at)}"
    "{times} {turn.boat} {sign(turn)}{turn.boxes} {turn.status.name}"
  })
}

// The same with no times or statuses, as "Auk 20".
pub fn Harbor.order(self) -> List<Text> {
  @board().turns.map(turn => "{turn.boat} {sign(turn)}{turn.boxes}")
}

// Each waiting turn in the line's order, as "Auk 05:00", or as "Auk 06:40, in line 05:00" if its
// likely start isn't its line start.
pub fn Harbor.starts(self) -> List<Text> {
  @board().turns.filter(turn => turn.place is not none).map(turn => {
    likely = "{turn.boat}{sign(turn)} {minute(turn.start.at)}"
    if turn.line_start == turn.start { return likely }
    "{likely}, in line {minute(turn.line_start.at)}"
  })
}

pub fn Harbor.last_entry(self) -> Text {
  copy @crew.send(Server.logbook.page(harbor_day, "")).lines[0].text
}

fn sign(turn: ListedTurn) -> Str {
  if turn.round is :second { "+" } else { "" }
}

fn minute(at: Moment) -> Text {
  read = time.time_of_day(at)
  "{read.hour.zero_pad(2)}:{read.minute.zero_pad(2)}"
}
