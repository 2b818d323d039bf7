// One boat's part in a morning: what it declared, what it really has, and the turns that cover
// that.
import calls

// Five digits would be a slip of the finger.
pub type Boxes = Int where 1 <= it <= 9_999, "Enter a number of boxes from 1 to 9,999."

// A boat can come in empty.
pub type Count = Int where 0 <= it <= 9_999, "Enter a number of boxes from 0 to 9,999."

pub type Round = first | second

pub type Stage = waiting | unloading(since: Moment) | finished(since: Moment, until: Moment)

// Within a round, the turn with the lower ticket goes first. `lift` numbers the turns as they go on
// the crane, since their times can't be relied on for that: a clock may be set back. It's 0 while a
// turn waits, and for one that started before lifts were numbered.
pub data Turn { boxes: Boxes, ticket: Int, stage: Stage = :waiting, lift: Int = 0 }

// `count` is none until the boat is at the quay. A boat that came in empty has no turns.
pub data Landing { declared: Boxes, count: Count? = none, first: Turn?, second: Turn? = none }
  // Its turns add up to exactly its real count, and until there is one, to its declaration.
  where (first?.boxes else 0) + (second?.boxes else 0) == (count else declared)
    // A first turn covers only the boxes declared.
    and (first?.boxes else 0) <= declared
    // Only a count makes a second turn, and no turn starts without one.
    and (count is not none or (second is none and first?.stage == :waiting))

pub fn Landing.reserved(declared: Boxes, ticket: Int) -> Landing {
  Landing { declared, first: Turn { boxes: declared, ticket } }
}

pub fn Landing.turn(self, round: Round) -> Turn? {
  match round {
    :first => @first
    :second => @second
  }
}

pub fn Landing.has_begun(self) -> Bool { has_started(@first) or has_started(@second) }

pub fn has_started(turn: Turn?) -> Bool { turn is some(it) and it.stage is not :waiting }

// `last_ticket` is behind everyone, and is what a raised declaration gets.
pub fn Landing.with_declaration(self, declared: Boxes, last_ticket: Int) -> Landing {
  claim never panics
  claim succeeds == (@count is none)
  claim if succeeds { result.declared == declared and result.count is none }
  claim if succeeds and declared > @declared { result.first?.ticket == last_ticket }
  claim if succeeds and declared <= @declared { result.first?.ticket == @first?.ticket }

  if @count is not none {
    fail calls.invalid("The real count is already in, so correct that instead.")
  }

  turn = @first else panic("a boat at sea has a first turn")
  Landing.reserved(declared, if declared > @declared { last_ticket } else { turn.ticket })
}

pub data CountLimits { least: Int, most: Int }

// The counts that `with_count` takes, so that the page can say so beforehand.
pub fn Landing.count_limits(self) -> CountLimits {
  if has_started(@second) {
    CountLimits { least: (@first?.boxes else 0) + 1, most: @count else never }
  } else {
    CountLimits { least: if has_started(@first) { 1 } else { 0 }, most: 9_999 }
  }
}

// The first turn only ever shrinks. Were a correction to make it grow again, it would push back the
// boats that it had brought forward. A turn that has started keeps at least one box, since it's
// the record that the boat has been on the crane.
pub fn Landing.with_count(self, count: Count, last_ticket: Int) -> Landing {
  claim never panics  // So the turns that it makes always add up.
  claim succeeds == match (has_started(@first), has_started(@second)) {
    (_, true) => (@first?.boxes else 0) < count <= (@count else 0)
    (true, false) => count > 0
    (false, false) => true
  }

  claim succeeds == (@count_limits().least <= count <= @count_limits().most)
  claim if succeeds { result.count == count and result.declared == @declared }
  claim if succeeds {
    (result.first?.boxes else 0) == min(count, @first?.boxes else 0)
  }

  claim if succeeds and result.first is some(turn) { turn.ticket == @first?.ticket }
  claim if succeeds and result.second is some(turn) and turn.boxes > (@second?.boxes else 0) {
    turn.ticket == last_ticket
  }

  // It neither starts nor undoes a turn, and leaves the recorded times alone.
  claim every round: Round {
    if succeeds {
      (result.turn(round)?.stage else :waiting) == (@turn(round)?.stage else :waiting)
    }
  }

  covered: Count = min(count, @first?.boxes else 0)
  extra: Count = count - covered
  grows = extra > (@second?.boxes else 0)
  if grows and has_started(@second) {
    fail calls.invalid(
      "The second turn has already started, so it can't take more boxes.",
      field: "count",
    )
  }

  if (covered == 0 and has_started(@first)) or (extra == 0 and has_started(@second)) {
    fail calls.invalid(
      "That leaves no boxes for a turn that has already started. Undo that turn first.",
      field: "count",
    )
  }

  second: Turn? = if grows {
    Turn { boxes: extra, ticket: last_ticket }
  } else {
    cut_to(@second, extra)
  }

  Landing { declared: @declared, count, first: cut_to(@first, covered), second }
}

fn cut_to(turn: Turn?, boxes: Count) -> Turn? { Turn { ..try turn, boxes: try Boxes.of(boxes) } }

// Takes back the count of a boat that isn't at the quay after all. It keeps its place, for no more
// boxes than it holds now.
pub fn Landing.without_count(self) -> Landing {
  claim never panics

  if @count is none { fail calls.invalid("That boat has no count to take back.") }
  if @has_begun() { fail calls.invalid("That boat has already begun unloading.") }
  turn = @first
    else fail calls.invalid("That boat has no first turn to keep. Take it off the line instead.")
  Landing.reserved(turn.boxes, turn.ticket)
}

pub fn Landing.with_stage(self, round: Round, stage: Stage, lift: Int = 0) -> Landing {
  require @count is not none and @turn(round) is not none

  turn = Turn { ..(@turn(round) else never), stage, lift }
  match round {
    :first => Landing { ..self, first: turn }
    :second => Landing { ..self, second: turn }
  }
}
