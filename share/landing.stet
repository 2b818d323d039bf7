// One boat's part in a morning: what it declared, what it really has, and the turns that cover
// that. The page uses this too, to say what a change will do. So whoever may act for a boat is sent
// all of its Landing.
import calls

// Five digits would be a slip of the finger.
pub type Boxes = Int where 1 <= it <= 9_999, "Enter a number of boxes from 1 to 9,999."

// A boat can come in empty.
pub type Count = Int where 0 <= it <= 9_999, "Enter a number of boxes from 0 to 9,999."

pub type Round = first | second

pub type Stage = waiting | unloading(since: Moment) | finished(since: Moment, until: Moment)

// Within a round, the turn with the lower ticket goes first. `lift` numbers the turns as they go on
// the crane, since their times can't be relied on for that: a clock may be set back. It's 0 while a
// turn waits, and for one that started before lifts were numbered.
//
// `taken_off` is how many boxes fewer a first turn holds than when it started. It can take those
// back once it has finished.
pub data Turn {
  boxes: Count,
  ticket: Int,
  stage: Stage = :waiting,
  lift: Int = 0,
  taken_off: Count = 0,
}
  // Only a finished turn can be empty, since it's the record that the boat was on the crane.
  where (boxes > 0 or stage is :finished(_, _)) and (taken_off == 0 or stage is not :waiting)

// `count` is none until the boat is at the quay. A boat that came in empty has no turn to wait for.
// If a count has cost it its first turn, `kept_ticket` holds that place until it's cleared.
// `expected_at` is when it said that it would be in. A count leaves that here, for if it's cleared.
pub data Landing {
  declared: Boxes,
  count: Count? = none,
  first: Turn?,
  second: Turn? = none,
  kept_ticket: Int? = none,
  expected_at: Moment? = none,
}
  // Its turns add up to exactly its real count, and until there is one, to its declaration.
  where (first?.boxes else 0) + (second?.boxes else 0) == (count else declared)
    // A first turn covers only the boxes declared.
    and (first?.boxes else 0) + (first?.taken_off else 0) <= declared
    // Only a count makes a second turn, and no turn starts without one.
    and (count is not none or (second is none and first?.stage == :waiting))

pub fn Landing.reserved(declared: Boxes, ticket: Int, expected_at: Moment? = none) -> Landing {
  Landing { declared, first: Turn { boxes: declared, ticket }, expected_at }
}

pub fn Landing.turn(self, round: Round) -> Turn? {
  match round {
    :first => @first
    :second => @second
  }
}

// Its first turn's ticket, even if a count has taken that turn away. It's none only if that count
// was saved before tickets were kept.
pub fn Landing.held_ticket(self) -> Int? {
  if @first is some(turn) { turn.ticket } else { @kept_ticket }
}

// When a boat at sea is expected. It's none if the boat is in, gave no time or is overdue.
pub fn Landing.awaited_at(self, now: Moment) -> Moment? {
  at = try @expected_at
  if @count is none and at >= now { at } else { none }
}

// It's 0 if there's no such turn.
pub fn Landing.boxes_in(self, round: Round) -> Count { @turn(round)?.boxes else 0 }

pub fn Landing.has_begun(self) -> Bool { has_started(@first) or has_started(@second) }

pub fn Landing.has_turn_left(self) -> Bool {
  [@first, @second].any(turn => turn is not none and not is_finished(turn))
}

pub fn has_started(turn: Turn?) -> Bool { turn is some(it) and it.stage is not :waiting }

pub fn is_unloading(turn: Turn?) -> Bool { turn?.stage is some(:unloading(_)) }

pub fn is_finished(turn: Turn?) -> Bool { turn?.stage is some(:finished(_, _)) }

// `last_ticket` is behind everyone, and is what a raised declaration gets.
pub fn Landing.with_declaration(self, declared: Boxes, last_ticket: Int) -> Landing {
  claim never panics
  claim succeeds == (@count is none)
  claim if succeeds { result.declared == declared and result.count is none }
  claim if succeeds and declared > @declared { result.first?.ticket == last_ticket }
  claim if succeeds and declared <= @declared { result.first?.ticket == @first?.ticket }

  if @count is not none {
    fail calls.invalid("The real count is already in, so correct that instead.")
  }

  turn = @first else panic("a boat at sea has a first turn")
  ticket = if declared > @declared { last_ticket } else { turn.ticket }
  Landing.reserved(declared, ticket, expected_at: @expected_at)
}

pub fn Landing.with_expected_time(self, expected_at: Moment?) -> Landing {
  claim succeeds == (@count is none)
  claim if succeeds { result == Landing { ..self, expected_at } }

  if @count is not none {
    fail calls.invalid("That boat is already in, so its expected time can't change.")
  }

  Landing { ..self, expected_at }
}

// The most of a count that the first turn takes. Until it has finished it only shrinks, since to
// grow again would push back the boats that it had brought forward.
fn Landing.first_turn_limit(self) -> Count {
  turn = @first else return 0
  if is_finished(turn) { turn.boxes + turn.taken_off } else { turn.boxes }
}

// How many of a count's boxes the first turn covers, and how many are left for the second.
pub data Shares { covered: Count, extra: Count }

pub fn Landing.shares_of(self, count: Count) -> Shares {
  covered: Count = min(count, @first_turn_limit())
  Shares { covered, extra: count - covered }
}

pub data CountLimits { least: Int, most: Int }

// The counts that `with_count` takes, so that the page can say so beforehand.
pub fn Landing.count_limits(self) -> CountLimits {
  if @second is some(turn) and is_unloading(turn) {
    CountLimits { least: @first_turn_limit() + 1, most: @first_turn_limit() + turn.boxes }
  } else {
    CountLimits { least: if is_unloading(@first) { 1 } else { 0 }, most: 9_999 }
  }
}

// Fills the first turn, and gives the rest to the second.
pub fn Landing.with_count(self, count: Count, last_ticket: Int) -> Landing {
  spec regained = if @first?.stage is some(:finished(_, _)) { @first?.taken_off else 0 } else { 0 }
  spec in_first = min(count, (@first?.boxes else 0) + regained)

  claim never panics  // So the turns that it makes always add up.
  claim fails
    == (@first?.stage is some(:unloading(_)) and count == 0
      or @second?.stage is some(:unloading(_))
        and not (0 < count - in_first <= (@second?.boxes else 0)))

  claim succeeds == (@count_limits().least <= count <= @count_limits().most)
  claim if succeeds { result.count == count and result.declared == @declared }
  claim if succeeds { (result.first?.boxes else 0) == in_first }
  claim if succeeds and result.first is some(turn) { turn.ticket == @first?.ticket }
  claim if succeeds { result.held_ticket() == @held_ticket() }
  claim if succeeds and result.second is some(turn) and turn.boxes > (@second?.boxes else 0) {
    turn.ticket == if is_finished(@second) { @second?.ticket } else { some(last_ticket) }
  }

  // It neither starts nor undoes a turn, and leaves the recorded times alone.
  claim every round: Round {
    if succeeds {
      (result.turn(round)?.stage else :waiting) == (@turn(round)?.stage else :waiting)
    }
  }

  Shares { covered, extra } = @shares_of(count)
  if (covered == 0 and is_unloading(@first)) or (extra == 0 and is_unloading(@second)) {
    fail calls.invalid(
      "That would empty the turn that's on the crane. Finish or undo that turn first.",
      field: "count",
    )
  }

  grows = extra > @boxes_in(:second)
  if grows and is_unloading(@second) {
    fail calls.invalid(
      "That would enlarge the turn that's on the crane. Finish or undo that turn first.",
      field: "count",
    )
  }

  first: Turn? = if @first is some(turn) and has_started(turn) {
    Turn { ..turn, boxes: covered, taken_off: turn.boxes + turn.taken_off - covered }
  } else {
    resized(@first, covered)
  }

  second: Turn? = if grows and not is_finished(@second) {
    Turn { boxes: extra, ticket: last_ticket }
  } else {
    resized(@second, extra)
  }

  Landing {
    ..self,
    count,
    first,
    second,
    kept_ticket: if first is none { @held_ticket() } else { none },
  }
}

// A waiting turn that's left with no boxes is given up.
fn resized(turn: Turn?, boxes: Count) -> Turn? {
  if boxes == 0 and not has_started(turn) { return none }
  Turn { ..try turn, boxes }
}

// Once a boat's first turn has finished, no slip changes how its real count is shared out.
pub proof fn real_count_undoes_a_slip(landing: Landing, slip: Count, real: Count, ticket: Int) {
  require is_finished(landing.first) and not is_unloading(landing.second)

  claim {
    (direct, mended) =
      (landing.with_count(real, ticket), landing.with_count(slip, ticket).with_count(real, ticket))
    mended.first == direct.first and mended.second?.boxes == direct.second?.boxes
  } catch _ {
    false
  }
}

// Clears a count, with any corrections to it. The boat is at sea again, with the declaration,
// the place and the expected time that it had. If that place wasn't kept, it gets `last_ticket`.
pub fn Landing.with_count_cleared(self, last_ticket: Int) -> Landing {
  claim never panics
  claim succeeds == (@count is not none and not @has_begun())
  claim if succeeds {
    result.count is none
      and result.declared == @declared
      and result.first == Turn { boxes: @declared, ticket: @held_ticket() else last_ticket }
      and result.second is none
  }

  if @count is none { fail calls.invalid("That boat has no count to take back.") }
  if @has_begun() { fail calls.invalid("That boat has already begun unloading.") }
  Landing.reserved(@declared, @held_ticket() else last_ticket, expected_at: @expected_at)
}

pub fn Landing.with_stage(self, round: Round, stage: Stage, lift: Int = 0) -> Landing {
  require @count is not none and (@turn(round)?.boxes else 0) > 0

  was = @turn(round) else never
  taken_off: Count = if stage is :waiting { 0 } else { was.taken_off }
  turn = Turn { ..was, stage, lift, taken_off }
  match round {
    :first => Landing { ..self, first: turn }
    :second => Landing { ..self, second: turn }
  }
}

pub fn Landing.without_empty_turn(self, round: Round) -> Landing {
  require @turn(round)?.boxes == 0

  match round {
    :first => Landing { ..self, first: none, kept_ticket: @held_ticket() }
    :second => Landing { ..self, second: none }
  }
}
