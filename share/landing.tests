const last = 9

fn twenty() -> Landing { Landing.reserved(20, 1) }

// The boxes in its first and second turns.
fn split(landing: Landing) -> (Int, Int) {
  (landing.first?.boxes else 0, landing.second?.boxes else 0)
}

expect split(twenty().with_count(20, last)) == (20, 0)
expect split(twenty().with_count(21, last)) == (20, 1)
expect split(twenty().with_count(19, last)) == (19, 0)

expect twenty().with_count(0, last)
  == Landing { declared: 20, count: 0, first: none, kept_ticket: 1 }

test "raising a declaration costs the place, and lowering or repeating it doesn't" {
  expect twenty().with_declaration(21, last).first?.ticket == last
  expect twenty().with_declaration(each(19, 20), last).first?.ticket == 1
  expect twenty().with_declaration(5, last).with_declaration(20, last).first?.ticket == last
}

test "a corrected count never makes a waiting first turn grow back" {
  expect split(twenty().with_count(2, 5).with_count(20, last)) == (2, 18)
  expect split(twenty().with_count(0, 5).with_count(20, last)) == (0, 20)
}

test "a second turn goes to the end again if it grows, and stays put if it shrinks" {
  over = twenty().with_count(30, 5)
  expect over.with_count(31, last).second == Turn { boxes: 11, ticket: last }
  expect over.with_count(29, last).second == Turn { boxes: 9, ticket: 5 }
  expect over.with_count(30, last) == over
  expect over.with_count(15, last).second is none
}

test "a second turn that's on the crane can shrink, but not grow" {
  begun = twenty().with_count(30, 5).with_stage(:second, :unloading(Moment.epoch()))
  expect split(begun.with_count(28, last)) == (20, 8)
  expect begun.with_count(31, last) fails e and e.message.contains("would enlarge")
}

const lifting = Stage.unloading(Moment.epoch())
const done = Stage.finished(Moment.epoch(), Moment.epoch() + 1m)

test "a corrected count can't empty the turn that's on the crane" {
  begun = twenty().with_count(30, 5).with_stage(:first, lifting)
  expect begun.with_count(0, last) fails e and e.message.contains("would empty")
  expect begun.with_count(1, last).first
    == Turn { boxes: 1, ticket: 1, stage: lifting, taken_off: 19 }

  both = begun.with_stage(:first, done).with_stage(:second, lifting)
  expect both.with_count(20, last) fails e and e.message.contains("would empty")
  expect both.with_count(21, last).second == Turn { boxes: 1, ticket: 5, stage: lifting }
}

test "finished turns take any count, and keep their tickets" {
  both = twenty().with_count(30, 5).with_stage(:first, done).with_stage(:second, done)
  empty = both.with_count(0, last)
  expect (empty.first?.stage, empty.second?.stage) == (some(done), some(done))
  expect empty.with_count(9_999, last).second == Turn { boxes: 9_979, ticket: 5, stage: done }
  expect empty.with_count(30, last) == both
}

test "the count that's saved is refused again if sharing it out would empty the turn on the crane" {
  slipped =
    twenty().with_count(20, 5).with_stage(:first, lifting).with_count(2, 5).with_count(20, 5)
  both = slipped.with_stage(:first, done).with_stage(:second, lifting)
  expect both.with_count(20, last) fails e and e.message.contains("would empty")
  expect split(both.with_count(21, last)) == (20, 1)
  expect both.with_count(39, last) fails e and e.message.contains("would enlarge")
}

test "a first turn that goes back in the line is measured from its next start" {
  shrunk = twenty().with_count(20, 5).with_stage(:first, done).with_count(2, 5)
  expect split(shrunk.with_stage(:first, lifting).with_stage(:first, done).with_count(20, last))
    == (20, 0)
  expect split(shrunk.with_stage(:first, :waiting).with_stage(:first, done).with_count(20, last))
    == (2, 18)
}

test "a finished turn that an earlier release saved grows back to what it held then" {
  saved = Landing { declared: 20, count: 15, first: Turn { boxes: 15, ticket: 1, stage: done } }
  expect split(saved.with_count(2, last).with_count(20, last)) == (15, 5)
}

test "a count closes the declaration, and can be cleared until unloading begins" {
  counted = twenty().with_count(30, 5)
  expect counted.with_declaration(30, last) fails e and e.message.contains("already in")
  expect counted.with_count_cleared(last) == twenty()
  expect counted.with_stage(:first, :unloading(Moment.epoch())).with_count_cleared(last) fails _
  expect twenty().with_count_cleared(last) fails _
}

test "clearing a count gives back the declaration and the place, however it was corrected" {
  counted = twenty().with_count(Count.of(each(0, 2, 30)) else never, 5)
  expect counted.with_count_cleared(last) == twenty()
  expect counted.with_count(Count.of(each(0, 2, 30)) else never, 6).with_count_cleared(last)
    == twenty()
}

test "a boat whose empty first turn was undone gets its place back too" {
  empty = twenty().with_count(20, 5).with_stage(:first, done).with_count(0, 5)
  expect empty.with_count_cleared(last) fails e and e.message.contains("begun unloading")
  expect empty.without_empty_turn(:first).with_count_cleared(last) == twenty()
}

test "a boat whose 0 was saved by an earlier release goes to the back when that's cleared" {
  saved = Landing { declared: 20, count: 0, first: none }
  expect each(saved, saved.with_count(0, 5), saved.with_count(7, 5)).with_count_cleared(last)
    == Landing.reserved(20, last)
}
