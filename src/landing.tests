const last = 9

fn twenty() -> Landing { Landing.reserved(20, 1) }

// The boxes in its first and second turns.
fn split(landing: Landing) -> (Int, Int) {
  (landing.first?.boxes else 0, landing.second?.boxes else 0)
}

expect split(twenty().with_count(20, last)) == (20, 0)
expect split(twenty().with_count(21, last)) == (20, 1)
expect split(twenty().with_count(19, last)) == (19, 0)
expect twenty().with_count(0, last) == Landing { declared: 20, count: 0, first: none }

test "raising a declaration costs the place, and lowering or repeating it doesn't" {
  expect twenty().with_declaration(21, last).first?.ticket == last
  expect twenty().with_declaration(each(19, 20), last).first?.ticket == 1
  expect twenty().with_declaration(5, last).with_declaration(20, last).first?.ticket == last
}

test "a corrected count never makes the first turn grow back" {
  expect split(twenty().with_count(2, 5).with_count(20, last)) == (2, 18)
  expect split(twenty().with_count(0, 5).with_count(20, last)) == (0, 20)
  expect split(twenty().with_count(2, 5).without_count().with_count(20, last)) == (2, 18)
}

test "a second turn goes to the end again if it grows, and stays put if it shrinks" {
  over = twenty().with_count(30, 5)
  expect over.with_count(31, last).second == Turn { boxes: 11, ticket: last }
  expect over.with_count(29, last).second == Turn { boxes: 9, ticket: 5 }
  expect over.with_count(30, last) == over
  expect over.with_count(15, last).second is none
}

test "a second turn that has started can shrink, but not grow" {
  begun = twenty().with_count(30, 5).with_stage(:second, :unloading(Moment.epoch()))
  expect split(begun.with_count(28, last)) == (20, 8)
  expect begun.with_count(31, last) fails e and e.message.contains("already started")
}

test "a corrected count can't wipe out a turn that has started" {
  stage = each(Stage.unloading(Moment.epoch()), Stage.finished(Moment.epoch(), Moment.epoch() + 1m))
  begun = twenty().with_count(30, 5).with_stage(:first, stage)
  expect begun.with_count(0, last) fails e and e.message.contains("Undo that turn first")
  expect begun.with_count(1, last).first == Turn { boxes: 1, ticket: 1, stage }

  both = begun.with_stage(:second, stage)
  expect both.with_count(20, last) fails e and e.message.contains("Undo that turn first")
  expect both.with_count(21, last).second == Turn { boxes: 1, ticket: 5, stage }
}

test "a count closes the declaration, and can be taken back until unloading begins" {
  counted = twenty().with_count(30, 5)
  expect counted.with_declaration(30, last) fails e and e.message.contains("already in")
  expect counted.without_count() == twenty()
  expect counted.with_stage(:first, :unloading(Moment.epoch())).without_count() fails _
  expect twenty().without_count() fails _
  expect twenty().with_count(0, last).without_count() fails _
}
