// How the page words things that several screens show.
import locale
import ../../share/landing { Round }
import ../../src/harbor_clock { ClockTime }
import ../../src/listed_turns { ListedTurn }
import ../../src/morning { Pace }
import ../../src/roles { Role }

pub table role_title(role: Role) -> Str {
  :skipper       => "Skipper"
  :crew          => "Quay crew"
  :harbor_master => "Harbor master"
}

pub fn pace(minutes_per_box: Pace) -> Text {
  "{locale.number(minutes_per_box)} {if minutes_per_box == 1 { "minute" } else { "minutes" }} per box"
}

// Follows a turn's number of boxes, and says where that came from.
pub fn boxes_note(turn: ListedTurn) -> Text {
  count = turn.count else return "declared"
  if turn.round is :second {
    "extra, of {count} counted"
  } else if count > turn.boxes {
    "of {count} counted"
  } else if count < turn.declared {
    "of {turn.declared} declared"
  } else {
    "counted"
  }
}

pub fn boxes(count: Int) -> Text { count.with_noun("box", "boxes") }

// It's none if the two read the same, so that the time is shown once. A boat that stays alongside
// moves second turns off their line starts even with every boat in.
pub fn line_start_note(round: Round, likely: ClockTime, line_start: ClockTime) -> Text? {
  if line_start.text == likely.text { return none }
  match round {
    :first => "{line_start.text} if every boat is in"
    :second => "{line_start.text} if turns go in order"
  }
}

pub fn lateness(turn: ListedTurn) -> Text {
  "{if turn.status is :finished { "Missed" } else { "Misses" }} the auction by {turn.minutes_late.with_commas()} min"
}
