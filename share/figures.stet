// What someone saw of a boat's landing, which the page sends with a change to it.
import time
import ./landing { Boxes, Count, Landing }

// A boat's numbers as someone saw them. A change is refused if they're out of date, so that a
// skipper who means to lower a declaration can't raise it, and lose their place.
pub data Figures { date: time.Date, boat_id: Text, declared: Boxes, count: Count? }

pub fn Figures.new(date: time.Date, boat_id: Str, landing: Landing) -> Figures {
  Figures { date, boat_id, declared: landing.declared, count: landing.count }
}

// A boat's expected time as someone saw it. It's apart from its Figures, so that a new time doesn't
// stop a count that's being entered.
pub data ExpectedTime { date: time.Date, boat_id: Text, at: Moment? }

pub fn ExpectedTime.new(date: time.Date, boat_id: Str, landing: Landing) -> ExpectedTime {
  ExpectedTime { date, boat_id, at: landing.expected_at }
}
