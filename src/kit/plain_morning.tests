// A morning as a plain value, for testing the rules with no server.
import time
import ../morning { Morning, Plan }
import ../timetable { slots }
import ./times { at }

// The crane opens at 04:00 and takes a minute and a half for each box. The auction is at 06:00.
// Auk has declared 20 boxes, Brent 10 and Coot 30.
pub fn three_boats() -> Morning {
  var morning = Morning {
    plan: Plan { opens_at: at("04:00"), auction_at: at("06:00"), minutes_per_box: 1.5 },
  }

  morning.reserve("auk", 20)
  morning.reserve("brent", 10)
  morning.reserve("coot", 30)
  morning
}

// Each turn as "04:00 auk 20", with a plus sign before the boxes of a second turn.
pub fn line(morning: Morning, now: Str = "03:00") -> List<Text> {
  slots(morning, at(now)).map(slot => {
    start = time.time_of_day(slot.start)
    sign = if slot.round is :second { "+" } else { "" }
    "{start.hour.zero_pad(2)}:{start.minute.zero_pad(2)} {slot.boat} {sign}{slot.turn.boxes}"
  })
}
