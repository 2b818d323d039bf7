// Dates and times, as the tests write them.
import time
import ../mornings { Schedule }

// A scene starts on Monday 1 March, just after 09:00 UTC.
pub fn march(day: Int) -> time.Date { time.Date.of(2027, 3, day) else panic("not a day") }

// The date of the morning that scenes and plain tests play.
pub const harbor_day = march(2)

pub fn clock(text: Str) -> time.TimeOfDay { time.TimeOfDay.parse(text) else panic("not a time") }

// That time on 2 March, in UTC.
pub fn at(clock: Str) -> Moment {
  time.parse("2027-03-02T{clock}:00Z") else panic("not a time")
}

pub fn schedule(opens: Str = "04:00", auction: Str = "06:00", zone: Str = "UTC") -> Schedule {
  Schedule { opens: clock(opens), auction: clock(auction), minutes_per_box: 1.5, zone }
}
