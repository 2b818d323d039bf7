// Times as the harbor's clocks show them, whatever zone a reader's device is in.
import calls
import time
import tzdata
import zone { LocalTime, Zone }
import ./claim_units { capped_micros }

pub type HarborClock { zone: Zone, date: time.Date }

// `date` is the morning's.
pub fn HarborClock.new(zone_name: Str, date: time.Date) -> HarborClock {
  zone = tzdata.load(zone_name)
    else fail calls.invalid("Choose a time zone from the list.", field: "zone")
  HarborClock { zone, date }
}

// A time that the clocks repeat is taken the first time. A refusal is shown at `field`.
pub fn HarborClock.moment(self, time_of_day: time.TimeOfDay, field: Str) -> Moment {
  match @zone.to_moment(LocalTime { date: @date, time: time_of_day }) {
    :unique(at) | :ambiguous(at, _) => at
    :skipped(_, _) =>
      fail calls.invalid("The clocks go forward past that time on that day.", field: field)
  }
}

pub fn HarborClock.time_of_day(self, at: Moment) -> time.TimeOfDay { @zone.to_local(at).time }

pub fn HarborClock.hour_and_minute(self, at: Moment) -> Text { @zone.format("%H:%M", at) }

// Gives "04:30", or "Mon 1 Mar 22:15" for a time on any day but the morning's.
pub fn HarborClock.text(self, at: Moment) -> Text {
  if @zone.to_local(at).date == @date {
    @hour_and_minute(at)
  } else {
    @zone.format("%a %-d %b %H:%M", at)
  }
}

pub data ClockTime { at: Moment, text: Text }

pub fn HarborClock.reading(self, at: Moment) -> ClockTime { ClockTime { at, text: @text(at) } }

// Its text is rounded up to the minute, so a turn that's seconds late doesn't seem to be on the
// dot.
pub fn HarborClock.rounded_up(self, at: Moment) -> ClockTime {
  ClockTime { at, text: @text(next_whole_minute(at)) }
}

// A whole minute is left as it is.
pub fn next_whole_minute(at: Moment) -> Moment {
  claim result.micros() == capped_micros(at.micros().ceil_div(60_000_000) * 60_000_000)

  Moment.epoch() + (at - Moment.epoch()).round_up(1m)
}
