// The numbers that claims use to work out times. The code that they judge doesn't use these, so a
// slip in either can't hide in the other.
import ./morning { Plan }

// A Pace counts in hundredths of a minute.
pub const ms_per_pace_unit = 600

// How long this many boxes keep the crane.
pub spec fn length_ms(plan: Plan, boxes: Int) -> Int {
  boxes * plan.minutes_per_box.units * ms_per_pace_unit
}

// A Moment goes no further than 2^59 microseconds, some 18,000 years from now, and a sum that would
// pass that stops there.
pub spec fn capped_micros(micros: Int) -> Int { min(micros, 1 << 59) }

// The moment that's `ms` after `start`, in microseconds.
pub spec fn micros_after(start: Moment, ms: Int) -> Int {
  capped_micros(start.micros() + 1000 * ms)
}
