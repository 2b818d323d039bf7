// The stretch of time that a morning's drawing covers, and the times that are marked along it.
import ./harbor_clock { ClockTime, HarborClock }
import ./listed_turns { ListedTurn }
import ./morning { Plan }

pub data TimeScale { from: Moment, to: Moment, ticks: List<ClockTime> }

const max_ticks = 6  // This many labels fit across a phone.

pub fn TimeScale.new(plan: Plan, turns: [ListedTurn], clock: HarborClock) -> TimeScale {
  drawn = turns.filter(turn => turn.status is not :left_undone)
  from = min(plan.opens_at, drawn.map(turn => turn.start.at).min() else plan.opens_at)
  last = max(plan.auction_at, drawn.map(turn => turn.end.at).max() else plan.auction_at)
  to = last + 10m
  TimeScale { from, to, ticks: ticks(from, to, clock) }
}

// They fall on the harbor's hours and half hours. A morning that runs on for days has none.
fn ticks(from: Moment, to: Moment, clock: HarborClock) -> List<ClockTime> {
  step = [30m, 1h, 2h, 4h].first_where(it => (to - from) / it < max_ticks) else return []
  since_midnight = clock.time_of_day(from).ms_since_midnight() * 1ms
  var at = from + (since_midnight.round_up(step) - since_midnight), found = List<ClockTime>()
  while at < to {
    found.push(ClockTime { at, text: clock.hour_and_minute(at) })
    at += step
  }

  found
}
