// The boats that someone can act for in a morning, and what they can do with each.
import time
import server/backend { User }
import ../share/landing { Landing }
import ./access { LineAction }
import ./boats { mark_key }
import ./forecast { Arrivals }
import ./harbor_clock { ClockTime, HarborClock }
import ./line
import ./morning { Morning, Plan }
import ./state { Boat, State }
import ./timetable

pub data BoardBoat {
  key id: Text,
  date: time.Date,  // The morning's.
  name: Text,
  mark: Text,
  phone: Text,
  is_own: Bool,
  landing: Landing?,  // It's none if the boat isn't in the line.
  expected: ExpectedText?,
  start_at_back: ClockTime,  // Its likely start if it reserved now, or raised its declaration.
  line_start_at_back: ClockTime,
  offered: List<LineAction>,
}

// A landing's expected time, by the harbor's clocks. `text` may have a day too, which a time field
// can't take.
pub data ExpectedText { text: Text, hour_and_minute: Text }

pub fn list(
  db: State,
  user: User,
  date: time.Date,
  morning: Morning,
  clock: HarborClock,
  now: Moment,
) -> List<BoardBoat> {
  (hulls, arrivals) = (line.hulls_in(db, morning), Arrivals(morning, now))
  access.boats_to_act_for(db, user).filter_map(((id, boat)) => {
    landing = morning.landings.get(id)
    if landing is none and boat.standing is not :admitted { return none }
    BoardBoat {
      id,
      date,
      name: boat.name,
      mark: boat.mark,
      phone: access.phone(db, user, id),
      is_own: access.is_own(user, boat),
      landing,
      expected: landing?.expected_at.map(at => {
        ExpectedText { text: clock.text(at), hour_and_minute: clock.hour_and_minute(at) }
      }),
      start_at_back: clock.rounded_up(arrivals.start_at_back(id, landing?.awaited_at(now))),
      line_start_at_back: clock.rounded_up(line_start_at_back(morning, id, now)),
      offered: LineAction.all.filter(action => {
        applies(action, landing, hulls.has(mark_key(boat.mark)), morning.plan, now)
          and access.line_refusal(user, boat, landing, action) is none
      }),
    }
  })
}

fn line_start_at_back(morning: Morning, boat_id: Str, now: Moment) -> Moment {
  var others = copy morning
  _ = others.landings.swap_remove(boat_id)
  timetable.line_start(others, :first, others.last_ticket(), now)
}

fn applies(action: LineAction, found: Landing?, has_place: Bool, plan: Plan, now: Moment) -> Bool {
  if plan.is_over(now) { return false }
  landing = found else return action is :reserve and not has_place
  match action {
    :reserve => false
    :declare | :raise | :set_expected_time => landing.count is none
    :enter_count => plan.takes_counts(now)
    :clear_count => landing.count is not none and not landing.has_begun()
    :leave => not landing.has_begun()
  }
}
