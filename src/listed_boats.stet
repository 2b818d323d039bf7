// The boats that someone can act for in a morning, and what they can do with each.
import time
import server/backend { User }
import ../share/landing { CountLimits, Landing, Stage }
import ./access { LineAction }
import ./boats { mark_key }
import ./forecast { Arrivals }
import ./harbor_clock { ClockTime, HarborClock }
import ./line { ExpectedTime, Figures }
import ./morning { Morning, Plan }
import ./state { Boat, State }
import ./timetable

pub data BoardBoat {
  key id: Text,
  name: Text,
  mark: Text,
  phone: Text,
  is_own: Bool,
  figures: Figures?,  // It's none if the boat isn't in the line.
  expected: ExpectedTime,
  expected_text: Text?,
  expected_hour_and_minute: Text?,  // For a time field. `expected_text` may have a day too.
  first_turn_boxes: Int,
  second_turn_boxes: Int,
  first_turn_stage: Stage?,  // It's none if there's no such turn.
  second_turn_stage: Stage?,
  first_turn_limit: Int,  // The most of a count that the first turn would take.
  count_limits: CountLimits?,
  is_place_kept: Bool,       // If it isn't, clearing the count sends the boat to the back.
  start_at_back: ClockTime,  // Its likely start if it reserved now, or raised its declaration.
  line_start_at_back: ClockTime,
  offered: List<LineAction>,
}

pub fn list(
  db: State,
  user: User,
  date: time.Date,
  morning: Morning,
  clock: HarborClock,
  now: Moment,
) -> List<BoardBoat> {
  (hulls, arrivals) = (line.hulls_in(db, morning), Arrivals(morning, now))
  access.boats_to_act_for(db, user).filter_map(((id, boat)) => {
    landing = morning.landings.get(id)
    if landing is none and boat.standing is not :admitted { return none }
    BoardBoat {
      id,
      name: boat.name,
      mark: boat.mark,
      phone: access.phone(db, user, id),
      is_own: access.is_own(user, boat),
      figures: landing.map(it => Figures(date, id, it)),
      expected: ExpectedTime { date, boat_id: id, at: landing?.expected_at },
      expected_text: landing?.expected_at.map(at => clock.text(at)),
      expected_hour_and_minute: landing?.expected_at.map(at => clock.hour_and_minute(at)),
      first_turn_boxes: landing?.first?.boxes else 0,
      second_turn_boxes: landing?.second?.boxes else 0,
      first_turn_stage: landing?.first?.stage,
      second_turn_stage: landing?.second?.stage,
      first_turn_limit: landing?.first_turn_limit() else 0,
      count_limits: landing.map(it => it.count_limits()),
      is_place_kept: landing?.held_ticket() is not none,
      start_at_back: clock.rounded_up(arrivals.start_at_back(id, landing?.awaited_at(now))),
      line_start_at_back: clock.rounded_up(line_start_at_back(morning, id, now)),
      offered: LineAction.all.filter(action => {
        applies(action, landing, hulls.has(mark_key(boat.mark)), morning.plan, now)
          and access.line_refusal(user, boat, landing, action) is none
      }),
    }
  })
}

fn line_start_at_back(morning: Morning, boat_id: Str, now: Moment) -> Moment {
  var others = copy morning
  _ = others.landings.swap_remove(boat_id)
  timetable.line_start(others, :first, others.last_ticket(), now)
}

fn applies(action: LineAction, found: Landing?, has_place: Bool, plan: Plan, now: Moment) -> Bool {
  if plan.is_over(now) { return false }
  landing = found else return action is :reserve and not has_place
  match action {
    :reserve => false
    :declare | :raise | :set_expected_time => landing.count is none
    :enter_count => plan.takes_counts(now)
    :clear_count => landing.count is not none and not landing.has_begun()
    :leave => not landing.has_begun()
  }
}
