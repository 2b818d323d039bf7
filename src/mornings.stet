// The list of mornings, and how a harbor master plans them.
import calls { Edit }
import fields
import time
import tzdata
import extra/data_table { Query, ServerPage }
import server/backend { Now, Staff, User }
import ./access
import ./harbor_clock { HarborClock }
import ./morning { Morning, Notice, Pace, Plan }
import ./state { State }

// A plan as it's typed, by the harbor's clocks.
pub data Schedule {
  opens: time.TimeOfDay,
  auction: time.TimeOfDay,
  minutes_per_box: Pace,
  zone: Text,
  notice: Notice = "",
}

pub fn Schedule.of(plan: Plan, date: time.Date) -> Schedule {
  clock = HarborClock(plan.zone, date)
  Schedule {
    opens: clock.time_of_day(plan.opens_at),
    auction: clock.time_of_day(plan.auction_at),
    minutes_per_box: plan.minutes_per_box,
    zone: plan.zone,
    notice: plan.notice,
  }
}

fn Schedule.plan_for(self, date: time.Date) -> Plan {
  clock = HarborClock(@zone, date)
  (opens_at, auction_at) = (clock.moment(@opens, "opens"), clock.moment(@auction, "auction"))
  if auction_at <= opens_at {
    fail calls.invalid("The auction has to start after the crane opens.", field: "auction")
  }

  Plan { opens_at, auction_at, minutes_per_box: @minutes_per_box, zone: @zone, notice: @notice }
}

// `boxes` counts a declaration for each boat that has no real count.
pub data Summary {
  date: time.Date,
  opens: Text,
  auction: Text,
  boats: Int,
  boxes: Int,
  is_over: Bool,
}

pub Summary is fields.Fields

// Gives the newest first.
export query list(user: User, db: State, now: Now, query: Query) -> ServerPage<Summary> {
  dates = query.page_of(access.dates(db, user).reversed())
  rows = dates.rows.map(date => summarize(date, access.morning(db, user, date), now))
  ServerPage { rows, total: dates.total, query: dates.query }
}

fn summarize(date: time.Date, morning: Morning, now: Moment) -> Summary {
  clock = HarborClock(morning.plan.zone, date)
  Summary {
    date,
    opens: clock.text(morning.plan.opens_at),
    auction: clock.text(morning.plan.auction_at),
    boats: morning.landings.size,
    boxes: morning.landings.values().sum(landing => Int(landing.count else landing.declared)),
    is_over: morning.plan.is_over(now),
  }
}

// What the form for a new morning starts with. `date` follows the last morning, if that's still
// open, and `schedule` is a copy of its own.
pub data Suggestion { date: time.Date? = none, schedule: Schedule? = none }

export query suggest(_: Staff, db: State, now: Now) -> Suggestion {
  (date, last) = db.mornings.all().reversed().limit(1).to_list().first() else return Suggestion {}
  Suggestion {
    date: if last.plan.is_over(now) { none } else { date.plus_days(1) },
    schedule: Schedule { ..Schedule.of(last.plan, date), notice: "" },
  }
}

export query zones(_: Staff) -> List<Text> { tzdata.names() }

export mutation add(
  _: Staff,
  edit db: State,
  now: Now,
  date: time.Date,
  schedule: Schedule,
) -> time.Date {
  if db.mornings.has(date) {
    fail calls.invalid("That morning is already planned.", field: "date")
  }

  plan = schedule.plan_for(date)
  if plan.auction_at <= now {
    fail calls.invalid("That auction would already have started.", field: "date")
  }

  db.mornings.insert(date, Morning { plan })
  date
}

// Everyone keeps their place, and their times follow the new plan.
export mutation change(
  staff: Staff,
  edit db: State,
  now: Now,
  date: time.Date,
  schedule: Edit<Schedule>,
) -> Schedule {
  var morning = access.open_morning(db, User.of_staff(staff), date, now)
  morning.plan = schedule.over(Schedule.of(morning.plan, date)).plan_for(date)
  if morning.plan.is_over(now) {
    fail calls.invalid("That would end the morning at once.", field: "auction")
  }

  db.mornings.put(date, morning)
  Schedule.of(morning.plan, date)
}

export mutation call_off(staff: Staff, edit db: State, now: Now, date: time.Date) {
  if not access.open_morning(db, User.of_staff(staff), date, now).landings.is_empty() {
    fail calls.invalid(
      "Boats have reserved. Tell their skippers, and take them off the line first."
    )
  }

  db.mornings.remove(date)
}
