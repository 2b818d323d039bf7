// Who did what in a morning, for settling an argument on the quay. State adds the entries itself.
import time
import server/backend { User }
import ./access
import ./account
import ./harbor_clock { HarborClock }
import ./log_entry { Change }
import ./state { State }

pub data LogLine { key id: Text, time: Text, text: Text, by: Text }

// `earlier` is the cursor of the following page, if there is one.
pub data LogPage { lines: List<LogLine>, earlier: Text? }

const page_size = 12

// Gives the newest first. The first cursor is "".
export query page(user: User, db: State, date: time.Date, cursor: Text) -> LogPage {
  clock = HarborClock(access.morning(db, user, date).plan.zone, date)
  found = db.logbook.all()
    .under(date)
    .reversed()
    .page(cursor, page_size, ((_, id), entry) => LogLine {
      id,
      time: clock.text(entry.at),
      text: describe(db, entry.change, clock),
      by: account.name_of(db, entry.user_id),
    })

  LogPage { lines: found.items, earlier: found.next }
}

fn describe(db: State, change: Change, clock: HarborClock) -> Text {
  match change {
    :plan(was, now) => log_entry.describe_plan(was, now, clock)
    :landing(id, was, now) =>
      log_entry.describe_landing(access.boat_in_line(db, id).name, was, now, clock)
  }
}
