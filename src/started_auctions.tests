// Which morning someone is led to, and what they're told, once an auction has started.
import test_tabs { BrowserTab, css }
import server/scenarios { wait }
import ./kit/accounts { signed_in }
import ./kit/harbor { Harbor, new_morning }
import ./kit/page { rows }
import ./kit/skippers { Skipper, admitted_boat }
import ./kit/times { clock, march }
import ./main { play }
import ./mornings { Schedule }
import ./board

const tuesday = "Tuesday, March 2, 2027"
const wednesday = "Wednesday, March 3, 2027"
const started = "Tuesday's auction started at 07:00. This reserves a turn for Tuesday, Mar 2."

// It has Tuesday's times.
fn plan_day(harbor: Harbor, day: Int) {
  _ = signed_in("admin").send(Server.mornings.add(march(day), harbor.board().schedule))
}

// Auk has reserved for Tuesday, and never comes.
fn auk_never_comes() -> (Harbor, Skipper, Skipper) {
  (harbor, auk, brent) = new_morning()
  auk.reserve(20)
  (harbor, auk, brent)
}

fn day_shown(tab: BrowserTab) -> Text { tab.texts(css("h1")).join("") }

// The warning, and then any link that it has.
fn warning(tab: BrowserTab) -> Text { tab.texts(css("form .auction-started :is(p, a)")).join(" ") }

test "a boat that never comes doesn't keep another skipper on that morning"
    with scenarios, test_tabs {
  play(() => {
    (harbor, auk, brent) = auk_never_comes()
    plan_day(harbor, 3)
    harbor.wait_until("16:00")
    tab = brent.client.open_tab("/")
    expect day_shown(tab) == wednesday and warning(tab).is_empty()
    tab.type("Boxes you expect", "10")
    tab.click("Reserve a turn")
    expect rows(tab) == ["05:00-05:10 Brent 10 At sea, In time"]
    expect harbor.board().turns.map(it => copy it.boat) == ["Auk"]
    expect day_shown(auk.client.open_tab("/", browser: "phone")) == tuesday
    expect day_shown(harbor.crew.open_tab("/", browser: "quay")) == tuesday
  })
}

test "a skipper is warned from the auction's start, and moved on an hour later"
    with scenarios, test_tabs {
  play(() => {
    (harbor, _, brent) = auk_never_comes()
    plan_day(harbor, 3)
    for (at, day, said) in [
      ("06:59", tuesday, ""),
      ("07:59", tuesday, "{started} Go to Wednesday, Mar 3"),
      ("08:00", wednesday, ""),
    ] {
      harbor.wait_until(at)
      tab = brent.client.open_tab("/")
      expect day_shown(tab) == day and warning(tab) == said
      tab.close()
    }
  })
}

test "with no later morning, both forms warn with no link, and still reserve"
    with scenarios, test_tabs {
  play(() => {
    (harbor, _, brent) = auk_never_comes()
    harbor.wait_until("16:00")
    (bos, kits) = (brent.client.open_tab("/"), harbor.crew.open_tab("/", browser: "quay"))
    kits.click("Add a boat")
    for tab in [bos, kits] { expect day_shown(tab) == tuesday and warning(tab) == started }
    bos.type("Boxes you expect", "10")
    bos.click("Reserve a turn")
    expect bos.has_text(css(".own-turn"), "Number 2 in line.")
  })
}

// ## Whoever looks, and whenever they press

table Progress     | has_turn_left: Bool {
  not_reserved     | false
  at_sea           | true
  came_in_empty    | false
  on_crane         | true
  finished         | false
  second_turn_left | true
}

fn get_as_far_as(progress: Progress, harbor: Harbor, boat: Skipper) {
  if progress is :not_reserved { return }
  boat.reserve(10)
  if progress is :at_sea { return }
  if progress is :came_in_empty { return harbor.count(boat, 0) }
  harbor.count(boat, if progress is :second_turn_left { 30 } else { 10 })
  harbor.start("05:00")
  if progress is not :on_crane { harbor.finish("05:10") }
}

test "a morning only stays on the first screen of someone who still has business in it"
    with scenarios {
  set_time_limit(5m)
  play(() => {
    (harbor, auk, brent) = new_morning()
    (is_auk_awaited, next_day) = (each(true, false), each(none, some(3), some(5)))
    progress = Progress.all[each(0..Progress.all.size)]
    if is_auk_awaited { auk.reserve(20) }
    if next_day is some(day) {
      for later in [day, day + 1] { plan_day(harbor, later) }
    }

    // It's their second boat that's in the line.
    tern = Skipper { client: brent.client, boat_id: admitted_boat(brent.client, "Tern") }
    get_as_far_as(progress, harbor, tern)
    has_work = progress.has_turn_left or is_auk_awaited
    for at in ["07:59:59", "08:00", "18:59"] {
      harbor.wait_until(at)
      for (client, has_business) in [
        (brent.client, progress.has_turn_left),
        (harbor.crew, has_work),
        (signed_in("admin"), has_work),
      ] {
        day = if at == "07:59:59" or has_business { 2 } else { next_day else 2 }
        expect client.send(Server.board.home()) is :morning(shown) and shown.date == march(day)
      }
    }
  })
}

type AuctionStarts = before_opening | while_open | while_sent | by_new_plan_while_sent

test "however its auction comes to start, no form reserves for a morning without saying so"
    with scenarios, test_tabs {
  set_time_limit(5m)
  play(() => {
    (harbor, _, brent) = auk_never_comes()
    (by_crew, starts) = (each(true, false), AuctionStarts.all[each(0..AuctionStarts.all.size)])
    harbor.wait_until(match starts {
      :before_opening => "07:00"
      :while_open | :while_sent => "06:59:58"
      :by_new_plan_while_sent => "06:30"
    })

    client = if by_crew { harbor.crew } else { brent.client }
    tab = client.open_tab(each("/", "/mornings/2027-03-02"))
    if by_crew {
      tab.click("Add a boat")
      tab.type("Which boat", "Brent (Brent)")
    }

    tab.type(if by_crew { "Boxes declared" } else { "Boxes you expect" }, "10")
    if starts is :while_open { wait(3s) }
    is_on_its_way = starts is :while_sent | :by_new_plan_while_sent
    expect warning(tab).is_empty() == is_on_its_way

    button = if by_crew { "Add it at the back" } else { "Reserve a turn" }
    if is_on_its_way {
      tab.set_network(:late_request(4s), only: "reserve")
      tab.click(button)
      if starts is :by_new_plan_while_sent {
        harbor.replan(was => Schedule { ..was, auction: clock("06:00") })
      }

      wait(6s)
      expect harbor.board().turns.size == 1
        and warning(tab).starts_with("Tuesday's auction started")
    }

    tab.click(button)
    expect harbor.board().turns.map(it => "{it.boat} {it.boxes}") == ["Auk 20", "Brent 10"]
  })
}

test "each form's link leads to the next open morning, whose form has no warning"
    with scenarios, test_tabs {
  play(() => {
    (harbor, _, brent) = auk_never_comes()
    for day in [4, 5] { plan_day(harbor, day) }
    harbor.wait_until("16:00")
    by_crew = each(true, false)
    client = if by_crew { harbor.crew } else { brent.client }
    tab = client.open_tab("/mornings/2027-03-02")
    if by_crew { tab.click("Add a boat") }
    tab.click("Go to Thursday, Mar 4")
    if by_crew { tab.click("Add a boat") }
    expect day_shown(tab) == "Thursday, March 4, 2027"
    expect tab.count(css("input[name=boxes]")) == 1 and warning(tab).is_empty()
  })
}
