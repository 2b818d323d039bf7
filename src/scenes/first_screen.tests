// Which morning is on each person's first screen.
import test_tabs { css }
import server/scenarios { becomes_true, wait }
import ../board
import ../boats
import ../kit/accounts { joined, signed_in }
import ../kit/harbor { Harbor, new_morning }
import ../kit/page { auction_warning, day_shown, rows, totals }
import ../kit/setups { auk_never_comes, three_in_line }
import ../kit/skippers { Skipper, admitted_boat }
import ../kit/times { harbor_day, march, schedule }
import ../main { play }
import ../mornings

const tuesday = "Tuesday, March 2, 2027"
const wednesday = "Wednesday, March 3, 2027"

test "the first screen leads a newcomer on, and shows them no line" with scenarios, test_tabs {
  play(() => {
    _ = three_in_line()
    di = joined("di")
    tab = di.open_tab("/")
    expect tab.is_visible("Start with your boat")
    _ = di.send(Server.boats.register("Dunlin", "D1", ""))
    expect becomes_true(5s, () => tab.is_visible("Your boat is waiting to be admitted"))
    tab.visit("/mornings/2027-03-02")
    expect tab.is_visible("You'll see the line once the harbor master has admitted your boat.")
  })
}

test "the first screen moves on an hour into the auction, and a morning can be called off"
    with scenarios, test_tabs {
  play(() => {
    master = signed_in("admin")
    for day in 1..=2 {
      _ = master.send(Server.mornings.add(march(day), schedule(auction: "10:00")))
    }

    expect master.send(Server.board.home()) is :morning(first) and first.date == march(1)
    wait(2h)
    tab = master.open_tab("/")
    expect tab.texts(css("h1")) == ["Tuesday, March 2, 2027"]
    expect tab.texts(css(".open-dates a")) == ["Mon, Mar 1", "Tue, Mar 2"]
    expect totals(tab) == ["04:00", "10:00", "0 of 0", "–"]
    tab.click("Change the plan")
    tab.click("Call off this morning")
    expect tab.texts(css(".row-link")) == ["Monday, March 1, 2027"]
  })
}

test "a skipper's first screen stays on a morning in which their own boat has a turn left"
    with scenarios {
  play(() => {
    ((_, auk, _, _), master) = (three_in_line(), signed_in("admin"))
    _ = master.send(Server.mornings.add(march(3), schedule()))
    wait(6h)
    expect auk.client.send(Server.board.home()) is :morning(shown) and shown.date == harbor_day
  })
}

test "a boat that never comes doesn't keep another skipper on that morning"
    with scenarios, test_tabs {
  play(() => {
    (harbor, auk, brent) = auk_never_comes()
    harbor.plan_day(3)
    harbor.wait_until("16:00")
    tab = brent.client.open_tab("/")
    expect day_shown(tab) == wednesday and auction_warning(tab).is_empty()
    tab.type("Boxes you expect", "10")
    tab.click("Reserve a turn")
    expect rows(tab) == ["05:00-05:10 Brent 10 At sea, In time"]
    expect harbor.board().turns.map(it => copy it.boat) == ["Auk"]
    expect day_shown(auk.client.open_tab("/", browser: "phone")) == tuesday
    expect day_shown(harbor.crew.open_tab("/", browser: "quay")) == tuesday
  })
}

// ## Whoever looks, and whenever

table Progress     | has_turn_left: Bool {
  not_reserved     | false
  at_sea           | true
  came_in_empty    | false
  on_crane         | true
  finished         | false
  second_turn_left | true
}

fn get_as_far_as(progress: Progress, harbor: Harbor, boat: Skipper) {
  if progress is :not_reserved { return }
  boat.reserve(10)
  if progress is :at_sea { return }
  if progress is :came_in_empty { return harbor.count(boat, 0) }
  harbor.count(boat, if progress is :second_turn_left { 30 } else { 10 })
  harbor.start("05:00")
  if progress is not :on_crane { harbor.finish("05:10") }
}

test "a morning only stays on the first screen of someone who still has business in it"
    with scenarios {
  set_time_limit(5m)
  play(() => {
    (harbor, auk, brent) = new_morning()
    (is_auk_awaited, next_day) = (each(true, false), each(none, some(3), some(5)))
    progress = Progress.all[each(0..Progress.all.size)]
    if is_auk_awaited { auk.reserve(20) }
    if next_day is some(day) {
      for later in [day, day + 1] { harbor.plan_day(later) }
    }

    // It's their second boat that's in the line.
    tern = Skipper { client: brent.client, boat_id: admitted_boat(brent.client, "Tern") }
    get_as_far_as(progress, harbor, tern)
    has_work = progress.has_turn_left or is_auk_awaited
    for at in ["07:59:59", "08:00", "18:59"] {
      harbor.wait_until(at)
      for (client, has_business) in [
        (brent.client, progress.has_turn_left),
        (harbor.crew, has_work),
        (signed_in("admin"), has_work),
      ] {
        day = if at == "07:59:59" or has_business { 2 } else { next_day else 2 }
        expect client.send(Server.board.home()) is :morning(shown) and shown.date == march(day)
      }
    }
  })
}
