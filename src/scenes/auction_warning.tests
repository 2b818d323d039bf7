// What a form that reserves says once the morning's auction has started.
import test_tabs { css }
import server/scenarios { wait }
import ../kit/page { auction_warning, day_shown }
import ../kit/setups { auk_never_comes }
import ../kit/times { clock }
import ../main { play }
import ../mornings { Schedule }
import ../board

const tuesday = "Tuesday, March 2, 2027"
const wednesday = "Wednesday, March 3, 2027"
const started = "Tuesday's auction started at 07:00. This reserves a turn for Tuesday, Mar 2."

test "a skipper is warned from the auction's start, and moved on an hour later"
    with scenarios, test_tabs {
  play(() => {
    (harbor, _, brent) = auk_never_comes()
    harbor.plan_day(3)
    for (at, day, said) in [
      ("06:59", tuesday, ""),
      ("07:59", tuesday, "{started} Go to Wednesday, Mar 3"),
      ("08:00", wednesday, ""),
    ] {
      harbor.wait_until(at)
      tab = brent.client.open_tab("/")
      expect day_shown(tab) == day and auction_warning(tab) == said
      tab.close()
    }
  })
}

test "with no later morning, both forms warn with no link, and still reserve"
    with scenarios, test_tabs {
  play(() => {
    (harbor, _, brent) = auk_never_comes()
    harbor.wait_until("16:00")
    (bos, kits) = (brent.client.open_tab("/"), harbor.crew.open_tab("/", browser: "quay"))
    kits.click("Add a boat")
    for tab in [bos, kits] {
      expect day_shown(tab) == tuesday and auction_warning(tab) == started
    }

    bos.type("Boxes you expect", "10")
    bos.click("Reserve a turn")
    expect bos.has_text(css(".own-turn"), "Number 2 in line.")
  })
}

type AuctionStarts = before_opening | while_open | while_sent | by_new_plan_while_sent

test "however its auction comes to start, no form reserves for a morning without saying so"
    with scenarios, test_tabs {
  set_time_limit(5m)
  play(() => {
    (harbor, _, brent) = auk_never_comes()
    (by_crew, starts) = (each(true, false), AuctionStarts.all[each(0..AuctionStarts.all.size)])
    harbor.wait_until(match starts {
      :before_opening => "07:00"
      :while_open | :while_sent => "06:59:58"
      :by_new_plan_while_sent => "06:30"
    })

    client = if by_crew { harbor.crew } else { brent.client }
    tab = client.open_tab(each("/", "/mornings/2027-03-02"))
    if by_crew {
      tab.click("Add a boat")
      tab.type("Which boat", "Brent (Brent)")
    }

    tab.type(if by_crew { "Boxes declared" } else { "Boxes you expect" }, "10")
    if starts is :while_open { wait(3s) }
    is_on_its_way = starts is :while_sent | :by_new_plan_while_sent
    expect auction_warning(tab).is_empty() == is_on_its_way

    button = if by_crew { "Add it at the back" } else { "Reserve a turn" }
    if is_on_its_way {
      tab.set_network(:late_request(4s), only: "reserve")
      tab.click(button)
      if starts is :by_new_plan_while_sent {
        harbor.replan(was => Schedule { ..was, auction: clock("06:00") })
      }

      wait(6s)
      expect harbor.board().turns.size == 1
        and auction_warning(tab).starts_with("Tuesday's auction started")
    }

    tab.click(button)
    expect harbor.board().turns.map(it => "{it.boat} {it.boxes}") == ["Auk 20", "Brent 10"]
  })
}

test "each form's link leads to the next open morning, whose form has no warning"
    with scenarios, test_tabs {
  play(() => {
    (harbor, _, brent) = auk_never_comes()
    for day in [4, 5] { harbor.plan_day(day) }
    harbor.wait_until("16:00")
    by_crew = each(true, false)
    client = if by_crew { harbor.crew } else { brent.client }
    tab = client.open_tab("/mornings/2027-03-02")
    if by_crew { tab.click("Add a boat") }
    tab.click("Go to Thursday, Mar 4")
    if by_crew { tab.click("Add a boat") }
    expect day_shown(tab) == "Thursday, March 4, 2027"
    expect tab.count(css("input[name=boxes]")) == 1 and auction_warning(tab).is_empty()
  })
}
