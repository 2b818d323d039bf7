// Which morning someone is led to, and what they're told, once an auction has started.
import test_tabs { BrowserTab, css }
import server/scenarios
import ./account { signed_in }
import ./board { rows }
import ./harbor { Harbor, new_morning, reserve }
import ./line { Skipper }
import ./main { play }
import ./mornings { march }

const tuesday = "Tuesday, March 2, 2027"
const wednesday = "Wednesday, March 3, 2027"
const started = "Tuesday's auction started at 07:00. This reserves a turn for Tuesday, Mar 2."

// It has Tuesday's times.
fn plan_day(harbor: Harbor, day: Int) {
  _ = signed_in("admin").send(Server.mornings.add(march(day), harbor.board().schedule))
}

// Auk has reserved for Tuesday, and never comes.
fn auk_never_comes() -> (Harbor, Skipper, Skipper) {
  (harbor, auk, brent) = new_morning()
  reserve(auk, 20)
  (harbor, auk, brent)
}

fn day_shown(tab: BrowserTab) -> Text { tab.texts(css("h1")).join("") }

// The warning, and then any link that it has.
fn warning(tab: BrowserTab) -> Text { tab.texts(css("form .auction-started :is(p, a)")).join(" ") }

test "a boat that never comes doesn't keep another skipper on that morning"
    with scenarios, test_tabs {
  play(() => {
    (harbor, auk, brent) = auk_never_comes()
    plan_day(harbor, 3)
    harbor.wait_until("16:00")
    tab = brent.client.open_tab("/")
    expect day_shown(tab) == wednesday and warning(tab).is_empty()
    tab.type("Boxes you expect", "10")
    tab.click("Reserve a turn")
    expect rows(tab) == ["05:00-05:10 Brent 10 At sea, In time"]
    expect harbor.board().turns.map(it => copy it.boat) == ["Auk"]
    expect day_shown(auk.client.open_tab("/", browser: "phone")) == tuesday
    expect day_shown(harbor.crew.open_tab("/", browser: "quay")) == tuesday
  })
}

test "a skipper is warned from the auction's start, and moved on an hour later"
    with scenarios, test_tabs {
  play(() => {
    (harbor, _, brent) = auk_never_comes()
    plan_day(harbor, 3)
    for (at, day, said) in [
      ("06:59", tuesday, ""),
      ("07:59", tuesday, "{started} Go to Wednesday, Mar 3"),
      ("08:00", wednesday, ""),
    ] {
      harbor.wait_until(at)
      tab = brent.client.open_tab("/")
      expect day_shown(tab) == day and warning(tab) == said
      tab.close()
    }
  })
}

test "with no later morning, both forms warn with no link, and still reserve"
    with scenarios, test_tabs {
  play(() => {
    (harbor, _, brent) = auk_never_comes()
    harbor.wait_until("16:00")
    (bos, kits) = (brent.client.open_tab("/"), harbor.crew.open_tab("/", browser: "quay"))
    kits.click("Add a boat")
    for tab in [bos, kits] { expect day_shown(tab) == tuesday and warning(tab) == started }
    bos.type("Boxes you expect", "10")
    bos.click("Reserve a turn")
    expect bos.has_text(css(".own-turn"), "Number 2 in line.")
  })
}
