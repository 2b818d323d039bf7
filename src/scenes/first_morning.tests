// The first morning that README.md takes a newcomer through. Keep the two in step.
import test_tabs { BrowserTab, css }
import server/scenarios { wait }
import ../board
import ../kit/accounts { sign_in_by_form, signed_in }
import ../kit/page { totals }
import ../main { play }

fn reserve(tab: BrowserTab, boat: Str, boxes: Str) {
  tab.type(css(".own-turns[aria-label={boat}] input[name=boxes]"), boxes)
  tab.click(css(".own-turns[aria-label={boat}] button", text: "Reserve a turn"))
}

fn enter_count(tab: BrowserTab, boat: Str, count: Str) {
  tab.click(css(".own-turns[aria-label={boat}] button", text: "I'm in: enter the count"))
  tab.type("Boxes in all", count)
  tab.click("Save the count")
}

// Each turn as "Brent 10 after 20", with how many minutes after the first one it starts.
fn turns_after_the_first() -> List<Text> {
  :morning(shown) = signed_in("admin").send(Server.board.home()) else panic("no morning")
  shown.turns.map(it => "{it.boat} {it.boxes} after {(it.start.at - shown.turns[0].start.at) / 1m}")
}

test "README's first morning runs as it's shown, at any hour" with scenarios, test_tabs {
  set_time_limit(5m)
  play(() => {
    // It's 18:00 on 1 March in Tokyo, so these are times of day on 2 March there.
    wait(6h + each(0m, 5h, 12h, 23h + 58m + 30s))
    tab = test_tabs.open_blank_tab()
    tab.set_time_zone("Asia/Tokyo")
    tab.visit("/")
    sign_in_by_form(tab, "admin", "a-password")

    tab.click("Boats")
    for (name, mark) in [("Auk", "PD 1"), ("Brent", "PD 2")] {
      tab.type("Boat's name", name)
      tab.type(css("input[name=mark]"), mark)
      tab.click("Register")
    }

    for button in ["Admit Auk", "Admit Brent", "Line", "Plan a morning"] { tab.click(button) }
    tab.type("Date", "2027-03-02")
    tab.type("Crane opens", "00:00")
    tab.type("Auction starts", "23:59")
    tab.click("Open for reservations")

    // At the latest of those times, the auction starts and the day ends along the way.
    wait(2m)
    reserve(tab, "Auk", "20")
    reserve(tab, "Brent", "10")
    expect turns_after_the_first() == ["Auk 20 after 0", "Brent 10 after 20"]
    enter_count(tab, "Auk", "26")
    expect turns_after_the_first() == ["Auk 20 after 0", "Brent 10 after 20", "Auk 6 after 30"]
    expect tab.count(css(".line .second-turn")) == 1
    enter_count(tab, "Brent", "10")

    for boat in ["Auk", "Brent", "Auk"] {
      for button in ["Start {boat}", "Finish {boat}"] { tab.click(button) }
    }

    expect totals(tab)[2] == "36 of 36"
  })
}
