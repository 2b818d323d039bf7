// What the count's dialog says of the boxes that have already been landed.
import test_tabs { BrowserTab, css }
import server/scenarios
import ./kit/harbor { Harbor, new_morning }
import ./kit/page { totals }
import ./main { play }

const include = "Include the boxes that are ashore."
const too_few = "That's fewer than are already ashore."

fn correcting(harbor: Harbor, row: Str) -> BrowserTab {
  tab = harbor.crew.open_tab("/")
  for button in ["Actions for {row}", "Correct the count"] { tab.click(button) }
  tab
}

fn reminder(tab: BrowserTab) -> Text { tab.texts(css("dialog .ashore")).join("") }

test "a correction asks for the boxes ashore too, and warns of fewer, which can still be saved"
    with scenarios, test_tabs {
  play(() => {
    (harbor, auk, _) = new_morning()
    auk.reserve(20)
    harbor.count(auk, 30)
    harbor.unload(["05:00", "05:20"])
    tab = correcting(harbor, "Auk")
    expect reminder(tab) == "{include} Auk has landed 20 boxes in finished turns."
    for (typed, is_warned) in [("12", true), ("19", true), ("20", false), ("32", false)] {
      tab.type("Boxes in all", typed)
      expect tab.is_visible(too_few) == is_warned
    }

    count = each(32, 12)
    tab.type("Boxes in all", "{count}")
    tab.click("Save the count")
    if count == 32 {
      expect harbor.turns() == ["05:00-05:20 Auk 20 finished", "05:20-05:32 Auk +12 next"]
    } else {
      expect harbor.turns() == ["05:00-05:20 Auk 12 finished"]
    }
  })
}

test "at every stage, a count is warned of just if it's below what the totals have ashore"
    with scenarios, test_tabs {
  set_time_limit(5m)
  play(() => {
    (harbor, auk, brent) = new_morning()
    for boat in [copy brent, copy auk] { boat.reserve(20) }

    // Brent's boxes are ashore as well, and aren't Auk's. A 0 leaves Auk only a second turn.
    harbor.count(brent, 7)
    harbor.unload(["05:00", "05:07"])
    has_first_turn = each(true, false)
    if not has_first_turn { harbor.count(auk, 0) }
    harbor.count(auk, 30)
    presses = each(0..if has_first_turn { 5 } else { 3 })
    for press in 0..presses {
      if press % 2 == 0 { harbor.start("05:1{press}") } else { harbor.finish("05:1{press}") }
    }

    tab = correcting(harbor, "Auk's second turn")
    ashore = (totals(tab)[2].cut(' ').0.to_int() else never) - 7
    expect reminder(tab) == match (presses, ashore) {
      (0, _) => ""
      (_, 0) => include
      else => "{include} Auk has landed {ashore} boxes in finished turns."
    }

    for count in [0, 1, 19, 20, 21, 29, 30, 31] {
      tab.type(css("dialog input"), "{count}")
      expect tab.is_visible(too_few) == (count < ashore)
    }
  })
}
