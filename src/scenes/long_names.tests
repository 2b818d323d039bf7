// A boat's name can be 40 characters of any kind, and the page has to make room for it.
import test_tabs { BrowserTab, css }
import server/scenarios { wait }
import ../kit/accounts { joined, signed_in }
import ../kit/harbor { new_morning }
import ../kit/skippers { skipper_of }
import ../main { play }
import ../boats

// The page doesn't scroll sideways, and nothing sticks out of a panel or a dialog.
fn expect_all_to_fit(tab: BrowserTab) {
  expect not tab.overflows_horizontally(css("html"))
  window = tab.bounding_box(css("html"))
  for frame in [".on-crane", ".next-up", ".own-turns", ".own-boat", "dialog[open]"] {
    if tab.count(css(frame)) == 0 { continue }
    outer = tab.bounding_box(css(frame))
    expect outer.x >= 0.0 and outer.x + outer.width <= window.width
    expect not tab.overflows_horizontally(css(frame))

    // A dialog lies over the panel that it opens from.
    buttons =
      css(if frame == "dialog[open]" { "{frame} button" } else { "{frame} button:not(dialog *)" })
    if tab.count(buttons) == 0 { continue }
    for button in tab.bounding_boxes(buttons) {
      expect outer.x <= button.x and button.x + button.width <= outer.x + outer.width
      expect outer.y <= button.y and button.y + button.height <= outer.y + outer.height
    }
  }
}

test "on a phone, a long name leaves Finish, Start and the question on the screen"
    with scenarios, test_tabs {
  set_time_limit(120s)
  play(() => {
    name = each("Nuestra Señora de la Esperanza", "MMMMMMMMMMMMMMMMMMMMMMMMMMMMMMMMMMMMMMMM")
    ((harbor, _, _), boat) = (new_morning(), skipper_of(name, "nuria"))
    boat.reserve(10)
    harbor.count(boat, 30)
    harbor.start("05:00")
    tab = harbor.crew.open_tab("/")
    tab.resize(390, 800)
    expect tab.is_visible("Finish {name}") and tab.is_visible("Start {name}")
    expect_all_to_fit(tab)
    for button in ["Finish {name}", "Undo the finish"] {
      tab.click(button)
      expect_all_to_fit(tab)
    }

    expect tab.is_visible("Undo {name}'s finish?")
  })
}

// Each has all 40 characters: in words, with nowhere to break, and of one of the widest there is.
fn longest_name() -> Text {
  each("Our Lady of the Sea of Hope and Fortunes", "W".repeat(40), "﷽".repeat(40))
}

// Opens a dialog by pressing these, checks it, and cancels.
fn expect_dialog_to_fit(tab: BrowserTab, presses: [Str]) {
  for button in presses { tab.click(button) }
  expect tab.count(css("dialog[open]")) == 1
  expect_all_to_fit(tab)
  tab.click("Cancel")
}

// It first lets them hear of the last change.
fn expect_both_to_fit(own: BrowserTab, kits: BrowserTab) {
  wait(2s)
  for tab in [own, kits] { expect_all_to_fit(tab) }
}

test "whatever a boat's name, its whole morning fits the screen" with scenarios, test_tabs {
  set_time_limit(10m)
  play(() => {
    (name, width) = (longest_name(), each(320, 390, 800))
    ((harbor, auk, _), boat) = (new_morning(), skipper_of(name, "nuria"))
    harbor.wait_until("05:00")
    (own, kits) = (boat.client.open_tab("/"), harbor.crew.open_tab("/", browser: "quay"))
    for tab in [own, kits] { tab.resize(width, 800) }
    expect_dialog_to_fit(kits, ["Add a boat"])
    expect_both_to_fit(own, kits)

    // It's at sea, and Auk goes ahead of it.
    boat.reserve(10, expected: "06:00")
    auk.reserve(10)
    harbor.count(auk, 10)
    expect_both_to_fit(own, kits)
    for button in [
      "I'm in: enter the count",
      "Change the expected time",
      "Change the declaration",
      "Leave the line",
    ] {
      expect_dialog_to_fit(own, [button])
    }

    harbor.count(boat, 0)
    expect_both_to_fit(own, kits)
    expect_dialog_to_fit(kits, ["Actions for {name}", "Not at the quay"])

    harbor.clear(boat)
    harbor.count(boat, 13)
    expect_both_to_fit(own, kits)
    kits.click("Start {name}")
    expect_both_to_fit(own, kits)
    kits.click("Finish {name}")
    expect_both_to_fit(own, kits)
    expect_dialog_to_fit(kits, ["Actions for {name}", "Correct the count"])
    expect_dialog_to_fit(kits, ["Undo the finish"])
  })
}

test "whatever a boat's name, it can be withdrawn or turned away on a phone"
    with scenarios, test_tabs {
  set_time_limit(5m)
  play(() => {
    (name, skipper) = (longest_name(), joined("nuria"))
    _ = skipper.send(Server.boats.register(name, "W".repeat(16), ""))
    (own, office) =
      (skipper.open_tab("/boats"), signed_in("admin").open_tab("/boats", browser: "office"))
    for tab in [own, office] { tab.resize(320, 800) }
    expect own.is_visible("Withdraw {name}")
    expect_all_to_fit(own)
    expect_dialog_to_fit(office, ["Turn away {name}"])
  })
}

// The line scrolls by itself, so it can hide these with the page none the wider.
test "whatever a boat's name, the crew's menus in the line are on the screen"
    with scenarios, test_tabs {
  set_time_limit(5m)
  play(() => {
    ((harbor, auk, _), boat) = (new_morning(), skipper_of(longest_name(), "nuria"))
    auk.reserve(10, expected: "08:30")  // This fills every column.
    boat.reserve(10)
    harbor.count(boat, 30)
    tab = harbor.crew.open_tab("/")
    for width in [320, 390, 1280] {
      tab.resize(width, 800)
      menus = tab.bounding_boxes(css(".line button"))
      expect menus.size == 3 and menus.all(it => it.x + it.width <= F64(width))
    }
  })
}
