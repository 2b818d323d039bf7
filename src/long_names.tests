// A boat's name can be 40 characters of any kind, and the page has to make room for it.
import test_tabs { BrowserTab, css }
import server/scenarios
import ./harbor { new_morning, reserve }
import ./line { skipper_of }
import ./main { play }

// The page doesn't scroll sideways, and nothing sticks out of a panel or a dialog.
fn expect_all_to_fit(tab: BrowserTab) {
  expect not tab.overflows_horizontally(css("html"))
  window = tab.bounding_box(css("html"))
  for frame in [".on-crane", ".next-up", ".own-turns", ".own-boat", "dialog[open]"] {
    if tab.count(css(frame)) == 0 { continue }
    outer = tab.bounding_box(css(frame))
    expect outer.x >= 0.0 and outer.x + outer.width <= window.width
    for button in tab.bounding_boxes(css("{frame} button")) {
      expect outer.x <= button.x and button.x + button.width <= outer.x + outer.width
      expect outer.y <= button.y and button.y + button.height <= outer.y + outer.height
    }

    expect not tab.overflows_horizontally(css(frame))
  }
}

test "on a phone, a long name leaves Finish, Start and the question on the screen"
    with scenarios, test_tabs {
  set_time_limit(120s)
  play(() => {
    name = each("Nuestra Señora de la Esperanza", "MMMMMMMMMMMMMMMMMMMMMMMMMMMMMMMMMMMMMMMM")
    ((harbor, _, _), boat) = (new_morning(), skipper_of(name, "nuria"))
    reserve(boat, 10)
    harbor.count(boat, 30)
    harbor.start("05:00")
    tab = harbor.crew.open_tab("/")
    tab.resize(390, 800)
    expect tab.is_visible("Finish {name}") and tab.is_visible("Start {name}")
    expect_all_to_fit(tab)
    for button in ["Finish {name}", "Undo the finish"] {
      tab.click(button)
      expect_all_to_fit(tab)
    }

    expect tab.is_visible("Undo {name}'s finish?")
  })
}
