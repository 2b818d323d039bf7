import test_tabs { BrowserTab, becomes_true, css }
import server/scenarios
import ./kit/setups { three_in_line, two_boats_late }
import ./kit/times { at, march }
import ./main { play }

fn labels(from: Str, to: Str, zone: Str) -> List<Text> {
  ticks(at(from), at(to), HarborClock(zone, march(2))).map(tick => copy tick.text)
}

test "ticks fall on the harbor's round times" {
  expect labels("04:10", "06:00", "UTC") == ["04:30", "05:00", "05:30"]
  expect labels("00:00", "04:00", "Asia/Kathmandu") == ["06:00", "07:00", "08:00", "09:00"]
}

test "each turn and the auction are drawn to scale" with scenarios, test_tabs {
  set_time_limit(120s)
  play(() => {
    // The line runs from 10:00 to 11:30, so the drawing spans 100 minutes.
    tab = three_in_line().2.client.open_tab("/")
    expect tab.texts(css(".tick")) == ["10:00", "10:30", "11:00", "11:30"]
    track = tab.bounding_box(css(".track"))
    drawn = tab.bounding_boxes(css(".block, .after-auction")).map(box => {
      ((box.x - track.x) / track.width * 100.0).round().to_int() else -1
    })

    expect drawn == [0, 30, 45, 90]
    widths = tab.bounding_boxes(css(".block"))
      .map(box => (box.width / track.width * 100.0).round().to_int() else -1)
    expect widths == [30, 15, 45]
    expect tab.count(css(".now")) == 0
    tab.hover(css(".block", text: "Brent"))
    expect becomes_true(2s, () => tab.is_visible("Brent, 10:30 to 10:45"))
  })
}

test "the present moment is marked once the crane is open" with scenarios, test_tabs {
  set_time_limit(120s)
  play(() => {
    (harbor, auk, brent, coot) = three_in_line()
    brent.leave()
    coot.leave()
    harbor.wait_until("10:24:59")
    tab = auk.client.open_tab("/")
    (track, now) = (tab.bounding_box(css(".track")), tab.bounding_box(css(".now")))
    expect ((now.x - track.x) / track.width * 100.0).round() == 25.0
  })
}

fn left_edges(tab: BrowserTab) -> List<Int> {
  track = tab.bounding_box(css(".track"))
  tab.bounding_boxes(css(".block")).map(box => {
    ((box.x - track.x) / track.width * 100.0).round().to_int() else -1
  })
}

test "turns are drawn at their likely times" with scenarios, test_tabs {
  set_time_limit(120s)
  play(() => {
    // The drawing runs from 05:00 to 07:20.
    tab = two_boats_late().1.client.open_tab("/")
    expect left_edges(tab) == [71, 0, 21]
    expect tab.texts(css(".key")).last() == "Yours"
  })
}

test "on a phone no label is cut off, and the needle crosses no name" with scenarios, test_tabs {
  set_time_limit(120s)
  play(() => {
    (harbor, auk, _, coot) = three_in_line()
    harbor.wait_until("10:04:59")
    tab = auk.client.open_tab("/")
    tab.resize(320, 700)

    // The last label is at the very end, and then the auction's is near the start.
    for expected in ["11:06", "22:00"] {
      coot.set_time(expected)
      tab.reload()
      whole = tab.bounding_box(css(".timeline"))
      words = tab.bounding_boxes(css(".tick, .after-auction span"))
      for i, box in words {
        expect box.x >= whole.x and box.x + box.width <= whole.x + whole.width
        expect not words[..i].any(other => other.overlaps(box))
      }

      needle = tab.bounding_box(css(".now"))
      expect needle.y + needle.height <= tab.bounding_box(css(".track")).y + 0.5
    }
  })
}
