import test_tabs { becomes_true, css }
import server/scenarios
import ./board { wait_until }
import ./line { three_in_line }
import ./main { play }
import ./morning { at }
import ./mornings { march }

fn labels(from: Str, to: Str, zone: Str) -> List<Text> {
  ticks(at(from), at(to), HarborClock(zone, march(2))).map(tick => copy tick.text)
}

test "ticks fall on the harbor's round times" {
  expect labels("04:10", "06:00", "UTC") == ["04:30", "05:00", "05:30"]
  expect labels("00:00", "04:00", "Asia/Kathmandu") == ["06:00", "07:00", "08:00", "09:00"]
}

test "each turn and the auction are drawn to scale" with scenarios, test_tabs {
  set_time_limit(120s)
  play(() => {
    // The line runs from 10:00 to 11:30, so the drawing spans 100 minutes.
    tab = three_in_line().1.client.open_tab("/")
    expect tab.texts(css(".tick")) == ["10:00", "10:30", "11:00", "11:30"]
    track = tab.bounding_box(css(".track"))
    drawn = tab.bounding_boxes(css(".block, .after-auction")).map(box => {
      ((box.x - track.x) / track.width * 100.0).round().to_int() else -1
    })

    expect drawn == [0, 30, 45, 90]
    widths = tab.bounding_boxes(css(".block"))
      .map(box => (box.width / track.width * 100.0).round().to_int() else -1)
    expect widths == [30, 15, 45]
    expect tab.count(css(".now")) == 0
    tab.hover(css(".block", text: "Brent"))
    expect becomes_true(2s, () => tab.is_visible("Brent, 10:30 to 10:45"))
  })
}

test "the present moment is marked once the crane is open" with scenarios, test_tabs {
  set_time_limit(120s)
  play(() => {
    (ann, bo, cy) = three_in_line()
    bo.client.send(Server.line.leave(bo.seen(10)))
    cy.client.send(Server.line.leave(cy.seen(30)))
    wait_until(ann.client, "10:25")
    tab = ann.client.open_tab("/")
    (track, now) = (tab.bounding_box(css(".track")), tab.bounding_box(css(".now")))
    expect ((now.x - track.x) / track.width * 100.0).round() == 25.0
  })
}
