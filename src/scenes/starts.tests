// A waiting turn's likely start and its line start, and the words that tell the two apart.
import test_tabs { css }
import server/scenarios { becomes_true, wait }
import ../kit/harbor { new_morning }
import ../kit/page { line_notes, rows, totals }
import ../kit/setups { both_in, two_boats_late }
import ../kit/skippers { Skipper, skipper_of }
import ../main { play }

test "boats keep their places and line starts, and miss the auction by their likely times"
    with scenarios {
  play(() => {
    (harbor, auk, _, coot) = two_boats_late()
    expect harbor.starts()
      == ["Auk 06:40, in line 05:00", "Brent 05:00, in line 05:30", "Coot 05:30, in line 05:50"]
    expect harbor.board().turns.map(it => (it.place else 0, it.minutes_late))
      == [(1, 10), (2, 0), (3, 0)]
    auk.set_time("06:30")
    expect harbor.board().turns.all(it => it.minutes_late == 0)
    for boat in [auk, coot] { boat.set_time(none) }
    expect harbor.starts() == ["Auk 05:00", "Brent 05:30", "Coot 05:50"]
  })
}

test "the start that's offered before reserving or raising is a likely one" with scenarios {
  play(() => {
    (harbor, _, _, _) = two_boats_late()
    _ = skipper_of("Dunlin", "di")
    expect harbor.board().boats
        .map(it => "{it.name} {it.start_at_back.text} {it.line_start_at_back.text}")
      == ["Auk 06:40 05:30", "Brent 05:00 05:40", "Coot 05:30 05:50", "Dunlin 05:20 06:00"]
  })
}

test "a boat that comes in early gets its line start" with scenarios {
  play(() => {
    ((harbor, auk, brent), coot) = (new_morning(), skipper_of("Coot", "cy"))
    auk.reserve(30, expected: "05:10")
    brent.reserve(40)
    harbor.count(brent, 40)
    coot.reserve(10)
    harbor.count(coot, 10)
    expect harbor.starts()
      == ["Auk 05:40, in line 05:00", "Brent 05:00, in line 05:30", "Coot 06:10"]
    harbor.wait_until("04:50")
    harbor.count(auk, 30)
    expect harbor.starts() == ["Auk 05:00", "Brent 05:30", "Coot 06:10"]
  })
}

// ## On the page

test "the line and its totals lead with likely times, and add a line start that differs"
    with scenarios, test_tabs {
  play(() => {
    (harbor, auk, _, coot) = two_boats_late()
    tab = harbor.crew.open_tab("/")
    expect rows(tab) == [
      "06:40-07:10 Auk 30 At sea, Misses by 10 min",
      "05:00-05:20 Brent 20 At sea, In time",
      "05:30-05:40 Coot 10 At sea, In time",
    ]
    expect tab.texts(css(".place")) == ["1", "2", "3"]
    expect line_notes(tab) == [
      "05:00 if every boat is in", "expected 06:40",
      "05:30 if every boat is in",
      "05:50 if every boat is in", "expected 05:30",
    ]
    expect totals(tab)[3..] == ["07:10", "1 turn misses the auction"]

    auk.set_time("06:30")
    expect becomes_true(5s, () => totals(tab)[3..] == ["07:00", "All in time"])
    for boat in [auk, coot] { boat.set_time(none) }
    expect becomes_true(5s, () => line_notes(tab).is_empty())
    expect tab.texts(css(".line .start")) == ["05:00", "05:30", "05:50"]
  })
}

test "a skipper's own panel leads with the likely start" with scenarios, test_tabs {
  play(() => {
    (harbor, auk, brent, _) = two_boats_late()
    harbor.count(brent, 20)
    (anns, bos) = (auk.client.open_tab("/"), brent.client.open_tab("/", browser: "phone"))
    expect anns.texts(css(".big-time, .own-turn p, .own-turn .badge")) == [
      "06:40",
      "Number 1 in line. Done by about 07:10",
      "Your place gives you 05:00 if every boat is in.",
      "You're expected in at 06:40.",
      "Misses the auction by 10 min",
    ]
    expect bos.texts(css(".big-time, .own-turn p"))[..2]
      == ["05:00", "You're next. Done by about 05:20"]

    anns.click("Change the declaration")
    anns.type("Boxes you now expect", "31")
    expect anns.has_text(css(".outcome"), "start at about 06:40 (05:30 if every boat is in). To")
    expect skipper_of("Dunlin", "di").client
        .open_tab("/", browser: "tablet")
        .texts(css(".own-turns p"))
      == [
        "Reserve now, and you'd start at about 05:20 if you're in by then. Your place would give you 06:00 if every boat is in.",
      ]
  })
}

test "a line start that a boat's few boxes have moved isn't put down to boats at sea"
    with scenarios, test_tabs {
  play(() => {
    (_, _, brent) = both_in()
    skipper_of("Coot", "cy").reserve(10, expected: "06:30")
    tab = brent.client.open_tab("/")
    expect tab.texts(css(".line .start")) == ["05:00", "05:20", "06:30", "05:33", "05:30"]
    expect tab.texts(css(".line .line-start"))
      == ["05:30 if every boat is in", "05:40 if turns go in order", "06:00 if turns go in order"]
    expect tab.texts(css(".own-turn p"))[1..] == [
      "Number 5 in line. Done by about 05:33",
      "Stay alongside for your second turn.",
      "Your place gives you 06:00 if turns go in order.",
    ]
  })
}

fn place_gives(boat: Skipper) -> List<Text> {
  tab = boat.client.open_tab("/", browser: boat.boat_id)
  tab.texts(css(".own-turn p"))
    .filter_map(it => it.strip_prefix("Your place gives you ").map(rest => copy rest))
}

test "a second turn's line start is if turns go in order, even while nobody is to stay alongside"
    with scenarios, test_tabs {
  play(() => {
    ((harbor, auk, brent), coot) = (new_morning(), skipper_of("Coot", "cy"))
    coot.reserve(10, expected: "05:31")
    auk.reserve(20)
    harbor.count(auk, 40)
    brent.reserve(10)
    harbor.count(brent, 13)
    expect harbor.crew.open_tab("/").texts(css(".line .line-start")) == [
      "05:00 if every boat is in", "05:10 if every boat is in", "05:30 if every boat is in",
      "05:40 if turns go in order", "06:00 if turns go in order",
    ]
    expect place_gives(coot) == ["05:00 if every boat is in."]
    expect place_gives(auk) == ["05:10 if every boat is in.", "05:40 if turns go in order."]
    expect place_gives(brent) == ["05:30 if every boat is in.", "06:00 if turns go in order."]
  })
}

test "each time that's given for when every boat is in comes true once they are"
    with scenarios, test_tabs {
  set_time_limit(5m)
  play(() => {
    ((harbor, auk, brent), coot) = (new_morning(), skipper_of("Coot", "cy"))
    var boats: List<Skipper> = [copy auk, copy brent]
    boats.insert(each(0..=2), copy coot)
    for boat in boats { boat.reserve(10) }
    harbor.count(auk, each(13, 30))
    harbor.count(brent, each(13, 30))
    coot.set_time(each("05:21", "05:25", "06:30"))
    tab = harbor.crew.open_tab("/")
    notes =
      List.filled_by(5, i => tab.texts(css(".line tr:nth-child({i + 1}) .line-start")).join(""))
    expect notes.any(it => it.ends_with("if every boat is in"))

    harbor.count(coot, 10)
    wait(2s)
    for i, start in tab.texts(css(".line .start")) {
      if notes[i].strip_suffix(" if every boat is in") is some(given) { expect given == start }
    }
  })
}
