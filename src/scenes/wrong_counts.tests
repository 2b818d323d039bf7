// A count that's mistyped, and then put right.
import server/scenarios { kill }
import ../../share/landing { Count }
import ../kit/harbor { new_morning }
import ../kit/skippers { skipper_of }
import ../main { play }
import ../line

// ## Once unloading has begun

test "a finished turn follows its count down and back up, and keeps its times" with scenarios {
  play(() => {
    (harbor, auk, _) = new_morning()
    auk.reserve(20)
    harbor.count(auk, 20)
    harbor.unload(["05:00", "05:20"])

    harbor.count(auk, 2)
    expect harbor.turns() == ["05:00-05:20 Auk 2 finished"]
    harbor.count(auk, 20)
    expect harbor.turns() == ["05:00-05:20 Auk 20 finished"]
    harbor.count(auk, 25)
    expect harbor.turns() == ["05:00-05:20 Auk 20 finished", "05:20-05:25 Auk +5 next"]
    harbor.count(auk, 0)
    expect harbor.turns() == ["05:00-05:20 Auk 0 finished"]
    expect auk.leave() fails e and e.message.contains("can't leave")
    expect auk.reserve(20) fails e and e.message == "That boat is already in the line."
    harbor.count(auk, 20)
    expect harbor.turns() == ["05:00-05:20 Auk 20 finished"]
  })
}

test "a recount is shared between two finished turns, and only the crew saves one" with scenarios {
  play(() => {
    (harbor, auk, brent) = new_morning()
    for boat in [copy auk, brent] {
      boat.reserve(20)
      harbor.count(boat, 22)
    }

    harbor.unload(["05:00", "05:20", "05:40", "05:42", "05:44"])
    recounts: List<(Count, Int, Int)> = [(20, 20, 0), (23, 20, 3), (15, 15, 0), (22, 20, 2)]
    for (count, first, second) in recounts {
      expect auk.count(count) fails e and e.kind is :forbidden
      harbor.count(auk, count)
      expect harbor.turns() == [
        "05:00-05:20 Auk {first} finished",
        "05:20-05:40 Brent 20 finished",
        "05:40-05:42 Brent +2 finished",
        "05:42-05:44 Auk +{second} finished",
      ]
    }
  })
}

test "a finished turn grows no larger than it started, whatever was declared" with scenarios {
  play(() => {
    (harbor, auk, _) = new_morning()
    auk.reserve(30)
    harbor.count(auk, 20)
    harbor.unload(["05:00", "05:20"])
    harbor.count(auk, 28)
    expect harbor.turns() == ["05:00-05:20 Auk 20 finished", "05:20-05:28 Auk +8 next"]
  })
}

test "a turn that shrank on the crane grows back once it's finished, and not before"
    with scenarios {
  play(() => {
    (harbor, auk, brent) = new_morning()
    auk.reserve(20)
    brent.reserve(10)
    harbor.count(auk, 20)
    harbor.start("05:00")
    harbor.wait_until("05:01")
    expect harbor.turns() == ["05:00-05:20 Auk 20 unloading", "05:20-05:30 Brent 10 at_sea"]

    harbor.count(auk, 2)
    shrunk: List<Text> = ["05:00-05:02 Auk 2 unloading", "05:02-05:12 Brent 10 at_sea"]
    expect harbor.turns() == shrunk
    harbor.count(auk, 20)
    expect harbor.turns() == shrunk + ["05:12-05:30 Auk +18 at_quay"]
    expect harbor.count(auk, 0) fails e and e.message.contains("Finish or undo that turn first")

    harbor.finish("05:20")
    harbor.count(auk, 20)
    expect harbor.turns() == ["05:00-05:20 Auk 20 finished", "05:20-05:30 Brent 10 at_sea"]
    expect harbor.last_entry()
      == "Auk's count of 20 was saved again. Its finished first turn grew from 2 to 20. Its second turn is gone."
  })
}

test "a second turn isn't emptied on the crane, and undo removes one that's emptied later"
    with scenarios {
  play(() => {
    (harbor, auk, _) = new_morning()
    auk.reserve(20)
    harbor.count(auk, 22)
    harbor.unload(["05:00", "05:20"])
    harbor.start("05:20")
    expect harbor.count(auk, 20) fails e and e.message.contains("Finish or undo that turn first")
    expect harbor.count(auk, 23) fails e and e.message.contains("Finish or undo that turn first")

    harbor.finish("05:22")
    harbor.count(auk, 20)
    expect harbor.turns() == ["05:00-05:20 Auk 20 finished", "05:20-05:22 Auk +0 finished"]
    harbor.undo()
    expect harbor.turns() == ["05:00-05:20 Auk 20 finished"]
    expect harbor.last_entry() == "Auk's second turn had no boxes, so undoing it removed it."
    harbor.undo()
    expect harbor.turns() == ["05:00-05:22 Auk 20 unloading"]
  })
}

// ## Clearing a count

test "a count against the wrong boat is cleared, and costs its skipper nothing" with scenarios {
  play(() => {
    (harbor, auk, brent) = new_morning()
    auk.reserve(30)
    brent.reserve(10)
    reserved: List<Text> = ["05:00-05:30 Auk 30 at_sea", "05:30-05:40 Brent 10 at_sea"]
    expect harbor.turns() == reserved
    harbor.count(auk, 3)
    expect harbor.turns() == ["05:00-05:03 Auk 3 next", "05:03-05:13 Brent 10 at_sea"]

    harbor.clear(auk)
    expect harbor.turns() == reserved and harbor.board().turns[0].declared == 30
    auk.count(34)
    expect harbor.turns()
      == ["05:00-05:30 Auk 30 next", "05:30-05:40 Brent 10 at_sea", "05:40-05:44 Auk +4 at_quay"]
  })
}

test "a count of 0 is cleared after a restart, and the boat is ahead of one that reserved since"
    with scenarios {
  play(() => {
    (harbor, auk, brent) = new_morning()
    auk.reserve(30)
    brent.reserve(10)
    harbor.count(brent, 0)
    skipper_of("Cormorant", "cy").reserve(5)
    expect harbor.turns() == ["05:00-05:30 Auk 30 at_sea", "05:30-05:35 Cormorant 5 at_sea"]

    kill()
    scenarios.start([])
    harbor.clear(brent)
    expect harbor.turns() == [
      "05:00-05:30 Auk 30 at_sea",
      "05:30-05:40 Brent 10 at_sea",
      "05:40-05:45 Cormorant 5 at_sea",
    ]
  })
}

test "a turn that started while a count was wrong stands once that's cleared" with scenarios {
  play(() => {
    (harbor, auk, brent) = new_morning()
    auk.reserve(30)
    brent.reserve(10)
    harbor.count(auk, 0)
    harbor.count(auk, 4)
    harbor.count(brent, 10)
    harbor.start("05:00")
    harbor.clear(auk)
    expect harbor.turns() == ["05:00-05:10 Brent 10 unloading", "05:10-05:40 Auk 30 at_sea"]
    expect harbor.clear(brent) fails e and e.message == "That boat has already begun unloading."
  })
}
