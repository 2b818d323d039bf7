import calls { Edit }
import test_tabs { css }
import server/scenarios
import ./kit/accounts { joined, signed_in }
import ./kit/setups { crane_open }
import ./kit/times { harbor_day, schedule }
import ./main { play }
import ./mornings { Schedule }

test "the logbook says who did what, newest first" with scenarios, test_tabs {
  play(() => {
    (harbor, auk, brent, coot) = crane_open()
    brent.declare(12)
    coot.declare(25)
    coot.declare(25)
    coot.count(1)
    harbor.clear(coot)
    harbor.take_off(brent)
    harbor.start()
    harbor.count(auk, 20)
    harbor.finish()
    for _ in 0..2 { harbor.undo() }
    plan = schedule(opens: "10:00", auction: "11:30")
    _ = signed_in("admin")
      .send(Server.mornings.change(harbor_day, Edit.of(plan, Schedule { ..plan, notice: "Fog." })))

    tab = brent.client.open_tab("/")
    expect tab.texts(css(".logbook li p")) == [
      "Notice: Fog.",
      "Auk's first turn went back in the line.",
      "Auk's first turn went back on the crane.",
      "Auk's first turn was finished.",
      "Auk's count was corrected from 26 to 20.",
      "Auk's first turn started.",
      "Brent left the line.",
      "Coot's count of 1 was cleared. It has a first turn of 25 boxes again, in its old place.",
      "Coot came in with 1 box, having declared 25.",
      "Coot lowered its declaration from 30 to 25, and kept its place.",
      "Brent raised its declaration from 10 to 12, and went to the back.",
      "Auk came in with 26 boxes, having declared 20. A second turn takes 6.",
    ]
    expect tab.texts(css(".logbook li small"))[7..] == ["kit", "cy", "cy", "bo", "ann"]
    expect tab.texts(css(".logbook .clock"))[10..] == ["10:00", "09:00"]

    tab.click("Earlier entries")
    expect tab.texts(css(".logbook li p"))[2..] == [
      "Auk reserved a turn for 20 boxes.",
      "The morning was planned: crane at 10:00, auction at 11:30, 1.50 minutes per box.",
    ]
    expect joined("mal").send(Server.logbook.page(harbor_day, "")) fails e and e.kind is :forbidden
  })
}
