import test_tabs { css }
import server/scenarios { wait }
import ./kit/accounts { invited, joined, sign_in_by_form, signed_in }
import ./kit/page { totals }
import ./kit/setups { auk_never_comes }
import ./kit/skippers { admitted_boat }
import ./kit/times { clock, march, schedule }
import ./main { play }
import ./boats

test "a plan's times are the harbor's, on either side of a change of the clocks" {
  oslo = schedule(zone: "Europe/Oslo")
  expect "{oslo.plan_for(march(27)).opens_at}" == "2027-03-27T03:00:00.000Z"
  expect "{oslo.plan_for(march(28)).opens_at}" == "2027-03-28T02:00:00.000Z"
  expect Schedule.of(oslo.plan_for(march(28)), march(28)) == oslo
  expect schedule(opens: "02:30", zone: "Europe/Oslo").plan_for(march(28)) fails e
    and e.message.starts_with("The clocks go forward")
}

test "a morning is planned once, for an auction that's still to come" with scenarios {
  play(() => {
    master = signed_in("admin")
    _ = master.send(Server.mornings.add(march(2), schedule()))
    mistakes = [
      (march(2), schedule(), "That morning is already planned."),
      (march(1), schedule(), "That auction would already have started."),
      (march(3), schedule(opens: "06:00"), "The auction has to start after the crane opens."),
      (march(3), schedule(zone: "Atlantis"), "Choose a time zone from the list."),
    ]

    for (date, typed, refusal) in mistakes {
      expect master.send(Server.mornings.add(date, typed)) fails e and e.message == refusal
    }

    // It's still the small hours in New York.
    _ = master.send(Server.mornings.add(march(1), schedule(zone: "America/New_York")))
    _ = master.send(Server.mornings.add(time.Date.of(9999, 12, 31) else never, schedule()))
    expect master.send(Server.mornings.list(Query {})).rows.map(row => row.opens)
      == ["04:00", "04:00", "04:00"]
  })
}

test "a change isn't saved over someone else's, or once the morning is over" with scenarios {
  play(() => {
    master = signed_in("admin")
    _ = master.send(Server.mornings.add(march(2), schedule()))
    earlier = Edit.of(schedule(), schedule(opens: "03:30"))
    expect master.send(Server.mornings.change(march(2), earlier)).opens == clock("03:30")
    expect master.send(Server.mornings.change(march(2), earlier)) fails e
      and e.code == "changed_elsewhere"

    wait(33h)
    back = Edit.of(schedule(opens: "03:30"), schedule())
    expect master.send(Server.mornings.change(march(2), back)) fails e
      and e.message.contains("is over")
    expect master.send(Server.mornings.call_off(march(2))) fails e and e.message.contains("is over")
  })
}

test "only a harbor master plans, and a newcomer can't see what's planned" with scenarios {
  play(() => {
    _ = signed_in("admin").send(Server.mornings.add(march(2), schedule()))
    (ann, (crew, _)) = (joined("ann"), invited("cy", :crew))
    _ = ann.send(Server.boats.register("Hope", "H1", ""))
    expect ann.send(Server.mornings.list(Query {})) fails e and e.kind is :forbidden
    _ = admitted_boat(ann, "Auk")
    for client in [ann, crew] {
      expect client.send(Server.mornings.list(Query {})).total == 1
      expect client.send(Server.mornings.add(march(3), schedule())) fails e and e.kind is :forbidden
      expect client.send(Server.mornings.call_off(march(2))) fails e and e.kind is :forbidden
      expect client.send(Server.mornings.change(march(2), Edit.of(schedule(), schedule()))) fails e
        and e.kind is :forbidden
    }
  })
}

// ## Through the page

test "the first morning is suggested for the harbor master's own tomorrow and zone"
    with scenarios, test_tabs {
  play(() => {
    tab = test_tabs.open_blank_tab()
    tab.set_time_zone("Pacific/Honolulu")  // It's still Sunday evening there.
    tab.visit("/")
    sign_in_by_form(tab, "admin", "a-password")
    tab.click("Plan a morning")
    expect tab.value("Date") == "2027-03-01"
      and tab.value("Harbor's time zone") == "Pacific/Honolulu"
  })
}

test "a harbor master plans a morning, and the next one starts as a copy of it"
    with scenarios, test_tabs {
  play(() => {
    tab = signed_in("admin").open_tab("/mornings")
    expect tab.is_visible("No morning has been planned yet.")
    tab.click("Plan a morning")
    expect tab.value("Date") == "2027-03-02"
    tab.type("Crane opens", "07:30")
    tab.type("Minutes per box", "0")
    tab.click("Open for reservations")
    expect tab.is_visible("Enter from 0.05 to 60 minutes.")
    tab.type("Minutes per box", "0.75")
    tab.click("Open for reservations")
    expect tab.is_visible("The auction has to start after the crane opens.")
    tab.type("Crane opens", "04:15")
    tab.type("Harbor's time zone", "oslo")
    tab.click("Europe/Oslo")
    tab.click("Open for reservations")
    expect tab.address() == "/mornings/2027-03-02"

    tab.visit("/mornings")
    tab.click("Plan a morning")
    expect ["Date", "Crane opens", "Minutes per box", "Harbor's time zone"].map(it => tab.value(it))
      == ["2027-03-03", "04:15", "0.75", "Europe/Oslo"]
    tab.click("Open for reservations")
    tab.visit("/mornings")
    expect tab.texts(css(".row-link")) == ["Wednesday, March 3, 2027", "Tuesday, March 2, 2027"]
  })
}

test "a new plan can't end the morning at once, but may leave it a minute"
    with scenarios, test_tabs {
  play(() => {
    (harbor, _, _) = auk_never_comes()
    harbor.wait_until("13:00")
    tab = signed_in("admin").open_tab("/")
    tab.click("Change the plan")
    tab.type("Crane opens", "00:30")
    tab.type("Auction starts", "01:00")
    tab.click("Save the plan")
    expect tab.is_visible("That would end the morning at once.")
    expect harbor.board().auction.text == "07:00"

    tab.type("Auction starts", "01:01")
    tab.click("Save the plan")
    expect totals(tab)[..2] == ["00:30", "01:01"]
    expect totals(tab).last() == "1 turn misses the auction"
  })
}
