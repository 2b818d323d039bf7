import test_tabs { css }
import server/scenarios
import ./kit/accounts { invited, joined, signed_in }
import ./kit/skippers { admitted_boat, entry_of, suspend }
import ./main { play }

test "a harbor master admits one boat, turns another away, and suspends the first"
    with scenarios, test_tabs {
  play(() => {
    ann = joined("ann")
    _ = ann.send(Server.boats.register("Kittiwake", "PD 340", "07700 900123"))
    _ = ann.send(Server.boats.register("Auk", "PD 9", ""))
    office = signed_in("admin").open_tab("/boats")
    expect office.texts(css(".boat-name")) == ["Auk", "Kittiwake"]
    expect office.is_visible("07700 900123")
    office.click("Admit Kittiwake")
    expect office.texts(css(".waiting-count")) == ["1"]
    expect ann.send(Server.register.waiting_count()) == 0
    office.click("Turn away Auk")
    office.click("Turn away")
    expect ann.send(Server.boats.mine()).map(boat => boat.standing) == [Standing.admitted]
    office.click("Suspend Kittiwake")
    office.click("Suspend")
    expect ann.open_tab("/boats", browser: "phone").is_visible("Suspended")
  })
}

test "one hull isn't admitted twice, but can pass to a new skipper" with scenarios {
  play(() => {
    (master, sold) = (signed_in("admin"), admitted_boat(joined("ann"), "PD 340"))
    bought = joined("bo").send(Server.boats.register("Tern", "pd-340", ""))
    expect master.send(Server.register.admit(Seen.of(entry_of(bought)))) fails e
      and e.message.contains("is already admitted")
    suspend(sold)
    master.send(Server.register.admit(Seen.of(entry_of(bought))))
  })
}

test "one hull isn't admitted twice for having its registration pasted in" with scenarios {
  play(() => {
    _ = admitted_boat(joined("ann"), "PD 340")
    pasted = each("PD\u{a0}340", "PD\u{2011}340", "PD \u{2013} 340")
    twin = joined("bo").send(Server.boats.register("Tern", pasted, ""))
    expect signed_in("admin").send(Server.register.admit(Seen.of(entry_of(twin)))) fails e
      and e.message.contains("is already admitted")
  })
}

test "the crew reads the register but can't change it, and a skipper can do neither"
    with scenarios {
  play(() => {
    (ann, (crew, _)) = (joined("ann"), invited("cy", :crew))
    id = ann.send(Server.boats.register("Tern", "T1", "555 0100"))
    expect crew.send(Server.register.list())[0].phone == "555 0100"
    expect ann.send(Server.register.list()) fails e and e.kind is :forbidden
    expect crew.send(Server.boats.withdraw(id)) fails e and e.kind is :not_found
    for client in [ann, crew] {
      expect client.send(Server.register.admit(Seen.of(entry_of(id)))) fails e
        and e.kind is :forbidden
      expect client.send(Server.register.suspend(Seen.of(entry_of(id)))) fails e
        and e.kind is :forbidden
    }
  })
}

test "a boat that has been admitted can't be withdrawn" with scenarios {
  play(() => {
    ann = joined("ann")
    id = admitted_boat(ann, "Tern")
    expect ann.send(Server.boats.withdraw(id)) fails e and e.message.contains("has been admitted")
  })
}
