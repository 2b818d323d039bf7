import test_tabs { css }
import server/scenarios { anonymous, checkpoint }
import ./kit/accounts { id_of, invited, mailed_code, signed_in }
import ./kit/harbor { new_morning }
import ./main { play }
import ./people
import ./reset

test "a harbor master invites another, demotes them, and disables them" with scenarios, test_tabs {
  play(() => {
    (office, since) = (signed_in("admin").open_tab("/account"), checkpoint())
    office.click("People")
    office.type("Their name", "ann")
    office.type("Their email", "ann@example.com")
    office.type("Their role", "harbor_master")
    office.click("Invite")
    anonymous().send(Server.reset.set_password(mailed_code("ann", since), "a-password"))

    ann = signed_in("ann")
    expect ann.send(Server.people.list()).size == 2
    office.click("Change ann@example.com")
    office.click("Make skipper")
    expect ann.send(Server.people.list()) fails e and e.kind is :forbidden
    office.click("Change ann@example.com")
    office.click("Disable")
    expect ann.send(Server.people.list()) fails e and e.kind is :signed_out
  })
}

test "withdrawing an invitation takes just that person off the list" with scenarios, test_tabs {
  play(() => {
    _ = new_morning()
    office = signed_in("admin").open_tab("/people")
    others = office.texts(css("main li"))
    expect others.size == 4
    office.type("Their name", "Lu")
    office.type("Their email", "lu@example.com")
    office.type("Their role", "crew")
    office.click("Invite")
    lu = css("main li", showing: "lu@example.com")
    expect office.has_text(lu, "Invited") and office.has_text(lu, "Quay crew")

    for button in ["Change lu@example.com", "Withdraw invitation"] { office.click(button) }
    expect office.texts(css("main li")) == others
  })
}

test "the crew can't invite anyone, give a role or disable anyone" with scenarios {
  play(() => {
    ((ann, _), (_, bo_id)) = (invited("ann", :crew), invited("bo"))
    inviting = Server.people.invite("cy", "cy@example.com", :skipper)
    expect ann.send(inviting) fails e and e.kind is :forbidden
    expect ann.send(Server.people.set_role(bo_id, :crew)) fails e and e.kind is :forbidden
    expect ann.send(Server.people.set_disabled(bo_id, true)) fails e and e.kind is :forbidden
  })
}

test "a harbor master can disable another, even the first, but not themselves" with scenarios {
  play(() => {
    ((ann, ann_id), first) = (invited("ann", :harbor_master), signed_in("admin"))
    ann.send(Server.people.set_disabled(id_of(ann, "admin"), true))
    expect first.send(Server.people.list()) fails e and e.kind is :signed_out
    expect ann.send(Server.people.set_disabled(ann_id, true)) fails e and e.kind is :forbidden
  })
}
