import test_tabs
import server/scenarios { anonymous, checkpoint }
import ./account
import ./main { play }
import ./people
import ./reset
import ./roster
import ./helpers/mail { mailed_code }
import ./helpers/users { id_of, invited, joined, signed_in }

test "an admin invites someone as a coordinator, demotes them, and disables them"
    with scenarios, test_tabs {
  play(() => {
    (office, since) = (signed_in("admin").open_tab("/account"), checkpoint())
    office.click("People")
    office.click("Invite someone")
    office.type("Their name", "ann")
    office.type("Their email", "ann@example.com")
    office.type("Their role", "coordinator")
    office.click("Invite")
    anonymous().send(Server.reset.set_password(mailed_code(since, "ann"), "a-password"))

    ann = signed_in("ann")
    expect ann.send(Server.roster.list()).size == 2
    office.click("Change ann@example.com")
    office.click("Make volunteer")
    expect ann.send(Server.roster.list()) fails e and e.kind is :forbidden
    office.click("Change ann@example.com")
    office.click("Disable")
    office.click("Disable the account")
    expect ann.send(Server.roster.list()) fails e and e.kind is :signed_out
  })
}

test "a coordinator can't give a role, or change an equal or an admin" with scenarios {
  play(() => {
    ((ann, _), _) = (invited("ann", :coordinator), invited("bo", :coordinator))
    inviting = Server.people.invite("cy", "cy@example.com", :coordinator)
    expect ann.send(inviting) fails e and e.kind is :forbidden
    for person in ann.send(Server.roster.list()) {
      expect ann.send(Server.people.set_disabled(person.id, true)) fails e and e.kind is :forbidden
    }
  })
}

test "an admin can disable another, even the first, but not themselves" with scenarios {
  play(() => {
    ((ann, ann_id), first) = (invited("ann", :admin), signed_in("admin"))
    ann.send(Server.people.set_disabled(id_of(ann, "admin"), true))
    expect first.send(Server.roster.list()) fails e and e.kind is :signed_out
    expect ann.send(Server.people.set_disabled(ann_id, true)) fails e and e.kind is :forbidden
  })
}

test "an invitation can be withdrawn, which ends its link and frees its address"
    with scenarios, test_tabs {
  play(() => {
    ((lee, _), _) = (invited("lee", :coordinator), joined("Ed"))
    since = checkpoint()
    lee.send(Server.people.invite("Ida", "ida@example.com", :volunteer))
    code = mailed_code(since, "ida")
    tab = lee.open_tab("/people")
    tab.click("Change ida@example.com")
    tab.click("Withdraw the invitation")
    expect tab.is_visible("Change Ed@example.com") and not tab.screen().contains("ida@example.com")
    expect anonymous().send(Server.reset.set_password(code, "a-password")) fails e
      and e.message == "This link has been used or has expired."
    expect joined("ida").send(Server.account.my_name()) == "ida"

    expect lee.send(Server.people.withdraw(id_of(lee, "Ed"))) fails e
      and e.message == "That account may be in use, so it can't be withdrawn."
  })
}
