import test_tabs { css }
import server/scenarios { anonymous, checkpoint }
import ./helpers { id_of, invited, mailed_code, signed_in, three_permits }
import ./main { play }
import ./reset

test "an admin invites someone as an officer, demotes them, and disables them"
    with scenarios, test_tabs {
  play(() => {
    (office, since) = (signed_in("admin").open_tab("/"), checkpoint())
    office.click("People")
    office.click("Invite someone")
    office.type("Their name", "ann")
    office.type("Their email", "ann@example.com")
    office.type("Their role", "officer")
    office.click("Invite")
    anonymous().send(Server.reset.set_password(mailed_code("ann", since), "a-password"))

    ann = signed_in("ann")
    expect ann.send(Server.people.list()).size == 2
    office.click("Manage ann@example.com")
    office.click("Make holder")
    expect ann.send(Server.people.list()) fails e and e.kind is :forbidden
    office.click("Manage ann@example.com")
    office.click("Disable")
    expect ann.send(Server.people.list()) fails e and e.kind is :signed_out
  })
}

test "officers can't give a role, or change their equals or an admin" with scenarios {
  play(() => {
    ((ann, _), _) = (invited("ann", :officer), invited("bo", :officer))
    inviting = Server.people.invite("cy", "cy@example.com", :officer)
    expect ann.send(inviting) fails e and e.kind is :forbidden
    for person in ann.send(Server.people.list()) {
      expect ann.send(Server.people.set_disabled(person.id, true)) fails e and e.kind is :forbidden
    }
  })
}

test "an admin can disable another, even the first, but not themselves" with scenarios {
  play(() => {
    ((ann, ann_id), first) = (invited("ann", :admin), signed_in("admin"))
    ann.send(Server.people.set_disabled(id_of(ann, "admin"), true))
    expect first.send(Server.people.list()) fails e and e.kind is :signed_out
    expect ann.send(Server.people.set_disabled(ann_id, true)) fails e and e.kind is :forbidden
  })
}

test "the list says how many permits each person holds" with scenarios, test_tabs {
  play(() => {
    _ = three_permits()
    tab = signed_in("admin").open_tab("/people")
    expect tab.texts(css(".people td:nth-child(2)"))
      == ["admin@example.com", "ann@example.com", "bo@example.com"]
    expect tab.texts(css(".people td:nth-child(4)")) == ["0", "2", "1"]
  })
}
