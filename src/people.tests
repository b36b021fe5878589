import test_tabs { css, open_tab }
import server/scenarios { TestClient, anonymous, becomes_true, checkpoint }
import ./account { join_by_form, joined, mailed_code, signed_in }
import ./main { play }
import ./people
import ./reset
import ./roles { Role }

// Returns someone whom the admin has invited, and their account's id.
pub fn invited(name: Str, role: Role = :household) -> (TestClient, Text) {
  (admin, since) = (signed_in("admin"), checkpoint())
  admin.send(Server.people.invite(name, "{name}@example.com", role))
  anonymous().send(Server.reset.set_password(mailed_code(name, since), "a-password"))
  (signed_in(name), id_of(admin, name))
}

fn id_of(staff: TestClient, name: Str) -> Text {
  everyone = staff.send(Server.people.list())
  copy (everyone.first_where(it => it.email == "{name}@example.com") else panic("not listed")).id
}

test "an admin invites a storekeeper, demotes them, and disables them" with scenarios, test_tabs {
  play(() => {
    (office, since) = (signed_in("admin").open_tab("/"), checkpoint())
    office.click("People")
    office.type("Their name", "ann")
    office.type("Their email", "ann@example.com")
    office.type("Their role", "storekeeper")
    office.click("Invite")
    anonymous().send(Server.reset.set_password(mailed_code("ann", since), "a-password"))

    ann = signed_in("ann")
    expect ann.send(Server.people.list()).size == 2
    office.click("Make household: ann@example.com")
    expect ann.send(Server.people.list()) fails e and e.kind is :forbidden
    office.click("Disable: ann@example.com")
    expect ann.send(Server.people.list()) fails e and e.kind is :signed_out
  })
}

test "a storekeeper can't give a role, or change their equals or an admin" with scenarios {
  play(() => {
    ((ann, _), _) = (invited("ann", :storekeeper), invited("bo", :storekeeper))
    inviting = Server.people.invite("cy", "cy@example.com", :storekeeper)
    expect ann.send(inviting) fails e and e.kind is :forbidden
    for person in ann.send(Server.people.list()) {
      expect ann.send(Server.people.set_disabled(person.id, true)) fails e and e.kind is :forbidden
    }
  })
}

test "an admin can disable another, even the first, but not themselves" with scenarios {
  play(() => {
    ((ann, ann_id), first) = (invited("ann", :admin), signed_in("admin"))
    ann.send(Server.people.set_disabled(id_of(ann, "admin"), true))
    expect first.send(Server.people.list()) fails e and e.kind is :signed_out
    expect ann.send(Server.people.set_disabled(ann_id, true)) fails e and e.kind is :forbidden
  })
}

test "a newcomer waits until a storekeeper lets them in" with scenarios, test_tabs {
  play(() => {
    tab = open_tab("/")
    join_by_form(tab, "ann")
    expect tab.is_visible("You've joined")
    invited("keeper", :storekeeper).0.open_tab("/people").click("Let in: ann@example.com")
    expect becomes_true(15s, () => tab.texts(css("h1")) == ["On sale"])
  })
}

test "only a storekeeper lets someone in, and doing so never demotes them" with scenarios {
  play(() => {
    (admin, ann, (bo, _)) = (signed_in("admin"), joined("ann"), invited("bo"))
    letting_in = Server.people.let_in(id_of(admin, "ann"))
    expect ann.send(letting_in) fails e and e.kind is :forbidden
    expect bo.send(letting_in) fails e and e.kind is :forbidden

    admin.send(Server.people.set_role(id_of(admin, "ann"), :storekeeper))
    admin.send(letting_in)
    expect ann.send(Server.account.me()).is_storekeeper
  })
}
