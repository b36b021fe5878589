import tasks
import test_tabs { css, open_tab }
import server/scenarios { TestClient, anonymous, becomes_true, checkpoint }
import ./account { id_of, invited, join_by_form, joined, mailed_code, sign_in_by_form, signed_in }
import ./main { play }
import ./page_helpers { column, press_in_outage, press_once_back }
import ./people
import ./reset
import ./roles { Role }

test "an admin invites a storekeeper, demotes them, and disables them" with scenarios, test_tabs {
  play(() => {
    (office, since) = (signed_in("admin").open_tab("/"), checkpoint())
    office.click("People")
    office.type("Their name", "ann")
    office.type("Their email", "ann@example.com")
    office.type("Their role", "storekeeper")
    office.click("Invite")
    anonymous().send(Server.reset.set_password(mailed_code("ann", since), "a-password"))

    ann = signed_in("ann")
    expect ann.send(Server.people.list()).size == 2
    office.click("Make household: ann@example.com")
    expect ann.send(Server.people.list()) fails e and e.kind is :forbidden
    office.click("Disable: ann@example.com")
    expect ann.send(Server.people.list()) fails e and e.kind is :signed_out
  })
}

test "a storekeeper can't give a role, or change their equals or an admin" with scenarios {
  play(() => {
    ((ann, _), _) = (invited("ann", :storekeeper), invited("bo", :storekeeper))
    inviting = Server.people.invite("cy", "cy@example.com", :storekeeper)
    expect ann.send(inviting) fails e and e.kind is :forbidden
    for person in ann.send(Server.people.list()) {
      expect ann.send(Server.people.set_disabled(person.id, true)) fails e and e.kind is :forbidden
    }
  })
}

test "an admin can disable another, even the first, but not themselves" with scenarios {
  play(() => {
    ((ann, ann_id), first) = (invited("ann", :admin), signed_in("admin"))
    _ = ann.send(Server.people.set_disabled(id_of(ann, "admin"), true))
    expect first.send(Server.people.list()) fails e and e.kind is :signed_out
    expect ann.send(Server.people.set_disabled(ann_id, true)) fails e and e.kind is :forbidden
  })
}

test "a newcomer waits until a storekeeper lets them in" with scenarios, test_tabs {
  play(() => {
    tab = open_tab("/")
    join_by_form(tab, "ann")
    expect tab.is_visible("You've joined")
    invited("keeper", :storekeeper).0.open_tab("/people").click("Let in: ann@example.com")
    expect becomes_true(15s, () => tab.texts(css("h1")) == ["On sale"])
  })
}

test "only a storekeeper lets someone in, and doing so never demotes them" with scenarios {
  play(() => {
    (admin, ann, (bo, _)) = (signed_in("admin"), joined("ann"), invited("bo"))
    letting_in = Server.people.let_in(id_of(admin, "ann"))
    expect ann.send(letting_in) fails e and e.kind is :forbidden
    expect bo.send(letting_in) fails e and e.kind is :forbidden

    _ = admin.send(Server.people.set_role(id_of(admin, "ann"), :storekeeper))
    admin.send(letting_in)
    expect ann.send(Server.account.me()).is_storekeeper
  })
}

test "a newcomer who is turned away can be enabled again, and a withdrawn invitation is gone"
    with scenarios, test_tabs {
  set_time_limit(2m)
  play(() => {
    (admin, di) = (signed_in("admin"), joined("di"))
    (eds_code, office) = (invitation(admin, "ed", :household), admin.open_tab("/people"))
    office.click("Turn away: di@example.com")
    office.click("Withdraw invitation: ed@example.com")
    expect di.send(Server.account.me()) fails e and e.kind is :signed_out
    expect column(office, "Name") == ["Admin", "di"] and office.count(css(".newcomer")) == 0
    expect column(office, "Role") == ["admin", "newcomer Disabled"] and not can_accept(eds_code)

    office.click("Enable: di@example.com")
    expect office.is_visible("Waiting to be let in") and office.is_visible("Let in: di@example.com")
    tab = open_tab("/", browser: "phone")
    sign_in_by_form(tab, "di", "a-password")
    expect tab.is_visible("You've joined")
  })
}

// This one needs a layout, so it runs in Chromium.
test "on a phone, a role stays whole beside its badges, and they stay in view"
    with scenarios, test_tabs {
  set_time_limit(2m)
  language = each("en", "ja")
  play(() => {
    (admin, _) = (signed_in("admin"), joined("di"))
    _ = (invitation(admin, "ed", :household), invitation(admin, "cy", :storekeeper))
    for name in ["di", "cy"] {
      _ = admin.send(Server.people.set_disabled(id_of(admin, name), true))
    }

    tab = admin.open_tab("/people?lang={language}")
    for width in [320, 390] {
      tab.resize(width, 900)
      (roles, page) = (tab.bounding_boxes(css(".role")), tab.bounding_boxes(css("main"))[0])

      // The first is the admin's, which has no badge.
      expect roles.size == 4 and roles.all(it => it.height < 1.5 * roles[0].height)
      expect tab.bounding_boxes(css(".role, td .badge"))
        .all(it => it.x + it.width <= page.x + page.width)
    }
  })
}

// ## Removing an admin

// Returns the code in their link.
fn invitation(staff: TestClient, name: Str, role: Role) -> Text {
  since = checkpoint()
  staff.send(Server.people.invite(name, "{name}@example.com", role))
  mailed_code(name, since)
}

fn can_accept(code: Str) -> Bool {
  anonymous().send(Server.reset.set_password(code, "a-password")) catch e {
    expect e.message == "This link has been used or has expired."
    return false
  }

  true
}

// Each as "cy admin", in the order that they were added.
fn roles_of_everyone(staff: TestClient) -> List<Text> {
  staff.send(Server.people.list()).map(it => Text("{it.name} {it.role.name}"))
}

test "removing an admin withdraws the invitations to be staff, and says whose"
    with scenarios, test_tabs {
  set_time_limit(2m)
  removal = each("Disable", "Make storekeeper")
  play(() => {
    (first, (ann, ann_id)) = (signed_in("admin"), invited("ann", :admin))
    (cy, ed) = (invitation(ann, "cy", :admin), invitation(ann, "ed", :household))
    di = invitation(first, "di", :storekeeper)
    office = first.open_tab("/people")
    office.click("{removal}: ann@example.com")
    expect not can_accept(cy) and not can_accept(di)
    expect office.texts(css(".withdrawn li"))
      == ["cy (cy@example.com), as admin", "di (di@example.com), as storekeeper"]

    _ = first.send(Server.people.set_disabled(ann_id, false))
    _ = first.send(Server.people.set_role(ann_id, :admin))
    expect not can_accept(cy) and not can_accept(di) and can_accept(ed)
    expect can_accept(invitation(first, "di", :storekeeper))
    expect roles_of_everyone(first)
      == ["Admin admin", "ann admin", "ed household", "di storekeeper"]
  })
}

test "if the reply to a removal is lost, pressing again says whose were withdrawn"
    with scenarios, test_tabs {
  set_time_limit(2m)
  removal: Text = "{each("利用を停止", "会員にする")}: ann@example.com"
  play(() => {
    (first, (ann, _)) = (signed_in("admin"), invited("ann", :admin))
    _ = invitation(ann, "cy", :admin)
    office = first.open_tab("/people?lang=ja")
    press_in_outage(office, removal)
    press_once_back(office, removal)
    expect office.texts(css(".withdrawn li")) == ["cy（cy@example.com）：管理者への招待"]
  })
}

test "disabling a household or a storekeeper withdraws nothing" with scenarios, test_tabs {
  play(() => {
    (first, _) = (signed_in("admin"), invited("bo", each(:household, :storekeeper)))
    (cy, office) = (invitation(first, "cy", :admin), first.open_tab("/people"))
    office.click("Disable: bo@example.com")
    expect office.is_visible("Disabled") and office.count(css(".withdrawn")) == 0
    expect can_accept(cy)
  })
}

type Who = ann | bo | cy
type Given = household | storekeeper | admin

type AccountStep = invite(Who, Given) | accept(Who) | set_role(Who, Given) | set_disabled(Who, Bool)

// An account as a careful admin would note it down. It has a `code` until it's been accepted.
data Noted { role: Role, code: Text?, is_disabled: Bool = false }

fn Given.role(self) -> Role { Role.from_name(@name) else panic("each is a role") }

fn take_step(first: TestClient, edit noted: Map<Text, Noted>, step: AccountStep) {
  match step {
    :invite(who, given) => if noted.get(who.name)
          .map(it => it.code is not none and not it.is_disabled)
        else true {
      noted[who.name] = Noted {
        role: given.role(),
        code: invitation(first, who.name, given.role()),
      }
    }
    :accept(who) => if edit noted.get(who.name) is some(it)
        and it.code is some(code)
        and can_accept(code) {
      it.code = none
    }
    :set_role(who, given) => if edit noted.get(who.name) is some(it) {
      _ = first.send(Server.people.set_role(id_of(first, who.name), given.role()))
      it.role = given.role()
    }
    :set_disabled(who, is_disabled) => if edit noted.get(who.name) is some(it) {
      _ = first.send(Server.people.set_disabled(id_of(first, who.name), is_disabled))
      it.is_disabled = is_disabled
    }
  }
}

fn has_lost_an_admin(before: Map<Text, Noted>, after: Map<Text, Noted>) -> Bool {
  before.any((name, was) => {
    now = after.get(name) else panic("a step removes nobody by name")
    was.role is :admin
      and was.code is none
      and (now.role is not :admin or (now.is_disabled and not was.is_disabled))
  })
}

test "no invitation to be staff outlasts an admin's removal, and nothing else is withdrawn" (
  steps: [AccountStep; 10],
) with scenarios {
  set_time_limit(5m)
  play(() => {
    first = signed_in("admin")
    var noted = Map<Text, Noted>(), dead_codes = List<Text>()

    // There's an admin to remove, and an invitation to withdraw.
    opening: List<AccountStep> = [:invite(:ann, :admin), :accept(:ann), :invite(:bo, :admin)]
    for step in opening + steps {
      before = copy noted
      take_step(first, edit noted, step)
      if has_lost_an_admin(before, noted) {
        for name, it in before {
          if it.role is not :household and it.code is some(code) {
            dead_codes.push(code)
            _ = noted.swap_remove(name)
          }
        }
      }

      listed = first.send(Server.people.list())[1..]
        .map(it => (it.name, it.role.name, it.is_invited, it.is_disabled))
      expect listed.sorted()
        == noted
          .map((name, it) => (name, it.role.name, it.code is not none, it.is_disabled))
          .sorted()
    }

    for code in dead_codes { expect not can_accept(code) }
  })
}

test "an invitation that races its sender's removal doesn't outlast it" with scenarios {
  set_time_limit(2m)
  play(() => {
    (first, (ann, ann_id)) = (signed_in("admin"), invited("ann", :admin))
    is_demoted = each(false, true)
    simulate(only: [], () => {
      replies = tasks.map_index(2, i => {
        if i == 0 {
          return ann.post_call(Server.people.invite("cy", "cy@example.com", :admin))
        }

        if is_demoted {
          return first.post_call(Server.people.set_role(ann_id, :storekeeper))
        }

        first.post_call(Server.people.set_disabled(ann_id, true))
      })

      expect replies[1].status() == 200 and first.send(Server.people.list()).size == 2
    })
  })
}
