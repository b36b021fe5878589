// What a Japanese page says.
import calls { ExportCall }
import messages
import test_tabs
import server/scenarios { TestClient, anonymous, becomes_true, checkpoint }
import ./account { household, invited, joined, mailed_code, signed_in }
import ./helpers { canceling, ordering, rice, stock_rice }
import ./kinds
import ./main { play }
import ./page_helpers { shown }
import ./people
import ./reset
import ./slips { Slip }

with scenarios, test_tabs

test "the pickup notice's button means to alter, and the book's column a gain or a loss" {
  play(() => {
    keeper = signed_in("admin")
    _ = stock_rice(keeper)
    expect shown(keeper, "/counter?lang=ja", ".pickup button") == ["変更"]
    expect shown(keeper, "/book?lang=ja", "th").has("増減")
  })
}

test "a household is refused the storekeeper's screens in the page's language" {
  address = each("/counter", "/storeroom", "/people", "/book")
  play(() => {
    ann = household("ann")
    expect shown(ann, "{address}?lang=ja", "h1") == ["その操作をする権限がありません。"]
    expect shown(ann, "{address}?lang=en", "h1") == ["You don't have permission to do that."]
  })
}

test "a button's refusal is in Japanese too" {
  play(() => {
    (admin, since) = (signed_in("admin"), checkpoint())
    admin.send(Server.people.invite("cy", "cy@example.com", :household))
    (code, tab) = (mailed_code("cy", since), admin.open_tab("/people?lang=ja"))
    tab.set_network(:late_request(1s))
    tab.click("招待を取り消す: cy@example.com")
    anonymous().send(Server.reset.set_password(code, "a-password"))
    expect becomes_true(
      10s,
      () => tab.screen().contains("すでに使われている可能性があるため、招待を取り消せません。"),
    )
  })
}

// ## Every refusal
//
// `stet build` lists the refusals that are written in this program, but not all of Stet's own.

const catalog: [u8] = embed "../site/catalogs/ja.json"

fn is_translated(sentence: Str) -> Bool {
  entries = messages.read_catalog(catalog.utf8() else panic("the catalog is UTF-8"))
  not (entries.get("text: {sentence}") else "").is_empty()
}

test "each kind of refusal has its usual words in Japanese" {
  for kind in calls.CallErrorKind.all { expect is_translated(kind.usual_message()) }
}

// Returns what it's refused with, if it is.
fn refusal_of<T: Owned>(client: TestClient, call: ExportCall<T>) -> List<Text> {
  _ = client.send(call) catch e { return [e.message_template()?.sentence else e.message] }
  []
}

// These are the calls that Stet's accounts answer, and one of each other kind of call.
fn refusals_for(client: TestClient, id: Str, email: Str) -> List<Text> {
  refusal_of(client, Server.people.list())
    + refusal_of(client, Server.people.invite("Di", email, :storekeeper))
    + refusal_of(client, Server.people.invite("Di", email, :household))
    + refusal_of(client, Server.people.let_in(id))
    + refusal_of(client, Server.people.set_role(id, :household))
    + refusal_of(client, Server.people.set_disabled(id, false))
    + refusal_of(client, Server.people.set_disabled(id, true))
    + refusal_of(client, Server.people.withdraw(id))
    + refusal_of(client, Server.account.join("Di", email, "a-password", "123456"))
    + refusal_of(client, Server.account.join("Di", email, "short", none))
    + refusal_of(client, Server.account.sign_in(email, "a-wrong-one"))
    + refusal_of(client, Server.account.change_password("a-wrong-one", "another-password"))
    + refusal_of(client, Server.account.change_password("a-password", "password"))
    + refusal_of(client, Server.reset.send_link(email))
    + refusal_of(client, Server.reset.set_password(id, "a-password"))
    + refusal_of(client, Server.kinds.one(id))
    + refusal_of(client, ordering(id, 1))
    + refusal_of(client, canceling(Slip {
      number: 9,
      product: rice,
      quantity: 1,
      total: 150,
      status: :released,
    }))
}

test "whoever calls, and about whomever, any refusal has a Japanese translation" {
  set_time_limit(5m)
  (caller, subject) = (each(0..5), each(0..6))
  play(() => {
    admin = signed_in("admin")
    callers = [
      copy admin,
      invited("keeper", :storekeeper).0,
      household("ann"),
      joined("bo"),
      anonymous(),
    ]
    admin.send(Server.people.invite("cy", "cy@example.com", :admin))
    subjects = admin.send(Server.people.list()).map(it => (it.id, it.email))
      + [(Text("nobody"), Text("nobody"))]
    (id, email) = subjects[subject]
    expect refusals_for(callers[caller], id, email).filter(it => not is_translated(it)) == []
  })
}
