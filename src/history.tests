import calls { Edit, Seen }
import test_tabs { css }
import server/scenarios { becomes_true }
import ./account
import ./account { signed_in }
import ./counter
import ./food { Product }
import ./helpers { deliver, household, lots_of, order_rice, rice, stock }
import ./kinds { Settings }
import ./lots { LotDetails }
import ./main { play }
import ./people { invited }
import ./shelf { day }
import ./slips { Slip }

with scenarios, test_tabs

test "the stock book shows each change, newest first, and what it left" {
  play(() => {
    (keeper, ann) = (signed_in("admin"), household("ann"))
    kind_id = stock(keeper, rice, 10, [(15, 30)])
    keeper.send(Server.counter.hand_over(Seen.of(order_rice(ann, kind_id, 3))))
    lot = lots_of(keeper, kind_id)[0]
    keeper.send(Server.lots.write_off(kind_id, Seen.of(lot), 4, :used))
    was = LotDetails { label: "", best_before: day(30), quantity: 8 }
    _ = keeper.send(Server.lots.correct(kind_id, lot.id, Edit.of(was, LotDetails {
      ..was,
      best_before: day(31),
      quantity: 9,
    })))

    settings = Settings { product: rice, minimum: 10 }
    _ = keeper.send(Server.kinds.change(kind_id, Edit.of(settings, Settings {
      ..settings,
      minimum: 7,
    })))

    tab = keeper.open_tab("/storeroom")
    tab.click("Stock book")
    expect tab.texts(css("td:nth-child(4)"))
      == ["", "+9 bags", "−8 bags", "−4 bags", "−3 bags", "+15 bags", ""]
    expect tab.texts(css("td:nth-child(5)")) == ["9", "9", "0", "8", "12", "15", "0"]
    expect tab.texts(css("td:nth-child(6)")) == ["7", "10", "10", "10", "10", "10", "10"]
    expect tab.is_visible("Order 1, ann, ¥450") and tab.is_visible("Lot dated Apr 1, 2027")
    expect tab.texts(css("td:nth-child(2)"))[0].contains("6:00")
    expect tab.texts(css("td:nth-child(3)"))[4].ends_with("ann@example.com")

    tab.visit(each("/book?search=ann", "/book?search=ann@example"))
    expect becomes_true(5s, () => tab.texts(css("td:nth-child(4)")) == ["−3 bags"])
  })
}

test "each line says why the stock changed" {
  play(() => {
    keeper = signed_in("admin")
    kind_id = stock(keeper, rice, 0, [(15, 30)])
    keeper.send(Server.counter.hand_over(Seen.of(order_rice(keeper, kind_id, 3))))
    for loss in lots.Loss.all {
      keeper.send(Server.lots.write_off(kind_id, Seen.of(lots_of(keeper, kind_id)[0]), 1, loss))
    }

    causes = keeper.open_tab("/book").texts(css("td:nth-child(3)"))
    expected = ["Corrected", "Thrown away", "Used", "Handed over", "Received", "Reserve set"]
    expect causes.size == expected.size
    for i, cause in expected { expect causes[i].starts_with(cause) }
  })
}

test "the book shows it when bags become boxes" {
  play(() => {
    keeper = signed_in("admin")
    kind_id = stock(keeper, rice, 10, [(15, 30)])
    was = Settings { product: rice, minimum: 10 }
    boxed = Settings { ..was, product: Product { ..rice, unit: :box } }
    _ = keeper.send(Server.kinds.change(kind_id, Edit.of(was, boxed)))
    expect keeper.open_tab("/book").texts(css("td:nth-child(3)"))
      == ["Reserve set 10 boxes", "Received Lot dated Mar 31, 2027", "Reserve set 10 bags"]
  })
}

test "the book is filtered and paged on the server" {
  play(() => {
    keeper = signed_in("admin")
    kind_id = stock(keeper, rice, 10, [])
    for quantity in 1..=27 { deliver(keeper, kind_id, quantity, 400) }
    query = Query {}.with_filter("cause", "received", true).with_page(2)
    found = keeper.send(Server.history.page(query))
    expect found.total == 27 and found.rows.map(it => it.change) == [2, 1]
  })
}

test "a storekeeper can't pin a write-off on another by taking their name" {
  play(() => {
    (admin, (ann, _)) = (signed_in("admin"), invited("ann", :storekeeper))
    kind_id = stock(admin, rice, 0, [(15, 30)])
    ann.send(Server.lots.write_off(kind_id, Seen.of(lots_of(ann, kind_id)[0]), 15, :thrown_away))
    _ = ann.send(Server.account.rename(Edit.of("ann", "Admin")))
    expect admin.open_tab("/book").texts(css("tbody tr"))[0].contains("ann@example.com")
  })
}

// ## Who did what

const everyone: List<Text> = ["ann", "bo", "cy"]

type Who = Int where 0 <= it <= 2
type Step = rename(who: Who, after: Who) | deliver(Who) | order(Who) | hand_over(Who)

// Whose accounts a row points to. People lists those by address.
fn accounts(emails: [Text?]) -> List<Text> {
  everyone.filter(name => emails.any(email => email == "{name}@example.com"))
}

test "the book and the counter show whose account it was, whatever people call themselves" (
  steps: [Step; 8],
) {
  set_time_limit(2m)
  play(() => {
    clients = everyone.map(name => invited(name, :storekeeper).0)
    kind_id = stock(clients[0], rice, 0, [(20, 30)])
    var lines: List<List<Text>> = [["ann"], ["ann"]], open = List<(Slip, Text)>()
    for step in steps {
      match step {
        :rename(who, after) => {
          name = clients[who].send(Server.account.me()).name
          _ = clients[who].send(Server.account.rename(Edit.of(name, everyone[after])))
        }
        :deliver(who) => {
          deliver(clients[who], kind_id, 1, 400)
          lines.insert(0, [everyone[who]])
        }
        :order(who) => open.push((order_rice(clients[who], kind_id, 1), everyone[who]))
        :hand_over(who) => if open.pop() is some((slip, buyer)) {
          clients[who].send(Server.counter.hand_over(Seen.of(slip)))
          lines.insert(0, everyone.filter(name => name == everyone[who] or name == buyer))
        }
      }
    }

    entries = clients[0].send(Server.history.page(Query {})).rows
    expect entries.map(it => accounts([it.keeper_email, it.sold?.email])) == lines
    due = clients[0].send(Server.counter.open_orders()).released
    expect due.map(it => accounts([it.email])) == open.map(it => List.filled(1, it.1))
  })
}
