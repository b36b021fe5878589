import calls { Edit }
import tasks
import test_tabs { BrowserTab, css }
import server/scenarios { TestClient, becomes_true, checkpoint, wait }
import ./account
import ./account { household, invited, signed_in }
import ./counter
import ./counter { Takings }
import ./dates { day, fresh }
import ./food { Product }
import ./helpers {
  book_of, canceling, change_settings, closing_of, deliver, events_in, extending, handing_over,
  has_only_taken, lots_of, order_rice, ordering, ordering_on_paper, reducing, rice, slip_of, stock,
  stock_rice, wait_until, water, write_off, writing_off,
}
import ./kinds { Settings }
import ./lots { LotDetails }
import ./main { play }
import ./orders
import ./page_helpers { cells_under, column, shown }
import ./slips { Slip }

with scenarios, test_tabs

test "the stock book shows each change, newest first, and what it left" {
  play(() => {
    (keeper, ann) = (signed_in("admin"), household("ann"))
    kind_id = stock(keeper, rice, 10, [(15, 30)])
    keeper.send(handing_over(order_rice(ann, kind_id, 3)))
    lot = lots_of(keeper, kind_id)[0]
    keeper.send(writing_off(kind_id, lot, 4))
    was = LotDetails { label: "", best_before: day(30), quantity: 8 }
    _ = keeper.send(Server.lots.correct(kind_id, lot.id, Edit.of(was, LotDetails {
      ..was,
      best_before: day(31),
      quantity: 9,
    })))

    settings = Settings { product: rice, minimum: 10 }
    _ = keeper.send(Server.kinds.change(kind_id, Edit.of(settings, Settings {
      ..settings,
      minimum: 7,
    })))

    tab = keeper.open_tab("/storeroom")
    tab.click("Stock book")
    expect column(tab, "Change") == ["", "+9 bags", "−8 bags", "−4 bags", "−3 bags", "+15 bags", ""]
    expect column(tab, "In date after") == ["9", "9", "0", "8", "12", "15", "0"]
    expect column(tab, "Reserve") == ["7", "10", "10", "10", "10", "10", "10"]
    expect tab.is_visible("Order 1, ann, ¥450") and tab.is_visible("Lot dated Apr 1, 2027")
    expect column(tab, "When")[0].contains("6:00")
    expect column(tab, "What happened")[4].ends_with("ann@example.com")

    tab.visit(each("/book?search=ann", "/book?search=ann@example"))
    expect becomes_true(5s, () => column(tab, "Change") == ["−3 bags"])
  })
}

test "each line says why the stock changed" {
  play(() => {
    keeper = signed_in("admin")
    kind_id = stock(keeper, rice, 0, [(15, 30)])
    keeper.send(handing_over(order_rice(keeper, kind_id, 3)))
    for loss in lots.Loss.all { write_off(keeper, kind_id, 1, loss: loss) }

    causes = column(keeper.open_tab("/book"), "What happened")
    expected = ["Corrected", "Thrown away", "Used", "Handed over", "Received", "Reserve set"]
    expect causes.size == expected.size
    for i, cause in expected { expect causes[i].starts_with(cause) }
  })
}

test "the book shows it when bags become boxes" {
  play(() => {
    keeper = signed_in("admin")
    kind_id = stock(keeper, rice, 10, [(15, 30)])
    was = Settings { product: rice, minimum: 10 }
    boxed = Settings { ..was, product: Product { ..rice, unit: :box } }
    _ = keeper.send(Server.kinds.change(kind_id, Edit.of(was, boxed)))
    expect column(keeper.open_tab("/book"), "What happened")
      == ["Reserve set 10 boxes", "Received Lot dated Mar 31, 2027", "Reserve set 10 bags"]
  })
}

test "the book is filtered and paged on the server" {
  play(() => {
    keeper = signed_in("admin")
    kind_id = stock(keeper, rice, 10, [])
    for quantity in 1..=27 { deliver(keeper, kind_id, quantity, fresh) }
    query = Query {}.with_filter("cause", "received", true).with_page(2)
    found = keeper.send(Server.history.page(query))
    expect found.total == 27 and found.rows.map(it => it.change) == [2, 1]
  })
}

test "a storekeeper can't pin a write-off on another by taking their name" {
  play(() => {
    (admin, (ann, _)) = (signed_in("admin"), invited("ann", :storekeeper))
    kind_id = stock(admin, rice, 0, [(15, 30)])
    write_off(ann, kind_id, 15, loss: :thrown_away)
    _ = ann.send(Server.account.rename(Edit.of("ann", "Admin")))
    expect admin.open_tab("/book").texts(css("tbody tr"))[0].contains("ann@example.com")
  })
}

// ## Settings

const usual = Settings { product: rice, minimum: 10 }

fn save(keeper: TestClient, kind_id: Str, was: Settings, settings: Settings) {
  _ = keeper.send(Server.kinds.change(kind_id, Edit.of(was, settings)))
}

// Oldest first.
fn what_happened(tab: BrowserTab) -> List<Text> { column(tab, "What happened").reversed() }

// The notes under the newest line's cause.
fn newest_notes(tab: BrowserTab, heading: Str) -> List<Text> {
  tab.texts(css("tr:first-child {cells_under(tab, heading)} small"))
}

test "the book shows how a storekeeper gave themselves fresh food for nothing" {
  play(() => {
    keeper = signed_in("admin")
    kind_id = stock(keeper, rice, 10, [(30, 400)])  // within the longest sale window
    free = Settings { ..usual, product: Product { ..rice, sale_price: 0 }, sale_days: 730 }
    save(keeper, kind_id, usual, free)
    slip = keeper.send(ordering(kind_id, 20, product: free.product))
    keeper.send(handing_over(slip))
    save(keeper, kind_id, free, usual)

    lowered = "Settings changed Sale price from ¥150 to ¥0 Days on sale from 90 to 730"
    put_back = "Settings changed Sale price from ¥0 to ¥150 Days on sale from 730 to 90"
    tab = keeper.open_tab("/book")
    expect what_happened(tab) == [
      "Reserve set 10 bags",
      "Received Lot dated Apr 4, 2028",
      lowered,
      "Handed over Order 1, Admin, ¥0 admin@example.com",
      put_back,
    ]
    expect column(tab, "Change") == ["", "−20 bags", "", "+30 bags", ""]
    expect column(tab, "In date after") == ["10", "10", "30", "30", "0"]
    expect column(tab, "When")[0] == "Mar 1, 2027, 6:00 PM Admin admin@example.com"

    tab.click("Filter by What happened")
    tab.click("Settings changed")
    expect becomes_true(5s, () => what_happened(tab) == [lowered, put_back])
  })
}

test "a save writes a line for its reserve and one for the rest, and none if nothing changes" {
  play(() => {
    (keeper, plain) = (signed_in("admin"), Product { ..rice, name: "Rice" })
    kind_id = stock(keeper, plain, 10, [])
    tab = keeper.open_tab("/storeroom/{kind_id}")
    tab.click("Prices and reserve")
    tab.type("Sale price (yen)", "400")
    tab.click("Save")
    expect tab.has_text(css("dialog"), "The sale price has to be below the usual price.")

    was = Settings { ..usual, product: plain }
    save(keeper, kind_id, was, was)
    expect save(keeper, kind_id, usual, Settings { ..was, sale_days: 1 }) fails _
    save(keeper, kind_id, was, Settings { ..usual, minimum: 12 })
    expect what_happened(keeper.open_tab("/book")) == [
      "Reserve set 10 bags",
      "Reserve set 12 bags",
      "Settings changed Name from “Rice” to “Alpha rice”",
    ]
  })
}

test "a setting that changes alone is shown alone" {
  (settings, shown) = each(
    (
      Settings { ..usual, product: Product { ..rice, category: :other } },
      "Category from Rice to Something else",
    ),
    (
      Settings { ..usual, product: Product { ..rice, usual_price: 1200 } },
      "Usual price from ¥400 to ¥1,200",
    ),
    (
      Settings { ..usual, product: Product { ..rice, sale_price: 0 } },
      "Sale price from ¥150 to ¥0",
    ),
    (Settings { ..usual, sale_days: 1 }, "Days on sale from 90 to 1"),
    (Settings { ..usual, collect_days: 7 }, "Days to collect from blank to 7"),
  )

  play(() => {
    keeper = signed_in("admin")
    save(keeper, stock(keeper, rice, 10, []), usual, settings)
    expect what_happened(keeper.open_tab("/book"))
      == ["Reserve set 10 bags", "Settings changed {shown}"]
  })
}

test "a line shows every setting that changed, in either language, and is found by either name" {
  play(() => {
    keeper = signed_in("admin")
    kind_id = stock(keeper, rice, 10, [])
    save(keeper, kind_id, usual, Settings { product: water, minimum: 10, sale_days: 30 })
    tab = keeper.open_tab("/book?search={each("alpha", "water")}")
    expect newest_notes(tab, "What happened") == [
      "Name from “Alpha rice” to “Water, 2 L”",
      "Category from Rice to Water",
      "Usual price from ¥400 to ¥180",
      "Sale price from ¥150 to ¥60",
      "Days on sale from 90 to 30",
    ]

    tab.visit("/book?lang=ja")
    expect newest_notes(tab, "内容") == [
      "品名を「Alpha rice」から「Water, 2 L」に変更",
      "種類をお米から水に変更",
      "通常価格を￥400から￥180に変更",
      "販売価格を￥150から￥60に変更",
      "販売日数を90日から30日に変更",
    ]
  })
}

// ## Orders that a storekeeper cuts

test "the book shows who cut whose order, and the stock and the takings stay as they were" {
  play(() => {
    (keeper, ann, bo) = (signed_in("admin"), household("ann"), household("bo"))
    kind_id = stock(keeper, rice, 10, [(20, 30)])
    (slip, _) = (order_rice(ann, kind_id, 10), order_rice(bo, kind_id, 4))
    keeper.send(reducing(slip, 1))
    tab = keeper.open_tab(each("/book?search=ann", "/book?search=ann@example"))
    expect tab.texts(css("td")) == [
      "Alpha rice",
      "Mar 1, 2027, 6:00 PM Admin admin@example.com",
      "Order reduced Order 1, ann, from 10 bags to 1 bag ann@example.com",
      "",
      "20",
      "10",
    ]

    expect keeper.send(Server.counter.open_orders()).today == Takings {}
    keeper.send(handing_over(slip_of(ann, slip)))
    expect keeper.send(Server.counter.open_orders()).today == Takings { orders: 1, yen: 150 }
  })
}

test "an order that was taken on paper is someone else's, even to the storekeeper who took it" {
  play(() => {
    keeper = signed_in("admin")
    kind_id = stock(keeper, rice, 10, [(20, 30)])
    since = checkpoint()
    slip = keeper.send(ordering_on_paper(kind_id, 4))
    keeper.send(reducing(slip, 2))
    keeper.send(canceling(keeper.send(Server.counter.open_orders()).released[0].slip))
    wait(30m)
    expect since.outgoing_calls("MAIL").is_empty()

    (reduced, canceled) =
      ("Order reduced Order 1, Mori, from 4 bags to 2 bags", "Order canceled Order 1, Mori, 2 bags")
    tab = keeper.open_tab("/book?search=mori")
    expect what_happened(tab) == [reduced, canceled]
    (cause, line) = each(("Order reduced", reduced), ("Order canceled", canceled))
    tab.click("Filter by What happened")
    tab.click(cause)
    expect becomes_true(5s, () => what_happened(tab) == [line])

    expect column(keeper.open_tab("/book?search=mori&lang=ja"), "内容").reversed()
      == ["注文の減量 注文1、Mori、4袋から2袋に変更", "注文の取り消し 注文1、Mori、2袋"]
  })
}

test "reducing or canceling your own order causes no line, mail or note" {
  play(() => {
    (keeper, ann) = (signed_in("admin"), household("ann"))
    (kind_id, since) = (stock(keeper, rice, 10, [(20, 30)]), checkpoint())
    for home in [ann, copy keeper] {
      slip = order_rice(home, kind_id, 5)
      home.send(reducing(slip, 3))
      home.send(canceling(slip_of(home, slip)))
      [listed] = home.send(Server.orders.mine()) else panic("not just one order")
      expect listed.reductions.is_empty()
        and closing_of(listed)?.is_canceled_by_storekeeper == false
    }

    wait(30m)
    expect book_of(keeper).map(it => it.cause) == [:received, :reserve_set]
    expect since.outgoing_calls("MAIL").all(it => it.body.contains("is ready to collect"))
  })
}

test "when several people cut one order at once, the book has just the cut that was made" {
  play(() => {
    (admin, (keeper, _), ann) =
      (signed_in("admin"), invited("keeper", :storekeeper), household("ann"))
    slip = order_rice(ann, stock(admin, rice, 10, [(20, 30)]), 9)
    simulate(only: [], () => {
      replies = tasks.map_index(3, i => match i {
        0 => admin.post_call(canceling(slip))
        1 => keeper.post_call(reducing(slip, 1))
        else => ann.post_call(reducing(slip, 2))
      })

      made = [0, 1, 2].filter(i => replies[i].status() == 200)
      cuts = events_in(book_of(admin))
      expect made.size == 1
      expect cuts
        == made.filter(i => i < 2).map(left => OrderEvent.cut(Cut { before: 9, after: left }))
    })
  })
}

// ## Every line about an order

test "each line about an order shows its household's name of today, and is found by it" {
  set_time_limit(2m)
  play(() => {
    (keeper, ann, bo) = (signed_in("admin"), household("ann"), household("bo"))
    kind_id = stock_rice(keeper)
    (first, second) = (order_rice(ann, kind_id, 4), order_rice(ann, kind_id, 2))
    _ = order_rice(bo, kind_id, 1)
    keeper.send(reducing(first, 3))
    keeper.send(handing_over(slip_of(ann, first)))
    keeper.send(extending(slip_of(ann, second), 19))
    _ = ann.send(Server.account.rename(Edit.of("ann", "Sato")))
    wait_until("03-21 12:00")

    lines: List<Text> = [
      "Order lapsed Order 2, Sato, 2 bags Not collected ann@example.com",
      "Order extended Order 2, Sato, last day from Mar 15, 2027 to Mar 20, 2027 ann@example.com",
      "Handed over Order 1, Sato, ¥450 ann@example.com",
      "Order reduced Order 1, Sato, from 4 bags to 3 bags ann@example.com",
    ]

    expect column(keeper.open_tab("/book?search=Sato"), "What happened") == lines
    expect column(keeper.open_tab("/book?search=Sato%20automatic"), "What happened") == lines[..1]
  })
}

test "an order keeps a renamed food's old name and price, and its line has the new name" {
  play(() => {
    (keeper, ann) = (signed_in("admin"), household("ann"))
    kind_id = stock_rice(keeper)
    slip = order_rice(ann, kind_id, 2)
    change_settings(keeper, kind_id, it => {
      it.product = Product { ..rice, name: "Shrimp pilaf", sale_price: 120 }
    })

    expect shown(ann, "/orders", ".order .food-heading :is(h2, p)")
      == ["Alpha rice", "2 bags · ¥300"]
    tab = keeper.open_tab("/counter")
    expect column(tab, "Food") == ["Alpha rice"] and column(tab, "Price") == ["¥300"]

    keeper.send(handing_over(slip))
    tab.visit("/book")
    expect column(tab, "Food")[0] == "Shrimp pilaf"
    expect column(tab, "What happened")[0] == "Handed over Order 1, ann, ¥300 ann@example.com"
    expect has_only_taken(keeper, 1, 300)
  })
}

// ## Who did what

const everyone: List<Text> = ["ann", "bo", "cy"]

type Who = Int where 0 <= it <= 2
type Step = rename(who: Who, after: Who) | deliver(Who) | order(Who) | hand_over(Who)

// Whose accounts a row points to. People lists those by address.
fn accounts(emails: [Text?]) -> List<Text> {
  everyone.filter(name => emails.any(email => email == "{name}@example.com"))
}

test "the book and the counter show whose account it was, whatever people call themselves" (
  steps: [Step; 8],
) {
  set_time_limit(2m)
  play(() => {
    clients = everyone.map(name => invited(name, :storekeeper).0)
    kind_id = stock(clients[0], rice, 0, [(20, 30)])
    var lines: List<List<Text>> = [["ann"], ["ann"]], open = List<(Slip, Text)>()
    for step in steps {
      match step {
        :rename(who, after) => {
          name = clients[who].send(Server.account.me()).name
          _ = clients[who].send(Server.account.rename(Edit.of(name, everyone[after])))
        }
        :deliver(who) => {
          deliver(clients[who], kind_id, 1, fresh)
          lines.insert(0, [everyone[who]])
        }
        :order(who) => open.push((order_rice(clients[who], kind_id, 1), everyone[who]))
        :hand_over(who) => if open.pop() is some((slip, buyer)) {
          clients[who].send(handing_over(slip))
          lines.insert(0, everyone.filter(name => name == everyone[who] or name == buyer))
        }
      }
    }

    entries = book_of(clients[0])
    expect entries.map(it => accounts([it.keeper_email, it.order?.email])) == lines
    due = clients[0].send(Server.counter.open_orders()).released
    expect due.map(it => accounts([it.email])) == open.map(it => List.filled(1, it.1))
  })
}
