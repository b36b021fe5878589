// What a form says and saves when it's pressed again after an outage.
import calls { Edit }
import test_tabs { BrowserTab, css }
import server/scenarios { TestClient, wait }
import ./account { household, invited, signed_in }
import ./helpers {
  bags_left, book_of, change_settings, deliver, has_only_taken, order_rice, selling, stock_rice,
}
import ./history
import ./main { play }
import ./page_helpers {
  begin_sale, column, dialog_of, fill_in, is_filled_in, press_in_outage, press_once_back,
}
import ./people
import ./orders
import ./counter
import ./sale
import ./pickup

with scenarios, test_tabs

fn errors_on(tab: BrowserTab) -> List<Text> { tab.texts(css(".form-error, .field-error")) }

test "a sale that was saved in an outage is shown, though the price has changed" {
  set_time_limit(2m)
  play(() => {
    other = signed_in("admin")
    kind_id = stock_rice(other)
    tab = begin_sale(invited("keeper", :storekeeper).0, "2")
    press_in_outage(tab, "Confirm the sale")
    change_settings(other, kind_id, it => { it.product.sale_price = 120 })
    press_once_back(tab, "Confirm the sale")
    expect dialog_of(tab) == ["Sold as order 1", "¥300", "Best before Apr 30, 2027 2 bags"]
    expect bags_left(other, kind_id) == 18 and has_only_taken(other, 1, 300)

    tab.click("Close")
    tab.click("Sell on the spot")
    fill_in(tab, "Mori", "2")
    tab.click("Confirm the sale")
    expect dialog_of(tab)[..2] == ["Sold as order 2", "¥240"] and has_only_taken(other, 2, 540)
  })
}

test "an order that was saved in an outage is announced, though the price has changed" {
  set_time_limit(2m)
  play(() => {
    (keeper, ann) = (signed_in("admin"), household("ann"))
    kind_id = stock_rice(keeper)
    tab = ann.open_tab("/")
    tab.type("How many of Alpha rice", "2")
    press_in_outage(tab, "Order: Alpha rice")
    change_settings(keeper, kind_id, it => { it.product.sale_price = 120 })
    press_once_back(tab, "Order: Alpha rice")
    expect tab.is_visible("Order 1 is ready to collect.") and errors_on(tab).is_empty()
    expect tab.value("How many of Alpha rice") == "1"
    expect tab.is_visible("¥120, to pay when you collect it.")
    expect ann.send(Server.orders.mine()).map(it => it.slip.total) == [300]
  })
}

test "an order on paper that was saved in an outage is announced, though the price has changed" {
  set_time_limit(2m)
  play(() => {
    other = signed_in("admin")
    kind_id = stock_rice(other)
    tab = invited("keeper", :storekeeper).0.open_tab("/counter")
    tab.click("Take an order on paper")
    fill_in(tab, "Mori", "2")
    press_in_outage(tab, "Place the order")
    change_settings(other, kind_id, it => { it.product.sale_price = 120 })
    press_once_back(tab, "Place the order")
    expect tab.is_visible("Order 1 is ready to collect.") and tab.count(css("dialog")) == 0
    expect other.send(Server.counter.open_orders()).released.map(it => it.slip.total) == [300]
  })
}

test "a write-off that was saved in an outage closes its dialog, though its lot has been sold from" {
  set_time_limit(2m)
  play(() => {
    other = signed_in("admin")
    kind_id = stock_rice(other)
    tab = invited("keeper", :storekeeper).0.open_tab("/storeroom/{kind_id}")
    tab.click("Write off: Apr 30, 2027")
    tab.type(css("dialog [name=quantity]"), "3")
    press_in_outage(tab, "Write it off")
    _ = other.send(selling(kind_id, 2))
    press_once_back(tab, "Write it off")
    expect tab.count(css("dialog")) == 0 and not tab.screen().contains("wasn't saved")
    expect bags_left(other, kind_id) == 15
    expect book_of(other).count(line => line.cause is :thrown_away) == 1
  })
}

test "a sale that never reached the server is refused once if the price has changed" {
  set_time_limit(2m)
  play(() => {
    other = signed_in("admin")
    kind_id = stock_rice(other)
    tab = begin_sale(invited("keeper", :storekeeper).0, "2")
    tab.set_network(each(:offline, :lost_request(1000)))
    tab.click("Confirm the sale")
    wait(2m)
    change_settings(other, kind_id, it => { it.product.sale_price = 120 })
    press_once_back(tab, "Confirm the sale")
    expect tab.has_text(css("dialog"), "price or details have changed") and is_filled_in(tab, "2")
    expect dialog_of(tab) == ["Sell on the spot", "¥240"] and bags_left(other, kind_id) == 20
    tab.click("Confirm the sale")
    expect dialog_of(tab)[..2] == ["Sold as order 1", "¥240"] and has_only_taken(other, 1, 240)
  })
}

test "a sale is made once, if it's pressed again during the outage or is retyped after it" {
  set_time_limit(2m)
  quantity = each("2", "3")
  play(() => {
    other = signed_in("admin")
    kind_id = stock_rice(other)
    tab = begin_sale(invited("keeper", :storekeeper).0, "2")
    press_in_outage(tab, "Confirm the sale")
    change_settings(other, kind_id, it => { it.product.sale_price = 120 })
    press_in_outage(tab, "Confirm the sale")
    expect dialog_of(tab) == ["Sell on the spot", "¥300"]
    fill_in(tab, "Mori", "7")
    fill_in(tab, "Mori", quantity)
    press_once_back(tab, "Confirm the sale")
    if quantity == "2" {
      expect dialog_of(tab)[..2] == ["Sold as order 1", "¥300"]
    } else {
      expect errors_on(tab)
        == ["Your earlier try was saved, so this one wasn't sent. Please check."]
    }

    expect has_only_taken(other, 1, 300)
  })
}

test "an order can be canceled after its reduction was left in doubt" {
  set_time_limit(2m)
  play(() => {
    ann = household("ann")
    _ = order_rice(ann, stock_rice(signed_in("admin")), 4)
    tab = ann.open_tab("/orders")
    tab.click("Reduce order 1")
    press_in_outage(tab, "Save")
    press_once_back(tab, "Keep it as it is")
    tab.click("Cancel order 1")
    tab.click("Cancel the order")
    expect ann.send(Server.orders.mine()).map(it => (Int(it.slip.quantity), it.slip.status))
      == [(3, :canceled)]
  })
}

test "a write-off of a whole lot that's in doubt goes with its lot, and the page says to check" {
  set_time_limit(2m)
  play(() => {
    keeper = signed_in("admin")
    tab = keeper.open_tab("/storeroom/{stock_rice(keeper)}")
    tab.click("Write off: Apr 30, 2027")
    press_in_outage(tab, "Write it off")
    tab.set_network(:ok)
    wait(10s)
    expect tab.count(css("dialog")) == 0
    expect tab.screen().contains("This may or may not have been saved. Please check.")
    earlier = book_of(keeper)
    expect earlier.filter(it => it.cause is :thrown_away).map(it => it.change) == [-20]

    tab.click("Remove this kind")
    tab.click("Remove")
    expect book_of(keeper)[1..] == earlier
    expect column(keeper.open_tab("/book"), "What happened")[0] == "Reserve set 0 bags"
  })
}

// ## Every form

// Each form that saves something for someone who is signed in, apart from their password, which
// ends their session. `says` is what it shows once it has saved, if it doesn't only close.
table Form    | button: Str         | says: Str?                      | goes_by_a_record: Bool {
  sale        | "Confirm the sale"  | "Sold as order 2"               | true
  order       | "Order: Alpha rice" | "Order 2 is ready to collect."  | true
  paper_order | "Place the order"   | "Order 2 is ready to collect."  | true
  reduction   | "Save"              | none                            | true
  extension   | "Save"              | none                            | true
  write_off   | "Write it off"      | none                            | true
  correction  | "Save"              | none                            | true
  settings    | "Save"              | none                            | true
  notice      | "Save"              | none                            | true
  own_name    | "Change name"       | "Your name has been changed."   | true
  new_lot     | "Add this lot"      | none                            | false
  new_kind    | "Add this kind"     | none                            | false
  invitation  | "Invite"            | "The invitation is on its way." | false
}

fn open_form(keeper: TestClient, form: Form, kind_id: Str) -> BrowserTab {
  (kind, quantity): (Text, Text) = ("/storeroom/{kind_id}", "Quantity")
  match form {
    :sale => begin_sale(keeper, "2")

    // That's more than will be ready once it's been placed.
    :order => filled_in(keeper, "/", none, [("How many of Alpha rice", "4")])
    :paper_order => filled_in(keeper, "/counter", "Take an order on paper", [
      ("Neighbor's name", "Mori"),
      (quantity, "2"),
    ])

    // This leaves the quantity that the form suggests.
    :reduction => filled_in(keeper, "/orders", "Reduce order 1", [])
    :extension => filled_in(keeper, "/counter", "Extend order 1", [("New last day", "2027-03-20")])
    :write_off => filled_in(keeper, kind, "Write off: Apr 30, 2027", [(quantity, "1")])
    :correction => filled_in(keeper, kind, "Correct: Apr 30, 2027", [(quantity, "19")])
    :settings => filled_in(keeper, kind, "Prices and reserve", [("Minimum reserve", "9")])
    :notice =>
      filled_in(keeper, "/counter", "Change the pickup notice", [("Where and when", "Here")])
    :own_name => filled_in(keeper, "/account", none, [("Name", "Sato")])
    :new_lot =>
      filled_in(keeper, kind, "Enter a lot", [(quantity, "5"), ("Best-before date", "2030-01-01")])
    :new_kind => filled_in(keeper, "/storeroom", "Add a kind", [
      ("Name", "Water"), ("What it is", "Water"), ("Sold by", "1 bottle"),
      ("Usual price (yen)", "180"), ("Sale price (yen)", "60"), ("Minimum reserve", "5"),
    ])
    :invitation =>
      filled_in(keeper, "/people", none, [("Their name", "cy"), ("Their email", "cy@example.com")])
  }
}

fn filled_in(keeper: TestClient, address: Str, opener: Str?, fields: [(Str, Str)]) -> BrowserTab {
  tab = keeper.open_tab(address)
  if opener is some(button) { tab.click(button) }
  for (label, text) in fields { tab.type(label, text) }
  tab
}

// From another device, this changes the lot, the order's lots, what's left to order, the price, the
// notice and the name.
fn change_everything(keeper: TestClient, kind_id: Str) {
  _ = keeper.send(selling(kind_id, 1))
  deliver(keeper, kind_id, 1, 30)
  _ = order_rice(keeper, kind_id, keeper.send(Server.sale.current()).offers[0].orderable)
  change_settings(keeper, kind_id, it => { it.product.sale_price = 120 })
  _ = keeper.send(Server.pickup.set_notice(Edit.of(keeper.send(Server.pickup.notice()), "There")))
  _ = keeper.send(Server.account.rename(Edit.of(keeper.send(Server.account.me()).name, "Kato")))
}

// The admin has ordered 4 of the 20 bags, and has filled in the form.
fn with_form(form: Form, scene: fn(TestClient, Str, BrowserTab)) {
  play(() => {
    keeper = signed_in("admin")
    kind_id = stock_rice(keeper)
    _ = order_rice(keeper, kind_id, 4)
    scene(keeper, kind_id, open_form(signed_in("admin"), form, kind_id))
  })
}

fn all_that_is_saved(
  keeper: TestClient,
) -> (List<history.Entry>, counter.Counter, List<people.Person>, Text) {
  (
    book_of(keeper),
    keeper.send(Server.counter.open_orders()),
    keeper.send(Server.people.list()),
    keeper.send(Server.pickup.notice()),
  )
}

test "one press after an outage shows what any form saved, and saves no more" {
  set_time_limit(5m)
  (form, has_changed) = (each(Form.all), each(false, true))
  with_form(form, (keeper, kind_id, tab) => {
    earlier = all_that_is_saved(keeper)
    press_in_outage(tab, form.button)
    expect all_that_is_saved(keeper) != earlier
    if has_changed { change_everything(keeper, kind_id) }
    saved = all_that_is_saved(keeper)

    press_once_back(tab, form.button)
    expect errors_on(tab).is_empty() and tab.count(css("dialog form")) == 0
    if form.says is some(words) { expect tab.is_visible(words) }
    expect tab.is_visible("That was the same as your earlier try, so it's been saved only once.")
    expect all_that_is_saved(keeper) == saved
  })
}

test "a try that never arrived is refused if what it went by has changed" {
  set_time_limit(5m)
  form = each(Form.all.filter(it => it.goes_by_a_record))
  with_form(form, (keeper, kind_id, tab) => {
    tab.set_network(:lost_request(1000))
    tab.click(form.button)
    wait(2m)
    change_everything(keeper, kind_id)
    saved = all_that_is_saved(keeper)
    press_once_back(tab, form.button)
    expect all_that_is_saved(keeper) == saved
    expect tab.texts(css(".form-error, #notices"))
      .any(it => it.contains("changed") or it.contains("none of that left"))
  })
}
