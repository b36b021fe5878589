// What a form says and saves when it's pressed again after an outage.
import test_tabs { BrowserTab, css }
import server/scenarios { wait }
import ./account { signed_in }
import ./helpers { change_settings, household, selling, stock_rice }
import ./main { play }
import ./people { invited }
import ./spot_sales {
  bags_left, begin_sale, book_of, dialog_of, fill_in, has_only_taken, is_filled_in,
}
import ./orders
import ./counter

with scenarios, test_tabs

// The server saves the form, but every reply is lost for two minutes.
fn press_in_outage(tab: BrowserTab, button: Str) {
  tab.set_network(:lost_reply(1000))
  tab.click(button)
  wait(2m)
}

// The page has time to hear of what has changed.
fn press_once_back(tab: BrowserTab, button: Str) {
  tab.set_network(:ok)
  wait(10s)
  tab.click(button)
}

fn errors_on(tab: BrowserTab) -> List<Text> { tab.texts(css(".form-error, .field-error")) }

test "a sale that was saved in an outage is shown, though the price has changed" {
  set_time_limit(2m)
  play(() => {
    other = signed_in("admin")
    kind_id = stock_rice(other)
    tab = begin_sale(invited("keeper", :storekeeper).0, "2")
    press_in_outage(tab, "Confirm the sale")
    change_settings(other, kind_id, it => { it.product.sale_price = 120 })
    press_once_back(tab, "Confirm the sale")
    expect dialog_of(tab) == ["Sold as order 1", "¥300", "Best before Apr 30, 2027 2 bags"]
    expect bags_left(other, kind_id) == 18 and has_only_taken(other, 1, 300)

    tab.click("Close")
    tab.click("Sell on the spot")
    fill_in(tab, "Mori", "2")
    tab.click("Confirm the sale")
    expect dialog_of(tab)[..2] == ["Sold as order 2", "¥240"] and has_only_taken(other, 2, 540)
  })
}

test "an order that was saved in an outage is announced, though the price has changed" {
  set_time_limit(2m)
  play(() => {
    (keeper, ann) = (signed_in("admin"), household("ann"))
    kind_id = stock_rice(keeper)
    tab = ann.open_tab("/")
    tab.type("How many of Alpha rice", "2")
    press_in_outage(tab, "Order: Alpha rice")
    change_settings(keeper, kind_id, it => { it.product.sale_price = 120 })
    press_once_back(tab, "Order: Alpha rice")
    expect tab.is_visible("Order 1 is ready to collect.") and errors_on(tab).is_empty()
    expect tab.value("How many of Alpha rice") == "1"
    expect tab.is_visible("¥120, to pay when you collect it.")
    expect ann.send(Server.orders.mine()).map(it => it.slip.total) == [300]
  })
}

test "an order on paper that was saved in an outage is announced, though the price has changed" {
  set_time_limit(2m)
  play(() => {
    other = signed_in("admin")
    kind_id = stock_rice(other)
    tab = invited("keeper", :storekeeper).0.open_tab("/counter")
    tab.click("Take an order on paper")
    fill_in(tab, "Mori", "2")
    press_in_outage(tab, "Place the order")
    change_settings(other, kind_id, it => { it.product.sale_price = 120 })
    press_once_back(tab, "Place the order")
    expect tab.is_visible("Order 1 is ready to collect.") and tab.count(css("dialog")) == 0
    expect other.send(Server.counter.open_orders()).released.map(it => it.slip.total) == [300]
  })
}

test "a write-off that was saved in an outage closes its dialog, though its lot has been sold from" {
  set_time_limit(2m)
  play(() => {
    other = signed_in("admin")
    kind_id = stock_rice(other)
    tab = invited("keeper", :storekeeper).0.open_tab("/storeroom/{kind_id}")
    tab.click("Write off: Apr 30, 2027")
    tab.type(css("dialog [name=quantity]"), "3")
    press_in_outage(tab, "Write it off")
    _ = other.send(selling(kind_id, 2))
    press_once_back(tab, "Write it off")
    expect tab.count(css("dialog")) == 0 and not tab.screen().contains("wasn't saved")
    expect bags_left(other, kind_id) == 15
    expect book_of(other).count(line => line.cause is :thrown_away) == 1
  })
}

test "a sale that never reached the server is refused once if the price has changed" {
  set_time_limit(2m)
  play(() => {
    other = signed_in("admin")
    kind_id = stock_rice(other)
    tab = begin_sale(invited("keeper", :storekeeper).0, "2")
    tab.set_network(each(:offline, :lost_request(1000)))
    tab.click("Confirm the sale")
    wait(2m)
    change_settings(other, kind_id, it => { it.product.sale_price = 120 })
    press_once_back(tab, "Confirm the sale")
    expect tab.has_text(css("dialog"), "price or details have changed") and is_filled_in(tab, "2")
    expect dialog_of(tab) == ["Sell on the spot", "¥240"] and bags_left(other, kind_id) == 20
    tab.click("Confirm the sale")
    expect dialog_of(tab)[..2] == ["Sold as order 1", "¥240"] and has_only_taken(other, 1, 240)
  })
}
