import test_tabs { BrowserTab, css }
import server/scenarios
import ./account { household, signed_in }
import ./dates { fresh }
import ./helpers {
  canceling, deliver, order_rice, rice, statuses, stock, stock_rice, wait_until, water, write_off,
}
import ./main { play }
import ./orders
import ./page_helpers { column, shown }

fn fill_in_rice(tab: BrowserTab, name: Str, sale_price: Str) {
  tab.click("Add a kind")
  tab.type("Name", name)
  tab.type("What it is", "rice")
  tab.type("Sold by", "bag")
  tab.type("Usual price (yen)", "400")
  tab.type("Sale price (yen)", sale_price)
  tab.type("Minimum reserve", "100")
  tab.click("Add this kind")
}

test "a storekeeper adds a kind, but not twice under one name" with scenarios, test_tabs {
  play(() => {
    tab = signed_in("admin").open_tab("/storeroom")
    fill_in_rice(tab, "Alpha rice", "150")
    expect tab.is_visible("Sold at ¥150 (usually ¥400) from 90 days before its date")
    tab.click("Storeroom")
    expect tab.texts(css(".shopping strong")) == ["100 bags"]
    fill_in_rice(tab, "ALPHA RICE", "150")
    expect tab.is_visible("There's already a kind with that name.")
  })
}

test "a new kind's form starts at 14 days to collect, which can be 1 to 60 or blank"
    with scenarios, test_tabs {
  play(() => {
    keeper = signed_in("admin")
    tab = keeper.open_tab("/storeroom")
    fill_in_rice(tab, "Alpha rice", "150")
    expect keeper.send(Server.kinds.list())[0].settings.collect_days == 14
    for days in ["0", "61"] {
      tab.click("Prices and reserve")
      tab.type("Days to collect", days)
      tab.click("Save")
      expect tab.has_text(css("dialog"), "Enter a number of days from 1 to 60.")
      tab.click("Cancel")
    }

    for days in ["1", "60", ""] {
      tab.click("Prices and reserve")
      tab.type("Days to collect", days)
      tab.click("Save")
    }

    tab.click("Prices and reserve")
    expect tab.value("Days to collect") == ""
    expect column(keeper.open_tab("/book"), "What happened").reversed() == [
      "Reserve set 100 bags",
      "Settings changed Days to collect from 14 to 1",
      "Settings changed Days to collect from 1 to 60",
      "Settings changed Days to collect from 60 to blank",
    ]
    expect keeper.open_tab("/book?lang=ja").is_visible("受け取り日数を60日から空欄に変更")
  })
}

test "a sale price has to be a discount" with scenarios, test_tabs {
  play(() => {
    tab = signed_in("admin").open_tab("/storeroom")
    fill_in_rice(tab, "Alpha rice", "400")
    expect tab.has_text(css("dialog"), "The sale price has to be below the usual price.")
  })
}

test "the storeroom shows each reserve, and just what to buy" with scenarios, test_tabs {
  play(() => {
    (keeper, ann) = (signed_in("admin"), household("ann"))
    rice_id = stock(keeper, rice, 100, [(7, 0), (30, 20), (80, fresh)])
    water_id = stock(keeper, water, 50, [(45, fresh)])
    for quantity in [6, 9, 20] { _ = order_rice(ann, rice_id, quantity) }
    scenarios.wait(6h)

    tab = keeper.open_tab("/storeroom")
    expect tab.texts(css(".shopping strong")) == ["5 bags", "5 bottles"]
    expect tab.texts(css(".shopping small"))
      == ["5 bags to clear the queue", "5 bottles to restore the reserve"]
    expect tab.is_visible("110 bags in date") and tab.is_visible("30 bags on sale")
    expect tab.texts(css(".gauge dt")) == [
      "Kept in reserve",
      "Set aside for orders",
      "Left over",
      "Kept in reserve",
      "Missing from the reserve",
    ]
    expect tab.texts(css(".gauge dd"))
      == ["100 bags", "6 bags", "4 bags", "45 bottles", "5 bottles"]
    expect tab.texts(css(".stock-notes li")) == [
      "Past its date, and not counted: 7 bags",
      "Ordered, but waiting for more to go on sale: 20 bags. Buying won't release these.",
      "If nothing is bought, the reserve holds through Mar 21, 2027.",
    ]

    for kind_id in [rice_id, water_id] { deliver(keeper, kind_id, 5, fresh) }
    tab.reload()
    expect tab.has_text(css("main"), "There's nothing to buy.")
  })
}

test "the day that the reserve holds through is a warning once it's 30 days away"
    with scenarios, test_tabs {
  play(() => {
    keeper = signed_in("admin")
    kind_id = stock_rice(keeper, lots: [(6, 31), (8, fresh)])
    note: List<Text> = ["If nothing is bought, the reserve holds through Apr 1, 2027."]
    for (when, tone) in [("03-01 23:59", "muted"), ("03-02 00:01", "warning")] {
      wait_until(when)
      for address in [Text("/storeroom"), "/storeroom/{kind_id}"] {
        expect shown(keeper, address, ".stock-notes li[class={tone}]") == note
      }

      expect shown(keeper, "/storeroom", ".alert")[0].starts_with("There's nothing to buy.")
    }
  })
}

// This one needs a layout, so it runs in Chromium.
test "the bar is drawn to scale" with scenarios, test_tabs {
  set_time_limit(2m)
  play(() => {
    keeper = signed_in("admin")
    _ = order_rice(keeper, stock(keeper, rice, 60, [(100, 20)]), 10)
    bars = keeper.open_tab("/storeroom").bounding_boxes(css(".gauge-bar > span"))
    whole = bars.sum(bar => bar.width)
    expect bars.map(bar => (100.0 * bar.width / whole).round()) == [60.0, 10.0, 30.0]
  })
}

test "a higher reserve takes back a release, and a new price leaves orders as they were"
    with scenarios, test_tabs {
  play(() => {
    (keeper, ann) = (signed_in("admin"), household("ann"))
    kind_id = stock(keeper, rice, 10, [(15, 30)])
    _ = order_rice(ann, kind_id, 5)
    tab = keeper.open_tab("/storeroom/{kind_id}")
    tab.click("Prices and reserve")
    tab.type("Minimum reserve", "11")
    tab.type("Sale price (yen)", "200")
    tab.type("Sold by", "box")
    tab.click("Save")
    expect tab.is_visible("The unit can't change while there are open orders.")
    tab.type("Sold by", "bag")
    tab.click("Save")

    expect statuses(ann) == [:needs_replacements] and tab.is_visible("1 bag to clear the queue")
    expect ann.send(Server.orders.mine())[0].slip.total == 750
    expect order_rice(ann, kind_id, 1) fails e and e.code == "changed_elsewhere"
  })
}

test "a kind is only removed once it has no lots and no open orders" with scenarios, test_tabs {
  play(() => {
    (keeper, ann) = (signed_in("admin"), household("ann"))
    kind_id = stock(keeper, rice, 10, [(15, 30)])
    removing = Server.kinds.remove(kind_id, Seen.of(Settings { product: rice, minimum: 10 }))
    expect keeper.send(removing) fails e and e.kind is :invalid
    _ = order_rice(ann, kind_id, 5)
    write_off(keeper, kind_id, 15)
    expect keeper.send(removing) fails e and e.kind is :invalid
    ann.send(canceling(ann.send(Server.orders.mine())[0].slip))

    tab = keeper.open_tab("/storeroom/{kind_id}")
    tab.click("Remove this kind")
    tab.click("Remove")
    expect tab.address() == "/storeroom" and tab.count(css(".kind")) == 0
    expect statuses(ann) == [:canceled]
    expect order_rice(ann, kind_id, 1) fails e
      and e.message == "That kind of food has been removed."
  })
}
