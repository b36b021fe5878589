import test_tabs { BrowserTab, css }
import server/scenarios
import ./account { signed_in }
import ./helpers { deliver, household, order_rice, rice, stock, water }
import ./main { play }

fn fill_in_rice(tab: BrowserTab, name: Str, sale_price: Str) {
  tab.click("Add a kind")
  tab.type("Name", name)
  tab.type("What it is", "rice")
  tab.type("Sold by", "bag")
  tab.type("Usual price (yen)", "400")
  tab.type("Sale price (yen)", sale_price)
  tab.type("Minimum reserve", "100")
  tab.click("Add this kind")
}

test "a storekeeper adds a kind, but not twice under one name" with scenarios, test_tabs {
  play(() => {
    tab = signed_in("admin").open_tab("/storeroom")
    fill_in_rice(tab, "Alpha rice", "150")
    expect tab.texts(css(".shopping strong")) == ["100 bags"]
    fill_in_rice(tab, "ALPHA RICE", "150")
    expect tab.is_visible("There's already a kind with that name.")
  })
}

test "a sale price has to be a discount" with scenarios, test_tabs {
  play(() => {
    tab = signed_in("admin").open_tab("/storeroom")
    fill_in_rice(tab, "Alpha rice", "400")
    expect tab.has_text(css("dialog"), "The sale price has to be below the usual price.")
  })
}

test "the storeroom shows each reserve, and just what to buy" with scenarios, test_tabs {
  play(() => {
    (keeper, ann) = (signed_in("admin"), household("ann"))
    rice_id = stock(keeper, rice, 100, [(7, 0), (30, 20), (80, 400)])
    water_id = stock(keeper, water, 50, [(45, 700)])
    for quantity in [6, 9, 20] { _ = order_rice(ann, rice_id, quantity) }
    scenarios.wait(6h)

    tab = keeper.open_tab("/storeroom")
    expect tab.texts(css(".shopping strong")) == ["5 bags", "5 bottles"]
    expect tab.texts(css(".shopping small"))
      == ["5 bags to clear the queue", "5 bottles to restore the reserve"]
    expect tab.is_visible("110 bags in date, 30 bags on sale")
    expect tab.texts(css(".gauge dt")) == [
      "Kept in reserve",
      "Set aside for orders",
      "Above the reserve",
      "Kept in reserve",
      "Missing from the reserve",
    ]
    expect tab.texts(css(".gauge dd"))
      == ["100 bags", "6 bags", "4 bags", "45 bottles", "5 bottles"]
    expect tab.texts(css(".stock-notes li")) == [
      "Past its date, and not counted: 7 bags",
      "Ordered, but waiting for more to go on sale: 20 bags. Buying won't release these.",
      "If nothing is bought, the reserve holds through Mar 21, 2027.",
    ]

    for kind_id in [rice_id, water_id] { deliver(keeper, kind_id, 5, 900) }
    tab.reload()
    expect tab.has_text(css("main"), "There's nothing to buy.")
  })
}

// This one needs a layout, so it runs in Chromium.
test "the bar is drawn to scale" with scenarios, test_tabs {
  set_time_limit(2m)
  play(() => {
    keeper = signed_in("admin")
    _ = order_rice(keeper, stock(keeper, rice, 60, [(100, 20)]), 10)
    bars = keeper.open_tab("/storeroom").bounding_boxes(css(".gauge-bar > span"))
    whole = bars.sum(bar => bar.width)
    expect bars.map(bar => (100.0 * bar.width / whole).round()) == [60.0, 10.0, 30.0]
  })
}
