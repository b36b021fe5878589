// The first sale in README.md, step by step.
import test_tabs { BrowserTab, css }
import server/scenarios
import ./account { signed_in }
import ./main { play }
import ./page_helpers { column, fill_in }

fn add_lot(tab: BrowserTab, quantity: Str, best_before: Str) {
  tab.type(css("dialog input[type=number]"), quantity)
  tab.type("Best-before date", best_before)
  tab.click("Add this lot")
}

test "the README's first sale shows the figures that it gives" with scenarios, test_tabs {
  set_time_limit(2m)
  play(() => {
    tab = signed_in("admin").open_tab("/")
    tab.click("Storeroom")
    tab.click("Add a kind")
    tab.type("Name", "Alpha rice")
    tab.type("What it is", "Rice")
    tab.type("Sold by", "1 bag")
    tab.type("Usual price (yen)", "400")
    tab.type("Sale price (yen)", "150")
    tab.type("Minimum reserve", "10")
    expect tab.value("Days on sale") == "90" and tab.value("Days to collect") == "14"
    tab.click("Add this kind")

    tab.click("Enter a lot")
    add_lot(tab, "20", "2027-05-01")
    tab.click("On sale")
    expect tab.texts(css(".availability dl > div"))
      == ["Ready now 10 bags", "After restocking 10 bags"]

    tab.type("How many of Alpha rice", "4")
    tab.click("Order: Alpha rice")
    expect tab.is_visible("Order 1 is ready to collect.")
    tab.click("My orders")
    expect tab.texts(css(".stats dd")) == ["1 order", "¥600"]

    tab.click("Handovers")
    tab.click("Take an order on paper")
    fill_in(tab, "Mori", "8")
    tab.click("Place the order")
    expect tab.is_visible("Order 2 is in the queue.")
    tab.click("Waiting")
    expect column(tab, "Status") == ["Waiting for replacements"]

    tab.click("Storeroom")
    expect tab.texts(css(".shopping small")) == ["2 bags to clear the queue"]
    tab.click("Enter a lot: Alpha rice")
    add_lot(tab, "2", "2030-03-01")
    expect tab.has_text(css("main"), "There's nothing to buy.")

    tab.click("Handovers")
    expect column(tab, "Price") == ["¥600", "¥1,200"]
    tab.click("Hand over order 2")
    expect tab.has_text(css("dialog"), "Take 8 bags dated May 1, 2027, and collect ¥1,200.")
    tab.click("Record the handover")
    expect tab.texts(css(".stats dd")) == ["1 order", "0 orders", "1 order", "¥1,200"]

    tab.click("Storeroom")
    expect tab.is_visible("14 bags in date")
      and tab.texts(css(".gauge dd")) == ["10 bags", "4 bags"]
  })
}
