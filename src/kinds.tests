import test_tabs { BrowserTab, css }
import server/scenarios
import ./account { signed_in }
import ./main { play }

fn fill_in_rice(tab: BrowserTab, name: Str, sale_price: Str) {
  tab.click("Add a kind")
  tab.type("Name", name)
  tab.type("What it is", "rice")
  tab.type("Sold by", "bag")
  tab.type("Usual price (yen)", "400")
  tab.type("Sale price (yen)", sale_price)
  tab.type("Minimum reserve", "100")
  tab.click("Add this kind")
}

test "a storekeeper adds a kind, but not twice under one name" with scenarios, test_tabs {
  play(() => {
    tab = signed_in("admin").open_tab("/storeroom")
    fill_in_rice(tab, "Alpha rice", "150")
    expect tab.texts(css("main li")) == ["Alpha rice: 100 bags"]
    fill_in_rice(tab, "ALPHA RICE", "150")
    expect tab.is_visible("There's already a kind with that name.")
  })
}

test "a sale price has to be a discount" with scenarios, test_tabs {
  play(() => {
    tab = signed_in("admin").open_tab("/storeroom")
    fill_in_rice(tab, "Alpha rice", "400")
    expect tab.has_text(css("dialog"), "The sale price has to be below the usual price.")
  })
}
