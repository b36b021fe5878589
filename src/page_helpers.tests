// What the scenes share for reading the page and filling in its forms.
import test_tabs { BrowserTab, css }
import server/scenarios { TestClient, wait }

// What a screen shows at a selector. A tab that's left open slows a long wait, so this closes it.
pub fn shown(client: TestClient, address: Str, selector: Str) -> List<Text> {
  tab = client.open_tab(address)
  texts = tab.texts(css(selector))
  tab.close()
  texts
}

// Selects the cells of the table's column that has this heading.
pub fn cells_under(tab: BrowserTab, heading: Str) -> Text {
  position = tab.texts(css("thead th")).find(heading) else panic("no column is headed {heading}")
  "td:nth-child({position + 1})"
}

pub fn column(tab: BrowserTab, heading: Str) -> List<Text> {
  tab.texts(css(cells_under(tab, heading)))
}

// ## The counter's dialogs

pub fn fill_in(tab: BrowserTab, neighbor: Str, quantity: Str) {
  tab.type("Neighbor's name", neighbor)
  tab.type(css("dialog [name=quantity]"), quantity)
}

// Opens the form, and fills it in for Mori.
pub fn begin_sale(keeper: TestClient, quantity: Str) -> BrowserTab {
  tab = keeper.open_tab("/counter")
  tab.click("Sell on the spot")
  fill_in(tab, "Mori", quantity)
  tab
}

pub fn is_filled_in(tab: BrowserTab, quantity: Str) -> Bool {
  tab.value("Neighbor's name") == "Mori" and tab.value(css("dialog [name=quantity]")) == quantity
}

// The dialog's title, its total and any lots.
pub fn dialog_of(tab: BrowserTab) -> List<Text> { tab.texts(css("dialog :is(h2, output, li)")) }

// ## Outages

// The server saves the form, but every reply is lost for two minutes.
pub fn press_in_outage(tab: BrowserTab, button: Str) {
  tab.set_network(:lost_reply(1000))
  tab.click(button)
  wait(2m)
}

// The page has time to hear of what has changed.
pub fn press_once_back(tab: BrowserTab, button: Str) {
  tab.set_network(:ok)
  wait(10s)
  tab.click(button)
}
