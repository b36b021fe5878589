// What a Japanese page says.
import test_tabs { css }
import server/scenarios
import ./account { signed_in }
import ./helpers { household, shown, stock_rice }
import ./main { play }

with scenarios, test_tabs

test "the pickup notice's button means to alter, and the book's column a gain or a loss" {
  play(() => {
    keeper = signed_in("admin")
    _ = stock_rice(keeper)
    expect shown(keeper, "/counter?lang=ja", ".pickup button") == ["変更"]
    expect shown(keeper, "/book?lang=ja", "th").has("増減")
  })
}

test "a household is refused the storekeeper's screens in the page's language" {
  address = each("/counter", "/storeroom", "/people", "/book")
  play(() => {
    ann = household("ann")
    expect shown(ann, "{address}?lang=ja", "h1") == ["その操作をする権限がありません。"]
    expect shown(ann, "{address}?lang=en", "h1") == ["You don't have permission to do that."]
  })
}
