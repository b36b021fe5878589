// What a Japanese page says.
import test_tabs { css }
import server/scenarios
import ./account { signed_in }
import ./helpers { shown, stock_rice }
import ./main { play }

with scenarios, test_tabs

test "the pickup notice's button means to alter, and the book's column a gain or a loss" {
  play(() => {
    keeper = signed_in("admin")
    _ = stock_rice(keeper)
    expect shown(keeper, "/counter?lang=ja", ".pickup button") == ["変更"]
    expect shown(keeper, "/book?lang=ja", "th").has("増減")
  })
}
