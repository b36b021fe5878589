import test_tabs { css }
import server/scenarios
import ./account { household, signed_in }
import ./main { play }

test "households read the pickup notice, and only a storekeeper changes it"
    with scenarios, test_tabs {
  play(() => {
    (tab, ann) = (signed_in("admin").open_tab("/counter"), household("ann"))
    expect ann.open_tab("/").count(css(".pickup")) == 0
    tab.click("Change the pickup notice")
    tab.type("Where and when", "Saturdays at ten")
    tab.click("Save")
    expect ann.open_tab(each("/", "/orders")).texts(css(".pickup")) == ["Pickup Saturdays at ten"]
    expect ann.send(Server.pickup.set_notice(Edit.of("Saturdays at ten", "Never"))) fails e
      and e.kind is :forbidden
  })
}
