import test_tabs { css }
import server/scenarios { becomes_true, wait }
import ./account { household, signed_in }
import ./dates { fresh }
import ./helpers { order_rice, rice, statuses, stock, water }
import ./main { play }

with scenarios, test_tabs

test "a household is offered the aging food that nobody has ordered, and nothing else" {
  play(() => {
    (keeper, ann) = (signed_in("admin"), household("ann"))
    expect ann.open_tab("/").has_text(css("main"), "Nothing is nearing its date")
    kind_id = stock(keeper, rice, 100, [(40, 0), (12, 1), (20, 31), (80, fresh)])
    _ = stock(keeper, water, 10, [(500, fresh)])
    wait(6h)
    _ = order_rice(household("bo"), kind_id, 5)

    tab = ann.open_tab("/")
    expect tab.texts(css(".offer h2")) == ["Alpha rice"]
    expect tab.texts(css(".price")) == ["¥150 for 1 bag Usually ¥400 62% off"]
    expect tab.texts(css(".lot-lines b")) == ["7 bags", "20 bags"]
    expect tab.texts(css(".lot-lines small")) == ["Last day", "30 days left"]
    expect tab.has_text(css(".lot-lines"), "Best before Apr 1, 2027")
    expect tab.texts(css(".availability dd")) == ["7 bags", "20 bags"]
    expect tab.is_visible("No sale takes the stock below 100 bags.")
  })
}

test "the form says what an order costs and whether it will wait" {
  play(() => {
    _ = stock(signed_in("admin"), rice, 10, [(14, 30)])
    tab = household("ann").open_tab("/")
    tab.type("How many of Alpha rice", "4")
    expect tab.is_visible("¥600, to pay when you collect it.")
    tab.click("Order: Alpha rice")
    expect tab.is_visible("Order 1 is ready to collect.")
    expect tab.texts(css(".availability dd")) == ["0 bags", "10 bags"]

    tab.type("How many of Alpha rice", "11")
    tab.click("Join the queue: Alpha rice")
    expect tab.is_visible("There are only 10 left to order.")
    tab.type("How many of Alpha rice", "9")
    expect tab.is_visible("¥1,350. It will wait until replacements come.")
    tab.click("Join the queue: Alpha rice")
    expect tab.is_visible("Order 2 is in the queue.")
    expect tab.has_text(css(".availability"), "1 order is waiting.")
    tab.click("Join the queue: Alpha rice")
    expect tab.is_visible("All of this has been ordered.")
  })
}

test "of two who both see the last spare bag, the second is told that their order waits" {
  play(() => {
    _ = stock(signed_in("admin"), rice, 10, [(11, 30)])
    (ann, bo) = (household("ann").open_tab("/"), household("bo").open_tab("/"))
    bo.set_network(:late_request(2s))
    bo.click("Order: Alpha rice")
    ann.click("Order: Alpha rice")
    expect ann.is_visible("Order 1 is ready to collect.")
    expect becomes_true(10s, () => bo.is_visible("Order 2 is in the queue."))
  })
}

test "an order is placed once, whatever the network does" {
  play(() => {
    _ = stock(signed_in("admin"), rice, 0, [(11, 30)])
    ann = household("ann")
    tab = ann.open_tab("/")
    tab.set_network(each(:lost_request(1), :lost_reply(1), :repeat(5s)))
    tab.click("Order: Alpha rice")
    wait(45s)
    expect statuses(ann) == [:released]
  })
}

test "a household orders in Japanese, and is refused in Japanese too" {
  play(() => {
    _ = stock(signed_in("admin"), rice, 10, [(14, 30)])
    tab = household("ann").open_tab("/")
    tab.click("日本語")
    expect tab.texts(css(".availability dd")) == ["4袋", "10袋"]
    tab.type("Alpha riceの数量", "15")
    tab.click("順番待ちで注文: Alpha rice")
    expect tab.is_visible("注文できるのは残り14点です。")
    tab.type("Alpha riceの数量", "4")
    tab.click("注文する: Alpha rice")
    expect tab.is_visible("注文1はすぐにお渡しできます。")
  })
}
