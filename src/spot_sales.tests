// "Sell on the spot", at the counter.
import calls
import tasks
import test_tabs { css }
import time
import server/scenarios { becomes_true, checkpoint, kill, start, wait }
import ./account { household, invited, signed_in }
import ./dates { fresh, today }
import ./helpers {
  bags_left, book_of, canceling, change_settings, deliver, handing_over, has_only_taken,
  last_days_of, mails_to, order_rice, selling, slip_of, statuses, stock, stock_rice, wait_until,
  water,
}
import ./history
import ./main { play }
import ./page_helpers { begin_sale, dialog_of, fill_in, is_filled_in, shown }
import ./sale
import ./slips { Slip }
import ./people

with scenarios

// Each as its quantity and the days that its lot had left on March 1.
fn picks_of(slip: Slip) -> List<(Int, Int)> {
  slip.picks.map(it => (Int(it.quantity), time.days_between(today, it.best_before)))
}

test "a sale has one line, counts in the takings, and is never mailed or lapsed" {
  play(() => {
    keeper = signed_in("admin")
    kind_id = stock_rice(keeper)
    (earlier, since) = (book_of(keeper), checkpoint())
    slip = keeper.send(selling(kind_id, 3))
    expect (slip.number, slip.total) == (1, 450) and picks_of(slip) == [(3, 60)]
    expect bags_left(keeper, kind_id) == 17 and has_only_taken(keeper, 1, 450)

    wait_until("03-17 12:00")
    lines = book_of(keeper)
    expect lines[1..] == earlier
    expect lines[0].cause is :handed_over and (lines[0].change, lines[0].unexpired) == (-3, 17)
    expect lines[0].order
      == history.OrderNote { number: 1, household: "Mori", email: none, event: :sold(450) }
    expect since.outgoing_calls("MAIL").is_empty() and statuses(keeper).is_empty()
  })
}

test "a sale takes the earliest-dated food first" {
  play(() => {
    keeper = signed_in("admin")
    kind_id = stock_rice(keeper, lots: [(6, 60), (10, fresh), (4, 19)])
    slip = keeper.send(selling(kind_id, 6))
    expect slip.total == 900 and picks_of(slip) == [(4, 19), (2, 60)]
    expect bags_left(keeper, kind_id) == 14
    expect keeper.send(Server.sale.current()).offers[0].orderable == 4
  })
}

test "a sale leaves a ready order its last day, and sends its household no mail" {
  play(() => {
    (keeper, ann) = (signed_in("admin"), household("ann"))
    kind_id = stock_rice(keeper)
    anns = order_rice(ann, kind_id, 4)
    wait_until("03-05 12:00")
    since = checkpoint()
    slip = keeper.send(selling(kind_id, 5))
    expect (slip.number, slip.total) == (2, 750)

    wait_until("03-05 13:00")
    expect slip_of(ann, anns) == anns and last_days_of(ann) == ["03-15"]
    expect mails_to("ann", since).is_empty()
    keeper.send(handing_over(anns))
    expect bags_left(keeper, kind_id) == 11 and has_only_taken(keeper, 2, 1350)
  })
}

test "a sale leaves a ready order its lots, even if they're the earliest" {
  play(() => {
    (keeper, ann) = (signed_in("admin"), household("ann"))
    kind_id = stock_rice(keeper, lots: [(4, 19), (6, 60), (10, fresh)])
    anns = order_rice(ann, kind_id, 3)
    expect picks_of(keeper.send(selling(kind_id, 3))) == [(1, 19), (2, 60)]
    expect slip_of(ann, anns) == anns and picks_of(anns) == [(3, 19)]
  })
}

test "only a storekeeper sells, and no more than is left to order" {
  play(() => {
    (keeper, ann) = (signed_in("admin"), household("ann"))
    kind_id = stock_rice(keeper, lots: [(6, 60), (20, fresh)])
    earlier = book_of(keeper)
    expect keeper.send(selling(kind_id, 7)) fails e
      and e.message == "There are only 6 left to order."
    expect ann.send(selling(kind_id, 1)) fails e and e.kind is :forbidden
    expect bags_left(keeper, kind_id) == 26 and book_of(keeper) == earlier

    slip = keeper.send(selling(kind_id, 6))
    expect (slip.number, slip.total) == (1, 900)
    expect keeper.send(Server.sale.current()).offers.is_empty()
  })
}

test "a sale doesn't take the reserve or a ready order's food, though more is left to order" {
  play(() => {
    (keeper, ann) = (signed_in("admin"), household("ann"))
    kind_id = stock_rice(keeper)
    _ = order_rice(ann, kind_id, 4)
    for quantity in [7, 16, 17] {
      expect keeper.send(selling(kind_id, quantity)) fails e
        and e.message.starts_with("The reserve can only spare 6 now.")
    }

    expect keeper.send(selling(kind_id, 6)).number == 2 and statuses(ann) == [:released]
  })
}

test "a sale doesn't pass a waiting order, however small it is" {
  play(() => {
    (keeper, ann) = (signed_in("admin"), household("ann"))
    kind_id = stock_rice(keeper)
    _ = order_rice(ann, kind_id, 11)
    expect keeper.send(selling(kind_id, 1)) fails e
      and e.message.starts_with("The reserve can't spare any more")
    deliver(keeper, kind_id, 2, fresh)
    expect keeper.send(selling(kind_id, 1)).number == 2 and statuses(ann) == [:released]
  })
}

test "a sale that's sent again is saved once and gets the same slip, even after a restart" {
  play(() => {
    keeper = signed_in("admin")
    kind_id = stock_rice(keeper)
    same_call = keeper.with_header("idempotency-key", "k1")
    slip = same_call.send(selling(kind_id, 2))
    for _ in 0..2 {
      expect same_call.send(selling(kind_id, 2)) == slip
      expect book_of(keeper).count(line => line.cause is :handed_over) == 1
      expect bags_left(keeper, kind_id) == 18 and has_only_taken(keeper, 1, 300)
      kill()
      start([])
    }
  })
}

test "a sale is saved whole and once, even if the server crashes or its disk fails" {
  set_time_limit(2m)
  play(() => {
    keeper = signed_in("admin")
    kind_id = stock_rice(keeper)
    same_call = keeper.with_header("idempotency-key", "k1")
    _ = simulate(() => same_call.post_call(selling(kind_id, 2)))
    sold = book_of(keeper).count(line => line.cause is :handed_over)
    expect bags_left(keeper, kind_id) == 20 - 2 * sold and has_only_taken(keeper, sold, 300 * sold)
    expect same_call.send(selling(kind_id, 2)).number == 1
    expect bags_left(keeper, kind_id) == 18 and has_only_taken(keeper, 1, 300)
  })
}

test "storekeepers who sell and hand over at once stop at the reserve" {
  set_time_limit(2m)
  play(() => {
    (keepers, ann) = ([signed_in("admin"), invited("keeper", :storekeeper).0], household("ann"))
    kind_id = stock_rice(keepers[0])
    anns = order_rice(ann, kind_id, 3)
    simulate(only: [], () => {
      replies = tasks.map_index(5, i => {
        if i == 2 { return keepers[0].post_call(handing_over(anns)) }

        keepers[i % 2].post_call(selling(kind_id, 3))
      })

      expect replies[2].status() == 200 and replies.count(reply => reply.status() == 200) == 3
      expect bags_left(keepers[0], kind_id) == 11 and has_only_taken(keepers[0], 3, 1350)
    })
  })
}

// ## Through the page

test "a storekeeper sees the total, and then the number and lots until they close them"
    with test_tabs {
  set_time_limit(2m)
  play(() => {
    keeper = signed_in("admin")
    _ = stock_rice(keeper)
    tab = begin_sale(keeper, "3")
    expect tab.is_visible("¥150 each. 10 bags can be sold now.")
    expect dialog_of(tab) == ["Sell on the spot", "¥450"]
    tab.double_click("Confirm the sale")
    tab.press("enter")
    wait(1m)
    expect dialog_of(tab) == ["Sold as order 1", "¥450", "Best before Apr 30, 2027 3 bags"]
    tab.click("Close")
    expect tab.count(css("dialog")) == 0
    expect tab.texts(css(".stats dd")) == ["0 orders", "0 orders", "1 order", "¥450"]

    // The same again is another sale.
    tab.click("Sell on the spot")
    expect tab.value("Neighbor's name") == "" and dialog_of(tab) == ["Sell on the spot", "–"]
    fill_in(tab, "Mori", "3")
    tab.click("Confirm the sale")
    expect tab.is_visible("Sold as order 2") and has_only_taken(keeper, 2, 900)
  })
}

test "each lot of a sale is shown, in Japanese too" with test_tabs {
  play(() => {
    keeper = signed_in("admin")
    _ = stock_rice(keeper, lots: [(4, 19), (6, 60), (10, fresh)])
    tab = keeper.open_tab("/counter?lang=ja")
    tab.click("その場で販売")
    tab.type("購入する方のお名前", "森")
    tab.type(css("dialog [name=quantity]"), "6")
    tab.click("販売を確定")
    expect dialog_of(tab)
      == ["注文1として販売しました", "￥900", "賞味期限 2027/03/20 4袋", "賞味期限 2027/04/30 2袋"]
  })
}

test "a sale for nothing names lots of one date in the order that they were entered"
    with test_tabs {
  play(() => {
    keeper = signed_in("admin")
    kind_id = stock_rice(keeper, lots: [(10, fresh)])
    for label in ["Shed", "Hall"] { deliver(keeper, kind_id, 4, 60, label: label) }
    change_settings(keeper, kind_id, it => { it.product.sale_price = 0 })
    tab = begin_sale(keeper, "6")
    tab.click("Confirm the sale")
    expect dialog_of(tab) == [
      "Sold as order 1",
      "¥0",
      "Best before Apr 30, 2027 Shed 4 bags",
      "Best before Apr 30, 2027 Hall 2 bags",
    ]
    expect bags_left(keeper, kind_id) == 12 and has_only_taken(keeper, 1, 0)
  })
}

test "a disabled household's waiting order stops a sale, until a storekeeper cancels it"
    with test_tabs {
  play(() => {
    (keeper, (bo, bo_id)) = (signed_in("admin"), invited("bo"))
    (kind_id, since) = (stock_rice(keeper), checkpoint())
    slip = order_rice(bo, kind_id, 18)
    _ = keeper.send(Server.people.set_disabled(bo_id, true))
    expect slip.status is :needs_replacements
    expect shown(keeper, "/storeroom", ".shopping strong") == ["8 bags"]
    tab = begin_sale(keeper, "1")
    tab.click("Confirm the sale")
    expect tab.has_text(css("dialog"), "The reserve can't spare any more of that")

    keeper.send(canceling(slip))
    wait(5s)
    tab.click("Confirm the sale")
    expect dialog_of(tab)[..2] == ["Sold as order 2", "¥150"] and has_only_taken(keeper, 1, 150)
    expect shown(keeper, "/storeroom", ".alert")[0].starts_with("There's nothing to buy.")
    tab.close()
    wait(30m)
    expect mails_to("bo", since).is_empty()
  })
}

test "a refused sale says why and keeps what was typed, and the last of the food can be sold"
    with test_tabs {
  play(() => {
    keeper = signed_in("admin")
    kind_id = stock_rice(keeper, lots: [(6, 60), (20, fresh)])
    (earlier, tab) = (book_of(keeper), begin_sale(keeper, "1"))
    for (neighbor, quantity, reason) in [
      ("Mori", "0", "Enter a number from 1 to 1,000,000."),
      ("Mori", "7", "There are only 6 left to order."),
      ("", "1", "Enter a name of up to 100 characters."),
      (" ", "1", "Enter a name of up to 100 characters."),
    ] {
      fill_in(tab, neighbor, quantity)
      tab.click("Confirm the sale")
      expect tab.texts(css(".field-error")) == [reason]
      expect tab.value("Neighbor's name") == neighbor
      expect tab.value(css("dialog [name=quantity]")) == quantity
    }

    expect bags_left(keeper, kind_id) == 26 and book_of(keeper) == earlier
    fill_in(tab, "Mori", "6")
    tab.click("Confirm the sale")
    wait(10s)
    expect dialog_of(tab) == ["Sold as order 1", "¥900", "Best before Apr 30, 2027 6 bags"]
    tab.click("Close")
    tab.click("Sell on the spot")
    expect tab.is_visible("Nothing is on sale at the moment.")
  })
}

test "a sale is refused once if the price has changed, whether or not the page had heard"
    with test_tabs {
  has_heard = each(false, true)
  play(() => {
    keeper = signed_in("admin")
    kind_id = stock_rice(keeper)
    tab = begin_sale(invited("keeper", :storekeeper).0, "2")
    expect dialog_of(tab) == ["Sell on the spot", "¥300"]
    if not has_heard { tab.set_network(:offline) }
    change_settings(keeper, kind_id, it => { it.product.sale_price = 120 })
    wait(2s)
    expect dialog_of(tab)[1] == if has_heard { "¥240" } else { "¥300" }

    tab.set_network(:ok)
    tab.click("Confirm the sale")
    expect tab.has_text(css("dialog"), "price or details have changed") and is_filled_in(tab, "2")
    expect dialog_of(tab) == ["Sell on the spot", "¥240"] and has_only_taken(keeper, 0, 0)
    tab.click("Confirm the sale")
    expect dialog_of(tab)[..2] == ["Sold as order 1", "¥240"] and has_only_taken(keeper, 1, 240)
  })
}

test "if the chosen food goes, the form stays, and another food can be sold" with test_tabs {
  play(() => {
    keeper = signed_in("admin")
    kind_id = stock_rice(keeper, lots: [(6, 60), (20, fresh)])
    _ = stock(keeper, water, 0, [(24, 60)])
    tab = begin_sale(keeper, "2")
    _ = keeper.send(selling(kind_id, 6))
    wait(5s)
    tab.click("Confirm the sale")
    expect tab.is_visible("There's none of that left to order.") and is_filled_in(tab, "2")

    tab.type(css("dialog select"), "Water, 2 L")
    expect dialog_of(tab) == ["Sell on the spot", "¥120"]
    tab.click("Confirm the sale")
    expect dialog_of(tab) == ["Sold as order 2", "¥120", "Best before Apr 30, 2027 2 bottles"]
  })
}

test "a sale whose reply is lost is made once, and shown" with test_tabs {
  play(() => {
    keeper = signed_in("admin")
    kind_id = stock_rice(keeper)
    tab = begin_sale(keeper, "2")
    tab.set_network(:lost_reply(1))
    tab.click("Confirm the sale")
    wait(45s)
    expect dialog_of(tab) == ["Sold as order 1", "¥300", "Best before Apr 30, 2027 2 bags"]
    expect bags_left(keeper, kind_id) == 18 and has_only_taken(keeper, 1, 300)
  })
}

test "confirming again after a long outage shows the first sale, and makes no other"
    with test_tabs {
  set_time_limit(2m)
  play(() => {
    keeper = signed_in("admin")
    kind_id = stock_rice(keeper, lots: [(each(2, 20), 60), (10, fresh)])
    (bags, tab) = (bags_left(keeper, kind_id), begin_sale(keeper, "2"))
    tab.set_network(:lost_reply(1000))
    tab.click("Confirm the sale")
    wait(2m)
    tab.set_network(:ok)
    wait(2m)
    tab.click("Confirm the sale")
    expect dialog_of(tab) == ["Sold as order 1", "¥300", "Best before Apr 30, 2027 2 bags"]
    expect bags_left(keeper, kind_id) == bags - 2 and has_only_taken(keeper, 1, 300)
  })
}

test "a sale is shown even if its form was closed while it was on its way" with test_tabs {
  play(() => {
    keeper = signed_in("admin")
    _ = stock_rice(keeper)
    tab = begin_sale(keeper, "2")
    tab.set_network(:late_reply(5s))
    tab.click("Confirm the sale")
    tab.press("escape")
    expect becomes_true(10s, () => tab.is_visible("Sold as order 1"))
  })
}
