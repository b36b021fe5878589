import tasks
import test_tabs { css }
import server/scenarios { anonymous, becomes_true, wait }
import ./account { household, joined, signed_in }
import ./dates { fresh }
import ./helpers {
  canceling, closing_of, deliver, handing_over, order_rice, ordering, outlook_of, reducing, rice,
  slip_of, statuses, stock, stock_rice, wait_until,
}
import ./main { play }

with scenarios

test "what the reserve can't spare waits, and is released oldest first as replacements come" {
  play(() => {
    (keeper, ann, bo) = (signed_in("admin"), household("ann"), household("bo"))
    kind_id = stock(keeper, rice, 100, [(30, 20), (80, fresh)])
    expect order_rice(ann, kind_id, 6).status is :released
    expect order_rice(bo, kind_id, 5).status is :needs_replacements
    expect order_rice(ann, kind_id, 2).status is :needs_replacements
    expect ann.send(Server.orders.mine()).map(it => outlook_of(it)?.turn) == [2, 0]

    deliver(keeper, kind_id, 2, fresh)
    expect statuses(bo) == [:released] and statuses(ann) == [:needs_replacements, :released]
    deliver(keeper, kind_id, 1, fresh)
    expect statuses(ann) == [:released, :released]
  })
}

test "no more can be ordered than is nearing its date" {
  play(() => {
    (keeper, ann) = (signed_in("admin"), household("ann"))
    kind_id = stock(keeper, rice, 10, [(9, 0), (5, 90), (500, 92)])
    wait(6h)
    expect order_rice(ann, kind_id, 6) fails e and e.message == "There are only 5 left to order."
    _ = order_rice(ann, kind_id, 5)
    expect order_rice(ann, kind_id, 1) fails e
      and e.message == "There's none of that left to order."
  })
}

test "five households order at once, and get just what there is" {
  play(() => {
    kind_id = stock(signed_in("admin"), rice, 10, [(8, 30), (7, fresh)])
    homes = ["ann", "bo", "cy", "di", "ed"].map(name => household(name))
    simulate(only: [], () => {
      replies = tasks.map_index(homes.size, i => homes[i].post_call(ordering(kind_id, 2)))
      expect replies.count(reply => reply.status() == 200) == 4
      expect homes.count(home => statuses(home) == [:released]) == 2
    })
  })
}

test "canceling or reducing an order releases the next, and an order can't grow" {
  play(() => {
    (ann, bo) = (household("ann"), household("bo"))
    kind_id = stock(signed_in("admin"), rice, 10, [(15, 30)])
    (first, second) = (order_rice(ann, kind_id, 7), order_rice(bo, kind_id, 2))
    expect ann.send(reducing(first, each(7, 8))) fails e and e.kind is :invalid
    ann.send(reducing(first, 4))
    expect statuses(ann) == [:released] and statuses(bo) == [:needs_replacements]

    expect ann.send(canceling(first)) fails e and e.code == "changed_elsewhere"
    ann.send(canceling(slip_of(ann, first)))
    expect statuses(ann) == [:canceled] and slip_of(bo, second).status is :released
    expect ann.send(canceling(slip_of(ann, first))) fails e
      and e.message == "That order has been canceled."
  })
}

test "only its household or a storekeeper can touch an order, and a stranger can't order" {
  play(() => {
    (keeper, ann, bo) = (signed_in("admin"), household("ann"), household("bo"))
    kind_id = stock(keeper, rice, 0, [(15, 30)])
    slip = order_rice(ann, kind_id, 3)
    expect bo.send(canceling(slip)) fails e and e.kind is :not_found
    expect bo.send(reducing(slip, 1)) fails e and e.kind is :not_found
    expect order_rice(joined("mal"), kind_id, 1) fails e and e.kind is :forbidden
    expect order_rice(anonymous(), kind_id, 1) fails e and e.kind is :signed_out

    keeper.send(canceling(slip))
    expect closing_of(ann.send(Server.orders.mine())[0])?.is_canceled_by_storekeeper == true
  })
}

test "an order is placed once, even if the server crashes or its disk fails" {
  play(() => {
    ann = household("ann")
    kind_id = stock(signed_in("admin"), rice, 0, [(15, 30)])
    same_call = ann.with_header("idempotency-key", "k1")
    _ = simulate(() => same_call.post_call(ordering(kind_id, 3)))
    expect order_rice(same_call, kind_id, 3).number == 1
    expect statuses(ann) == [:released]
  })
}

// ## Through the page

test "a household sees what to collect and pay, and where its other orders stand" with test_tabs {
  play(() => {
    (keeper, ann) = (signed_in("admin"), household("ann"))
    kind_id = stock(keeper, rice, 20, [(4, 10), (20, 60), (4, fresh)])
    keeper.send(handing_over(order_rice(ann, kind_id, 1)))
    for quantity in [2, 4] { _ = order_rice(ann, kind_id, quantity) }
    _ = order_rice(household("bo"), kind_id, 3)
    _ = order_rice(ann, kind_id, 1)

    tab = ann.open_tab("/orders")
    expect tab.texts(css(".stats dd")) == ["2 orders", "¥900"]
    expect tab.texts(css(".order .food-heading p"))
      == ["4 bags · ¥600", "2 bags · ¥300", "1 bag · ¥150"]
    expect tab.texts(css(".order .lot-lines b")) == ["1 bag", "3 bags", "2 bags"]
    expect tab.is_visible("1 order is ahead of yours")
    expect tab.texts(css(".list .badge")) == ["Handed over"]

    deliver(keeper, kind_id, 2, fresh)
    expect becomes_true(15s, () => tab.is_visible("Yours is next"))
  })
}

test "a household whose food has passed its date is told, and reduces or cancels" with test_tabs {
  play(() => {
    ann = household("ann")
    _ = order_rice(ann, stock(signed_in("admin"), rice, 0, [(4, 0), (2, 60), (50, fresh)]), 5)
    wait(6h)
    tab = ann.open_tab("/orders")
    expect tab.is_visible("Not enough on sale") and tab.count(css(".stats")) == 0
    tab.click("Reduce order 1")
    tab.type("New quantity", "2")
    tab.click("Save")
    expect tab.texts(css(".stats dd")) == ["1 order", "¥300"]

    tab.click("Cancel order 1")
    tab.click("Keep it as it is")
    expect statuses(ann) == [:released]
    tab.click("Cancel order 1")
    tab.click("Cancel the order")
    expect tab.is_visible("You have no open orders.") and tab.is_visible("Order 1 · Mar 2, 2027")
  })
}

test "an order shows each time that a storekeeper reduced it, also once it's closed"
    with test_tabs {
  play(() => {
    (keeper, ann, bo) = (signed_in("admin"), household("ann"), household("bo"))
    kind_id = stock(keeper, rice, 10, [(20, 30)])
    (slip, _) = (order_rice(ann, kind_id, 10), order_rice(bo, kind_id, 4))
    keeper.send(reducing(slip, 6))
    ann.send(reducing(slip_of(ann, slip), 5))
    wait(6h)
    keeper.send(reducing(slip_of(ann, slip), 1))
    notes: List<Text> = [
      "Reduced by the storekeeper on Mar 1, 2027, from 10 bags to 6 bags",
      "Reduced by the storekeeper on Mar 2, 2027, from 5 bags to 1 bag",
    ]

    tab = ann.open_tab("/orders")
    expect tab.texts(css(".order .reduction")) == notes
    expect bo.open_tab("/orders").count(css(".reduction")) == 0

    reduced = slip_of(ann, slip)
    keeper.send(each(handing_over(reduced), canceling(reduced)))
    tab.reload()
    expect tab.texts(css(".list .reduction")) == notes
    tab.visit("/orders?lang=ja")
    expect tab.texts(css(".reduction"))[1] == "2027/03/02に備蓄係が5袋から1袋に減らしました"
  })
}

// This one needs a layout, so it runs in Chromium.
test "on a phone, a closed order's reduction wraps and isn't cut off" with test_tabs {
  set_time_limit(2m)
  play(() => {
    (keeper, ann) = (signed_in("admin"), household("ann"))
    slip = order_rice(ann, stock(keeper, rice, 10, [(20, 30)]), 10)
    keeper.send(reducing(slip, 1))
    keeper.send(canceling(slip_of(ann, slip)))
    tab = ann.open_tab("/orders")
    tab.resize(390, 800)
    [title, note] = tab.bounding_boxes(css(".list small")) else panic("not just two")
    expect note.height > 1.5 * title.height
  })
}

test "on a phone, a closed order's badge neither cuts off its date nor squeezes its note"
    with test_tabs {
  set_time_limit(2m)
  play(() => {
    (keeper, ann) = (signed_in("admin"), household("ann"))
    slip = order_rice(ann, stock_rice(keeper, collect_days: 1), 10)
    keeper.send(reducing(slip, 1))
    if each(true, false) { keeper.send(canceling(slip_of(ann, slip))) }

    wait_until("03-03 00:15")
    tab = ann.open_tab("/orders")
    tab.resize(340, 800)
    boxes = tab.bounding_boxes(css(".list :is(li, li > div > small, .reduction)"))
    [row, date, note] = boxes else panic("not just three")
    expect date.width > 0.6 * row.width and note.width > 0.9 * row.width
  })
}
