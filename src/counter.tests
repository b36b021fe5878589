import tasks
import test_tabs { css }
import server/scenarios { TestClient, becomes_true, kill, move_clock, start, wait }
import ./account { household, invited, signed_in }
import ./dates { fresh }
import ./helpers {
  book_of, canceling, handing_over, lots_of, order_rice, ordering, ordering_on_paper, reducing,
  rice, slip_of, statuses, stock, water, write_off, writing_off,
}
import ./main { play }

with scenarios

fn left_in_lots(keeper: TestClient, kind_id: Str) -> List<Int> {
  lots_of(keeper, kind_id).map(lot => Int(lot.quantity))
}

const has_to_wait = "That order has to wait."

test "a handover takes the earliest food, and lasts through a restart" {
  play(() => {
    (keeper, ann) = (signed_in("admin"), household("ann"))
    kind_id = stock(keeper, rice, 10, [(20, fresh), (5, 60), (2, 10)])
    slip = order_rice(ann, kind_id, 3)
    expect ann.send(handing_over(slip)) fails e and e.kind is :forbidden
    keeper.send(handing_over(slip))
    kill()
    start([])
    expect left_in_lots(keeper, kind_id) == [4, 20]
    expect slip_of(ann, slip) == Slip { ..slip, status: :handed_over }
    expect ann.send(canceling(slip)) fails e
      and e.message == "That order has already been handed over."
  })
}

test "two storekeepers record every order at once, and stop at the reserve" {
  play(() => {
    (keepers, ann) = ([signed_in("admin"), invited("keeper", :storekeeper).0], household("ann"))
    kind_id = stock(keepers[0], rice, 10, [(9, 30), (7, fresh)])
    placed = List.filled_by(3, _ => order_rice(ann, kind_id, 3))
    simulate(only: [], () => {
      replies = tasks.map_index(6, i => keepers[i % 2].post_call(handing_over(placed[i / 2])))
      expect replies.count(reply => reply.status() == 200) == 2
      expect left_in_lots(keepers[0], kind_id) == [3, 7]
      expect statuses(ann) == [:needs_replacements, :handed_over, :handed_over]
    })
  })
}

test "a handover races a loss, and is only recorded if it comes first" {
  play(() => {
    keeper = signed_in("admin")
    kind_id = stock(keeper, rice, 10, [(3, 30), (10, fresh)])
    loss = writing_off(kind_id, lots_of(keeper, kind_id)[1], 1)
    racing = [handing_over(order_rice(keeper, kind_id, 3)), loss]
    simulate(only: [], () => {
      replies = tasks.map_index(2, i => keeper.post_call(racing[i]))
      expect replies[1].status() == 200
      last_line = copy book_of(keeper)[0]
      expect last_line.cause is :used
      expect last_line.unexpired == if replies[0].status() == 200 { 9 } else { 12 }
    })
  })
}

test "a waiting order isn't handed over, even if the caller says that it's released" {
  play(() => {
    (keeper, ann) = (signed_in("admin"), household("ann"))
    kind_id = stock(keeper, rice, 10, [(12, 30)])
    (_, small) = (order_rice(ann, kind_id, 3), order_rice(ann, kind_id, 1))
    expect keeper.send(handing_over(Slip { ..small, status: :released })) fails e
      and e.message.starts_with(has_to_wait)
  })
}

test "a loss after the release sends the newest order back to waiting" {
  play(() => {
    (keeper, ann) = (signed_in("admin"), household("ann"))
    kind_id = stock(keeper, rice, 10, [(6, 30), (10, fresh)])
    (older, newer) = (order_rice(ann, kind_id, 3), order_rice(ann, kind_id, 3))
    write_off(keeper, kind_id, 1, lot: 1)
    expect keeper.send(handing_over(newer)) fails e and e.message.starts_with(has_to_wait)
    keeper.send(handing_over(older))
  })
}

test "food that passes its date at midnight no longer covers a released order" {
  play(() => {
    (keeper, ann) = (signed_in("admin"), household("ann"))
    slip = order_rice(ann, stock(keeper, rice, 10, [(4, 0), (11, 30)]), 3)
    expect slip.status is :released
    wait(6h)
    expect keeper.send(handing_over(slip)) fails e and e.message.starts_with(has_to_wait)
  })
}

test "a storekeeper is asked again if the lot on their screen has passed its date" {
  play(() => {
    (keeper, ann) = (signed_in("admin"), household("ann"))
    kind_id = stock(keeper, rice, 0, [(4, 0), (11, 30)])
    slip = order_rice(ann, kind_id, 3)
    wait(6h)
    expect keeper.send(handing_over(slip)) fails e and e.code == "changed_elsewhere"
    keeper.send(handing_over(slip_of(ann, slip)))
    expect left_in_lots(keeper, kind_id) == [4, 8]
  })
}

test "a handover is saved whole and once, even if the server crashes or its disk fails" {
  play(() => {
    (keeper, ann) = (signed_in("admin"), household("ann"))
    kind_id = stock(keeper, rice, 0, [(15, 30)])
    slip = order_rice(ann, kind_id, 3)
    same_call = keeper.with_header("idempotency-key", "k1")
    _ = simulate(() => same_call.post_call(handing_over(slip)))
    same_call.send(handing_over(slip))
    expect left_in_lots(keeper, kind_id) == [12] and statuses(ann) == [:handed_over]
  })
}

test "the day's takings start again at midnight" {
  play(() => {
    (keeper, ann) = (signed_in("admin"), household("ann"))
    kind_id = stock(keeper, rice, 0, [(15, 30)])
    keeper.send(handing_over(order_rice(ann, kind_id, 1)))
    wait(6h)
    for quantity in [2, 4] {
      keeper.send(handing_over(order_rice(ann, kind_id, quantity)))
    }

    expect keeper.send(Server.counter.open_orders()).today == Takings { orders: 2, yen: 900 }
  })
}

test "a handover that was made while the clock ran fast counts on the date that it was given" {
  play(() => {
    (keeper, ann) = (signed_in("admin"), household("ann"))
    kind_id = stock(keeper, rice, 10, [(20, 30)])
    keeper.send(handing_over(order_rice(ann, kind_id, 1)))
    move_clock(72h)
    keeper.send(handing_over(order_rice(ann, kind_id, 2)))
    move_clock(-72h)
    keeper.send(handing_over(order_rice(ann, kind_id, 4)))
    expect keeper.send(Server.counter.open_orders()).today == Takings { orders: 2, yen: 750 }

    wait(72h)
    expect keeper.send(Server.counter.open_orders()).today == Takings { orders: 1, yen: 300 }
  })
}

test "an order that's taken on paper for a neighbor takes its turn, and isn't the storekeeper's own" {
  play(() => {
    (keeper, ann) = (signed_in("admin"), household("ann"))
    kind_id = stock(keeper, rice, 10, [(10, 30)])
    _ = order_rice(ann, kind_id, 1)
    on_paper = ordering_on_paper(kind_id, 2, neighbor: "Mrs. Mori")
    expect ann.send(on_paper) fails e and e.kind is :forbidden
    _ = keeper.send(on_paper)
    waiting = keeper.send(Server.counter.open_orders()).waiting
    expect waiting.map(it => "{it.outlook.turn} {it.household}") == ["1 ann", "2 Mrs. Mori"]
    expect statuses(keeper).is_empty()
  })
}

// ## Through the page

test "a storekeeper sees who is due, what to take and collect, and who waits" with test_tabs {
  play(() => {
    (keeper, ann, bo) = (signed_in("admin"), household("ann"), household("bo"))
    tab = keeper.open_tab("/counter")
    expect tab.is_visible("Nobody has anything to collect.")
    kind_id = stock(keeper, rice, 10, [(3, 10), (9, 60), (4, fresh)])
    _ = (order_rice(ann, kind_id, 2), order_rice(bo, kind_id, 3), order_rice(ann, kind_id, 4))
    tab.reload()
    expect tab.texts(css(".stats dd")) == ["2 orders", "1 order", "0 orders", "¥0"]
    expect tab.texts(css("tbody b")) == ["ann", "2 bags", "bo", "1 bag", "2 bags"]

    tab.click("Hand over order 2")
    expect tab.is_visible("Hand 3 bags of Alpha rice to bo?")
    expect tab.has_text(
      css("dialog"),
      "Take 1 bag dated Mar 11, 2027 and 2 bags dated Apr 30, 2027, and collect ¥450.",
    )
    tab.click("Record the handover")
    expect tab.is_visible("Order 2 has been handed over.")
    expect tab.texts(css(".stats dd")) == ["1 order", "1 order", "1 order", "¥450"]

    tab.click("Waiting")
    expect tab.texts(css("tbody td"))[1..5]
      == ["Alpha rice", "4 bags", "Mar 1, 2027", "Waiting for replacements"]
    expect tab.texts(css("tbody td:first-child :is(b, small)"))
      == ["ann", "Order 3", "ann@example.com"]
    expect not tab.is_visible("Hand over order 3")
    expect bo.open_tab("/counter").count(css("table")) == 0
  })
}

test "the second of two storekeepers to record an order is told that it's done" with test_tabs {
  play(() => {
    (keeper, ann) = (signed_in("admin"), household("ann"))
    kind_id = stock(keeper, rice, 0, [(9, 60)])
    slip = order_rice(ann, kind_id, 2)
    tab = invited("keeper", :storekeeper).0.open_tab("/counter")
    tab.click("Hand over order 1")
    tab.set_network(:late_request(2s))
    tab.click("Record the handover")
    keeper.send(handing_over(slip))
    expect becomes_true(10s, () => tab.is_visible("That order has already been handed over."))
    expect left_in_lots(keeper, kind_id) == [7]
  })
}

test "a handover whose reply is lost takes the food once" with test_tabs {
  play(() => {
    (keeper, ann) = (signed_in("admin"), household("ann"))
    kind_id = stock(keeper, rice, 0, [(9, 60)])
    _ = order_rice(ann, kind_id, 2)
    tab = keeper.open_tab("/counter")
    tab.click("Hand over order 1")
    tab.set_network(:lost_reply(1))
    tab.click("Record the handover")
    wait(45s)
    expect left_in_lots(keeper, kind_id) == [7] and not tab.has_text(css("body"), "already")
  })
}

test "the question is withdrawn if the order is canceled while it's open" with test_tabs {
  play(() => {
    (keeper, ann) = (signed_in("admin"), household("ann"))
    kind_id = stock(keeper, rice, 0, [(9, 60)])
    (slip, _) = (order_rice(ann, kind_id, 2), order_rice(ann, kind_id, 3))
    tab = keeper.open_tab("/counter")
    tab.click("Hand over order 1")
    ann.send(canceling(slip))
    wait(10s)
    expect not tab.is_visible("Record the handover") and tab.is_visible("Hand over order 2")
    expect left_in_lots(keeper, kind_id) == [9]
  })
}

test "a storekeeper takes an order on paper, for the food that they chose" with test_tabs {
  play(() => {
    keeper = signed_in("admin")
    _ = (stock(keeper, rice, 0, [(9, 60)]), stock(keeper, water, 20, [(24, 60)]))
    tab = keeper.open_tab("/counter")
    tab.click("Take an order on paper")
    tab.type(css("dialog select"), "Water, 2 L")
    expect tab.is_visible("¥60 each. 24 bottles can be ordered, with 4 bottles ready now.")
    tab.type(css("dialog input[name=quantity]"), "4")
    tab.type("Neighbor's name", "Mrs. Mori")
    tab.click("Place the order")
    expect tab.is_visible("Order 1 is ready to collect.") and tab.count(css("dialog")) == 0
    expect tab.texts(css("tbody b")) == ["Mrs. Mori", "4 bottles"] and tab.is_visible("¥240")
  })
}

type Exit = expired | written_off | handed_over

test "however the chosen food goes, a paper order's form says if any other is left" with test_tabs {
  set_time_limit(2m)
  (exit, has_water) = (each(Exit.expired, Exit.written_off, Exit.handed_over), each(true, false))
  play(() => {
    keeper = signed_in("admin")
    kind_id = stock(keeper, rice, 0, [(9, 0)])
    _ = stock(keeper, water, 0, [(24, if has_water { 60 } else { fresh })])
    wait(5h + 59m)
    tab = keeper.open_tab("/counter")
    tab.click("Take an order on paper")
    match exit {
      :expired => wait(1m)
      :written_off => write_off(keeper, kind_id, 9)
      :handed_over => keeper.send(handing_over(order_rice(keeper, kind_id, 9)))
    }

    wait(5s)
    expect tab.has_text(css("dialog"), "nothing left") == not has_water
    if not has_water { return }
    tab.type(css("dialog select"), "Water, 2 L")
    expect tab.has_text(css("dialog"), "24 bottles can be ordered")
  })
}

test "orders of several kinds are listed oldest first" {
  play(() => {
    keeper = signed_in("admin")
    (rice_id, water_id) = (stock(keeper, rice, 0, [(9, 60)]), stock(keeper, water, 0, [(9, 60)]))
    _ = (keeper.send(ordering(water_id, 1, product: water)), order_rice(keeper, rice_id, 1))
    expect keeper.send(Server.counter.open_orders()).released.map(it => it.slip.number) == [1, 2]
  })
}

test "nothing is recorded if the order is reduced while the question is open" with test_tabs {
  play(() => {
    (keeper, ann) = (signed_in("admin"), household("ann"))
    slip = order_rice(ann, stock(keeper, rice, 0, [(9, 60)]), 5)
    tab = keeper.open_tab("/counter")
    tab.click("Hand over order 1")
    ann.send(reducing(slip, 2))
    wait(10s)
    tab.click("Record the handover")
    expect tab.has_text(css("body"), "has changed since") and statuses(ann) == [:released]
  })
}
