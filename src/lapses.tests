import calls { Edit }
import tasks
import test_tabs { css }
import server/scenarios { TestClient, becomes_true, kill, move_clock, start, wait }
import ./account { household, signed_in }
import ./counter
import ./counter { Takings }
import ./dates { day, fresh }
import ./food { Quantity }
import ./helpers {
  book_of, canceling, change_settings, closing_of, extending, handing_over, last_days_of, lots_of,
  order_rice, ordering, ordering_on_paper, reducing, rice, slip_of, statuses, stock, stock_rice,
  time_until, wait_until, water,
}
import ./kinds
import ./kinds { Settings }
import ./main { play }
import ./orders
import ./page_helpers { shown }
import ./sale

with scenarios

// The numbers on the book's "Order lapsed" lines, as they were written.
fn lapsed_in_book(keeper: TestClient) -> List<Int> {
  book_of(keeper)
    .filter_map(it => it.order)
    .filter(it => it.event is :lapsed(_))
    .map(it => it.number)
    .reversed()
}

fn orderable(home: TestClient) -> Int { home.send(Server.sale.current()).offers[0].orderable }

test "an order that isn't collected lapses, and its food passes down the queue" with test_tabs {
  play(() => {
    (keeper, ann, bo) = (signed_in("admin"), household("ann"), household("bo"))
    kind_id = stock_rice(keeper)
    (slip, _) = (order_rice(ann, kind_id, 10), order_rice(bo, kind_id, 4))
    ann.send(reducing(slip, 8))
    wait_until("03-15 23:59")
    expect statuses(ann) == [:released]

    wait_until("03-16 00:15")
    expect shown(ann, "/orders", ".list li")
      == ["Alpha rice · 8 bags Order 1 · Mar 16, 2027 Lapsed Not collected"]
    expect shown(ann, "/orders?lang=ja", ".list :is(.reason, .badge)") == ["失効", "受け取りなし"]
    expect statuses(bo) == [:released] and last_days_of(bo) == ["03-30"]
    expect keeper.send(Server.kinds.list())[0].levels.to_buy == 0 and orderable(bo) == 16
    expect keeper.send(Server.counter.open_orders()).today == Takings {}
    expect ann.send(canceling(slip_of(ann, slip))) fails e and e.message == "That order has lapsed."

    line: List<Text> = [
      "Alpha rice",
      "Mar 16, 2027, 12:00 AM Automatic",
      "Order lapsed Order 1, ann, 8 bags Not collected ann@example.com",
      "",
      "20",
      "10",
    ]

    for word in ["ann", "ann@example", "automatic", "自動"] {
      expect shown(keeper, "/book?search={word}", "td") == line
    }

    tab = keeper.open_tab("/book")
    tab.click("Filter by What happened")
    tab.click("Order lapsed")
    expect becomes_true(5s, () => tab.texts(css("td")) == line)
  })
}

test "an order is handed over until midnight, and paper orders and storekeepers' own lapse too" {
  play(() => {
    (keeper, ann, bo) = (signed_in("admin"), household("ann"), household("bo"))
    kind_id = stock_rice(keeper)
    (anns, bos) = (order_rice(ann, kind_id, 3), order_rice(bo, kind_id, 3))
    _ = keeper.send(ordering_on_paper(kind_id, 2))
    _ = order_rice(keeper, kind_id, 1)
    wait_until("03-15 23:59")
    keeper.send(handing_over(anns))

    wait_until("03-16 00:01")
    expect keeper.send(handing_over(bos)) fails e and e.kind is :invalid
    expect keeper.send(extending(bos, 21)) fails e and e.kind is :invalid
    expect statuses(ann) == [:handed_over] and lapsed_in_book(keeper) == [2, 3, 4]
    expect lots_of(keeper, kind_id).map(lot => Int(lot.quantity)) == [17]
  })
}

// The round follows a jump of the clock within milliseconds, so these two make one call after it.
test "from midnight a ready order isn't handed over or extended, even before it has lapsed" {
  play(() => {
    keeper = signed_in("admin")
    slip = order_rice(keeper, stock_rice(keeper), 3)
    call = each(handing_over(slip), extending(slip, 21))
    move_clock(time_until("03-16 00:01"))
    expect keeper.send(call) fails e and e.message == "That order's last day has passed."
  })
}

test "from midnight no change of settings saves a ready order, even before it has lapsed" {
  play(() => {
    keeper = signed_in("admin")
    kind_id = stock_rice(keeper)
    _ = order_rice(keeper, kind_id, 3)
    was = Settings { product: rice, minimum: 10, collect_days: 14 }
    settings = each(Settings { ..was, collect_days: none }, Settings { ..was, minimum: 20 })
    move_clock(time_until("03-16 00:01"))
    _ = keeper.send(Server.kinds.change(kind_id, Edit.of(was, settings)))
    wait(10m)
    expect statuses(keeper) == [:lapsed]
    expect book_of(keeper)[0].cause is :order_lapsed
  })
}

test "when handovers race midnight, each order is handed over in time or lapses" {
  play(() => {
    (keeper, ann) = (signed_in("admin"), household("ann"))
    kind_id = stock_rice(keeper, collect_days: 1)
    placed = List.filled_by(3, _ => order_rice(ann, kind_id, 1))
    wait_until("03-02 23:59")
    wait(time_until("03-03 00:00") - each(3ms, 1ms, 0ms))
    simulate(only: [], () => {
      replies = tasks.map_index(3, i => {
        _ = tasks.sleep(1ms * i)
        keeper.post_call(handing_over(placed[i]))
      })

      wait(1m)
      refused = [1, 2, 3].filter(number => replies[number - 1].status() != 200)
      expect lapsed_in_book(keeper) == refused
      expect lots_of(keeper, kind_id)[0].quantity == 17 + refused.size
      for order in ann.send(Server.orders.mine()) {
        is_late = japan.today(closing_of(order)?.at else never) > day(1)
        expect (order.slip.status is :lapsed) == is_late
      }
    })
  })
}

test "a ready order lapses even if its food passes its date at the same midnight" with test_tabs {
  play(() => {
    ann = household("ann")
    lots: List<(Quantity, Int)> = [(3, 14), (each(1, 3), 60), (9, fresh)]
    _ = order_rice(ann, stock_rice(signed_in("admin"), lots: lots), 3)
    wait_until("03-16 00:15")
    expect shown(ann, "/orders", ".reason") == ["Not collected"]
  })
}

test "an order that goes back to waiting just before its last day ends doesn't lapse" {
  play(() => {
    (keeper, ann) = (signed_in("admin"), household("ann"))
    kind_id = stock_rice(keeper)
    _ = order_rice(ann, kind_id, 10)
    wait_until("03-15 23:55")
    change_settings(keeper, kind_id, it => { it.minimum = 12 })
    wait_until("03-16 00:15")
    expect statuses(ann) == [:needs_replacements]
  })
}

test "a short order lapses, and a newer one is spared if that leaves enough for it" with test_tabs {
  (quantity, is_spared) = each((2, true), (7, false))
  play(() => {
    (keeper, ann, bo) = (signed_in("admin"), household("ann"), household("bo"))
    kind_id = stock_rice(keeper, lots: [(if is_spared { 10 } else { 13 }, 4), (6, 60), (10, fresh)])
    _ = (order_rice(ann, kind_id, 12), order_rice(bo, kind_id, quantity))
    wait_until("03-20 23:59")
    expect statuses(ann) == [:needs_aging_food] and statuses(bo) == [:needs_aging_food]

    wait_until("03-21 00:15")
    expect shown(ann, "/orders", ".reason") == ["Not enough on sale"]
    if is_spared {
      expect statuses(bo) == [:released] and last_days_of(bo) == ["04-04"] and orderable(bo) == 4
    }

    expect lapsed_in_book(keeper) == if is_spared { [1] } else { [1, 2] }
  })
}

test "orders of several kinds lapse oldest first" {
  play(() => {
    keeper = signed_in("admin")
    (rice_id, water_id) = (stock_rice(keeper), stock(keeper, water, 0, [(9, 60)], collect_days: 14))
    _ = (keeper.send(ordering(water_id, 1, product: water)), order_rice(keeper, rice_id, 1))
    _ = keeper.send(ordering(water_id, 1, product: water))
    wait_until("03-16 00:15")
    expect lapsed_in_book(keeper) == [1, 2, 3]
  })
}

test "after a stop, an overdue order lapses once, and the next one's day counts from then" {
  play(() => {
    kind_id = stock_rice(signed_in("admin"))
    _ = (order_rice(household("ann"), kind_id, 10), order_rice(household("bo"), kind_id, 4))
    wait_until("03-02 12:00")
    for restart in ["04-10 12:01", "04-10 13:01"] {
      kill()
      wait_until(restart)
      start([])
      wait(5s)
      keeper = signed_in("admin")
      expect lapsed_in_book(keeper) == [1]
      expect japan.today(book_of(keeper)[0].at) == day(40)
      expect statuses(signed_in("ann")) == [:lapsed] and last_days_of(signed_in("bo")) == ["04-24"]
    }
  })
}

test "an overdue order lapses on starting, even if its food passed its date during the stop" {
  play(() => {
    _ = order_rice(household("ann"), stock_rice(signed_in("admin"), lots: [(20, 4)]), 10)
    kill()
    wait_until("03-16 12:01")
    start([])
    wait(5s)
    expect closing_of(signed_in("ann").send(Server.orders.mine())[0])?.lapse_reason
      is some(:not_collected)
  })
}

test "a lapse is saved whole and once, even if the server crashes or its disk fails" {
  set_time_limit(2m)
  play(() => {
    (keeper, ann) = (signed_in("admin"), household("ann"))
    _ = order_rice(ann, stock_rice(keeper, collect_days: 1), 3)
    wait_until("03-02 23:59")
    wait(59s)
    simulate(() => wait(2s))
    wait(15m)
    expect statuses(ann) == [:lapsed] and lapsed_in_book(keeper) == [1]
  })
}
