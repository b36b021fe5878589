import calls { Edit }
import tasks
import test_tabs { css }
import server/scenarios { becomes_true }
import ./account { household, signed_in }
import ./counter
import ./counter { Takings }
import ./dates { day, fresh }
import ./food { Lot }
import ./helpers {
  book_of, canceling, change_settings, deliver, events_in, extending, last_days_of, lots_of,
  order_rice, reducing, slip_of, statuses, stock_rice, wait_until,
}
import ./lots
import ./lots { LotDetails }
import ./main { play }
import ./kinds
import ./page_helpers { shown }

with scenarios

test "a ready order has a last day, which a reduction doesn't move, and a waiting one has none"
    with test_tabs {
  play(() => {
    (keeper, ann, bo) = (signed_in("admin"), household("ann"), household("bo"))
    kind_id = stock_rice(keeper)
    (slip, _) = (order_rice(ann, kind_id, 10), order_rice(bo, kind_id, 4))
    expect last_days_of(ann) == ["03-15"] and last_days_of(bo) == [""]

    wait_until("03-05 12:00")
    ann.send(reducing(slip, 8))
    expect keeper.send(Server.kinds.list())[0].levels.to_buy == 2
    expect shown(bo, "/orders", ".last-day").is_empty()
    tab = ann.open_tab("/orders")
    expect tab.texts(css(".last-day")) == ["Collect it by Mar 15, 2027, or it lapses."]
    tab.visit("/orders?lang=ja")
    expect tab.texts(css(".last-day"))
      == ["2027/03/15までにお受け取りください。過ぎると失効します。"]
  })
}

test "an order that goes back to waiting loses its day, and starts afresh once it's ready" {
  play(() => {
    (keeper, ann) = (signed_in("admin"), household("ann"))
    kind_id = stock_rice(keeper)
    _ = order_rice(ann, kind_id, 10)
    wait_until("03-10 12:00")
    change_settings(keeper, kind_id, it => { it.minimum = 12 })
    expect statuses(ann) == [:needs_replacements] and last_days_of(ann) == [""]

    // The next round is on the 21st.
    wait_until("03-20 23:55")
    expect statuses(ann) == [:needs_replacements]
    deliver(keeper, kind_id, 2, fresh)
    wait_until("03-21 00:15")
    expect statuses(ann) == [:released] and last_days_of(ann) == ["04-03"]
  })
}

test "an order is warned of food that's dated before its last day, and is then short"
    with test_tabs {
  play(() => {
    (keeper, ann, bo) = (signed_in("admin"), household("ann"), household("bo"))
    kind_id = stock_rice(keeper, lots: [(10, 4), (6, 60), (10, fresh)])
    (slip, _) = (order_rice(ann, kind_id, 12), order_rice(bo, kind_id, 2))
    warning: Text = "Has food dated Mar 5, 2027, before the last day."
    expect last_days_of(ann) == ["03-15"] and last_days_of(bo) == ["03-15"]
    expect shown(ann, "/orders", ".dated-early") == [warning]
    expect shown(bo, "/orders", ".dated-early").is_empty()
    expect shown(keeper, "/counter", "td.last-day") == ["Mar 15, 2027 {warning}", "Mar 15, 2027"]

    wait_until("03-06 00:15")
    expect shown(ann, "/orders", ".last-day")
      == ["Reduce it to 6 bags or fewer by Mar 20, 2027. It lapses if there still isn't enough."]
    expect shown(keeper, "/counter?show=waiting", "td.last-day") == ["Mar 20, 2027", "Mar 20, 2027"]

    wait_until("03-10 12:00")
    ann.send(reducing(slip_of(ann, slip), 4))
    for home in [ann, bo] {
      expect statuses(home) == [:released] and last_days_of(home) == ["03-24"]
    }
  })
}

test "food that's dated on the last day itself gets no warning" with test_tabs {
  play(() => {
    ann = household("ann")
    _ = order_rice(ann, stock_rice(signed_in("admin"), lots: [(20, 14)]), 1)
    expect shown(ann, "/orders", ".dated-early").is_empty()
  })
}

test "a change of lots doesn't move the day, even one that takes the lot out and puts it back" {
  play(() => {
    (keeper, ann) = (signed_in("admin"), household("ann"))
    kind_id = stock_rice(keeper)
    _ = order_rice(ann, kind_id, 5)
    wait_until("03-03 12:00")
    Lot { id, label, best_before, quantity } = copy lots_of(keeper, kind_id)[0]
    was = LotDetails { label, best_before, quantity }
    redated = LotDetails { ..was, best_before: day(61) }
    _ = keeper.send(Server.lots.correct(kind_id, id, Edit.of(was, redated)))
    deliver(keeper, kind_id, 3, 20)
    wait_until("03-03 12:15")
    expect last_days_of(ann) == ["03-15"]
  })
}

test "filling the setting in gives days, another number leaves them, and blanking removes them" {
  play(() => {
    (keeper, ann, bo) = (signed_in("admin"), household("ann"), household("bo"))
    kind_id = stock_rice(keeper, collect_days: none)
    _ = order_rice(ann, kind_id, 5)
    wait_until("03-20 12:00")
    expect statuses(ann) == [:released] and last_days_of(ann) == [""]
    change_settings(keeper, kind_id, it => { it.collect_days = 7 })
    expect last_days_of(ann) == ["03-27"]

    wait_until("03-20 13:00")
    change_settings(keeper, kind_id, it => { it.collect_days = 3 })
    _ = order_rice(bo, kind_id, 2)
    expect last_days_of(ann) == ["03-27"] and last_days_of(bo) == ["03-23"]

    wait_until("03-21 12:00")
    change_settings(keeper, kind_id, it => { it.collect_days = none })
    wait_until("04-10 12:00")
    for home in [signed_in("ann"), signed_in("bo")] {
      expect statuses(home) == [:released] and last_days_of(home) == [""]
    }
  })
}

test "a household that cancels on its last day and orders again gets a new one" {
  play(() => {
    ann = household("ann")
    kind_id = stock_rice(signed_in("admin"))
    slip = order_rice(ann, kind_id, 3)
    wait_until("03-15 12:00")
    expect last_days_of(ann) == ["03-15"]
    ann.send(canceling(slip))
    expect order_rice(ann, kind_id, 3).number == 2
    expect statuses(ann) == [:released, :canceled] and last_days_of(ann) == ["03-29", ""]
  })
}

test "a storekeeper sorts the orders by their last days" with test_tabs {
  set_time_limit(2m)
  play(() => {
    keeper = signed_in("admin")
    kind_id = stock_rice(keeper)
    for days in [14, 40, 3] {
      change_settings(keeper, kind_id, it => { it.collect_days = days })
      _ = order_rice(keeper, kind_id, 1)
    }

    tab = keeper.open_tab("/counter")
    tab.click(css("th button", text: "Last day"))
    expect tab.texts(css("td.last-day")) == ["Mar 4, 2027", "Mar 15, 2027", "Apr 10, 2027"]
  })
}

// ## Extending

test "a storekeeper moves a last day later, and the book says so" with test_tabs {
  play(() => {
    (keeper, ann) = (signed_in("admin"), household("ann"))
    slip = order_rice(ann, stock_rice(keeper), 5)
    wait_until("03-14 12:00")
    expect ann.send(extending(slip, 21)) fails e and e.kind is :forbidden
    tab = keeper.open_tab("/counter")
    tab.click("Extend order 1")
    for (date, refusal) in [
      ("2027-03-15", "Choose a day after the order's last day."),
      ("2027-05-14", "Choose a day that's at most 60 days from today."),
    ] {
      tab.type("New last day", date)
      tab.click("Save")
      expect tab.has_text(css("dialog"), refusal)
    }

    tab.type("New last day", "2027-03-22")
    tab.click("Save")
    expect tab.texts(css("td.last-day")) == ["Mar 22, 2027"] and tab.count(css("dialog")) == 0
    expect keeper.send(Server.counter.open_orders()).today == Takings {}

    line: List<Text> = [
      "Alpha rice",
      "Mar 14, 2027, 12:00 PM Admin admin@example.com",
      "Order extended Order 1, ann, last day from Mar 15, 2027 to Mar 22, 2027 ann@example.com",
      "",
      "20",
      "10",
    ]

    tab.visit("/book")
    tab.click("Filter by What happened")
    tab.click("Order extended")
    expect becomes_true(5s, () => tab.texts(css("td")) == line)
    tab.close()
    for word in ["ann", "ann@example"] { expect shown(keeper, "/book?search={word}", "td") == line }

    wait_until("03-22 23:59")
    expect statuses(ann) == [:released]
    wait_until("03-23 00:15")
    expect statuses(ann) == [:lapsed]
  })
}

test "a storekeeper's own short order is extended with a line, but a waiting one has no day to move" {
  play(() => {
    keeper = signed_in("admin")
    kind_id = stock_rice(keeper, lots: [(4, 0), (6, 80), (5, fresh)])
    (waiting, short) = (order_rice(keeper, kind_id, 6), order_rice(keeper, kind_id, 4))
    wait_until("03-02 00:15")
    expect keeper.send(extending(waiting, 61)) fails e
      and e.message == "That order has no last day."
    expect keeper.send(extending(short, 61)) fails e and e.code == "changed_elsewhere"
    keeper.send(extending(slip_of(keeper, short), 61))
    expect last_days_of(keeper) == ["05-01", ""]
    expect book_of(keeper)
        .filter_map(it => it.order)
        .map(it => (it.number, it.event is :extended(_)))
      == [(2, true)]

    // A change of standing starts afresh, even though that's sooner.
    deliver(keeper, kind_id, 9, 80)
    expect last_days_of(keeper) == ["03-16", "03-16"]
  })
}

test "when several storekeepers extend one order at once, each line starts where the last ended" {
  play(() => {
    keeper = signed_in("admin")
    slip = order_rice(keeper, stock_rice(keeper), 5)
    simulate(only: [], () => {
      replies = tasks.map_index(3, i => keeper.post_call(extending(slip, 20 + i)))
      lines = events_in(book_of(keeper))
        .filter_map(it => if it is :extended(moved) { some(moved) } else { none })
      expect lines.size == replies.count(reply => reply.status() == 200)
      expect lines.map(it => it.after) + [day(14)] == [day(22)] + lines.map(it => it.before)
      expect last_days_of(keeper) == ["03-23"]
    })
  })
}

// This one needs a layout, so it runs in Chromium.
test "an order's four buttons line up, in view, on a phone, a tablet and a laptop" with test_tabs {
  set_time_limit(2m)
  language = each("en", "ja")
  play(() => {
    keeper = signed_in("admin")
    _ = order_rice(keeper, stock_rice(keeper, lots: [(10, 4), (20, 60)]), 12)
    tab = keeper.open_tab("/counter?lang={language}")
    for (width, columns) in [(320, 1), (360, 2), (800, 1), (1200, 2)] {
      tab.resize(width, 900)
      (buttons, page) = (tab.bounding_boxes(css("td button")), tab.bounding_boxes(css("main"))[0])
      expect buttons.size == 4 and buttons.all(it => it.x + it.width <= page.x + page.width)
      expect buttons.all(it => (it.width - buttons[0].width).abs() < 1.0)
      expect Set.of(buttons.map(it => it.x.to_int())).size == columns
      expect Set.of(buttons.map(it => it.y.to_int())).size == 4 / columns
    }
  })
}
