import test_tabs { css }
import server/scenarios { kill, start, wait }
import ./account { household, signed_in }
import ./dates { day, fresh }
import ./helpers { deliver, lots_of, order_rice, rice, statuses, stock, writing_off }
import ./kinds
import ./main { play }
import ./page_helpers { column }

with scenarios

test "a lot can be entered on its best-before date, but not after midnight in Japan" {
  play(() => {
    keeper = signed_in("admin")
    kind_id = stock(keeper, rice, 10, [(5, 0)])
    wait(6h)
    expect deliver(keeper, kind_id, 5, 0) fails e and e.message == "That date has already passed."
  })
}

test "a lot is entered once, even if it's sent again after the server is killed" {
  play(() => {
    keeper = signed_in("admin")
    kind_id = stock(keeper, rice, 10, [])
    same_call = keeper.with_header("idempotency-key", "k1")
    deliver(same_call, kind_id, 5, 30)
    kill()
    start([])
    deliver(same_call, kind_id, 5, 30)
    expect lots_of(keeper, kind_id).map(lot => lot.quantity) == [5]
  })
}

test "a write-off may go below the reserve, but not below nothing, and isn't made twice" {
  play(() => {
    keeper = signed_in("admin")
    kind_id = stock(keeper, rice, 10, [(10, fresh)])
    seen = copy lots_of(keeper, kind_id)[0]
    expect keeper.send(writing_off(kind_id, seen, 11)) fails e
      and e.message == "The lot doesn't have that many."
    keeper.send(writing_off(kind_id, seen, 4))
    expect keeper.send(writing_off(kind_id, seen, 4)) fails e and e.code == "changed_elsewhere"
    expect keeper.send(Server.kinds.one(kind_id)).stock.levels.to_buy == 4
  })
}

test "a corrected date moves the lot, and an out-of-date form can't undo it" {
  play(() => {
    keeper = signed_in("admin")
    kind_id = stock(keeper, rice, 10, [(5, 30), (7, fresh)])
    lot_id = lots_of(keeper, kind_id)[1].id
    was = LotDetails { label: "", best_before: day(fresh), quantity: 7 }
    redating = Edit.of(was, LotDetails { ..was, best_before: day(-1) })
    _ = keeper.send(Server.lots.correct(kind_id, lot_id, redating))
    expect lots_of(keeper, kind_id).map(lot => lot.quantity) == [7, 5]
    expect keeper.send(Server.kinds.one(kind_id)).stock.levels.unexpired == 5

    recounting = Edit.of(was, LotDetails { ..was, quantity: 8 })
    expect keeper.send(Server.lots.correct(kind_id, lot_id, recounting)) fails e
      and e.code == "changed_elsewhere"
  })
}

// ## Through the page

test "entering what the shopping list says clears the queue" with test_tabs {
  play(() => {
    (keeper, ann) = (signed_in("admin"), household("ann"))
    _ = order_rice(ann, stock(keeper, rice, 10, [(12, 30)]), 5)
    tab = keeper.open_tab("/storeroom")
    expect tab.texts(css(".shopping strong")) == ["3 bags"]
    tab.click("Enter a lot: Alpha rice")
    tab.type("Quantity", "3")
    tab.type("Best-before date", "2026-03-01")
    tab.click("Add this lot")
    expect tab.is_visible("That date has already passed.")
    tab.type("Best-before date", "2032-03-01")
    tab.click("Add this lot")
    expect tab.has_text(css("main"), "There's nothing to buy.") and statuses(ann) == [:released]
  })
}

test "a storekeeper sees each lot, writes off an expired one, and corrects another" with test_tabs {
  play(() => {
    keeper = signed_in("admin")
    kind_id = stock(keeper, rice, 20, [(7, 0), (12, 31), (11, fresh)])
    for quantity in [2, 4] { _ = order_rice(keeper, kind_id, quantity) }
    wait(6h)
    tab = keeper.open_tab("/storeroom")
    tab.click("Alpha rice")
    expect tab.texts(css(".stats dd"))
      == ["23 bags", "20 bags", "12 bags", "3 bags", "3 bags to clear the queue"]
    expect tab.texts(css("tbody .badge"))
      == ["Past its date", "On sale · 30 days left", "On sale from Dec 5, 2029"]
    expect column(tab, "Quantity") == ["7 bags", "12 bags", "11 bags"]
    expect column(tab, "Set aside") == ["", "2 bags", ""]

    tab.click("Write off: Mar 1, 2027")
    tab.click("Write it off")
    tab.click("Correct: Mar 5, 2030")
    tab.type(css("dialog input[type=number]"), "14")
    tab.click("Save")
    expect column(tab, "Quantity") == ["12 bags", "14 bags"]
    expect tab.texts(css(".stats dd")) == ["26 bags", "20 bags", "12 bags", "0 bags"]
  })
}
