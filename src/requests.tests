import calls { Seen }
import tasks
import test_tabs { css }
import server/scenarios { TestClient, checkpoint, kill, set_peer, start, wait }
import ./account { household, invited, signed_in }
import ./dates { fresh }
import ./helpers {
  canceling, change_settings, deliver, handing_over, lots_of, mails_to, order_rice, reducing,
  stock_rice, wait_until, writing_off,
}
import ./kinds
import ./main { play }
import ./people
import ./slips { Slip }

with scenarios

const more = "Alpha riceをまた注文できます / Alpha rice can be ordered again"

// Ann orders all six bags that are on sale.
fn sold_out(keeper: TestClient) -> (Text, Slip) {
  kind_id = stock_rice(keeper, lots: [(6, 60), (10, fresh)])
  (kind_id, order_rice(household("ann"), kind_id, 6))
}

fn has_asked(home: TestClient) -> Bool { not home.send(Server.requests.mine()).is_empty() }

test "whoever asked, and didn't withdraw, is mailed once when a lapse frees the food"
    with test_tabs {
  play(() => {
    (bo, cy, (kind_id, _)) = (household("bo"), household("cy"), sold_out(signed_in("admin")))
    bo.send(Server.requests.ask(kind_id))
    tab = cy.open_tab("/")
    expect tab.count(css(".asked")) == 0
    tab.click("Tell me when there's more: Alpha rice")
    expect tab.has_text(css(".asked"), "You've asked to be emailed when there's more.")
    tab.visit("/?lang=ja")
    tab.click("お知らせを取り消す: Alpha rice")
    expect tab.count(css(".asked")) == 0 and has_asked(bo)
    tab.close()

    since = checkpoint()
    wait_until("03-15 23:59")
    expect mails_to("bo", since).is_empty()
    wait_until("03-16 00:05")
    expect mails_to("bo", since).map(it => it.contains(more)) == [true] and not has_asked(bo)
    expect mails_to("cy", since).is_empty()

    wait_until("03-17 12:00")
    slip = order_rice(cy, kind_id, 6)
    wait_until("03-18 12:00")
    cy.send(canceling(slip))
    wait(30m)
    expect mails_to("bo", since).size == 1
  })
}

test "everyone who asked is mailed once, whatever makes more, and however often they asked" {
  reason = each(0..5)
  play(() => {
    (keeper, homes) = (signed_in("admin"), [household("bo"), household("cy")])
    (kind_id, slip) = sold_out(keeper)
    deliver(keeper, kind_id, 1, 91)
    since = checkpoint()
    replies = tasks.map_index(4, i => homes[i % 2].post_call(Server.requests.ask(kind_id)))
    expect replies.all(reply => reply.status() == 200)
    match reason {
      0 => keeper.send(canceling(slip))
      1 => keeper.send(reducing(slip, 5))
      2 => deliver(keeper, kind_id, 1, 30)
      3 => change_settings(keeper, kind_id, it => { it.sale_days = 91 })
      else => wait(6h)
    }

    wait(11m)
    kill()
    start([])
    wait(30m)
    for name in ["bo", "cy"] {
      expect mails_to(name, since).map(it => it.contains(more)) == [true]
    }
  })
}

test "a food's name that has a line break in it is still mailed" {
  play(() => {
    (keeper, bo) = (signed_in("admin"), household("bo"))
    (kind_id, _) = sold_out(keeper)
    bo.send(Server.requests.ask(kind_id))
    since = checkpoint()
    change_settings(keeper, kind_id, it => { it.product.name = "Rice\r\nBcc: mal@example.com" })
    deliver(keeper, kind_id, 1, 30)
    wait(30m)
    expect mails_to("bo", since).size == 1 and mails_to("mal", since).is_empty()
  })
}

test "a household can only ask where all that's on sale has been ordered" {
  (days_left, refusal) = each(
    (60, "Some of that can be ordered now."),
    (fresh, "None of that is on sale at the moment."),
  )
  play(() => {
    kind_id = stock_rice(signed_in("admin"), lots: [(6, days_left)])
    expect household("bo").send(Server.requests.ask(kind_id)) fails e and e.message == refusal
  })
}

test "a request is still shown, and can be withdrawn, once its kind has left the sale"
    with test_tabs {
  play(() => {
    (keeper, bo) = (signed_in("admin"), household("bo"))
    (kind_id, slip) = sold_out(keeper)
    bo.send(Server.requests.ask(kind_id))
    keeper.send(handing_over(slip))
    wait(30m)
    tab = bo.open_tab("/")
    expect tab.texts(css(".card :is(h2, .empty)"))
      == ["Alpha rice", "None of this is on sale at the moment."]
    tab.click("Withdraw the request: Alpha rice")
    expect tab.count(css(".card")) == 0
  })
}

test "a mail that's held up goes once, and only while it's true and wanted" {
  (is_ordered_again, is_withdrawn) = (each(false, true), each(false, true))
  play(() => {
    (keeper, bo) = (signed_in("admin"), household("bo"))
    (kind_id, slip) = sold_out(keeper)
    bo.send(Server.requests.ask(kind_id))
    set_peer("smtp", :down)
    keeper.send(canceling(slip))
    wait(1h)
    if is_ordered_again { _ = order_rice(keeper, kind_id, 6) }
    if is_withdrawn { bo.send(Server.requests.withdraw(kind_id)) }

    since = checkpoint()
    set_peer("smtp", :ok)
    wait(30m)
    expect mails_to("bo", since).size == if is_ordered_again or is_withdrawn { 0 } else { 1 }
    expect has_asked(bo) == (is_ordered_again and not is_withdrawn)
    deliver(keeper, kind_id, 1, 30)
    wait(30m)
    expect mails_to("bo", since).size == if is_withdrawn { 0 } else { 1 }
  })
}

test "a request ends without a mail if its household is disabled, or its kind is removed" {
  play(() => {
    (keeper, (bo, bo_id)) = (signed_in("admin"), invited("bo"))
    (kind_id, slip) = sold_out(keeper)
    bo.send(Server.requests.ask(kind_id))
    since = checkpoint()
    keeper.send(canceling(slip))
    if each(true, false) {
      _ = keeper.send(Server.people.set_disabled(bo_id, true))
    } else {
      for lot in lots_of(keeper, kind_id) { keeper.send(writing_off(kind_id, lot, lot.quantity)) }

      settings = keeper.send(Server.kinds.one(kind_id)).stock.settings
      keeper.send(Server.kinds.remove(kind_id, Seen.of(settings)))
    }

    wait(30m)
    expect mails_to("bo", since).is_empty() and scenarios.stored_rows("requests").is_empty()
  })
}
