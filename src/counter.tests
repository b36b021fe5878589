import tasks
import server/scenarios { TestClient, kill, start, wait }
import ./account { signed_in }
import ./helpers { household, lots_of, order_rice, rice, slip_of, statuses, stock }
import ./lots
import ./main { play }
import ./people { invited }

with scenarios

fn handing_over(slip: Slip) -> calls.ExportCall<()> { Server.counter.hand_over(Seen.of(slip)) }

fn left_in_lots(keeper: TestClient, kind_id: Str) -> List<Int> {
  lots_of(keeper, kind_id).map(lot => Int(lot.quantity))
}

const has_to_wait = "That order has to wait."

test "a handover takes the earliest food, and lasts through a restart" {
  play(() => {
    (keeper, ann) = (signed_in("admin"), household("ann"))
    kind_id = stock(keeper, rice, 10, [(20, 400), (5, 60), (2, 10)])
    slip = order_rice(ann, kind_id, 3)
    expect ann.send(handing_over(slip)) fails e and e.kind is :forbidden
    keeper.send(handing_over(slip))
    kill()
    start([])
    expect left_in_lots(keeper, kind_id) == [4, 20]
    expect slip_of(ann, slip) == Slip { ..slip, status: :handed_over }
    expect ann.send(Server.orders.cancel(Seen.of(slip))) fails e
      and e.message == "That order has already been handed over."
  })
}

test "two storekeepers record every order at once, and stop at the reserve" {
  play(() => {
    simulate(only: [], () => {
      (keepers, ann) = ([signed_in("admin"), invited("keeper", :storekeeper).0], household("ann"))
      kind_id = stock(keepers[0], rice, 10, [(9, 30), (7, 400)])
      placed = List.filled_by(3, _ => order_rice(ann, kind_id, 3))
      replies = tasks.map_index(6, i => keepers[i % 2].post_call(handing_over(placed[i / 2])))
      expect replies.count(reply => reply.status() == 200) == 2
      expect left_in_lots(keepers[0], kind_id) == [3, 7]
      expect statuses(ann) == [:needs_replacements, :handed_over, :handed_over]
    })
  })
}

test "a waiting order isn't handed over, even if the caller says that it's released" {
  play(() => {
    (keeper, ann) = (signed_in("admin"), household("ann"))
    kind_id = stock(keeper, rice, 10, [(12, 30)])
    (_, small) = (order_rice(ann, kind_id, 3), order_rice(ann, kind_id, 1))
    expect keeper.send(handing_over(Slip { ..small, status: :released })) fails e
      and e.message.starts_with(has_to_wait)
  })
}

test "a loss after the release sends the newest order back to waiting" {
  play(() => {
    (keeper, ann) = (signed_in("admin"), household("ann"))
    kind_id = stock(keeper, rice, 10, [(6, 30), (10, 400)])
    (older, newer) = (order_rice(ann, kind_id, 3), order_rice(ann, kind_id, 3))
    keeper.send(Server.lots.write_off(kind_id, Seen.of(lots_of(keeper, kind_id)[1]), 1, :used))
    expect keeper.send(handing_over(newer)) fails e and e.message.starts_with(has_to_wait)
    keeper.send(handing_over(older))
  })
}

test "food that passes its date at midnight no longer covers a released order" {
  play(() => {
    (keeper, ann) = (signed_in("admin"), household("ann"))
    slip = order_rice(ann, stock(keeper, rice, 10, [(4, 0), (11, 30)]), 3)
    expect slip.status is :released
    wait(6h)
    expect keeper.send(handing_over(slip)) fails e and e.message.starts_with(has_to_wait)
  })
}

test "a storekeeper is asked again if the lot on their screen has passed its date" {
  play(() => {
    (keeper, ann) = (signed_in("admin"), household("ann"))
    kind_id = stock(keeper, rice, 0, [(4, 0), (11, 30)])
    slip = order_rice(ann, kind_id, 3)
    wait(6h)
    expect keeper.send(handing_over(slip)) fails e and e.code == "changed_elsewhere"
    keeper.send(handing_over(slip_of(ann, slip)))
    expect left_in_lots(keeper, kind_id) == [4, 8]
  })
}

test "a handover is saved whole and once, even if the server crashes or its disk fails" {
  play(() => {
    (keeper, ann) = (signed_in("admin"), household("ann"))
    kind_id = stock(keeper, rice, 0, [(15, 30)])
    slip = order_rice(ann, kind_id, 3)
    same_call = keeper.with_header("idempotency-key", "k1")
    _ = simulate(() => same_call.post_call(handing_over(slip)))
    same_call.send(handing_over(slip))
    expect left_in_lots(keeper, kind_id) == [12] and statuses(ann) == [:handed_over]
  })
}

test "the day's takings start again at midnight" {
  play(() => {
    (keeper, ann) = (signed_in("admin"), household("ann"))
    kind_id = stock(keeper, rice, 0, [(15, 30)])
    keeper.send(handing_over(order_rice(ann, kind_id, 1)))
    wait(6h)
    for quantity in [2, 4] {
      keeper.send(handing_over(order_rice(ann, kind_id, quantity)))
    }

    expect keeper.send(Server.counter.open_orders()).today == Takings { orders: 2, yen: 900 }
  })
}

test "an order that's written down for a neighbor takes its turn, and isn't the storekeeper's own" {
  play(() => {
    (keeper, ann) = (signed_in("admin"), household("ann"))
    kind_id = stock(keeper, rice, 10, [(10, 30)])
    _ = order_rice(ann, kind_id, 1)
    writing = Server.counter.write_down(Seen.of(Listing { kind_id, product: rice }), "Mrs. Mori", 2)
    expect ann.send(writing) fails e and e.kind is :forbidden
    _ = keeper.send(writing)
    waiting = keeper.send(Server.counter.open_orders()).waiting
    expect waiting.map(it => "{it.turn} {it.household}") == ["1 ann", "2 Mrs. Mori"]
    expect statuses(keeper).is_empty()
  })
}
