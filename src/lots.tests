import server/scenarios { kill, start, wait }
import ./account { signed_in }
import ./helpers { deliver, lots_of, rice, stock }
import ./kinds
import ./main { play }
import ./shelf { day }

with scenarios

test "a lot can be entered on its best-before date, but not after midnight in Japan" {
  play(() => {
    keeper = signed_in("admin")
    kind_id = stock(keeper, rice, 10, [(5, 0)])
    wait(6h)
    expect deliver(keeper, kind_id, 5, 0) fails e and e.message == "That date has already passed."
  })
}

test "a lot is entered once, even if it's sent again after the server is killed" {
  play(() => {
    keeper = signed_in("admin")
    kind_id = stock(keeper, rice, 10, [])
    same_call = keeper.with_header("idempotency-key", "k1")
    deliver(same_call, kind_id, 5, 30)
    kill()
    start([])
    deliver(same_call, kind_id, 5, 30)
    expect lots_of(keeper, kind_id).map(lot => lot.quantity) == [5]
  })
}

test "a write-off may go below the reserve, but not below nothing, and isn't made twice" {
  play(() => {
    keeper = signed_in("admin")
    kind_id = stock(keeper, rice, 10, [(10, 400)])
    seen = Seen.of(lots_of(keeper, kind_id)[0])
    expect keeper.send(Server.lots.write_off(kind_id, seen, 11, :used)) fails e
      and e.message == "The lot doesn't have that many."
    keeper.send(Server.lots.write_off(kind_id, seen, 4, :used))
    expect keeper.send(Server.lots.write_off(kind_id, seen, 4, :used)) fails e
      and e.code == "changed_elsewhere"
    expect keeper.send(Server.kinds.one(kind_id)).stock.levels.to_buy == 4
  })
}

test "a corrected date moves the lot, and an out-of-date form can't undo it" {
  play(() => {
    keeper = signed_in("admin")
    kind_id = stock(keeper, rice, 10, [(5, 30), (7, 400)])
    lot_id = lots_of(keeper, kind_id)[1].id
    was = LotDetails { label: "", best_before: day(400), quantity: 7 }
    redating = Edit.of(was, LotDetails { ..was, best_before: day(-1) })
    _ = keeper.send(Server.lots.correct(kind_id, lot_id, redating))
    expect lots_of(keeper, kind_id).map(lot => lot.quantity) == [7, 5]
    expect keeper.send(Server.kinds.one(kind_id)).stock.levels.unexpired == 5

    recounting = Edit.of(was, LotDetails { ..was, quantity: 8 })
    expect keeper.send(Server.lots.correct(kind_id, lot_id, recounting)) fails e
      and e.code == "changed_elsewhere"
  })
}
