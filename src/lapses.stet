// Closing the orders whose last day has ended.
import server/backend { Tx }
import server/private_rows { Private }
import ./access { Viewer }
import ./book
import ./book { Lapse }
import ./japan
import ./notices
import ./order { Order }
import ./state { State }

// Oldest first, so each order is judged once the older ones have gone.
pub fn lapse_overdue(edit db: State, edit tx: Tx) {
  viewer = access.the_app()
  for number in db.last_days.all().keys() { lapse_if_due(edit db, edit tx, viewer, number) }
}

fn lapse_if_due(edit db: State, edit tx: Tx, viewer: Viewer, number: Int) {
  (day, today) = (db.last_days.get(number) else return, japan.today(tx.now))
  (owner, order) = access.order(db, viewer, number) catch _ { panic("orders aren't removed") }
  if order.outcome is not :open {
    db.last_days.remove(number)
    return
  }

  if day.date >= today { return }
  var kind = db.kind_of(order)
  place = kind.shelf.place_of(number) else panic("an open order is in its queue")
  if not day.is_due(kind.shelf.standing(place, today), today) { return }

  lapse = Lapse { quantity: order.quantity, reason: day.reason() }
  kind.shelf.leave_queue(place)
  db.orders.put(number, Private(owner, Order { ..order, outcome: :lapsed(tx.now, lapse.reason) }))
  db.last_days.remove(number)
  book.save(
    edit db,
    edit tx,
    order.kind_id,
    kind,
    :order_lapsed,
    order_number: number,
    lapse: lapse,
  )

  notices.add(db, edit tx, number, :lapsed(lapse.reason))
}
