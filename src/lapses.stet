// Closing the orders whose last day has ended.
part lapse_claims

import server/backend { Tx }
import server/private_rows { Private }
import ./access { Viewer }
import ./book
import ./book { Lapse, Line }
import ./japan
import ./notices
import ./order { Order }
import ./order_rules
import ./order_rules { inside }
import ./state { Kind, State }

// Oldest first, so each order is judged once the older ones have gone.
pub fn lapse_overdue(edit db: State, edit tx: Tx) {
  claim are_just_lapses(old db, db, old tx.now)

  viewer = access.the_app()
  for number in db.last_days.all().keys() {
    invariant tx.now == old tx.now and are_just_lapses(old db, db, old tx.now)

    spec earlier = db
    lapse_if_due(edit db, edit tx, viewer, number)
    proof lapses_add_up(old db, earlier, db, old tx.now)
  }
}

fn lapse_if_due(edit db: State, edit tx: Tx, viewer: Viewer, number: Int) {
  claim tx.now == old tx.now
  claim only_queues_shrink(old db, db)
  claim orders_only_lapse(old db, db, old tx.now)
  claim lines_are_true(old db, db, old tx.now)
  claim each_has_one_line(old db, db)

  (day, today) = (db.last_days.get(number) else return, japan.today(tx.now))
  (owner, order) = access.order(db, viewer, number) catch _ { panic("orders aren't removed") }
  prove db.orders.row(number) is some(row) and row.owner == owner and identical(inside(row), order)
  if order.outcome is not :open {
    db.last_days.remove(number)
    return
  }

  if day.date >= today { return }
  var kind = db.kind_of(order)
  place = kind.shelf.place_of_open(number)
  if not day.is_due(kind.shelf.standing(place, today), today) { return }

  lapse = Lapse { quantity: order.quantity, reason: day.reason() }
  kind.shelf.leave_queue(place)
  db.orders.put(number, Private(owner, Order { ..order, outcome: :lapsed(tx.now, lapse.reason) }))
  db.last_days.remove(number)
  book.save(
    edit db,
    edit tx,
    order.kind_id,
    kind,
    :order_lapsed,
    order_number: number,
    lapse: lapse,
  )

  notices.add(db, edit tx, number, :lapsed(lapse.reason))
}
