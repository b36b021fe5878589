// The rules about orders that `State.rules` and `State.invariants` hold every change to.
import server/private_rows { Private }
import ./order { Order }
import ./state { State }

// The rules judge every household's orders. They answer only yes or no.
fn inside(stored: Private<Order>) -> read Order {
  stored.read(private_rows.read_as(stored.owner)) else panic("its owner can read it")
}

// An open order can be made smaller or closed. Nothing else about an order ever changes.
pub fn orders_keep_their_terms(before: State, after: State) -> Bool {
  after.orders.all_changes(before.orders, (_, old_row, new_row) => {
    earlier = old_row else return true
    later = new_row else return false
    (was, order) = (inside(earlier), inside(later))
    later.owner == earlier.owner
      and was.outcome is :open
      and order.quantity <= was.quantity
      and order == Order { ..was, quantity: order.quantity, outcome: order.outcome }
  })
}

// Each ticket is for an open order, and the totals leave no open order without one.
pub fn queues_match_orders(before: State, after: State) -> Bool {
  tickets_are_real = after.kinds.all_changes(before.kinds, (kind_id, _, new_kind) => {
    kind = new_kind else return true
    kind.shelf.queue.all(ticket => {
      after.orders.get(ticket.number) is some(row)
        and inside(row).kind_id == kind_id
        and open_quantity(row) == ticket.quantity
    })
  })

  tickets_are_real
    and after.orders.totals_match(
      before.orders,
      key: row => inside(row).kind_id,
      amount: open_quantity,
      totals: after.kinds,
      totals_before: before.kinds,
      total: kind => kind.shelf.ordered(),
    )
}

fn open_quantity(row: Private<Order>) -> Int {
  if inside(row).outcome is :open { inside(row).quantity } else { 0 }
}
