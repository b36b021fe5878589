// The rules about who may act that `State.rules` holds every change to. A change that the app makes
// by itself has "" for its user.
import server/saved_state { Tx }
import ./order_rules
import ./roles { Role }
import ./state { State }

fn is_let_in(tx: Tx) -> Bool { tx.role >= Role.household.rank() }
fn is_storekeeper(tx: Tx) -> Bool { tx.role >= Role.storekeeper.rank() }

pub fn may_set_the_names(before: State, after: State, tx: Tx) -> Bool {
  is_storekeeper(tx)
    or after.names.all_changes(before.names, (member_id, _, _) => member_id == tx.user_id)
}

pub fn may_change_the_notice(before: State, after: State, tx: Tx) -> Bool {
  is_storekeeper(tx) or after.pickup_notice == before.pickup_notice
}

pub fn may_change_the_kinds(before: State, after: State, tx: Tx) -> Bool {
  is_storekeeper(tx) or only_queues_change(before, after)
}

// That's all that a household's order does to a kind.
fn only_queues_change(before: State, after: State) -> Bool {
  after.kinds.all_changes(before.kinds, (_, old_kind, new_kind) => {
    old_kind is some(was)
      and new_kind is some(kind)
      and kind.product == was.product
      and kind.shelf.lots == was.shelf.lots
      and kind.shelf.minimum == was.shelf.minimum
      and kind.shelf.sale_days == was.shelf.sale_days
      and kind.collect_days == was.collect_days
  })
}

pub fn may_change_the_orders(before: State, after: State, tx: Tx) -> Bool {
  is_storekeeper(tx) or after.orders.all_changes(before.orders, (_, _, row) => {
    (is_let_in(tx) and row?.owner == tx.user_id) or order_rules.has_lapsed(row)
  })
}

pub fn may_change_the_requests(before: State, after: State, tx: Tx) -> Bool {
  after.requests.all_changes(before.requests, (key, _, asked_at) => {
    (is_let_in(tx) and key.0 == tx.user_id) or (tx.user_id == "" and asked_at is none)
  })
}

pub fn lines_are_signed(before: State, after: State, tx: Tx) -> Bool {
  after.book.all_changes(before.book, (_, _, new_line) => {
    line = new_line else return true
    if line.cause is :order_lapsed { return line.keeper_id == "" }
    line.keeper_id == tx.user_id and is_storekeeper(tx)
  })
}
