// Placing an order, making it smaller and canceling it.
import calls { Seen }
import server/backend { Now, Tx, User }
import server/private_rows { Private }
import ./access { Viewer }
import ./book
import ./book { Cause, Cut }
import ./food { Count, Product, Quantity }
import ./japan
import ./last_days
import ./notices
import ./notices { News }
import ./order { Order }
import ./shelf { Ticket }
import ./slips { OwnOrder, Slip }
import ./state { Kind, State, UserName }

// What a household saw when it ordered. If the price has changed since, it's asked again.
pub data Listing { key kind_id: Text, product: Product }

// Newest first.
export query mine(user: User, now: Now, db: State) -> List<OwnOrder> {
  viewer = access.viewer(user)
  access.own_orders(db, viewer)
    .reversed()
    .map(it => slips.for_household(db, viewer, it, japan.today(now)))
}

export mutation place(
  user: User,
  edit db: State,
  edit tx: Tx,
  seen: Seen<Listing>,
  quantity: Quantity,
) -> Slip {
  place_for(edit db, edit tx, access.viewer(user), tx.user_id, none, seen, quantity)
}

pub fn place_for(
  edit db: State,
  edit tx: Tx,
  viewer: Viewer,
  owner: Str,
  neighbor: UserName?,
  seen: Seen<Listing>,
  quantity: Quantity,
) -> Slip {
  kind_id = seen.value.kind_id
  kind = access.kind_to_order(db, viewer, kind_id)
  seen.check_unchanged(Listing { kind_id, product: kind.product })
  check_there_is_enough(kind.shelf.orderable(japan.today(tx.now)), quantity)

  open = OpenOrder.at_the_back(db, tx, owner, neighbor, kind_id, kind, quantity)
  (number, is_released) = (open.number, open.slip.status is :released)
  db.kinds.put(kind_id, open.kind)
  db.orders.insert(number, Private(owner, open.order))

  // The reply says whether it's ready, so the next round has to know that in order to take it back.
  // Its last day goes in that same mail.
  if is_released { last_days.start(edit db, number, open.kind, tx.now) }
  notices.announce(edit db, edit tx, number, is_released)
  open.slip
}

pub fn check_there_is_enough(orderable: Int, quantity: Quantity) {
  claim succeeds == (quantity <= orderable)

  if orderable <= 0 { fail calls.invalid("There's none of that left to order.") }
  if quantity > orderable {
    fail calls.invalid("There are only \{count} left to order.", field: "quantity")
      .with_value("count", "{orderable}")
  }
}

// The order keeps its place. It can't grow, since that would jump the queue.
export mutation reduce(
  user: User,
  edit db: State,
  edit tx: Tx,
  seen: Seen<Slip>,
  quantity: Quantity,
) {
  var open = OpenOrder(db, tx, access.viewer(user), seen.value.number)
  seen.check_unchanged(open.slip)
  if quantity >= open.order.quantity {
    fail calls.invalid(
      "Enter fewer than were ordered. For more, place another order.",
      field: "quantity",
    )
  }

  open.kind.shelf.queue[open.place].quantity = quantity
  db.orders.put(open.number, Private(open.owner, Order { ..open.order, quantity }))
  save_cut(edit db, edit tx, open, left: quantity)
}

export mutation cancel(user: User, edit db: State, edit tx: Tx, seen: Seen<Slip>) {
  var open = OpenOrder(db, tx, access.viewer(user), seen.value.number)
  seen.check_unchanged(open.slip)
  open.kind.shelf.leave_queue(open.place)
  open.order.outcome = :canceled(at: tx.now, is_by_storekeeper: open.owner != tx.user_id)
  db.orders.put(open.number, Private(open.owner, open.order))
  save_cut(edit db, edit tx, open, left: 0)
}

// Saves the kind's shorter queue. Someone else's order also gets a line in the book, and a mail.
fn save_cut(edit db: State, edit tx: Tx, open: OpenOrder, left: Count) {
  Order { kind_id, product, quantity, .. } = open.order
  if open.owner == tx.user_id {
    db.kinds.put(kind_id, open.kind)
    return
  }

  (cause, news): (Cause, News) = if left == 0 {
    (:order_canceled, :canceled)
  } else {
    (:order_reduced, :reduced(before: quantity, after: left, unit: product.unit))
  }

  cut = Cut { before: quantity, after: left }
  book.save(edit db, edit tx, kind_id, open.kind, cause, order_number: open.number, cut: cut)
  notices.add(db, edit tx, open.number, news)
}

// Copies of an open order and its kind, for a mutation to change and save.
pub data OpenOrder { number: Int, owner: Text, order: Order, kind: Kind, place: Size, slip: Slip }

pub fn OpenOrder.new(db: State, tx: Tx, viewer: Viewer, number: Int) -> OpenOrder {
  // The proofs of `State.rules` need this to compare what's saved with the row that it replaces.
  claim if succeeds {
    result.number == number
      and db.orders.row(number) is some(row)
      and identical(row, Private(result.owner, result.order))
  }

  (owner, order) = access.order(db, viewer, number)
  match order.outcome {
    :open => {}
    :handed_over(_, _) => fail calls.invalid("That order has already been handed over.")
    :canceled(_, _) => fail calls.invalid("That order has been canceled.")
    :lapsed(_, _) => fail calls.invalid("That order has lapsed.")
  }

  kind = db.kind_of(order)
  place = kind.shelf.place_of_open(number)
  if kind.shelf.queue[place].quantity != order.quantity {
    panic("a ticket has its order's quantity")
  }

  slip = slips.open_slip(order, kind.shelf, place, japan.today(tx.now))
  OpenOrder { number, owner, order, kind, place, slip }
}

// A new order, which has the next number and the last place in its kind's queue.
pub fn OpenOrder.at_the_back(
  db: State,
  tx: Tx,
  owner: Str,
  neighbor: UserName?,
  kind_id: Str,
  take kind: Kind,
  quantity: Quantity,
) -> OpenOrder {
  order = Order { kind_id, product: kind.product, quantity, placed_at: tx.now, neighbor }
  (number, place) = (db.orders.size() + 1, kind.shelf.queue.size)
  kind.shelf.join_queue(Ticket { number, quantity })
  slip = slips.open_slip(order, kind.shelf, place, japan.today(tx.now))
  OpenOrder { number, owner, order, kind, place, slip }
}
