// The storekeeper's side of the orders: who is due, handing over, extending, taking an order on
// paper, selling on the spot, and the day's takings.
import calls { Seen }
import time { Date }
import server/backend { Now, Staff, Tx }
import server/private_rows { Private }
import ./access { Viewer }
import ./book
import ./book { Extension, Line }
import ./food { Quantity }
import ./japan
import ./last_days
import ./last_days { LastDay }
import ./order { Order }
import ./orders
import ./orders { Listing, OpenOrder }
import ./shelf { Shelf }
import ./slips { CounterOrder, Slip }
import ./state { database, State, UserName }

pub data Takings { orders: Int = 0, yen: Int = 0 }

// Both lists are oldest first.
pub data Counter { released: List<CounterOrder>, waiting: List<CounterOrder>, today: Takings }

export query open_orders(staff: Staff, now: Now) -> Counter {
  db = database.state()  // A query that takes `db` can't read the accounts.
  (viewer, today) = (access.storekeeper(staff), japan.today(now))
  var open = List<CounterOrder>()
  for kind in db.kinds.all().values() {
    for place in 0..kind.shelf.queue.size {
      open.push(slips.for_storekeeper(db, staff, kind.shelf, place, today))
    }
  }

  open.sort_by(order => order.slip.number)
  Counter {
    released: open.filter(order => order.slip.status is :released),
    waiting: open.filter(order => order.slip.status is not :released),
    today: takings(db, viewer, today),
  }
}

fn takings(db: State, viewer: Viewer, today: Date) -> Takings {
  spec handovers = db.book.entries()
    .filter(((_, line)) => { line.cause is :handed_over and japan.today(line.at) == today })

  claim if succeeds {
    result.orders == handovers.size
      and result.yen == handovers.sum(((_, line)) => price_paid(db, viewer, line))
  }

  // A clock can be set back, so one day's lines needn't be together in the book.
  lines = db.book.all_with_key(it => it.handed_over_on, today).to_list()
  proof same_members_sorted(lines, handovers, (a, b) => a.0 < b.0)

  var sum = Takings {}
  for done, (_, line) in lines {
    invariant sum.orders == done
    invariant sum.yen == lines[..done].sum(((_, it)) => price_paid(db, viewer, it))

    number = line.order_number else panic("a handover's line has its order")
    sum.orders += 1
    sum.yen += access.order(db, viewer, number).1.total()
  }

  sum
}

spec fn price_paid(db: State, viewer: Viewer, handover: Line) -> Int {
  number = handover.order_number else return 0
  (_, order) = access.order(db, viewer, number) catch _ { return 0 }
  order.quantity * order.product.sale_price
}

// Changes are saved one at a time, so of two handovers, the second sees what the first has left.
export mutation hand_over(staff: Staff, edit db: State, edit tx: Tx, seen: Seen<Slip>) {
  (number, today) = (seen.value.number, japan.today(tx.now))
  open = OpenOrder(db, tx, access.storekeeper(staff), number)

  // The proofs of `State.rules` lose sight of these inside `save_handover`.
  prove db.orders.row(open.number) is some(row) and identical(row, Private(open.owner, open.order))
  prove open.order.outcome is :open

  if db.last_days.get(number) is some(day) and day.is_missed(today) {
    fail calls.invalid("That order's last day has passed.")
  }

  if not open.kind.shelf.is_released(open.place, today) {
    fail calls.invalid(
      "That order has to wait. There isn't enough aging food above the reserve for it."
    )
  }

  seen.check_unchanged(open.slip)
  save_handover(edit db, edit tx, open)
}

// Takes a released order's food off the shelf, closes the order, and writes its line in the book.
fn save_handover(edit db: State, edit tx: Tx, open: OpenOrder) {
  proved require open.place < open.kind.shelf.queue.size
    and open.kind.shelf.is_released(open.place, japan.today(tx.now))

  OpenOrder { number, owner, order, kind, place, slip } = open
  var after = kind
  after.shelf.hand_over(place, japan.today(tx.now))
  db.orders.put(number, Private(owner, Order {
    ..order,
    outcome: :handed_over(tx.now, slip.picks),
  }))

  book.save(
    edit db,
    edit tx,
    order.kind_id,
    after,
    :handed_over,
    change: -order.quantity,
    order_number: number,
  )
}

export mutation extend(
  staff: Staff,
  edit db: State,
  edit tx: Tx,
  seen: Seen<Slip>,
  last_day: Date,
) {
  (number, today) = (seen.value.number, japan.today(tx.now))
  OpenOrder { order, kind, place, slip, .. } = OpenOrder(db, tx, access.storekeeper(staff), number)
  seen.check_unchanged(slip)
  if db.last_days.get(number) is some(day) and day.date < today {
    fail calls.invalid("That order's last day has passed.")
  }

  standing = kind.shelf.standing(place, today)
  was = last_days.date_for(db, number, standing)
    else fail calls.invalid("That order has no last day.")
  if last_day <= was {
    fail calls.invalid("Choose a day after the order's last day.", field: "last_day")
  }

  if time.days_between(today, last_day) > 60 {
    fail calls.invalid("Choose a day that's at most 60 days from today.", field: "last_day")
  }

  db.last_days.put(number, LastDay { date: last_day, standing, given_at: tx.now })
  extension = Extension { before: was, after: last_day }
  book.save(
    edit db,
    edit tx,
    order.kind_id,
    kind,
    :order_extended,
    order_number: number,
    extension: extension,
  )
}

// No account has this id, so only storekeepers can see such an order.
pub const no_account = "no account"

// For a neighbor who orders on paper or at the door. They join the same queue as everyone else.
export mutation order_on_paper(
  staff: Staff,
  edit db: State,
  edit tx: Tx,
  seen: Seen<Listing>,
  neighbor: UserName,
  quantity: Quantity,
) -> Slip {
  orders.place_for(
    edit db,
    edit tx,
    access.storekeeper(staff),
    no_account,
    neighbor,
    seen,
    quantity,
  )
}

// For a neighbor at the counter. The order joins the back of the queue and is handed over in the
// same change, so it's never saved as open, and gets no last day and no mail.
export mutation sell(
  staff: Staff,
  edit db: State,
  edit tx: Tx,
  seen: Seen<Listing>,
  neighbor: UserName,
  quantity: Quantity,
) -> Slip {
  kind_id = seen.value.kind_id
  kind = access.kind_to_order(db, access.storekeeper(staff), kind_id)

  // Unlike an order's form, this one keeps a food that has left the sale, at a price that may be
  // old. So the quantity is checked first, and it's told that there's none left.
  check_it_is_ready(kind.shelf, quantity, japan.today(tx.now))
  seen.check_unchanged(Listing { kind_id, product: kind.product })

  open = OpenOrder.at_the_back(db, tx, no_account, neighbor, kind_id, kind, quantity)

  // A proof starts from any rows at all. Without this it couldn't tell that the sale replaces no
  // order, and isn't handed over after some last day that was left under its number.
  if db.orders.has(open.number) or db.last_days.has(open.number) {
    panic("nothing is saved under the next number")
  }

  save_handover(edit db, edit tx, open)
  Slip { ..open.slip, status: :handed_over }
}

// What an order on paper would have to wait for can't be sold on the spot. That would take the
// reserve, or pass an older order.
fn check_it_is_ready(shelf: Shelf, quantity: Quantity, today: Date) {
  claim succeeds == (quantity <= shelf.ready_now(today))

  (ready, orderable) = (shelf.ready_now(today), shelf.orderable(today))
  if ready == orderable {
    orders.check_there_is_enough(orderable, quantity)
  } else if ready == 0 {
    fail calls.invalid(
      "The reserve can't spare any more of that until replacements come. Take an order on paper."
    )
  } else if quantity > ready {
    fail calls.invalid(
      "The reserve can only spare \{count} now. For more, take an order on paper.",
      field: "quantity",
    ).with_value("count", "{ready}")
  }
}
