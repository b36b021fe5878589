// A server that refused every order would keep all of `State.rules`, and the rules can't see what
// was asked for or what's shown. These functions prove that much. Nothing calls them: each returns
// whether its promise was kept, and claims that it always is.
import calls { Seen }
import time { Date }
import server/backend { Staff, Tx, User }
import server/private_rows { Private }
import ./access { Viewer }
import ./counter
import ./food { CollectDays, Product, Quantity }
import ./japan
import ./order { Order }
import ./orders
import ./orders { Listing }
import ./outlook { Outlook }
import ./shelf { Shelf, Ticket, losing_what_is_ready_makes_nobody_wait }
import ./slips
import ./slips { Slip }
import ./state { State, UserName }

// ## Ordering

// The server gives `user` and `tx` the same id, but a proof doesn't know that.
pub fn a_household_can_order_what_is_on_offer(
  edit db: State,
  edit tx: Tx,
  user: User,
  seen: Seen<Listing>,
  quantity: Quantity,
) -> Bool fails nothing {
  require user.id == tx.user_id
  claim result

  is_fair = access.is_let_in(user) and is_on_offer(db, seen.value, quantity, tx.now)
  slip = orders.place(user, edit db, edit tx, seen, quantity) catch _ { return not is_fair }
  is_fair
    and db.orders.get(slip.number) == Private(user.id, as_asked(seen.value, quantity, tx.now, none))
}

pub fn a_storekeeper_can_order_on_paper_what_is_on_offer(
  edit db: State,
  edit tx: Tx,
  staff: Staff,
  seen: Seen<Listing>,
  neighbor: UserName,
  quantity: Quantity,
) -> Bool fails nothing {
  claim result

  is_fair = is_on_offer(db, seen.value, quantity, tx.now)
  slip = counter.order_on_paper(staff, edit db, edit tx, seen, neighbor, quantity) catch _ {
    return not is_fair
  }

  is_fair
    and db.orders.get(slip.number)
      == Private(counter.no_account, as_asked(seen.value, quantity, tx.now, neighbor))
}

fn is_on_offer(db: State, listing: Listing, quantity: Quantity, now: Moment) -> Bool {
  db.kinds.get(listing.kind_id) is some(kind)
    and kind.product == listing.product
    and quantity <= kind.shelf.orderable(japan.today(now))
}

// That many, at the price that they saw.
fn as_asked(listing: Listing, quantity: Quantity, now: Moment, neighbor: UserName?) -> Order {
  Order { kind_id: listing.kind_id, product: listing.product, quantity, placed_at: now, neighbor }
}

// ## Selling on the spot

// It's accepted just when an order would be released at once. The total that was seen is the one
// that's charged, and the slip that comes back has the number and the lots that are saved.
pub fn a_storekeeper_can_sell_what_is_ready(
  edit db: State,
  edit tx: Tx,
  staff: Staff,
  seen: Seen<Listing>,
  neighbor: UserName,
  quantity: Quantity,
) -> Bool fails nothing {
  claim result

  (listing, now, number) = (seen.value, tx.now, db.orders.size() + 1)
  is_fair = db.kinds.get(listing.kind_id) is some(kind)
    and kind.product == listing.product
    and quantity <= kind.shelf.ready_now(japan.today(now))
  slip = counter.sell(staff, edit db, edit tx, seen, neighbor, quantity) catch _ {
    return not is_fair
  }

  prove is_fair
  sold = Order {
    ..as_asked(listing, quantity, now, neighbor),
    outcome: :handed_over(now, slip.picks),
  }

  is_fair
    and slip.number == number
    and slip.status is :handed_over
    and slip.product == listing.product
    and slip.quantity == quantity
    and slip.total == quantity * listing.product.sale_price
    and db.orders.get(number) == Private(counter.no_account, sold)
}

// It passes nobody, makes nobody wait, and leaves no ticket and no last day.
pub fn a_sale_leaves_the_queue_as_it_was(
  edit db: State,
  edit tx: Tx,
  staff: Staff,
  seen: Seen<Listing>,
  neighbor: UserName,
  quantity: Quantity,
  place: Size,
) -> Bool fails nothing {
  claim result

  (kind_id, today) = (seen.value.kind_id, japan.today(tx.now))
  was = db.kinds.get(kind_id)?.shelf else return true
  slip = counter.sell(staff, edit db, edit tx, seen, neighbor, quantity) catch _ { return true }
  left = db.kinds.get(kind_id)?.shelf else return false
  if left.queue != was.queue or db.last_days.has(slip.number) { return false }
  if place >= was.queue.size { return true }
  proof losing_what_is_ready_makes_nobody_wait(was, left, quantity, place, today)
  was.is_released(place, today) and left.is_released(place, today)
}

// ## What's shown

// A slip has the order's own price. It says that the order is released just when it is, and names
// the lots that a handover would take, or that it took.
pub fn a_slip_is_true(db: State, viewer: Viewer, number: Int, today: Date) -> Bool fails nothing {
  claim result

  (_, order) = access.order(db, viewer, number) catch _ { return true }
  slip = slip_of(db, viewer, number, today) else return false
  has_terms = slip.number == number
    and slip.product == order.product
    and slip.quantity == order.quantity
    and slip.total == order.quantity * order.product.sale_price

  has_terms and match order.outcome {
    :handed_over(_, picks) => slip.status is :handed_over and slip.picks == picks
    :canceled(_, _) => slip.status is :canceled and slip.picks.is_empty()
    :lapsed(_, _) => slip.status is :lapsed and slip.picks.is_empty()
    :open => {
      shelf = db.kind_of(order).shelf
      place = shelf.place_of(number) else return false
      match shelf.standing(place, today) {
        :released => slip.status is :released and slip.picks == shelf.picks(place, today)
        :needs_replacements => slip.status is :needs_replacements and slip.picks.is_empty()
        :needs_aging_food => slip.status is :needs_aging_food and slip.picks.is_empty()
      }
    }
  }
}

// Handovers has the same slip and outlook for an open order as its household's list.
pub fn the_counter_shows_the_same(
  db: State,
  staff: Staff,
  viewer: Viewer,
  number: Int,
  today: Date,
) -> Bool fails nothing {
  claim result

  (_, order) = order_of(db, viewer, number) else return true
  own = slips.for_household(db, viewer, number, today) catch _ { return false }
  :open(outlook) = own.stage else return order.outcome is not :open
  shelf = db.kind_of(order).shelf
  row = slips.for_storekeeper(db, staff, shelf, shelf.place_of_open(number), today) catch _ {
    return false
  }

  row.slip == own.slip and row.outlook == outlook
}

// This and `outlook_of` are as My orders has them.
fn slip_of(db: State, viewer: Viewer, number: Int, today: Date) -> Slip? {
  // This spares the proofs below from going through the rest of the entry.
  claim if result is some(slip) and is_open(slip) {
    result == open_slip_of(db, viewer, number, today)
  } else {
    open_slip_of(db, viewer, number, today) is none
  }

  (slips.for_household(db, viewer, number, today) catch _ { return none }).slip
}

fn open_slip_of(db: State, viewer: Viewer, number: Int, today: Date) -> Slip? {
  (_, order) = try order_of(db, viewer, number)
  if order.outcome is not :open { return none }
  shelf = db.kind_of(order).shelf
  slips.open_slip(order, shelf, shelf.place_of_open(number), today)
}

fn outlook_of(db: State, viewer: Viewer, number: Int, today: Date) -> Outlook? {
  shown = slips.for_household(db, viewer, number, today) catch _ { return none }
  if shown.stage is :open(outlook) { outlook } else { none }
}

// ## Changing an order
//
// Each of these is accepted just when the caller's slip is up to date, and allows it. A handover
// also has to be in time.

pub fn a_released_order_can_be_handed_over(
  edit db: State,
  edit tx: Tx,
  staff: Staff,
  seen: Seen<Slip>,
) -> Bool fails nothing {
  claim result

  (slip, viewer, today) = (seen.value, access.storekeeper(staff), japan.today(tx.now))
  is_late =
    db.last_days.get(slip.number) is some(day) and day.standing is :released and day.date < today
  is_fair =
    slip_of(db, viewer, slip.number, today) == slip and slip.status is :released and not is_late
  (was, now) = (order_of(db, viewer, slip.number), tx.now)
  counter.hand_over(staff, edit db, edit tx, seen) catch _ { return not is_fair }
  prove is_fair
  (owner, order) = was else return false
  is_fair
    and db.orders.get(slip.number)
      == Private(owner, Order { ..order, outcome: :handed_over(now, slip.picks) })
}

pub fn an_open_order_can_be_canceled(
  edit db: State,
  edit tx: Tx,
  user: User,
  seen: Seen<Slip>,
) -> Bool fails nothing {
  claim result

  (slip, viewer, today) =
    (seen.value, access.viewer(user) catch _ { return true }, japan.today(tx.now))
  is_fair = slip_of(db, viewer, slip.number, today) == slip and is_open(slip)
  orders.cancel(user, edit db, edit tx, seen) catch _ { return not is_fair }
  prove is_fair
  (_, order) = access.order(db, viewer, slip.number) catch _ { return false }
  is_fair and order.outcome is :canceled(_, _)
}

pub fn an_open_order_can_be_reduced(
  edit db: State,
  edit tx: Tx,
  user: User,
  seen: Seen<Slip>,
  quantity: Quantity,
) -> Bool fails nothing {
  claim result

  (slip, viewer, today) =
    (seen.value, access.viewer(user) catch _ { return true }, japan.today(tx.now))
  is_fair =
    slip_of(db, viewer, slip.number, today) == slip and is_open(slip) and quantity < slip.quantity
  was = order_of(db, viewer, slip.number)
  orders.reduce(user, edit db, edit tx, seen, quantity) catch _ { return not is_fair }
  prove is_fair
  (owner, order) = was else return false
  is_fair and db.orders.get(slip.number) == Private(owner, Order { ..order, quantity })
}

// A reduction ends a shortage just if it's to the figure that the household was shown, or fewer.
pub fn reducing_to_the_figure_ends_a_shortage(
  edit db: State,
  edit tx: Tx,
  user: User,
  seen: Seen<Slip>,
  quantity: Quantity,
) -> Bool fails nothing {
  claim result

  (number, viewer, today) =
    (seen.value.number, access.viewer(user) catch _ { return true }, japan.today(tx.now))
  if slip_of(db, viewer, number, today)?.status is not some(:needs_aging_food) { return true }
  room = room_shown(db, viewer, number, today) else return false
  (_, order) = order_of(db, viewer, number) else return false
  was = db.kind_of(order).shelf
  place = was.place_of(number) else return false
  orders.reduce(user, edit db, edit tx, seen, quantity) catch _ { return true }
  saved = db.kind_of(order).shelf
  prove identical(saved, Shelf { ..was, queue: saved.queue })
  prove saved.queue == was.queue.with_item_at(place, Ticket { number, quantity })
  (saved.standing(place, today) is not :needs_aging_food) == (quantity <= room)
}

// It's none unless the order is shown as short.
fn room_shown(db: State, viewer: Viewer, number: Int, today: Date) -> Int? {
  claim if result is some(room) {
    order_of(db, viewer, number) is some((_, order))
      and db.kinds.row(order.kind_id) is some(kind)
      and kind.shelf.place_of(number) is some(place)
      and room == kind.shelf.room_for(place, today)
  }

  outlook = try outlook_of(db, viewer, number, today)
  if outlook.standing is :needs_aging_food { outlook.room } else { none }
}

// It has to have a last day that hasn't ended. The new one is later, and at most 60 days away.
pub fn a_last_day_can_be_extended(
  edit db: State,
  edit tx: Tx,
  staff: Staff,
  seen: Seen<Slip>,
  asked: Date,
) -> Bool fails nothing {
  claim result

  (slip, viewer, today) = (seen.value, access.storekeeper(staff), japan.today(tx.now))
  is_fair = slip_of(db, viewer, slip.number, today) == slip
    and outlook_of(db, viewer, slip.number, today)?.last_day is some(last_day)
    and today <= last_day < asked
    and time.days_between(today, asked) <= 60
  order = db.orders.get(slip.number)
  counter.extend(staff, edit db, edit tx, seen, asked) catch _ { return not is_fair }
  prove is_fair
  is_fair
    and outlook_of(db, viewer, slip.number, today)?.last_day == asked
    and db.orders.get(slip.number) == order
}

// ## What's left alone
//
// The rules would let a storekeeper's change cancel every order, or set any price.

pub type OrderCall =
  | place(Seen<Listing>, Quantity)
  | order_on_paper(Seen<Listing>, UserName, Quantity)
  | sell(Seen<Listing>, UserName, Quantity)
  | reduce(Seen<Slip>, Quantity)
  | cancel(Seen<Slip>)
  | hand_over(Seen<Slip>)
  | extend(Seen<Slip>, Date)

pub fn a_call_changes_no_other_order_and_no_terms(
  edit db: State,
  edit tx: Tx,
  user: User,
  staff: Staff,
  call: OrderCall,
  number: Int,
  kind_id: Text,
) -> Bool fails nothing {
  claim result

  (order, terms) = (db.orders.get(number) else return true, terms_of(db, kind_id))
  target = make(edit db, edit tx, user, staff, call) catch _ { return true }
  (number == target or db.orders.get(number) == order) and terms_of(db, kind_id) == terms
}

// Returns the number of the existing order that it's about, if any.
fn make(edit db: State, edit tx: Tx, user: User, staff: Staff, call: OrderCall) -> Int? {
  match call {
    :place(seen, quantity) => _ = orders.place(user, edit db, edit tx, seen, quantity)
    :order_on_paper(seen, neighbor, quantity) =>
      _ = counter.order_on_paper(staff, edit db, edit tx, seen, neighbor, quantity)
    :sell(seen, neighbor, quantity) =>
      _ = counter.sell(staff, edit db, edit tx, seen, neighbor, quantity)
    :reduce(seen, quantity) => orders.reduce(user, edit db, edit tx, seen, quantity)
    :cancel(seen) => orders.cancel(user, edit db, edit tx, seen)
    :hand_over(seen) => counter.hand_over(staff, edit db, edit tx, seen)
    :extend(seen, last_day) => counter.extend(staff, edit db, edit tx, seen, last_day)
  }

  match call {
    :reduce(seen, _) | :cancel(seen) | :hand_over(seen) => seen.value.number
    else => none
  }
}

fn terms_of(db: State, kind_id: Str) -> (Product, Int, Int, CollectDays?)? {
  kind = try db.kinds.get(kind_id)
  (kind.product, kind.shelf.minimum, kind.shelf.sale_days, kind.collect_days)
}

fn order_of(db: State, viewer: Viewer, number: Int) -> (Text, Order)? {
  access.order(db, viewer, number) catch _ { return none }
}

fn is_open(slip: Slip) -> Bool { slip.status is not :handed_over | :canceled | :lapsed }
