// The rules about orders that `State.rules` and `State.invariants` hold every change to.
import time { Date }
import server/private_rows { Private }
import ./book { Cut, Extension, Lapse, Line }
import ./food { Count }
import ./japan
import ./last_days { LastDay }
import ./order { Order }
import ./shelf { Shelf, Ticket }
import ./state { State }
import ./stock_rules

// The rules judge every household's orders. They answer only yes or no.
pub fn inside(stored: Private<Order>) -> read Order {
  stored.read(private_rows.read_as(stored.owner)) else panic("its owner can read it")
}

// An open order can be made smaller or closed. Nothing else about an order ever changes.
pub fn orders_keep_their_terms(before: State, after: State) -> Bool {
  after.orders.all_changes(before.orders, (_, old_row, new_row) => {
    earlier = old_row else return true
    later = new_row else return false
    (was, order) = (inside(earlier), inside(later))
    later.owner == earlier.owner
      and was.outcome is :open
      and order.quantity <= was.quantity
      and order == Order { ..was, quantity: order.quantity, outcome: order.outcome }
  })
}

// ## New orders

// A new order is numbered after every earlier one. It's open, with a ticket behind theirs, or it's
// sold on the spot. Only the very next number can be, so that two sales can't take the same food.
pub fn new_orders_wait_their_turn(before: State, after: State) -> Bool {
  after.orders.all_changes(before.orders, (number, old_row, new_row) => {
    if old_row is not none { return true }
    order = inside(new_row else return true)
    (was, kind) = (
      before.kinds.get(order.kind_id) else return false,
      after.kinds.get(order.kind_id) else return false,
    )
    before.orders.size() < number <= after.orders.size()
      and was.shelf.queue.all(ticket => ticket.number < number)
      and match order.outcome {
        :open => kind.shelf.queue.has(Ticket { number, quantity: order.quantity })
        :handed_over(_, _) => number == before.orders.size() + 1
        else => false
      }
  })
}

pub fn new_orders_have_the_listed_price(before: State, after: State) -> Bool {
  after.orders.all_changes(before.orders, (_, old_row, new_row) => {
    if old_row is not none { return true }
    order = inside(new_row else return true)
    before.kinds.get(order.kind_id)?.product == order.product
  })
}

// This counts the whole queue, so one change can't place two orders for the same food.
pub fn new_orders_have_aging_food(before: State, after: State, today: Date) -> Bool {
  after.orders.all_changes(before.orders, (_, old_row, new_row) => {
    if old_row is not none { return true }
    order = inside(new_row else return true)
    after.kinds.get(order.kind_id) is some(kind) and kind.shelf.ordered() <= kind.shelf.aging(today)
  })
}

// ## Handovers

pub fn handovers_keep_the_reserve(before: State, after: State, today: Date) -> Bool {
  after.orders.all_changes(before.orders, (_, _, row) => {
    kind_id = kind_if_handed_over(row) else return true
    after.kinds.get(kind_id) is some(kind) and kind.shelf.unexpired(today) >= kind.shelf.minimum
  })
}

pub fn handovers_were_released(before: State, after: State, today: Date) -> Bool {
  after.orders.all_changes(before.orders, (number, _, row) => {
    order = inside(row else return true)
    if order.outcome is not :handed_over(_, _) { return true }
    was = shelf_to_take_from(before, number, order) else return false
    kind = after.kinds.get(order.kind_id) else return false
    place = was.place_of(number) else return false
    was.is_released(place, today)
      and has_lost_aging_food(was, kind.shelf, was.queue[place].quantity, today)
  })
}

// The shelf and the order's record are just as picking.stet has them, so its claims are true of
// what's saved. One change can therefore hand over only one order of a kind.
pub fn handovers_take_their_own_lots(before: State, after: State, today: Date) -> Bool {
  after.orders.all_changes(before.orders, (number, _, row) => {
    order = inside(row else return true)
    :handed_over(_, picks) = order.outcome else return true
    was = shelf_to_take_from(before, number, order) else return false
    place = was.place_of(number) else return false
    if not was.is_released(place, today) { return false }

    var expected = copy was
    expected.hand_over(place, today)
    after.kinds.get(order.kind_id)?.shelf == expected
      and picks == was.picks(place, today)
      and order.quantity == was.queue[place].quantity
  })
}

// An order that's sold on the spot is new, so it's judged from the back of the queue.
fn shelf_to_take_from(before: State, number: Int, order: Order) -> Shelf? {
  var shelf = try before.kinds.get(order.kind_id)?.shelf
  if before.orders.has(number) { return shelf }
  if shelf.queue.any(ticket => ticket.number >= number) { return none }
  shelf.join_queue(Ticket { number, quantity: order.quantity })
  shelf
}

// The day's takings are added up from these lines. Without the second half, food could go as a
// "handover" that no order accounts for, and so escape the rules above.
pub fn handovers_match_the_book(before: State, after: State) -> Bool {
  each_has_one_line = after.orders.all_changes(before.orders, (number, _, row) => {
    kind_if_handed_over(row) is none
      or stock_rules.count_new_lines(
        before,
        after,
        line => line.order_number == number and line.cause is :handed_over,
      ) == 1
  })

  each_has_one_line and after.book.all_changes(before.book, (_, _, new_line) => {
    line = new_line else return true

    // Those have rules of their own, below.
    if line.cause is :order_reduced | :order_canceled | :order_lapsed | :order_extended {
      return true
    }

    number = line.order_number else return line.cause is not :handed_over
    row = after.orders.get(number) else return false
    if before.orders.get(number) is some(was) and inside(was).outcome is not :open { return false }
    line.cause is :handed_over
      and kind_if_handed_over(row) == line.kind_id
      and line.change == -inside(row).quantity
  })
}

fn kind_if_handed_over(row: Private<Order>?) -> Text? {
  order = inside(try row)
  if order.outcome is :handed_over(_, _) { order.kind_id } else { none }
}

// Whether just that much has gone, and all of it was nearing its date.
fn has_lost_aging_food(was: Shelf, shelf: Shelf, quantity: Int, today: Date) -> Bool {
  shelf.minimum == was.minimum
    and shelf.total() == was.total() - quantity
    and shelf.aging(today) == was.aging(today) - quantity
}

// ## Reductions and cancellations

// `user_id` is whoever made the change.
pub fn cuts_match_the_book(before: State, after: State, user_id: Str) -> Bool {
  each_has_one_line = after.orders.all_changes(before.orders, (number, old_row, new_row) => {
    cut_by(user_id, old_row, new_row) is none
      or stock_rules.count_new_lines(
        before,
        after,
        line => line.order_number == number and line.cut is not none,
      ) == 1
  })

  each_has_one_line and after.book.all_changes(before.book, (_, _, new_line) => {
    line = new_line else return true
    cut = line.cut else return line.cause is not :order_reduced | :order_canceled
    number = line.order_number else return false
    cut_by(user_id, before.orders.get(number), after.orders.get(number)) == cut
      and line.cause == (if cut.after == 0 { :order_canceled } else { :order_reduced })
      and is_about_open_order(before, after, line, number)
  })
}

// It's none unless an open order of someone else's has been made smaller or canceled.
fn cut_by(user_id: Str, old_row: Private<Order>?, new_row: Private<Order>?) -> Cut? {
  (earlier, later) = (try old_row, try new_row)
  (was, order) = (inside(earlier), inside(later))
  left: Count = if order.outcome is :canceled(_, _) { 0 } else { order.quantity }
  if earlier.owner == user_id or was.outcome is not :open or left >= was.quantity { return none }
  Cut { before: was.quantity, after: left }
}

// Whether the order was open, and the line has its food and counts as no gain or loss.
fn is_about_open_order(before: State, after: State, line: Line, number: Int) -> Bool {
  (row, kind) =
    (before.orders.get(number) else return false, after.kinds.get(line.kind_id) else return false)
  inside(row).outcome is :open
    and line.kind_id == inside(row).kind_id
    and line.name == kind.product.name
    and line.unit == kind.product.unit
    and line.change == 0
}

// ## Last days

pub fn handovers_are_in_time(before: State, after: State, today: Date) -> Bool {
  after.orders.all_changes(before.orders, (number, _, row) => {
    day = before.last_days.get(number) else return true
    kind_if_handed_over(row) is none or day.standing is not :released or today <= day.date
  })
}

// Otherwise one change could backdate or drop a day, and the next lapse or hand over its order.
pub fn last_days_are_fair(before: State, after: State, today: Date) -> Bool {
  after.last_days.all_changes(before.last_days, (number, old_day, new_day) => {
    if old_day is some(was) and was.standing is :released and was.date < today {
      return new_day is none
        and after.orders.get(number) is some(row)
        and inside(row).outcome is not :open
    }

    day = new_day else return true
    1 <= time.days_between(today, day.date) <= 60
  })
}

pub fn extensions_match_the_book(before: State, after: State, today: Date) -> Bool {
  each_has_one_line = after.last_days.all_changes(before.last_days, (number, old_day, new_day) => {
    extension_of(old_day, new_day) is none
      or stock_rules.count_new_lines(before, after, line => {
        line.order_number == number and line.cause is :order_extended
      }) == 1
  })

  each_has_one_line and after.book.all_changes(before.book, (_, _, new_line) => {
    line = new_line else return true
    extension = line.extension else return line.cause is not :order_extended
    number = line.order_number else return false
    line.cause is :order_extended
      and extension_of(before.last_days.get(number), after.last_days.get(number)) == extension
      and today <= extension.before < extension.after
      and is_about_open_order(before, after, line, number)
  })
}

// It's none unless the day has moved without a change of standing.
fn extension_of(old_day: LastDay?, new_day: LastDay?) -> Extension? {
  (was, day) = (try old_day, try new_day)
  if day.standing != was.standing or day.date == was.date { return none }
  Extension { before: was.date, after: day.date }
}

// ## Lapses

pub fn has_lapsed(row: Private<Order>?) -> Bool { lapse_of(row) is not none }

fn lapse_of(row: Private<Order>?) -> Lapse? {
  order = inside(try row)
  :lapsed(_, reason) = order.outcome else return none
  Lapse { quantity: order.quantity, reason }
}

pub fn lapses_are_overdue(before: State, after: State, now: Moment) -> Bool {
  after.orders.all_changes(before.orders, (number, old_row, new_row) => {
    order = inside(new_row else return true)
    :lapsed(at, reason) = order.outcome else return true
    (was, day) = (inside(old_row else return false), before.last_days.get(number) else return false)
    day.date < japan.today(now)
      and at == now
      and order.quantity == was.quantity
      and (reason is :not_collected) == (day.standing is :released)
  })
}

pub fn lapses_match_the_book(before: State, after: State) -> Bool {
  each_has_one_line = after.orders.all_changes(before.orders, (number, _, row) => {
    not has_lapsed(row) or count_lapse_lines(before, after, number) == 1
  })

  each_has_one_line and after.book.all_changes(before.book, (_, _, new_line) => {
    line = new_line else return true
    lapse = line.lapse else return line.cause is not :order_lapsed
    number = line.order_number else return false
    line.cause is :order_lapsed
      and lapse_of(after.orders.get(number)) == lapse
      and is_about_open_order(before, after, line, number)
  })
}

pub fn count_lapse_lines(before: State, after: State, number: Int) -> i128 {
  stock_rules.count_new_lines(before, after, line => {
    line.order_number == number and line.cause is :order_lapsed
  })
}

// ## Queues

// Each ticket is for an open order, and the totals leave no open order without one.
pub fn queues_match_orders(before: State, after: State) -> Bool {
  tickets_are_real = after.kinds.all_changes(before.kinds, (kind_id, _, new_kind) => {
    kind = new_kind else return true
    kind.shelf.queue.all(ticket => {
      after.orders.get(ticket.number) is some(row)
        and inside(row).kind_id == kind_id
        and open_quantity(row) == ticket.quantity
    })
  })

  tickets_are_real
    and after.orders.totals_match(
      before.orders,
      key: row => inside(row).kind_id,
      amount: open_quantity,
      totals: after.kinds,
      totals_before: before.kinds,
      total: kind => kind.shelf.ordered(),
    )
}

fn open_quantity(row: Private<Order>) -> Int {
  if inside(row).outcome is :open { inside(row).quantity } else { 0 }
}
