// An order as it's shown, to its household or to a storekeeper.
import fields
import time { Date }
import server/backend { Staff }
import ./access { Viewer }
import ./account
import ./book { Line }
import ./food { Lot, Product, Quantity }
import ./order { LapseReason, Order }
import ./outlook { Outlook }
import ./shelf { Shelf }
import ./state { State }

pub type Status = released | needs_replacements | needs_aging_food | handed_over | canceled | lapsed

// What someone goes by when they hand an order over, reduce it or cancel it. If any of it has
// changed since they saw it, they're asked to look again.
pub data Slip {
  key number: Int,
  product: Product,
  quantity: Quantity,
  total: Int,
  status: Status,
  picks: List<Lot> = [],
}

fn Slip.new(number: Int, order: Order, status: Status, picks: List<Lot> = []) -> Slip {
  Slip {
    number,
    product: order.product,
    quantity: order.quantity,
    total: order.total(),
    status,
    picks,
  }
}

// The slip of the order whose ticket is at that place.
pub fn open_slip(order: Order, shelf: Shelf, place: Size, today: Date) -> Slip {
  require place < shelf.queue.size

  number = shelf.queue[place].number
  match shelf.standing(place, today) {
    :released => Slip(number, order, :released, picks: shelf.picks(place, today))
    :needs_replacements => Slip(number, order, :needs_replacements)
    :needs_aging_food => Slip(number, order, :needs_aging_food)
  }
}

// ## For the storekeeper

// A row of Handovers. An order on paper has no `email`.
pub data CounterOrder {
  slip: Slip,
  outlook: Outlook,
  placed_at: Moment,
  household: Text,
  email: Text?,
}

pub CounterOrder is fields.Fields

pub fn for_storekeeper(
  db: State,
  staff: Staff,
  shelf: Shelf,
  place: Size,
  today: Date,
) -> CounterOrder {
  require place < shelf.queue.size

  (owner, order) = access.order(db, access.storekeeper(staff), shelf.queue[place].number)
  CounterOrder {
    slip: open_slip(order, shelf, place, today),
    outlook: Outlook(db, shelf, place, today),
    placed_at: order.placed_at,
    household: order.household(db, owner),
    email: access.email_of(staff, owner),
  }
}

// ## For its household

pub data Closing {
  at: Moment,
  is_canceled_by_storekeeper: Bool = false,
  lapse_reason: LapseReason? = none,
}

pub type Stage = open(Outlook) | closed(Closing)

// All that a household is shown of a line of the stock book. It leaves out the storekeeper.
pub data Reduction { at: Moment, before: Int, after: Int }

// An entry in My orders.
pub data OwnOrder { slip: Slip, stage: Stage, placed_at: Moment, reductions: List<Reduction> }

pub fn for_household(db: State, viewer: Viewer, number: Int, today: Date) -> OwnOrder {
  (_, order) = access.order(db, viewer, number)
  (slip, stage): (Slip, Stage) = match order.outcome {
    :open => {
      shelf = db.kind_of(order).shelf
      place = shelf.place_of_open(number)
      (open_slip(order, shelf, place, today), :open(Outlook(db, shelf, place, today)))
    }
    :handed_over(at, picks) =>
      (Slip(number, order, :handed_over, picks: picks), :closed(Closing { at }))
    :canceled(at, is_canceled_by_storekeeper) =>
      (Slip(number, order, :canceled), :closed(Closing { at, is_canceled_by_storekeeper }))
    :lapsed(at, lapse_reason) =>
      (Slip(number, order, :lapsed), :closed(Closing { at, lapse_reason }))
  }

  OwnOrder { slip, stage, placed_at: order.placed_at, reductions: reductions_of(db, number) }
}

// Oldest first.
fn reductions_of(db: State, number: Int) -> List<Reduction> {
  spec in_book = db.book.entries()
    .filter(((_, line)) => line.cause is :order_reduced and line.order_number == number)

  claim result.size == in_book.size
  claim every i, (_, line) in in_book {
    result[i].at == line.at
      and result[i].before == line.cut?.before
      and result[i].after == line.cut?.after
  }

  lines = db.book.all_with_key(it => it.reduced_order, number).to_list()
  proof same_members_sorted(lines, in_book, (a, b) => a.0 < b.0)
  lines.map(((_, line)) => Reduction(line))
}

fn Reduction.new(line: Line) -> Reduction {
  cut = line.cut else panic("a reduction's line has its quantities")
  Reduction { at: line.at, before: cut.before, after: cut.after }
}
