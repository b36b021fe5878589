// An order as it's shown, to its household or to a storekeeper.
import fields
import time { Date }
import server/backend { Staff }
import ./access { Viewer }
import ./account
import ./book { Line }
import ./food { Lot, Product, Quantity }
import ./last_days
import ./order { LapseReason, Order }
import ./shelf { Shelf }
import ./state { State }

pub type Status = released | needs_replacements | needs_aging_food | handed_over | canceled | lapsed

// What someone goes by when they hand an order over, reduce it or cancel it. If any of it has
// changed since they saw it, they're asked to look again.
pub data Slip {
  key number: Int,
  product: Product,
  quantity: Quantity,
  total: Int,
  status: Status,
  picks: List<Lot> = [],
}

// All that a household is shown of a line of the stock book. It leaves out the storekeeper.
pub data Reduction { at: Moment, before: Int, after: Int }

// A slip, with what can change harmlessly. `turn` is 1 for the next order of its kind to be
// released, and 0 if it isn't waiting. Only `for_storekeeper` gives the household's `email`, and
// only `for_household` the `reductions` and the `room`, which is how much of a short order would
// fit. Both give the `last_day`.
pub data ListedOrder {
  slip: Slip,
  household: Text,
  email: Text? = none,
  placed_at: Moment,
  turn: Int = 0,
  last_day: Date? = none,
  closed_at: Moment? = none,
  is_canceled_by_storekeeper: Bool = false,
  lapse_reason: LapseReason? = none,
  reductions: List<Reduction> = [],
  room: Int = 0,
}

pub ListedOrder is fields.Fields

pub fn listed(db: State, viewer: Viewer, number: Int, today: Date) -> ListedOrder {
  (owner, order) = access.order(db, viewer, number)
  Order { product, quantity, placed_at, .. } = order
  var shown = ListedOrder {
    slip: Slip { number, product, quantity, total: order.total(), status: :canceled },
    household: order.household(db, owner),
    placed_at,
  }

  match order.outcome {
    :open => add_standing(edit shown, db.kind_of(order).shelf, today)
    :handed_over(at, picks) => {
      (shown.slip.status, shown.slip.picks, shown.closed_at) = (:handed_over, picks, at)
    }
    :canceled(at, is_by_storekeeper) => {
      (shown.closed_at, shown.is_canceled_by_storekeeper) = (at, is_by_storekeeper)
    }
    :lapsed(at, reason) => {
      (shown.slip.status, shown.lapse_reason, shown.closed_at) = (:lapsed, reason, at)
    }
  }

  shown
}

pub fn for_storekeeper(db: State, staff: Staff, number: Int, today: Date) -> ListedOrder {
  viewer = access.storekeeper(staff)
  (owner, _) = access.order(db, viewer, number)
  shown = listed(db, viewer, number, today)
  ListedOrder {
    ..shown,
    last_day: last_day_of(db, shown.slip),
    email: access.email_of(staff, owner),
  }
}

pub fn for_household(db: State, viewer: Viewer, number: Int, today: Date) -> ListedOrder {
  shown = listed(db, viewer, number, today)
  ListedOrder {
    ..shown,
    last_day: last_day_of(db, shown.slip),
    reductions: reductions_of(db, number),
    room: if shown.slip.status is :needs_aging_food {
      room_for(db, viewer, number, today)
    } else {
      0
    },
  }
}

fn room_for(db: State, viewer: Viewer, number: Int, today: Date) -> Int {
  shelf = db.kind_of(access.order(db, viewer, number).1).shelf
  shelf.room_for(shelf.place_of(number) else panic("an open order is in its queue"), today)
}

pub fn last_day_of(db: State, slip: Slip) -> Date? {
  match slip.status {
    :released => last_days.date_for(db, slip.number, :released)
    :needs_aging_food => last_days.date_for(db, slip.number, :needs_aging_food)
    else => none
  }
}

// Oldest first.
fn reductions_of(db: State, number: Int) -> List<Reduction> {
  spec in_book = db.book.entries()
    .filter(((_, line)) => line.cause is :order_reduced and line.order_number == number)

  claim result.size == in_book.size
  claim every i, (_, line) in in_book {
    result[i].at == line.at
      and result[i].before == line.cut?.before
      and result[i].after == line.cut?.after
  }

  lines = db.book.all_with_key(it => it.reduced_order, number).to_list()
  proof same_members_sorted(lines, in_book, (a, b) => a.0 < b.0)
  lines.map(((_, line)) => Reduction(line))
}

fn Reduction.new(line: Line) -> Reduction {
  cut = line.cut else panic("a reduction's line has its quantities")
  Reduction { at: line.at, before: cut.before, after: cut.after }
}

fn add_standing(edit shown: ListedOrder, shelf: Shelf, today: Date) {
  place = shelf.place_of(shown.slip.number) else panic("an open order is in its queue")
  shown.slip.status = match shelf.standing(place, today) {
    :released => :released
    :needs_replacements => :needs_replacements
    :needs_aging_food => :needs_aging_food
  }

  if shelf.is_released(place, today) {
    shown.slip.picks = shelf.picks(place, today)
  } else {
    shown.turn = place + 1 - shelf.released_count(today)
  }
}
