// An order as it's shown, to its household or to a storekeeper.
import fields
import time { Date }
import server/backend { Staff }
import ./access { Viewer }
import ./account
import ./food { Lot, Product, Quantity }
import ./order { Order }
import ./shelf { Shelf }
import ./state { State }

pub type Status = released | needs_replacements | needs_aging_food | handed_over | canceled

// What someone goes by when they hand an order over, reduce it or cancel it. If any of it has
// changed since they saw it, they're asked to look again.
pub data Slip {
  key number: Int,
  product: Product,
  quantity: Quantity,
  total: Int,
  status: Status,
  picks: List<Lot> = [],
}

// A slip, with what can change harmlessly. `turn` is 1 for the next order of its kind to be
// released, and 0 if it isn't waiting. Only `for_storekeeper` gives the household's `email`.
pub data ListedOrder {
  slip: Slip,
  household: Text,
  email: Text? = none,
  placed_at: Moment,
  turn: Int = 0,
  closed_at: Moment? = none,
  is_canceled_by_storekeeper: Bool = false,
}

pub ListedOrder is fields.Fields

pub fn listed(db: State, viewer: Viewer, number: Int, today: Date) -> ListedOrder {
  (owner, order) = access.order(db, viewer, number)
  Order { product, quantity, placed_at, .. } = order
  var shown = ListedOrder {
    slip: Slip {
      number,
      product,
      quantity,
      total: quantity * product.sale_price,
      status: :canceled,
    },
    household: order.neighbor else account.name_of(db, owner),
    placed_at,
  }

  match order.outcome {
    :open => add_standing(edit shown, db.kind_of(order).shelf, today)
    :handed_over(at, picks) => {
      (shown.slip.status, shown.slip.picks, shown.closed_at) = (:handed_over, picks, at)
    }
    :canceled(at, is_by_storekeeper) => {
      (shown.closed_at, shown.is_canceled_by_storekeeper) = (at, is_by_storekeeper)
    }
  }

  shown
}

pub fn for_storekeeper(db: State, staff: Staff, number: Int, today: Date) -> ListedOrder {
  viewer = access.storekeeper(staff)
  (owner, _) = access.order(db, viewer, number)
  ListedOrder { ..listed(db, viewer, number, today), email: access.email_of(staff, owner) }
}

fn add_standing(edit shown: ListedOrder, shelf: Shelf, today: Date) {
  place = shelf.place_of(shown.slip.number) else panic("an open order is in its queue")
  shown.slip.status = match shelf.standing(place, today) {
    :released => :released
    :needs_replacements => :needs_replacements
    :needs_aging_food => :needs_aging_food
  }

  if shelf.is_released(place, today) {
    shown.slip.picks = shelf.picks(place, today)
  } else {
    shown.turn = place + 1 - shelf.released_count(today)
  }
}
