// What households are offered.
import time { Date }
import server/backend { Now, User }
import ./access
import ./food { Lot }
import ./japan
import ./orders { Listing }
import ./state { Kind, State }

// `lots` has what nobody has ordered yet, which comes to `orderable`. An order of up to `ready_now`
// is released at once, and a larger one waits.
pub data Offer {
  listing: Listing,
  lots: List<Lot>,
  orderable: Int,
  ready_now: Int,
  orders_waiting: Int,
  minimum: Int,
}

pub data Sale { today: Date, offers: List<Offer> }

export query current(user: User, now: Now, db: State) -> Sale {
  spec today = japan.today(now)
  claim if succeeds {
    every offer in result.offers {
      db.kinds.row(offer.listing.kind_id) is some(kind) and offer.is_true_of(kind, today)
    }
  }

  claim if succeeds {
    every id: Text {
      if db.kinds.row(id) is some(kind) and kind.shelf.aging(today) > 0 {
        any offer in result.offers { offer.listing.kind_id == id }
      }
    }
  }

  _ = access.viewer(user)
  var sale = Sale { today: japan.today(now), offers: [] }
  for row in db.kinds.all() {
    kind = row.value()
    if kind.shelf.aging(sale.today) > 0 { sale.offers.push(offer(row.key(), kind, sale.today)) }
  }

  sale
}

fn offer(kind_id: Str, kind: Kind, today: Date) -> Offer {
  shelf = kind.shelf
  Offer {
    listing: Listing { kind_id, product: kind.product },
    lots: shelf.unclaimed(today),
    orderable: shelf.orderable(today),
    ready_now: shelf.ready_now(today),
    orders_waiting: shelf.queue.size - shelf.released_count(today),
    minimum: shelf.minimum,
  }
}

// It has the kind's price, and just as much aging food as nobody has ordered.
spec fn Offer.is_true_of(self, kind: Kind, today: Date) -> Bool {
  @listing.product == kind.product
    and @orderable == kind.shelf.orderable(today)
    and @ready_now == kind.shelf.ready_now(today)
    and @lots.sum(lot => Int(lot.quantity)) == @orderable
    and every lot in @lots { kind.shelf.freshness(lot, today) is :aging }
}
