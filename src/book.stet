// The stock book, which has a line for every change to the stock or to a kind's settings, for each
// time that a storekeeper reduces or cancels someone else's order, and for each lapse and
// extension.
import time { Date }
import server/backend { Tx }
import ./food { Category, CollectDays, Count, FoodName, Product, Quantity, SaleDays, Unit, Yen }
import ./japan
import ./order { LapseReason }
import ./state { Kind, State }

pub type Cause =
  | received
  | handed_over
  | used
  | thrown_away
  | corrected
  | reserve_set
  | settings_changed
  | order_reduced
  | order_canceled
  | order_lapsed
  | order_extended

// A kind's settings, apart from the reserve and its unit, which every line has.
pub data Terms {
  name: FoodName,
  category: Category,
  usual_price: Yen,
  sale_price: Yen,
  sale_days: SaleDays,
  collect_days: CollectDays? = none,
}

pub fn Terms.new(kind: Kind) -> Terms {
  // A new field of Product won't compile until it's listed here.
  Product { name, category, unit: _, usual_price, sale_price } = kind.product
  (sale_days, collect_days) = (kind.shelf.sale_days, kind.collect_days)
  Terms { name, category, usual_price, sale_price, sale_days, collect_days }
}

pub data TermsChange { before: Terms, after: Terms }

// An order's quantity before and after a storekeeper changed it. A cancellation leaves 0.
pub data Cut { before: Quantity, after: Count }

pub data Lapse { quantity: Quantity, reason: LapseReason }

// An order's last day before and after a storekeeper moved it.
pub data Extension { before: Date, after: Date }

// A line copies its kind's name, so that it still makes sense if that's renamed or removed.
// `unexpired` and `minimum` are as the change left them. A lapse has "" for its `keeper_id`.
pub data Line {
  at: Moment,
  keeper_id: Text,
  kind_id: Text,
  name: FoodName,
  unit: Unit,
  cause: Cause,
  change: Int,
  best_before: Date?,
  order_number: Int?,
  unexpired: Int,
  minimum: Count,
  terms: TermsChange? = none,
  cut: Cut? = none,
  lapse: Lapse? = none,
  extension: Extension? = none,
} where cause is not :handed_over or unexpired >= minimum

// Saves a kind, with a line that says what happened. Its stock has gone up or down by `change`.
pub fn save(
  edit db: State,
  edit tx: Tx,
  kind_id: Str,
  kind: Kind,
  cause: Cause,
  change: Int = 0,
  best_before: Date? = none,
  order_number: Int? = none,
  terms: TermsChange? = none,
  cut: Cut? = none,
  lapse: Lapse? = none,
  extension: Extension? = none,
) {
  line = Line {
    at: tx.now,
    keeper_id: if cause is :order_lapsed { "" } else { tx.user_id },
    kind_id,
    name: kind.product.name,
    unit: kind.product.unit,
    cause,
    change,
    best_before,
    order_number,
    unexpired: kind.shelf.unexpired(japan.today(tx.now)),
    minimum: kind.shelf.minimum,
    terms,
    cut,
    lapse,
    extension,
  }

  db.kinds.put(kind_id, kind)
  db.book.insert(tx.new_id(), line)
}
