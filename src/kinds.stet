// The kinds of food that the association keeps, with their prices and reserves.
import calls { Edit, Seen }
import fields
import time { Date }
import unicode
import server/backend { Now, Staff, Tx }
import ./access
import ./book
import ./book { Terms, TermsChange }
import ./food { CollectDays, Count, Freshness, Lot, Product, SaleDays }
import ./japan
import ./shelf { Shelf }
import ./state { Kind, State }

// All that a storekeeper decides about a kind.
pub data Settings {
  product: Product,
  minimum: Count,
  sale_days: SaleDays = 90,
  collect_days: CollectDays? = none,
}

// How much of a kind there is today, and how much is needed. `to_buy` includes the `shortfall` in
// the reserve. `unfillable` is what's been ordered that there's no longer aging food for.
pub data Levels {
  unexpired: Int,
  aging: Int,
  expired: Int,
  released: Int,
  unfillable: Int,
  shortfall: Int,
  to_buy: Int,
  reserve_lasts_through: Date?,
  is_reserve_ending: Bool,
}

// A reserve is ending once the day that it holds through is no further off than this.
const reserve_warning_days = 30

pub data KindStock { key id: Text, settings: Settings, levels: Levels }
pub data LotStock { lot: Lot, freshness: Freshness, days_left: Int, set_aside: Int }
pub data KindDetail { stock: KindStock, lots: List<LotStock> }

pub LotStock is fields.Fields

fn Settings.new(kind: Kind) -> Settings {
  Settings {
    product: kind.product,
    minimum: kind.shelf.minimum,
    sale_days: kind.shelf.sale_days,
    collect_days: kind.collect_days,
  }
}

fn Levels.new(shelf: Shelf, today: Date) -> Levels {
  lasts_through = shelf.reserve_lasts_through(today)
  Levels {
    unexpired: shelf.unexpired(today),
    aging: shelf.aging(today),
    expired: shelf.total() - shelf.unexpired(today),
    released: shelf.released(today),
    unfillable: shelf.ordered() - shelf.fillable(today),
    shortfall: max(0, shelf.minimum - shelf.unexpired(today)),
    to_buy: shelf.to_buy(today),
    reserve_lasts_through: lasts_through,
    is_reserve_ending: lasts_through is some(last_day)
      and time.days_between(today, last_day) <= reserve_warning_days,
  }
}

fn KindStock.new(id: Str, kind: Kind, today: Date) -> KindStock {
  KindStock { id, settings: Settings(kind), levels: Levels(kind.shelf, today) }
}

export query list(_: Staff, now: Now, db: State) -> List<KindStock> {
  db.kinds.all().map(row => KindStock(row.key(), row.value(), japan.today(now)))
}

export query one(staff: Staff, now: Now, db: State, id: Text) -> KindDetail {
  (kind, today) = (access.kind_to_keep(db, staff, id), japan.today(now))
  var lots = List<LotStock>()
  for index, lot in kind.shelf.lots {
    lots.push(LotStock {
      lot,
      freshness: kind.shelf.freshness(lot, today),
      days_left: time.days_between(today, lot.best_before),
      set_aside: kind.shelf.set_aside(index, today),
    })
  }

  KindDetail { stock: KindStock(id, kind, today), lots }
}

export mutation add(_: Staff, edit db: State, edit tx: Tx, settings: Settings) -> Text {
  id = tx.new_id()
  if db.kinds.has(id) { panic("a new id isn't in use") }
  check_name_is_free(db, id, settings.product.name)
  shelf = Shelf { minimum: settings.minimum, sale_days: settings.sale_days }
  kind = Kind { product: settings.product, shelf, collect_days: settings.collect_days }
  book.save(edit db, edit tx, id, kind, :reserve_set)
  id
}

// Orders that have been placed keep their price. They also keep their unit, so that can't change
// while they're open.
export mutation change(
  staff: Staff,
  edit db: State,
  edit tx: Tx,
  id: Text,
  change: Edit<Settings>,
) -> Settings {
  was = access.kind_to_keep(db, staff, id)
  settings = change.over(Settings(was))
  check_name_is_free(db, id, settings.product.name)
  if settings.product.unit != was.product.unit and not was.shelf.queue.is_empty() {
    fail calls.invalid("The unit can't change while there are open orders.", field: "product.unit")
  }

  shelf = Shelf { ..was.shelf, minimum: settings.minimum, sale_days: settings.sale_days }
  kind = Kind { product: settings.product, shelf, collect_days: settings.collect_days }
  if shelf.minimum != was.shelf.minimum or kind.product.unit != was.product.unit {
    book.save(edit db, edit tx, id, kind, :reserve_set)
  }

  terms = TermsChange { before: Terms(was), after: Terms(kind) }
  if terms.after != terms.before {
    book.save(edit db, edit tx, id, kind, :settings_changed, terms: terms)
  }

  settings
}

// The stock book shows that its reserve has been given up.
export mutation remove(staff: Staff, edit db: State, edit tx: Tx, id: Text, seen: Seen<Settings>) {
  var kind = access.kind_to_keep(db, staff, id)
  seen.check_unchanged(Settings(kind))
  if not kind.shelf.lots.is_empty() or not kind.shelf.queue.is_empty() {
    fail calls.invalid("A kind can't be removed while it has lots or open orders.")
  }

  kind.shelf.minimum = 0
  book.save(edit db, edit tx, id, kind, :reserve_set)
  db.kinds.remove(id)
}

// Two kinds with one name would split a reserve, and nobody could tell their orders apart.
fn check_name_is_free(db: State, id: Str, name: Str) {
  for row in db.kinds.all() {
    if row.key() != id and unicode.name_key(row.value().product.name) == unicode.name_key(name) {
      fail calls.invalid("There's already a kind with that name.", field: "product.name")
    }
  }
}
