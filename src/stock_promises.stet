// `State.rules` lets a storekeeper save any stock and any reserve, so long as it's in the stock
// book. These functions prove that what's saved is what they asked for. As in promises.stet,
// nothing calls them.
import calls { Edit, Seen }
import time { Date }
import server/backend { Staff, Tx }
import ./food { Lot, Quantity }
import ./kinds
import ./kinds { Settings }
import ./lots
import ./lots { Loss, LotDetails }
import ./shelf { dated, Shelf }
import ./state { Kind, State }

// ## Kinds
//
// A name that's in use is refused, so these don't say when a call is accepted.

pub fn a_new_kind_is_saved_as_asked(
  edit db: State,
  edit tx: Tx,
  staff: Staff,
  asked: Settings,
) -> Bool fails nothing {
  claim result

  id = kinds.add(staff, edit db, edit tx, asked) catch _ { return true }
  shelf = Shelf { minimum: asked.minimum, sale_days: asked.sale_days }
  db.kinds.get(id) == Kind { product: asked.product, shelf, collect_days: asked.collect_days }
}

pub fn settings_are_saved_as_asked(
  edit db: State,
  edit tx: Tx,
  staff: Staff,
  id: Text,
  seen: Settings,
  asked: Settings,
) -> Bool fails nothing {
  claim result

  was = db.kinds.get(id) else return true
  _ = kinds.change(staff, edit db, edit tx, id, Edit.of(seen, asked)) catch _ { return true }
  shelf = Shelf { ..was.shelf, minimum: asked.minimum, sale_days: asked.sale_days }
  db.kinds.get(id) == Kind { product: asked.product, shelf, collect_days: asked.collect_days }
}

// ## Lots
//
// Each of these holds for every `date`, so the food of the other dates stays as it was.

pub fn a_delivery_adds_just_its_food(
  edit db: State,
  edit tx: Tx,
  staff: Staff,
  kind_id: Text,
  asked: LotDetails,
  date: Date,
) -> Bool fails nothing {
  claim result

  was = db.kinds.get(kind_id) else return true
  lots.add(staff, edit db, edit tx, kind_id, asked) catch _ { return true }
  has_gained(was, db.kinds.get(kind_id), date, part_dated(asked, date))
}

// It's accepted even if it leaves less than the reserve.
pub fn a_write_off_takes_just_its_food(
  edit db: State,
  edit tx: Tx,
  staff: Staff,
  kind_id: Text,
  seen: Seen<Lot>,
  quantity: Quantity,
  loss: Loss,
  date: Date,
) -> Bool fails nothing {
  claim result

  was = db.kinds.get(kind_id) else return true
  is_fair = lot_of(was, seen.value.id) == seen.value and quantity <= seen.value.quantity
  lots.write_off(staff, edit db, edit tx, kind_id, seen, quantity, loss) catch _ {
    return not is_fair
  }

  gain = if seen.value.best_before == date { -quantity } else { 0 }
  is_fair and has_gained(was, db.kinds.get(kind_id), date, gain)
}

pub fn a_correction_moves_just_its_food(
  edit db: State,
  edit tx: Tx,
  staff: Staff,
  kind_id: Text,
  lot_id: Text,
  seen: LotDetails,
  asked: LotDetails,
  date: Date,
) -> Bool fails nothing {
  claim result

  was = db.kinds.get(kind_id) else return true
  lot = lot_of(was, lot_id) else return true
  shown = LotDetails { label: lot.label, best_before: lot.best_before, quantity: lot.quantity }
  _ = lots.correct(staff, edit db, edit tx, kind_id, lot_id, Edit.of(seen, asked)) catch _ {
    return seen != shown
  }

  has_gained(was, db.kinds.get(kind_id), date, part_dated(asked, date) - part_dated(shown, date))
}

fn lot_of(kind: Kind, id: Str) -> Lot? {
  kind.shelf.lots[try kind.shelf.lots.find_where(lot => lot.id == id)]
}

fn part_dated(lot: LotDetails, date: Date) -> Int {
  if lot.best_before == date { lot.quantity } else { 0 }
}

// Whether there's that much more food of that date, and the settings and the queue are the same.
fn has_gained(was: Kind, saved: Kind?, date: Date, gain: Int) -> Bool {
  kind = saved else return false
  kind.product == was.product
    and kind.shelf.minimum == was.shelf.minimum
    and kind.shelf.sale_days == was.shelf.sale_days
    and kind.collect_days == was.collect_days
    and kind.shelf.queue == was.shelf.queue
    and dated(kind.shelf.lots, date) == dated(was.shelf.lots, date) + gain
}
