// Entering a lot, correcting it, and writing food off.
import calls { Edit, Seen }
import time { Date }
import server/backend { Staff, Tx }
import ./access
import ./book { Cause }
import ./food { Lot, Note, Quantity }
import ./japan
import ./shelf
import ./shelf { Shelf }
import ./state { Kind, State }

pub data LotDetails { label: Note, best_before: Date, quantity: Quantity }

// Why food has gone other than by a sale.
pub type Loss = used | thrown_away | never_there

table cause_of(loss: Loss) -> Cause {
  :used        => :used
  :thrown_away => :thrown_away
  :never_there => :corrected
}

export mutation add(staff: Staff, edit db: State, edit tx: Tx, kind_id: Text, details: LotDetails) {
  spec today = japan.today(old tx.now)
  claim succeeds == (old db.kinds.row(kind_id) is not none and details.best_before >= today)

  claim if succeeds {
    old db.kinds.row(kind_id) is some(was)
      and db.kinds.row(kind_id) is some(saved)
      and is_delivery(was.shelf, saved.shelf, details, today)
  }

  var kind = access.kind_to_keep(db, staff, kind_id)
  LotDetails { label, best_before, quantity } = details
  if best_before < japan.today(tx.now) {
    fail calls.invalid("That date has already passed.", field: "best_before")
  }

  spec earlier = kind.shelf
  lot = Lot { id: tx.new_id(), label, best_before, quantity }
  kind.shelf.add_lot(lot)
  proof shelf.a_lot_restocks_if_it_covers_the_list(earlier, kind.shelf, lot, today)
  book.save(edit db, edit tx, kind_id, kind, :received, change: quantity, best_before: best_before)

  // This step keeps the proof quick.
  prove db.kinds.row(kind_id) is some(saved) and identical(saved, kind)
}

// The shelf gains just that lot. What the shopping list says is enough, and less isn't.
spec fn is_delivery(was: Shelf, saved: Shelf, details: LotDetails, today: Date) -> Bool {
  is_added = any lot in saved.lots {
    details == LotDetails { label: lot.label, best_before: lot.best_before, quantity: lot.quantity }
      and is_permutation(saved.lots, was.lots + [lot])
  }

  is_added and saved.is_restocked(was, today) == (details.quantity >= was.to_buy(today))
}

// Unlike a new lot, this may have a date that has passed, since the box may really say so.
export mutation correct(
  staff: Staff,
  edit db: State,
  edit tx: Tx,
  kind_id: Text,
  lot_id: Text,
  details: Edit<LotDetails>,
) -> LotDetails {
  var kind = access.kind_to_keep(db, staff, kind_id)
  was = kind.shelf.remove_lot(index_of(kind, lot_id))
  saved = LotDetails { label: was.label, best_before: was.best_before, quantity: was.quantity }
  corrected = details.over(saved)
  if corrected == saved { return corrected }

  // A new date takes two lines, so that the book shows the old one too.
  LotDetails { label, best_before, quantity } = corrected
  var change = quantity - was.quantity
  if best_before != was.best_before {
    book.save(
      edit db,
      edit tx,
      kind_id,
      kind,
      :corrected,
      change: -was.quantity,
      best_before: was.best_before,
    )
    change = quantity
  }

  kind.shelf.add_lot(Lot { id: lot_id, label, best_before, quantity })
  book.save(edit db, edit tx, kind_id, kind, :corrected, change: change, best_before: best_before)
  corrected
}

// This may leave less than the reserve. The food has gone whether or not it's recorded.
export mutation write_off(
  staff: Staff,
  edit db: State,
  edit tx: Tx,
  kind_id: Text,
  seen: Seen<Lot>,
  quantity: Quantity,
  loss: Loss,
) {
  var kind = access.kind_to_keep(db, staff, kind_id)
  lot = kind.shelf.remove_lot(index_of(kind, seen.value.id))
  seen.check_unchanged(lot)
  if quantity > lot.quantity {
    fail calls.invalid("The lot doesn't have that many.", field: "quantity")
  }

  if quantity < lot.quantity {
    kind.shelf.add_lot(Lot { ..lot, quantity: lot.quantity - quantity })
  }

  book.save(
    edit db,
    edit tx,
    kind_id,
    kind,
    cause_of(loss),
    change: -quantity,
    best_before: lot.best_before,
  )
}

fn index_of(kind: Kind, lot_id: Str) -> Size {
  kind.shelf.lots.find_where(lot => lot.id == lot_id)
    else fail calls.not_found("None of that lot is left.")
}
