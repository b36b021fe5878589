// The rules about the stock that `State.rules` and `State.invariants` hold every change to.
import time { Date }
import ./book { Line, Terms }
import ./food { Lot }
import ./shelf { dated }
import ./state { Kind, State }

// With another unit, an order for two bags would take two boxes off the shelf.
pub fn kinds_in_use_stay(before: State, after: State) -> Bool {
  after.kinds.all_changes(before.kinds, (_, old_kind, new_kind) => {
    was = old_kind else return true
    kind = new_kind else return was.shelf.lots.is_empty() and was.shelf.queue.is_empty()
    kind.product.unit == was.product.unit or was.shelf.queue.is_empty()
  })
}

// ## The stock book

pub fn lines_stay(before: State, after: State) -> Bool {
  after.book.all_old_rows(before.book, _ => false)
}

pub fn lines_have_the_time(before: State, after: State, now: Moment) -> Bool {
  after.book.all_new_values(before.book, line => line.at, at => at == now)
}

pub fn lines_go_last(before: State, after: State) -> Bool {
  after.book.all_changes(
    before.book,
    (id, _, _) => before.book.all().after(id).limit(1).count() == 0,
  )
}

pub fn book_adds_up(before: State, after: State) -> Bool {
  after.book.totals_match(
    before.book,
    key: line => line.kind_id,
    amount: line => line.change,
    totals: after.kinds,
    totals_before: before.kinds,
    total: kind => kind.shelf.total(),
  )
}

// A kind that doesn't exist has a reserve of 0.
pub fn reserves_are_booked(before: State, after: State) -> Bool {
  after.kinds.all_changes(before.kinds, (kind_id, old_kind, new_kind) => {
    minimum = new_kind?.shelf.minimum else 0
    minimum == (old_kind?.shelf.minimum else 0) or has_new_line(before, after, line => {
      line.kind_id == kind_id and line.cause is :reserve_set and line.minimum == minimum
    })
  })
}

// The stock and the reserve are counted in it, so both change when it does.
pub fn units_are_booked(before: State, after: State) -> Bool {
  after.kinds.all_changes(before.kinds, (kind_id, old_kind, new_kind) => {
    unit = new_kind?.product.unit else return true
    old_kind?.product.unit == unit or has_new_line(before, after, line => {
      line.kind_id == kind_id and line.cause is :reserve_set and line.unit == unit
    })
  })
}

// A kind that's added or removed has only its reserve's line.
pub fn settings_match_the_book(before: State, after: State) -> Bool {
  each_has_one_line = after.kinds.all_changes(before.kinds, (kind_id, old_kind, new_kind) => {
    (was, kind) = (old_kind else return true, new_kind else return true)
    has_terms(kind, Terms(was))
      or count_new_lines(before, after, line => {
        line.kind_id == kind_id and line.cause is :settings_changed
      }) == 1
  })

  each_has_one_line and after.book.all_changes(before.book, (_, _, new_line) => {
    line = new_line else return true
    terms = line.terms else return line.cause is not :settings_changed
    (was, kind) = (
      before.kinds.get(line.kind_id) else return false,
      after.kinds.get(line.kind_id) else return false,
    )
    line.cause is :settings_changed
      and line.change == 0
      and line.name == kind.product.name
      and terms.before != terms.after
      and has_terms(was, terms.before)
      and has_terms(kind, terms.after)
  })
}

fn has_terms(kind: Kind, terms: Terms) -> Bool {
  kind.product.name == terms.name
    and kind.product.category == terms.category
    and kind.product.usual_price == terms.usual_price
    and kind.product.sale_price == terms.sale_price
    and kind.shelf.sale_days == terms.sale_days
    and kind.collect_days == terms.collect_days
}

// The food of each date goes up or down by what the new lines say of that date. A handover's line
// has no date, since its order names the lots.
pub fn lots_are_booked(before: State, after: State) -> Bool {
  after.kinds.all_changes(before.kinds, (kind_id, old_kind, new_kind) => {
    (was, lots) = (lots_of(old_kind), lots_of(new_kind))
    if lots == was { return true }
    if has_new_line(before, after, line => line.kind_id == kind_id and line.cause is :handed_over) {
      return true
    }

    has_new_line(before, after, line => line.kind_id == kind_id) and (was + lots).all(lot => {
      date = lot.best_before
      i128(dated(lots, date) - dated(was, date)) == booked(before, after, kind_id, date)
    })
  })
}

fn lots_of(kind: Kind?) -> List<Lot> { kind?.shelf.lots else [] }

fn booked(before: State, after: State, kind_id: Str, date: Date) -> i128 {
  after.book.total_change(before.book, line => {
    if line.kind_id == kind_id and line.best_before == date { line.change } else { 0 }
  })
}

fn has_new_line(before: State, after: State, is_wanted: fn(Line) -> Bool) -> Bool {
  count_new_lines(before, after, is_wanted) > 0
}

pub fn count_new_lines(before: State, after: State, is_wanted: fn(Line) -> Bool) -> i128 {
  after.book.total_change(before.book, line => if is_wanted(line) { 1 } else { 0 })
}
