// One kind of food in the storeroom. These are plain functions of the shelf and the date, so a lot
// goes on sale or passes its date without anything having to be saved.
part picking
part queue

import time { Date }
import ./food { Count, Freshness, Lot, Quantity, SaleDays }

// An open order's place in the queue. It doesn't say whose order it is.
pub data Ticket { number: Int, quantity: Quantity }

// `minimum` is the reserve, and a lot goes on sale `sale_days` before its best-before date. `queue`
// has every order that's still to be handed over, whether it's released or waiting.
pub data Shelf {
  minimum: Count,
  sale_days: SaleDays,
  lots: List<Lot> = [],
  queue: List<Ticket> = [],
} where is_in_date_order(lots) and is_oldest_first(queue)

// Orders are numbered as they're placed.
fn is_oldest_first(queue: [Ticket]) -> Bool {
  every i in 1..queue.size { queue[i - 1].number < queue[i].number }
}

fn is_in_date_order(lots: [Lot]) -> Bool {
  every j in 0..lots.size {
    every i in 0..j { lots[i].best_before <= lots[j].best_before }
  }
}

fn freshness(lot: Lot, today: Date, sale_days: SaleDays) -> Freshness {
  claim (result is :expired) == (lot.best_before < today)
  claim (result is :fresh) == (lot.best_before.day_number() > today.day_number() + sale_days)

  if lot.best_before < today { return :expired }
  if time.days_between(today, lot.best_before) <= sale_days { :aging } else { :fresh }
}

pub fn Shelf.freshness(self, lot: Lot, today: Date) -> Freshness {
  freshness(lot, today, @sale_days)
}

// How much of a lot counts toward the reserve.
fn unexpired_part(lot: Lot, today: Date) -> Count {
  if lot.best_before < today { 0 } else { lot.quantity }
}

// How much of a lot is on sale.
fn aging_part(lot: Lot, today: Date, sale_days: SaleDays) -> Count {
  if freshness(lot, today, sale_days) is :aging { lot.quantity } else { 0 }
}

// The claims add up lots with these, which can't overflow.
spec fn units_in(lots: [Lot]) -> Int { lots.sum(lot => Int(lot.quantity)) }

spec fn unexpired_in(lots: [Lot], today: Date) -> Int {
  lots.sum(lot => Int(unexpired_part(lot, today)))
}

spec fn aging_in(lots: [Lot], today: Date, sale_days: SaleDays) -> Int {
  lots.sum(lot => Int(aging_part(lot, today, sale_days)))
}

spec fn dated_in(lots: [Lot], date: Date) -> Int { lots.sum(lot => Int(dated_part(lot, date))) }

fn dated_part(lot: Lot, date: Date) -> Count {
  if lot.best_before == date { lot.quantity } else { 0 }
}

// How much has that best-before date.
pub fn dated(lots: [Lot], date: Date) -> Int {
  claim result == dated_in(lots, date)

  lots.sum(lot => Int(dated_part(lot, date)))
}

// All that's in the storeroom, whatever its date.
pub fn Shelf.total(self) -> Int {
  claim result == units_in(@lots)

  @lots.sum(lot => Int(lot.quantity))
}

pub fn Shelf.unexpired(self, today: Date) -> Int {
  claim result == @lots.filter(lot => lot.best_before >= today).sum(lot => Int(lot.quantity))

  @lots.sum(lot => Int(unexpired_part(lot, today)))
}

pub fn Shelf.aging(self, today: Date) -> Int {
  claim 0 <= result <= @unexpired(today) and result == aging_in(@lots, today, @sale_days)
  claim result == units_in(@lots.filter(lot => @freshness(lot, today) is :aging))

  @lots.sum(lot => Int(aging_part(lot, today, @sale_days)))
}

// How much could leave today: it's nearing its date, and lies above the reserve.
pub fn Shelf.spare(self, today: Date) -> Int {
  claim 0 <= result <= @aging(today)
  claim result == 0 or @unexpired(today) - result >= @minimum
  claim result == @aging(today) or @unexpired(today) - result <= @minimum

  max(0, min(@aging(today), @unexpired(today) - @minimum))
}

// The last day on which these lots meet the reserve. It's none if they don't today, or if there's
// no reserve to meet.
pub fn Shelf.reserve_lasts_through(self, today: Date) -> Date? {
  claim (result is none) == (@minimum == 0 or unexpired_in(@lots, today) < @minimum)
  claim if result is some(last_day) {
    today <= last_day and every date: Date {
      (unexpired_in(@lots, date) >= @minimum) == (date <= last_day)
    }
  }

  if @minimum == 0 { return none }
  for index, lot in reverse @lots {
    invariant units_in(@lots[index..]) < @minimum

    if lot.best_before < today { return none }

    if @lots[index..].sum(it => Int(it.quantity)) >= @minimum {
      prove every date: Date {
        (unexpired_in(@lots, date) >= @minimum) == (date <= lot.best_before)
      } by {
        only_later_lots_last(self, index, date)
      }

      return lot.best_before
    }
  }

  none
}

// The lots are in date order, so those that are good on any date are the last ones.
proof fn only_later_lots_last(shelf: Shelf, index: Size, date: Date) {
  require index < shelf.lots.size
  claim if date <= shelf.lots[index].best_before {
    unexpired_in(shelf.lots, date) >= units_in(shelf.lots[index..])
  } else {
    unexpired_in(shelf.lots, date) <= units_in(shelf.lots[index + 1..])
  }
}

// Of two lots with one date, the one that was entered first is sold first. Its id is the smaller.
pub fn Shelf.add_lot(edit self, lot: Lot) {
  claim is_permutation(@lots, old @lots + [lot])
  claim every date: Date {
    dated_in(@lots, date) == dated_in(old @lots, date) + dated_part(lot, date)
  }

  claim identical(self, Shelf { ..old self, lots: @lots })

  place = @lots.find_where(
    other => (other.best_before, other.id[..]) > (lot.best_before, lot.id[..])
  ) else @lots.size
  @lots.insert(place, lot)
}

pub fn Shelf.remove_lot(edit self, index: Size) -> Lot {
  require index < @lots.size
  claim result == old @lots[index] and @lots == (old @lots).without(index)
  claim every date: Date {
    dated_in(@lots, date) == dated_in(old @lots, date) - dated_part(result, date)
  }

  claim identical(self, Shelf { ..old self, lots: @lots })

  @lots.remove(index)
}
