// Which lots an order comes from, and taking it off the shelf.
//
// Picture the aging food laid out in a row by date. The oldest order gets the first stretch of that
// row, the next order gets the next, and so on.
part of shelf

// How much of one lot is in the first `length` units of the row.
fn Shelf.part_within(self, index: Size, length: Int, today: Date) -> Count {
  require index < @lots.size

  start = @lots[..index].sum(lot => Int(aging_part(lot, today, @sale_days)))
  (length - start).clamp(0, aging_part(@lots[index], today, @sale_days))
}

// How much of the lot at `index` goes to the order at `place`.
fn Shelf.share(self, place: Size, index: Size, today: Date) -> Count {
  require place < @queue.size and index < @lots.size
  claim result == @overlap(place, index, today)

  @part_within(index, @ordered_by_first(place + 1), today)
    - @part_within(index, @ordered_by_first(place), today)
}

// The same for the claims: the overlap of the order's stretch of the row with the lot's.
spec fn Shelf.overlap(self, place: Size, index: Size, today: Date) -> Int {
  require place < @queue.size and index < @lots.size

  order_start = total_of(@queue[..place])
  order_end = order_start + @queue[place].quantity
  lot_start = aging_in(@lots[..index], today, @sale_days)
  lot_end = lot_start + aging_part(@lots[index], today, @sale_days)
  max(0, min(order_end, lot_end) - max(order_start, lot_start))
}

// How much of a lot is set aside for released orders.
pub fn Shelf.set_aside(self, index: Size, today: Date) -> Count {
  require index < @lots.size
  claim result == @given_to_first(@released_count(today), index, today)

  @part_within(index, @released(today), today)
}

// The aging food that nobody has ordered. It's all that households are offered.
pub fn Shelf.unclaimed(self, today: Date) -> List<Lot> {
  claim every lot in result { freshness(lot, today, @sale_days) is :aging }
  claim units_in(result) == @orderable(today)
  claim every i, lot in @lots {
    has_part(
      result,
      lot,
      aging_part(lot, today, @sale_days) - @given_to_first(@queue.size, i, today),
    )
  }

  ordered = @ordered()
  var unclaimed = List<Lot>()
  for index, lot in @lots {
    invariant units_in(unclaimed) == max(0, aging_in(@lots[..index], today, @sale_days) - ordered)

    left = aging_part(lot, today, @sale_days) - @part_within(index, ordered, today)
    if left > 0 { unclaimed.push(Lot { ..lot, quantity: left }) }
  }

  unclaimed
}

// Each lot's share of a released order. Together they make up the order, all from aging food.
fn Shelf.shares(self, place: Size, today: Date) -> List<Count> {
  require place < @queue.size and @is_released(place, today)
  claim result.size == @lots.size and result.sum(it => Int(it)) == @queue[place].quantity
  claim every i in 0..@lots.size {
    result[i] == @overlap(place, i, today) and result[i] <= aging_part(@lots[i], today, @sale_days)
  }

  var shares = List<Count>()
  for index in 0..@lots.size {
    invariant shares.sum(it => Int(it))
      == (aging_in(@lots[..index], today, @sale_days) - total_of(@queue[..place])).clamp(
        0,
        @queue[place].quantity,
      )

    shares.push(@share(place, index, today))
  }

  shares
}

// The lots that a released order comes from, each with the quantity to take from it.
pub fn Shelf.picks(self, place: Size, today: Date) -> List<Lot> {
  require place < @queue.size and @is_released(place, today)
  claim result.sum(pick => Int(pick.quantity)) == @queue[place].quantity
  claim every pick in result { freshness(pick, today, @sale_days) is :aging }
  claim every i in 0..@lots.size { has_part(result, @lots[i], @overlap(place, i, today)) }

  shares = @shares(place, today)
  var picks = List<Lot>()
  for index, share in shares {
    invariant every i in 0..index { has_part(picks, @lots[i], shares[i]) }

    if share > 0 { picks.push(Lot { ..@lots[index], quantity: share }) }
  }

  picks
}

// Whether `lots` has just that much of `lot`, if that's any at all.
spec fn has_part(lots: [Lot], lot: Lot, quantity: Int) -> Bool {
  quantity == 0 or any other in lots {
    other.quantity == quantity and other == Lot { ..lot, quantity: other.quantity }
  }
}

// Takes a released order's food off the shelf, and the order out of the queue.
pub fn Shelf.hand_over(edit self, place: Size, today: Date) {
  proved require place < @queue.size and @is_released(place, today)
  spec quantity = old @queue[place].quantity
  claim @minimum == old @minimum and unexpired_in(@lots, today) >= @minimum
  claim @sale_days == old @sale_days
  claim units_in(@lots) == units_in(old @lots) - quantity
  claim unexpired_in(@lots, today) == unexpired_in(old @lots, today) - quantity
  claim aging_in(@lots, today, @sale_days) == aging_in(old @lots, today, @sale_days) - quantity
  claim every i, lot in old @lots {
    has_part(@lots, lot, lot.quantity - (old self).overlap(place, i, today))
  }

  claim @queue == (old @queue).without(place)

  shares = @shares(place, today)
  var remaining = List<Lot>()
  for index, share in shares {
    spec done = @lots[..index]
    spec taken = shares[..index].sum(it => Int(it))

    invariant units_in(remaining) == units_in(done) - taken
    invariant unexpired_in(remaining, today) == unexpired_in(done, today) - taken
    invariant aging_in(remaining, today, @sale_days) == aging_in(done, today, @sale_days) - taken

    lot = @lots[index]
    if share < lot.quantity {
      remaining.push(Lot { ..lot, quantity: lot.quantity - share })
    }
  }

  @lots = remaining
  @leave_queue(place)
}

// ## What follows from all that

pub proof fn an_older_order_never_gets_a_later_lot(
  shelf: Shelf,
  older: Size,
  newer: Size,
  older_lot: Size,
  newer_lot: Size,
  today: Date,
) {
  require older < newer < shelf.queue.size
  require older_lot < shelf.lots.size and newer_lot < shelf.lots.size
  require shelf.overlap(older, older_lot, today) > 0 and shelf.overlap(newer, newer_lot, today) > 0
  claim shelf.lots[older_lot].best_before <= shelf.lots[newer_lot].best_before
}

// An order only draws on a lot once it and the older orders have all of every earlier aging lot.
pub proof fn no_earlier_lot_is_skipped(
  shelf: Shelf,
  place: Size,
  earlier: Size,
  used: Size,
  today: Date,
) {
  require place < shelf.queue.size and earlier < shelf.lots.size and used < shelf.lots.size
  require shelf.overlap(place, used, today) > 0
  require today <= shelf.lots[earlier].best_before < shelf.lots[used].best_before
  claim shelf.given_to_first(place + 1, earlier, today) == shelf.lots[earlier].quantity
}

pub proof fn no_lot_is_promised_twice(shelf: Shelf, count: Size, index: Size, today: Date) {
  require count <= shelf.queue.size and index < shelf.lots.size
  claim shelf.given_to_first(count, index, today) <= shelf.lots[index].quantity
}

// The shares that the oldest `count` orders have of one lot, added up.
spec fn Shelf.given_to_first(self, count: Size, index: Size, today: Date) -> Int {
  require count <= @queue.size and index < @lots.size
  claim result == (total_of(@queue[..count]) - aging_in(@lots[..index], today, @sale_days)).clamp(
    0,
    aging_part(@lots[index], today, @sale_days),
  )

  if count == 0 {
    0
  } else {
    @given_to_first(count - 1, index, today) + @overlap(count - 1, index, today)
  }
}
