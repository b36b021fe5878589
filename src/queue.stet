// Which orders are released, and how much to buy for the rest.
//
// Being released isn't saved. An order is released for as long as it and all the older ones fit in
// what the shelf can spare, so the answer follows every delivery, loss and change of date.
part of shelf

// Why an order waits: for replacements to be bought, or for more food to near its date.
pub type Standing = released | needs_replacements | needs_aging_food

pub fn Shelf.place_of(self, number: Int) -> Size? {
  claim if result is some(place) { place < @queue.size and @queue[place].number == number }

  @queue.find_where(ticket => ticket.number == number)
}

// For an order that's known to be open.
pub fn Shelf.place_of_open(self, number: Int) -> Size {
  @place_of(number) else panic("an open order is in its queue")
}

// The claims add up orders with this, which can't overflow.
spec fn total_of(tickets: [Ticket]) -> Int { tickets.sum(ticket => Int(ticket.quantity)) }

// How much the oldest `count` orders come to.
pub fn Shelf.ordered_by_first(self, count: Size) -> Int {
  require count <= @queue.size
  claim result == total_of(@queue[..count])

  @queue[..count].sum(ticket => Int(ticket.quantity))
}

pub fn Shelf.ordered(self) -> Int { @ordered_by_first(@queue.size) }

pub fn Shelf.standing(self, place: Size, today: Date) -> Standing {
  require place < @queue.size
  spec wanted = total_of(@queue[..place]) + @queue[place].quantity
  claim (result is :released)
    == (wanted <= @aging(today) and @unexpired(today) - wanted >= @minimum)
  claim (result is :needs_aging_food) == (wanted > @aging(today))

  through_this_one = @ordered_by_first(place + 1)
  if through_this_one <= @spare(today) { return :released }
  if through_this_one <= @aging(today) { :needs_replacements } else { :needs_aging_food }
}

pub fn Shelf.is_released(self, place: Size, today: Date) -> Bool {
  require place < @queue.size
  claim result == @fits(place, today)

  @standing(place, today) is :released
}

// The same for the claims: it and all the older orders fit in the aging food and above the reserve.
spec fn Shelf.fits(self, place: Size, today: Date) -> Bool {
  require place < @queue.size

  wanted = total_of(@queue[..place + 1])
  wanted <= aging_in(@lots, today, @sale_days) and unexpired_in(@lots, today) - wanted >= @minimum
}

// The most that an open order could have and not be short.
pub fn Shelf.room_for(self, place: Size, today: Date) -> Int {
  require place < @queue.size
  claim result == max(0, aging_in(@lots, today, @sale_days) - total_of(@queue[..place]))

  max(0, @aging(today) - @ordered_by_first(place))
}

// The most that a new order could have and be released at once.
pub fn Shelf.ready_now(self, today: Date) -> Int { max(0, @spare(today) - @ordered()) }

// The most that a new order could have, if it's willing to wait.
pub fn Shelf.orderable(self, today: Date) -> Int {
  claim result == max(0, aging_in(@lots, today, @sale_days) - total_of(@queue))

  max(0, @aging(today) - @ordered())
}

// How many of the oldest orders fit in `amount`.
fn Shelf.orders_within(self, amount: Int) -> Size {
  require amount >= 0
  claim result <= @queue.size and total_of(@queue[..result]) <= amount
  claim result == @queue.size or total_of(@queue[..result + 1]) > amount

  var total = 0
  for place, ticket in @queue {
    total += ticket.quantity
    if total > amount { return place }
  }

  @queue.size
}

// How many orders are released. They're the first ones in the queue.
pub fn Shelf.released_count(self, today: Date) -> Size {
  claim result <= @queue.size
  claim every place in 0..@queue.size {
    (place < result) == (total_of(@queue[..place + 1]) <= @spare(today))
  }

  claim every place in 0..@queue.size { (place < result) == @is_released(place, today) }

  @orders_within(@spare(today))
}

// Every order's standing, in one pass.
pub fn Shelf.standings(self, today: Date) -> List<Standing> {
  claim result.size == @queue.size
  claim every place in 0..@queue.size { result[place] == @standing(place, today) }

  (released, fillable) = (@released_count(today), @orders_within(@aging(today)))
  List.filled_by(@queue.size, place => {
    if place < released { return Standing.released }
    if place < fillable { :needs_replacements } else { :needs_aging_food }
  })
}

// How much is set aside for the released orders.
pub fn Shelf.released(self, today: Date) -> Int {
  claim result == total_of(@queue[..@released_count(today)])
  claim result == 0 or unexpired_in(@lots, today) - result >= @minimum

  @ordered_by_first(@released_count(today))
}

// How much is ordered that there's aging food for, whether or not it's released.
pub fn Shelf.fillable(self, today: Date) -> Int {
  spec aging = aging_in(@lots, today, @sale_days)
  claim result <= aging and any count in 0..=@queue.size { result == total_of(@queue[..count]) }
  claim every count in 0..=@queue.size {
    total_of(@queue[..count]) <= result or total_of(@queue[..count]) > aging
  }

  @ordered_by_first(@orders_within(@aging(today)))
}

// How much fresh food would restore the reserve and release every order that's waiting for it.
pub fn Shelf.to_buy(self, today: Date) -> Int {
  max(0, @minimum + @fillable(today) - @unexpired(today))
}

// ## Changing the queue

pub fn Shelf.join_queue(edit self, ticket: Ticket) {
  claim identical(self, Shelf { ..old self, queue: old @queue + [ticket] })
  claim total_of(@queue) == total_of(old @queue) + ticket.quantity

  // Shelf's `where` checks this as it runs.
  claim every older in old @queue { older.number < ticket.number }

  @queue.push(ticket)
}

pub fn Shelf.leave_queue(edit self, place: Size) {
  require place < @queue.size

  _ = @queue.remove(place)
}

// ## What follows from all that

pub proof fn nobody_jumps_the_queue(shelf: Shelf, older: Size, newer: Size, today: Date) {
  require older < newer < shelf.queue.size
  claim if shelf.is_released(newer, today) { shelf.is_released(older, today) }
}

pub proof fn what_is_offered_as_ready_is_released(
  shelf: Shelf,
  after: Shelf,
  ticket: Ticket,
  today: Date,
) {
  require identical(after, Shelf { ..shelf, queue: shelf.queue + [ticket] })
  claim after.is_released(shelf.queue.size, today) == (ticket.quantity <= shelf.ready_now(today))
}

// `after` is the shelf once that much has been sold on the spot.
pub proof fn losing_what_is_ready_makes_nobody_wait(
  shelf: Shelf,
  after: Shelf,
  sold: Quantity,
  place: Size,
  today: Date,
) {
  require place < shelf.queue.size and sold <= shelf.ready_now(today)
  require after.minimum == shelf.minimum and after.queue == shelf.queue
  require aging_in(after.lots, today, after.sale_days)
    == aging_in(shelf.lots, today, shelf.sale_days) - sold
  require unexpired_in(after.lots, today) == unexpired_in(shelf.lots, today) - sold
  claim shelf.is_released(place, today) and after.is_released(place, today)
}

// Buying replacements can release any order that's accepted, and couldn't release a larger one.
pub proof fn there_is_aging_food_for_what_is_orderable(
  shelf: Shelf,
  after: Shelf,
  ticket: Ticket,
  today: Date,
) {
  require identical(after, Shelf { ..shelf, queue: shelf.queue + [ticket] })
  claim (after.standing(shelf.queue.size, today) is not :needs_aging_food)
    == (ticket.quantity <= shelf.orderable(today))
}

// `after` is the shelf once some fresh food has come. The shopping list is enough, and no less is.
pub proof fn the_shopping_list_is_exact(shelf: Shelf, after: Shelf, bought: Size, today: Date) {
  require after.minimum == shelf.minimum and identical(after.queue, shelf.queue)
  require after.aging(today) == shelf.aging(today)
  require after.unexpired(today) == shelf.unexpired(today) + bought

  spec is_cleared = every place in 0..after.queue.size {
    after.standing(place, today) is not :needs_replacements
  }

  claim (is_cleared and after.unexpired(today) >= after.minimum) == (bought >= shelf.to_buy(today))

  // The newest order that can be filled is the last to be released.
  count = shelf.orders_within(shelf.aging(today))
  if count > 0 and is_cleared { prove after.standing(count - 1, today) is :released }
}

// Whether the reserve is met, and every order that `earlier` had aging food for is released.
pub spec fn Shelf.is_restocked(self, earlier: Shelf, today: Date) -> Bool {
  unexpired_in(@lots, today) >= @minimum and every place in 0..@queue.size {
    total_of(@queue[..place + 1]) > aging_in(earlier.lots, today, earlier.sale_days)
      or @fits(place, today)
  }
}

// The same of a real lot, whether it's fresh or already nearing its date.
pub proof fn a_lot_restocks_if_it_covers_the_list(
  shelf: Shelf,
  after: Shelf,
  lot: Lot,
  today: Date,
) {
  require lot.best_before >= today and is_permutation(after.lots, shelf.lots + [lot])
  require identical(after, Shelf { ..shelf, lots: after.lots })
  claim after.is_restocked(shelf, today) == (lot.quantity >= shelf.to_buy(today))

  prove unexpired_in(after.lots, today) == unexpired_in(shelf.lots, today) + lot.quantity
  prove aging_in(after.lots, today, after.sale_days) >= aging_in(shelf.lots, today, shelf.sale_days)

  // The newest order that can be filled is the last to be released.
  count = shelf.orders_within(shelf.aging(today))
  if count > 0 and after.is_restocked(shelf, today) { prove after.fits(count - 1, today) }
}
