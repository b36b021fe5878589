import ./dates { day, fresh, today }

// Each lot is given as its quantity and the days that it has left, and has that number as its id.
pub fn shelf_with(minimum: Count, lots: [(Quantity, Int)]) -> Shelf {
  var shelf = Shelf { minimum, sale_days: 90 }
  for (quantity, days_left) in lots {
    shelf.add_lot(Lot { id: "{days_left}", label: "", best_before: day(days_left), quantity })
  }

  shelf
}

test "a lot is on sale from the start of its window through its best-before date" {
  lot = Lot { id: "", label: "", best_before: day(100), quantity: 1 }
  expect [9, 10, 100, 101].map(it => freshness(lot, day(it), 90))
    == [:fresh, :aging, :aging, :expired]
}

test "food past its date is neither on sale nor counted toward the reserve" {
  shelf = shelf_with(10, [(50, -1), (8, 0), (5, fresh)])
  expect shelf.total() == 63 and shelf.unexpired(today) == 13
  expect shelf.aging(today) == 8 and shelf.spare(today) == 3
  expect shelf.unexpired(day(1)) == 5 and shelf.spare(day(1)) == 0
}

test "fresh food isn't spared, however much there is" {
  expect shelf_with(10, [(4, 30), (500, fresh)]).spare(today) == 4
}

test "lots are kept in date order, however they're entered" {
  expect shelf_with(0, [(1, 30), (2, 10), (3, 30), (4, 20)]).lots.map(it => it.quantity)
    == [2, 4, 1, 3]
}

test "the reserve lasts through the date of the last lot that it can't do without" {
  lots: [(Quantity, Int)] = [(5, -1), (5, 30), (6, 200), (4, fresh)]
  last_days = [0, 4, 10, 11, 16].map(it => shelf_with(it, lots).reserve_lasts_through(today))
  expect last_days == [none, day(fresh), day(200), day(30), none]
}

test "lots with one date last together, and an empty or expired shelf doesn't last at all" {
  expect shelf_with(7, [(2, 5), (3, 30), (4, 30)]).reserve_lasts_through(today) == day(30)
  expect shelf_with(7, [(7, 0)]).reserve_lasts_through(today) == today
  expect shelf_with(7, []).reserve_lasts_through(today) is none
  expect shelf_with(7, [(9, -1)]).reserve_lasts_through(today) is none
}

// ## The queue

fn with_orders(take shelf: Shelf, quantities: [Quantity]) -> Shelf {
  for number, quantity in quantities { shelf.join_queue(Ticket { number, quantity }) }
  shelf
}

fn standings(shelf: Shelf, date: Date) -> List<Standing> {
  List.filled_by(shelf.queue.size, place => shelf.standing(place, date))
}

test "an order that doesn't fit holds up a smaller one behind it" {
  shelf = with_orders(shelf_with(100, [(30, 20), (80, fresh)]), [6, 5, 1])
  expect standings(shelf, today) == [:released, :needs_replacements, :needs_replacements]
  expect shelf.released(today) == 6 and shelf.ready_now(today) == 0
  expect shelf.orderable(today) == 18 and shelf.to_buy(today) == 2
}

test "replacements release the waiting orders one by one, oldest first" {
  var shelf = with_orders(shelf_with(100, [(30, 20), (70, fresh)]), [6, 5])
  expect shelf.to_buy(today) == 11
  shelf.add_lot(Lot { id: "a", label: "", best_before: day(fresh), quantity: 10 })
  expect standings(shelf, today) == [:released, :needs_replacements] and shelf.to_buy(today) == 1
  shelf.add_lot(Lot { id: "b", label: "", best_before: day(fresh), quantity: 1 })
  expect standings(shelf, today) == [:released, :released] and shelf.to_buy(today) == 0
}

test "nothing is bought for an order whose food has passed its date" {
  shelf = with_orders(shelf_with(100, [(20, 5), (8, 60), (90, fresh)]), [6, 5])
  expect standings(shelf, today) == [:released, :released]
  expect standings(shelf, day(6)) == [:needs_replacements, :needs_aging_food]
  expect shelf.to_buy(day(6)) == 2 + 6
}

test "replacements that are themselves aging release the same orders, and give others their food" {
  var shelf = with_orders(shelf_with(13, [(6, 20), (10, fresh)]), [6, 3])
  expect standings(shelf, today) == [:needs_replacements, :needs_aging_food]
  shelf.add_lot(Lot { id: "a", label: "", best_before: day(30), quantity: shelf.to_buy(today) })
  expect standings(shelf, today) == [:released, :needs_replacements] and shelf.to_buy(today) == 3
}

test "an empty shelf needs its whole reserve" {
  shelf = shelf_with(40, [])
  expect shelf.to_buy(today) == 40 and shelf.orderable(today) == 0 and shelf.released(today) == 0
}

// ## Picking

fn picked(shelf: Shelf, place: Size, date: Date) -> List<Text> {
  shelf.picks(place, date).map(pick => "{pick.quantity} of lot {pick.id}")
}

test "the oldest order gets the earliest lot that isn't past its date" {
  shelf = with_orders(shelf_with(0, [(9, 60), (7, -1), (4, 10)]), [3, 5, 2])
  expect picked(shelf, 0, today) == ["3 of lot 10"]
  expect picked(shelf, 1, today) == ["1 of lot 10", "4 of lot 60"]
  expect picked(shelf, 2, today) == ["2 of lot 60"]
  expect picked(shelf, 0, day(11)) == ["3 of lot 60"]
}

test "a lot is set aside for released orders, and only what nobody has ordered is offered" {
  shelf = with_orders(shelf_with(14, [(7, -1), (4, 10), (9, 60), (7, fresh)]), [3, 2, 4])
  expect List.filled_by(4, index => shelf.set_aside(index, today)) == [0, 4, 1, 0]
  expect shelf.unclaimed(today).map(lot => "{lot.quantity} of lot {lot.id}") == ["4 of lot 60"]
}

test "collecting a newer order first leaves the older one its lot" {
  var shelf = with_orders(shelf_with(0, [(4, 10), (4, 60)]), [3, 5])
  if shelf.queue.size == 2 and shelf.is_released(1, today) { shelf.hand_over(1, today) }
  expect shelf.lots.map(lot => "{lot.quantity} of lot {lot.id}") == ["3 of lot 10"]
  expect picked(shelf, 0, today) == ["3 of lot 10"]
}

// ## Against a plain model

type Few = Int where 1 <= it <= 9
type DaysLeft = Int where -30 <= it <= 150

// Goes through the orders as a storekeeper would, moving one unit at a time. A unit is the days
// that it has left. Returns the units of each order that's released.
fn release_by_hand(minimum: Int, lots: [(Few, DaysLeft)], orders: [Few]) -> List<List<Int>> {
  var units = lots.flat_map(((quantity, days)) => List.filled(quantity, Int(days)))
  units.retain(days => days >= 0)
  units.sort()

  var released = List<List<Int>>()
  for quantity in orders {
    var basket = List<Int>()
    while basket.size < quantity {
      if units.size <= minimum or units[0] > 90 { return released }
      basket.push(units.remove(0))
    }

    released.push(basket)
  }

  released
}

test "orders are released as they would be by hand" (
  minimum: Few,
  lots: List<(Few, DaysLeft)>,
  orders: List<Few>,
) {
  shelf = with_orders(
    shelf_with(minimum, lots.map(((n, days)) => (Quantity(n), Int(days)))),
    orders.map(n => Quantity(n)),
  )
  var released = List<List<Int>>()
  for place in 0..orders.size {
    if not shelf.is_released(place, today) { continue }
    released.push(shelf.picks(place, today).flat_map(pick => {
      List.filled(pick.quantity, time.days_between(today, pick.best_before))
    }))
  }

  expect released == release_by_hand(minimum, lots, orders)
  expect shelf.released(today) == released.sum(basket => basket.size)
  expect shelf.unclaimed(today).sum(lot => Int(lot.quantity)) == shelf.orderable(today)
}
