// The tests count days from this one.
pub const today = Date { year: 2027, month: 3, day: 1 }

pub fn day(days_ahead: Int) -> Date { today.plus_days(days_ahead) else never }

// Each lot is given as its quantity and the days that it has left, and has that number as its id.
pub fn shelf_with(minimum: Count, lots: [(Count, Int)]) -> Shelf {
  var shelf = Shelf { minimum, sale_days: 90 }
  for (quantity, days_left) in lots {
    shelf.add_lot(Lot { id: "{days_left}", label: "", best_before: day(days_left), quantity })
  }

  shelf
}

test "a lot is on sale from the start of its window through its best-before date" {
  lot = Lot { id: "", label: "", best_before: day(100), quantity: 1 }
  expect [9, 10, 100, 101].map(it => freshness(lot, day(it), 90))
    == [:fresh, :aging, :aging, :expired]
}

test "food past its date is neither on sale nor counted toward the reserve" {
  shelf = shelf_with(10, [(50, -1), (8, 0), (5, 400)])
  expect shelf.total() == 63 and shelf.unexpired(today) == 13
  expect shelf.aging(today) == 8 and shelf.spare(today) == 3
  expect shelf.unexpired(day(1)) == 5 and shelf.spare(day(1)) == 0
}

test "fresh food isn't spared, however much there is" {
  expect shelf_with(10, [(4, 30), (500, 400)]).spare(today) == 4
}

test "lots are kept in date order, however they're entered" {
  expect shelf_with(0, [(1, 30), (2, 10), (3, 30), (4, 20)]).lots.map(it => it.quantity)
    == [2, 4, 1, 3]
}
