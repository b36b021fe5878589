// Plays generated sale seasons against the real server, beside a storeroom that's kept by hand.
import calls { Edit }
import time
import extra/data_table { Query }
import server/scenarios { TestClient, move_clock, wait }
import ./account { signed_in }
import ./counter
import ./dates
import ./helpers {
  canceling, change_settings, deliver, events_in, extending, handing_over, lots_of, ordering,
  outlook_of, reducing, rice, selling, writing_off,
}
import ./history
import ./kinds { Settings }
import ./lots
import ./lots { LotDetails }
import ./main { play }
import ./orders
import ./slips { Slip, Status }
import ./food
import ./food { Quantity }
import ./sale

type Few = Int where 1 <= it <= 5
type Choice = Int where 0 <= it <= 7
type Days = Int where 1 <= it <= 3

type Step =
  | deliver(quantity: Few, days_left: Choice)
  | order(Few)
  | sell(Few)
  | hand_over(Choice)
  | cancel(Choice)
  | reduce_by_one(Choice)
  | redate(lot: Choice, days_left: Choice)
  | go_shopping
  | lose_one(Choice)
  | set_minimum(Choice)
  | set_collect_days(Days?)
  | extend(order: Choice, days_left: Choice)
  | next_day
  | set_clock_back

const sale_days = 3
const fresh_days = 6

// How an order stood when it was last looked at.
data Tag { status: Status = :needs_replacements, last_day: Int? = none }

// A unit is known by the day of its date. `orders` has the open ones' quantities, oldest first, and
// `tags` has one for each of them.
data ByHand {
  day: Int = 0,
  minimum: Int = 4,
  units: List<Int> = [],
  orders: List<Int> = [],
  sales: List<(Int, Int)> = [],  // each handover's day and quantity
  collect_days: Days? = none,
  tags: List<Tag> = [],
  lapses: List<(Int, Bool)> = [],  // each one's quantity, and whether it was ready
}

fn ByHand.in_date(self) -> List<Int> { @units.filter(date => date >= @day).sorted() }

// The units that go to each released order.
fn ByHand.baskets(self) -> List<List<Int>> {
  var left = @in_date(), baskets = List<List<Int>>()
  for quantity in @orders {
    if left.size - quantity < @minimum or left[quantity - 1] > @day + sale_days { break }
    baskets.push(copy left[..quantity])
    left.remove_range(0, quantity)
  }

  baskets
}

// What's left of the aging food once every order has had its turn.
fn ByHand.on_offer(self) -> List<Int> {
  aging = @in_date().filter(date => date <= @day + sale_days)
  copy aging[min(@orders.sum(), aging.size)..]
}

fn ByHand.with_plenty(self) -> ByHand {
  ByHand { ..self, units: @units + List.filled(@minimum + @orders.sum(), @day + fresh_days) }
}

// Buys one unit at a time, until the reserve is met and buying plenty would release no more.
fn ByHand.to_buy(self) -> Int {
  plenty = @with_plenty()
  var trial = copy self
  while trial.in_date().size < @minimum or trial.baskets().size < plenty.baskets().size {
    trial.units.push(@day + fresh_days)
  }

  trial.units.size - @units.size
}

// Tries one more order of each size.
fn ByHand.ready_now(self) -> Int {
  var most = 0
  while ByHand { ..self, orders: @orders + [most + 1] }.baskets().size > @orders.size { most += 1 }
  most
}

// Lets the days go by.
fn ByHand.reserve_lasts_through(self) -> Int? {
  var later = copy self
  while @minimum > 0 and later.in_date().size >= @minimum { later.day += 1 }
  if later.day > @day { later.day - 1 } else { none }
}

fn ByHand.status(self, place: Int) -> Status {
  if place < @baskets().size { return :released }
  if place < @with_plenty().baskets().size { :needs_replacements } else { :needs_aging_food }
}

// Tries a short order at each smaller size.
fn ByHand.room(self, place: Int) -> Int {
  var trial = copy self
  while trial.orders[place] > 0 and trial.status(place) is :needs_aging_food {
    trial.orders[place] -= 1
  }

  if trial.orders[place] < @orders[place] { trial.orders[place] } else { 0 }
}

// Returns the order's quantity.
fn ByHand.close(edit self, place: Int) -> Int {
  _ = @tags.remove(place)
  @orders.remove(place)
}

fn ByHand.lapse_overdue(edit self) {
  var place = 0
  while place < @orders.size {
    was_ready = @tags[place].status is :released
    is_overdue = (@tags[place].last_day else @day) < @day
    if is_overdue and (was_ready or @status(place) is :needs_aging_food) {
      quantity = @close(place)
      @lapses.push((quantity, was_ready))
    } else {
      place += 1
    }
  }
}

fn ByHand.retag(edit self) {
  for place in 0..@orders.size {
    status = @status(place)
    if status != @tags[place].status or @collect_days is none { @tags[place] = Tag { status } }
    if status is not :needs_replacements and @tags[place].last_day is none {
      @tags[place].last_day = @collect_days.map(days => @day + days)
    }
  }
}

fn ByHand.take_out(edit self, date: Int) { _ = @units.remove(@units.find(date) else never) }

fn units_of(lots: [food.Lot]) -> List<Int> {
  lots.flat_map(lot => List.filled(lot.quantity, time.days_between(dates.today, lot.best_before)))
}

fn open_slips(keeper: TestClient) -> List<Slip> {
  at_counter = keeper.send(Server.counter.open_orders())
  (at_counter.released + at_counter.waiting).map(it => it.slip).sorted_by(slip => slip.number)
}

fn take_step(keeper: TestClient, kind_id: Str, edit hand: ByHand, step: Step) {
  match step {
    :deliver(quantity, days_left) => {
      deliver(keeper, kind_id, quantity, hand.day + days_left)
      hand.units.grow_by(quantity, hand.day + days_left)
    }
    :order(quantity) => {
      aging = hand.in_date().count(date => date <= hand.day + sale_days)
      is_accepted = keeper.post_call(ordering(kind_id, quantity)).status() == 200
      expect is_accepted == (hand.orders.sum() + quantity <= aging)
      if is_accepted {
        hand.orders.push(quantity)
        hand.tags.push(Tag {})
      }
    }
    :sell(quantity) => sell(keeper, kind_id, edit hand, quantity)
    :hand_over(choice) => if not hand.orders.is_empty() {
      hand_over(keeper, edit hand, choice % hand.orders.size)
    }
    :cancel(choice) => if not hand.orders.is_empty() {
      keeper.send(canceling(open_slips(keeper)[choice % hand.orders.size]))
      _ = hand.close(choice % hand.orders.size)
    }
    :reduce_by_one(choice) => if hand.orders.get(choice) is some(quantity) and quantity > 1 {
      keeper.send(reducing(open_slips(keeper)[choice], quantity - 1))
      hand.orders[choice] -= 1
    }
    :redate(choice, days_left) => if lots_of(keeper, kind_id).get(choice) is some(lot) {
      date = hand.day + days_left - 1
      was = LotDetails { label: lot.label, best_before: lot.best_before, quantity: lot.quantity }
      _ = keeper.send(Server.lots.correct(kind_id, lot.id, Edit.of(was, LotDetails {
        ..was,
        best_before: dates.day(date),
      })))

      for unit in units_of([lot]) { hand.take_out(unit) }
      hand.units.grow_by(lot.quantity, date)
    }
    :go_shopping => if Quantity.of(hand.to_buy()) is some(quantity) {
      deliver(keeper, kind_id, quantity, hand.day + fresh_days)
      hand.units.grow_by(quantity, hand.day + fresh_days)
    }
    :lose_one(choice) => if lots_of(keeper, kind_id).get(choice) is some(lot) {
      keeper.send(writing_off(kind_id, lot, 1, loss: :thrown_away))
      hand.take_out(units_of([lot])[0])
    }
    :set_minimum(minimum) => {
      was = Settings {
        product: rice,
        minimum: hand.minimum,
        sale_days,
        collect_days: hand.collect_days,
      }

      _ = keeper.send(Server.kinds.change(kind_id, Edit.of(was, Settings { ..was, minimum })))
      hand.minimum = minimum
    }
    :set_collect_days(days) => {
      change_settings(keeper, kind_id, it => { it.collect_days = days })
      hand.collect_days = days
    }
    :extend(choice, days_left) => if not hand.orders.is_empty() {
      (place, day) = (choice % hand.orders.size, hand.day + days_left)
      is_accepted = keeper.post_call(extending(open_slips(keeper)[place], day)).status() == 200
      expect is_accepted == (hand.tags[place].last_day is some(last_day) and last_day < day)
      if is_accepted { hand.tags[place].last_day = day }
    }
    :next_day => {
      move_clock(24h)
      wait(10m)
      hand.day += 1
      hand.lapse_overdue()
    }
    :set_clock_back => {
      move_clock(-24h)
      wait(10m)
      hand.day -= 1
    }
  }

  hand.retag()
}

fn hand_over(keeper: TestClient, edit hand: ByHand, place: Int) {
  reply = keeper.post_call(handing_over(open_slips(keeper)[place]))
  baskets = hand.baskets()
  expect reply.status() == if place < baskets.size { 200 } else { 400 }
  if place >= baskets.size { return }

  for date in baskets[place] { hand.take_out(date) }
  quantity = hand.close(place)
  hand.sales.push((hand.day, quantity))
  expect hand.in_date().size >= hand.minimum
}

// It's an order that's handed over at once, or else nothing.
fn sell(keeper: TestClient, kind_id: Str, edit hand: ByHand, quantity: Few) {
  basket = ByHand { ..hand, orders: hand.orders + [quantity] }.baskets().get(hand.orders.size)
  slip = keeper.send(selling(kind_id, quantity)) catch e {
    expect e.kind is :invalid and basket is none
    return
  }

  expect units_of(slip.picks) == basket and slip.total == quantity * rice.sale_price
  for date in units_of(slip.picks) { hand.take_out(date) }
  hand.sales.push((hand.day, quantity))
  expect hand.in_date().size >= hand.minimum
}

fn check_the_storeroom(keeper: TestClient, kind_id: Str, hand: ByHand) {
  detail = keeper.send(Server.kinds.one(kind_id))
  (levels, baskets, in_date) = (detail.stock.levels, hand.baskets(), hand.in_date())
  expect units_of(detail.lots.map(it => it.lot)) == hand.units.sorted()
  expect levels.unexpired == in_date.size and levels.expired == hand.units.size - in_date.size
  expect levels.aging == in_date.count(date => date <= hand.day + sale_days)
  expect levels.released == baskets.sum(basket => basket.size)
  expect levels.shortfall == ByHand { ..hand, orders: [] }.to_buy()
  expect levels.unfillable == hand.orders[hand.with_plenty().baskets().size..].sum()
  expect levels.to_buy == hand.to_buy()
  expect levels.reserve_lasts_through == hand.reserve_lasts_through().map(it => dates.day(it))
  expect detail.lots.flat_map(it => List.filled(it.set_aside, hand.day + it.days_left))
    == baskets.flat_map(basket => basket)
}

fn check_the_counter(keeper: TestClient, hand: ByHand) {
  (at_counter, baskets) = (keeper.send(Server.counter.open_orders()), hand.baskets())
  expect (at_counter.released + at_counter.waiting).map(it => Int(it.slip.quantity)) == hand.orders
  expect at_counter.released.map(it => units_of(it.slip.picks)) == baskets
  expect at_counter.waiting.map(it => it.outlook.turn)
    == List.filled_by(hand.orders.size - baskets.size, i => i + 1)

  expect (at_counter.released + at_counter.waiting).map(it => (it.slip.status, it.outlook.last_day))
    == hand.tags.map(tag => (tag.status, tag.last_day.map(it => dates.day(it))))

  sold_today = hand.sales.filter(it => it.0 == hand.day)
  expect at_counter.today.orders == sold_today.size
  expect at_counter.today.yen == sold_today.sum(it => it.1) * rice.sale_price
}

fn check_the_advice(keeper: TestClient, hand: ByHand) {
  open = keeper.send(Server.orders.mine()).filter_map(it => outlook_of(it)).reversed()
  expect open.map(it => it.room) == List.filled_by(hand.orders.size, place => hand.room(place))
}

fn check_the_sale(keeper: TestClient, hand: ByHand) {
  offers = keeper.send(Server.sale.current()).offers
  expect offers.flat_map(offer => units_of(offer.lots)) == hand.on_offer()
  offer = offers.first() else return
  expect offer.orderable == hand.on_offer().size and offer.ready_now == hand.ready_now()
  expect offer.orders_waiting == hand.orders.size - hand.baskets().size
}

fn check_the_lapses(keeper: TestClient, hand: ByHand) {
  lines = keeper.send(Server.history.page(Query {}.with_filter("cause", "order_lapsed", true))).rows
  lapses = events_in(lines)
    .filter_map(it => if it is :lapsed(lapse) { some(lapse) } else { none })
    .reversed()
  expect lapses.map(it => (Int(it.quantity), it.reason is :not_collected)) == hand.lapses
}

// It starts with aging food and a queue, so that a few steps can reach a handover.
const opening: List<Step> = [:deliver(3, 1), :deliver(5, 3), :order(2), :order(2), :order(1)]

fn play_season(steps: [Step]) {
  play(() => {
    keeper = signed_in("admin")
    var hand = ByHand {}
    kind_id =
      keeper.send(Server.kinds.add(Settings { product: rice, minimum: hand.minimum, sale_days }))
    for step in opening + steps {
      take_step(keeper, kind_id, edit hand, step)
      check_the_storeroom(keeper, kind_id, hand)
      check_the_counter(keeper, hand)
      check_the_advice(keeper, hand)
      check_the_sale(keeper, hand)
    }

    check_the_lapses(keeper, hand)
  })
}

test "the server keeps the same storeroom as a careful person would" (steps: [Step; 20])
    with scenarios {
  set_time_limit(5m)
  play_season(steps)
}

// There's food to spare beside the queue, so most of these seasons have sales that are accepted.
test "the server sells the same food on the spot as a careful person would" (
  steps: [(Step, Few); 8],
) with scenarios {
  set_time_limit(5m)
  var season: List<Step> = [:deliver(5, 2), :deliver(5, 3), :deliver(5, 7)]
  for (step, quantity) in steps { season += [step, Step.sell(quantity)] }
  play_season(season)
}

// A day passes after every third step, so most of these seasons reach a last day.
test "the server lapses the same orders as a careful person would" (days: Days, steps: [Step; 15])
    with scenarios {
  set_time_limit(5m)
  var season: List<Step> = [:set_collect_days(days), :order(3)]
  for three in steps.chunks(3) { season += three + [Step.next_day] }
  play_season(season)
}
