// Plays generated sale seasons against the real server, beside a storeroom that's kept by hand.
import calls { Edit, Seen }
import time
import server/scenarios { TestClient, move_clock }
import ./account { signed_in }
import ./counter
import ./helpers { deliver, lots_of, ordering, rice }
import ./kinds { Settings }
import ./lots
import ./main { play }
import ./orders
import ./slips { Slip }
import ./food
import ./shelf

type Few = Int where 1 <= it <= 5
type Choice = Int where 0 <= it <= 7

type Step =
  | deliver(quantity: Few, days_left: Choice)
  | order(Few)
  | hand_over(Choice)
  | cancel(Choice)
  | lose_one(Choice)
  | set_minimum(Choice)
  | next_day

const sale_days = 3

// A unit is known by the day of its date. `orders` has the open ones' quantities, oldest first.
data ByHand { day: Int = 0, minimum: Int = 4, units: List<Int> = [], orders: List<Int> = [] }

fn ByHand.in_date(self) -> List<Int> { @units.filter(date => date >= @day).sorted() }

// The units that go to each released order.
fn ByHand.baskets(self) -> List<List<Int>> {
  var left = @in_date(), baskets = List<List<Int>>()
  for quantity in @orders {
    if left.size - quantity < @minimum or left[quantity - 1] > @day + sale_days { break }
    baskets.push(copy left[..quantity])
    left.remove_range(0, quantity)
  }

  baskets
}

fn ByHand.take_out(edit self, date: Int) { _ = @units.remove(@units.find(date) else never) }

fn units_of(lots: [food.Lot]) -> List<Int> {
  lots.flat_map(lot => List.filled(lot.quantity, time.days_between(shelf.today, lot.best_before)))
}

fn open_slips(keeper: TestClient) -> List<Slip> {
  at_counter = keeper.send(Server.counter.open_orders())
  (at_counter.released + at_counter.waiting).map(it => it.slip).sorted_by(slip => slip.number)
}

fn take_step(keeper: TestClient, kind_id: Str, edit hand: ByHand, step: Step) {
  match step {
    :deliver(quantity, days_left) => {
      deliver(keeper, kind_id, quantity, hand.day + days_left)
      hand.units.grow_by(quantity, hand.day + days_left)
    }
    :order(quantity) => {
      aging = hand.in_date().count(date => date <= hand.day + sale_days)
      is_accepted = keeper.post_call(ordering(kind_id, quantity)).status() == 200
      expect is_accepted == (hand.orders.sum() + quantity <= aging)
      if is_accepted { hand.orders.push(quantity) }
    }
    :hand_over(choice) => if not hand.orders.is_empty() {
      hand_over(keeper, edit hand, choice % hand.orders.size)
    }
    :cancel(choice) => if not hand.orders.is_empty() {
      keeper.send(Server.orders.cancel(Seen.of(open_slips(keeper)[choice % hand.orders.size])))
      _ = hand.orders.remove(choice % hand.orders.size)
    }
    :lose_one(choice) => if lots_of(keeper, kind_id).get(choice) is some(lot) {
      keeper.send(Server.lots.write_off(kind_id, Seen.of(lot), 1, :thrown_away))
      hand.take_out(units_of([lot])[0])
    }
    :set_minimum(minimum) => {
      was = Settings { product: rice, minimum: hand.minimum, sale_days }
      _ = keeper.send(Server.kinds.change(kind_id, Edit.of(was, Settings { ..was, minimum })))
      hand.minimum = minimum
    }
    :next_day => {
      move_clock(24h)
      hand.day += 1
    }
  }
}

fn hand_over(keeper: TestClient, edit hand: ByHand, place: Int) {
  reply = keeper.post_call(Server.counter.hand_over(Seen.of(open_slips(keeper)[place])))
  baskets = hand.baskets()
  expect reply.status() == if place < baskets.size { 200 } else { 400 }
  if place >= baskets.size { return }

  for date in baskets[place] { hand.take_out(date) }
  _ = hand.orders.remove(place)
  expect hand.in_date().size >= hand.minimum
}

// It starts with aging food and a queue, so that a few steps can reach a handover.
const opening: List<Step> = [:deliver(3, 1), :deliver(5, 3), :order(2), :order(2), :order(1)]

test "the server keeps the same storeroom as a careful person would" (steps: [Step; 20])
    with scenarios {
  set_time_limit(2m)
  play(() => {
    keeper = signed_in("admin")
    var hand = ByHand {}
    kind_id =
      keeper.send(Server.kinds.add(Settings { product: rice, minimum: hand.minimum, sale_days }))
    for step in opening + steps {
      take_step(keeper, kind_id, edit hand, step)
      slips = open_slips(keeper)
      expect slips.map(slip => Int(slip.quantity)) == hand.orders
      expect slips.filter(it => it.status is :released).map(it => units_of(it.picks))
        == hand.baskets()
      expect units_of(lots_of(keeper, kind_id)) == hand.units.sorted()
    }
  })
}
