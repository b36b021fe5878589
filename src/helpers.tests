// What the scenes share for calling the server, and page_helpers.tests has what they share for the
// page. A scene starts on 2027-03-01, at six in the evening in Japan.
import calls { Edit, ExportCall, Seen }
import time
import extra/data_table { Query }
import server/scenarios { Checkpoint, TestClient, checkpoint, wait }
import ./counter { Counter, Takings }
import ./dates { day }
import ./food { CollectDays, Count, Lot, Product, Quantity }
import ./history
import ./kinds { Settings }
import ./lots { Loss, LotDetails }
import ./orders { Listing }
import ./outlook { Outlook }
import ./slips { Closing, OwnOrder, Slip, Status }

pub const rice = Product {
  name: "Alpha rice",
  category: :rice,
  unit: :bag,
  usual_price: 400,
  sale_price: 150,
}

pub const water = Product {
  name: "Water, 2 L",
  category: :water,
  unit: :bottle,
  usual_price: 180,
  sale_price: 60,
}

// ## The storeroom

// Adds a kind whose lots go on sale with 90 days left, and returns its id. Each lot is given as its
// quantity and the days that it has left.
pub fn stock(
  keeper: TestClient,
  product: Product,
  minimum: Count,
  lots: [(Quantity, Int)],
  collect_days: CollectDays? = none,
) -> Text {
  kind_id = keeper.send(Server.kinds.add(Settings { product, minimum, collect_days }))
  for (quantity, days_left) in lots { deliver(keeper, kind_id, quantity, days_left) }
  kind_id
}

// Rice with a reserve of 10. Its usual lot is dated April 30.
pub fn stock_rice(
  keeper: TestClient,
  lots: [(Quantity, Int)] = [(20, 60)],
  collect_days: CollectDays? = 14,
) -> Text {
  stock(keeper, rice, 10, lots, collect_days: collect_days)
}

pub fn change_settings(keeper: TestClient, kind_id: Str, change: fn(edit Settings)) {
  was = keeper.send(Server.kinds.one(kind_id)).stock.settings
  var settings = copy was
  change(edit settings)
  _ = keeper.send(Server.kinds.change(kind_id, Edit.of(was, settings)))
}

pub fn deliver(
  keeper: TestClient,
  kind_id: Str,
  quantity: Quantity,
  days_left: Int,
  label: Str = "",
) {
  keeper.send(Server.lots.add(kind_id, LotDetails { label, best_before: day(days_left), quantity }))
}

pub fn lots_of(keeper: TestClient, kind_id: Str) -> List<Lot> {
  keeper.send(Server.kinds.one(kind_id)).lots.map(it => it.lot)
}

pub fn writing_off(
  kind_id: Str,
  lot: Lot,
  quantity: Quantity,
  loss: Loss = :used,
) -> ExportCall<()> {
  Server.lots.write_off(kind_id, Seen.of(lot), quantity, loss)
}

// `lot` counts from the earliest-dated one.
pub fn write_off(
  keeper: TestClient,
  kind_id: Str,
  quantity: Quantity,
  lot: Size = 0,
  loss: Loss = :used,
) {
  keeper.send(writing_off(kind_id, lots_of(keeper, kind_id)[lot], quantity, loss: loss))
}

pub fn bags_left(keeper: TestClient, kind_id: Str) -> Int {
  lots_of(keeper, kind_id).sum(lot => Int(lot.quantity))
}

// ## Orders
//
// A name that ends in "ing" gives a call, for any client to send.

pub fn ordering(kind_id: Str, quantity: Quantity, product: Product = rice) -> ExportCall<Slip> {
  Server.orders.place(Seen.of(Listing { kind_id, product }), quantity)
}

pub fn order_rice(home: TestClient, kind_id: Str, quantity: Quantity) -> Slip {
  home.send(ordering(kind_id, quantity))
}

pub fn ordering_on_paper(
  kind_id: Str,
  quantity: Quantity,
  neighbor: Str = "Mori",
) -> ExportCall<Slip> {
  Server.counter.order_on_paper(Seen.of(Listing { kind_id, product: rice }), neighbor, quantity)
}

pub fn selling(kind_id: Str, quantity: Quantity) -> ExportCall<Slip> {
  Server.counter.sell(Seen.of(Listing { kind_id, product: rice }), "Mori", quantity)
}

pub fn handing_over(slip: Slip) -> ExportCall<()> { Server.counter.hand_over(Seen.of(slip)) }

pub fn reducing(slip: Slip, quantity: Quantity) -> ExportCall<()> {
  Server.orders.reduce(Seen.of(slip), quantity)
}

pub fn canceling(slip: Slip) -> ExportCall<()> { Server.orders.cancel(Seen.of(slip)) }

// The new last day is counted from March 1.
pub fn extending(slip: Slip, days_ahead: Int) -> ExportCall<()> {
  Server.counter.extend(Seen.of(slip), day(days_ahead))
}

// ## Reading back

// Returns an earlier slip as it is now.
pub fn slip_of(home: TestClient, earlier: Slip) -> Slip {
  slips = home.send(Server.orders.mine()).map(it => it.slip)
  slips.first_where(it => it.number == earlier.number) else panic("it isn't theirs")
}

// Newest first.
pub fn statuses(home: TestClient) -> List<Status> {
  home.send(Server.orders.mine()).map(it => it.slip.status)
}

pub fn outlook_of(order: OwnOrder) -> Outlook? {
  if order.stage is :open(outlook) { outlook } else { none }
}

pub fn closing_of(order: OwnOrder) -> Closing? {
  if order.stage is :closed(closing) { closing } else { none }
}

// Newest first, each as "03-15", or as "" if the order has none.
pub fn last_days_of(home: TestClient) -> List<Text> {
  home.send(Server.orders.mine())
    .map(it => outlook_of(it)?.last_day.map(date => Text("{date}"[5..])) else "")
}

// Whether no order is open, and the day's takings are these.
pub fn has_only_taken(keeper: TestClient, orders: Int, yen: Int) -> Bool {
  keeper.send(Server.counter.open_orders())
    == Counter { released: [], waiting: [], today: Takings { orders, yen } }
}

// Newest first.
pub fn book_of(keeper: TestClient) -> List<history.Entry> {
  keeper.send(Server.history.page(Query {})).rows
}

// What each line that's about an order says happened to it.
pub fn events_in(lines: [history.Entry]) -> List<history.OrderEvent> {
  lines.filter_map(it => it.order?.event)
}

pub fn mails_to(name: Str, since: Checkpoint) -> List<Text> {
  since.outgoing_calls("MAIL {name}@example.com").map(it => it.body)
}

// ## Time

// How long it is until a time in Japan in 2027, such as "03-15 23:59".
pub fn time_until(when: Str) -> Duration {
  at = time.parse("2027-{when.replace(" ", "T")}:00+09:00") else panic("that isn't a time")
  Duration.from_ms(at.ms() - checkpoint().at)
}

// The server makes a round at least twice a day on the way, and each one of the last hour.
pub fn wait_until(when: Str) {
  if time_until(when) > 1h { wait(time_until(when) - 1h, jumps: 50) }
  wait(time_until(when))
}
