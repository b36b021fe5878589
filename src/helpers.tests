// What the scenes share. A scene starts on 2027-03-01, at six in the evening in Japan.
import calls { ExportCall, Seen }
import server/scenarios { TestClient }
import ./food { Count, Lot, Product, Quantity }
import ./kinds { Settings }
import ./lots { LotDetails }
import ./orders { Listing }
import ./people { invited }
import ./shelf { day }
import ./slips { Slip, Status }

pub const rice = Product {
  name: "Alpha rice",
  category: :rice,
  unit: :bag,
  usual_price: 400,
  sale_price: 150,
}

pub const water = Product {
  name: "Water, 2 L",
  category: :water,
  unit: :bottle,
  usual_price: 180,
  sale_price: 60,
}

// Adds a kind whose lots go on sale with 90 days left, and returns its id. Each lot is given as its
// quantity and the days that it has left.
pub fn stock(
  keeper: TestClient,
  product: Product,
  minimum: Count,
  lots: [(Quantity, Int)],
) -> Text {
  kind_id = keeper.send(Server.kinds.add(Settings { product, minimum }))
  for (quantity, days_left) in lots { deliver(keeper, kind_id, quantity, days_left) }
  kind_id
}

pub fn deliver(keeper: TestClient, kind_id: Str, quantity: Quantity, days_left: Int) {
  keeper.send(Server.lots.add(kind_id, LotDetails {
    label: "",
    best_before: day(days_left),
    quantity,
  }))
}

pub fn lots_of(keeper: TestClient, kind_id: Str) -> List<Lot> {
  keeper.send(Server.kinds.one(kind_id)).lots.map(it => it.lot)
}

pub fn household(name: Str) -> TestClient { invited(name).0 }

pub fn ordering(kind_id: Str, quantity: Quantity, product: Product = rice) -> ExportCall<Slip> {
  Server.orders.place(Seen.of(Listing { kind_id, product }), quantity)
}

pub fn order_rice(home: TestClient, kind_id: Str, quantity: Quantity) -> Slip {
  home.send(ordering(kind_id, quantity))
}

// Returns an earlier slip as it is now.
pub fn slip_of(home: TestClient, earlier: Slip) -> Slip {
  slips = home.send(Server.orders.mine()).map(it => it.slip)
  slips.first_where(it => it.number == earlier.number) else panic("it isn't theirs")
}

// Newest first.
pub fn statuses(home: TestClient) -> List<Status> {
  home.send(Server.orders.mine()).map(it => it.slip.status)
}
