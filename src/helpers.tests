// What the scenes share. A scene starts on 2027-03-01, at six in the evening in Japan.
import server/scenarios { TestClient }
import ./food { Count, Product, Quantity }
import ./kinds { Settings }
import ./lots { LotDetails }
import ./shelf { day }

pub const rice = Product {
  name: "Alpha rice",
  category: :rice,
  unit: :bag,
  usual_price: 400,
  sale_price: 150,
}

// Adds a kind whose lots go on sale with 90 days left, and returns its id. Each lot is given as its
// quantity and the days that it has left.
pub fn stock(
  keeper: TestClient,
  product: Product,
  minimum: Count,
  lots: [(Quantity, Int)],
) -> Text {
  kind_id = keeper.send(Server.kinds.add(Settings { product, minimum }))
  for (quantity, days_left) in lots { deliver(keeper, kind_id, quantity, days_left) }
  kind_id
}

pub fn deliver(keeper: TestClient, kind_id: Str, quantity: Quantity, days_left: Int) {
  keeper.send(Server.lots.add(kind_id, LotDetails {
    label: "",
    best_before: day(days_left),
    quantity,
  }))
}
