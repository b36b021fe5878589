// The kinds of food that the association keeps, with their prices and reserves.
import calls
import unicode
import server/backend { Staff, Tx }
import ./food { Count, Product, SaleDays }
import ./shelf { Shelf }
import ./state { Kind, State }

// All that a storekeeper decides about a kind.
pub data Settings { product: Product, minimum: Count, sale_days: SaleDays = 90 }

pub data ListedKind { key id: Text, settings: Settings }

fn Settings.new(kind: Kind) -> Settings {
  Settings { product: kind.product, minimum: kind.shelf.minimum, sale_days: kind.shelf.sale_days }
}

export query list(_: Staff, db: State) -> List<ListedKind> {
  db.kinds.all().map(row => ListedKind { id: row.key(), settings: Settings(row.value()) })
}

export mutation add(_: Staff, edit db: State, edit tx: Tx, settings: Settings) -> Text {
  id = tx.new_id()
  check_name_is_free(db, id, settings.product.name)
  shelf = Shelf { minimum: settings.minimum, sale_days: settings.sale_days }
  db.kinds.insert(id, Kind { product: settings.product, shelf })
  id
}

// Two kinds with one name would split a reserve, and nobody could tell their orders apart.
fn check_name_is_free(db: State, id: Str, name: Str) {
  for row in db.kinds.all() {
    if row.key() != id and unicode.name_key(row.value().product.name) == unicode.name_key(name) {
      fail calls.invalid("There's already a kind with that name.", field: "product.name")
    }
  }
}
