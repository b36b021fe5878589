// How amounts, prices and dates are written on every screen.
import locale
import messages
import ../../src/food { Category, Unit }

table Say         | text: Literal? {
  bags(n: Int)    | `{n, plural, one {# bag} other {# bags}}`
  bottles(n: Int) | `{n, plural, one {# bottle} other {# bottles}}`
  cans(n: Int)    | `{n, plural, one {# can} other {# cans}}`
  packs(n: Int)   | `{n, plural, one {# pack} other {# packs}}`
  boxes(n: Int)   | `{n, plural, one {# box} other {# boxes}}`
  rice            | `Rice`
  water           | `Water`
  canned          | `Canned food`
  other           | `Something else`
}

Say is translated

// Gives "3 bags", for example.
pub fn amount(count: Int, unit: Unit) -> Text {
  match unit {
    :bag => say(:bags(count))
    :bottle => say(:bottles(count))
    :can => say(:cans(count))
    :pack => say(:packs(count))
    :box => say(:boxes(count))
  }
}

pub fn category_name(category: Category) -> Text {
  match category {
    :rice => say(:rice)
    :water => say(:water)
    :canned => say(:canned)
    :other => say(:other)
  }
}

pub fn yen(price: Int) -> Text { locale.money(price, "JPY") }
