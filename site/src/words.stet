// How amounts, prices and dates are written on every screen.
import locale
import messages
import ../../src/food { Category, Unit }

table Say           | text: Literal? {
  bags(n: Int)      | `{n, plural, one {# bag} other {# bags}}`
  bottles(n: Int)   | `{n, plural, one {# bottle} other {# bottles}}`
  cans(n: Int)      | `{n, plural, one {# can} other {# cans}}`
  packs(n: Int)     | `{n, plural, one {# pack} other {# packs}}`
  boxes(n: Int)     | `{n, plural, one {# box} other {# boxes}}`
  rice              | `Rice`
  water             | `Water`
  canned            | `Canned food`
  other             | `Something else`
  days_left(n: Int) | `{n, plural, =0 {Last day} one {# day left} other {# days left}}`
  past_its_date     | `Past its date`
}

Say is translated

// Gives "3 bags", for example.
pub fn amount(count: Int, unit: Unit) -> Text {
  match unit {
    :bag => say(:bags(count))
    :bottle => say(:bottles(count))
    :can => say(:cans(count))
    :pack => say(:packs(count))
    :box => say(:boxes(count))
  }
}

pub fn category_name(category: Category) -> Text {
  match category {
    :rice => say(:rice)
    :water => say(:water)
    :canned => say(:canned)
    :other => say(:other)
  }
}

pub fn yen(price: Int) -> Text { locale.money(price, "JPY") }

pub fn days_left(days: Int) -> Text {
  if days < 0 { say(:past_its_date) } else { say(:days_left(days)) }
}

const japan = "Asia/Tokyo"

pub fn day_of(at: Moment) -> Text { locale.moment_date(at, zone: japan) }
pub fn time_of(at: Moment) -> Text { locale.date_time(at, zone: japan) }
