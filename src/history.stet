// The stock book, as a storekeeper reads it.
import fields
import text_search
import time { Date }
import extra/data_table { Query, ServerPage }
import server/backend { Staff }
import ./access
import ./account
import ./book { Cause, Cut, Line, TermsChange }
import ./food { Unit }
import ./japan
import ./slips
import ./slips { ListedOrder }
import ./state { database, State }

pub data Sold { number: Int, household: Text, email: Text?, yen: Int }
pub data CutOrder { number: Int, household: Text, email: Text?, quantity: Cut }

pub data Entry {
  id: Text,
  at: Moment,
  keeper: Text,
  keeper_email: Text,
  food: Text,
  unit: Unit,
  cause: Cause,
  change: Int,
  best_before: Date?,
  sold: Sold?,
  cut: CutOrder?,
  terms: TermsChange?,
  unexpired: Int,
  minimum: Int,
}

pub Entry is fields.Fields

// Newest first. The search looks at the food, the household and the storekeeper.
export query page(staff: Staff, query: Query) -> ServerPage<Entry> {
  db = database.state()  // A query that takes `db` can't read the accounts.
  (words, causes) = (query.search_words(), query.filter_values("cause"))
  var entries = List<Entry>()
  for row in db.book.all().reversed() {
    line = row.value()
    if not causes.is_empty() and not causes.has(line.cause.name) { continue }
    shown = entry(db, staff, row.key(), line)
    if words.all(word => text_search.contains(searched_text(shown), word)) { entries.push(shown) }
  }

  query.page_of(entries)
}

fn searched_text(entry: Entry) -> Text {
  household = entry.sold?.household else entry.cut?.household else ""
  email = entry.sold?.email else entry.cut?.email else ""
  old_name = entry.terms?.before.name else ""
  "{entry.food} {old_name} {entry.keeper} {entry.keeper_email} {household} {email}"
}

fn entry(db: State, staff: Staff, id: Str, line: Line) -> Entry {
  Line { at, unit, cause, change, best_before, unexpired, minimum, .. } = line
  var sold: Sold? = none, cut: CutOrder? = none
  if line.order_number is some(number) {
    ListedOrder { slip, household, email, .. } =
      slips.for_storekeeper(db, staff, number, japan.today(at))
    match line.cut {
      some(quantity) => cut = CutOrder { number, household, email, quantity }
      none => sold = Sold { number, household, email, yen: slip.total }
    }
  }

  keeper = account.name_of(db, line.keeper_id)
  keeper_email =
    access.email_of(staff, line.keeper_id) else panic("an account that's been used stays")
  Entry {
    id,
    at,
    keeper,
    keeper_email,
    food: line.name,
    unit,
    cause,
    change,
    best_before,
    sold,
    cut,
    terms: line.terms,
    unexpired,
    minimum,
  }
}
