// The stock book, as a storekeeper reads it.
import fields
import text_search
import time { Date }
import extra/data_table { Query, ServerPage }
import server/backend { Staff }
import ./access
import ./account
import ./book { Cause, Cut, Extension, Lapse, Line, TermsChange }
import ./food { Unit }
import ./japan
import ./slips
import ./slips { ListedOrder }
import ./state { database, State }

pub data Sold { number: Int, household: Text, email: Text?, yen: Int }
pub data CutOrder { number: Int, household: Text, email: Text?, quantity: Cut }
pub data LapsedOrder { number: Int, household: Text, email: Text?, what: Lapse }
pub data ExtendedOrder { number: Int, household: Text, email: Text?, last_day: Extension }

// A lapse has no `keeper`.
pub data Entry {
  id: Text,
  at: Moment,
  keeper: Text?,
  keeper_email: Text?,
  food: Text,
  unit: Unit,
  cause: Cause,
  change: Int,
  best_before: Date?,
  sold: Sold?,
  cut: CutOrder?,
  lapse: LapsedOrder?,
  extension: ExtendedOrder?,
  terms: TermsChange?,
  unexpired: Int,
  minimum: Int,
}

pub Entry is fields.Fields

// Newest first. The search looks at the food, the household and the storekeeper.
export query page(staff: Staff, query: Query) -> ServerPage<Entry> {
  db = database.state()  // A query that takes `db` can't read the accounts.
  (words, causes) = (query.search_words(), query.filter_values("cause"))
  var entries = List<Entry>()
  for row in db.book.all().reversed() {
    line = row.value()
    if not causes.is_empty() and not causes.has(line.cause.name) { continue }
    shown = entry(db, staff, row.key(), line)
    if words.all(word => text_search.contains(searched_text(shown), word)) { entries.push(shown) }
  }

  query.page_of(entries)
}

fn searched_text(entry: Entry) -> Text {
  household = entry.sold?.household
    else entry.cut?.household
    else entry.lapse?.household
    else entry.extension?.household
    else ""
  email = entry.sold?.email
    else entry.cut?.email
    else entry.lapse?.email
    else entry.extension?.email
    else ""
  old_name = entry.terms?.before.name else ""
  keeper = entry.keeper else "Automatic 自動"  // as the page has it, in either language
  "{entry.food} {old_name} {keeper} {entry.keeper_email else ""} {household} {email}"
}

fn entry(db: State, staff: Staff, id: Str, line: Line) -> Entry {
  Line { at, unit, cause, change, best_before, unexpired, minimum, .. } = line
  var sold: Sold? = none, cut: CutOrder? = none
  var lapse: LapsedOrder? = none, extension: ExtendedOrder? = none
  if line.order_number is some(number) {
    ListedOrder { slip, household, email, .. } =
      slips.for_storekeeper(db, staff, number, japan.today(at))
    if cause is :handed_over { sold = Sold { number, household, email, yen: slip.total } }
    cut = line.cut.map(quantity => CutOrder { number, household, email, quantity })
    lapse = line.lapse.map(what => LapsedOrder { number, household, email, what })
    extension = line.extension.map(last_day => ExtendedOrder { number, household, email, last_day })
  }

  var keeper: Text? = none, keeper_email: Text? = none
  if cause is not :order_lapsed {
    keeper = account.name_of(db, line.keeper_id)
    keeper_email =
      access.email_of(staff, line.keeper_id) else panic("an account that's been used stays")
  }

  Entry {
    id,
    at,
    keeper,
    keeper_email,
    food: line.name,
    unit,
    cause,
    change,
    best_before,
    sold,
    cut,
    lapse,
    extension,
    terms: line.terms,
    unexpired,
    minimum,
  }
}
