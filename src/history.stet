// The stock book, as a storekeeper reads it.
import fields
import text_search
import time { Date }
import extra/data_table { Query, ServerPage }
import server/backend { Staff }
import ./access
import ./account
import ./book { Cause, Cut, Extension, Lapse, Line, TermsChange }
import ./food { Unit }
import ./order { Order }
import ./state { database, State }

pub type OrderEvent = sold(yen: Int) | cut(Cut) | lapsed(Lapse) | extended(Extension)

// The order that a line is about, and what happened to it. An order on paper has no `email`.
pub data OrderNote { number: Int, household: Text, email: Text?, event: OrderEvent }

// A lapse has no `keeper`.
pub data Entry {
  id: Text,
  at: Moment,
  keeper: Text?,
  keeper_email: Text?,
  food: Text,
  unit: Unit,
  cause: Cause,
  change: Int,
  best_before: Date?,
  order: OrderNote?,
  terms: TermsChange?,
  unexpired: Int,
  minimum: Int,
}

pub Entry is fields.Fields

// Newest first. The search looks at the food, the household and the storekeeper.
export query page(staff: Staff, query: Query) -> ServerPage<Entry> {
  db = database.state()  // A query that takes `db` can't read the accounts.
  (words, causes) = (query.search_words(), query.filter_values("cause"))
  var entries = List<Entry>()
  for row in db.book.all().reversed() {
    line = row.value()
    if not causes.is_empty() and not causes.has(line.cause.name) { continue }
    shown = entry(db, staff, row.key(), line)
    if words.all(word => text_search.contains(searched_text(shown), word)) { entries.push(shown) }
  }

  query.page_of(entries)
}

fn searched_text(entry: Entry) -> Text {
  (household, email) = (entry.order?.household else "", entry.order?.email else "")
  old_name = entry.terms?.before.name else ""
  keeper = entry.keeper else "Automatic 自動"  // as the page has it, in either language
  "{entry.food} {old_name} {keeper} {entry.keeper_email else ""} {household} {email}"
}

fn entry(db: State, staff: Staff, id: Str, line: Line) -> Entry {
  Line { at, unit, cause, change, best_before, unexpired, minimum, .. } = line
  var keeper: Text? = none, keeper_email: Text? = none
  if cause is not :order_lapsed {
    keeper = account.name_of(db, line.keeper_id)
    keeper_email =
      access.email_of(staff, line.keeper_id) else panic("an account that's been used stays")
  }

  Entry {
    id,
    at,
    keeper,
    keeper_email,
    food: line.name,
    unit,
    cause,
    change,
    best_before,
    order: order_note(db, staff, line),
    terms: line.terms,
    unexpired,
    minimum,
  }
}

fn order_note(db: State, staff: Staff, line: Line) -> OrderNote? {
  number = try line.order_number
  (owner, order) = access.order(db, access.storekeeper(staff), number)
  OrderNote {
    number,
    household: order.household(db, owner),
    email: access.email_of(staff, owner),
    event: event_of(line, order),
  }
}

fn event_of(line: Line, order: Order) -> OrderEvent {
  if line.cause is :handed_over { return :sold(order.total()) }
  if line.cut is some(cut) { return :cut(cut) }
  if line.lapse is some(lapse) { return :lapsed(lapse) }
  :extended(line.extension else panic("the rules allow no other line about an order"))
}
