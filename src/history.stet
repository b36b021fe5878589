// The stock book, as a storekeeper reads it.
import fields
import text_search
import time { Date }
import extra/data_table { Query, ServerPage }
import server/backend { Staff }
import ./access { Viewer }
import ./account
import ./book { Cause, Line }
import ./food { Unit }
import ./japan
import ./slips
import ./state { State }

pub data Sold { number: Int, household: Text, yen: Int }

pub data Entry {
  id: Text,
  at: Moment,
  keeper: Text,
  food: Text,
  unit: Unit,
  cause: Cause,
  change: Int,
  best_before: Date?,
  sold: Sold?,
  unexpired: Int,
  minimum: Int,
}

pub Entry is fields.Fields

// Newest first. The search looks at the food, the household and the storekeeper.
export query page(staff: Staff, db: State, query: Query) -> ServerPage<Entry> {
  viewer = access.storekeeper(staff)
  (words, causes) = (query.search_words(), query.filter_values("cause"))
  var entries = List<Entry>()
  for row in db.book.all().reversed() {
    line = row.value()
    if not causes.is_empty() and not causes.has(line.cause.name) { continue }
    shown = entry(db, viewer, row.key(), line)
    if words.all(word => text_search.contains(searched_text(shown), word)) { entries.push(shown) }
  }

  query.page_of(entries)
}

fn searched_text(entry: Entry) -> Text {
  "{entry.food} {entry.keeper} {entry.sold?.household else ""}"
}

fn entry(db: State, viewer: Viewer, id: Str, line: Line) -> Entry {
  Line { at, unit, cause, change, best_before, unexpired, minimum, .. } = line
  sold = line.order_number.map(number => {
    order = slips.listed(db, viewer, number, japan.today(at))
    Sold { number, household: order.household, yen: order.slip.total }
  })

  keeper = account.name_of(db, line.keeper_id)
  Entry {
    id,
    at,
    keeper,
    food: line.name,
    unit,
    cause,
    change,
    best_before,
    sold,
    unexpired,
    minimum,
  }
}
