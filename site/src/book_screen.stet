// The stock book, for the storekeeper's report to the association.
import locale
import messages
import extra/data_table { Column, DataTable, FilterOption, Query }
import ../../src/book { Cause, TermsChange }
import ../../src/food { CollectDays, Unit }
import ../../src/history { Entry, OrderNote }
import ./layout { Shell }
import ./order_parts { reason_name }
import ./words
import ./words { amount, category_name, yen }

table Say                                     | text: Literal? {
  stock_book                                  | `Stock book`
  about                                       | `Every change to the stock or to a kind's settings, every order that a storekeeper has reduced or canceled for someone else, and every lapse and extension. No line is ever changed or removed.`
  no_lines                                    | `Nothing has been recorded yet.`
  when                                        | `When`
  food                                        | `Food`
  cause                                       | `What happened`
  change                                      | `Change`
  in_date_after                               | `In date after`
  reserve                                     | `Reserve`
  received                                    | `Received`
  handed_over                                 | `Handed over`
  used                                        | `Used`
  thrown_away                                 | `Thrown away`
  corrected                                   | `Corrected`
  reserve_set                                 | `Reserve set`
  settings_changed                            | `Settings changed`
  order_reduced                               | `Order reduced`
  order_canceled                              | `Order canceled`
  order_lapsed                                | `Order lapsed`
  order_extended                              | `Order extended`
  automatic                                   | `Automatic`
  lot(date: Text)                             | `Lot dated {date}`
  sold(number: Int, household: Text, price: Text) | `Order {number}, {household}, {price}`
  reduced(number: Int, household: Text, before: Text, after: Text) | `Order {number}, {household}, from {before} to {after}`
  closed(number: Int, household: Text, amount: Text) | `Order {number}, {household}, {amount}`
  extended(number: Int, household: Text, before: Text, after: Text) | `Order {number}, {household}, last day from {before} to {after}`
  new_name(before: Text, after: Text)         | `Name from “{before}” to “{after}”`
  new_category(before: Text, after: Text)     | `Category from {before} to {after}`
  new_usual_price(before: Text, after: Text)  | `Usual price from {before} to {after}`
  new_sale_price(before: Text, after: Text)   | `Sale price from {before} to {after}`
  new_sale_days(before: Int, after: Int)      | `Days on sale from {before} to {after}`
  new_collect_days(before: Text, after: Text) | `Days to collect from {before} to {after}`
  days(n: Int)                                | `{n}`
  blank                                       | `blank`
}

Say is translated

fn cause_name(cause: Cause) -> Text {
  match cause {
    :received => say(:received)
    :handed_over => say(:handed_over)
    :used => say(:used)
    :thrown_away => say(:thrown_away)
    :corrected => say(:corrected)
    :reserve_set => say(:reserve_set)
    :settings_changed => say(:settings_changed)
    :order_reduced => say(:order_reduced)
    :order_canceled => say(:order_canceled)
    :order_lapsed => say(:order_lapsed)
    :order_extended => say(:order_extended)
  }
}

fn book_columns() -> List<Column> {
  causes = Cause.all.map(it => FilterOption { value: it.name, label: cause_name(it) })
  [
    data_table.column("food", say(:food), sortable: false, cell_class: "wrap"),
    data_table.column("at", say(:when), sortable: false),
    data_table.column("cause", say(:cause), sortable: false, options: causes, cell_class: "wrap"),
    data_table.column("change", say(:change), sortable: false),
    data_table.column("unexpired", say(:in_date_after), sortable: false),
    data_table.column("minimum", say(:reserve), sortable: false),
  ]
}

fn query_of(search: Str, filter: Str, sort: Str, page: Int, page_size: Int) -> Query {
  Query { search, filter, sort, page, page_size }
}

view BookScreen(
  edit search: Text = "",
  edit filter: Text = "",
  edit sort: Text = "",
  edit page: Int = 1,
  edit page_size: Int = 25,
) at "/book" in Shell {
  // An awaited query can only use the view's parameters, and not `@query`.
  live found = await Server.history.page(query_of(@search, @filter, @sort, @page, @page_size))
  live query = query_of(@search, @filter, @sort, @page, @page_size)
  live columns = book_columns()
  live table = data_table.table(
    @found.rows,
    entry => entry.id,
    @columns,
    @query,
    server_total: @found.total,
    is_loading: @found.query != @query,
    on.query: (@search, @filter, @sort, @page, @page_size) = value.parts(),
  )

  <title>{say(:stock_book)}</title>
  <hgroup><h1>{say(:stock_book)}</h1><p>{say(:about)}</p></hgroup>
  <DataTable table={@table} label={say(:stock_book)} empty={say(:no_lines)} cell={EntryCell}/>
}

view EntryCell(entry: Entry, field: Text) {
  match field {
    "food" => <b>{entry.food}</b>
    "at" => <div>
      {words.time_of(entry.at)}
      <small class="hint">{entry.keeper else say(:automatic)}</small>
      if entry.keeper_email is some(email) { <small class="hint">{email}</small> }
    </div>
    "cause" => <div>
      {cause_name(entry.cause)}
      for i, note in notes(entry) key i { <small class="hint">{note}</small> }
    </div>
    "change" => if entry.change > 0 {
      <span class="success">"+{amount(entry.change, entry.unit)}"</span>
    } else if entry.change < 0 {
      "−{amount(-entry.change, entry.unit)}"
    }
    "unexpired" => <span class.danger={entry.unexpired < entry.minimum}>
      {locale.number(entry.unexpired)}
    </span>
    else => "{locale.number(entry.minimum)}"
  }
}

// What's shown under a line's cause.
fn notes(entry: Entry) -> List<Text> {
  if entry.terms is some(terms) { return changes_in(terms) }
  if entry.order is some(order) { return order_notes(order, entry.unit) }
  if entry.cause is :reserve_set { return [amount(entry.minimum, entry.unit)] }
  if entry.best_before is some(date) { [say(:lot(locale.date(date)))] } else { [] }
}

fn order_notes(order: OrderNote, unit: Unit) -> List<Text> {
  OrderNote { number, household, email, event } = order
  var lines: List<Text> = match event {
    :sold(price) => [say(:sold(number, household, yen(price)))]
    :cut(cut) if cut.after == 0 => [say(:closed(number, household, amount(cut.before, unit)))]
    :cut(cut) => [
      say(:reduced(number, household, amount(cut.before, unit), amount(cut.after, unit))),
    ]
    :lapsed(lapse) => [
      say(:closed(number, household, amount(lapse.quantity, unit))),
      reason_name(lapse.reason),
    ]
    :extended(day) => [
      say(:extended(number, household, locale.date(day.before), locale.date(day.after))),
    ]
  }

  if email is some(address) { lines.push(address) }
  lines
}

fn changes_in(terms: TermsChange) -> List<Text> {
  TermsChange { before, after } = terms
  var changes = List<Text>()
  if before.name != after.name { changes.push(say(:new_name(before.name, after.name))) }
  if before.category != after.category {
    changes.push(say(:new_category(category_name(before.category), category_name(after.category))))
  }

  if before.usual_price != after.usual_price {
    changes.push(say(:new_usual_price(yen(before.usual_price), yen(after.usual_price))))
  }

  if before.sale_price != after.sale_price {
    changes.push(say(:new_sale_price(yen(before.sale_price), yen(after.sale_price))))
  }

  if before.sale_days != after.sale_days {
    changes.push(say(:new_sale_days(before.sale_days, after.sale_days)))
  }

  if before.collect_days != after.collect_days {
    changes.push(
      say(:new_collect_days(days_or_blank(before.collect_days), days_or_blank(after.collect_days)))
    )
  }

  changes
}

fn days_or_blank(days: CollectDays?) -> Text {
  if days is some(count) { say(:days(count)) } else { say(:blank) }
}
