// The storekeeper's tables of orders.
import calls
import locale
import messages
import time { Date }
import extra/data_table { Column, DataTable }
import widgets/dialog
import widgets/toasts
import ../../src/counter
import ../../src/slips { CounterOrder, Slip }
import ./layout { Field, FormDialog, FormFooter }
import ./order_changes { CancelButton, ReduceButton }
import ./order_parts { EarlyFoodWarning, Picks, StatusBadge, order_title }
import ./outages { held_decision }
import ./words
import ./words { amount, yen }

table Say                                | text: Literal? {
  household                              | `Household`
  food                                   | `Food`
  quantity                               | `Quantity`
  take_from                              | `Take from`
  price                                  | `Price`
  ordered_on                             | `Ordered`
  status                                 | `Status`
  last_day                               | `Last day`
  actions                                | `Actions`
  released_orders                        | `Orders to hand over`
  none_released                          | `Nobody has anything to collect.`
  waiting_orders                         | `Waiting orders`
  none_waiting                           | `Nobody is waiting.`
  hand_over                              | `Hand over`
  hand_over_order(number: Int)           | `Hand over order {number}`
  ask(amount: Text, food: Text, household: Text) | `Hand {amount} of {food} to {household}?`
  pick(amount: Text, date: Text)         | `{amount} dated {date}`
  instructions(picks: Text, total: Text) | `Take {picks}, and collect {total}. This can't be undone.`
  record_it                              | `Record the handover`
  recorded(number: Int)                  | `Order {number} has been handed over.`
  extend                                 | `Extend`
  extend_order(number: Int)              | `Extend order {number}`
  new_last_day                           | `New last day`
  extend_hint(date: Text)                | `Its last day is {date}. The new one can be up to 60 days from today.`
  save                                   | `Save`
}

Say is translated

// The columns that every table begins with.
fn first_columns() -> List<Column> {
  [
    data_table.column("household", say(:household), cell_class: "wrap", also_shows: [
      "slip.number", "email",
    ]),
    data_table.column("slip.product.name", say(:food), cell_class: "wrap"),
    data_table.column("slip.quantity", say(:quantity), searchable: false),
  ]
}

fn last_day_column() -> Column {
  data_table.column("outlook.last_day", say(:last_day), cell_class: "last-day", searchable: false)
}

fn id_of(order: CounterOrder) -> Text { "{order.slip.number}" }

pub view ReleasedTable(orders: List<CounterOrder>) {
  live columns = first_columns() + [
    data_table.column("picks", say(:take_from), has_data: false),
    data_table.column("slip.total", say(:price), searchable: false),
    last_day_column(),
    data_table.column("buttons", say(:actions), cell_class: "buttons", has_data: false),
  ]
  live table = data_table.table(orders, id_of, @columns)

  <DataTable
    table={@table}
    label={say(:released_orders)}
    empty={say(:none_released)}
    cell={OrderCell}
  />
}

pub view WaitingTable(orders: List<CounterOrder>) {
  live columns = first_columns() + [
    data_table.column("placed_at", say(:ordered_on), searchable: false),
    data_table.column("slip.status", say(:status), sortable: false, searchable: false),
    last_day_column(),
    data_table.column("buttons", say(:actions), cell_class: "buttons", has_data: false),
  ]
  live table = data_table.table(orders, id_of, @columns)

  <DataTable
    table={@table}
    label={say(:waiting_orders)}
    empty={say(:none_waiting)}
    cell={OrderCell}
  />
}

view OrderCell(order: CounterOrder, field: Text) {
  live slip = order.slip

  match field {
    "household" => <div>
      <b>{order.household}</b><small class="hint">{order_title(@slip)}</small>
      if order.email is some(email) { <small class="hint">{email}</small> }
    </div>
    "slip.product.name" => "{@slip.product.name}"
    "slip.quantity" => "{amount(@slip.quantity, @slip.product.unit)}"
    "slip.total" => "{yen(@slip.total)}"
    "slip.status" => <StatusBadge status={@slip.status}/>
    "picks" => <Picks slip={@slip}/>
    "placed_at" => "{words.day_of(order.placed_at)}"
    "outlook.last_day" => if order.outlook.last_day is some(date) {
      <div>{locale.date(date)}<EarlyFoodWarning slip={@slip} last_day={date}/></div>
    }
    else => <div class="order-buttons">
      if @slip.status is :released {
        <HandOverButton slip={@slip} household={order.household}/>
      }
      if order.outlook.last_day is some(date) { <ExtendButton slip={@slip} last_day={date}/> }
      <ReduceButton slip={@slip}/>
      <CancelButton slip={@slip}/>
    </div>
  }
}

view HandOverButton(slip: Slip, household: Str) {
  live decision = calls.deciding_on(slip)

  <button
    class="primary small"
    aria-label={say(:hand_over_order(slip.number))}
    on.click={
      if await confirm_handover(slip, household) {
        await Server.counter.hand_over(@decision.seen)
        toasts.show(say(:recorded(slip.number)), kind: :success)
      }
    }
  >
    {say(:hand_over)}
  </button>
}

fn confirm_handover(slip: Slip, household: Str) -> Bool {
  unit = slip.product.unit
  picks = slip.picks.map(it => say(:pick(amount(it.quantity, unit), locale.date(it.best_before))))
  await dialog.confirm(
    say(:ask(amount(slip.quantity, unit), slip.product.name, household)),
    detail: say(:instructions(locale.list(picks), yen(slip.total))),
    accept: say(:record_it),
  )
}

view ExtendButton(slip: Slip, last_day: Date) {
  live decision = held_decision(slip)
  live title = say(:extend_order(slip.number))
  var is_extending = false

  fn extend(last_day: Date) {
    await @decision.send(seen => await Server.counter.extend(seen, last_day))
  }

  <button class="ghost small" aria-label={@title} on.click={@is_extending = true}>
    {say(:extend)}
  </button>
  if @is_extending {
    <FormDialog title={@title} on.close={@is_extending = false}>
      <form
        on.submit={
          await extend(form)
          @is_extending = false
        }
      >
        <Field
          label={say(:new_last_day)}
          hint={say(:extend_hint(locale.date(last_day)))}
          name="last_day"
          type="date"
          required
        />
        <FormFooter submit={say(:save)} on.cancel={@is_extending = false}/>
      </form>
    </FormDialog>
  }
}
