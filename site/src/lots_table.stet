// A kind's lots, earliest date first.
import locale
import messages
import extra/data_table
import ../../src/food { Lot }
import ../../src/kinds { KindDetail, LotStock }
import ./lot_forms { CorrectLotDialog, WriteOffDialog }
import ./words
import ./words { amount }

table Say                | text: Literal? {
  lots                   | `Lots`
  no_lots                | `There are no lots yet. Enter each one with its best-before date.`
  best_before            | `Best before`
  state                  | `State`
  label                  | `Label`
  quantity               | `Quantity`
  set_aside              | `Set aside`
  actions                | `Actions`
  fresh(date: Text)      | `On sale from {date}`
  aging(days_left: Text) | `On sale · {days_left}`
  correct                | `Correct`
  write_off              | `Write off`
}

Say is translated

pub view LotsTable(detail: KindDetail) {
  live unit = detail.stock.settings.product.unit
  live columns = [
    data_table.column("lot.best_before", say(:best_before)),
    data_table.column("freshness", say(:state), sortable: false),
    data_table.column("lot.label", say(:label), cell_class: "wrap"),
    data_table.column("lot.quantity", say(:quantity)),
    data_table.column("set_aside", say(:set_aside)),
    data_table.column("buttons", say(:actions), cell_class: "buttons", has_data: false),
  ]
  live table = data_table.table(detail.lots, it => it.lot.id, @columns)

  <data_table.Table table={@table} label={say(:lots)} empty={say(:no_lots)}>
    view cell(row, field) {
      match field {
        "lot.best_before" => <b>{locale.date(row.lot.best_before)}</b>
        "freshness" => <FreshnessBadge row={row} sale_days={detail.stock.settings.sale_days}/>
        "lot.label" => "{row.lot.label}"
        "lot.quantity" => "{amount(row.lot.quantity, @unit)}"
        "set_aside" => if row.set_aside > 0 { "{amount(row.set_aside, @unit)}" }
        else => <LotButtons kind_id={detail.stock.id} lot={row.lot}/>
      }
    }
  </data_table.Table>
  if @table.page_count > 1 { <data_table.Footer table={@table}/> }
}

view FreshnessBadge(row: LotStock, sale_days: Int) {
  match row.freshness {
    :expired => <span class="badge danger">{words.days_left(row.days_left)}</span>
    :aging => <span class="badge warning">{say(:aging(words.days_left(row.days_left)))}</span>
    :fresh => if row.lot.best_before.plus_days(-sale_days) is some(first_day) {
      <span class="badge">{say(:fresh(locale.date(first_day)))}</span>
    }
  }
}

view LotButtons(kind_id: Str, lot: Lot) {
  live date = locale.date(lot.best_before)
  var is_correcting = false
  var is_writing_off = false

  <div class="row">
    <button
      class="ghost small"
      aria-label="{say(:correct)}: {@date}"
      on.click={@is_correcting = true}
    >
      {say(:correct)}
    </button>
    <button
      class="ghost small"
      aria-label="{say(:write_off)}: {@date}"
      on.click={@is_writing_off = true}
    >
      {say(:write_off)}
    </button>
  </div>
  if @is_correcting {
    <CorrectLotDialog kind_id={kind_id} lot={lot} on.close={@is_correcting = false}/>
  }
  if @is_writing_off {
    <WriteOffDialog kind_id={kind_id} lot={lot} on.close={@is_writing_off = false}/>
  }
}
