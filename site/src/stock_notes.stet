// What a storekeeper should know about a kind, beside its figures.
import icons { Icon }
import locale
import messages
import ../../src/kinds { KindStock }
import ./words { amount }

table Say                   | text: Literal? {
  expired(amount: Text)     | `Past its date, and not counted: {amount}`
  unfillable(amount: Text)  | `Ordered, but waiting for more to go on sale: {amount}. Buying won't release these.`
  lasts_until(date: Text)   | `If nothing is bought, the reserve holds through {date}.`
  for_reserve(amount: Text) | `{amount} to restore the reserve`
  for_queue(amount: Text)   | `{amount} to clear the queue`
}

Say is translated

// Says what the food on the shopping list is for.
pub fn reasons_to_buy(stock: KindStock) -> Text {
  (levels, unit) = (stock.levels, stock.settings.product.unit)
  for_queue = levels.to_buy - levels.shortfall
  var reasons = List<Text>()
  if levels.shortfall > 0 {
    reasons.push(say(:for_reserve(amount(levels.shortfall, unit))))
  }

  if for_queue > 0 { reasons.push(say(:for_queue(amount(for_queue, unit)))) }
  reasons.join(" + ")
}

pub view StockNotes(stock: KindStock) {
  live levels = stock.levels
  live unit = stock.settings.product.unit

  <ul class="stock-notes">
    if @levels.expired > 0 {
      <li class="danger">
        <Icon name={icons.calendar_x}/>{say(:expired(amount(@levels.expired, @unit)))}
      </li>
    }
    if @levels.unfillable > 0 {
      <li class="warning">
        <Icon name={icons.triangle_alert}/>{say(:unfillable(amount(@levels.unfillable, @unit)))}
      </li>
    }
    if @levels.reserve_lasts_through is some(last_day) {
      <li class={if @levels.is_reserve_ending { "warning" } else { "muted" }}>
        <Icon
          name={if @levels.is_reserve_ending { icons.triangle_alert } else { icons.shield_check }}
        />
        {say(:lasts_until(locale.date(last_day)))}
      </li>
    }
  </ul>
}
