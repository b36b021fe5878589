// The parts of an order that its household and the storekeeper both see.
import locale
import messages
import time { Date }
import widgets/toasts
import ../../src/order { LapseReason }
import ../../src/orders
import ../../src/slips { Slip, Status }
import ./layout
import ./words { amount }

table Say                   | text: Literal? {
  released                  | `Ready to collect`
  needs_replacements        | `Waiting for replacements`
  needs_aging_food          | `Not enough on sale`
  handed_over               | `Handed over`
  canceled                  | `Canceled`
  lapsed                    | `Lapsed`
  not_collected             | `Not collected`
  order_number(number: Int) | `Order {number}`
  best_before(date: Text)   | `Best before {date}`
  dated_early(date: Text)   | `Has food dated {date}, before the last day.`
  is_ready(number: Int)     | `Order {number} is ready to collect.`
  is_queued(number: Int)    | `Order {number} is in the queue.`
}

Say is translated

pub fn order_title(slip: Slip) -> Text { say(:order_number(slip.number)) }

// Says how a new order stands. That may not be what the form showed, if someone else ordered first.
pub fn announce(slip: Slip) {
  if slip.status is :released {
    toasts.show(say(:is_ready(slip.number)), kind: :success)
  } else {
    toasts.show(say(:is_queued(slip.number)))
  }
}

fn status_name(status: Status) -> Text {
  match status {
    :released => say(:released)
    :needs_replacements => say(:needs_replacements)
    :needs_aging_food => say(:needs_aging_food)
    :handed_over => say(:handed_over)
    :canceled => say(:canceled)
    :lapsed => say(:lapsed)
  }
}

pub fn reason_name(reason: LapseReason) -> Text {
  match reason {
    :not_collected => say(:not_collected)
    :not_enough_on_sale => say(:needs_aging_food)
  }
}

pub view StatusBadge(status: Status) {
  <span
    class="badge"
    class.success={status is :released}
    class.warning={status is :needs_replacements}
    class.danger={status is :needs_aging_food}
  >
    {status_name(status)}
  </span>
}

// Which lots the order comes from.
pub view Picks(slip: Slip) {
  <ul class="lot-lines">
    for pick in slip.picks {
      <li>
        <div>
          {say(:best_before(locale.date(pick.best_before)))}
          if not pick.label.is_blank() { <small>{pick.label}</small> }
        </div>
        <b>{amount(pick.quantity, slip.product.unit)}</b>
      </li>
    }
  </ul>
}

// Once that food has passed its date, the order may no longer be ready.
pub view EarlyFoodWarning(slip: Slip, last_day: Date?) {
  live earliest = slip.picks.map(it => it.best_before).min()

  if @earliest is some(date) and last_day is some(day) and date < day {
    <small class="warning dated-early">{say(:dated_early(locale.date(date)))}</small>
  }
}
