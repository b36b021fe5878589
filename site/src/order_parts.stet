// The parts of an order that its household and the storekeeper both see.
import calls
import locale
import messages
import time { Date }
import widgets/dialog
import widgets/toasts
import ../../src/food { Quantity }
import ../../src/order { LapseReason }
import ../../src/orders
import ../../src/slips { Slip, Status }
import ./layout { Field }
import ./outages { holding }
import ./words { amount }

table Say                    | text: Literal? {
  released                   | `Ready to collect`
  needs_replacements         | `Waiting for replacements`
  needs_aging_food           | `Not enough on sale`
  handed_over                | `Handed over`
  canceled                   | `Canceled`
  lapsed                     | `Lapsed`
  not_collected              | `Not collected`
  order_number(number: Int)  | `Order {number}`
  best_before(date: Text)    | `Best before {date}`
  dated_early(date: Text)    | `Has food dated {date}, before the last day.`
  reduce                     | `Reduce`
  reduce_order(number: Int)  | `Reduce order {number}`
  keeps_place                | `The order keeps its place in the queue.`
  new_quantity               | `New quantity`
  save                       | `Save`
  cancel                     | `Cancel`
  cancel_order(number: Int)  | `Cancel order {number}`
  ask_to_cancel(number: Int) | `Cancel order {number}?`
  loses_place                | `It loses its place, and its food goes to the next in the queue.`
  cancel_it                  | `Cancel the order`
  keep_it                    | `Keep it as it is`
  is_ready(number: Int)      | `Order {number} is ready to collect.`
  is_queued(number: Int)     | `Order {number} is in the queue.`
}

Say is translated

pub fn order_title(slip: Slip) -> Text { say(:order_number(slip.number)) }

// Says how a new order stands. That may not be what the form showed, if someone else ordered first.
pub fn announce(slip: Slip) {
  if slip.status is :released {
    toasts.show(say(:is_ready(slip.number)), kind: :success)
  } else {
    toasts.show(say(:is_queued(slip.number)))
  }
}

fn status_name(status: Status) -> Text {
  match status {
    :released => say(:released)
    :needs_replacements => say(:needs_replacements)
    :needs_aging_food => say(:needs_aging_food)
    :handed_over => say(:handed_over)
    :canceled => say(:canceled)
    :lapsed => say(:lapsed)
  }
}

pub fn reason_name(reason: LapseReason) -> Text {
  match reason {
    :not_collected => say(:not_collected)
    :not_enough_on_sale => say(:needs_aging_food)
  }
}

pub view StatusBadge(status: Status) {
  <span
    class="badge"
    class.success={status is :released}
    class.warning={status is :needs_replacements}
    class.danger={status is :needs_aging_food}
  >
    {status_name(status)}
  </span>
}

// Which lots the order comes from.
pub view Picks(slip: Slip) {
  <ul class="lot-lines">
    for pick in slip.picks {
      <li>
        <div>
          {say(:best_before(locale.date(pick.best_before)))}
          if not pick.label.is_blank() { <small>{pick.label}</small> }
        </div>
        <b>{amount(pick.quantity, slip.product.unit)}</b>
      </li>
    }
  </ul>
}

// Once that food has passed its date, the order may no longer be ready.
pub view EarlyFoodWarning(slip: Slip, last_day: Date?) {
  live earliest = slip.picks.map(it => it.best_before).min()

  if @earliest is some(date) and last_day is some(day) and date < day {
    <small class="warning dated-early">{say(:dated_early(locale.date(date)))}</small>
  }
}

// The buttons that reduce or cancel an open order.
pub view OrderChanges(slip: Slip) {
  live canceling = calls.deciding_on(slip)
  live held = holding(slip)
  live reducing = calls.deciding_on(@held.shown)
  var is_reducing = false

  fn reduce(quantity: Quantity) {
    await @held.send(() => await Server.orders.reduce(@reducing.seen, quantity))
  }

  if slip.quantity > 1 {
    <button
      class="ghost small"
      aria-label={say(:reduce_order(slip.number))}
      on.click={@is_reducing = true}
    >
      {say(:reduce)}
    </button>
  }
  <button
    class="ghost small"
    aria-label={say(:cancel_order(slip.number))}
    on.click={if await confirm_canceling(slip) { await Server.orders.cancel(@canceling.seen) }}
  >
    {say(:cancel)}
  </button>
  if @is_reducing {
    <dialog.Dialog aria-label={say(:reduce_order(slip.number))} on.close={@is_reducing = false}>
      <hgroup><h2>{say(:reduce_order(slip.number))}</h2><p>{say(:keeps_place)}</p></hgroup>
      <form
        on.submit={
          // allow(unchecked-edit): the quantity is only suggested, and the call has the slip as it was seen
          await reduce(form)
          @is_reducing = false
        }
      >
        <Field
          label={say(:new_quantity)}
          name="quantity"
          type="number"
          value="{@held.shown.quantity - 1}"
          required
        />
        <footer>
          <button type="button" on.click={@is_reducing = false}>{say(:keep_it)}</button>
          <button class="primary">{say(:save)}</button>
        </footer>
      </form>
    </dialog.Dialog>
  }
}

fn confirm_canceling(slip: Slip) -> Bool {
  await dialog.confirm(
    say(:ask_to_cancel(slip.number)),
    detail: say(:loses_place),
    accept: say(:cancel_it),
    decline: say(:keep_it),
    is_destructive: true,
  )
}
