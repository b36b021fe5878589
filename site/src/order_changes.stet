// Reducing and canceling an open order, which its household and the storekeeper both can.
import calls
import messages
import widgets/dialog
import ../../src/food { Quantity }
import ../../src/orders
import ../../src/slips { Slip }
import ./layout { Field, FormDialog, FormFooter }
import ./outages { held_decision }

table Say                    | text: Literal? {
  reduce                     | `Reduce`
  reduce_order(number: Int)  | `Reduce order {number}`
  keeps_place                | `The order keeps its place in the queue.`
  new_quantity               | `New quantity`
  save                       | `Save`
  cancel                     | `Cancel`
  cancel_order(number: Int)  | `Cancel order {number}`
  ask_to_cancel(number: Int) | `Cancel order {number}?`
  loses_place                | `It loses its place, and its food goes to the next in the queue.`
  cancel_it                  | `Cancel the order`
  keep_it                    | `Keep it as it is`
}

Say is translated

// An order of 1 has no button, but its dialog stays while a reduction to 1 is in doubt.
pub view ReduceButton(slip: Slip) {
  live decision = held_decision(slip)
  live title = say(:reduce_order(slip.number))
  var is_reducing = false

  fn reduce(quantity: Quantity) {
    await @decision.send(seen => await Server.orders.reduce(seen, quantity))
  }

  if slip.quantity > 1 {
    <button class="ghost small" aria-label={@title} on.click={@is_reducing = true}>
      {say(:reduce)}
    </button>
  }
  if @is_reducing {
    <FormDialog title={@title} about={say(:keeps_place)} on.close={@is_reducing = false}>
      <form
        on.submit={
          // allow(unchecked-edit): the quantity is only suggested, and the call has the slip as it was seen
          await reduce(form)
          @is_reducing = false
        }
      >
        <Field
          label={say(:new_quantity)}
          name="quantity"
          type="number"
          value="{@decision.shown.quantity - 1}"
          required
        />
        <FormFooter submit={say(:save)} cancel={say(:keep_it)} on.cancel={@is_reducing = false}/>
      </form>
    </FormDialog>
  }
}

pub view CancelButton(slip: Slip) {
  live decision = calls.deciding_on(slip)

  <button
    class="ghost small"
    aria-label={say(:cancel_order(slip.number))}
    on.click={if await confirm_canceling(slip) { await Server.orders.cancel(@decision.seen) }}
  >
    {say(:cancel)}
  </button>
}

fn confirm_canceling(slip: Slip) -> Bool {
  await dialog.confirm(
    say(:ask_to_cancel(slip.number)),
    detail: say(:loses_place),
    accept: say(:cancel_it),
    decline: say(:keep_it),
    is_destructive: true,
  )
}
