// A household's own orders.
import locale
import messages
import ../../src/food { Unit }
import ../../src/orders
import ../../src/outlook { Outlook }
import ../../src/slips { Closing, OwnOrder }
import ./food_icon { FoodIcon }
import ./layout { Shell }
import ./order_changes { CancelButton, ReduceButton }
import ./order_parts { EarlyFoodWarning, Picks, StatusBadge, order_title, reason_name }
import ./pickup_notice { PickupNotice }
import ./words
import ./words { amount, yen }
import ../../src/pickup

table Say                                        | text: Literal? {
  my_orders                                      | `My orders`
  no_orders                                      | `You have no open orders.`
  see_the_sale                                   | `See what's on sale`
  to_collect                                     | `Ready to collect`
  to_pay                                         | `To pay at the handover`
  order_count(n: Int)                            | `{n, plural, one {# order} other {# orders}}`
  ahead(n: Int)                                  | `{n, plural, =0 {Yours is next} one {# order is ahead of yours} other {# orders are ahead of yours}}`
  once_restocked                                 | `It will be released once the reserve can spare it.`
  ran_short                                      | `Some of the food that was on sale has passed its date or been lost. You can wait for more to go on sale, or cancel.`
  collect_by(date: Text)                         | `Collect it by {date}, or it lapses.`
  reduce_to(room: Text)                          | `Reduce it to {room} or fewer.`
  reduce_by(room: Text, date: Text)              | `Reduce it to {room} or fewer by {date}. It lapses if there still isn't enough.`
  no_room                                        | `Reducing it won't help at present.`
  no_room_by(date: Text)                         | `Reducing it won't help at present. It lapses after {date} if there still isn't enough.`
  earlier                                        | `Earlier orders`
  by_storekeeper                                 | `Canceled by the storekeeper`
  reduced(date: Text, before: Text, after: Text) | `Reduced by the storekeeper on {date}, from {before} to {after}`
}

Say is translated

view MyOrdersScreen() at "/orders" in Shell {
  live notice = await Server.pickup.notice()
  live mine = await Server.orders.mine()
  live open = @mine.filter(order => order.stage is :open(_))
  live closed = @mine.filter(order => order.stage is :closed(_))
  live released = @open.filter(order => order.slip.status is :released)

  <title>{say(:my_orders)}</title>
  <h1>{say(:my_orders)}</h1>
  <PickupNotice notice={@notice}/>
  if @open.is_empty() {
    <div class="empty"><p>{say(:no_orders)}</p><a href="/">{say(:see_the_sale)}</a></div>
  }
  if not @released.is_empty() {
    <dl class="stats">
      <div><dt>{say(:to_collect)}</dt><dd>{say(:order_count(@released.size))}</dd></div>
      <div><dt>{say(:to_pay)}</dt><dd>{yen(@released.sum(order => order.slip.total))}</dd></div>
    </dl>
  }
  <ul class="cards">
    for order in @open.sorted_by(it => it.slip.status is not :released) key order.slip.number {
      if order.stage is :open(outlook) { <OpenOrderCard order={order} outlook={outlook}/> }
    }
  </ul>
  if not @closed.is_empty() {
    <section>
      <h2>{say(:earlier)}</h2>
      <ul class="list earlier">
        for order in @closed key order.slip.number {
          if order.stage is :closed(closing) { <ClosedOrderRow order={order} closing={closing}/> }
        }
      </ul>
    </section>
  }
}

fn what_to_do(outlook: Outlook, unit: Unit) -> Text? {
  last_day = outlook.last_day.map(it => locale.date(it))
  if outlook.standing is not :needs_aging_food { return say(:collect_by(try last_day)) }

  room = amount(outlook.room, unit)
  match (outlook.room >= 1, last_day) {
    (true, some(date)) => say(:reduce_by(room, date))
    (true, none) => say(:reduce_to(room))
    (false, some(date)) => say(:no_room_by(date))
    (false, none) => say(:no_room)
  }
}

view OpenOrderCard(order: OwnOrder, outlook: Outlook) {
  live slip = order.slip

  <li class="card stack order" class.is-ready={@slip.status is :released}>
    <div class="food-heading">
      <FoodIcon category={@slip.product.category}/>
      <div>
        <h2>{@slip.product.name}</h2>
        <p>"{amount(@slip.quantity, @slip.product.unit)} · {yen(@slip.total)}"</p>
      </div>
    </div>
    <p><StatusBadge status={@slip.status}/></p>
    if what_to_do(outlook, @slip.product.unit) is some(advice) {
      <div>
        <b class="last-day">{advice}</b><EarlyFoodWarning slip={@slip} last_day={outlook.last_day}/>
      </div>
    }
    match outlook.standing {
      :released => <Picks slip={@slip}/>
      :needs_aging_food => <p>{say(:ran_short)}</p>
      :needs_replacements => <p>
        <b>{say(:ahead(outlook.turn - 1))}</b><small class="hint">{say(:once_restocked)}</small>
      </p>
    }
    <Reductions order={order}/>
    <footer class="row">
      <small class="muted">"{order_title(@slip)} · {words.day_of(order.placed_at)}"</small>
      <div class="row end"><ReduceButton slip={@slip}/><CancelButton slip={@slip}/></div>
    </footer>
  </li>
}

view ClosedOrderRow(order: OwnOrder, closing: Closing) {
  live slip = order.slip

  <li>
    <div>
      "{@slip.product.name} · {amount(@slip.quantity, @slip.product.unit)}"
      <small>"{order_title(@slip)} · {words.day_of(closing.at)}"</small>
    </div>
    if @slip.status is :handed_over { <b>{yen(@slip.total)}</b> }
    if closing.is_canceled_by_storekeeper {
      <span class="badge">{say(:by_storekeeper)}</span>
    } else {
      <StatusBadge status={@slip.status}/>
    }
    if closing.lapse_reason is some(reason) {
      <small class="hint reason">{reason_name(reason)}</small>
    }
    <Reductions order={order}/>
  </li>
}

view Reductions(order: OwnOrder) {
  live unit = order.slip.product.unit

  for i, reduction in order.reductions key i {
    (before, after) = (amount(reduction.before, @unit), amount(reduction.after, @unit))
    <small class="hint reduction">{say(:reduced(words.day_of(reduction.at), before, after))}</small>
  }
}
