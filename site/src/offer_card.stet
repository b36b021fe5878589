// One kind of food that's on sale, with the form that orders it.
import calls
import locale
import messages
import time { Date }
import ../../src/food { Product, Quantity }
import ../../src/orders
import ../../src/sale { Offer }
import ../../src/slips { Slip }
import ./food_icon { FoodIcon }
import ./layout { Field }
import ./order_parts { announce }
import ./outages { decision_within, holding }
import ./request_parts { AskButton, Asked }
import ./words
import ./words { amount, yen }

table Say                     | text: Literal? {
  price_for(amount: Text)     | `for {amount}`
  percent_off(percent: Int)   | `{percent}% off`
  usually                     | `Usually`
  best_before(date: Text)     | `Best before {date}`
  ready_now                   | `Ready now`
  after_restocking            | `After restocking`
  reserve_stays(amount: Text) | `No sale takes the stock below {amount}.`
  orders_waiting(n: Int)      | `{n, plural, one {# order is} other {# orders are}} waiting.`
  all_ordered                 | `All of this has been ordered.`
  how_many                    | `How many`
  how_many_of(name: Text)     | `How many of {name}`
  order                       | `Order`
  join_queue                  | `Join the queue`
  will_be_ready(total: Text)  | `{total}, to pay when you collect it.`
  will_wait(total: Text)      | `{total}. It will wait until replacements come.`
}

Say is translated

pub view OfferCard(offer: Offer, today: Date, has_asked: Bool) {
  live product = offer.listing.product

  // This is the card's, so that the form outlasts the food while an order is in doubt.
  live held = holding(offer)

  <li class="card stack offer">
    <div class="food-heading">
      <FoodIcon category={@product.category}/>
      <div><h2>{@product.name}</h2><Price product={@product}/></div>
    </div>
    if offer.orderable == 0 {
      <p class="empty">{say(:all_ordered)}</p>
    } else {
      <ul class="lot-lines">
        for lot in offer.lots {
          <li>
            <div>
              {say(:best_before(locale.date(lot.best_before)))}
              <small>
                {words.days_left(
                  time.days_between(today, lot.best_before)
                )} if not lot.label.is_blank() { " · {lot.label}" }
              </small>
            </div>
            <b>{amount(lot.quantity, @product.unit)}</b>
          </li>
        }
      </ul>
      <Availability offer={offer}/>
    }
    if @held.shown.orderable > 0 { <OrderForm held={@held}/> }
    if has_asked {
      <Asked kind_id={offer.listing.kind_id} name={@product.name}/>
    } else if offer.orderable == 0 {
      <AskButton kind_id={offer.listing.kind_id} name={@product.name}/>
    }
  </li>
}

view Price(product: Product) {
  // Rounded down, so that the discount is never overstated.
  live percent = 100 * (product.usual_price - product.sale_price) / product.usual_price

  <p class="price">
    <strong>{yen(product.sale_price)}</strong>
    " {say(:price_for(amount(1, product.unit)))} "
    <span class="sr-only">"{say(:usually)} "</span>
    <del>{yen(product.usual_price)}</del>
    " "
    <span class="badge warning">{say(:percent_off(@percent))}</span>
  </p>
}

view Availability(offer: Offer) {
  live unit = offer.listing.product.unit

  <div class="availability">
    <dl>
      <div class.is-ready={offer.ready_now > 0}>
        <dt>{say(:ready_now)}</dt>
        <dd>{amount(offer.ready_now, @unit)}</dd>
      </div>
      <div>
        <dt>{say(:after_restocking)}</dt>
        <dd>{amount(offer.orderable - offer.ready_now, @unit)}</dd>
      </div>
    </dl>
    <div class="hint">
      <div>{say(:reserve_stays(amount(offer.minimum, @unit)))}</div>
      if offer.orders_waiting > 0 { <div>{say(:orders_waiting(offer.orders_waiting))}</div> }
    </div>
  </div>
}

view OrderForm(held: holding<Offer>) {
  var typed = "1"
  live offer = held.shown
  live product = @offer.listing.product
  live decision = decision_within(held, @offer.listing)
  live quantity = Quantity.of(@typed.trim().to_int() else 0)
  live will_wait = (@quantity else 1) > @offer.ready_now
  live verb = if @will_wait { say(:join_queue) } else { say(:order) }

  fn place(quantity: Quantity) -> Slip {
    await @decision.send(seen => await Server.orders.place(seen, quantity))
  }

  <form
    on.submit={
      announce(await place(form))
      form.reset()
      @typed = "1"
    }
  >
    <div class="order-controls">
      <Field
        label={say(:how_many)}
        aria-label={say(:how_many_of(@product.name))}
        name="quantity"
        type="number"
        min="1"
        value="1"
        required
        on.input={@typed = value}
      />
      <button class.primary={not @will_wait} aria-label="{@verb}: {@product.name}">{@verb}</button>
    </div>
    <output>
      if @quantity is some(count) and count <= @offer.orderable {
        total = yen(count * @product.sale_price)
        if @will_wait { {say(:will_wait(total))} } else { {say(:will_be_ready(total))} }
      }
    </output>
  </form>
}
