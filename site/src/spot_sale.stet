// The dialogs in which a storekeeper sells to a neighbor at the counter.
import calls
import messages
import widgets/dialog
import ../../src/account { UserName }
import ../../src/counter
import ../../src/food { Quantity }
import ../../src/orders { Listing }
import ../../src/sale { Offer }
import ../../src/slips { Slip }
import ./layout { FormDialog, FormFooter }
import ./neighbor_fields { FoodChooser, NeighborField, NoFood, QuantityField }
import ./order_parts { Picks }
import ./outages { decision_within, holding }
import ./words { amount, yen }

table Say                             | text: Literal? {
  sell                                | `Sell on the spot`
  nothing_on_sale                     | `Nothing is on sale at the moment.`
  close                               | `Close`
  buyer                               | `Neighbor's name`
  available(price: Text, ready: Text) | `{price} each. {ready} can be sold now.`
  total                               | `Total`
  confirm                             | `Confirm the sale`
  has_changed                         | `The food's price or details have changed. Check the total, and confirm again.`
  sold(number: Int)                   | `Sold as order {number}`
  take_from                           | `Take from`
}

Say is translated

pub view SpotSaleDialog(offers: List<Offer>, on.sold: Slip, on.close) {
  // This doesn't follow the offers, so the form stays even if the last of the food goes.
  var first = (offers.first_where(it => it.ready_now > 0) else offers.first())?.listing

  <FormDialog title={say(:sell)} on.close={on.close()}>
    if @first is some(first) {
      <SpotSaleForm
        key={first.kind_id}
        offers={offers}
        first={first}
        on.sold={await on.sold(value)}
        on.close={on.close()}
      />
    } else {
      <NoFood message={say(:nothing_on_sale)} on.close={on.close()}/>
    }
  </FormDialog>
}

view SpotSaleForm(offers: List<Offer>, first: Listing, on.sold: Slip, on.close) {
  var chosen = first
  var quantity: Quantity? = none
  live held = holding(offers)
  live offer = @held.shown.first_where(it => it.listing.kind_id == @chosen.kind_id)
  live listing = @offer?.listing else @chosen
  live product = @listing.product
  live available =
    say(:available(yen(@product.sale_price), amount(@offer?.ready_now else 0, @product.unit)))
  live decision = decision_within(@held, @listing)

  // The chosen food stays among the choices after it has left the sale.
  live choices = @held.shown.map(it => it.listing) + if @offer is none { [@chosen] } else { [] }

  fn sell(neighbor: UserName, quantity: Quantity) -> Slip {
    await @decision.send(seen => await Server.counter.sell(seen, neighbor, quantity))
  }

  <form
    on.submit={
      slip = await sell(form) catch e {
        fail if e.code == "changed_elsewhere" { calls.invalid(say(:has_changed)) } else { e }
      }

      form.reset()
      await on.sold(slip)
    }
  >
    <FoodChooser
      choices={@choices}
      value={@chosen.kind_id}
      on.change={@chosen = @choices.first_where(it => it.kind_id == value) else @chosen}
    />
    <NeighborField name="neighbor" label={say(:buyer)}/>
    <QuantityField name="quantity" hint={@available} min="1" value={edit @quantity}/>
    <p class="total">
      {say(:total)}
      <output>{@quantity.map(count => yen(count * @product.sale_price)) else "–"}</output>
    </p>
    <FormFooter submit={say(:confirm)} on.cancel={on.close()}/>
  </form>
}

// Neither a tap outside it nor a second Enter closes this, since no other screen has these lots.
pub view SoldDialog(slip: Slip, on.close) {
  live title = say(:sold(slip.number))

  <dialog.AlertDialog aria-label={@title} on.close={on.close()}>
    <hgroup tabindex="-1" autofocus>
      <h2>{@title}</h2>
      <p>"{slip.product.name} · {amount(slip.quantity, slip.product.unit)}"</p>
    </hgroup>
    <p class="total">{say(:total)}<output>{yen(slip.total)}</output></p>
    <h3>{say(:take_from)}</h3>
    <Picks slip={slip}/>
    <footer><button class="primary" on.click={on.close()}>{say(:close)}</button></footer>
  </dialog.AlertDialog>
}
