// The dialog in which a storekeeper takes an order from a neighbor who has no account.
import calls
import messages
import ../../src/account { UserName }
import ../../src/counter
import ../../src/food { Quantity }
import ../../src/sale { Offer }
import ../../src/slips { Slip }
import ./layout { FormDialog, FormFooter }
import ./neighbor_fields { FoodChooser, NeighborField, NoFood, QuantityField }
import ./order_parts { announce }
import ./outages { decision_within, holding }
import ./words { amount, yen }

table Say       | text: Literal? {
  title         | `An order on paper`
  nothing_left  | `There's nothing left to order at the moment.`
  choose_again  | `Choose one of the foods that are on sale now.`
  neighbor      | `Neighbor's name`
  neighbor_hint | `They get no email, so tell them when it's ready.`
  available(price: Text, ready: Text, all: Text) | `{price} each. {all} can be ordered, with {ready} ready now.`
  place         | `Place the order`
}

Say is translated

pub view PaperOrderDialog(offers: List<Offer>, on.close) {
  var kind_id = offers.first()?.listing.kind_id else ""
  live held = holding(offers)

  <FormDialog title={say(:title)} on.close={on.close()}>
    if not @held.shown.is_empty() {
      <FoodChooser choices={@held.shown.map(it => it.listing)} value={edit @kind_id}/>
    }
    if @held.shown.first_where(it => it.listing.kind_id == @kind_id) is some(offer) {
      <PaperOrderForm key={offer.listing.kind_id} offer={offer} held={@held} on.close={on.close()}/>
    } else {
      <NoFood
        message={if @held.shown.is_empty() { say(:nothing_left) } else { say(:choose_again) }}
        on.close={on.close()}
      />
    }
  </FormDialog>
}

view PaperOrderForm(offer: Offer, held: holding<List<Offer>>, on.close) {
  live decision = decision_within(held, offer.listing)
  live product = offer.listing.product
  live available = say(
    :available(
      yen(@product.sale_price),
      amount(offer.ready_now, @product.unit),
      amount(offer.orderable, @product.unit),
    )
  )

  fn order_on_paper(neighbor: UserName, quantity: Quantity) -> Slip {
    await @decision.send(seen => await Server.counter.order_on_paper(seen, neighbor, quantity))
  }

  <form
    on.submit={
      announce(await order_on_paper(form))
      form.reset()
      await on.close()
    }
  >
    <QuantityField name="quantity" hint={@available}/>
    <NeighborField name="neighbor" label={say(:neighbor)} hint={say(:neighbor_hint)}/>
    <FormFooter submit={say(:place)} on.cancel={on.close()}/>
  </form>
}
