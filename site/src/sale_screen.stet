// The first screen, where households see what's on sale.
import messages
import ../../src/requests
import ../../src/sale
import ./layout { Shell }
import ./offer_card { OfferCard }
import ./pickup_notice { PickupNotice }
import ./request_parts { RequestCard }
import ../../src/pickup

table Say         | text: Literal? {
  on_sale         | `On sale`
  how_it_works    | `Our emergency food is sold at a discount as it nears its date. Whatever the reserve can't spare yet waits until the storekeeper has bought replacements.`
  nothing_on_sale | `Nothing is nearing its date at the moment. Please look again later.`
}

Say is translated

view SaleScreen() at "/" in Shell {
  live notice = await Server.pickup.notice()
  live sale = await Server.sale.current()
  live asked = await Server.requests.mine()
  live off_sale =
    @asked.filter(it => @sale.offers.all(offer => offer.listing.kind_id != it.kind_id))

  <hgroup><h1>{say(:on_sale)}</h1><p>{say(:how_it_works)}</p></hgroup>
  <PickupNotice notice={@notice}/>
  if @sale.offers.is_empty() { <p class="empty">{say(:nothing_on_sale)}</p> }
  <ul class="cards">
    for offer in @sale.offers key offer.listing.kind_id {
      <OfferCard
        offer={offer}
        today={@sale.today}
        has_asked={@asked.any(it => it.kind_id == offer.listing.kind_id)}
      />
    }
    for request in @off_sale { <RequestCard request={request}/> }
  </ul>
}
