// Where a storekeeper hands orders over, and sees who is still waiting.
import icons { Icon }
import messages
import widgets/tabs
import ../../src/counter
import ../../src/sale
import ../../src/slips { Slip }
import ./counter_tables { ReleasedTable, WaitingTable }
import ./layout { Shell }
import ./pickup_notice { PickupNotice }
import ./spot_sale { SoldDialog, SpotSaleDialog }
import ./words { yen }
import ./paper_order { PaperOrderDialog }
import ../../src/pickup

table Say             | text: Literal? {
  handovers           | `Handovers`
  to_hand_over        | `To hand over`
  waiting             | `Waiting`
  handed_over_today   | `Handed over today`
  taken_today         | `Taken today`
  order_count(n: Int) | `{n, plural, one {# order} other {# orders}}`
  order_on_paper      | `Take an order on paper`
  sell                | `Sell on the spot`
}

Say is translated

pub type CounterTab = released | waiting

fn tab_name(tab: CounterTab) -> Text {
  match tab {
    :released => say(:to_hand_over)
    :waiting => say(:waiting)
  }
}

view CounterScreen(edit show: CounterTab = :released) at "/counter" in Shell {
  live notice = await Server.pickup.notice()
  live counter = await Server.counter.open_orders()
  live sale = await Server.sale.current()
  var is_ordering = false
  var is_selling = false
  var sold: Slip? = none

  <title>{say(:handovers)}</title>
  <header>
    <h1>{say(:handovers)}</h1>
    <button on.click={@is_ordering = true}>
      <Icon name={icons.pencil_line}/>{say(:order_on_paper)}
    </button>
    <button on.click={@is_selling = true}><Icon name={icons.hand_coins}/>{say(:sell)}</button>
  </header>
  if @is_ordering {
    <PaperOrderDialog offers={@sale.offers} on.close={@is_ordering = false}/>
  }
  if @is_selling {
    <SpotSaleDialog
      offers={@sale.offers}
      on.sold={(@sold, @is_selling) = (value, false)}
      on.close={@is_selling = false}
    />
  }
  if @sold is some(slip) { <SoldDialog slip={slip} on.close={@sold = none}/> }
  <PickupNotice notice={@notice} may_change={true}/>
  <dl class="stats">
    <div><dt>{say(:to_hand_over)}</dt><dd>{say(:order_count(@counter.released.size))}</dd></div>
    <div><dt>{say(:waiting)}</dt><dd>{say(:order_count(@counter.waiting.size))}</dd></div>
    <div><dt>{say(:handed_over_today)}</dt><dd>{say(:order_count(@counter.today.orders))}</dd></div>
    <div><dt>{say(:taken_today)}</dt><dd>{yen(@counter.today.yen)}</dd></div>
  </dl>
  <tabs.Tabs
    id="orders"
    aria-label={say(:handovers)}
    items={CounterTab.all}
    selected={@show}
    on.select={@show = value}
  >
    view label(tab) { {tab_name(tab)} }
  </tabs.Tabs>
  <tabs.Panel id="orders">
    match @show {
      :released => <ReleasedTable orders={@counter.released}/>
      :waiting => <WaitingTable orders={@counter.waiting}/>
    }
  </tabs.Panel>
}
