// Where a storekeeper hands orders over, and sees who is still waiting.
import messages
import widgets/tabs
import ../../src/counter
import ./counter_tables { ReleasedTable, WaitingTable }
import ./layout { Shell }
import ./pickup_notice { PickupNotice }
import ./words { yen }
import ../../src/pickup

table Say             | text: Literal? {
  handovers           | `Handovers`
  to_hand_over        | `To hand over`
  waiting             | `Waiting`
  handed_over_today   | `Handed over today`
  taken_today         | `Taken today`
  order_count(n: Int) | `{n, plural, one {# order} other {# orders}}`
}

Say is translated

pub type CounterTab = released | waiting

fn tab_name(tab: CounterTab) -> Text {
  match tab {
    :released => say(:to_hand_over)
    :waiting => say(:waiting)
  }
}

view CounterScreen(edit show: CounterTab = :released) at "/counter" in Shell {
  live notice = await Server.pickup.notice()
  live counter = await Server.counter.open_orders()

  <title>{say(:handovers)}</title>
  <header><h1>{say(:handovers)}</h1></header>
  <PickupNotice notice={@notice} may_change={true}/>
  <dl class="stats">
    <div><dt>{say(:to_hand_over)}</dt><dd>{say(:order_count(@counter.released.size))}</dd></div>
    <div><dt>{say(:waiting)}</dt><dd>{say(:order_count(@counter.waiting.size))}</dd></div>
    <div><dt>{say(:handed_over_today)}</dt><dd>{say(:order_count(@counter.today.orders))}</dd></div>
    <div><dt>{say(:taken_today)}</dt><dd>{yen(@counter.today.yen)}</dd></div>
  </dl>
  <tabs.Tabs
    id="orders"
    aria-label={say(:handovers)}
    items={CounterTab.all}
    selected={@show}
    on.select={@show = value}
  >
    view label(tab) { {tab_name(tab)} }
  </tabs.Tabs>
  <tabs.Panel id="orders">
    match @show {
      :released => <ReleasedTable orders={@counter.released}/>
      :waiting => <WaitingTable orders={@counter.waiting}/>
    }
  </tabs.Panel>
}
