// One kind of food, where a storekeeper keeps its lots.
import icons { Icon }
import messages
import ../../src/kinds { KindStock }
import ./food_icon { FoodIcon }
import ./gauge { Gauge }
import ./kind_form { RemoveKindButton, SettingsDialog }
import ./layout { Shell }
import ./lot_forms { NewLotDialog }
import ./lots_table { LotsTable }
import ./stock_notes { StockNotes, reasons_to_buy }
import ./words { amount, yen }

table Say                                    | text: Literal? {
  terms(price: Text, usual: Text, days: Int) | `Sold at {price} (usually {usual}) from {days, plural, one {# day} other {# days}} before its date`
  enter_lot                                  | `Enter a lot`
  in_date                                    | `In date`
  minimum                                    | `Minimum reserve`
  on_sale                                    | `On sale`
  to_buy                                     | `To buy`
  lots                                       | `Lots`
  settings                                   | `Prices and reserve`
}

Say is translated

view KindScreen(id: Text) at "/storeroom/{id}" in Shell {
  live detail = await Server.kinds.one(id)
  live settings = @detail.stock.settings
  live product = @settings.product
  var is_entering = false
  var is_changing = false

  <title>{@product.name}</title>
  <header>
    <div class="food-heading">
      <FoodIcon category={@product.category}/>
      <hgroup>
        <h1>{@product.name}</h1>
        <p>
          {say(:terms(yen(@product.sale_price), yen(@product.usual_price), @settings.sale_days))}
        </p>
      </hgroup>
    </div>
    <div class="row end">
      if @detail.lots.is_empty() { <RemoveKindButton stock={@detail.stock}/> }
      <button on.click={@is_changing = true}>{say(:settings)}</button>
      <button class="primary" on.click={@is_entering = true}>
        <Icon name={icons.plus}/>{say(:enter_lot)}
      </button>
    </div>
  </header>
  if @is_entering {
    <NewLotDialog stock={@detail.stock} on.close={@is_entering = false}/>
  }
  if @is_changing {
    <SettingsDialog stock={@detail.stock} on.close={@is_changing = false}/>
  }
  <Figures stock={@detail.stock}/>
  <div class="card stack kind-gauge">
    <Gauge stock={@detail.stock}/><StockNotes stock={@detail.stock}/>
  </div>
  <h2>{say(:lots)}</h2>
  <LotsTable detail={@detail}/>
}

view Figures(stock: KindStock) {
  live unit = stock.settings.product.unit

  <dl class="stats">
    <div><dt>{say(:in_date)}</dt><dd>{amount(stock.levels.unexpired, @unit)}</dd></div>
    <div><dt>{say(:minimum)}</dt><dd>{amount(stock.settings.minimum, @unit)}</dd></div>
    <div><dt>{say(:on_sale)}</dt><dd>{amount(stock.levels.aging, @unit)}</dd></div>
    <div>
      <dt>{say(:to_buy)}</dt>
      <dd>{amount(stock.levels.to_buy, @unit)}</dd>
      if stock.levels.to_buy > 0 { <dd class="warning">{reasons_to_buy(stock)}</dd> }
    </div>
  </dl>
}
