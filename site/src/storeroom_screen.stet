// The storekeeper's overview: what to buy, and how each kind stands against its reserve.
import icons { Icon }
import messages
import ../../src/kinds { KindStock }
import ./food_icon { FoodIcon }
import ./gauge { Gauge }
import ./kind_form { NewKindDialog }
import ./layout { Shell }
import ./lot_forms { NewLotDialog }
import ./stock_notes { StockNotes, reasons_to_buy }
import ./words { amount }

table Say               | text: Literal? {
  storeroom             | `Storeroom`
  add_kind              | `Add a kind`
  no_kinds              | `Start by adding a kind of food, such as rice or water, with its minimum reserve.`
  shopping_list         | `Shopping list`
  shopping_hint         | `Waiting orders are released as soon as you enter what you've bought.`
  nothing_to_buy        | `There's nothing to buy. Every reserve is met, and no order is waiting for replacements.`
  in_date(amount: Text) | `{amount} in date`
  on_sale(amount: Text) | `{amount} on sale`
  enter_lot             | `Enter a lot`
  stock_book            | `Stock book`
}

Say is translated

view StoreroomScreen() at "/storeroom" in Shell {
  live stocks = await Server.kinds.list()
  var is_adding = false

  // The dialog belongs here and not to a row of the shopping list, which may go while it's open.
  var entering_id: Text? = none

  <title>{say(:storeroom)}</title>
  <header>
    <h1>{say(:storeroom)}</h1>
    <a class="button ghost" href="/book"><Icon name={icons.book_open}/>{say(:stock_book)}</a>
    <button class.primary={@stocks.is_empty()} on.click={@is_adding = true}>
      <Icon name={icons.plus}/>{say(:add_kind)}
    </button>
  </header>
  if @is_adding { <NewKindDialog on.close={@is_adding = false}/> }
  if @stocks.first_where(it => it.id == @entering_id) is some(stock) {
    <NewLotDialog stock={stock} on.close={@entering_id = none}/>
  }
  if @stocks.is_empty() {
    <p class="empty">{say(:no_kinds)}</p>
  } else {
    <ShoppingList
      needed={@stocks.filter(stock => stock.levels.to_buy > 0)}
      on.enter_lot={@entering_id = value}
    />
  }
  <ul class="cards">
    for stock in @stocks { <KindCard stock={stock}/> }
  </ul>
}

view ShoppingList(needed: List<KindStock>, on.enter_lot: Text) {
  if needed.is_empty() {
    <p class="alert success">{say(:nothing_to_buy)}</p>
  } else {
    <div class="card stack shopping">
      <hgroup><h2>{say(:shopping_list)}</h2><p>{say(:shopping_hint)}</p></hgroup>
      <ul>
        for stock in needed {
          <ShoppingRow stock={stock} on.enter_lot={on.enter_lot(stock.id)}/>
        }
      </ul>
    </div>
  }
}

view ShoppingRow(stock: KindStock, on.enter_lot) {
  live product = stock.settings.product

  <li>
    <div class="food-heading">
      <FoodIcon category={@product.category}/>
      <div><b>{@product.name}</b><small class="hint">{reasons_to_buy(stock)}</small></div>
    </div>
    <strong>{amount(stock.levels.to_buy, @product.unit)}</strong>
    <button aria-label="{say(:enter_lot)}: {@product.name}" on.click={on.enter_lot()}>
      {say(:enter_lot)}
    </button>
  </li>
}

view KindCard(stock: KindStock) {
  live product = stock.settings.product
  live unit = @product.unit

  <li class="card stack kind">
    <div class="food-heading">
      <FoodIcon category={@product.category}/>
      <div>
        <h2><a href="/storeroom/{stock.id}">{@product.name}</a></h2>
        <p class="muted">{say(:in_date(amount(stock.levels.unexpired, @unit)))}</p>
        <p class="muted">{say(:on_sale(amount(stock.levels.aging, @unit)))}</p>
      </div>
      <Icon name={icons.chevron_right} class="muted"/>
    </div>
    <Gauge stock={stock}/>
    <StockNotes stock={stock}/>
  </li>
}
