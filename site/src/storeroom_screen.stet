// The storekeeper's overview of every kind of food.
import messages
import ../../src/kinds
import ./kind_form { NewKindDialog }
import ./layout { Shell }
import ./words

table Say   | text: Literal? {
  storeroom | `Storeroom`
  add_kind  | `Add a kind`
  no_kinds  | `Start by adding a kind of food, such as rice or water, with its minimum reserve.`
}

Say is translated

view StoreroomScreen() at "/storeroom" in Shell {
  live all_kinds = await Server.kinds.list()
  var is_adding = false

  <title>{say(:storeroom)}</title>
  <header>
    <h1>{say(:storeroom)}</h1>
    <button class="primary" on.click={@is_adding = true}>{say(:add_kind)}</button>
  </header>
  if @is_adding { <NewKindDialog on.close={@is_adding = false}/> }
  if @all_kinds.is_empty() { <p class="empty">{say(:no_kinds)}</p> }
  <ul class="list">
    for kind in @all_kinds {
      product = kind.settings.product
      <li>"{product.name}: {words.amount(kind.settings.minimum, product.unit)}"</li>
    }
  </ul>
}
