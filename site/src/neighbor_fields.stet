// What an order on paper and a sale on the spot both ask. Each dialog decides for itself what
// happens when its food leaves the sale.
import messages
import ../../src/orders { Listing }
import ./layout { Field }

table Say  | text: Literal? {
  food     | `Food`
  quantity | `Quantity`
  close    | `Close`
}

Say is translated

// Its value is the kind's id.
pub view FoodChooser(choices: List<Listing>, ...select) {
  <label>
    {say(:food)}
    <select ...>
      for choice in choices {
        <option value={choice.kind_id}>{choice.product.name}</option>
      }
    </select>
  </label>
}

// The label is the dialog's, since the Japanese differs for someone who orders and one who buys.
pub view NeighborField(label: Str, hint: Str = "", ...input) {
  <Field label={label} hint={hint} required autocomplete="off" .../>
}

// If this passed its hint on to a Field, the checker would take that for a saved value to edit.
pub view QuantityField(hint: Str, ...input) {
  <div>
    <label>{say(:quantity)} <input type="number" required .../></label>
    <small class="hint">{hint}</small>
  </div>
}

// Takes the form's place.
pub view NoFood(message: Str, on.close) {
  <p>{message}</p>
  <button on.click={on.close()}>{say(:close)}</button>
}
