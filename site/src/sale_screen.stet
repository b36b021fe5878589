// The first screen, where households see what's on sale.
import messages
import ./layout { Shell }

table Say         | text: Literal? {
  on_sale         | `On sale`
  nothing_on_sale | `Nothing is nearing its date at the moment. Please look again later.`
}

Say is translated

view SaleScreen() at "/" in Shell {
  <h1>{say(:on_sale)}</h1>
  <p class="empty">{say(:nothing_on_sale)}</p>
}
