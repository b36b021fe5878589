// The first screen, where households see what's on sale.
import messages
import ../../src/account
import ./layout { Shell }

table Say           | text: Literal? {
  on_sale           | `On sale`
  nothing_on_sale   | `Nothing is nearing its date at the moment. Please look again later.`
  joined            | `You've joined`
  wait_to_be_let_in | `The storekeeper will let you in once they know that you're in the association. You can order after that.`
}

Say is translated

view SaleScreen() at "/" in Shell {
  live me = await Server.account.me()

  if @me.is_let_in {
    <h1>{say(:on_sale)}</h1>
    <p class="empty">{say(:nothing_on_sale)}</p>
  } else {
    <h1>{say(:joined)}</h1>
    <p>{say(:wait_to_be_let_in)}</p>
  }
}
