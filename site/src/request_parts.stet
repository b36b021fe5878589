// Asking to be told when there's more of a kind.
import messages
import ../../src/requests { Request }
import ./food_icon { FoodIcon }

table Say     | text: Literal? {
  tell_me     | `Tell me when there's more`
  asked       | `You've asked to be emailed when there's more. That holds no food and no place for you.`
  withdraw    | `Withdraw the request`
  not_on_sale | `None of this is on sale at the moment.`
}

Say is translated

pub view AskButton(kind_id: Text, name: Str) {
  <button aria-label="{say(:tell_me)}: {name}" on.click={await Server.requests.ask(kind_id)}>
    {say(:tell_me)}
  </button>
}

pub view Asked(kind_id: Text, name: Str) {
  <p class="asked">{say(:asked)}</p>
  <button aria-label="{say(:withdraw)}: {name}" on.click={await Server.requests.withdraw(kind_id)}>
    {say(:withdraw)}
  </button>
}

// For a kind that has left the sale since the household asked.
pub view RequestCard(request: Request) {
  <li class="card stack">
    <div class="food-heading">
      <FoodIcon category={request.category}/>
      <div><h2>{request.name}</h2></div>
    </div>
    <p class="empty">{say(:not_on_sale)}</p>
    <Asked kind_id={request.kind_id} name={request.name}/>
  </li>
}
