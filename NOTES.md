# Notes

## Open questions
There are none.

## Rules that must always hold

### The food
- No handover takes unexpired stock below the reserve, even when two are recorded at once. Only what isn't a sale may: food passing its date, and a storekeeper recording that food was used, thrown away or miscounted.
- Only what lies above the reserve is released, and every other order waits. Orders are released whole and oldest first, so none passes an older one, however small it is.
- A household orders a kind of food, and doesn't choose a lot. The oldest order gets the earliest-dated lot, and no two orders are given the same food.
- Only food that's nearing its date is sold. Food past its date is neither offered, handed over nor counted toward the reserve.
- Buying what the shopping list says restores the reserve and releases every order that there's aging food for. Buying one less doesn't.
- By itself, the app changes no stock, price, reserve or order's quantity.

### Orders
- A new order joins the back of its queue, at the listed price, and can be made smaller without losing its place. Households can order no more in all than is nearing its date, so that buying replacements can clear the queue. There's no limit for a household.
- An order is handed over at most once, and only while it's released. One that's handed over, canceled or lapsed stays so.
- A household pays the price that it saw when it ordered, for as much as it takes. The handover's record names the lots.
- An order lapses only after its last day has ended, and a ready order is never handed over after its last day, even when the two race.
- A household is only told to reduce when reducing to the figure shown would stop its order being short.
- A sale on the spot is saved whole and once, or not at all, and never leaves an open order behind. The total and the lots that the storekeeper is shown are the ones that are recorded.

### The stock book
- It's never rewritten or backdated.
- It has every change to the stock, a lot's date, a reserve or a unit. It has exactly one true line for each change to a kind's other settings, each lapse, each extension, and each time that a storekeeper reduces or cancels someone else's order, including one on paper.
- A lapse's line has "Automatic" for its storekeeper, and no other line lacks one.
- Today's takings are exactly the handovers that it dates today.

### Forms
- A form never says that something wasn't saved when it was.

### Who may do what
- **A visitor** can only sign in or join.
- **A newcomer** has joined, and sees nothing of the pantry until a storekeeper lets them in.
- **A household** sees what's on sale, orders it, and sees, reduces and cancels its own orders. It can ask to be told when there's more. It never learns who else has ordered or asked.
- **A storekeeper** can also keep the kinds, lots and reserves, see every order, hand one over, reduce, cancel or extend it, take one on paper for a neighbor who has no account, sell on the spot, and let in, invite and disable households.
- **An admin** can also give out roles. No invitation to be a storekeeper or an admin outlasts the removal of an admin.

## Other rules that a user would notice

### Kinds and lots
- Food is good through its best-before date, and is past it from midnight in Japan. A lot that's already past its date can't be entered.
- The sale price has to be below the usual one, and may be zero.
- "Days to collect" is 1 to 60, or blank for no last days. A new kind's form starts at 14, and a kind from before the setting is blank.
- The warning that a reserve has 30 days or fewer to run puts nothing on the shopping list.

### Open orders
- Released food stays in the storeroom until it's handed over, and an order's lots can change until then, as when an older order is canceled or a lot passes its date. If the stock falls, the reserve is raised or the sale window is shortened, the newest released orders go back to waiting.
- An order whose food passes its date is short ("Not enough on sale") on both its household's and the storekeeper's screens. It keeps its place, and waits for another lot to near its date. Meanwhile it holds up every newer order, and nothing more can be ordered.
- What would fit of a short order is the aging food, less all older open orders of its kind. If that's at least 1, My orders says to reduce to that many or fewer, by the last day if there is one. Otherwise it says that reducing won't help at present, and that the order lapses after any last day if there still isn't enough.
- My orders shows each reduction by a storekeeper, with its date and both quantities, also once the order is closed. It doesn't name the storekeeper. Reducing or canceling your own order causes no line, mail or note.

### Last days and lapses
- An order that becomes ready or short gets that day plus "Days to collect" as its last day. One that's waiting for replacements has none. A reduction or a change of lots doesn't itself move the day.
- Filling in a blank setting gives ready and short orders their days from today. Another number leaves given days alone. Blanking it removes them, but doesn't save an order that's already due to lapse.
- My orders and Handovers show the day, and both warn if a ready order has food dated before it. My orders says to collect a ready order by then.
- Once their last day has ended, orders lapse oldest first, whoever's they are. One that was ready always lapses, though it can be reduced or canceled in the moments before. One that was short is spared if it's no longer short once the older ones have gone. After a stop, an order lapses by the standing and the day that it had, even if its food passed its date meanwhile. My orders shows "Lapsed", with the date and the reason.
- An order that has no last day stays open until someone closes it, even if it's never collected or its household is disabled.

### "Sell on the spot"
- It's limited to what's "ready now". More is refused, and the form suggests an order on paper. A refused form says why, and keeps what was typed.
- It takes the earliest-dated food that ready orders leave, and has one ordinary "Handed over" line.
- The form shows the total before it's confirmed. The number, the total and how much to take from each lot are then shown until the storekeeper closes them.

### "Tell me when there's more"
- A household can ask this of a kind that's on sale and has all been ordered. It sees its request, and can withdraw it, even once the kind has left the sale. A request holds no food and no place.
- When some can be ordered again, for any reason, everyone who asked gets one mail. A request stands until that mail goes or its kind is removed. Someone who gets no mail has their request ended without one.

### Mail
- A household is mailed within about ten minutes when its order is released, goes back to waiting, has a new last day, lapses, or is reduced or canceled by a storekeeper. It's reminded once of each last day, at 9:00 two days before, if the order had that day by then. No mail says that a last day has been removed.
- A new last day goes within the "ready" or "back to waiting" mail, where one goes anyway. Only a mail that gives the last day has the advice of My orders, with the figure as it is when it's sent. A new figure alone sends no mail. A reduction's mail has both quantities.
- A mail that the relay holds up or refuses, including a reminder or "there's more", is tried again for as long as it's true, and no longer. One about a reduction, a cancellation or a lapse is given up 14 days after that happened.
- Nobody is mailed about an order on paper or a sale on the spot, and no mail goes to someone who is disabled or is a newcomer again.

### The book's lines
- Each of these changes neither the stock nor the takings, and there's none for what happened before the app wrote such lines:
  - "Settings changed" has the old and the new value of just those that changed, among a kind's name, category, prices, sale window and days to collect.
  - "Order reduced" and "Order canceled" have the order's number and household, and the quantity before and, for a reduction, after.
  - "Order lapsed" has the number, household, quantity and reason.
  - "Order extended" has the number, household and both dates, even for a storekeeper's own order.
- A new reserve or unit writes "Reserve set", so one save may write two lines. Adding or removing a kind writes only that one. A save that changes nothing, or is refused, writes nothing.
- The search looks at a line's food, storekeeper and household. A lapse is also found by "Automatic", in either language, and the line that renames a food by either name.

### People
- Anyone can change their own name, even to a neighbor's. Handovers and the stock book show today's name, with the account's email address, which never changes.
- Removing an admin who has joined withdraws the invitations to be staff in the same change, whoever sent them and whenever. Enabling the admin doesn't bring them back. Demoting one who is disabled withdraws them too, and disabling them a second time doesn't.

### Forms
- Every refusal is in the page's language.
- If a reply is lost, the form keeps showing the price or the record that it was sent with. If that try never arrived, the next press is refused when the price or the record has changed.
