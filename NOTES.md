# Notes

## Open questions
There are none.

## Rules that must always hold

### The food
- No handover takes unexpired stock below the reserve, even when two are recorded at once.
- Only what isn't a sale may take stock below the reserve: food passing its date, and a storekeeper recording that food was used, thrown away or miscounted.
- Only what lies above the reserve is released. Every other order waits.
- An order is released whole, or not at all. It can be made smaller without losing its place.
- Orders are released oldest first. No order passes an older one, however small it is.
- A household orders a kind of food, and doesn't choose a lot. The oldest order gets the earliest-dated lot, and no two orders are given the same food.
- Food past its date is neither offered, handed over nor counted toward the reserve.
- Food that isn't nearing its date is never sold.
- Buying what the shopping list says restores the reserve and releases every order that there's aging food for. Buying one less doesn't.
- Every change to the stock, to a lot's date, to a reserve or to the unit that they're counted in is in the stock book, which is never rewritten or backdated.
- No kind's settings change without a true line in the stock book.

### Orders
- An order is handed over at most once, and only while it's released. One that's handed over, canceled or lapsed stays so.
- A new order joins the back of its queue, at the listed price. Households can order no more in all than is nearing its date, so that buying replacements can clear the queue. There's no limit for a household.
- No storekeeper reduces or cancels someone else's order, including one taken on paper, without a true line in the stock book.
- An order lapses only after its last day has ended, and a ready order is never handed over after its last day, even when the two race.
- Every lapse and extension has exactly one true line in the stock book. A lapse's line has "Automatic" for its storekeeper, and no other line lacks one.
- A household is only told to reduce when reducing to the figure shown would stop its order being short.
- By itself, the app changes no stock, price, reserve or order's quantity.
- A household pays the price that it saw when it ordered, for as much as it takes. The handover's record names the lots.
- A sale on the spot is saved whole and once, or not at all. It never leaves an open order behind.
- The total and the lots that the storekeeper is shown for a sale on the spot are the ones that are recorded.
- Today's takings are exactly the handovers that the stock book dates today.

### Forms
- A form never says that something wasn't saved when it was.

### Who may do what
- **A visitor** can only sign in or join.
- **A newcomer** has joined, and sees nothing of the pantry until a storekeeper lets them in.
- **A household** sees what's on sale, orders it, and sees, reduces and cancels its own orders. It can ask to be told when there's more. It never learns who else has ordered or asked.
- **A storekeeper** can also keep the kinds, lots and reserves, see every order, hand one over, reduce, cancel or extend it, write one down for a neighbor who has no account, sell on the spot, and let in, invite and disable households.
- **An admin** can also give out roles.
- No invitation to be a storekeeper or an admin outlasts the removal of an admin.

## Other rules that a user would notice
- Every refusal is in the page's language.
- Dates are Japan's. Food is good through its best-before date, and is past it from midnight.
- A lot is nearing its date, and so on sale, for the number of days that the storekeeper sets for its kind.
- Released food stays in the storeroom until it's handed over. If the stock falls, the reserve is raised or the sale window is shortened meanwhile, the newest released orders go back to waiting.
- A released order's lots can change until it's handed over, as when an older order is canceled or a lot passes its date.
- If the food that an order was waiting for passes its date, the order keeps its place and waits for another lot to near its date. The household and the storekeeper are both told on their screens. Until it's reduced or canceled, or lapses, it holds up every newer order, and nothing more can be ordered.
- "The reserve holds through" is shown as a warning when that day is at most 30 days away. That puts nothing on the shopping list.
- A lot that's already past its date can't be entered.
- The sale price has to be below the usual one, and may be zero. Households pay at the handover, and the app takes no payments.
- A kind can only be removed once it has no lots and no open orders, and its unit can't change while it has open orders.
- A save that changes a kind's name, category, usual price, sale price, sale window or days to collect writes one "Settings changed" line, with the old and the new value of just those that changed. A new reserve or unit writes a "Reserve set" line, so one save may write both. Adding or removing a kind writes only "Reserve set". A save that changes nothing, or is refused, writes nothing.
- When a storekeeper reduces or cancels someone else's order, the book gets an "Order reduced" or "Order canceled" line, with the order's number, its household, and the quantity before and, for a reduction, after. My orders shows each such reduction with its date and both quantities, also once the order is closed, and doesn't name the storekeeper. Reducing or canceling your own order causes no line, mail or note.
- A lapse writes "Order lapsed", with the order's number, household, quantity and reason. An extension writes "Order extended", with the number, the household and both dates, even for a storekeeper's own order.
- Those five kinds of line change neither the stock nor the takings, and there are none for what happened before the app wrote them.
- The book's search looks at a line's food, storekeeper and household. A lapse is also found by "Automatic", in either language. The line that renames a food is found by either name.
- A household is emailed within about ten minutes when its order is released, goes back to waiting, lapses, or is reduced or canceled by a storekeeper. A reduction's mail has both quantities. A release, or a return to waiting, that's undone in that time may get no mail. A mail that the relay holds up or refuses is tried again for as long as it's true, and no longer. One about a reduction, a cancellation or a lapse is given up 14 days after that happened. An order that was taken on paper gets no mail, nor does anyone who is disabled or is a newcomer again.
- Disabling or demoting an admin who has joined withdraws, in the same change, every unaccepted invitation to be a storekeeper or an admin, whoever sent it and whenever. Enabling the admin doesn't bring them back. Demoting one who is disabled withdraws them too, and disabling them a second time doesn't. People says whose were withdrawn to whoever removed the admin, until they leave the screen.
- Anyone can change their own name, even to a neighbor's. The counter and the stock book show today's name, with the account's email address, which never changes.
- An order that has no last day stays open until someone closes it, even if it's never collected or its household is disabled. A handover can't be undone.
- If a reply is lost, the form keeps showing the price or the record that it was sent with. Left as typed, its next press shows what was saved, whatever has changed since. If that try never arrived, the press is refused when the price or the record has changed.

### "Sell on the spot"
- It makes an order for a named neighbor, with the next number and the listed price, and hands it over in the same step. It's accepted just when that order would be released at once, so never while an order of that kind is waiting.
- So it's limited to what's "ready now", which can be less than is left to order. More is refused, and the form suggests an order on paper.
- It leaves ready orders their lots, and takes the earliest-dated food that's left after those.
- The form shows the total before it's confirmed. If the sale is refused, as when the price has changed since it was shown, the form says why and keeps what was typed.
- The number, the total and how much to take from each lot are then shown until the storekeeper closes them.
- The sale has one ordinary "Handed over" line, and counts in today's takings. It has no last day, and nobody is mailed about it.

### Last days
- A kind's "Days to collect" is 1 to 60, or blank for no last days. A new kind's form starts at 14, and a kind from before the setting is blank.
- When an order becomes ready, or short ("Not enough on sale"), its last day is that day plus the setting. Each change of standing starts afresh, even after an extension. An order that's waiting for replacements has none. A reduction or a change of lots doesn't itself move the day.
- Filling in a blank setting gives ready and short orders their days from today. Another number leaves given days alone. Blanking it removes them, but doesn't save an order that's already due to lapse.
- My orders and Handovers show the day, and both warn if a ready order has food dated before it. My orders says to collect a ready order by then.
- What would fit of a short order is the food that's nearing its date, less all older open orders of its kind. If that's at least 1, My orders and any mail that gives the last day say to reduce to that many or fewer by then. Otherwise they say that reducing won't help at present, and that the order lapses after that day if there still isn't enough. With no last day, My orders gives the same advice without a date, and no mail gives any. A mail has the figure as it is when it's sent, and a new figure alone sends none.
- Once their last day has ended, orders lapse by themselves, oldest first, whoever's they are. One that was ready always lapses, and can't be handed over from midnight, though it can be reduced or canceled in the moments before it lapses. One that was short is spared if it's no longer short once the older ones have gone. My orders shows "Lapsed", with the date and the reason.
- After a stop, an overdue order lapses on starting, by the standing and the day that it had, even if its food passed its date during the stop.
- A storekeeper can move a ready or a short order's last day later, to at most 60 days from today, until that day has ended.
- A household is mailed each new last day, within the "ready" or "back to waiting" mail where one goes anyway. It's reminded once of each last day, at 9:00 two days before, if the order had that day by then. A reminder that's held up goes late, for as long as it's true. No mail says that a last day has been removed.

### "Tell me when there's more"
- A household can ask this of a kind that's on sale and has all been ordered. It sees its request, and can withdraw it, even once the kind has left the sale. A request holds no food and no place.
- When some can be ordered again, for any reason, everyone who asked gets one mail, which ends their request. Someone who gets no mail has their request ended without one. Removing the kind ends it too.
- A request stands until a true mail goes. If "there's more" is held up until all of it has been ordered again, it isn't sent.
