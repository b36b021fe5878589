# Notes

## Open questions
None.

## Rules that must always hold

### The food
- No handover takes unexpired stock below the reserve, even when two are recorded at once.
- Only what isn't a sale may take stock below the reserve: food passing its date, and a storekeeper recording that food was used, thrown away or miscounted.
- Only what lies above the reserve is released. Every other order waits.
- An order is released whole, or not at all. It can be made smaller without losing its place.
- Orders are released oldest first. No order passes an older one, however small it is.
- A household orders a kind of food, and doesn't choose a lot. The oldest order gets the earliest-dated lot, and no two orders are given the same food.
- Food past its date is neither offered, handed over nor counted toward the reserve.
- Food that isn't nearing its date is never sold.
- Buying what the shopping list says restores the reserve and releases every order that there's aging food for. Buying one less doesn't.
- Every change to the stock, to a lot's date, to a reserve or to the unit that they're counted in is in the stock book, which is never rewritten or backdated.
- No kind's settings change without a true line in the stock book.

### Orders
- An order is handed over at most once, and only while it's released. One that's handed over or canceled stays so.
- A new order joins the back of its queue, at the listed price. Households can order no more in all than is nearing its date, so that buying replacements can clear the queue. There's no limit for a household.
- No storekeeper reduces or cancels someone else's order, including one taken on paper, without a true line in the stock book.
- A household pays the price that it saw when it ordered, for as much as it takes. The handover's record names the lots.
- Today's takings are exactly the handovers that the stock book dates today.

### Who may do what
- **A visitor** can only sign in or join.
- **A newcomer** has joined, and sees nothing of the pantry until a storekeeper lets them in.
- **A household** sees what's on sale, orders it, and sees, reduces and cancels its own orders. It never learns who else has ordered.
- **A storekeeper** can also keep the kinds, lots and reserves, see every order, hand one over, reduce or cancel it, write one down for a neighbor who has no account, and let in, invite and disable households.
- **An admin** can also give out roles.

## Other rules that a user would notice
- Dates are Japan's. Food is good through its best-before date, and is past it from midnight.
- A lot is nearing its date, and so on sale, for the number of days that the storekeeper sets for its kind.
- Released food stays in the storeroom until it's handed over. If the stock falls, the reserve is raised or the sale window is shortened meanwhile, the newest released orders go back to waiting.
- A released order's lots can change until it's handed over, as when an older order is canceled or a lot passes its date.
- If the food that an order was waiting for passes its date, the order keeps its place and waits for another lot to near its date. The household and the storekeeper are both told on their screens. Until one of them reduces or cancels it, it holds up every newer order, and nothing more can be ordered.
- A lot that's already past its date can't be entered.
- The sale price has to be below the usual one, and may be zero. Households pay at the handover, and the app takes no payments.
- A kind can only be removed once it has no lots and no open orders, and its unit can't change while it has open orders.
- A save that changes a kind's name, category, usual price, sale price or sale window writes one "Settings changed" line, with the old and the new value of just those that changed. A new reserve or unit writes a "Reserve set" line, so one save may write both. Adding or removing a kind writes only "Reserve set". A save that changes nothing, or is refused, writes nothing.
- When a storekeeper reduces or cancels someone else's order, the book gets an "Order reduced" or "Order canceled" line, with the order's number, its household, and the quantity before and, for a reduction, after. My orders shows each such reduction with its date and both quantities, also once the order is closed, and doesn't name the storekeeper. Reducing or canceling your own order causes no line, mail or note.
- Those three kinds of line change neither the stock nor the takings, and there are none for what happened before the app wrote them.
- The book's search looks at a line's food, storekeeper and household. The line that renames a food is found by either name.
- A household is emailed within about ten minutes when its order is released, goes back to waiting, or is reduced or canceled by a storekeeper. A reduction's mail has both quantities. A release, or a return to waiting, that's undone in that time may get no mail. A mail that the relay holds up or refuses is tried again for as long as it's true, and no longer. One about a reduction or a cancellation is given up 14 days after that happened. An order that was taken on paper gets no mail, nor does anyone who is disabled or is a newcomer again.
- Anyone can change their own name, even to a neighbor's. The counter and the stock book show today's name, with the account's email address, which never changes.
- An order stays open until someone closes it, even if it's never collected or its household is disabled. A handover can't be undone.
