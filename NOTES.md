# Notes

## Open questions
The brief is silent on these. Each has the answer that the app gives today.

1. **May an order be released in part?** No. A household makes one trip and pays once. An order that doesn't fit yet holds up the newer ones behind it, even small ones. It can be made smaller without losing its place.
2. **Does a household choose its lot?** No. It sees the lots that are on sale and orders a kind of food, since the brief has the oldest order take the earliest-dated lot.
3. **What if the food that an order was waiting for passes its date?** The order keeps its place, and waits for another lot to near its date. Fresh replacements are never sold in its stead. The household and the storekeeper are both told on their screens, and either can cancel it or make it smaller. Until one of them does, it holds up every newer order and nothing more can be ordered, so the aging food that's left may pass its date unsold. The alternative is to let orders that fit go past it, which bends "oldest first".
4. **May anything take stock below the reserve?** Only what isn't a sale: food passing its date, and a storekeeper recording that food was used in an emergency, thrown away or miscounted. Refusing those would only make the records wrong.
5. **Is there a limit for each household?** No. If one orders more than its share, the storekeeper can reduce or cancel the order.
6. **Should a new price, name or sale window be in the stock book?** It isn't. The book has the stock and the reserves, and each order keeps its own price. So a storekeeper can lengthen the window, set the price to 0, hand fresh food above the reserve to themselves, and put both back. The book then shows only the handover, with who took it and for how much. The alternative is a line for every change of settings.
7. **Should a household be emailed when a storekeeper makes its order smaller?** It isn't, and sees the new quantity only under My orders. Nothing keeps the earlier quantity, or which storekeeper reduced or canceled an order. The alternative is a mail, as for a cancellation, and a record on the order.

## Rules that must always hold

### The food
- No handover takes unexpired stock below the reserve, even when two are recorded at once.
- Only what lies above the reserve is released. Every other order waits.
- Orders are released oldest first. Nobody jumps the queue.
- The oldest order gets the earliest-dated lot, and no two orders are given the same food.
- Food past its date is neither offered, handed over nor counted toward the reserve.
- Food that isn't nearing its date is never sold.
- Buying what the shopping list says restores the reserve and releases every order that there's aging food for. Buying one less doesn't.
- Every change to the stock, to a lot's date, to a reserve or to the unit that they're counted in is in the stock book, which is never rewritten or backdated.

### Orders
- An order is handed over at most once, and only while it's released. One that's handed over or canceled stays so.
- A new order joins the back of its queue, at the listed price. Households can order no more in all than is nearing its date, so that buying replacements can clear the queue.
- A household pays the price that it saw when it ordered, for as much as it takes. The handover's record names the lots.
- Today's takings are exactly the handovers that the stock book dates today.

### Who may do what
- **A visitor** can only sign in or join.
- **A newcomer** has joined, and sees nothing of the pantry until a storekeeper lets them in.
- **A household** sees what's on sale, orders it, and sees, reduces and cancels its own orders. It never learns who else has ordered.
- **A storekeeper** can also keep the kinds, lots and reserves, see every order, hand one over, reduce or cancel it, write one down for a neighbor who has no account, and let in, invite and disable households.
- **An admin** can also give out roles.

## Other rules that a user would notice
- Dates are Japan's. Food is good through its best-before date, and is past it from midnight.
- A lot is nearing its date, and so on sale, for the number of days that the storekeeper sets for its kind.
- Released food stays in the storeroom until it's handed over. If the stock falls, the reserve is raised or the sale window is shortened meanwhile, the newest released orders go back to waiting.
- A released order's lots can change until it's handed over, as when an older order is canceled or a lot passes its date.
- A lot that's already past its date can't be entered.
- The sale price has to be below the usual one, and may be zero. Households pay at the handover, and the app takes no payments.
- A kind can only be removed once it has no lots and no open orders, and its unit can't change while it has open orders.
- A household is emailed within about ten minutes when its order is released, goes back to waiting or is canceled by a storekeeper. A change that's undone in that time may get no mail. A mail that the relay holds up or refuses is tried again for as long as it's true, and no longer. One about a cancellation is given up 14 days after that happened. An order that was taken on paper gets no mail, nor does anyone who is disabled or is a newcomer again.
- Anyone can change their own name, even to a neighbor's. The counter and the stock book show today's name, with the account's email address, which never changes.
- An order stays open until someone closes it, even if it's never collected or its household is disabled. A handover can't be undone.
