# Reviews

## 2027-01-09, at 63862c1

### What was tried
- **On the built server:** strangers, households and storekeepers making calls that aren't theirs; blank, long and odd names; invitations; a mailbox that refuses its mail; 400 sales from eight callers, killed after 52 replies and all sent again; and 3,000 open orders over 30 lots.
- **On the page, in scenes:** lost and late replies, double presses, reloads and a restart during a sale; full-width and malformed quantities; midnight with the form open; a price, an order or a lot changing under an open dialog; dates in 1027 and 9999; and pictures of Storeroom, Handovers and a sale.
- **With the clock** 20 days fast and then put right, with and without a restart.

Nothing took the reserve, passed an older order, lost data or showed a household someone else's order. One bug was found.

### Bug: after an outage and a price change, a saved sale is shown as refused, and is then sold twice
**Input.** Rice is ¥150, with a reserve of 10 and one lot of 20.
1. A storekeeper fills in "Sell on the spot" with 2 for Mori, and confirms ¥300. The server saves it, but its replies are lost for a minute (`tab.set_network(:lost_reply(1000))`).
2. Meanwhile another storekeeper changes the price to ¥120.
3. The network comes back. The first storekeeper leaves the form as it is, and presses "Confirm the sale" three times.

**The right answer.** The screen shows order 1, ¥300 and its lots, as it does if the price hasn't changed. 18 bags remain, and the takings are ¥300. NOTES.md says that a sale is saved "whole and once", and that the total and the lots that are shown are the ones that are recorded.

**What it did.**
- The first press replaces "This may or may not have been saved" with "The food's price or details have changed. Check the total, and confirm again.", as if nothing had been sold.
- The second says "Your earlier try was saved, so this one wasn't sent. Please check.", under a total of ¥240. The sale that was saved is for ¥300. Its number, total and lots aren't shown.
- The third makes order 2, for ¥240. That leaves 16 bags and takings of ¥540 for Mori's one purchase, and a handover can't be undone.

### For the owner to decide
Each of these was seen, and follows from a limit that README.md or NOTES.md states.
1. **A sale's lots can't be looked up again.** If the reply is lost for a minute and the storekeeper reloads, the sale is saved but they never learn which boxes to take, and entering it again makes a second sale. The book's line has no dates. Should it list the lots?
2. **One waiting order stops every sale on the spot of its kind.** With 20 bags and a reserve of 10, Ann orders 11. It has no last day, so 20 days later a sale of 1 is still refused, though 10 bags lie above the reserve. This goes with the first open question in NOTES.md.
3. **A neighbor at the counter can take the food that a ready order is about to need.** The lots are 4 dated today, 4 dated April 30 and 10 fresh, and Ann's order of 4 is ready. A sale of 4 takes those of April 30, and at midnight Ann's is "Not enough on sale". Had the sale taken today's, both would have been served. This is the second open question.
4. **A last day can be brought forward.** Ann's order is ready until March 15. Blanking "Days to collect" and then setting it to 1 makes that March 2.
5. **A clock that runs fast lapses orders for good.** Half an hour at 20 days fast lapsed an order that had 14 days left, and it stayed lapsed once the clock was right.

## 2027-01-09, second review, at 03cd404

The code is as it was for the review above, so its bug is still open.

### What was tried
- **On the built server:** data from 0a6b035, upgraded through 93bbb22; a second server on the same folder; a store that's cut short, damaged or missing a file; the admin and mail settings; 32,000 orders and a book of 30,000 lines; and 300 lots with the largest prices and quantities.
- **On the page, in scenes:** lost replies on orders, reductions, lots and write-offs; settings and lots changing under their forms; typing that's canceled or reloaded; double clicks and taps; odd addresses for the book; far time zones; random steps from five screens; and People, the book and a kind on a phone.
- **Accounts and mail:** invitations that are repeated, withdrawn, expired or outranked; losing a role with a screen open; odd email addresses; and a relay that's down for 20 minutes to 15 days.
- **The Japanese,** as text: the catalog against every screen's words, and refusals as they're shown.

Nothing took the reserve, lost data, panicked or was slow. The open bug reaches three more forms, and there are two small ones in the Japanese.

### Bug 1: orders and write-offs that were saved during an outage are also shown as not saved
This is the bug above, outside "Sell on the spot".

**Input.** Rice is ¥150, with a reserve of 10 and one lot of 20.
1. Ann orders 2 under On sale. The server saves it, but its replies are lost for a minute (`tab.set_network(:lost_reply(1000))`).
2. Meanwhile a storekeeper changes the price to ¥120.
3. The network comes back, and Ann presses "Order" three times.

**The right answer.** The first press says that her order was saved, as it does if the price hasn't changed. She has one order, for ¥300.

**What it did.** The first press replaces "This may or may not have been saved" with "That wasn't saved, because this has changed since you opened it. Please check it and try again." Order 1 is open and ready at the time. Only the second press says that the earlier try was saved, and the third places order 2, for ¥240.

"Take an order on paper" gives the same first message. So does a write-off of 3, with no change of price: it's enough that another storekeeper sells 2 from that lot before the next press. The lot then has 15, and the form says that the write-off wasn't saved.

### Bug 2: in Japanese, the button that changes the pickup notice says "increase or decrease"
**Input.** A storekeeper opens `/counter?lang=ja`.

**The right answer.** The button beside the notice says "change" (変更), as it does in English.

**What it did.** It says 増減, which means a rise or fall in an amount, and is the heading of the stock book's column of gains and losses. It's the only way to set the notice.

### Bug 3: a Japanese page refuses in English
**Input.** A household opens `/counter?lang=ja`, as from a link that a storekeeper has passed on.

**The right answer.** The refusal is in Japanese, like the others. README.md says that the app is in both languages.

**What it did.** The page's heading is "You don't have permission to do that.", above a link in Japanese.

### For the owner to decide
Each of these was seen.
1. **One household can hold all the food until it expires.** The lots are 6 dated April 30 and 10 fresh. Ann orders all 6, and Bo asks to be told when there's more. On each last day Ann cancels and at once orders again, for 14 more days. On May 1 all 6 are past their date, Bo has had no mail, and the book has no line about it.
2. **A short order is told to reduce when that can't help.** Once the only aging lot has passed its date, My orders and the mail still say to reduce by the last day. Bo cuts 4 to 1, which he can't undo, and is still short. An order of 1 is told the same, and has no "Reduce" button. Should they say how much would fit?
3. **The "ready" mail doesn't warn of early food.** For rice dated March 2, it says to collect by March 15. Only the screens warn, and on March 3 the order is short.
4. **A typing slip ends an extension.** Ann's order of 3 is extended to April 20. Correcting its lot from 20 to 2 and straight back makes her last day March 15. She's mailed that, but nothing warns the storekeeper.
5. **Open orders keep a food's old name.** After "Alpha rice" is renamed "Shrimp pilaf", Handovers doesn't find Ann's order by the new name. If a new kind then takes the old one, orders for the two foods are both listed as "Alpha rice".
6. **The shopping list buys for someone who has left.** Bo orders 18, which waits, and is disabled. A month later the list still says to buy 8, and Handovers doesn't show that he's disabled.
7. **Disabling an admin leaves their invitations working.** Someone whom they had invited as an admin can still accept, and is then an admin.
8. **One click makes an admin, with no question.** On a wide screen, "Disable" shifts that row's buttons, so a click in the same place two seconds later lands on "Make admin", and not on "Enable".
9. **A mistyped sale stays in the takings.** After a sale of 10 in place of 1, the 9 bags can be entered again, but the takings stay at ¥1,500.
