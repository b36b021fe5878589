# Reviews

## 2027-01-09, at 63862c1

### What was tried
- **On the built server:** strangers, households and storekeepers making calls that aren't theirs; blank, long and odd names; invitations; a mailbox that refuses its mail; 400 sales from eight callers, killed after 52 replies and all sent again; and 3,000 open orders over 30 lots.
- **On the page, in scenes:** lost and late replies, double presses, reloads and a restart during a sale; full-width and malformed quantities; midnight with the form open; a price, an order or a lot changing under an open dialog; dates in 1027 and 9999; and pictures of Storeroom, Handovers and a sale.
- **With the clock** 20 days fast and then put right, with and without a restart.

Nothing took the reserve, passed an older order, lost data or showed a household someone else's order. One bug was found.

### Bug: after an outage and a price change, a saved sale is shown as refused, and is then sold twice
**Input.** Rice is ¥150, with a reserve of 10 and one lot of 20.
1. A storekeeper fills in "Sell on the spot" with 2 for Mori, and confirms ¥300. The server saves it, but its replies are lost for a minute (`tab.set_network(:lost_reply(1000))`).
2. Meanwhile another storekeeper changes the price to ¥120.
3. The network comes back. The first storekeeper leaves the form as it is, and presses "Confirm the sale" three times.

**The right answer.** The screen shows order 1, ¥300 and its lots, as it does if the price hasn't changed. 18 bags remain, and the takings are ¥300. NOTES.md says that a sale is saved "whole and once", and that the total and the lots that are shown are the ones that are recorded.

**What it did.**
- The first press replaces "This may or may not have been saved" with "The food's price or details have changed. Check the total, and confirm again.", as if nothing had been sold.
- The second says "Your earlier try was saved, so this one wasn't sent. Please check.", under a total of ¥240. The sale that was saved is for ¥300. Its number, total and lots aren't shown.
- The third makes order 2, for ¥240. That leaves 16 bags and takings of ¥540 for Mori's one purchase, and a handover can't be undone.

### For the owner to decide
Each of these was seen, and follows from a limit that README.md or NOTES.md states.
1. **A sale's lots can't be looked up again.** If the reply is lost for a minute and the storekeeper reloads, the sale is saved but they never learn which boxes to take, and entering it again makes a second sale. The book's line has no dates. Should it list the lots?
2. **One waiting order stops every sale on the spot of its kind.** With 20 bags and a reserve of 10, Ann orders 11. It has no last day, so 20 days later a sale of 1 is still refused, though 10 bags lie above the reserve. This goes with the first open question in NOTES.md.
3. **A neighbor at the counter can take the food that a ready order is about to need.** The lots are 4 dated today, 4 dated April 30 and 10 fresh, and Ann's order of 4 is ready. A sale of 4 takes those of April 30, and at midnight Ann's is "Not enough on sale". Had the sale taken today's, both would have been served. This is the second open question.
4. **A last day can be brought forward.** Ann's order is ready until March 15. Blanking "Days to collect" and then setting it to 1 makes that March 2.
5. **A clock that runs fast lapses orders for good.** Half an hour at 20 days fast lapsed an order that had 14 days left, and it stayed lapsed once the clock was right.
