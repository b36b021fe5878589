# Pantry Rotation Sale

A Japanese neighborhood association stores rice, water and canned food for disasters, and has to replace it before it passes its date. This web app sells that aging food to the association's own households at a discount, without ever selling the minimum reserve. It's in Japanese and English, and works on a phone.

- **Households** order from the lots that are nearing their date. What the reserve can spare is released at once, and the rest waits its turn until replacements are bought. They pay when they collect, since the app takes no payments. An order that isn't collected by its last day lapses, and its food passes down the queue. The app emails them about their orders, and they can ask to be told when there's more of something.
- **The storekeeper** enters the lots, and sets each kind's reserve and prices. They get a shopping list that clears the queue, and a warning when a reserve has 30 days or fewer to run. They hand orders over, extend last days, take orders on paper for neighbors who aren't online, and sell on the spot to one who's at the counter. A stock book records what happened and who did it.

NOTES.md has the rules in full.

## A first sale
You need Stet, and Node 22.15 or later. Start the app from this folder:

    ADMIN_EMAIL=admin@example.com ADMIN_PASSWORD=rice-for-a-rainy-day stet run --watch

Open http://127.0.0.1:8081, and sign in with that address and password. If the page is in Japanese, press "English". You're the admin, who is also a storekeeper and can order as a household does.

1. **Add a kind of food.** Under Storeroom, press "Add a kind". Name it "Alpha rice", and choose "Rice" and "1 bag". Enter a usual price of 400, a sale price of 150 and a minimum reserve of 10. The form already has 90 days on sale, which is how long before its date a lot goes on sale, and 14 days to collect. Press "Add this kind".
2. **Enter a lot.** Press "Enter a lot", and add 20 bags with a best-before date two months from today. On sale now shows 10 bags under "Ready now", and 10 under "After restocking".
3. **Order what the reserve can spare.** Under On sale, order 4. The page says "Order 1 is ready to collect.", and My orders shows ¥600 to pay.
4. **Order more than that.** Under Handovers, press "Take an order on paper", and place an order of 8 for Mori. Only 6 more bags lie above the reserve, so the page says "Order 2 is in the queue." The Waiting tab lists it as "Waiting for replacements".
5. **Buy what the shopping list says.** Storeroom now says "2 bags to clear the queue". Press "Enter a lot" beside that, and add 2 bags that are dated three years from today. There's then nothing to buy, and Mori's order is released.
6. **Hand it over.** Under Handovers, press "Hand over" in Mori's row. You're told to take 8 bags of the earlier date, and to collect ¥1,200. Press "Record the handover", and "Taken today" shows ¥1,200. Storeroom has 14 bags in date, of which 10 are the reserve and 4 are set aside for order 1.

The app saves all this in the folder data/. To start afresh, stop it and delete that folder.

## Letting people in
Neighbors create their own accounts, with a code that's mailed to them. `stet run` prints its mail in place of sending it. You let them in under People, where you can also invite them and appoint storekeepers. The server starts without the two admin settings too, but then nobody is in charge.

Any admin can demote or disable another, which withdraws every unaccepted invitation to be a storekeeper or an admin. People lists those until you leave the screen, so note whose they were, and invite them again if need be. Then look over the roles there. Everyone who has accepted keeps theirs, including anyone whom the removed admin invited or appointed.

## Limits

### Shopping and selling
- The shopping list only looks at today, and it counts a disabled household's orders.
- A sale on the spot is limited to what an order would get at once, which can be less than is left to order. So one waiting order stops all sales on the spot of its kind.
- A sale on the spot can take a lot that a ready order would need after midnight, when its own lot passes its date.
- A sale's lots are shown until the storekeeper closes them or leaves the page, and no other screen has them.
- A handover can't be undone, so a mistyped sale stays in the takings.
- Open orders keep a renamed food's old name.
- "Make admin" asks no question before it takes effect.

### Last days and mail
- A household can cancel its order and order again, which gives it a new last day.
- Any change of an order's standing ends an extension, even if it came from a mistyped correction that's put right at once. The order's last day then starts afresh.
- The "ready" mail doesn't warn of food that's dated before the last day. Only the screens do.
- The app has about ten minutes for each of its own steps, such as a lapse, a reminder or any other mail. It may miss a change that's undone in that time, such as food that's freed and at once ordered again.
- It does nothing while it's stopped. Overdue orders lapse on starting, and new last days count from then.

### The server's clock
- The app trusts the clock. One that runs fast lapses orders early, and a lapse can't be undone.
- Today's takings go by the dates in the stock book, which are Japan's. A handover that was recorded while the clock was wrong counts on the date that the clock gave it.

### Outages
If a form says "This may or may not have been saved", leave it as typed, and press it again once the network is back. That shows what was saved, whatever has changed since, and saves nothing twice. It no longer works once the form has been closed, the page has been reloaded, or its lot, order or food has left the screen. After any of those, check before you enter anything again:
- For a household's order or reduction, look in My orders.
- For an order on paper or an extension, look in both tabs of Handovers.
- For a sale on the spot, a write-off, a lot or a change of settings, look in the stock book. A sale's line has its number and total, but not its lots.

### The Japanese
It hasn't been read by a native speaker, or looked at in a Japanese font.

## What's proved
To check the proofs and the tests, run `stet prove --thorough` and then `stet test --thorough --scripts`.

Food is *aging* while it's nearing its date, and so on sale. An open order's *standing* is ready (released), waiting for replacements, or short of aging food. Its *slip* is what the screens show of it: the number, food, quantity, total, standing and lots.

### The brief's own rules
The first two hold for every change that the server can save, including any that's added later. The others hold for the functions that work out what can be sold and who gets it, with any lots, orders and date.
- **No handover leaves less unexpired stock than the reserve.** Changes are saved one at a time, so that holds even when two are recorded at once.
- **Only a released order is handed over.** It takes just the lots that are due to it, all nearing their date, and its record names them. A sale on the spot is held to all of this, as an order at the back of its queue.
- **Only what lies above the reserve is released, oldest first.** An order is released exactly when it and all the older ones fit both in the aging food and above the reserve.
- **The earliest-dated lot goes first.** An older order never gets a later-dated lot than a newer one, no earlier lot is skipped, and no food is promised twice.
- **Food past its date isn't offered, picked or counted toward the reserve.** A day begins at midnight in Japan.
- **The shopping list is exact.** A new lot of that size meets the reserve and releases every order that had aging food, and a smaller one doesn't.

### Every change
These also hold for every change that the server can save.
- A new order has its kind's listed price and the next number, and its queue then comes to no more than is nearing its date.
- An order keeps its household and its price, never grows, and once it's handed over, canceled or lapsed it stays so. A kind keeps its unit while it has open orders, and isn't removed while it has those or lots.
- Apart from a lapse, only its household or a storekeeper places or changes an order. Only a storekeeper changes the stock, a price, a reserve, the days to collect, the pickup notice or someone else's name. So by itself the app changes none of those, and no order's quantity.
- An order lapses whole, and only after its saved last day has ended. The reason is "not collected" just if that was a ready order's day.
- Once a ready order's last day has ended, the order is never handed over, and the day stays for as long as the order is open.
- Every new last day is 1 to 60 days away. An extension only moves it later, and only before it has ended. A day that hasn't ended can also be removed or given afresh, and may then be earlier than it was.
- Only a household itself asks to be told when there's more, and only it or the app ends that request.
- The stock book has each new reserve or unit, each handover exactly once, and every other gain or loss under its best-before date, so a lot's date can't move without it. It has no handover that didn't happen.
- Each of these has exactly one true line in the book, which counts as no gain or loss, and there's no such line for one that didn't happen:
  - a change to a kind's name, category, prices, sale window or days to collect, with the values before and after
  - reducing or canceling someone else's order, with its number and quantities
  - a lapse, with its quantity and reason
  - an extension, with both dates
- No line of the book is changed or removed, and each has the time that it was written. A lapse's has no storekeeper, and every other has the one who wrote it.

The rules about last days go by the standing that's saved with each day. That this was the order's true standing, and that a day is only removed or given afresh when NOTES.md says so, are only tested.

### The figures
These hold for any lots, orders and date.
- What's offered is all the aging food that nobody has ordered, lot by lot, and that's how much can be ordered. What's set aside in a lot is just what the released orders get from it.
- The day that the reserve is said to hold through is the last on which today's lots meet it.
- The day that's worked out for an order that has become ready or short is today plus the setting. It stays while the standing does. There's none for an order that's waiting for replacements, or for a blank setting, unless the order is already due to lapse.

### The calls that people make
These hold for the calls that there are today.
- The sale lists every kind that has aging food, at its price. It offers only food that's nearing its date, and just as much as nobody has ordered.
- An order for what's on offer is accepted, and is saved with the quantity and the price that were seen.
- Canceling an open order, or making it smaller, is accepted exactly when the caller's slip is up to date. So is handing over a ready order whose last day hasn't ended. They're refused for any other order.
- An extension is accepted exactly when the slip is up to date, the order's last day hasn't ended, and the new one is later and at most 60 days away. It's saved as entered, and leaves the order as it was.
- A sale on the spot is accepted exactly when the food's price and details are as they were seen, and an order for that much would be released at once. It's saved as handed over, with the next number, and the slip that comes back has the saved total and lots. It leaves its queue as it was, with every order in it still released.
- None of those calls changes a price, a reserve or the days to collect, or edits or closes any other order. Other orders' standings, lots and last days can change as a result.
- The day's takings count just the handovers that the stock book dates that day, wherever they stand in it, each at its order's price.
- A slip has its order's price and standing, and the lots that a handover would take or took. An open order's row in Handovers has the same slip and last day as its entry in My orders. Gathering those rows is only tested.
- The figure in a household's list for a short order is what's left of the aging food after the older orders. A reduction ends the shortage exactly when it's to that many or fewer. The words around that figure, and the mail's own look-up of it, are only tested.
- The reductions that are looked up for an order are just its "Order reduced" lines in the book, with their times and quantities.
- A kind's prices, reserve, sale window and days to collect are saved as they were entered. A delivery, a write-off or a correction changes the food of each date by just what was entered, and leaves the kind's settings and queue alone. A write-off or a correction is accepted whenever it's up to date and the lot has that much.
- A lot that isn't past its date is accepted and saved as entered.
- A household gets the same answers, refusals included, whoever placed the other orders. That covers the sale, the pickup notice, its list of orders, and placing, reducing or canceling an order. How much has been ordered is no secret.
- It also gets the same answers whoever else has asked to be told of more. That covers the sale, its own list of requests, asking and withdrawing.
- A newcomer is refused the sale, the lists of orders and requests, and the pickup notice. An order's record can be opened only for its household or a storekeeper, apart from the server's own rules and its lapsing of orders.

### What the proofs leave out
The proofs cover calls that return, so they don't rule out a panic, which saves nothing. They take Stet's store and sign-in on trust, including that changes are saved one at a time. They say nothing of timing, or of rows that another release saved.

## What's checked as it runs
Every change is refused unless:
- The lots are in date order, and each queue is oldest first. That a new order goes behind all the open ones rests on this check.
- Each queue has just the open orders, with their quantities. That a household pays for as much as leaves the shelf rests on this, which a handover tests again.
- The stock book adds up to the stock, and a new line goes at its end.

A new release also tests the queues and the book's totals on all the saved rows.

## What's only tested
- **The screens** are only tested. That includes which of a line's settings are shown, the reductions under My orders, the total and the lots of a sale on the spot, and the reserve's warning. src/example.tests follows the first sale above.
- **The storekeeper's figures** reach the screens through queries that are only tested, as are the sale's count of waiting orders and its reserve figure. src/season.tests compares the shelf's figures, the slips and today's takings with a storeroom that's kept by hand, over generated seasons in which the clock also goes back.
- **Last days and lapses** are partly tested. The generated seasons check that every ready or short order is given its day, that overdue orders do lapse, oldest first, and which short ones are spared.
- **The mail** is only tested. src/notices.tests generates orders, losses and outages. It checks that the last a household heard is true and has its order's last day, and that the mail about a reduction or a cancellation goes within 14 days or not at all.
- **The advice to a short order,** in My orders and the mail, is tested by src/short_orders.tests, which follows it over generated queues.
- **A sale on the spot** is tested to get no last day, to leave older orders their lots and last days, and to send no mail.
- **A request for more** is tested for when a household may make one, and for being answered once.
- **The storeroom's details** are tested: that a kind's settings are accepted, which of two lots with one date a write-off or a correction changes, a corrected label, the reason for a gain or a loss, and the running totals on the book's lines.
- **Accounts** are only tested, including who may give out roles, and that the book and the counter show the right account. src/people.tests generates invitations and removals, and races one with the other, to check that removing an admin withdraws the invitations to be staff and no others.
- **Privacy** beyond the proved calls is tested. A household can't tell who else has ordered or asked from the account screens or from what it sees after its own change, and it can't tell which storekeeper reduced its order.
- **A form in an outage** is tested to show what it saved. src/outages.tests loses the replies of thirteen forms, with and without other changes meanwhile.
- **Refusals** are tested to be in Japanese. src/japanese.tests provokes those of Stet's own that `stet build` doesn't list.
- **Races, lost replies, crashes and restarts** are simulated, which shows, for example, that a sale on the spot that's sent twice is saved once. test/rush.py races eight storekeepers on the built server.

## Reading the code
Start with src/shelf.stet and its parts, queue.stet and picking.stet. Being released isn't saved: it's worked out from the shelf and the date, so it can't go stale. src/outlook.stet gathers how an open order stands, for the screens and the mail. Last days are saved, and src/last_days.stet brings them up to date at the end of every change. src/rounds.stet is what the app does by itself every ten minutes.

src/state.stet has the saved data, and lists its rules with the brief's own first. They're written out in access_rules.stet, order_rules.stet and stock_rules.stet. src/access.stet says who may see what. src/promises.stet, src/stock_promises.stet and src/privacy.stet hold only proofs, about the calls.

The screens are in site/src/, and site/catalogs/ja.json translates them. After you change any wording, test/catalog.py lists the screens' words that need translating, and `stet build` most of the refusals.

The page uses Stet's look, data tables, dialogs, tabs, toasts and icons. It leaves out menus, since a row has at most four buttons and they're easier to find in plain sight, the combobox, since every list of choices is short, and relative times, since what matters here is the date on the box.

## Putting it online
Stet's pages are experimental, and `stet doc KNOWN.pages` lists their known bugs.

For a hosting service, run `stet release --verify --target x86_64-linux-gnu` and then `stet deploy docker`, which adds a Dockerfile and out/backup. Ship everything in out/, and give it these settings. `stet doc DEPLOY BACKUPS` has the rest.
- HOST=0.0.0.0 serves other machines, and PORT is 8080 by default. HOSTS lists the names that people call it by, separated by commas, such as notes.example.com or a router's nas.lan or nas.fritz.box. The server refuses any other, apart from an address or a local name such as localhost.
- STET_BEHIND_PROXY=https says that a proxy in front of it handles TLS. With no proxy, as on a local network, set it to `none`. Passwords and cookies then travel unencrypted.
- DATA is the folder that it saves in, which has to be on a disk that lasts. After the first start, set DATA_THERE=1, so that it won't start empty if that disk is missing. Back it up with `out/backup --from FOLDER --to NEW_FOLDER`, and never with cp. An older release won't start on data that uses something newer than it, such as a new kind of line in the book, days to collect or a request, so take a backup before you upgrade.
- ADMIN_EMAIL and ADMIN_PASSWORD add an admin. Use an address that's yours, since its mail can reset the password. If no admin can sign in, a new address adds another.
- SMTP is the mail relay's HOST:PORT, and SMTP_LOGIN is user:password@HOST if it needs a login. MAIL_FROM is the sender's address, and SITE_URL is where a mail's links lead.
