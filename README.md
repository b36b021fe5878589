# Pantry Rotation Sale

A web app in which a Japanese neighborhood association sells its aging emergency food to its own households, without ever selling the reserve. It's in Japanese and English, and works on a phone.

- **Households** order from the lots that are nearing their date. What the reserve can spare is released at once, and the rest waits its turn. They're emailed when an order is ready.
- **The storekeeper** enters lots, sets each kind's reserve and prices, and gets a shopping list that clears the queue. They hand orders over, take orders on paper for neighbors who aren't online, and have a stock book of every change.

NOTES.md has the rules, and the questions that the brief leaves open.

## Starting it
    ADMIN_EMAIL=you@example.com ADMIN_PASSWORD=… stet run --watch

Open http://127.0.0.1:8081 and sign in as that admin, who is a storekeeper too. Add a kind and its lots under Storeroom. Neighbors create their own accounts, and you let them in under People, where you can also invite them and appoint storekeepers. Any admin can demote or disable another. `stet run` prints its mail in place of sending it, and needs Node 22.15 or later. The server also starts with no settings, but then nobody is in charge.

To check it, run `stet prove --thorough` and `stet test --thorough --scripts`.

## What's proved
Of every change that the server can save:
- No handover leaves less unexpired stock than the reserve.
- Only a released order is handed over. Just its quantity leaves the shelf, and all of that was nearing its date.
- An order keeps its household and its price, never grows, and once it's handed over or canceled it stays so.
- Only its household or a storekeeper places or changes an order, and only a storekeeper changes the stock, a price or a reserve.
- The stock book is never rewritten, and each line names the storekeeper who wrote it.

Of the functions that work out a shelf, for any lots, orders and date:
- Food past its date isn't offered, picked or counted toward the reserve.
- An order is released exactly when it and all the older ones fit both in the aging food and above the reserve, so nobody jumps the queue.
- An older order never gets a later-dated lot than a newer one, no earlier lot is skipped, and no food is promised twice.
- Adding as much fresh food as the shopping list says meets the reserve and leaves no order waiting for replacements. Adding less doesn't.

An order's record can be opened only for its household or a storekeeper, apart from the server's own rules. The proofs cover calls that return, and take Stet's store on trust, including that it saves changes one at a time.

## What's checked as it runs
Every change is refused unless the lots are in date order, each queue is oldest first and has just the open orders, and the stock book adds up to the stock.

## What's only tested
- Everything on the screens, the queries that feed them, the mail, and that today's date is Japan's.
- That an order is saved with the quantity and the price that the household saw, and that a handover's record names the lots that were taken.
- That a household can't tell who else has ordered, and that a newcomer sees nothing of the pantry.
- Races, lost replies, crashes and restarts. src/season.tests also compares generated seasons with a storeroom that's kept by hand, and test/rush.py races eight storekeepers on the built server.

The Japanese hasn't been read by a native speaker, or looked at in a Japanese font.

## Reading the code
Start with src/shelf.stet and its parts, queue.stet and picking.stet. Being released isn't saved: it's worked out from the shelf and the date, so it can't go stale. src/state.stet has the saved data and its rules, and src/access.stet says who may see what. The screens are in site/src/, and site/catalogs/ja.json translates them. After you change any wording, `stet build` lists what needs translating again.

The page uses Stet's look, data tables, dialogs, tabs, toasts and icons. It leaves out menus, since a row has at most four buttons and they're easier to find in plain sight, the combobox, since every list of choices is short, and relative times, since what matters here is the date on the box.

## Putting it online
Stet's pages are experimental, and `stet doc KNOWN.pages` lists their known bugs.

For a hosting service, run `stet release --verify --target x86_64-linux-gnu` and then `stet deploy docker`, which adds a Dockerfile and out/backup. Ship everything in out/, and give it these settings. `stet doc DEPLOY BACKUPS` has the rest.
- HOST=0.0.0.0 serves other machines, and PORT is 8080 by default. HOSTS lists the names that people call it by, separated by commas, such as notes.example.com or a router's nas.lan or nas.fritz.box. The server refuses any other, apart from an address or a local name such as localhost.
- STET_BEHIND_PROXY=https says that a proxy in front of it handles TLS. With no proxy, as on a local network, set it to `none`. Passwords and cookies then travel unencrypted.
- DATA is the folder that it saves in, which has to be on a disk that lasts. After the first start, set DATA_THERE=1, so that it won't start empty if that disk is missing. Back it up with `out/backup --from FOLDER --to NEW_FOLDER`, and never with cp.
- ADMIN_EMAIL and ADMIN_PASSWORD add an admin. Use an address that's yours, since its mail can reset the password. If no admin can sign in, a new address adds another.
- SMTP is the mail relay's HOST:PORT, and SMTP_LOGIN is user:password@HOST if it needs a login. MAIL_FROM is the sender's address, and SITE_URL is where a mail's links lead.
