# The Nearby Cheaper Booklet

A print shop's quote portal. A customer asks for a booklet, bound or unbound, and says how far its pages and copies may bend. The app prices that request and its neighbors, draws the blank pages and spare copies that are already being paid for, and points out the versions that cost less or give more for the same money. One press takes just the blank pages, or just the spare copies. It also shows what the other bindings would cost. The customer accepts one, and an estimator confirms or declines it. NOTES.md has the rules, and the owner's decisions.

    ADMIN_EMAIL=you@example.com ADMIN_PASSWORD=a-long-password stet run --watch

Open http://127.0.0.1:8081, sign in as that admin, and add a press and any bindings. Anyone else who joins is a customer, and `stet run` prints the code that it would mail them. Admins appoint estimators on the People screen, and can demote or disable each other.

To check a change, run `stet prove --thorough` and then `stet test --thorough --scripts`, which needs Node 22.15 or later, Chromium and curl. If a saved type has changed, run `stet accept` too.

## What's proved
Prices:
- A price pays for the setup and for whole sheets and batches, with no more of them than the booklet needs once its pages are rounded up to its binding's step. It adds the binding's setup once, and its cost for every copy printed. In any one binding, asking for less never costs more.
- Blank pages reach the largest size that the binding makes from those sheets. If it's unbound, they fill the last sheet.
- Nothing is priced that its binding can't make, and a removed binding has no prices.
- One of the saved presses charges that price, and none would charge less, with the binding included. A tie goes to the fewest blank pages, and then the fewest spare copies.
- A customer's list has all of their quotes and no others, each with its accepted price and binding, or else with today's.
- A preview and an open quote list today's price for the request unbound and in every other binding that can make it, even if their own binding can't.

Suggestions and the grid, as the server sends them for a preview or an open quote:
- A request has these just when it has a price. Each version is in range: it's within the customer's bends, and has the pages that were asked for, or else a multiple of the binding's step within its limits. It has the right price, blank pages and spare copies.
- A suggestion really is cheaper, or really is more booklet at the same price. Nothing in range could be added to it for free, and none comes twice.
- No saving is missed. If anything in range is cheaper, the lowest price is suggested, and so is the smallest cut that saves money in just the pages, or in just the copies. If more can be had for the same money, that's suggested too.
- The grid holds the request and each suggestion, and its rows and columns line up and are in order. Working all this out ends, and doesn't panic, whatever the rates and the binding, for any request that the binding can make.

Taking the blank pages or the spare copies, as share/extras.stet works it out for the page:
- Each button's version adds only its own kind, and all of that which is paid for and in range.
- From whatever is picked, that version has an offer on the same screen, at the same price.
- Any cell can be picked, and a pick never gives another version's offer. If the screen is up to date, its offer is in range, and has today's price, blank pages and spare copies, even if it's off the grid.
- The compiler checks that nothing on the page but Accept's form can accept a quote.

Accepting and answering:
- Accepting succeeds just when the quote is the customer's, is open and is unchanged, and the page sent today's offer for a version in range, and the binding's name as it is today. It saves just that offer and that name.
- From a screen that's up to date, a customer can withdraw until the shop confirms, and an estimator can answer an order that's waiting, with a reason if they decline. Their verdict is saved on the version and price that they saw. An estimator can look a quote up as an order once it's accepted, and not before.
- No mutation can break these, which are also checked at each change: only an estimator changes the presses or the bindings, answers a quote or sets someone else's name; an answer leaves what was accepted as it is; only its customer does anything else to a quote; only an open quote is edited or deleted; only an open quote is accepted, in range and at today's price; an order is saved with a press that makes its offer and with its binding's name and terms, and keeps those until it's reopened; a confirmed quote never changes.
- A customer can ask for a quote just when they have fewer than 500 that aren't confirmed, and it's unbound or in a binding that the shop has.

Privacy:
- No reply or refusal to a customer depends on anyone else's quotes, or on the presses and the bindings beyond the list of bindings that customers are shown, and the prices, blank pages and spare copies that win. src/privacy.stet proves that of the five queries and five mutations by which a customer reaches their quotes, the bindings and their name. That the list has only names, steps and limits is tested.

### Where the proofs stop
- They're about the server's functions, and only about calls that don't panic. They take Stet's word for its store, for who is signed in, and for keeping customers out of an export that takes `Staff`.
- The privacy proof covers only the exports that it lists. It says nothing of timing, so it doesn't hide when the shop is busy, and it takes the clock and each new id as given. One preview's exact prices still reveal the rates and costs behind them, which the owner has decided is no leak.
- The rules are about changes, and say nothing of rows that another release saved.

## What's only tested
- That a suggestion takes its free pages before its free copies, by comparison with a slow model that tries every version.
- Which other rows and columns the grid has, and that it stays small.
- That no other route leaks a quote, a press or a binding's costs to a customer, and that no reply to an estimator depends on someone else's open quote. Tests compare replies with and without each secret. Those rows are also private, and the compiler checks that only the six functions listed in src/main.stet can open one.
- That a press, a binding or a request is saved as it was typed, that an old screen can't overwrite or delete one, that no two presses or two bindings have the same name, and that no binding is called Unbound.
- That a new binding doesn't take a removed one's place, which rests on its getting a new id, and that a change of request can't choose a removed one.
- That each button is wired to its own version, and is drawn only on an open quote that has something to take. That a second click on one doesn't land on Accept.
- That the page sends the version that the customer picked, with the binding that it showed. The server can only tell that it's on offer.
- Which quotes count toward the 500, and the limit on an account's saves in a day.
- Accounts and roles, the estimators' lists and costings, the reason that's given for having no price, the mail, and all that the page shows and sends, including with old screens, races, lost replies and a crash.

## Where things are
- share/ has the types that the server and the page both use.
- In src/, pricing goes from rates.stet to price_list, suggestions, neighbors and pricing. share/binding.stet says which page counts a binding allows, and share/extras.stet takes the blank pages or the spare copies. state.stet has the saved data and its rules, and access.stet says who may see what. routes.stet lists the files that the page calls. privacy.stet and src/proofs/ hold only proofs.
- site/src/ is the page, which starts in app.stet.
- test/ has the scripts that run the built server. play.sh starts its browser through scripts/chromium.sh, which says why.

The page uses Stet's look, data tables, dialogs, tabs, menus and icons. It leaves out the range slider, because a bend is an exact number that may be in the thousands. A binding is chosen with a plain select, and not the combobox, since a shop has only a few. The prices in other bindings are a list like the suggestions beside them, and not a data table, since each is just a name and a price. It has no toasts or tooltips, because each result and explanation stays on the screen.

## Putting it online
Stet's pages are experimental, and `stet doc KNOWN.pages` lists their known bugs.

Data from before there were bindings opens as it is. An earlier release refuses what this one saves, so back up before you upgrade.

For a hosting service, run `stet release --verify --target x86_64-linux-gnu` and then `stet deploy docker`, which adds a Dockerfile and out/backup. Ship everything in out/, and give it these settings. `stet doc DEPLOY BACKUPS` has the rest.
- HOST=0.0.0.0 serves other machines, and PORT is 8080 by default. HOSTS lists the names that people call it by, separated by commas, such as notes.example.com or a router's nas.lan or nas.fritz.box. The server refuses any other, apart from an address or a local name such as localhost.
- STET_BEHIND_PROXY=https says that a proxy in front of it handles TLS. With no proxy, as on a local network, set it to `none`. Passwords and cookies then travel unencrypted.
- DATA is the folder that it saves in, which has to be on a disk that lasts. After the first start, set DATA_THERE=1, so that it won't start empty if that disk is missing. Back it up with `out/backup --from FOLDER --to NEW_FOLDER`, and never with cp.
- ADMIN_EMAIL and ADMIN_PASSWORD add an admin. Use an address that's yours, since its mail can reset the password. If no admin can sign in, a new address adds another.
- SMTP is the mail relay's HOST:PORT, and SMTP_LOGIN is user:password@HOST if it needs a login. MAIL_FROM is the sender's address, and SITE_URL is where a mail's links lead.
