# The Nearby Cheaper Booklet

A print shop's quote portal. A customer asks for a booklet, bound or unbound, and says how far its pages and copies may bend. The app prices that request and its neighbors, draws the blank pages and spare copies that are already being paid for, and points out the versions that cost less or give more for the same money. One press takes just the blank pages, or just the spare copies. It also shows what the other bindings would cost. The customer accepts one, and an estimator confirms or declines it. NOTES.md has the rules, and the owner's decisions.

    ADMIN_EMAIL=you@example.com ADMIN_PASSWORD=a-long-password stet run --watch

Open http://127.0.0.1:8081, sign in as that admin, and add a press and any bindings. Anyone else who joins is a customer, and `stet run` prints the code that it would mail them. Admins appoint estimators on the People screen, and can demote or disable each other. An admin's invitations outlast them, so check the People screen after disabling or demoting one, and withdraw any that shouldn't stand.

To check a change, run `stet prove --thorough` and then `stet test --thorough --scripts`, which needs Node 22.15 or later, Chromium and curl. If a saved type has changed, run `stet accept` too.

## A second press
A press can bring another button under the finger. So for 1.5 seconds after a click or a tap on anything else, Accept, the two buttons, the suggestions and the cells ignore one that's within 32 pixels of it. The keyboard is never ignored, and nor is a suggestion or a cell that's been scrolled to from another.

The limit is that the page can't tell what was meant. A press that's meant for Accept, but is that soon and that near, does nothing and has to be made again. A stray one that's later or further away counts, and the customer can withdraw until the shop confirms. If the browser allows the page no storage, a second press on "Sign in" counts too.

## What's proved
Prices:
- A price pays for the setup and for whole sheets and batches, with no more of them than the booklet needs once its pages are rounded up to its binding's step. It adds the binding's setup once, and its cost for every copy printed. In any one binding, asking for less never costs more.
- Blank pages reach the largest size that the binding makes from those sheets. If it's unbound, they fill the last sheet.
- Nothing is priced that its binding can't make, and a removed binding has no prices.
- One of the saved presses charges that price, and none would charge less, with the binding included. A tie goes to the fewest blank pages, and then the fewest spare copies.
- A customer's list has all of their quotes and no others, each with its accepted price and binding, or else with today's.
- A preview and an open quote list today's price for the request unbound and in every other binding that can make it, even if their own binding can't.

Suggestions and the grid, as the server sends them for a preview or an open quote:
- A request has a grid just when it has a price.
- Each version has the right price, blank pages and spare copies, and is *in range*. That means that it's within the customer's bends, and has either the pages that were asked for or a multiple of the binding's step within its limits.
- A suggestion really is cheaper, or really is more booklet at the same price. Nothing in range could be added to it for free, and none comes twice.
- No saving is missed. If anything in range is cheaper, the lowest price is suggested, and so is the smallest cut that saves money in just the pages, or in just the copies. If more can be had for the same money, that's suggested too.
- The grid holds the request and each suggestion, and its rows and columns line up and are in order. Working all this out ends, and doesn't panic, whatever the rates and the binding, for any request that the binding can make.

The sums behind "Fill the blank pages" and "Take the spare copies":
- One adds only pages, and the other only copies. Each adds all that are paid for and in range.
- The new version costs the same as the one that it started from, whichever that was.
- Every cell of the grid can be picked, and no other version is put in the place of the one that's picked.
- On a screen that's up to date, the picked version is in range and has today's price, blank pages and spare copies, even if the grid doesn't show it.
- Only Accept's form can accept a quote, which the compiler checks. That a second press doesn't land on it is only tested.

What the page remembers of the picked version:
- A save that leaves the pages, copies, bends and binding as they were keeps the pick. Any other picks the request as asked.
- Once another price or binding's name has been shown for the pick, the next press of Accept is stopped. Neither of the two buttons, nor a save that keeps the pick, nor picking the same version again, undoes that or forgets the first price.
- If nothing more changes, the press after that goes through.
- That the page tells this record of each save, each price that it shows and each press, and draws the warning from it, is only tested.

Accepting and answering:
- A customer can accept just when the quote is theirs, open and unchanged, and the version is in range. The price, blank pages, spare copies and binding's name that their page sends all have to be today's, and are just what's saved.
- From a screen that's up to date, a customer can withdraw until the shop confirms, and an estimator can answer an order that's waiting, with a reason if they decline. Their verdict is saved on the version and price that they saw. An estimator can look a quote up as an order once it's accepted, and not before.
- A customer can ask for a quote, unbound or in one of the shop's bindings, just when they have fewer than 500 that aren't confirmed. That a removed binding is refused is only tested.

No save can break these, which are also checked each time:
- Only an estimator changes the presses or the bindings, answers a quote or sets someone else's name.
- An answer leaves what was accepted as it is. Only its customer does anything else to a quote.
- Only an open quote is edited, deleted or accepted, and it's only accepted in range and at today's price.
- An order is saved with a press that charges its price, and with its binding's name and terms. It keeps those until it's reopened.
- A confirmed quote never changes.

Privacy:
- Replies and refusals tell a customer nothing of anyone else's quotes.
- Of the presses and the bindings, they tell only the list of bindings, and the winning prices with their blank pages and spare copies. That the list has only names, steps and limits is only tested.

### Where the proofs stop
- They're about the server's functions, the page's sums in share/extras.stet and its record in site/src/selection.stet, and only about calls that don't panic. What the page draws and sends is only tested.
- They take Stet's word for its store, for who is signed in, and for keeping customers out of the calls that are for estimators.
- Where they say that someone can do something, they leave out the limit of 2,000 saves a day.
- The privacy proof covers only the ten calls that src/privacy.stet lists, by which a customer reaches their quotes, the bindings and their name. It says nothing of timing, so it doesn't hide when the shop is busy, and it takes the clock and each new id as given. One preview's exact prices still reveal the rates and costs behind them, which the owner has decided is no leak.
- The rules are about changes, and say nothing of rows that another release saved.

## What's only tested
- That a suggestion takes its free pages before its free copies, by comparison with a slow model that tries every version.
- Which other rows and columns the grid has, and that it stays small.
- That no other route leaks a quote, a press or a binding's costs to a customer, and that no reply to an estimator depends on someone else's open quote. Tests compare replies with and without each secret. Those rows are also private, and the compiler checks that only the six functions listed in src/main.stet can open one.
- That a press, a binding or a request is saved as it was typed, that an old screen can't overwrite or delete one, and that a name is refused if it looks like another, is kept or is too long. Letters that look alike in different alphabets count as different.
- That presses and bindings with names from an earlier release still work.
- That a new binding doesn't take a removed one's place, which rests on its getting a new id, and that a new or changed request can't choose a removed one.
- That each button is wired to its own version, and is drawn only on an open quote that has something to take.
- That a second press accepts nothing and picks nothing new, for twelve buttons in several windows. A tap that comes before the page's script was only tried by hand.
- That every suggestion, cell and button scrolls into view past Accept's bar, in eleven windows.
- That the page sends the version that the customer picked, with the binding that it showed. The server can only tell that it's on offer.
- Which quotes count toward the 500, and the limit on an account's saves in a day.
- Accounts and roles, the estimators' lists and costings, the reason that's given for having no price, the mail, and all that the page shows and sends, including with old screens, races, lost replies and a crash.

## Where things are
- share/ has the types that the server and the page both use.
- In src/, pricing goes from rates.stet to price_list, suggestions, neighbors and pricing. share/binding.stet says which page counts a binding allows, and share/extras.stet takes the blank pages or the spare copies. names.stet compares names. state.stet has the saved data and its rules, and access.stet says who may see what. routes.stet lists the files that the page calls. privacy.stet and src/proofs/ hold only proofs.
- site/src/ is the page, which starts in app.stet. selection.stet keeps the picked version and its warning, and second_press.stet ignores a second press.
- test/ has the scripts that run the built server. play.sh starts its browser through scripts/chromium.sh, which says why.

The page uses Stet's look, data tables, dialogs, tabs, menus and icons. It leaves out the range slider, because a bend is an exact number that may be in the thousands. A binding is chosen with a plain select, and not the combobox, since a shop has only a few. The prices in other bindings are a list like the suggestions beside them, and not a data table, since each is just a name and a price. It has no toasts or tooltips, because each result and explanation stays on the screen.

## Putting it online
Stet's pages are experimental, and `stet doc KNOWN.pages` lists their known bugs.

Data from before there were bindings opens as it is. An earlier release refuses what this one saves, so back up before you upgrade.

For a hosting service, run `stet release --verify --target x86_64-linux-gnu` and then `stet deploy docker`, which adds a Dockerfile and out/backup. Ship everything in out/, and give it these settings. `stet doc DEPLOY BACKUPS` has the rest.
- HOST=0.0.0.0 serves other machines, and PORT is 8080 by default. HOSTS lists the names that people call it by, separated by commas, such as notes.example.com or a router's nas.lan or nas.fritz.box. The server refuses any other, apart from an address or a local name such as localhost.
- STET_BEHIND_PROXY=https says that a proxy in front of it handles TLS. With no proxy, as on a local network, set it to `none`. Passwords and cookies then travel unencrypted.
- DATA is the folder that it saves in, which has to be on a disk that lasts. After the first start, set DATA_THERE=1, so that it won't start empty if that disk is missing. Back it up with `out/backup --from FOLDER --to NEW_FOLDER`, and never with cp.
- ADMIN_EMAIL and ADMIN_PASSWORD add an admin. Use an address that's yours, since its mail can reset the password. If no admin can sign in, a new address adds another.
- SMTP is the mail relay's HOST:PORT, and SMTP_LOGIN is user:password@HOST if it needs a login. MAIL_FROM is the sender's address, and SITE_URL is where a mail's links lead.
