# The Nearby Cheaper Booklet

This is a print shop's quote portal. A press prints whole sheets in whole batches, so a booklet's price often pays for blank pages and spare copies, and a slightly smaller booklet can cost much less. The portal shows a customer both.

The shop's estimators enter its presses and its bindings. A customer asks for a number of pages and copies, and says how many of each they could drop or add. The portal prices that request and the versions near it, and suggests those that cost less or give more for the same money. The customer accepts one version, and an estimator confirms or declines it. NOTES.md has the rules in full.

## Try it
Start the server from this folder, and open http://127.0.0.1:8081.

    ADMIN_EMAIL=you@example.com ADMIN_PASSWORD=a-long-password stet run --watch

1. Sign in with that address and password. You're an admin, which includes being an estimator.
2. Go to Presses, and use "Add a press" to enter these two.

   | Name | Setup cost ($) | Cost per sheet ($) | Pages per sheet | Batch size |
   |-|-|-|-|-|
   | Digital | 20 | 0.10 | 4 | 25 |
   | Offset | 200 | 0.12 | 16 | 250 |

3. Sign out, choose "Create an account", and join as a customer, with any other address. The server prints the code that it would have mailed. Enter that, and press "Join" again.
4. Choose "New quote", and give it the title "Program". Ask for 34 pages, of which you could drop 10 or add 30, and 520 copies, of which you could drop 300 or add 500. The price is $470.00, and pays for 14 blank pages and 230 spare copies.
5. Press "Save and compare". "Fill the blank pages" and "Take the spare copies" would add those for the same $470.00. Pick "Trim the quantity" instead, which is 48 pages × 500 copies, and press "Accept for $380.00".
6. Sign out, and sign in as the admin again. Open "Program" on the Orders screen, press "Confirm", and then "Confirm it". The quote is now Confirmed at $380.00, and the server prints the mail that tells the customer.

Bindings are entered on their own screen, and a customer can then choose one and see what the others would cost.

Admins appoint estimators on the People screen, and can demote or disable each other. An admin's invitations outlast them, so check the People screen after disabling or demoting one, and withdraw any that shouldn't stand.

## Pressing twice
Pressing one button can bring another under the finger. So for 1.5 seconds after a click or a tap on anything else, the buttons that pick a version or accept it ignore one that's within 32 pixels of it. The keyboard is never ignored, and nor is a suggestion or a price in the grid that's been scrolled to from another of those buttons.

The limit is that the page can't tell what was meant. A press that's meant for Accept, but is that soon and that near, does nothing and has to be made again. A stray one that's later or further away counts, and the customer can withdraw until the shop confirms. If the browser allows the page no storage, a second press on "Sign in" counts too.

## What's proved
A version is *in range* if it drops or adds no more than the customer allowed, and has either the pages that they asked for or a page count that its binding makes exactly.

- **Prices are right.** Each pays for the setup, the binding, and just the whole sheets and batches that the booklet needs, on the cheapest of the shop's presses. Its blank pages and spare copies are counted correctly. In any one binding, asking for less never costs more. Nothing is priced in a binding that can't make it, or that has been removed.
- **No saving is missed.** If a version in range costs less, the lowest price is suggested, and so is the smallest cut in just the pages, or just the copies, that saves money. If more can be had for the same money, that's suggested too. Each suggestion really is what its heading says. It and every version in the grid are in range, at today's price. The request also gets today's price in each other binding that can make it.
- **Blank pages and spare copies are free.** Taking either adds all of them that are in range, and nothing else, at the same price.
- **The picked version isn't swapped.** The page's memory of it survives new prices, and a save that leaves the request as it was. It gives a warning while the price or the binding's name differs from the first that it was told of. A change to those, or to the version's blank pages or spare copies, stops the next press of Accept, and only that one. Taking blank pages or spare copies clears neither the warning nor the stop.
- **A customer gets what they accepted.** They can accept just when the quote is theirs, open and unchanged, and the version is in range, with today's price and binding. That's what is saved, along with a press that charges that price. It stays so until they reopen the quote, and a confirmed quote never changes. On the page, only Accept's form can accept.
- **Each person can do their own part, and no one else's.** Only an estimator changes the presses or the bindings, or confirms or declines an order. They answer just the version and price that they saw, and can't look a quote up until it's accepted. Only its customer does anything else to a quote. A customer can ask for one while they have fewer than 500 that aren't confirmed, has all of theirs listed at the right prices, and can withdraw from an up-to-date screen until the shop confirms.
- **A customer learns nothing of anyone else's quotes** from the server's replies and refusals. Of the presses and the bindings, they learn only the list of bindings, and the winning prices with their blank pages and spare copies.

The proofs have limits:
- They cover the server's functions, and the page's share/extras.stet and site/src/selection.stet, in calls that don't panic. They say nothing of rows that another release saved, and leave out the limit of 2,000 saves a day.
- They take Stet's word for its store, for who is signed in, and for keeping customers out of the estimators' calls.
- The proof of privacy covers the ten calls that src/privacy.stet lists. It takes the clock and each new id as given, and says nothing of timing. Exact prices can still reveal the rates behind them, which the owner has decided is no leak.

## What's only tested
- All that the page shows and sends is only tested. That includes telling its memory of each save, price and press, drawing the warning, wiring each button to its own version, ignoring a second press, and fitting small windows. A tap that comes before the page's script has only been tried by hand.
- A slow model that tries every version checks that a suggestion takes its free pages before its free copies. Other tests check which rows and columns the grid has, and that it stays small.
- Tests compare replies with and without each secret, to check that no other route leaks a quote, a press or a binding's costs, and that estimators learn nothing of open quotes. They also check that the list of bindings has no costs in it.
- Tests check that a press, a binding or a request is saved as it was typed, and that an old screen can't overwrite or delete one. They cover the rules for names, including names from an earlier release, and that a removed binding can't be chosen or replaced by a new one.
- Accounts and roles, which quotes count toward the 500, the limit on saves, the estimators' lists and costings, and the mail are only tested too. The tests include races, lost replies and a crash.

To check a change, run `stet prove --thorough` and then `stet test --thorough --scripts`, which needs Node 22.15 or later, Chromium and curl. If a saved type has changed, run `stet accept` too.

## Where things are
- share/ has what the server and the page both use, such as the page counts that a binding allows, and the sums for taking blank pages and spare copies.
- src/ is the server. Pricing goes from rates.stet to price_list, suggestions, neighbors and pricing. state.stet has the saved data, and state_rules.stet the rules that every save follows. access.stet says who may see what, and routes.stet lists the files that the page calls. privacy.stet and src/proofs/ hold only proofs.
- site/src/ is the page, which starts in app.stet. selection.stet keeps the picked version and its warning, and second_press.stet guards against pressing twice.
- The .tests files in src/ are named for what they test, and share sample_shop, call_helpers and screen_helpers. test/ has the scripts that run the built server.

The page uses Stet's look, data tables, dialogs, tabs, menus and icons. It leaves out the range slider, because the pages and copies to drop or add are exact numbers that may be in the thousands. A binding is chosen with a plain select, and not the combobox, since a shop has only a few. The prices in other bindings are a list and not a data table, since each is just a name and a price. It has no toasts or tooltips, because each result and explanation stays on the screen.

## Putting it online
Stet's pages are experimental, and `stet doc KNOWN.pages` lists their known bugs.

Data from before there were bindings opens as it is, and its quotes are unbound. An earlier release refuses what this one saves, so back up before you upgrade.

For a hosting service, run `stet release --verify --target x86_64-linux-gnu` and then `stet deploy docker`, which adds a Dockerfile and out/backup. Ship everything in out/, and give it these settings. `stet doc DEPLOY BACKUPS` has the rest.
- HOST=0.0.0.0 serves other machines, and PORT is 8080 by default. HOSTS lists the names that people call it by, separated by commas, such as notes.example.com or a router's nas.lan or nas.fritz.box. The server refuses any other, apart from an address or a local name such as localhost.
- STET_BEHIND_PROXY=https says that a proxy in front of it handles TLS. With no proxy, as on a local network, set it to `none`. Passwords and cookies then travel unencrypted.
- DATA is the folder that it saves in, which has to be on a disk that lasts. After the first start, set DATA_THERE=1, so that it won't start empty if that disk is missing. Back it up with `out/backup --from FOLDER --to NEW_FOLDER`, and never with cp.
- ADMIN_EMAIL and ADMIN_PASSWORD add an admin. Use an address that's yours, since its mail can reset the password. If no admin can sign in, a new address adds another.
- SMTP is the mail relay's HOST:PORT, and SMTP_LOGIN is user:password@HOST if it needs a login. MAIL_FROM is the sender's address, and SITE_URL is where a mail's links lead.
