# The Nearby Cheaper Booklet

A print shop's quote portal. A customer asks for a booklet, and says how far its pages and copies may bend. The app prices that request and its neighbors, draws the blank pages and spare copies that are already being paid for, and points out the versions that cost less or give more for the same money. The customer accepts one, and an estimator confirms or declines it. NOTES.md has the rules, and the questions for the shop's owner.

    ADMIN_EMAIL=you@example.com ADMIN_PASSWORD=a-long-password stet run --watch

Open http://127.0.0.1:8081, sign in as that admin, and add a press. Anyone else who joins is a customer, and `stet run` prints the code that it would mail them. Admins appoint estimators on the People screen, and can demote or disable each other.

To check a change, run `stet prove --thorough` and then `stet test --thorough --scripts`, which needs Node 22.15 or later, Chromium and curl. If a saved type has changed, run `stet accept` too.

## What's proved
- A price pays for the setup and for whole sheets and batches, with no more of them than the booklet needs. No press in the price list would charge less, and asking for less never costs more.
- Each suggestion is within the customer's bends. It really is cheaper, or really is more booklet at the same price. The search for the lowest price misses no cheaper version in range.
- Accepting only succeeds if the price that the page sent is today's, and it saves just that version and price.
- No mutation can break these: only an estimator changes the presses or answers a quote; an answer leaves what was accepted as it is; only its customer does anything else to a quote; only an open quote is accepted, within its bends and at today's price; a confirmed quote never changes.

## What's only tested
- That the price list has every saved press, and that an order names the press that priced it.
- That the other suggestions are the nearest and fullest ones, and that none is left out. They're compared with a slow model that tries every version.
- That customers see neither each other's quotes nor the rates. Those rows are private, and the compiler checks that only the five functions listed in src/main.stet can open one. Tests then compare a customer's replies with and without each secret.
- The grid of nearby prices, the lists, the mail, and all that the page shows and sends, including with old screens, races, lost replies and a crash.

## Where things are
- share/ has the types that the server and the page both use.
- In src/, pricing goes from rates.stet to price_list, suggestions and neighbors. state.stet has the saved data and its rules, and access.stet says who may see what. routes.stet lists the files that the page calls.
- site/src/ is the page, which starts in app.stet.

The page uses Stet's look, data tables, dialogs, tabs, menus and icons. It leaves out the range slider, because a bend is an exact number that may be in the thousands. It has no toasts or tooltips, because each result and explanation stays on the screen.

## Putting it online
Stet's pages are experimental, and `stet doc KNOWN.pages` lists their known bugs.

For a hosting service, run `stet release --verify --target x86_64-linux-gnu` and then `stet deploy docker`, which adds a Dockerfile and out/backup. Ship everything in out/, and give it these settings. `stet doc DEPLOY BACKUPS` has the rest.
- HOST=0.0.0.0 serves other machines, and PORT is 8080 by default. HOSTS lists the names that people call it by, separated by commas, such as notes.example.com or a router's nas.lan or nas.fritz.box. The server refuses any other, apart from an address or a local name such as localhost.
- STET_BEHIND_PROXY=https says that a proxy in front of it handles TLS. With no proxy, as on a local network, set it to `none`. Passwords and cookies then travel unencrypted.
- DATA is the folder that it saves in, which has to be on a disk that lasts. After the first start, set DATA_THERE=1, so that it won't start empty if that disk is missing. Back it up with `out/backup --from FOLDER --to NEW_FOLDER`, and never with cp.
- ADMIN_EMAIL and ADMIN_PASSWORD add an admin. Use an address that's yours, since its mail can reset the password. If no admin can sign in, a new address adds another.
- SMTP is the mail relay's HOST:PORT, and SMTP_LOGIN is user:password@HOST if it needs a login. MAIL_FROM is the sender's address, and SITE_URL is where a mail's links lead.
