# Reviews
The bugs in both reviews of 2027-01-08 have since been fixed, and NOTES.md has the answers to their questions.

## 2027-01-08, of 098182c
A second look, where the review below didn't go. Three new bugs, all on the customer's screens. No wrong price, leak or loss of saved data was found. The code hasn't changed since that review, so its two bugs are still open too.

### Bugs
All were seen in Chromium against the built server, with that review's two presses. The quote is for 34 pages × 520 copies, unbound, and could drop 10 or add 30 pages, and drop 300 or add 500 copies.

**1. After a change in another tab, saving a note swaps the picked version, and the next Accept takes it.**
- Input: pick "Lowest price", 24 × 225 for $155.00. In a second tab, change "Could add" for copies to 600, and save. The first tab still has 24 × 225 picked. There, press "Change request", type only a note, and save. Press Accept once.
- Right: 24 × 225 is still picked, as it is after saving a note with no second tab. NOTES.md says that a request that's changed in another tab stops the next press of Accept, and that no other version takes the picked one's place.
- Seen: the pick became 34 × 520 with no warning, and the first press accepted it for $470.00. The button did show that price.
- Saving the dialog with nothing changed swaps the pick too. It replaced a button's 34 × 750 with 34 × 520, and cleared the warning that the binding had changed.

**2. On a phone, a second tap on "Save" or "Save and compare" accepts the quote.**
- Input: at 412 × 915 or 430 × 932, press "Change request", and change the pages to 60. Tap the middle of "Save", and tap the same spot 0.45 to 1 s later.
- Right: the request is saved, and the quote is still open. The customer hadn't been shown the new price when they saved.
- Seen: Accept was under the dialog's button, and 60 × 520 was accepted for $560.00. An estimator can then confirm that for good. At 393 × 852 and 390 × 844, the middle of "Save" misses Accept.
- "Save and compare" on a new quote does the same, with taps 0.7 s apart, if it's about 140 px above the foot of the window. It did at each of 375 × 667, 390 × 844, 412 × 915 and 430 × 932.
- Taps 0.2 s apart were dropped. This is the same kind of bug as the two below, in two more places, so mending just those two won't end it.

**3. On a small phone that's held sideways, Accept's bar hides the versions.**
- Input: open the quote at 740 × 280, which is about what a browser leaves of a 360 × 740 phone. Scroll through it. Then have an estimator raise Offset's setup to $210.
- Right: the suggestions, the grid and the two buttons can be read and tapped. The ticket says that the buttons work on a phone.
- Seen: they pass through a gap of 27 px, and a cell is 52 px high. Once the warning of a new price shows, no more than 4 px of any of them shows, wherever the page is scrolled to. At 667 × 331 the gap is 78 px, and 25 px with the warning.

### For the owner to decide
- **Should disabling an admin end the invitations that they sent?** One invited a second address as an admin, and was then disabled. The link still worked, and the new admin disabled the first. The invitation does show on the People screen.
- **Should an estimator's message be kept if the order changes while they're asked to confirm it?** If it's withdrawn or declined just then, they're told that the page changed, and the message is gone. With no question open, it's quoted for them to copy.
- **Should a long address or name wrap on an order's screen?** An address of 59 characters made the page 493 px wide on a 390 px phone. One of 44 fitted.

### What was tried and held
- Accounts: inviting an address that's taken, an estimator changing an admin's invitation, and two admins demoting each other at once, 20 times. An estimator who's demoted or disabled with the rate list open. Back after signing out, and another customer signing in on that browser.
- Estimators: an order that's swapped or answered while "Confirm it" is showing, two people editing one press, odd numbers in a rate, sorting by price, and a last page that empties.
- A binding that's removed while it's chosen in a new quote, a reload with typing, and a price that changes before the page's script has come. A press of Accept that early did nothing, and the quote stayed open.
- Mail, through a local relay: addresses with accents, 40 refused or deferred mails ahead of a good one, and a kill while one was held.
- Data saved by fd7b8f9, from before bindings, with a quote at each stage, held mail and old pages left open. A journal that was cut short, emptied, missing or had a bit changed was refused at the start, and so was a second server on one folder.
- Not tried: out/backup and the Dockerfile, since `stet deploy` needs a tool that this toolchain doesn't have.

## 2027-01-08, of d38a9a4
Two bugs, both of a second press that lands on Accept. No wrong price, leak or lost data was found.

### Bugs
Both were seen in Chromium against the built server. The shop has the ticket's presses, Digital ($20 setup, $0.10 a sheet, 4 pages, batches of 25) and Offset ($200, $0.12, 16 pages, batches of 250). The requests are unbound, and could drop 10 pages, and drop 300 or add 500 copies.

A second press within 0.4 s was dropped, so neither is a quick double click. In a scene, use `point_at`, and then `pointer_down` and `pointer_up` twice, since those are never dropped.

**1. On a phone, a second tap on "Choose again" accepts another version, at another price.**
- Input: ask for 34 pages × 520 copies, and could add 30 pages. Accept the lowest price, 24 × 225 for $155.00, and have an estimator decline it. At 390 × 844, scroll to the foot of the quote and tap "Choose again". Tap the same spot 0.7 s later.
- Right: the quote is open, and nothing is accepted. The customer asked to choose again, and has only been looking at $155.00.
- Seen: Accept took the button's place, and 34 × 520 was accepted for $470.00. An estimator can then confirm that for good. Scenes did the same at 360 × 740, 375 × 667 and 390 × 664, but not at 1440 × 800.

**2. A second click on "Fill the blank pages" can accept the quote, or take the spare copies.**
- Input: add a third press ($200, $0.12, 64 pages a sheet, batches of 250). Ask for 66 pages × 520 copies, and could add 100 pages. At 1280 × 800, click the middle of "Fill the blank pages". Click the same spot 0.6 s or 1 s later.
- Right: 128 × 520 is picked, and the quote is still open. The ticket and NOTES.md say that neither button accepts anything, and README.md said that a second click on one doesn't land on Accept.
- Seen: Accept moved under the pointer, and 128 × 520 was accepted for $380.00. In a scene, a 48-page sheet and 100 pages did it too, from the button's lower edge.
- With a 32-page sheet, the second click lands on "Take the spare copies", and picks 96 × 750 in place of 96 × 520. In a scene, Offset's 16 pages did that too, from the lower edge.

### For the owner to decide
- **Should either button clear the warning that a price has changed?** With 34 × 520 at $470.00 on the screen, switch the request to Saddle stitch in another tab, and then press "Take the spare copies". The warning goes, and the first press of Accept takes $612.50. A change of rates does the same. Accept does show the new price, but these buttons promise the same money, and NOTES.md says that such a change stops the next press.
- **Should a spell with no price clear it?** Replacing both presses with a dearer one took an open screen from $470.00 to $1,170.00, with no warning and no second press.
- **Should a pick outlast a reload, or a link and Back?** After both buttons, 36 × 525 goes back to 34 × 520. Accept still says $612.50, so it's easy to accept the smaller booklet without noticing.
- **Should the buttons go past the bends?** This is NOTES.md's open question. With "could add 50", a customer takes 50 of 230 spare copies, and is told that they're paying for 180 more that they can't have.
- **Should a reference be unique?** Among 10,000 quotes, two had the reference of an earlier one. It's meant for reading out on the phone.

### What was tried and held
- 2,400 random requests in 60 shops, bound and unbound, with ties and at the limits, against a separate model that prices every version. Every cell, suggested offer and lowest price agreed. 198 versions with their extras taken were accepted, and the estimator's costing had the same price.
- A visitor, another customer and an admin on someone's open quote, and forged offers. Eight Accepts at once, and a confirm, a decline and a withdrawal at once, of which just one was saved each time. A kill and a restart.
- A button's version while the rates, the binding or the request changed, while offline, after a lost reply, and as the quote was deleted.
- Odd titles, odd paging, and rates typed with commas, a dollar sign or in German.
- 500 quotes on about 100 presses, and 10,000 waiting orders. Each list took about 30 ms or less.
- Two planted slips, in a copy. The compiler refused a button that calls accept. The proofs all passed when a removed binding was read as Unbound, so README.md no longer calls that refusal proved.
