# Notes

## Open questions for the owner
None.

## Rules that must always hold
Who may see and do what:
- A visitor can only join, sign in or reset a password. Whoever joins is a customer.
- A customer sees only their own quotes, and never the shop's presses or their rates. Of a binding they see the name, the step and the page limits, and never the costs.
- Only its customer can ask for, change, accept, withdraw or delete a quote.
- Only an estimator can see, add, change or remove a press, or add, change or remove a binding.
- An estimator sees a quote once it's accepted. Only an estimator can confirm or decline it.
- An admin is an estimator who also gives out roles.
- A customer who has 500 quotes that aren't confirmed can't ask for another. Estimators have no such limit.

Prices:
- Every price pays for whole sheets and whole batches, and for no more of them than the booklet needs.
- Every price uses the press that's cheapest with the binding included.
- No version is priced, offered or accepted that its binding can't make.
- Apart from the page count that was asked for, only multiples of the binding's step are offered or accepted.
- No version is offered or accepted that bends further than the customer allowed.
- A version that's called cheaper costs less. One that's called more for the same money costs the same, and has no fewer pages or copies.
- The version that "Fill the blank pages" or "Take the spare copies" picks costs the same as the one that it started from.
- Neither of those buttons accepts anything. Only Accept does.
- Pressing any button but Accept twice in one spot, up to a second apart, never accepts a quote, or takes pages or copies that the first press didn't. README.md gives the rule, and its limit.
- A save that changes none of the pages, copies, bends or binding keeps the picked version.
- If the picked version's price or binding changes from elsewhere, the customer is told before they can accept it.
- A quote is only accepted at today's price, and only if that's the price that the customer saw.
- An order's binding and price are those that the customer saw on accepting.
- A quote has at most one accepted version, and that version and its price are what the estimator confirms.
- Only an open quote can be changed or deleted.
- An order keeps the press that priced it and its binding, with the names, rates and terms of that time, until it's reopened.
- A confirmed quote never changes, and is never deleted.

## Other rules that a user would notice
The owner has decided:
- A batch counts finished copies. Each copy takes whole sheets of its own, and a press's pages per sheet count both sides.
- Setup is paid once for a job, however many batches that takes.
- There's no markup or tax. The rates are what customers pay, in US dollars.
- Costs that can be worked out from prices are no leak, whether they're a press's or a binding's.
- An accepted price doesn't expire.
- An estimator may confirm their own quote.
- Reopening erases a decline, with its reason.
- The limits of 500 unconfirmed quotes and 2,000 saves a day stay.
- "Fill the blank pages" and "Take the spare copies" stop at the bends.
- A reload picks the request as asked.
- Two quotes may have the same reference.
- An estimator's unsent message may be lost if the order changes, and a long address needn't wrap.
- An admin's invitations still work after that admin is disabled or demoted.

Bindings:
- A binding has a name, a page step (1 to 32), its fewest and most pages (multiples of the step, in order, from 1 to 1,000), a setup cost ($0 to $100,000) and a cost per copy ($0 to $1,000, in whole cents).
- No two bindings have the same name, and none is called "Unbound" or "Removed binding". A name has at most 60 characters. An old screen can't overwrite or remove a binding that has changed.
- A request has one binding, or is Unbound, which is the default. Quotes and orders from before there were bindings are Unbound.
- The pages round up to the step, and the press prints that many. The binding adds its setup once, and its cost for every copy that's printed, including the spares.
- Blank pages go up to the largest size that the binding makes from the sheets that are paid for.
- A request whose rounded pages are outside its binding's limits is saved, and its screen gives the limits. It has no price, suggestions or grid, even if its bends reach a size that the binding makes.
- While asking, and on an open quote, the request as asked is also priced Unbound and in each other binding that can make it. That shows even if its own binding can't, or has been removed. Switching is an ordinary change of the request.
- An open quote follows its binding's terms. A change to the binding only stops an acceptance if it changes the name, or that version's price, blank pages or spare copies, or if the version is no longer offered.
- If a binding is removed, its open quotes say so, and have no price until their customers choose again. Nothing takes its place, not even a new binding of the same name. Such a quote can still be edited, but no other request can choose that binding.
- An order can be confirmed after its binding is changed or removed. Its estimator sees the bound pages, the price split into printing and binding, and today's price in that binding, or that it has none. Today's price rounds the accepted pages up to today's step.
- The Presses screen's "Which press wins?" compares unbound jobs. An order's comparison includes its binding.

Taking what's already paid for:
- On an open quote, the picked version's summary has "Fill the blank pages" and "Take the spare copies". Each adds just that, and the result becomes the picked version, in the same binding, whether or not the grid shows it. No other screen has them.
- A button stops at the customer's bends, at the binding's last size within them, and at the limits of 1,000 pages and 100,000 copies. If that leaves some untaken, the summary says how many there's room for. If there's nothing to take, there's no button, so a suggestion never has one: it has already taken all that's in range.
- A version that a button picked follows the shop's rates. It stays picked while it's in range, and the grid has it or has a version whose price pays for it. Otherwise the customer is asked to pick again.

Everything else:
- A booklet has 1 to 1,000 pages, and an order is for 1 to 100,000 copies. A bend stops at those limits.
- An account can save 2,000 changes in a day, and is then refused until the earlier ones are a day old.
- A sheet can be priced to a tenth of a cent, and can't be free. A job's total is rounded up to a whole cent.
- If presses tie on price, the one that leaves the fewest blank pages wins, and then the fewest spare copies.
- A suggestion includes all the pages, and then all the copies, that cost nothing more and are within the bends and the binding's sizes.
- No two presses have the same name.
- Among presses, and among bindings, names that differ only in capitals, extra spaces or invisible characters are the same name. One with nothing visible is blank, and is refused.
- A name is only checked when it's new or changed. So a press or a binding whose name an earlier release allowed still works, and can be edited under that name.
- An open quote follows the shop's rates. With no presses it's saved, but has no price and can't be accepted.
- A change to the presses only stops an acceptance if it changes that version's price, blank pages or spare copies, or takes it off the grid. Then the customer is asked to pick again. For a version that a button picked, the grid only has to have one that pays for it.
- A new price or binding shows a warning of what it was, and stops the next press of Accept. Both outlast either of the two buttons, a spell with no price, and a save that keeps the pick. Picking another suggestion or cell clears them, and so does a save that changes the request. If the old price comes back, the warning goes, but the press is still stopped. The first price that a screen shows has no warning.
- A request that's changed in another tab stops the next press of Accept, and no other version takes the place of the one that's picked.
- A save that changes the pages, copies, bends or binding picks the request as asked, in the tab that saved it.
- On a phone, the picked version and Accept stay on the screen while the grid is scrolled. In a window under 480 pixels high they scroll with the page, or under 384 if it's wide enough to have its links at the top. Every suggestion, cell and button can be scrolled wholly into view.
- A customer can withdraw an accepted quote until it's confirmed, and can reopen a declined one. Either makes it open again, at today's prices, and takes it off the estimators' lists.
- An estimator has to give a reason to decline, and the customer sees it.
- A customer is mailed a link when their quote is confirmed or declined. A mail that's held up is dropped if its answer no longer stands. Estimators get no mail, and see a count of what is waiting.
- The search of the estimators' orders looks at the title, the customer's name and the reference, in one list at a time.
