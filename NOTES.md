# Notes

## Rules that must always hold
Who may see and do what:
- A visitor can only join, sign in or reset a password. Whoever joins is a customer.
- A customer sees only their own quotes, and never the presses or their rates. Of a binding they see the name, the step and the page limits, and never the costs.
- Only its customer can ask for, change, accept, withdraw or delete a quote.
- Only an estimator can add, change or remove a press or a binding. An admin is an estimator who also gives out roles.
- An estimator sees a quote once it's accepted. Only an estimator can confirm or decline it.
- A customer who has 500 quotes that aren't confirmed can't ask for another. Estimators have no such limit.

Prices:
- Every price pays for whole sheets and whole batches, and for no more of them than the booklet needs, on the press that's cheapest with the binding included.
- No version is priced, offered or accepted that its binding can't make.
- A version is only offered or accepted if it's in range: it bends no further than the customer allowed, and has either the pages that were asked for or a multiple of the binding's step.
- A version that's called cheaper costs less. One that's called more for the same money costs the same, and has no fewer pages or copies.
- "Fill the blank pages" and "Take the spare copies" pick a version that costs the same as the one that they started from.

Accepting:
- Only Accept accepts a quote. Pressing any other button twice in one spot, up to a second apart, never accepts one, or takes pages or copies that the first press didn't. README.md gives the limit of this rule.
- A save that changes none of the pages, copies, bends or binding keeps the picked version.
- If the picked version's price or binding changes from elsewhere, the customer is told before they can accept it.
- A quote is only accepted at today's price, and only if that price and its binding are those that the customer saw.
- Only an open quote can be changed or deleted.
- An order has one accepted version, which the estimator confirms at its accepted price. Until it's reopened, it keeps those, and the press that priced it and its binding, with the names, rates and terms of that time.
- A confirmed quote never changes, and is never deleted.

## Other rules that a user would notice
Prices:
- A booklet has 1 to 1,000 pages, and an order is for 1 to 100,000 copies. A bend stops at those limits.
- A batch counts finished copies. Each copy takes whole sheets of its own, and a press's pages per sheet count both sides.
- The rates are what customers pay, in US dollars, with no markup or tax. Setup is paid once for a job, however many batches that takes.
- A sheet can be priced to a tenth of a cent, and can't be free. A job's total is rounded up to a whole cent.
- If presses tie on price, the one that leaves the fewest blank pages wins, and then the fewest spare copies.
- A suggestion includes all the pages, and then all the copies, that are in range and cost nothing more.
- The Presses screen's "Which press wins?" compares unbound jobs. An order's comparison includes its binding.

Bindings:
- A binding has a name, a page step (1 to 32), its fewest and most pages (multiples of the step, in order, from 1 to 1,000), a setup cost ($0 to $100,000) and a cost per copy ($0 to $1,000, in whole cents).
- A request has one binding, or is Unbound, which is the default. Switching is an ordinary change of the request.
- The pages round up to the step, and the press prints that many. The binding adds its setup once, and its cost for every copy that's printed, including the spares.
- Blank pages go up to the largest size that the binding makes from the sheets that are paid for. Unbound, they fill the last sheet.
- While asking, and on an open quote, the request as asked is also priced Unbound and in each other binding that can make it. That shows even if its own binding can't, or has been removed.

Names of presses and bindings:
- A name has something visible in it, and at most 60 characters. No two presses have the same name, and nor do two bindings. No binding is called "Unbound" or "Removed binding". Names that differ only in capitals, extra spaces or invisible characters are the same, but look-alike letters from different alphabets differ.
- A name is only checked when it's new or changed. So a press or a binding whose name an earlier release allowed still works, and can be edited under that name.

Open quotes:
- An open quote follows the shop's rates and its binding's terms. A change to either only stops an acceptance if it changes the binding's name, or that version's price, blank pages or spare copies, or if the version is no longer offered.
- A request is saved, and its screen says why it has no price, suggestions or grid, if the shop has no presses or its rounded pages are outside its binding's limits. That holds even if its bends reach a size that the binding makes.
- If a binding is removed, its open quotes say so, and have no price until their customers choose again. Nothing takes its place, not even a new binding of the same name. Such a quote can still be edited, but no other request can choose that binding.
- "Fill the blank pages" and "Take the spare copies" are only on an open quote. Each adds just that to the picked version, in the same binding, and picks the result whether or not the grid shows it. It takes only what's in range, and the summary says how many there's room for if that leaves some. If there's nothing to take, as with any suggestion, there's no button.
- On a phone, the picked version and Accept stay on the screen while the grid is scrolled. In a window under 480 pixels high they scroll with the page, or under 384 if it's wide enough to have its links at the top. Every suggestion, cell and button can be scrolled wholly into view.

The pick and its warning:
- A reload picks the request as asked, and so does a save that changes the request, in the tab that saved it. Either one clears any warning, as picking another suggestion or cell does.
- No change from elsewhere puts another version in the pick's place. It stays picked while the grid has it. One that took blank pages or spare copies stays while it's in range, and the grid has a version whose price pays for it. Otherwise the customer is asked to pick again.
- A new price or binding shows a warning of the first one that the screen showed for the pick, and stops the next press of Accept. Both outlast taking blank pages or spare copies, a spell with no price, and a save that keeps the pick. If the old price comes back, the warning goes, but the press is still stopped.
- A change to just the pick's blank pages or spare copies, or a save in another tab, stops the next press with no warning. A stopped press says why, until what's shown changes again.

Orders:
- An accepted price doesn't expire. An order can be confirmed after its press or its binding is changed or removed, and an estimator may confirm their own.
- The estimator of a bound order sees the bound pages, the price split into printing and binding, and today's price in that binding, or that it has none. Today's price rounds the accepted pages up to today's step.
- An estimator has to give a reason to decline, and the customer sees it. A message that isn't sent yet may be lost if the order changes.
- A customer can withdraw an accepted quote until it's confirmed, and can reopen a declined one, which erases the decline and its reason. Either makes it open again, at today's prices, and takes it off the estimators' lists.
- A customer is mailed a link when their quote is confirmed or declined. A mail that's held up is dropped if its answer no longer stands. Estimators get no mail, and see a count of what is waiting.
- The search of the estimators' orders looks at the title, the customer's name and the reference, in one list at a time. Two quotes may have the same reference.

Saving:
- An old screen can't overwrite or remove a press, a binding or a quote that has changed.
- An account can save 2,000 changes in a day, and is then refused until the earlier ones are a day old.
