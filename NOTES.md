# Notes

## Open questions for the owner
- **Is a batch a number of copies?** The brief speaks of spare copies, so a batch counts finished booklets, and not sheets. Each copy takes whole sheets of its own, and a press's pages per sheet count both sides.
- **Is setup paid once?** It's charged once for a job, however many batches that takes.
- **Is there a markup?** None is added, and no tax or delivery. The rates are what customers pay, in US dollars.
- **How secret are the rates?** No customer is sent a press's name or its rates. But the brief asks for exact prices, blank pages and spare copies, and one preview is enough to work out all four rates of the press that wins it. Anyone can join, including a rival. Joining by invitation only would keep strangers out (share/joining.stet).
- **What if the rates change between accepting and confirming?** The accepted price stands. The estimator is shown today's price beside it, and may decline. Should it expire? Today an order that has waited a year can still be confirmed.
- **May an estimator confirm their own quote?** They may, as for a customer at the counter. So one estimator can add a cheap press, accept its price, remove it and confirm, with nobody else's say. The order does keep that press's rates. The alternative is to need a second estimator, which a one-person shop hasn't got.
- **Should the shop keep a record of a decline?** Reopening erases it, with its reason. If the customer accepts again, the estimators see no sign that it was declined before.
- **Are 500 unconfirmed quotes for each customer, and 2,000 saves a day for each account, enough?** The brief gives no limits, but without them one stranger can fill the server. Someone with many addresses still could, and the shop can't delete a customer's quotes, even after disabling them.

## Rules that must always hold
Who may see and do what:
- A visitor can only join, sign in or reset a password. Whoever joins is a customer.
- A customer sees only their own quotes, and never the shop's presses or their rates.
- Only its customer can ask for, change, accept, withdraw or delete a quote.
- Only an estimator can see, add, change or remove a press.
- An estimator sees a quote once it's accepted. Only an estimator can confirm or decline it.
- An admin is an estimator who also gives out roles.
- A customer who has 500 quotes that aren't confirmed can't ask for another. Estimators have no such limit.

Prices:
- Every price pays for whole sheets and whole batches, and for no more of them than the booklet needs.
- Every price uses the cheapest press.
- No version is offered or accepted that bends further than the customer allowed.
- A version that's called cheaper costs less. One that's called more for the same money costs the same, and has no fewer pages or copies.
- A quote is only accepted at today's price, and only if that's the price that the customer saw.
- A quote has at most one accepted version, and that version and its price are what the estimator confirms.
- Only an open quote can be changed or deleted.
- An order keeps the press that priced it, with the rates of that time, until it's reopened.
- A confirmed quote never changes, and is never deleted.

## Other rules that a user would notice
- A booklet has 1 to 1,000 pages, and an order is for 1 to 100,000 copies. A bend stops at those limits.
- An account can save 2,000 changes in a day, and is then refused until the earlier ones are a day old.
- A sheet can be priced to a tenth of a cent, and can't be free. A job's total is rounded up to a whole cent.
- If presses tie on price, the one that leaves the fewest blank pages wins, and then the fewest spare copies.
- A suggestion includes all the pages, and then all the copies, that cost nothing more and are within the bends.
- No two presses have the same name, whatever its capitals.
- An open quote follows the shop's rates. With no presses it's saved, but has no price and can't be accepted.
- A change to the presses only stops an acceptance if it changes that version's price, blank pages or spare copies, or takes it off the grid. Then the customer is asked to pick again.
- A request that's changed in another tab stops the next press of Accept, and no other version takes the place of the one that's picked.
- A customer can withdraw an accepted quote until it's confirmed, and can reopen a declined one. Either makes it open again, at today's prices, and takes it off the estimators' lists.
- An estimator has to give a reason to decline, and the customer sees it.
- A customer is mailed a link when their quote is confirmed or declined. A mail that's held up is dropped if its answer no longer stands. Estimators get no mail, and see a count of what is waiting.
- The search of the estimators' orders looks at the title, the customer's name and the reference, in one list at a time.
