// Prices any booklet on the cheapest press. The rates are private to this file, so code that's
// given a PriceList can quote a customer, and has no rates to leak.
import ../share/booklet { Booklet, Offer }
import ../share/money { Usd }
import ./rates { Rates }

pub type PriceList { presses: List<Rates> } where presses.size > 0

// Only claims can call this, so the rates stay private.
pub spec fn PriceList.all_rates(self) -> [Rates] { @presses }

pub fn PriceList.for_presses(presses: [Rates]) -> PriceList? {
  if presses.is_empty() { none } else { PriceList { presses } }
}

pub fn PriceList.offer(self, booklet: Booklet) -> Offer {
  claim result.booklet == booklet

  // One of the presses makes just this offer, and no press would charge less.
  claim any press in @presses { press.run(booklet).gives(result) }
  claim every press in @presses { result.price <= press.run(booklet).price }

  // Of those that tie, none leaves fewer blank pages, or as few and fewer spare copies.
  claim every press in @presses { not beats(press, result) }

  runs = @presses.map(press => press.run(booklet))
  best = runs.min_by(run => run.rank()) else panic("a price list has a press")
  Offer {
    booklet,
    price: best.price,
    blank_pages: best.blank_pages,
    spare_copies: best.spare_copies,
  }
}

spec fn beats(press: Rates, offer: Offer) -> Bool {
  run = press.run(offer.booklet)
  if run.price != offer.price { return run.price < offer.price }
  if run.blank_pages != offer.blank_pages { return run.blank_pages < offer.blank_pages }
  run.spare_copies < offer.spare_copies
}

pub fn PriceList.price(self, booklet: Booklet) -> Usd { @offer(booklet).price }

// Nobody pays more by asking for less, even where a different press takes over.
pub proof fn less_never_costs_more(prices: PriceList, less: Booklet, more: Booklet) {
  require less.pages <= more.pages and less.copies <= more.copies
  claim prices.price(less) <= prices.price(more)

  prove every press in prices.presses { press.run(less).price <= press.run(more).price } by {
    rates.less_never_costs_more(press, less, more)
  }
}

// Whether two lists make the same offer for every booklet, whatever their presses are.
pub spec fn PriceList.agrees_with(self, other: PriceList) -> Bool {
  every booklet: Booklet { @offer(booklet) == other.offer(booklet) }
}
