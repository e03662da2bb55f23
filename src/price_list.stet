// Prices booklets in one binding, or unbound, on the cheapest press. The rates and costs are
// private to this file, so code that's given a PriceList can quote a customer, and has none to
// leak.
import ../share/binding { Sizes }
import ../share/booklet { Booklet, Offer, Request }
import ../share/extras { pays_for, stretched }
import ../share/money { Usd }
import ./rates { Rates, Run, Terms }

pub type PriceList { presses: List<Rates>, binding: Terms? } where presses.size > 0

// Only claims can call these, so the rates stay private.
pub spec fn PriceList.all_rates(self) -> [Rates] { @presses }
pub spec fn PriceList.terms(self) -> Terms? { @binding }

pub fn PriceList.for_presses(presses: [Rates], binding: Terms?) -> PriceList? {
  if presses.is_empty() { none } else { PriceList { presses, binding } }
}

pub fn PriceList.sizes(self) -> Sizes { rates.sizes_of(@binding) }
pub fn PriceList.makes(self, booklet: Booklet) -> Bool { @sizes().makes(booklet.pages) }

pub fn PriceList.allows(self, request: Request, version: Booklet) -> Bool {
  @sizes().allows(request, version)
}

pub fn PriceList.offer(self, booklet: Booklet) -> Offer {
  proved require @makes(booklet)
  claim result.booklet == booklet

  // One of the presses makes just this offer, and no press would charge less.
  claim any press in @presses { press.run(booklet, @binding).gives(result) }
  claim every press in @presses { result.price <= press.run(booklet, @binding).price }

  // Of those that tie, none leaves fewer blank pages, or as few and fewer spare copies.
  claim every press in @presses { not beats(press.run(booklet, @binding), result) }

  runs = @presses.map(press => press.run(booklet, @binding))
  best = runs.min_by(run => run.rank()) else panic("a price list has a press")
  Offer {
    booklet,
    price: best.price,
    blank_pages: best.blank_pages,
    spare_copies: best.spare_copies,
  }
}

spec fn beats(run: Run, offer: Offer) -> Bool {
  if run.price != offer.price { return run.price < offer.price }
  if run.blank_pages != offer.blank_pages { return run.blank_pages < offer.blank_pages }
  run.spare_copies < offer.spare_copies
}

pub fn PriceList.price(self, booklet: Booklet) -> Usd {
  require @makes(booklet)

  @offer(booklet).price
}

// Nobody pays more by asking for less, even where a different press takes over.
pub proof fn less_never_costs_more(prices: PriceList, less: Booklet, more: Booklet) {
  require less.pages <= more.pages and less.copies <= more.copies
  require prices.makes(less) and prices.makes(more)
  claim prices.price(less) <= prices.price(more)

  prove every press in prices.presses {
    press.run(less, prices.binding).price <= press.run(more, prices.binding).price
  } by {
    rates.less_never_costs_more(press, prices.binding, less, more)
  }
}

// The page's sum for a version that uses up blank pages and spare copies is just what the shop
// would offer, since no other press can take the job over.
pub proof fn extras_are_free(prices: PriceList, start: Booklet, version: Booklet) {
  require prices.makes(start) and prices.makes(version) and pays_for(prices.offer(start), version)
  claim prices.offer(version) == stretched(prices.offer(start), version)

  offer = prices.offer(start)
  prove every press in prices.presses {
    not beats(press.run(version, prices.binding), stretched(offer, version))
  } by {
    rates.less_never_costs_more(press, prices.binding, start, version)
    rates.more_never_prints_less(press, prices.binding, start, version)
  }

  prove every press in prices.presses {
    if press.run(start, prices.binding).gives(offer) {
      press.run(version, prices.binding).gives(stretched(offer, version))
    }
  } by {
    if press.run(start, prices.binding).gives(offer) {
      rates.extras_are_free(press, prices.binding, offer, version)
    }
  }
}

// Whether two lists make the same booklets at the same offers, whatever their presses and costs
// are.
pub spec fn PriceList.agrees_with(self, other: PriceList) -> Bool {
  @sizes() == other.sizes() and every booklet: Booklet {
    if @makes(booklet) { @offer(booklet) == other.offer(booklet) }
  }
}
