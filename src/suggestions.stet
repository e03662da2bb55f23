// Finds the versions of a request that are worth pointing out. A price never falls as a booklet
// grows, so each is found by bisection, however far the request may bend.
import ../share/booklet { Booklet, Offer, Request }
import ../share/money { Usd }
import ./price_list { PriceList }

pub type Reason = more_for_the_money | fewer_pages | fewer_copies | lowest_price
pub data Suggestion { reason: Reason, offer: Offer }

pub fn for_request(prices: PriceList, request: Request) -> List<Suggestion> {
  claim every found in result { is_honest(prices, request, found) }

  lowest = suggest(prices, request, :lowest_price)
  Reason.all.filter_map(reason => {
    version = try suggest(prices, request, reason)
    if reason is not :lowest_price and lowest == version { return none }
    Suggestion { reason, offer: prices.offer(version) }
  })
}

spec fn is_honest(prices: PriceList, request: Request, found: Suggestion) -> Bool {
  (version, asked) = (found.offer.booklet, request.booklet)
  is_as_described = if found.reason is :more_for_the_money {
    found.offer.price == prices.price(asked)
      and version.pages >= asked.pages
      and version.copies >= asked.copies
      and version != asked
  } else {
    found.offer.price < prices.price(asked)
  }

  is_as_described and request.allows(version) and found.offer.price == prices.price(version)
}

fn suggest(prices: PriceList, request: Request, reason: Reason) -> Booklet? {
  match reason {
    :more_for_the_money => more_for_the_money(prices, request)
    :fewer_pages => nearest_cheaper(prices, request, :pages)
    :fewer_copies => nearest_cheaper(prices, request, :copies)
    :lowest_price => lowest_price(prices, request)
  }
}

fn more_for_the_money(prices: PriceList, request: Request) -> Booklet? {
  claim if result is some(version) {
    request.allows(version)
      and version.is_at_least(request.booklet)
      and version != request.booklet
      and prices.price(version) == prices.price(request.booklet)
  }

  filled = fill(prices, request, request.booklet)
  if filled == request.booklet { none } else { filled }
}

// The smallest cut along one axis that lowers the price.
fn nearest_cheaper(prices: PriceList, request: Request, axis: Axis) -> Booklet? {
  claim if result is some(version) {
    request.allows(version) and prices.price(version) < prices.price(request.booklet)
  }

  budget = prices.price(request.booklet) - 0.01
  deepest_cut = axis.resize(request.booklet, axis.count(request.smallest()))
  if prices.price(deepest_cut) > budget { return none }
  fill(prices, request, grow(prices, request, deepest_cut, axis, budget))
}

fn lowest_price(prices: PriceList, request: Request) -> Booklet? {
  claim if result is some(version) {
    request.allows(version) and prices.price(version) < prices.price(request.booklet)
  }

  // No saving is missed.
  claim every other: Booklet {
    if request.allows(other) {
      prices.price(result else request.booklet) <= prices.price(other)
    }
  }

  prove every other: Booklet {
    if request.allows(other) { prices.price(request.smallest()) <= prices.price(other) }
  } by {
    if request.allows(other) {
      price_list.less_never_costs_more(prices, request.smallest(), other)
    }
  }

  if prices.price(request.smallest()) >= prices.price(request.booklet) { return none }
  fill(prices, request, request.smallest())
}

// Adds all the pages, and then all the copies, that the request allows and that cost nothing more.
fn fill(prices: PriceList, request: Request, start: Booklet) -> Booklet {
  require request.allows(start)
  claim request.allows(result) and result.is_at_least(start)
  claim prices.price(result) == prices.price(start)

  budget = prices.price(start)
  filled = grow(prices, request, grow(prices, request, start, :pages, budget), :copies, budget)
  proof price_list.less_never_costs_more(prices, start, filled)
  filled
}

pub type Axis = pages | copies

pub fn Axis.count(self, version: Booklet) -> Int {
  match self {
    :pages => version.pages
    :copies => version.copies
  }
}

pub fn Axis.resize(self, version: Booklet, count: Int) -> Booklet {
  match self {
    :pages => Booklet { ..version, pages: count }
    :copies => Booklet { ..version, copies: count }
  }
}

// Grows a booklet along one axis, as far as the request allows and the budget pays for.
pub fn grow(
  prices: PriceList,
  request: Request,
  start: Booklet,
  axis: Axis,
  budget: Usd,
) -> Booklet {
  require request.allows(start) and prices.price(start) <= budget
  claim request.allows(result) and result.is_at_least(start) and prices.price(result) <= budget

  var best = start, too_many = axis.count(request.largest()) + 1
  while too_many - axis.count(best) > 1 {
    invariant request.allows(best) and best.is_at_least(start) and prices.price(best) <= budget
    invariant too_many <= axis.count(request.largest()) + 1

    middle = axis.resize(best, (axis.count(best) + too_many) / 2)
    if prices.price(middle) <= budget { best = middle } else { too_many = axis.count(middle) }
  }

  best
}
