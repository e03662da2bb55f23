// Finds the versions of a request that are worth pointing out. A price never falls as a booklet
// grows, so each is found by bisection, however far the request may bend. A version is in range if
// it's within the bends, and has the pages that were asked for or one of the binding's sizes.
part proofs/suggestions

import ../share/booklet { Booklet, Offer, Request }
import ../share/money { Usd }
import ./price_list { PriceList }

pub type Reason = more_for_the_money | fewer_pages | fewer_copies | lowest_price
pub data Suggestion { reason: Reason, offer: Offer }

pub fn for_request(prices: PriceList, request: Request) -> List<Suggestion> {
  proved require prices.makes(request.booklet)
  claim every found in result { is_honest(prices, request, found) }
  claim every found in result { is_full(prices, request, found.offer.booklet) }

  // No heading and no version comes twice.
  claim every i, found in result {
    every earlier in result[..i] {
      earlier.reason != found.reason and earlier.offer.booklet != found.offer.booklet
    }
  }

  // No saving is missed: if any version in range is cheaper, one that's at least as cheap is shown.
  claim every other: Booklet {
    if prices.allows(request, other) and prices.price(other) < prices.price(request.booklet) {
      any found in result {
        found.reason is :lowest_price and found.offer.price <= prices.price(other)
      }
    }
  }

  // If cutting just the pages, or just the copies, would save money, so does a version that's shown
  // and cuts no deeper.
  claim every axis: Axis {
    every other: Booklet {
      if prices.allows(request, other) and saves_by_cutting(prices, request.booklet, other, axis) {
        any found in result {
          saves_by_cutting(prices, request.booklet, found.offer.booklet, axis)
            and axis.count(found.offer.booklet) >= axis.count(other)
        }
      }
    }
  }

  // If any version in range gives more for the same money, such a version is shown.
  claim is_full(prices, request, request.booklet)
    or any found in result { found.reason is :more_for_the_money }

  lowest = suggest(prices, request, :lowest_price)
  Reason.all.filter_map(reason => unless_repeated(prices, request, reason, lowest))
}

fn unless_repeated(
  prices: PriceList,
  request: Request,
  reason: Reason,
  lowest: Booklet?,
) -> Suggestion? {
  require prices.makes(request.booklet)

  version = try suggest(prices, request, reason)
  if reason is not :lowest_price and lowest == version { return none }
  Suggestion { reason, offer: prices.offer(version) }
}

spec fn is_honest(prices: PriceList, request: Request, found: Suggestion) -> Bool {
  (version, asked) = (found.offer.booklet, request.booklet)
  is_as_described = match found.reason {
    :more_for_the_money => is_more_for_the_money(prices, asked, version)
    :fewer_pages => saves_by_cutting(prices, asked, version, :pages)
    :fewer_copies => saves_by_cutting(prices, asked, version, :copies)
    :lowest_price => prices.price(version) < prices.price(asked)
  }

  // An offer has the blank pages and the spare copies, as well as the price.
  is_as_described and prices.allows(request, version) and found.offer == prices.offer(version)
}

spec fn saves_by_cutting(prices: PriceList, asked: Booklet, version: Booklet, axis: Axis) -> Bool {
  cuts_only_that = match axis {
    :pages => version.pages < asked.pages and version.copies >= asked.copies
    :copies => version.copies < asked.copies and version.pages >= asked.pages
  }

  cuts_only_that and prices.price(version) < prices.price(asked)
}

// Whether a version already has all that's in range and would cost nothing more.
spec fn is_full(prices: PriceList, request: Request, version: Booklet) -> Bool {
  every other: Booklet {
    not (prices.allows(request, other) and is_more_for_the_money(prices, version, other))
  }
}

spec fn is_more_for_the_money(prices: PriceList, asked: Booklet, version: Booklet) -> Bool {
  prices.price(version) == prices.price(asked)
    and version.pages >= asked.pages
    and version.copies >= asked.copies
    and version != asked
}

fn suggest(prices: PriceList, request: Request, reason: Reason) -> Booklet? {
  proved require prices.makes(request.booklet)

  match reason {
    :more_for_the_money => more_for_the_money(prices, request)
    :fewer_pages => nearest_cheaper(prices, request, :pages)
    :fewer_copies => nearest_cheaper(prices, request, :copies)
    :lowest_price => lowest_price(prices, request)
  }
}

fn more_for_the_money(prices: PriceList, request: Request) -> Booklet? {
  proved require prices.makes(request.booklet)
  claim if result is some(version) {
    prices.allows(request, version)
      and version.is_at_least(request.booklet)
      and version != request.booklet
      and prices.price(version) == prices.price(request.booklet)
  }

  claim is_full(prices, request, result else request.booklet)

  filled = fill(prices, request, request.booklet)
  if filled == request.booklet { none } else { filled }
}

// The smallest cut along one axis that lowers the price.
fn nearest_cheaper(prices: PriceList, request: Request, axis: Axis) -> Booklet? {
  proved require prices.makes(request.booklet)
  claim if result is some(version) {
    prices.allows(request, version)
      and saves_by_cutting(prices, request.booklet, version, axis)
      and is_full(prices, request, version)
  }

  claim every other: Booklet {
    if prices.allows(request, other) and saves_by_cutting(prices, request.booklet, other, axis) {
      result is some(version) and axis.count(version) >= axis.count(other)
    }
  }

  proof prices_never_fall(prices)
  budget = prices.price(request.booklet) - 0.01
  deepest_cut = axis.resize(request.booklet, axis.count(prices.sizes().smallest(request)))
  if prices.price(deepest_cut) > budget { return none }
  fill(prices, request, grow(prices, request, deepest_cut, axis, budget))
}

fn lowest_price(prices: PriceList, request: Request) -> Booklet? {
  proved require prices.makes(request.booklet)
  claim if result is some(version) {
    prices.allows(request, version)
      and prices.price(version) < prices.price(request.booklet)
      and is_full(prices, request, version)
  }

  claim every other: Booklet {
    if prices.allows(request, other) {
      prices.price(result else request.booklet) <= prices.price(other)
    }
  }

  proof prices_never_fall(prices)
  if prices.price(prices.sizes().smallest(request)) >= prices.price(request.booklet) { return none }
  fill(prices, request, prices.sizes().smallest(request))
}

// Adds all the pages, and then all the copies, that are in range and that cost nothing more.
fn fill(prices: PriceList, request: Request, start: Booklet) -> Booklet {
  require prices.allows(request, start)
  claim prices.allows(request, result) and result.is_at_least(start)
  claim prices.price(result) == prices.price(start)
  claim is_full(prices, request, result)

  budget = prices.price(start)
  filled = grow(prices, request, grow(prices, request, start, :pages, budget), :copies, budget)
  proof prices_never_fall(prices)
  filled
}

pub type Axis = pages | copies

pub fn Axis.count(self, version: Booklet) -> Int {
  match self {
    :pages => version.pages
    :copies => version.copies
  }
}

pub fn Axis.resize(self, version: Booklet, count: Int) -> Booklet {
  match self {
    :pages => Booklet { ..version, pages: count }
    :copies => Booklet { ..version, copies: count }
  }
}

// Grows a booklet along one axis, as far as the request and its binding allow and the budget pays
// for.
pub fn grow(
  prices: PriceList,
  request: Request,
  start: Booklet,
  axis: Axis,
  budget: Usd,
) -> Booklet {
  require prices.allows(request, start) and prices.price(start) <= budget
  claim prices.allows(request, result)
    and result.is_at_least(start)
    and prices.price(result) <= budget
  claim result == axis.resize(start, axis.count(result))
  claim every other: Booklet {
    if prices.allows(request, other)
        and other.is_at_least(start)
        and prices.price(other) <= budget {
      axis.count(other) <= axis.count(result)
    }
  }

  proof prices_never_fall(prices)
  limit = axis.count(prices.sizes().largest(request))
  prices.sizes().trim(request, bisect(prices, start, axis, limit, budget))
}

// Finds the last count that the budget pays for, whether or not it's a multiple of the step.
fn bisect(prices: PriceList, start: Booklet, axis: Axis, limit: Int, budget: Usd) -> Booklet {
  require axis.count(start)
    <= limit
    <= axis.count(Booklet { pages: prices.sizes().most, copies: booklet.max_copies })
  require prices.makes(start) and prices.price(start) <= budget
  claim result == axis.resize(start, axis.count(result))
  claim axis.count(start) <= axis.count(result) <= limit and prices.price(result) <= budget
  claim axis.count(result) == limit
    or prices.price(axis.resize(start, axis.count(result) + 1)) > budget

  var best = start, too_many = limit + 1
  while too_many - axis.count(best) > 1 {
    invariant best == axis.resize(start, axis.count(best))
    invariant axis.count(start) <= axis.count(best) < too_many <= limit + 1

    // The budget pays for `best`, and not for `too_many`.
    invariant prices.price(best) <= budget
    invariant too_many > limit or prices.price(axis.resize(start, too_many)) > budget

    middle = axis.resize(best, (axis.count(best) + too_many) / 2)
    if prices.price(middle) <= budget { best = middle } else { too_many = axis.count(middle) }
  }

  best
}

proof fn prices_never_fall(prices: PriceList) {
  claim every less: Booklet {
    every more: Booklet {
      if prices.makes(less) and prices.makes(more) and more.is_at_least(less) {
        prices.price(less) <= prices.price(more)
      }
    }
  } by {
    if prices.makes(less) and prices.makes(more) and more.is_at_least(less) {
      price_list.less_never_costs_more(prices, less, more)
    }
  }
}
