// Price lists that agree give the same suggestions, so those say nothing more about the presses.
part of suggestions

pub proof fn same_suggestions(prices: PriceList, others: PriceList, request: Request) {
  require prices.agrees_with(others) and prices.makes(request.booklet)
  claim for_request(prices, request) == for_request(others, request)

  same_growth(prices, others, request)
  prove every reason: Reason {
    suggest(prices, request, reason) == suggest(others, request, reason)
  }

  same_for_each(prices, others, request, Reason.all, suggest(prices, request, :lowest_price))
}

// This goes by induction on the list.
proof fn same_for_each(
  prices: PriceList,
  others: PriceList,
  request: Request,
  reasons: [Reason],
  lowest: Booklet?,
) {
  require prices.agrees_with(others) and prices.makes(request.booklet)
  require every reason: Reason {
    suggest(prices, request, reason) == suggest(others, request, reason)
  }

  claim identical(
    reasons.filter_map(reason => unless_repeated(prices, request, reason, lowest)),
    reasons.filter_map(reason => unless_repeated(others, request, reason, lowest)),
  )

  if reasons.size > 0 {
    same_for_each(prices, others, request, reasons[..reasons.size - 1], lowest)
  }
}

pub proof fn same_growth(prices: PriceList, others: PriceList, request: Request) {
  require prices.agrees_with(others) and prices.makes(request.booklet)
  claim every start: Booklet {
    every axis: Axis {
      every budget: Usd {
        if prices.allows(request, start) and prices.price(start) <= budget {
          grow(prices, request, start, axis, budget) == grow(others, request, start, axis, budget)
        }
      }
    }
  }

  prices_never_fall(prices)
}
