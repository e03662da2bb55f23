// Price lists that agree give the same suggestions, so those say nothing more about the presses.
part of suggestions

pub proof fn same_suggestions(prices: PriceList, others: PriceList, request: Request) {
  require prices.agrees_with(others) and prices.makes(request.booklet)
  claim for_request(prices, request) == for_request(others, request)

  same_growth(prices, others, request)
  prove every reason: Reason {
    suggest(prices, request, reason) == suggest(others, request, reason)
  }
}

pub proof fn same_growth(prices: PriceList, others: PriceList, request: Request) {
  require prices.agrees_with(others) and prices.makes(request.booklet)
  claim every start: Booklet {
    every axis: Axis {
      every budget: Usd {
        if prices.allows(request, start) and prices.price(start) <= budget {
          grow(prices, request, start, axis, budget) == grow(others, request, start, axis, budget)
        }
      }
    }
  }

  prices_never_fall(prices)
}
