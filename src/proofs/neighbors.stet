// Price lists that agree give the same grid, so its rows and columns say nothing more about the
// presses.
part of neighbors

pub proof fn same_neighbors(prices: PriceList, others: PriceList, request: Request) {
  require prices.agrees_with(others) and prices.makes(request.booklet)
  claim Neighbors(prices, request) == Neighbors(others, request)

  suggestions.same_suggestions(prices, others, request)
  suggested = suggestions.for_request(prices, request)
  same_stops(prices, others, request, suggested, :pages)
  same_stops(prices, others, request, suggested, :copies)
  same_grid(
    prices,
    others,
    stops(prices, request, suggested, :pages),
    stops(prices, request, suggested, :copies),
  )
}

proof fn same_stops(
  prices: PriceList,
  others: PriceList,
  request: Request,
  suggested: [Suggestion],
  axis: Axis,
) {
  require prices.agrees_with(others) and prices.makes(request.booklet)
  require every found in suggested { prices.allows(request, found.offer.booklet) }
  claim stops(prices, request, suggested, axis) == stops(others, request, suggested, axis)

  suggestions.same_growth(prices, others, request)
}

proof fn same_grid(prices: PriceList, others: PriceList, page_counts: [Int], quantities: [Int]) {
  require prices.agrees_with(others)
  require every pages in page_counts {
    1 <= pages <= booklet.max_pages and prices.sizes().makes(pages)
  }

  require every copies in quantities { 1 <= copies <= booklet.max_copies }
  claim priced_grid(prices, page_counts, quantities) == priced_grid(others, page_counts, quantities)
}
