// A request's price, and those of the versions around it.
import ../share/booklet { Booklet, Offer, Request }
import ./price_list { PriceList }
import ./suggestions { Axis, Suggestion }

// The grid has a row for each page count, and includes what was asked for and each suggestion.
pub data Neighbors { asked: Offer, suggestions: List<Suggestion>, grid: List<List<Offer>> }

pub fn Neighbors.new(prices: PriceList, request: Request) -> Neighbors {
  suggested = suggestions.for_request(prices, request)
  quantities = stops(prices, request, suggested, :copies)
  grid = stops(prices, request, suggested, :pages).map(pages => {
    quantities.map(copies => prices.offer(Booklet { pages, copies }))
  })

  Neighbors { asked: prices.offer(request.booklet), suggestions: suggested, grid }
}

// The few counts that the grid shows along one axis.
fn stops(prices: PriceList, request: Request, suggested: [Suggestion], axis: Axis) -> List<Int> {
  asked = axis.count(request.booklet)
  (low, high) = (axis.count(request.smallest()), axis.count(request.largest()))
  var counts = Set.of(suggested.map(suggestion => axis.count(suggestion.offer.booklet)))
  counts.add(asked)

  // The lowest price is already there. These span the rest of the range, and each moves up to the
  // last count before the price rises.
  for count in [(low + asked) / 2, (asked + high) / 2, high] {
    start = axis.resize(request.booklet, count)
    counts.add(axis.count(suggestions.grow(prices, request, start, axis, prices.price(start))))
  }

  counts.keys().sorted()
}
