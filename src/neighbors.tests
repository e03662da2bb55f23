import ./rates { Rates }
import ./sample_shop { digital, offset, prices_of, program_request, saddle }

test "the grid stops at the request, and wherever the price is about to rise" {
  grid = Neighbors(prices_of([digital.rates, offset.rates]), program_request).grid
  expect grid.map(row => row[0].booklet.pages) == [32, 34, 38]
  expect grid[0].map(offer => offer.booklet.copies) == [500, 520, 600]
  expect grid.map(row => row.map(offer => "{offer.price}").join(" "))
    == ["320.00 380.00 380.00", "380.00 470.00 470.00", "380.00 470.00 470.00"]
}

test "a wide range is spanned evenly, with the nearest steps as well" {
  request = Request {
    ..program_request,
    fewer_pages: 20,
    more_pages: 20,
    fewer_copies: 200,
    more_copies: 200,
  }

  grid = Neighbors(prices_of([digital.rates]), request).grid
  expect grid.map(row => row[0].booklet.pages) == [16, 24, 32, 34, 36, 44, 54]
  expect grid[0].map(offer => offer.booklet.copies) == [325, 425, 500, 520, 525, 625, 720]
}

test "with a binding, the grid's other rows are multiples of its step, within its limits" {
  prices = prices_of([digital.rates], saddle.terms)
  grid = Neighbors(prices, Request { ..program_request, fewer_pages: 900, more_pages: 900 }).grid
  expect grid.map(row => row[0].booklet.pages) == [8, 20, 32, 34, 36, 44, 60]
}

test "any request gets a small grid, within its bends" (
  first: Rates,
  second: Rates,
  request: Request,
) {
  found = Neighbors(prices_of([first, second]), request)
  offers = found.grid.flat_map(row => row)
  expect offers.size <= 64
  expect offers.all(offer => request.allows(offer.booklet))
  expect offers.has(found.asked)
  expect found.suggestions.all(suggestion => offers.has(suggestion.offer))
}
