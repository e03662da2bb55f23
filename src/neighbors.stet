// A request's price, and those of the versions around it.
part proofs/neighbors

import ../share/booklet { Booklet, Offer, Request }
import ./price_list { PriceList }
import ./suggestions { Axis, Suggestion }

// The grid has a row for each page count, and includes what was asked for and each suggestion.
pub data Neighbors { asked: Offer, suggestions: List<Suggestion>, grid: List<List<Offer>> }

pub fn Neighbors.new(prices: PriceList, request: Request) -> Neighbors {
  proved require prices.makes(request.booklet)

  // Every request that its binding makes gets an answer, whatever the rates.
  claim never panics
  claim terminates

  claim result.asked == prices.offer(request.booklet)
  claim result.suggestions == suggestions.for_request(prices, request)

  // Each cell is within the bends and the binding's sizes, and has the right price, blank pages and
  // spare copies.
  claim every row in result.grid {
    every cell in row {
      prices.allows(request, cell.booklet) and cell == prices.offer(cell.booklet)
    }
  }

  // The page only has an Accept button for a version that the grid has, or that a cell pays for.
  claim has_cell(result.grid, result.asked)
  claim every found in result.suggestions { has_cell(result.grid, found.offer) }

  // The page heads each row by its first cell, and each column by the first row.
  claim every row in result.grid {
    row.size == result.grid[0].size and every column, cell in row {
      cell.booklet.pages == row[0].booklet.pages
        and cell.booklet.copies == result.grid[0][column].booklet.copies
    }
  }

  // The rows and the columns both go up, so none comes twice.
  claim every i in 1..result.grid.size {
    result.grid[i - 1][0].booklet.pages < result.grid[i][0].booklet.pages
  }

  claim every j in 1..result.grid[0].size {
    result.grid[0][j - 1].booklet.copies < result.grid[0][j].booklet.copies
  }

  suggested = suggestions.for_request(prices, request)
  quantities = stops(prices, request, suggested, :copies)
  grid = priced_grid(prices, stops(prices, request, suggested, :pages), quantities)
  Neighbors { asked: prices.offer(request.booklet), suggestions: suggested, grid }
}

spec fn has_cell(grid: [List<Offer>], offer: Offer) -> Bool {
  any row in grid { row.has(offer) }
}

fn priced_grid(prices: PriceList, page_counts: [Int], quantities: [Int]) -> List<List<Offer>> {
  proved require every pages in page_counts {
    1 <= pages <= booklet.max_pages and prices.sizes().makes(pages)
  }

  proved require every copies in quantities { 1 <= copies <= booklet.max_copies }
  claim never panics
  claim result.size == page_counts.size
  claim every i, pages in page_counts {
    result[i].size == quantities.size
      and every j, copies in quantities { result[i][j] == prices.offer(Booklet { pages, copies }) }
  }

  claim every version: Booklet {
    if page_counts.has(version.pages) and quantities.has(version.copies) {
      has_cell(result, prices.offer(version))
    }
  }

  page_counts.map(pages => quantities.map(copies => prices.offer(Booklet { pages, copies })))
}

// The few counts that the grid shows along one axis.
fn stops(prices: PriceList, request: Request, suggested: [Suggestion], axis: Axis) -> List<Int> {
  proved require prices.makes(request.booklet)
  proved require every found in suggested { prices.allows(request, found.offer.booklet) }
  claim every count in result { is_in_range(prices, request, axis, count) }

  claim every i in 1..result.size { result[i - 1] < result[i] }
  claim result.has(axis.count(request.booklet))
  claim every found in suggested { result.has(axis.count(found.offer.booklet)) }

  asked = axis.count(request.booklet)
  (low, high) =
    (axis.count(prices.sizes().smallest(request)), axis.count(prices.sizes().largest(request)))
  var counts = Set.of(suggested.map(suggestion => axis.count(suggestion.offer.booklet)))
  counts.add(asked)

  // The lowest price is already there. These span the rest of the range.
  counts.add(last_before_rise(prices, request, axis, (low + asked) / 2))
  counts.add(last_before_rise(prices, request, axis, (asked + high) / 2))
  counts.add(high)
  prove every found in suggested { counts.has(axis.count(found.offer.booklet)) }
  prove every count in counts { is_in_range(prices, request, axis, count) }
  counts.keys().sorted()
}

spec fn is_in_range(prices: PriceList, request: Request, axis: Axis, count: Int) -> Bool {
  axis.count(request.smallest()) <= count <= axis.count(request.largest())
    and prices.allows(request, axis.resize(request.booklet, count))
}

// Moves a count to one that's in range, and then up to the last one before the price rises.
fn last_before_rise(prices: PriceList, request: Request, axis: Axis, count: Int) -> Int {
  proved require prices.makes(request.booklet)
  require axis.count(prices.sizes().smallest(request))
    <= count
    <= axis.count(prices.sizes().largest(request))
  claim is_in_range(prices, request, axis, result)

  start = prices.sizes().trim(request, axis.resize(request.booklet, count))
  axis.count(suggestions.grow(prices, request, start, axis, prices.price(start)))
}
