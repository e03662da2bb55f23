// The page's own sums for taking the blank pages or the spare copies.
import ../share/booklet { Booklet, Offer, Request }
import ../share/extras { Extra, Pick }
import ./neighbors { Neighbors }
import ./rates { Terms }
import ./sample_shop { digital, offset, prices_of, program_request, roomy_request, saddle }

// Presses the buttons in turn, starting from the request as asked.
fn after(request: Request, taken: [Extra], binding: Terms? = none) -> Text {
  prices = prices_of([digital.rates, offset.rates], binding)
  found = Neighbors(prices, request)
  var offer = found.asked
  for extra in taken {
    version = extras.with_extra(offer, extra, prices.sizes(), request)
    offer = Pick { version, took_extra: true }.offer(found.grid, prices.sizes(), request)
      else panic("a button's version has an offer")
  }

  Booklet { pages, copies } = offer.booklet
  "{pages} × {copies} for {offer.price}, {offer.blank_pages} blank, {offer.spare_copies} spare"
}

test "each extra is taken without the other, in either order" {
  expect after(roomy_request, [:blank_pages]) == "48 × 520 for 470.00, 0 blank, 230 spare"
  expect after(roomy_request, [:spare_copies]) == "34 × 750 for 470.00, 14 blank, 0 spare"
  expect after(
    roomy_request,
    each([Extra.blank_pages, :spare_copies], [Extra.spare_copies, :blank_pages]),
  ) == "48 × 750 for 470.00, 0 blank, 0 spare"
}

test "an extra stops at the customer's bends" {
  expect after(program_request, [:blank_pages]) == "38 × 520 for 470.00, 10 blank, 230 spare"
  expect after(program_request, [:spare_copies]) == "34 × 600 for 470.00, 14 blank, 150 spare"
}

test "blank pages stop at the binding's last size within the bends" {
  (more_pages, pages, blank) = each((1, 34, 14), (2, 36, 12), (9, 40, 8), (30, 48, 0))
  request = Request { ..roomy_request, booklet: Booklet { pages: 34, copies: 500 }, more_pages }
  expect after(request, [:blank_pages], saddle.terms)
    == "{pages} × 500 for 495.00, {blank} blank, 0 spare"
}

test "an extra stops at the largest booklet" {
  request = Request { ..roomy_request, booklet: Booklet { pages: 995, copies: 99_990 } }
  offer = Offer { booklet: request.booklet, price: 1, blank_pages: 13, spare_copies: 60 }
  sizes = prices_of([offset.rates]).sizes()
  expect extras.with_extra(offer, :blank_pages, sizes, request)
    == Booklet { pages: 1_000, copies: 99_990 }
  expect extras.with_extra(offer, :spare_copies, sizes, request)
    == Booklet { pages: 995, copies: 100_000 }
}

test "only a version that took an extra is priced off the grid, and only if it's paid for and in range" {
  prices = prices_of([digital.rates, offset.rates])
  grid = Neighbors(prices, roomy_request).grid
  version = Booklet { pages: 24, copies: 525 }
  expect Pick { version, took_extra: true }.offer(grid, prices.sizes(), roomy_request)?.price == 335
  expect Pick { version }.offer(grid, prices.sizes(), roomy_request) is none

  narrower = Request { ..roomy_request, more_copies: 4 }
  expect Pick { version, took_extra: true }.offer(grid, prices.sizes(), narrower) is none

  unpaid = Pick { version: Booklet { pages: 24, copies: 526 }, took_extra: true }
  expect unpaid.offer(grid, prices.sizes(), roomy_request) is none
}
