import ../share/money { FineUsd }
import ./price_list { prices_of }
import ./rates { Rates }
import ./sample_shop { digital, offset, program_request }

fn suggested(request: Request) -> List<Text> {
  for_request(prices_of([digital.rates, offset.rates]), request).map(found => {
    Booklet { pages, copies } = found.offer.booklet
    "{found.reason.name}: {pages} × {copies} for {found.offer.price}"
  })
}

fn bending(pages: Int, copies: Int, by: Int) -> Request {
  Request {
    booklet: Booklet { pages, copies },
    fewer_pages: by,
    more_pages: by,
    fewer_copies: by,
    more_copies: by,
  }
}

test "a request just over a sheet and a batch gets every kind of suggestion" {
  expect suggested(program_request) == [
    "more_for_the_money: 38 × 600 for 470.00",  // 200 + 3 × 750 × 0.12
    "fewer_pages: 32 × 600 for 380.00",         // 200 + 2 × 750 × 0.12
    "fewer_copies: 38 × 500 for 380.00",        // 200 + 3 × 500 × 0.12
    "lowest_price: 32 × 500 for 320.00",        // 200 + 2 × 500 × 0.12
  ]
}

test "a version isn't suggested twice" {
  request = Request { ..bending(34, 520, 0), fewer_pages: 2 }
  expect suggested(request) == ["lowest_price: 32 × 520 for 380.00"]
}

test "a request that can't bend gets no suggestions" {
  expect suggested(bending(34, 520, 0)).is_empty()
}

test "a bend stops at the smallest and the largest booklet" {
  expect suggested(bending(1, 1, 100_000)) == ["more_for_the_money: 4 × 25 for 22.50"]
  expect suggested(bending(1_000, 100_000, 100_000)) == [
    "fewer_pages: 992 × 100000 for 744200.00",
    "fewer_copies: 1000 × 99750 for 754310.00",
    "lowest_price: 4 × 25 for 22.50",
  ]
}

// ## Against a slow model, which counts out the sheets and tries every version

type Small = Int where 1 <= it <= 12
type Medium = Int where 1 <= it <= 40

data SmallPress {
  setup_cents: Medium,
  sheet_mills: Medium,
  pages_per_sheet: Small,
  batch_size: Small,
}

fn SmallPress.rates(self) -> Rates {
  Rates {
    setup_cost: Usd.units(@setup_cents),
    sheet_cost: FineUsd.units(@sheet_mills),
    pages_per_sheet: @pages_per_sheet,
    batch_size: @batch_size,
  }
}

fn SmallPress.slow_cents(self, version: Booklet) -> Int {
  var sheets = 0, copies = 0
  while sheets * @pages_per_sheet < version.pages { sheets += 1 }
  while copies < version.copies { copies += @batch_size }
  @setup_cents + (sheets * copies * @sheet_mills + 9) / 10
}

data Version { pages: Int, copies: Int, cents: Int }

fn every_version(presses: [SmallPress], request: Request) -> List<Version> {
  asked = request.booklet
  var versions = List<Version>()
  for pages in max(1, asked.pages - request.fewer_pages)..=asked.pages + request.more_pages {
    for copies in max(1, asked.copies - request.fewer_copies)..=asked.copies + request.more_copies {
      cents = presses.map(press => press.slow_cents(Booklet { pages, copies })).min() else never
      versions.push(Version { pages, copies, cents })
    }
  }

  versions
}

fn slow_suggest(versions: [Version], asked: Version, reason: Reason) -> Version? {
  cheaper = versions.filter(it => it.cents < asked.cents)
  match reason {
    :more_for_the_money => versions
      .filter(
        it => it != asked
          and it.pages >= asked.pages
          and it.copies >= asked.copies
          and it.cents <= asked.cents
      )
      .max_by(it => (it.pages, it.copies))
    :fewer_pages =>
      cheaper.filter(it => it.copies >= asked.copies).max_by(it => (it.pages, -it.cents, it.copies))
    :fewer_copies =>
      cheaper.filter(it => it.pages >= asked.pages).max_by(it => (it.copies, -it.cents, it.pages))
    :lowest_price => cheaper.max_by(it => (-it.cents, it.pages, it.copies))
  }
}

test "each suggestion is the best of all the versions" (
  first: SmallPress,
  others: List<SmallPress>,
  pages: Medium,
  copies: Medium,
  bends: [Small; 4],
) {
  var presses: List<SmallPress> = [first]
  presses.extend(others[..min(3, others.size)])
  prices = prices_of(presses.map(press => press.rates()))
  request = Request {
    booklet: Booklet { pages, copies },
    fewer_pages: bends[0] - 1,
    more_pages: bends[1] - 1,
    fewer_copies: bends[2] - 1,
    more_copies: bends[3] - 1,
  }

  versions = every_version(presses, request)
  asked = versions.first_where(it => it.pages == pages and it.copies == copies) else never
  for reason in Reason.all {
    found = suggest(prices, request, reason)
      .map(it => Version { pages: it.pages, copies: it.copies, cents: prices.price(it).units })
    expect found == slow_suggest(versions, asked, reason)
  }
}
