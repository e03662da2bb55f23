import ../share/binding { Sizes }
import ../share/extras { Extra, Pick }
import ../share/money { FineUsd }
import ./neighbors
import ./rates { Rates, Terms }
import ./sample_shop { digital, offset, perfect, prices_of, program_request, saddle }

fn suggested(request: Request, binding: Terms? = none) -> List<Text> {
  for_request(prices_of([digital.rates, offset.rates], binding), request).map(found => {
    Booklet { pages, copies } = found.offer.booklet
    "{found.reason.name}: {pages} × {copies} for {found.offer.price}"
  })
}

fn bending(pages: Int, copies: Int, by: Int) -> Request {
  Request {
    booklet: Booklet { pages, copies },
    fewer_pages: by,
    more_pages: by,
    fewer_copies: by,
    more_copies: by,
  }
}

test "a request just over a sheet and a batch gets every kind of suggestion" {
  expect suggested(program_request) == [
    "more_for_the_money: 38 × 600 for 470.00",  // 200 + 3 × 750 × 0.12
    "fewer_pages: 32 × 600 for 380.00",         // 200 + 2 × 750 × 0.12
    "fewer_copies: 38 × 500 for 380.00",        // 200 + 3 × 500 × 0.12
    "lowest_price: 32 × 500 for 320.00",        // 200 + 2 × 500 × 0.12
  ]
}

test "a version isn't suggested twice" {
  request = Request { ..bending(34, 520, 0), fewer_pages: 2 }
  expect suggested(request) == ["lowest_price: 32 × 520 for 380.00"]
}

test "a request that can't bend gets no suggestions" {
  expect suggested(bending(34, 520, 0)).is_empty()
}

test "a bend stops at the smallest and the largest booklet" {
  expect suggested(bending(1, 1, 100_000)) == ["more_for_the_money: 4 × 25 for 22.50"]
  expect suggested(bending(1_000, 100_000, 100_000)) == [
    "fewer_pages: 992 × 100000 for 744200.00",
    "fewer_copies: 1000 × 99750 for 754310.00",
    "lowest_price: 4 × 25 for 22.50",
  ]
}

test "with a binding, only multiples of its step are suggested" {
  request = Request { ..bending(34, 500, 0), fewer_pages: 4, more_pages: 4 }
  expect suggested(request, saddle.terms)
    == ["more_for_the_money: 36 × 500 for 495.00", "lowest_price: 32 × 500 for 435.00"]
}

test "a suggestion stays within its binding's limits" {
  longer = Request { ..bending(58, 500, 0), more_pages: 8 }
  expect suggested(longer, saddle.terms) == ["more_for_the_money: 60 × 500 for 555.00"]
  expect suggested(longer, perfect.terms) == ["more_for_the_money: 64 × 500 for 1250.00"]

  shorter = Request { ..bending(12, 25, 0), fewer_pages: 11 }
  expect suggested(shorter, saddle.terms) == ["lowest_price: 8 × 25 for 45.00"]  // 25 + 15 + 5
}

test "the pages that were asked for are kept if no multiple of the step is in range" {
  request = Request { ..bending(34, 520, 1), fewer_copies: 20, more_copies: 20 }
  expect suggested(request, saddle.terms)
    == ["more_for_the_money: 34 × 525 for 612.50", "lowest_price: 34 × 500 for 495.00"]
}

// ## Against a slow model, which counts out the sheets and tries every version

type Small = Int where 1 <= it <= 12
type Medium = Int where 1 <= it <= 40

data SmallPress {
  setup_cents: Medium,
  sheet_mills: Medium,
  pages_per_sheet: Small,
  batch_size: Small,
}

fn SmallPress.rates(self) -> Rates {
  Rates {
    setup_cost: Usd.units(@setup_cents),
    sheet_cost: FineUsd.units(@sheet_mills),
    pages_per_sheet: @pages_per_sheet,
    batch_size: @batch_size,
  }
}

// Its limits are counted in steps, and a cost of 1 stands for nothing.
data SmallBinding {
  step: Small,
  fewest_steps: Small,
  more_steps: Small,
  setup: Medium,
  per_copy: Medium,
}

fn SmallBinding.page_counts(self) -> List<Int> {
  List.filled_by(@more_steps, i => (@fewest_steps + i) * @step)
}

fn SmallBinding.terms(self) -> Terms {
  counts = @page_counts()
  Terms {
    sizes: Sizes { step: @step, fewest: counts[0], most: counts[counts.size - 1] },
    setup_cost: Usd.units(@setup - 1),
    copy_cost: Usd.units(@per_copy - 1),
  }
}

data Version { pages: Int, copies: Int, cents: Int, blank: Int, spare: Int }

// This gives none if the binding can't make it.
fn SmallPress.slow_version(self, binding: SmallBinding?, pages: Int, copies: Int) -> Version? {
  var bound = pages, sheets = 0, printed = 0
  while bound % (binding?.step else 1) != 0 { bound += 1 }
  while sheets * @pages_per_sheet < bound { sheets += 1 }
  while printed < copies { printed += @batch_size }

  var cents = @setup_cents + (sheets * printed * @sheet_mills + 9) / 10
  var fillable = sheets * @pages_per_sheet
  if binding is some(chosen) {
    if not chosen.page_counts().has(bound) { return none }
    while not chosen.page_counts().has(fillable) { fillable -= 1 }
    cents += chosen.setup - 1 + (chosen.per_copy - 1) * printed
  }

  Version { pages, copies, cents, blank: fillable - pages, spare: printed - copies }
}

fn every_version(presses: [SmallPress], binding: SmallBinding?, request: Request) -> List<Version> {
  asked = request.booklet
  var versions = List<Version>()
  for pages in max(1, asked.pages - request.fewer_pages)..=asked.pages + request.more_pages {
    if pages != asked.pages and binding?.page_counts().has(pages) == false { continue }
    for copies in max(1, asked.copies - request.fewer_copies)..=asked.copies + request.more_copies {
      runs = presses.filter_map(press => press.slow_version(binding, pages, copies))
      versions.push(runs.min_by(it => (it.cents, it.blank, it.spare)) else return [])
    }
  }

  versions
}

fn slow_suggest(versions: [Version], asked: Version, reason: Reason) -> Version? {
  cheaper = versions.filter(it => it.cents < asked.cents)
  match reason {
    :more_for_the_money => versions
      .filter(
        it => it != asked
          and it.pages >= asked.pages
          and it.copies >= asked.copies
          and it.cents <= asked.cents
      )
      .max_by(it => (it.pages, it.copies))
    :fewer_pages =>
      cheaper.filter(it => it.copies >= asked.copies).max_by(it => (it.pages, -it.cents, it.copies))
    :fewer_copies =>
      cheaper.filter(it => it.pages >= asked.pages).max_by(it => (it.copies, -it.cents, it.pages))
    :lowest_price => cheaper.max_by(it => (-it.cents, it.pages, it.copies))
  }
}

fn slow_take(versions: [Version], start: Version, extra: Extra) -> Version? {
  versions
    .filter(it => match extra {
      :blank_pages => it.copies == start.copies and it.pages <= start.pages + start.blank
      :spare_copies => it.pages == start.pages and it.copies <= start.copies + start.spare
    })
    .max_by(it => (it.pages, it.copies))
}

fn version_of(offer: Offer) -> Version {
  Booklet { pages, copies } = offer.booklet
  Version {
    pages,
    copies,
    cents: offer.price.units,
    blank: offer.blank_pages,
    spare: offer.spare_copies,
  }
}

fn compare_with_model(
  presses: [SmallPress],
  binding: SmallBinding?,
  asked: Booklet,
  bends: [Small; 4],
) {
  prices = prices_of(presses.map(press => press.rates()), binding?.terms())
  request = Request {
    booklet: asked,
    fewer_pages: bends[0] - 1,
    more_pages: bends[1] - 1,
    fewer_copies: bends[2] - 1,
    more_copies: bends[3] - 1,
  }

  versions = every_version(presses, binding, request)
  expect prices.makes(asked) == not versions.is_empty()
  as_asked =
    versions.first_where(it => it.pages == asked.pages and it.copies == asked.copies) else return
  for reason in Reason.all {
    found = suggest(prices, request, reason).map(it => version_of(prices.offer(it)))
    expect found == slow_suggest(versions, as_asked, reason)
  }

  grid = neighbors.Neighbors(prices, request).grid
  expect grid.all(row => row.all(cell => versions.has(version_of(cell))))

  // From any cell, either button and then the other gives the model's version, at the cell's price.
  for cell in grid.flat_map(row => row) {
    for order in [[Extra.blank_pages, :spare_copies], [Extra.spare_copies, :blank_pages]] {
      var offer = cell
      for extra in order {
        expected = slow_take(versions, version_of(offer), extra)
        version = extras.with_extra(offer, extra, prices.sizes(), request)
        offer = Pick { version, took_extra: true }.offer(grid, prices.sizes(), request)
          else panic("a button's version has an offer")
        expect version_of(offer) == expected and offer.price == cell.price
      }
    }
  }
}

test "each suggestion is the best of all the versions" (
  first: SmallPress,
  others: List<SmallPress>,
  pages: Medium,
  copies: Medium,
  bends: [Small; 4],
) {
  compare_with_model(
    [first] + others[..min(3, others.size)],
    none,
    Booklet { pages, copies },
    bends,
  )
}

test "each suggestion is the best of all the versions that its binding makes" (
  presses: [SmallPress; 3],
  binding: SmallBinding,
  copies: Medium,
  bends: [Small; 4],
) {
  // These go past the binding's limits at both ends.
  for pages in 1..=binding.terms().sizes.most + 1 {
    compare_with_model(presses, binding, Booklet { pages, copies }, bends)
  }
}
