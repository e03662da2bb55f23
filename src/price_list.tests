import ./sample_shop { digital, offset, perfect, prices_of, saddle }

// Returns the price, the blank pages and the spare copies.
fn quoted(presses: [Rates], pages: Int, copies: Int, binding: Terms? = none) -> (Usd, Int, Int) {
  offer = prices_of(presses, binding).offer(Booklet { pages, copies })
  (offer.price, offer.blank_pages, offer.spare_copies)
}

test "a price rounds up to whole sheets and whole batches" {
  expect quoted([digital.rates], 8, 100) == (40, 0, 0)   // 20 + 2 × 100 × 0.10
  expect quoted([digital.rates], 9, 100) == (50, 3, 0)   // 20 + 3 × 100 × 0.10
  expect quoted([digital.rates], 8, 101) == (45, 0, 24)  // 20 + 2 × 125 × 0.10
}

test "the cheapest press depends on the order, and not on its place in the list" {
  presses = each([digital.rates, offset.rates], [offset.rates, digital.rates])
  expect quoted(presses, 34, 90) == (110, 2, 10)     // 20 + 9 × 100 × 0.10
  expect quoted(presses, 34, 520) == (470, 14, 230)  // 200 + 3 × 750 × 0.12
}

test "of two presses that tie, the one that wastes less wins" {
  wide = Rates { ..digital.rates, pages_per_sheet: 8 }
  expect quoted(each([wide, digital.rates], [digital.rates, wide]), 3, 25) == (22.5, 1, 0)

  long = Rates { ..digital.rates, sheet_cost: 0.05, batch_size: 50 }
  expect quoted(each([long, digital.rates], [digital.rates, long]), 4, 20) == (22.5, 0, 5)
}

test "a fraction of a cent is rounded up, once for the whole job" {
  copier = Rates { setup_cost: 0, sheet_cost: 0.011, pages_per_sheet: 2, batch_size: 1 }
  expect quoted([copier], 1, 1) == (0.02, 1, 0)
  expect quoted([copier], 2, 10) == (0.11, 0, 0)
}

test "the largest order can be priced on the dearest press" {
  dearest = Rates { setup_cost: 100_000, sheet_cost: 1_000, pages_per_sheet: 1, batch_size: 99_999 }
  expect quoted([dearest], 1_000, 100_000) == (199_998_100_000, 0, 99_998)
}

expect PriceList.for_presses([], none) is none

// ## With a binding

const both = [digital.rates, offset.rates]

test "a binding adds its setup once, and its cost for each copy" {
  expect quoted(both, 34, 500, saddle.terms) == (495, 14, 0)    // 200 + 3 × 500 × 0.12 + 15 + 100
  expect quoted(both, 58, 500, perfect.terms) == (1_250, 6, 0)  // 200 + 4 × 500 × 0.12 + 60 + 750
}

test "binding the spare copies can make another press the cheapest" {
  expect quoted(both, 34, 520) == (470, 14, 230)
  expect quoted([offset.rates], 34, 520, saddle.terms) == (635, 14, 230)  // 470 + 15 + 750 × 0.20
  expect quoted(both, 34, 520, saddle.terms) == (612.5, 2, 5)  // 492.50 + 15 + 525 × 0.20
}

test "the pages round up to the step before they're put on sheets" {
  six_up = Rates { setup_cost: 0, sheet_cost: 0.1, pages_per_sheet: 6, batch_size: 1 }
  expect quoted([six_up], 41, 100, saddle.terms) == (115, 7, 0)  // 44 pages take 8 sheets.
  expect quoted([six_up], 38, 100, saddle.terms) == (105, 2, 0)  // 7 sheets can't make 44 pages.
  expect quoted([six_up], 41, 100) == (70, 1, 0)
}

test "blank pages stop at a binding's limit, but an unbound booklet has none" {
  expect quoted(both, 58, 500, saddle.terms) == (555, 2, 0)
  expect quoted([offset.rates], 1_000, 250) == (2_090, 8, 0)
}

test "a tie goes by the blank pages that could really be filled" {
  wide = Rates { setup_cost: 0, sheet_cost: 1, pages_per_sheet: 11, batch_size: 1 }
  narrow = Rates { setup_cost: 0, sheet_cost: 0.5, pages_per_sheet: 8, batch_size: 2 }
  free = Terms { ..saddle.terms, setup_cost: 0, copy_cost: 0 }
  expect quoted(each([wide, narrow], [narrow, wide]), 8, 1) == (1, 0, 1)
  expect quoted(each([wide, narrow], [narrow, wide]), 8, 1, free) == (1, 0, 0)
}

test "a binding makes the page counts that round up to within its limits" {
  pages = each(4, 5, 60, 61)
  expect prices_of(both, saddle.terms).makes(Booklet { pages, copies: 1 }) == (pages is 5 | 60)
}

test "the largest order can be priced in the dearest binding" {
  dearest = Rates { setup_cost: 100_000, sheet_cost: 1_000, pages_per_sheet: 1, batch_size: 99_999 }
  sizes = Sizes { step: 8, fewest: 8, most: 1_000 }
  gilded = Terms { sizes, setup_cost: 100_000, copy_cost: 1_000 }
  expect quoted([dearest], 999, 100_000, gilded) == (200_198_198_000, 1, 99_998)
}
