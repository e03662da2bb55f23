import ./sample_shop { digital, offset }

pub fn prices_of(presses: [Rates]) -> PriceList {
  PriceList.for_presses(presses) else panic("there are no presses")
}

// Returns the price, the blank pages and the spare copies.
fn quoted(presses: [Rates], pages: Int, copies: Int) -> (Usd, Int, Int) {
  offer = prices_of(presses).offer(Booklet { pages, copies })
  (offer.price, offer.blank_pages, offer.spare_copies)
}

test "a price rounds up to whole sheets and whole batches" {
  expect quoted([digital.rates], 8, 100) == (40, 0, 0)   // 20 + 2 × 100 × 0.10
  expect quoted([digital.rates], 9, 100) == (50, 3, 0)   // 20 + 3 × 100 × 0.10
  expect quoted([digital.rates], 8, 101) == (45, 0, 24)  // 20 + 2 × 125 × 0.10
}

test "the cheapest press depends on the order, and not on its place in the list" {
  presses = each([digital.rates, offset.rates], [offset.rates, digital.rates])
  expect quoted(presses, 34, 90) == (110, 2, 10)     // 20 + 9 × 100 × 0.10
  expect quoted(presses, 34, 520) == (470, 14, 230)  // 200 + 3 × 750 × 0.12
}

test "of two presses that tie, the one that wastes less wins" {
  wide = Rates { ..digital.rates, pages_per_sheet: 8 }
  expect quoted(each([wide, digital.rates], [digital.rates, wide]), 3, 25) == (22.5, 1, 0)

  long = Rates { ..digital.rates, sheet_cost: 0.05, batch_size: 50 }
  expect quoted(each([long, digital.rates], [digital.rates, long]), 4, 20) == (22.5, 0, 5)
}

test "a fraction of a cent is rounded up, once for the whole job" {
  copier = Rates { setup_cost: 0, sheet_cost: 0.011, pages_per_sheet: 2, batch_size: 1 }
  expect quoted([copier], 1, 1) == (0.02, 1, 0)
  expect quoted([copier], 2, 10) == (0.11, 0, 0)
}

test "the largest order can be priced on the dearest press" {
  dearest = Rates { setup_cost: 100_000, sheet_cost: 1_000, pages_per_sheet: 1, batch_size: 99_999 }
  expect quoted([dearest], 1_000, 100_000) == (199_998_100_000, 0, 99_998)
}

expect PriceList.for_presses([]) is none
