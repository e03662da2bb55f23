// What a press and a binding charge. A form shows the message that follows each `where`.
import ../share/binding { Sizes }
import ../share/booklet { Booklet, Offer }
import ../share/money { FineUsd, Usd }

pub type SetupCost = Usd where 0 <= it <= 100_000, "Enter a setup cost from 0 to 100,000."
pub type SheetCost = FineUsd where 0.001 <= it <= 1_000, "Enter a cost from 0.001 to 1,000."
pub type PagesPerSheet = Int where 1 <= it <= 128, "Enter from 1 to 128 pages."
pub type BatchSize = Int where 1 <= it <= 100_000, "Enter from 1 to 100,000 copies."

pub data Rates {
  setup_cost: SetupCost,
  sheet_cost: SheetCost,
  pages_per_sheet: PagesPerSheet,
  batch_size: BatchSize,
}

pub type CopyCost = Usd where 0 <= it <= 1_000, "Enter a cost from 0 to 1,000."

// What a binding makes, and what it charges.
pub data Terms { sizes: Sizes, setup_cost: SetupCost, copy_cost: CopyCost }

// What it takes for one press to print one order.
pub data Run {
  sheets_per_copy: Int,
  batches: Int,
  sheets: Int,
  blank_pages: Int,
  spare_copies: Int,
  price: Usd,
}

pub fn Rates.run(self, booklet: Booklet) -> Run {
  // Each copy takes whole sheets, and has no sheet that's all blank.
  claim result.sheets_per_copy * @pages_per_sheet == booklet.pages + result.blank_pages
  claim 0 <= result.blank_pages < @pages_per_sheet

  // The copies come in whole batches, and no batch is all spares.
  claim result.batches * @batch_size == booklet.copies + result.spare_copies
  claim 0 <= result.spare_copies < @batch_size

  // The price covers the setup and every sheet that's printed, and is less than a cent over that.
  claim result.sheets == result.sheets_per_copy * (booklet.copies + result.spare_copies)
  claim 0 <= (result.price.units - @setup_cost.units) * 10 - result.sheets * @sheet_cost.units < 10

  // The shop never prints for nothing.
  claim result.price > 0

  sheets_per_copy = booklet.pages.ceil_div(@pages_per_sheet)
  batches = booklet.copies.ceil_div(@batch_size)
  printed_copies = batches * @batch_size
  sheets = sheets_per_copy * printed_copies
  Run {
    sheets_per_copy,
    batches,
    sheets,
    blank_pages: sheets_per_copy * @pages_per_sheet - booklet.pages,
    spare_copies: printed_copies - booklet.copies,
    price: @setup_cost + money.round_up(@sheet_cost * sheets),
  }
}

pub fn Run.gives(self, offer: Offer) -> Bool {
  // Claims and rules rely on this to compare every part of an offer.
  claim result
    == (offer == Offer {
      booklet: offer.booklet,
      price: @price,
      blank_pages: @blank_pages,
      spare_copies: @spare_copies,
    })

  @price == offer.price
    and @blank_pages == offer.blank_pages
    and @spare_copies == offer.spare_copies
}

// The run with the lowest rank gets the job. If prices tie, that's the one that wastes least.
pub fn Run.rank(self) -> (Int, Int, Int) { (@price.units, @blank_pages, @spare_copies) }

pub proof fn less_never_costs_more(press: Rates, less: Booklet, more: Booklet) {
  require less.pages <= more.pages and less.copies <= more.copies
  claim press.run(less).price <= press.run(more).price

  (small, large) = (press.run(less), press.run(more))
  prove small.sheets_per_copy <= large.sheets_per_copy
  prove small.batches <= large.batches
  prove small.sheets <= large.sheets
}
