// What a press and a binding charge. A form shows the message that follows each `where`.
import ../share/binding { Sizes, any_size }
import ../share/booklet { Booklet, Offer }
import ../share/extras { pays_for, stretched }
import ../share/money { FineUsd, Usd }

pub type SetupCost = Usd where 0 <= it <= 100_000, "Enter a setup cost from 0 to 100,000."
pub type SheetCost = FineUsd where 0.001 <= it <= 1_000, "Enter a cost from 0.001 to 1,000."
pub type PagesPerSheet = Int where 1 <= it <= 128, "Enter from 1 to 128 pages."
pub type BatchSize = Int where 1 <= it <= 100_000, "Enter from 1 to 100,000 copies."

pub data Rates {
  setup_cost: SetupCost,
  sheet_cost: SheetCost,
  pages_per_sheet: PagesPerSheet,
  batch_size: BatchSize,
}

pub type CopyCost = Usd where 0 <= it <= 1_000, "Enter a cost from 0 to 1,000."

// What a binding makes, and what it charges.
pub data Terms { sizes: Sizes, setup_cost: SetupCost, copy_cost: CopyCost }

// Here and below, `binding` is none for a booklet that's unbound.
pub fn sizes_of(binding: Terms?) -> Sizes { binding?.sizes else any_size }

// What it takes for one press to print one order, and to bind it.
pub data Run {
  bound_pages: Int,
  sheets_per_copy: Int,
  batches: Int,
  sheets: Int,
  blank_pages: Int,
  spare_copies: Int,
  printing_price: Usd,
  binding_price: Usd,
  price: Usd,
}

pub fn Rates.run(self, booklet: Booklet, binding: Terms?) -> Run {
  // Every price comes from here, so nothing is priced that its binding can't make.
  proved require sizes_of(binding).makes(booklet.pages)

  // The pages round up to the binding's step, and are then within its limits.
  claim if binding is some(terms) {
    result.bound_pages % terms.sizes.step == 0
      and 0 <= result.bound_pages - booklet.pages < terms.sizes.step
      and terms.sizes.fewest <= result.bound_pages <= terms.sizes.most
  } else {
    result.bound_pages == booklet.pages
  }

  // Each copy takes whole sheets, and has no more of them than it's bound from.
  spec paid_pages = result.sheets_per_copy * @pages_per_sheet
  claim 0 <= paid_pages - result.bound_pages < @pages_per_sheet

  // Filling the blank pages gives the largest size that the binding makes from those sheets.
  spec filled = booklet.pages + result.blank_pages
  claim result.bound_pages <= filled <= paid_pages
  claim if binding is some(terms) {
    filled % terms.sizes.step == 0
      and filled <= terms.sizes.most
      and filled + terms.sizes.step > min(paid_pages, terms.sizes.most)
  } else {
    filled == paid_pages
  }

  // The copies come in whole batches, and no batch is all spares.
  spec printed = booklet.copies + result.spare_copies
  claim result.batches * @batch_size == printed
  claim 0 <= result.spare_copies < @batch_size

  // Printing covers the setup and every sheet that's printed, and is less than a cent over that.
  claim result.sheets == result.sheets_per_copy * printed
  claim 0
    <= (result.printing_price.units - @setup_cost.units) * 10 - result.sheets * @sheet_cost.units
    < 10

  // Binding adds its setup once, and its cost for every copy that's printed.
  claim result.binding_price.units
    == if binding is some(terms) {
      terms.setup_cost.units + terms.copy_cost.units * printed
    } else {
      0
    }

  claim result.price == result.printing_price + result.binding_price

  // The shop never prints for nothing.
  claim result.price > 0

  bound_pages = sizes_of(binding).round_up(booklet.pages)
  sheets_per_copy = bound_pages.ceil_div(@pages_per_sheet)
  room = sheets_per_copy * @pages_per_sheet
  batches = booklet.copies.ceil_div(@batch_size)
  printed_copies = batches * @batch_size
  sheets = sheets_per_copy * printed_copies
  printing_price = @setup_cost + money.round_up(@sheet_cost * sheets)
  binding_price: Usd = if binding is some(terms) {
    terms.setup_cost + terms.copy_cost * printed_copies
  } else {
    0
  }

  Run {
    bound_pages,
    sheets_per_copy,
    batches,
    sheets,
    blank_pages: (binding?.sizes.largest_within(room) else room) - booklet.pages,
    spare_copies: printed_copies - booklet.copies,
    printing_price,
    binding_price,
    price: printing_price + binding_price,
  }
}

pub fn Run.gives(self, offer: Offer) -> Bool {
  // Claims and rules rely on this to compare every part of an offer.
  claim result
    == (offer == Offer {
      booklet: offer.booklet,
      price: @price,
      blank_pages: @blank_pages,
      spare_copies: @spare_copies,
    })

  @price == offer.price
    and @blank_pages == offer.blank_pages
    and @spare_copies == offer.spare_copies
}

// The run with the lowest rank gets the job. If prices tie, that's the one that wastes least.
pub fn Run.rank(self) -> (Int, Int, Int) { (@price.units, @blank_pages, @spare_copies) }

pub proof fn less_never_costs_more(press: Rates, binding: Terms?, less: Booklet, more: Booklet) {
  require less.pages <= more.pages and less.copies <= more.copies
  require sizes_of(binding).makes(less.pages) and sizes_of(binding).makes(more.pages)
  claim press.run(less, binding).price <= press.run(more, binding).price

  (small, large) = (press.run(less, binding), press.run(more, binding))
  prove small.bound_pages <= large.bound_pages
  prove small.sheets_per_copy <= large.sheets_per_copy
  prove small.batches <= large.batches
  prove small.sheets <= large.sheets
}

// A larger booklet never has fewer pages to fill, or fewer copies printed.
pub proof fn more_never_prints_less(press: Rates, binding: Terms?, less: Booklet, more: Booklet) {
  require less.pages <= more.pages and less.copies <= more.copies
  require sizes_of(binding).makes(less.pages) and sizes_of(binding).makes(more.pages)

  spec small = press.run(less, binding)
  spec large = press.run(more, binding)
  claim less.pages + small.blank_pages <= more.pages + large.blank_pages
  claim less.copies + small.spare_copies <= more.copies + large.spare_copies

  prove small.bound_pages <= large.bound_pages
  prove small.sheets_per_copy <= large.sheets_per_copy
  prove small.batches <= large.batches
}

// Using up blank pages and spare copies takes no more sheets or batches.
pub proof fn extras_are_free(press: Rates, binding: Terms?, offer: Offer, version: Booklet) {
  require sizes_of(binding).makes(offer.booklet.pages) and sizes_of(binding).makes(version.pages)
  require press.run(offer.booklet, binding).gives(offer) and pays_for(offer, version)
  claim press.run(version, binding).gives(stretched(offer, version))

  (small, large) = (press.run(offer.booklet, binding), press.run(version, binding))
  prove small.bound_pages <= large.bound_pages <= offer.booklet.pages + offer.blank_pages
  prove small.sheets_per_copy == large.sheets_per_copy
  prove small.batches == large.batches
}
