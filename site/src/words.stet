// How amounts and booklets are written, so that every screen agrees.
import locale
import ../../share/binding { Sizes }
import ../../share/booklet { Booklet, Offer, Request }
import ../../share/money { FineUsd, Usd }
import ../../src/suggestions { Reason }

pub fn dollars(amount: Usd) -> Text { locale.money(amount, "USD") }
pub fn fine_dollars(amount: FineUsd) -> Text { locale.money(amount, "USD", decimals: 3) }

pub fn pages(count: Int) -> Text { count.with_noun("page", "pages") }
pub fn copies(count: Int) -> Text { count.with_noun("copy", "copies") }
pub fn size(version: Booklet) -> Text { "{pages(version.pages)} × {copies(version.copies)}" }

pub fn unused(offer: Offer) -> Text {
  blank = offer.blank_pages.with_noun("blank page", "blank pages")
  "{blank} and {offer.spare_copies.with_noun("spare copy", "spare copies")}"
}

pub fn range(request: Request) -> Text {
  (low, high) = (request.smallest(), request.largest())
  "{range_start(low.pages, high.pages)} {pages(high.pages)} and {range_start(low.copies, high.copies)} {copies(high.copies)}"
}

fn range_start(low: Int, high: Int) -> Text {
  if low == high { "exactly" } else { "{low.with_commas()} to" }
}

pub fn sizes(made: Sizes) -> Text {
  "{range_start(made.fewest, made.most)} {pages(made.most)}, in steps of {made.step}"
}

pub fn size_change(version: Booklet, asked: Booklet) -> Text {
  changes = [
    count_change(version.pages - asked.pages, "page", "pages"),
    count_change(version.copies - asked.copies, "copy", "copies"),
  ]
  changes.filter_map(change => change).join(", ")
}

fn count_change(change: Int, one: Str, many: Str) -> Text? {
  if change == 0 { return none }
  direction = if change > 0 { "more" } else { "fewer" }
  change.abs().with_noun("{direction} {one}", "{direction} {many}")
}

pub fn price_change(offer: Offer, asked: Offer) -> Text {
  if offer.price < asked.price { return "Save {dollars(asked.price - offer.price)}" }
  if offer.price > asked.price { return "{dollars(offer.price - asked.price)} more" }
  "Same price"
}

pub table heading(reason: Reason) -> Str {
  :more_for_the_money => "More for the same money"
  :fewer_pages        => "Trim the pages"
  :fewer_copies       => "Trim the quantity"
  :lowest_price       => "Lowest price"
}
