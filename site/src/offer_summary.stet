// One version's price, and a drawing of what that pays for.
import ../../share/binding { unbound }
import ../../share/booklet { Offer }
import ../../share/money { FineUsd }
import ./words { dollars, fine_dollars }

// A longer booklet is drawn by its last pages.
const most_pages_drawn = 64

pub view OfferSummary(offer: Offer, binding_name: Str) {
  <OfferPrice offer={offer} binding_name={binding_name}/>
  <BlankPages offer={offer} binding_name={binding_name}/>
  <SpareCopies offer={offer}/>
}

pub view OfferPrice(offer: Offer, binding_name: Str) {
  live per_copy = FineUsd.units(offer.price.units * 10).div(offer.booklet.copies, :half_up)

  <div class="offer">
    <h2>{words.size(offer.booklet)}</h2>
    <p class="binding">{binding_name}</p>
    <p class="total">{dollars(offer.price)}</p>
    <p class="muted">"{fine_dollars(@per_copy)} a copy"</p>
  </div>
}

pub view BlankPages(offer: Offer, binding_name: Str) {
  (pages, blank) = (offer.booklet.pages, offer.blank_pages)

  <figure>
    <div class="leaves" aria-hidden="true">
      if pages > most_pages_drawn { <small>"From page {pages - most_pages_drawn + 1}"</small> }
      for _page in 0..min(pages, most_pages_drawn) { <span class="inked"></span> }
      for _page in 0..blank { <span class="unused"></span> }
    </div>
    <figcaption>
      // A binding may not be able to use all of the last sheet.
      if blank == 0 and binding_name != unbound {
        "No blank pages to fill."
      } else if blank == 0 {
        "No blank pages: every sheet is full."
      } else {
        "You're already paying for "
        <strong>{blank.with_noun("blank page", "blank pages")}</strong>
        " in each copy."
      }
    </figcaption>
  </figure>
}

pub view SpareCopies(offer: Offer) {
  (copies, spare) = (offer.booklet.copies, offer.spare_copies)

  <figure>
    <div class="pile" aria-hidden="true">
      <span class="inked" style.flex-grow="{copies}"></span>
      if spare > 0 { <span class="unused" style.flex-grow="{spare}"></span> }
    </div>
    <figcaption>
      if spare == 0 {
        "No spare copies: every batch is full."
      } else {
        "You're already paying for "
        <strong>{spare.with_noun("spare copy", "spare copies")}</strong> "."
      }
    </figcaption>
  </figure>
}
