// The picked version's summary, with buttons that take its blank pages or its spare copies.
import ../../share/binding { Sizes }
import ../../share/booklet { Offer, Request }
import ../../share/extras { with_extra }
import ./offer_summary { BlankPages, OfferPrice, SpareCopies }
import ./selection { Selection }

pub view PickedSummary(
  offer: Offer,
  binding_name: Str,
  sizes: Sizes,
  request: Request,
  edit selection: Selection,
) {
  live filled = with_extra(offer, :blank_pages, sizes, request)
  live with_spares = with_extra(offer, :spare_copies, sizes, request)

  <OfferPrice offer={offer} binding_name={binding_name}/>
  <Extra
    label="Fill the blank pages"
    paid_for={offer.blank_pages}
    in_range={@filled.pages - offer.booklet.pages}
    on.press={@selection.take_extra(@filled)}
  >
    <BlankPages offer={offer} binding_name={binding_name}/>
  </Extra>
  <Extra
    label="Take the spare copies"
    paid_for={offer.spare_copies}
    in_range={@with_spares.copies - offer.booklet.copies}
    on.press={@selection.take_extra(@with_spares)}
  >
    <SpareCopies offer={offer}/>
  </Extra>
}

// The tabindex keeps the focus here once the button has gone.
view Extra(label: Str, paid_for: Int, in_range: Int, children: view(), on.press) {
  <div class="extra" tabindex="-1">
    children()
    <div class="taking">
      if in_range > 0 {
        <button type="button" on.click={on.press()}>{label}</button>
      }
      if in_range == 0 and paid_for > 0 {
        <small class="muted">"Your range has no room to add any."</small>
      } else if in_range < paid_for {
        <small class="muted">"Your range has room for {in_range.with_commas()} of them."</small>
      }
    </div>
  </div>
}
