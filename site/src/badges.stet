import ../../share/booklet { Offer }
import ../../share/quote { Status }
import ./words

table look(status: Status) -> (Str, Literal) {
  :open      => ("Open", "")
  :accepted  => ("Awaiting confirmation", "warning")
  :confirmed => ("Confirmed", "success")
  :declined  => ("Declined", "danger")
}

pub fn status_label(status: Status) -> Text { look(status).0 }

pub view StatusBadge(status: Status) {
  (label, tone) = look(status)

  <span class="badge {tone}">{label}</span>
}

pub view PriceChangeBadge(offer: Offer, asked: Offer) {
  <span
    class="badge"
    class.success={offer.price < asked.price}
    class.same={offer.price == asked.price}
  >
    {words.price_change(offer, asked)}
  </span>
}
