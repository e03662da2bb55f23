// Today's prices, from the saved presses and bindings, and the proof that each uses the cheapest
// press.
part of state

// Today's prices in a binding, or none if the shop has no presses or the binding has been removed.
// Anyone may have these, since a PriceList doesn't give out its rates.
pub fn State.price_list(self, binding_id: Text?) -> PriceList? {
  // It has the rates of every saved press and no others, and the terms of just that binding.
  claim (result is none)
    == (@presses.entries().is_empty() or (binding_id is some(id) and @bindings.row(id) is none))
  claim if result is some(today) {
    today.all_rates() == @presses.entries().map(((_, stored)) => opened(stored).rates)
      and today.terms() == @saved_terms(binding_id)
  }

  terms: Terms? = if binding_id is some(id) { opened(try @bindings.get(id)).terms } else { none }
  PriceList.for_presses(@opened_presses().map(press => press.rates), terms)
}

fn State.saved_terms(self, binding_id: Text?) -> Terms? {
  inside(@stored_binding(binding_id))?.terms
}

// This gives none if there's no price list, or if the binding can't make the booklet.
pub fn State.price_today(self, binding_id: Text?, booklet: Booklet) -> Usd? {
  claim (result is not none) == (@price_list(binding_id) is some(today) and today.makes(booklet))
  claim if result is some(price) and @price_list(binding_id) is some(today) {
    price == today.price(booklet)
  }

  today = try @price_list(binding_id)
  if today.makes(booklet) { today.price(booklet) } else { none }
}

// Whether this is today's offer for a version of a request.
pub fn State.offers(self, request: Request, offer: Offer) -> Bool {
  @price_list(request.binding_id) is some(today)
    and today.allows(request, offer.booklet)
    and offer == today.offer(offer.booklet)
}

// Nobody is quoted a price that no saved press charges, or more than any of them would. Each price
// includes the binding, on the terms that are saved.
pub proof fn every_price_uses_the_cheapest_press(db: State, binding_id: Text?, booklet: Booklet) {
  claim if db.price_list(binding_id) is some(today) and today.makes(booklet) {
    any (_, stored) in db.presses.entries() {
      opened(stored).rates.run(booklet, db.saved_terms(binding_id)).gives(today.offer(booklet))
    }
  }

  claim every id: Text {
    if db.presses.row(id) is some(stored) and db.price_today(binding_id, booklet) is some(price) {
      price <= opened(stored).rates.run(booklet, db.saved_terms(binding_id)).price
    }
  }
}

// The press that makes one of today's offers. It stays private, so a caller can only save it.
pub fn State.press_behind(self, request: Request, offer: Offer) -> Private<Press> {
  proved require @offers(request, offer)
  claim opened(result).rates.run(offer.booklet, @saved_terms(request.binding_id)).gives(offer)
  claim @opened_presses().has(opened(result))

  proof every_price_uses_the_cheapest_press(self, request.binding_id, offer.booklet)
  Private(shop, first_to_give(@opened_presses(), @saved_terms(request.binding_id), offer))
}

fn first_to_give(presses: [Press], binding: Terms?, offer: Offer) -> Press {
  proved require rates.sizes_of(binding).makes(offer.booklet.pages)
  proved require any press in presses { press.rates.run(offer.booklet, binding).gives(offer) }
  claim never panics
  claim presses.has(result) and result.rates.run(offer.booklet, binding).gives(offer)

  presses.first_where(press => press.rates.run(offer.booklet, binding).gives(offer))
    else panic("every offer comes from a press")
}

fn State.opened_presses(self) -> List<Press> {
  claim result == @presses.entries().map(((_, stored)) => opened(stored))

  @presses.all().values().map(stored => opened(stored))
}
