// A customer accepts one version of a quote, or takes that back.
import calls { Seen }
import server/backend { Tx, User }
import ../share/booklet { Offer, Request }
import ../share/quote { Acceptance, ShownQuote }
import ./access
import ./price_list { PriceList }
import ./quotes { open_quote }
import ./state { Quote, State }

pub data Choice { quote_id: Text, revision: Int, binding_name: Text, offer: Offer }

export mutation accept(user: User, edit db: State, edit tx: Tx, seen: Seen<Choice>) {
  // A screen whose price is out of date is refused, whether the price has risen or fallen.
  claim if succeeds {
    access.saved_for(old db, user, seen.value.quote_id) is some(was)
      and (old db).price_today(was.details.request.binding_id, seen.value.offer.booklet)
        == seen.value.offer.price
  }

  // Nobody is held to a version, a binding or a price that they didn't choose.
  claim if succeeds {
    db.quotes.row(seen.value.quote_id) is some(stored)
      and access.for_customer(user, stored)?.stage is some(:accepted(taken))
      and taken.offer == seen.value.offer
      and taken.binding_name == seen.value.binding_name
  }

  // It's refused just when the quote, its binding's name or the offer isn't as the screen showed
  // it.
  claim succeeds == is_on_offer(old db, user, seen.value)

  id = seen.value.quote_id
  saved = open_quote(db, user, id)
  request = saved.details.request
  quotes.check_binding(db, request)
  prices = db.price_list(request.binding_id)
    else fail calls.invalid("The shop has no prices at the moment.")
  offer = todays_offer(prices, request, seen.value.offer)
  binding_name = db.chosen_binding(request.binding_id).label()
  seen.check_unchanged(Choice { quote_id: id, revision: saved.revision, binding_name, offer })

  email = tx.members.get(user.id)?.name else panic("whoever is signed in has an account")
  acceptance = Acceptance { offer, email, at: tx.now, binding_name }
  db.job_presses.put(id, db.press_behind(request, offer))
  if db.stored_binding(request.binding_id) is some(stored) {
    db.job_bindings.put(id, stored)
  } else {
    db.job_bindings.remove(id)
  }

  db.save_quote(id, user.id, Quote { ..saved, stage: :accepted(acceptance) })
}

spec fn is_on_offer(db: State, user: User, choice: Choice) -> Bool {
  access.saved_for(db, user, choice.quote_id) is some(saved)
    and saved.stage is :open
    and saved.revision == choice.revision
    and db.chosen_binding(saved.details.request.binding_id).label() == choice.binding_name
    and db.price_list(saved.details.request.binding_id) is some(today)
    and today.allows(saved.details.request, choice.offer.booklet)
    and today.offer(choice.offer.booklet) == choice.offer
}

fn todays_offer(prices: PriceList, request: Request, shown: Offer) -> Offer {
  // The rules would all hold if every version were refused, so this claims just when one is.
  claim succeeds
    == (prices.allows(request, shown.booklet) and prices.price(shown.booklet) == shown.price)
  claim if succeeds {
    result.booklet == shown.booklet and result.price == shown.price
  }

  if not request.allows(shown.booklet) {
    fail calls.invalid("That version is outside the range that your request allows.")
  }

  if not prices.allows(request, shown.booklet) {
    fail calls.invalid("That version isn't offered in this binding, so nothing was accepted.")
  }

  offer = prices.offer(shown.booklet)
  if offer.price != shown.price {
    fail calls.invalid(
      "The price has changed from ${shown.price} to ${offer.price}, so nothing was accepted."
    )
  }

  offer
}

// Withdraws an acceptance, or starts again after one was declined.
export mutation reopen(user: User, edit db: State, seen: Seen<ShownQuote>) {
  // From a screen that's up to date, a customer can always withdraw until the shop has confirmed.
  claim succeeds
    == (access.saved_for(old db, user, seen.value.id) is some(was)
      and was.stage is not :confirmed(_, _)
      and was.shown(seen.value.id) == seen.value)
  claim if succeeds {
    access.saved_for(db, user, seen.value.id)?.stage is some(:open)
  }

  id = seen.value.id
  saved = access.own_quote(db, user, id)
  if saved.stage is :confirmed(_, _) {
    fail calls.invalid("The shop has confirmed this quote, so it can't be withdrawn.")
  }

  seen.check_unchanged(saved.shown(id))
  db.save_quote(id, user.id, Quote { ..saved, stage: :open })
  db.job_presses.remove(id)
  db.job_bindings.remove(id)
}
