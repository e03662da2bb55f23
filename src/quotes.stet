// A customer's own quotes.
import calls { Edit, Seen }
import fields
import server/backend { Tx, User }
import server/private_rows { Private }
import ../share/booklet { Booklet, Request }
import ../share/money { Usd }
import ../share/quote { Details, ShownQuote, Status, reference }
import ./access
import ./price_list { PriceList }
import ./pricing { Pricing }
import ./state { Quote, State, max_unconfirmed }

pub data QuoteRow {
  id: Text,
  reference: Text,
  title: Text,
  booklet: Booklet,
  binding_name: Text,
  price: Usd?,
  status: Status,
  asked_at: Moment,
}

pub QuoteRow is fields.Fields

// Gives the newest first. Each has the version that was accepted, or else the one that's asked for.
export query mine(user: User, db: State) -> List<QuoteRow> {
  // It lists all of the user's quotes, and no others.
  claim succeeds and every id: Text {
    if db.quotes.row(id)?.owner == user.id {
      any row in result { row.id == id }
    }
  }

  claim succeeds and every row in result {
    access.saved_for(db, user, row.id) is some(saved) and is_rightly_priced(db, saved, row)
  }

  unbound_prices = db.price_list(none)
  access.own_quotes(db, user).reversed().map(((id, saved)) => {
    request = saved.details.request
    taken = saved.stage.acceptance()
    QuoteRow {
      id,
      reference: reference(id),
      title: saved.details.title,
      booklet: taken?.offer.booklet else request.booklet,
      binding_name: taken?.binding_name else db.chosen_binding(request.binding_id).label(),
      price: taken?.offer.price else asked_price(db, unbound_prices, request),
      status: saved.stage.status(),
      asked_at: saved.asked_at,
    }
  })
}

// The unbound quotes share one price list, which saves reading the presses for each.
fn asked_price(db: State, unbound_prices: PriceList?, request: Request) -> Usd? {
  claim if identical(unbound_prices, db.price_list(none)) {
    result == db.price_today(request.binding_id, request.booklet)
  }

  if request.binding_id is none { return unbound_prices?.price(request.booklet) }
  db.price_today(request.binding_id, request.booklet)
}

// What was accepted stands, and an open quote follows the shop's rates and its binding's terms.
spec fn is_rightly_priced(db: State, saved: Quote, row: QuoteRow) -> Bool {
  if saved.stage.acceptance() is some(taken) {
    row.booklet == taken.offer.booklet
      and row.price == taken.offer.price
      and row.binding_name == taken.binding_name
  } else {
    row.booklet == saved.details.request.booklet
      and row.price == db.price_today(saved.details.request.binding_id, row.booklet)
      and row.binding_name == db.chosen_binding(saved.details.request.binding_id).label()
  }
}

// Prices a request without saving it.
export query preview(_user: User, db: State, request: Request) -> Pricing {
  claim succeeds and result == Pricing(db, request)

  Pricing(db, request)
}

// Only an open quote has `pricing`.
pub data PricedQuote { quote: ShownQuote, pricing: Pricing? }

export query one(user: User, db: State, id: Text) -> PricedQuote {
  claim succeeds == (db.quotes.row(id)?.owner == user.id)

  claim if succeeds and access.saved_for(db, user, id) is some(saved) {
    result.quote.details == saved.details
      and result.quote.stage == saved.stage
      and result.quote.revision == saved.revision
  }

  // An open quote is priced as it was saved, at today's rates.
  claim if succeeds and access.saved_for(db, user, id) is some(saved) and saved.stage is :open {
    result.pricing == Pricing(db, saved.details.request)
  }

  saved = access.own_quote(db, user, id)
  priced = if saved.stage is :open { preview(user, db, saved.details.request) } else { none }
  PricedQuote { quote: saved.shown(id), pricing: priced }
}

export mutation ask(user: User, edit db: State, edit tx: Tx, details: Details) -> Text {
  // The rules would all hold if every quote were refused.
  claim if (old db).unconfirmed_count(user.id) < max_unconfirmed {
    succeeds == ((old db).chosen_binding(details.request.binding_id) is not :removed)
  }

  check_binding(db, details.request)
  if not access.may_add_quote(db, user) {
    fail calls.invalid(
      "You already have {max_unconfirmed} quotes that aren't confirmed. Delete one to make room."
    )
  }

  id = tx.new_id()
  db.quotes.insert(id, Private(user.id, Quote {
    details,
    stage: :open,
    asked_at: tx.now,
    revision: 1,
  }))

  id
}

export mutation update(user: User, edit db: State, id: Text, change: Edit<Details>) -> Details {
  saved = open_quote(db, user, id)
  details = change.over(saved.details)
  if details.request.binding_id != saved.details.request.binding_id {
    check_binding(db, details.request)
  }

  db.save_quote(id, user.id, Quote { ..saved, details })
  details
}

export mutation delete(user: User, edit db: State, seen: Seen<ShownQuote>) {
  id = seen.value.id
  seen.check_unchanged(open_quote(db, user, id).shown(id))
  db.quotes.remove(id)
}

pub fn open_quote(db: State, user: User, id: Str) -> Quote {
  saved = access.own_quote(db, user, id)
  if saved.stage is not :open {
    fail calls.invalid("This quote has already been {saved.stage.status().name}.")
  }

  saved
}

pub fn check_binding(db: State, request: Request) {
  if db.chosen_binding(request.binding_id) is :removed {
    fail calls.invalid("That binding has been removed. Please choose another.")
  }
}
