// What the server saves, and the rules that it follows. Rows are held in memory, and each change is
// synced to a log on disk before the reply is sent.
import server/members
import server/private_rows { Private }
import server/saved_state
import server/store
import ../share/binding { BindingName, ChosenBinding, ShownBinding, unbound }
import ../share/booklet { Booklet, Offer, Request }
import ../share/money { Usd }
import ../share/quote { Acceptance, Details, ShownQuote, Stage, Status }
import ./price_list { PriceList }
import ./quote_rules
import ./rates { Rates, Terms }
import ./roles { Role }

// A form shows the message that follows each `where`.
pub type UserName = Text
  where not it.is_blank() and it.char_count() <= 100, "Enter a name of up to 100 characters."

pub type PressName = Text
  where not it.is_blank() and it.char_count() <= 60, "Enter a name of up to 60 characters."

pub data Press { name: PressName, rates: Rates }
pub data Binding { name: BindingName, terms: Terms }

// `revision` goes up with each change, so that a late request can't act on a quote that has been
// changed and then changed back.
pub data Quote { details: Details, stage: Stage, asked_at: Moment, revision: Int }

pub fn Quote.shown(self, id: Str) -> ShownQuote {
  ShownQuote { id, details: @details, stage: @stage, asked_at: @asked_at, revision: @revision }
}

// Anyone can join, so there's a limit to what a customer can save without the shop's say.
pub const max_unconfirmed = 500

pub data QuoteIndexes {
  customer: store.Index<Text>,
  status: store.Index<Text>,
  unconfirmed: store.Index<Text>,  // by customer
}

pub QuoteIndexes is store.Indexes<Text, Private<Quote>> {
  fn add_keys(edit self, _id: Text, stored: Private<Quote>) {
    @customer.add(stored.owner)
    @status.add(stored.read_for_index(@status).stage.status().name)
    if stored.read_for_index(@unconfirmed).stage is not :confirmed(_, _) {
      @unconfirmed.add(stored.owner)
    }
  }
}

// The owner of the private rows that are only for estimators.
pub const shop = "shop"

pub type State {
  pub names: store.Table<Text, UserName> = store.Table(),  // by user id
  pub presses: store.Table<Text, Private<Press>> = store.Table(),
  pub bindings: store.Table<Text, Private<Binding>> = store.Table(),
  pub quotes: store.Table<Text, Private<Quote>, store.InMemory, QuoteIndexes> = store.Table(),

  // The press that priced each accepted quote, with its rates as they were then. By quote id.
  pub job_presses: store.Table<Text, Private<Press>> = store.Table(),

  // Likewise its binding, unless it's unbound.
  pub job_bindings: store.Table<Text, Private<Binding>> = store.Table(),
}

pub State is store.Tables

pub const database = saved_state.Database<State>.new()

// Users sign in with an email address that they've shown is theirs. Their session is in a cookie.
pub const store_options: saved_state.Options = saved_state.Options {
  members: members.Options {
    token_transport: :cookie,
    names: :confirmed_emails,
    // So that an admin who leaves can be removed by another. Any admin can then demote or disable
    // the rest.
    top_role: Role.admin.rank(),
  },
  // The reply to each save is kept for a day, so this limits the room that one account's can take.
  max_idempotency_keys_per_caller: 2_000,
}

pub State is saved_state.Stored {
  keeps_members = true
  keeps_jobs = true
  staff_role = Role.estimator.rank()  // The lowest rank for an export that takes `Staff`.

  // This runs after every change, whichever mutation, job or sign-up made it. If a rule is broken,
  // nothing is saved.
  fn rules(before: State, after: State, edit tx: saved_state.Tx) {
    State { names, presses, bindings, quotes, job_presses, job_bindings } = after
    is_estimator = tx.role >= Role.estimator.rank()

    only_own_name = names.all_changes(before.names, (member_id, _, _) => member_id == tx.user_id)
    kept_names =
      tx.keeps_rule("only an estimator can set someone else's name", only_own_name or is_estimator)
    proved require kept_names

    presses_are_unchanged = presses.all_changes(before.presses, (_, _, _) => false)
    kept_presses = tx.keeps_rule(
      "only an estimator can change the presses",
      is_estimator or presses_are_unchanged,
    )
    proved require kept_presses

    bindings_are_unchanged = bindings.all_changes(before.bindings, (_, _, _) => false)
    kept_bindings = tx.keeps_rule(
      "only an estimator can change the bindings",
      is_estimator or bindings_are_unchanged,
    )
    proved require kept_bindings

    only_own_quotes = quotes.all_changes(before.quotes, (_, was, now) => {
      is_own =
        (was?.owner else tx.user_id) == tx.user_id and (now?.owner else tx.user_id) == tx.user_id
      is_own
        or (was?.owner == now?.owner and quote_rules.is_only_an_answer(inside(was), inside(now)))
    })

    kept_owners = tx.keeps_rule(
      "all that anyone but its customer can do to a quote is answer it",
      only_own_quotes,
    )
    proved require kept_owners

    within_allowance = quotes.all_changes(before.quotes, (_, was, now) => {
      (none, some(added)) = (was, now) else return true
      is_estimator or after.unconfirmed_count(added.owner) <= max_unconfirmed
    })

    kept_allowance =
      tx.keeps_rule("a new quote is within its customer's allowance", within_allowance)
    proved require kept_allowance

    only_open_quotes_change = quotes.all_changes(before.quotes, (_, was, now) => {
      earlier = inside(was) else return true
      earlier.stage is :open or inside(now)?.details == earlier.details
    })

    kept_details =
      tx.keeps_rule("only an open quote can be changed or deleted", only_open_quotes_change)
    proved require kept_details

    only_estimators_answer = quotes.all_changes(before.quotes, (_, was, now) => {
      not quote_rules.is_answered(inside(now))
        or (is_estimator and quote_rules.is_only_an_answer(inside(was), inside(now)))
    })

    kept_answers = tx.keeps_rule(
      "only an estimator answers a quote, and just as it was accepted",
      only_estimators_answer,
    )
    proved require kept_answers

    within_bends = quotes.all_changes(before.quotes, (_, was, now) => {
      (_, Acceptance { offer, .. }) = quote_rules.waiting(inside(now)) else return true
      quote_rules.was_open_to(inside(was), inside(now), offer)
    })

    kept_bends = tx.keeps_rule("only an open quote is accepted, within its bends", within_bends)
    proved require kept_bends

    at_todays_price = quotes.all_changes(before.quotes, (_, _, now) => {
      (request, Acceptance { offer, .. }) = quote_rules.waiting(inside(now)) else return true
      before.offers(request, offer)
    })

    kept_prices = tx.keeps_rule(
      "a quote is accepted at today's price, in a size that its binding makes",
      at_todays_price,
    )
    proved require kept_prices

    has_its_press = quotes.all_changes(before.quotes, (id, _, now) => {
      (request, Acceptance { offer, .. }) = quote_rules.waiting(inside(now)) else return true
      terms = before.saved_terms(request.binding_id)
      job_presses.get(id) is some(stored)
        and rates.sizes_of(terms).makes(offer.booklet.pages)
        and opened(stored).rates.run(offer.booklet, terms).gives(offer)
    })

    kept_costings =
      tx.keeps_rule("an order is saved with a press that makes its offer", has_its_press)
    proved require kept_costings

    keeps_its_press = job_presses.all_changes(before.job_presses, (id, _, _) => {
      not quote_rules.stays_an_order(inside(before.quotes.get(id)), inside(quotes.get(id)))
    })

    kept_job_presses =
      tx.keeps_rule("an order keeps its press until it's reopened", keeps_its_press)
    proved require kept_job_presses

    has_its_binding = quotes.all_changes(before.quotes, (id, _, now) => {
      (request, acceptance) = quote_rules.waiting(inside(now)) else return true
      todays = binding_inside(before.stored_binding(request.binding_id))
      binding_inside(job_bindings.get(id)) == todays
        and acceptance.binding_name == (todays?.name else unbound)
    })

    kept_terms =
      tx.keeps_rule("an order is saved with its binding's name and terms", has_its_binding)
    proved require kept_terms

    keeps_its_binding = job_bindings.all_changes(before.job_bindings, (id, _, _) => {
      not quote_rules.stays_an_order(inside(before.quotes.get(id)), inside(quotes.get(id)))
    })

    kept_job_bindings =
      tx.keeps_rule("an order keeps its binding until it's reopened", keeps_its_binding)
    proved require kept_job_bindings

    confirmed_is_final = quotes.all_old_rows(
      before.quotes,
      was => not quote_rules.is_confirmed(inside(was)),
    )
      and job_presses.all_changes(
        before.job_presses,
        (id, _, _) => not quote_rules.is_confirmed(inside(before.quotes.get(id))),
      )
    kept_confirmed = tx.keeps_rule("a confirmed quote never changes", confirmed_is_final)
    proved require kept_confirmed
  }
}

// The claim in main.stet lists the functions that may call this.
fn opened<T: Copy + Owned>(stored: Private<T>) -> T {
  stored.read(private_rows.read_as(stored.owner)) else panic("a row's owner can read it")
}

fn inside(row: Private<Quote>?) -> Quote? { opened(try row) }
fn binding_inside(row: Private<Binding>?) -> Binding? { opened(try row) }

pub fn State.unconfirmed_count(self, customer_id: Str) -> Int {
  @quotes.count_by(it => it.unconfirmed, customer_id)
}

// This goes by the index, so it needn't open the row.
pub fn State.has_status(self, id: Str, status: Status) -> Bool {
  @quotes.all_with_key(it => it.status, status.name).from(id).through(id).count() > 0
}

pub fn State.save_quote(edit self, id: Str, customer_id: Str, quote: Quote) {
  claim inside(@quotes.row(id)) is some(saved)
    and identical(saved.stage, quote.stage)
    and identical(saved.details, quote.details)
    and saved.revision > quote.revision

  @quotes.put(id, Private(customer_id, Quote { ..quote, revision: quote.revision + 1 }))
}

// The bindings without their costs, in the order that they were added.
pub fn State.shown_bindings(self) -> List<ShownBinding> {
  claim every id: Text {
    if @bindings.row(id) is not none {
      any shown in result { shown.id == id }
    }
  }

  @bindings.all().keys().filter_map(id => @shown_binding(id))
}

// This gives none if the binding has been removed.
pub fn State.shown_binding(self, id: Str) -> ShownBinding? {
  saved = opened(try @bindings.get(id))
  ShownBinding { id, name: saved.name, sizes: saved.terms.sizes }
}

pub fn State.chosen_binding(self, binding_id: Text?) -> ChosenBinding {
  id = binding_id else return :unbound
  :bound(@shown_binding(id) else return :removed)
}

// Today's prices in a binding, or none if the shop has no presses or the binding has been removed.
// Anyone may have these, since a PriceList doesn't give out its rates.
pub fn State.price_list(self, binding_id: Text?) -> PriceList? {
  // It has the rates of every saved press and no others, and the terms of just that binding.
  claim (result is none)
    == (@presses.entries().is_empty() or (binding_id is some(id) and @bindings.row(id) is none))
  claim if result is some(today) {
    today.all_rates() == @presses.entries().map(((_, stored)) => opened(stored).rates)
      and today.terms() == @saved_terms(binding_id)
  }

  terms: Terms? = if binding_id is some(id) { opened(try @bindings.get(id)).terms } else { none }
  PriceList.for_presses(@opened_presses().map(press => press.rates), terms)
}

fn State.saved_terms(self, binding_id: Text?) -> Terms? {
  binding_inside(@stored_binding(binding_id))?.terms
}

// This gives none if there's no price list, or if the binding can't make the booklet.
pub fn State.price_today(self, binding_id: Text?, booklet: Booklet) -> Usd? {
  claim (result is not none) == (@price_list(binding_id) is some(today) and today.makes(booklet))
  claim if result is some(price) and @price_list(binding_id) is some(today) {
    price == today.price(booklet)
  }

  today = try @price_list(binding_id)
  if today.makes(booklet) { today.price(booklet) } else { none }
}

// Whether this is today's offer for a version of a request.
pub fn State.offers(self, request: Request, offer: Offer) -> Bool {
  @price_list(request.binding_id) is some(today)
    and today.allows(request, offer.booklet)
    and offer == today.offer(offer.booklet)
}

// Nobody is quoted a price that no saved press charges, or more than any of them would. Each price
// includes the binding, on the terms that are saved.
pub proof fn every_price_uses_the_cheapest_press(db: State, binding_id: Text?, booklet: Booklet) {
  claim if db.price_list(binding_id) is some(today) and today.makes(booklet) {
    any (_, stored) in db.presses.entries() {
      opened(stored).rates.run(booklet, db.saved_terms(binding_id)).gives(today.offer(booklet))
    }
  }

  claim every id: Text {
    if db.presses.row(id) is some(stored) and db.price_today(binding_id, booklet) is some(price) {
      price <= opened(stored).rates.run(booklet, db.saved_terms(binding_id)).price
    }
  }
}

// The press that makes one of today's offers. It stays private, so a caller can only save it.
pub fn State.press_behind(self, request: Request, offer: Offer) -> Private<Press> {
  proved require @offers(request, offer)
  claim opened(result).rates.run(offer.booklet, @saved_terms(request.binding_id)).gives(offer)
  claim @opened_presses().has(opened(result))

  proof every_price_uses_the_cheapest_press(self, request.binding_id, offer.booklet)
  Private(shop, first_to_give(@opened_presses(), @saved_terms(request.binding_id), offer))
}

// This gives none for an unbound request, and for a binding that has been removed.
pub fn State.stored_binding(self, binding_id: Text?) -> Private<Binding>? {
  @bindings.get(try binding_id)
}

fn first_to_give(presses: [Press], binding: Terms?, offer: Offer) -> Press {
  proved require rates.sizes_of(binding).makes(offer.booklet.pages)
  proved require any press in presses { press.rates.run(offer.booklet, binding).gives(offer) }
  claim never panics
  claim presses.has(result) and result.rates.run(offer.booklet, binding).gives(offer)

  presses.first_where(press => press.rates.run(offer.booklet, binding).gives(offer))
    else panic("every offer comes from a press")
}

fn State.opened_presses(self) -> List<Press> {
  claim result == @presses.entries().map(((_, stored)) => opened(stored))

  @presses.all().values().map(stored => opened(stored))
}
