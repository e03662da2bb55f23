// Who may see and do what. Queries and mutations get their rows from these functions, and don't
// test the user themselves.
import calls
import server/backend { Staff, User }
import server/private_rows { Private }
import ../share/quote { Acceptance, Status }
import ./roles { Role }
import ./state { Binding, Press, Quote, State, max_unconfirmed }

// ## Customers

// Returns none if the quote is someone else's.
pub fn for_customer(user: User, stored: Private<Quote>) -> Quote? {
  claim (result is not none) == (stored.owner == user.id)

  stored.read(private_rows.read_as(user.id))
}

// The quote that's saved under this id, if it's the user's.
pub spec fn saved_for(db: State, user: User, id: Str) -> Quote? {
  for_customer(user, try db.quotes.row(id))
}

// Someone else's quote gets the same refusal as one that doesn't exist.
pub fn own_quote(db: State, user: User, id: Str) -> Quote {
  if db.quotes.get(id) is some(stored) and for_customer(user, stored) is some(quote) {
    return quote
  }

  fail calls.not_found("You have no such quote. It may have been deleted.")
}

pub fn own_quotes(db: State, user: User) -> List<(Text, Quote)> {
  own_ids(db, user).map(id => (id, own_quote(db, user, id)))
}

pub fn own_ids(db: State, user: User) -> List<Text> {
  claim every id: Text { result.has(id) == (db.quotes.row(id)?.owner == user.id) }
  claim result.strictly_sorted((a, b) => a < b)

  db.quotes.all_with_key(it => it.customer, user.id).keys()
}

pub fn may_add_quote(db: State, user: User) -> Bool {
  user.role >= Role.estimator.rank() or db.unconfirmed_count(user.id) < max_unconfirmed
}

// ## Estimators

// Only the server library can make a Staff, and it does so only for an estimator or an admin.
pub fn for_estimator<T>(_estimator: Staff, stored: Private<T>) -> read T {
  from stored

  stored.read(private_rows.read_as(stored.owner)) else panic("a row's owner can read it")
}

pub fn all_presses(db: State, estimator: Staff) -> List<(Text, Press)> {
  db.presses.all().keys().map(id => (id, press(db, estimator, id)))
}

pub fn press(db: State, estimator: Staff, id: Str) -> Press {
  stored = db.presses.get(id) else fail calls.not_found("That press has been removed.")
  for_estimator(estimator, stored)
}

pub fn all_bindings(db: State, estimator: Staff) -> List<(Text, Binding)> {
  db.bindings.all().keys().map(id => (id, binding(db, estimator, id)))
}

pub fn binding(db: State, estimator: Staff, id: Str) -> Binding {
  stored = db.bindings.get(id) else fail calls.not_found("That binding has been removed.")
  for_estimator(estimator, stored)
}

// A quote that its customer has accepted. It may have been answered since. orders.Order is what
// the page is sent of it.
pub data SavedOrder { id: Text, customer_id: Text, quote: Quote, acceptance: Acceptance }

// An open quote is still its customer's own business, and gets the same refusal as a missing one.
pub fn order(db: State, estimator: Staff, id: Str) -> SavedOrder {
  claim if succeeds { result.quote.stage is not :open }

  if db.quotes.get(id) is some(stored) {
    saved = for_estimator(estimator, stored)
    if saved.stage.acceptance() is some(acceptance) {
      return SavedOrder { id, customer_id: stored.owner, quote: saved, acceptance }
    }
  }

  fail calls.not_found("There's no such order. Its customer may have withdrawn it.")
}

pub fn orders(db: State, estimator: Staff, status: Status) -> List<SavedOrder> {
  if status is :open { return [] }
  db.quotes.all_with_key(it => it.status, status.name).keys().map(id => order(db, estimator, id))
}

pub fn job_press(db: State, estimator: Staff, accepted: SavedOrder) -> Press {
  stored = db.job_presses.get(accepted.id) else panic("accepting a quote saves its press")
  for_estimator(estimator, stored)
}

// This gives none if the order is unbound.
pub fn job_binding(db: State, estimator: Staff, accepted: SavedOrder) -> Binding? {
  for_estimator(estimator, try db.job_bindings.get(accepted.id))
}
