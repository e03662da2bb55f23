// Who may see and do what. Queries and mutations get their rows from these functions, and don't
// test the user themselves.
import calls
import server/backend { Staff, User }
import server/private_rows { Private }
import ./state { Press, Quote, State }

// ## Customers

// Returns none if the quote is someone else's.
pub fn for_customer(user: User, stored: Private<Quote>) -> Quote? {
  claim (result is not none) == (stored.owner == user.id)

  stored.read(private_rows.read_as(user.id))
}

// Someone else's quote gets the same refusal as one that doesn't exist.
pub fn own_quote(db: State, user: User, id: Str) -> Quote {
  if db.quotes.get(id) is some(stored) and for_customer(user, stored) is some(quote) {
    return quote
  }

  fail calls.not_found("You have no such quote. It may have been deleted.")
}

pub fn own_quotes(db: State, user: User) -> List<(Text, Quote)> {
  ids = db.quotes.all_with_key(it => it.customer, user.id).keys()
  ids.map(id => (id, own_quote(db, user, id)))
}

// ## Estimators

// Only the server library can make a Staff, and it does so only for an estimator or an admin.
pub fn for_estimator<T>(_estimator: Staff, stored: Private<T>) -> read T {
  from stored

  stored.read(private_rows.read_as(stored.owner)) else panic("a row's owner can read it")
}

pub fn press(db: State, estimator: Staff, id: Str) -> Press {
  stored = db.presses.get(id) else fail calls.not_found("That press has been removed.")
  for_estimator(estimator, stored)
}
