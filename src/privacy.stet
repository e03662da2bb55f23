// Proves that a customer learns nothing of anyone else's quotes, and nothing of the presses or the
// bindings' costs beyond the offers that they make. Nothing calls this code.
import calls { Edit, Seen }
import server/backend { Staff, Tx, User }
import ../share/booklet { Request }
import ../share/quote { Details, Note, ShownQuote }
import ./accepting { Choice }
import ./access
import ./account
import ./bindings
import ./neighbors
import ./orders { Review, Verdict }
import ./pricing { Pricing }
import ./quotes
import ./state { Quote, State }

// Whether two shops are the same in all that this user may know. They may have different presses,
// different costs for their bindings, and any number of other people's quotes. This doesn't call
// access.stet, or a mistake there would change the rule along with the code.
spec fn look_alike(user: User, first: State, second: State) -> Bool {
  first.names.row(user.id) == second.names.row(user.id)
    and have_same_quotes(user, first, second)
    and make_same_offers(first, second)
}

spec fn have_same_quotes(user: User, first: State, second: State) -> Bool {
  every id: Text {
    if first.quotes.row(id)?.owner == user.id or second.quotes.row(id)?.owner == user.id {
      identical(first.quotes.row(id), second.quotes.row(id))
    }
  }
}

spec fn make_same_offers(first: State, second: State) -> Bool {
  first.shown_bindings() == second.shown_bindings() and every binding_id: Text? {
    first.chosen_binding(binding_id) == second.chosen_binding(binding_id)
      and match (first.price_list(binding_id), second.price_list(binding_id)) {
        (some(prices), some(others)) => prices.agrees_with(others)
        (none, none) => true
        else => false
      }
  }
}

// A refusal can give a secret away too, so those are compared as well.
type Outcome<T, E> = replied(T) | refused(E)

fn outcome<T, E>(call: fn() -> T fails E) -> Outcome<T, E> {
  :replied(call() catch refusal { return :refused(refusal) })
}

// ## Queries

pub fn my_name_reveals_nothing(user: User, first: State, second: State) -> ProofOnly<Bool>
    fails nothing {
  proved require look_alike(user, first, second)
  claim result

  reply = outcome(() => account.my_name(user, first))
  other_reply = outcome(() => account.my_name(user, second))
  proof_only(identical(reply, other_reply))
}

pub fn offered_reveals_nothing(user: User, first: State, second: State) -> ProofOnly<Bool>
    fails nothing {
  proved require look_alike(user, first, second)
  claim result

  reply = outcome(() => bindings.offered(user, first))
  other_reply = outcome(() => bindings.offered(user, second))
  proof_only(identical(reply, other_reply))
}

pub fn preview_reveals_nothing(
  user: User,
  first: State,
  second: State,
  request: Request,
) -> ProofOnly<Bool> fails nothing {
  proved require look_alike(user, first, second)
  claim result

  proof same_pricing(first, second)
  reply = outcome(() => quotes.preview(user, first, request))
  other_reply = outcome(() => quotes.preview(user, second, request))
  proof_only(identical(reply, other_reply))
}

pub fn one_reveals_nothing(user: User, first: State, second: State, id: Text) -> ProofOnly<Bool>
    fails nothing {
  proved require look_alike(user, first, second)
  claim result

  proof same_pricing(first, second)
  reply = outcome(() => quotes.one(user, first, id))
  other_reply = outcome(() => quotes.one(user, second, id))
  proof_only(identical(reply, other_reply))
}

pub fn mine_reveals_nothing(user: User, first: State, second: State) -> ProofOnly<Bool>
    fails nothing {
  proved require look_alike(user, first, second)
  claim result

  (ids, other_ids) = (access.own_ids(first, user), access.own_ids(second, user))
  proof same_members_sorted(ids, other_ids, (a, b) => a < b)
  reply = outcome(() => quotes.mine(user, first))
  other_reply = outcome(() => quotes.mine(user, second))
  proof_only(identical(reply, other_reply))
}

proof fn same_pricing(first: State, second: State) {
  require make_same_offers(first, second)
  claim every request: Request { Pricing(first, request) == Pricing(second, request) } by {
    same_other_prices(first, second, request)
    if first.price_list(request.binding_id) is some(prices)
        and second.price_list(request.binding_id) is some(others)
        and prices.makes(request.booklet) {
      neighbors.same_neighbors(prices, others, request)
    }
  }
}

proof fn same_other_prices(first: State, second: State, request: Request) {
  require make_same_offers(first, second)
  claim pricing.other_prices(first, request) == pricing.other_prices(second, request)

  same_for_each(first, second, request, pricing.binding_ids(first))
}

// This goes by induction on the list.
proof fn same_for_each(first: State, second: State, request: Request, ids: [Text?]) {
  require make_same_offers(first, second)
  claim identical(
    ids.filter_map(id => pricing.other_price(first, request, id)),
    ids.filter_map(id => pricing.other_price(second, request, id)),
  )

  if ids.size > 0 { same_for_each(first, second, request, ids[..ids.size - 1]) }
}

// ## Mutations

// Each mutation that a customer can make to a quote, with its arguments.
pub type Mutation =
  | ask(Details)
  | update(id: Text, change: Edit<Details>)
  | delete(Seen<ShownQuote>)
  | accept(Seen<Choice>)
  | reopen(Seen<ShownQuote>)

type Reply = asked(id: Text) | updated(Details) | done

fn send(user: User, edit db: State, edit tx: Tx, call: Mutation) -> Reply {
  match call {
    :ask(details) => return :asked(quotes.ask(user, edit db, edit tx, details))
    :update(id, change) => return :updated(quotes.update(user, edit db, id, change))
    :delete(seen) => quotes.delete(user, edit db, seen)
    :accept(seen) => accepting.accept(user, edit db, edit tx, seen)
    :reopen(seen) => accepting.reopen(user, edit db, seen)
  }

  :done
}

// The two shops still look alike afterward, so no series of calls can tell them apart either.
pub fn mutations_reveal_nothing(
  user: User,
  edit first: State,
  edit second: State,
  edit tx: Tx,
  edit other_tx: Tx,
  call: Mutation,
) -> ProofOnly<Bool> fails nothing {
  proved require look_alike(user, first, second) and identical(tx, other_tx)
  claim result
  claim look_alike(user, first, second) by { cases call }

  same_unconfirmed_count(user, first, second)
  reply = outcome(() => send(user, edit first, edit tx, call))
  other_reply = outcome(() => send(user, edit second, edit other_tx, call))
  proof_only(identical(reply, other_reply))
}

// A customer's allowance counts only their own quotes.
fn same_unconfirmed_count(user: User, first: State, second: State) {
  proved require have_same_quotes(user, first, second)
  claim first.unconfirmed_count(user.id) == second.unconfirmed_count(user.id)

  (ids, other_ids) = (unconfirmed_ids(first, user), unconfirmed_ids(second, user))
  proof same_members_sorted(ids, other_ids, (a, b) => a < b)
}

fn unconfirmed_ids(db: State, user: User) -> List<Text> {
  claim every id: Text {
    result.has(id) == db.quotes.rows_with(it => it.unconfirmed, user.id).has(id)
  }

  claim result.strictly_sorted((a, b) => a < b)
  claim db.unconfirmed_count(user.id) == min(result.size, 1 << 50)

  db.quotes.all_with_key(it => it.unconfirmed, user.id).keys()
}

// Nothing that someone does to their own quotes changes what another customer may know.
pub fn others_leave_no_trace(user: User, other: User, edit db: State, edit tx: Tx, call: Mutation)
    fails nothing {
  proved require user.id != other.id
  claim look_alike(user, old db, db)

  _ = outcome(() => send(other, edit db, edit tx, call))
}

// Nor does the shop's answer to one of those.
pub fn answers_leave_no_trace(
  user: User,
  estimator: Staff,
  edit db: State,
  edit tx: Tx,
  seen: Seen<Review>,
  verdict: Verdict,
  message: Note,
) fails nothing {
  proved require db.quotes.row(seen.value.quote.id)?.owner != user.id
  claim look_alike(user, old db, db)

  _ = outcome(() => orders.answer(estimator, edit db, edit tx, seen, verdict, message))
}
