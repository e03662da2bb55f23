// The rules that every change to the tables has to follow. Each is checked on every change, and is
// also proved of every mutation and job. state.tests breaks each one on purpose.
part of state

pub State is saved_state.Stored {
  keeps_members = true
  keeps_jobs = true
  staff_role = Role.estimator.rank()  // The lowest rank for an export that takes `Staff`.

  // If a rule is broken, nothing is saved. Each is tested by the Change method of the same name.
  fn rules(before: State, after: State, edit tx: saved_state.Tx) {
    // A new table won't compile until it's listed here, as a reminder to give it rules.
    State { names: _, presses: _, bindings: _, quotes: _, job_presses: _, job_bindings: _ } = after
    is_estimator = tx.role >= Role.estimator.rank()
    change = Change { before, after, user_id: tx.user_id, is_estimator }

    may_set_names =
      tx.keeps_rule("only an estimator can set someone else's name", change.may_set_names())
    proved require may_set_names

    may_change_presses =
      tx.keeps_rule("only an estimator can change the presses", change.may_change_presses())
    proved require may_change_presses

    may_change_bindings =
      tx.keeps_rule("only an estimator can change the bindings", change.may_change_bindings())
    proved require may_change_bindings

    is_own_or_an_answer = tx.keeps_rule(
      "all that anyone but its customer can do to a quote is answer it",
      change.is_own_or_an_answer(),
    )
    proved require is_own_or_an_answer

    is_within_allowance =
      tx.keeps_rule("a new quote is within its customer's allowance", change.is_within_allowance())
    proved require is_within_allowance

    edits_only_open_quotes =
      tx.keeps_rule("only an open quote can be changed or deleted", change.edits_only_open_quotes())
    proved require edits_only_open_quotes

    may_answer = tx.keeps_rule(
      "only an estimator answers a quote, and just as it was accepted",
      change.may_answer(),
    )
    proved require may_answer

    accepts_within_bends = tx.keeps_rule(
      "only an open quote is accepted, within its bends",
      change.accepts_within_bends(),
    )
    proved require accepts_within_bends

    accepts_todays_price = tx.keeps_rule(
      "a quote is accepted at today's price, in a size that its binding makes",
      change.accepts_todays_price(),
    )
    proved require accepts_todays_price

    saves_job_press =
      tx.keeps_rule("an order is saved with a press that makes its offer", change.saves_job_press())
    proved require saves_job_press

    keeps_job_press =
      tx.keeps_rule("an order keeps its press until it's reopened", change.keeps_job_press())
    proved require keeps_job_press

    saves_job_binding = tx.keeps_rule(
      "an order is saved with its binding's name and terms",
      change.saves_job_binding(),
    )
    proved require saves_job_binding

    keeps_job_binding =
      tx.keeps_rule("an order keeps its binding until it's reopened", change.keeps_job_binding())
    proved require keeps_job_binding

    keeps_confirmed_quotes =
      tx.keeps_rule("a confirmed quote never changes", change.keeps_confirmed_quotes())
    proved require keeps_confirmed_quotes
  }
}

// One change to the tables, and who made it.
data Change { before: read State, after: read State, user_id: Text, is_estimator: Bool }

// ## Names, presses and bindings

fn Change.may_set_names(self) -> Bool {
  @is_estimator or @after.names.all_changes(@before.names, (id, _, _) => id == @user_id)
}

fn Change.may_change_presses(self) -> Bool {
  @is_estimator or is_unchanged(@before.presses, @after.presses)
}

fn Change.may_change_bindings(self) -> Bool {
  @is_estimator or is_unchanged(@before.bindings, @after.bindings)
}

fn is_unchanged<T: Copy + Owned + Equal>(
  was: store.Table<Text, T>,
  now: store.Table<Text, T>,
) -> Bool {
  now.all_changes(was, (_, _, _) => false)
}

// ## Quotes

fn Change.is_own_or_an_answer(self) -> Bool {
  @after.quotes.all_changes(@before.quotes, (_, was, now) => {
    is_own = (was?.owner else @user_id) == @user_id and (now?.owner else @user_id) == @user_id
    is_own or (was?.owner == now?.owner and quote_rules.is_only_an_answer(inside(was), inside(now)))
  })
}

fn Change.is_within_allowance(self) -> Bool {
  @after.quotes.all_changes(@before.quotes, (_, was, now) => {
    (none, some(added)) = (was, now) else return true
    @is_estimator or @after.unconfirmed_count(added.owner) <= max_unconfirmed
  })
}

fn Change.edits_only_open_quotes(self) -> Bool {
  @after.quotes.all_changes(@before.quotes, (_, was, now) => {
    earlier = inside(was) else return true
    earlier.stage is :open or inside(now)?.details == earlier.details
  })
}

fn Change.may_answer(self) -> Bool {
  @after.quotes.all_changes(@before.quotes, (_, was, now) => {
    not quote_rules.is_answered(inside(now))
      or (@is_estimator and quote_rules.is_only_an_answer(inside(was), inside(now)))
  })
}

fn Change.accepts_within_bends(self) -> Bool {
  @after.quotes.all_changes(@before.quotes, (_, was, now) => {
    (_, Acceptance { offer, .. }) = quote_rules.waiting(inside(now)) else return true
    quote_rules.was_open_to(inside(was), inside(now), offer)
  })
}

fn Change.accepts_todays_price(self) -> Bool {
  @after.quotes.all_changes(@before.quotes, (_, _, now) => {
    (request, Acceptance { offer, .. }) = quote_rules.waiting(inside(now)) else return true
    @before.offers(request, offer)
  })
}

// ## Orders

fn Change.saves_job_press(self) -> Bool {
  @after.quotes.all_changes(@before.quotes, (id, _, now) => {
    (request, Acceptance { offer, .. }) = quote_rules.waiting(inside(now)) else return true
    terms = @before.saved_terms(request.binding_id)
    @after.job_presses.get(id) is some(stored)
      and rates.sizes_of(terms).makes(offer.booklet.pages)
      and opened(stored).rates.run(offer.booklet, terms).gives(offer)
  })
}

fn Change.keeps_job_press(self) -> Bool {
  @orders_keep_their_rows(@before.job_presses, @after.job_presses)
}

fn Change.saves_job_binding(self) -> Bool {
  @after.quotes.all_changes(@before.quotes, (id, _, now) => {
    (request, acceptance) = quote_rules.waiting(inside(now)) else return true
    todays = inside(@before.stored_binding(request.binding_id))
    inside(@after.job_bindings.get(id)) == todays
      and acceptance.binding_name == (todays?.name else unbound)
  })
}

fn Change.keeps_job_binding(self) -> Bool {
  @orders_keep_their_rows(@before.job_bindings, @after.job_bindings)
}

// In a table that goes by quote id, no row changes while its quote stays an order.
fn Change.orders_keep_their_rows<T: Copy + Owned + Equal>(
  self,
  was: store.Table<Text, T>,
  now: store.Table<Text, T>,
) -> Bool {
  now.all_changes(was, (id, _, _) => {
    not quote_rules.stays_an_order(inside(@before.quotes.get(id)), inside(@after.quotes.get(id)))
  })
}

// One that doesn't change stays an order, so the rules above keep its press and its binding too.
fn Change.keeps_confirmed_quotes(self) -> Bool {
  @after.quotes.all_old_rows(@before.quotes, was => not quote_rules.is_confirmed(inside(was)))
}
