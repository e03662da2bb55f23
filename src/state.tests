// These tests break each rule in `State.rules` on purpose. The mutations never do, so nothing else
// would notice if a rule were weakened or removed.
import ../share/binding { Sizes }
import ../share/quote { Acceptance, Answer }
import ./sample_shop { digital, offset, program, saddle }

const answer = Answer { estimator_name: "Eve", message: "Thanks.", at: Moment.epoch() }

fn saved_press(rates: Rates) -> Private<Press> { Private(shop, Press { name: "A press", rates }) }

fn saved_binding(terms: Terms = saddle.terms, name: BindingName = saddle.name) -> Private<Binding> {
  Private(shop, Binding { name, terms })
}

fn quote_at(
  stage: Stage,
  owner: Str = "ann",
  title: Str = "Program",
  binding_id: Text? = none,
) -> Private<Quote> {
  details = Details { ..program, title, request: Request { ..program.request, binding_id } }
  Private(owner, Quote { details, stage, asked_at: Moment.epoch(), revision: 1 })
}

// The defaults are a version that the request allows, and the offset press's price for it.
fn taking(copies: Int = 500, price: Usd = 320) -> Acceptance {
  offer = Offer { booklet: Booklet { pages: 32, copies }, price, blank_pages: 0, spare_copies: 0 }
  Acceptance { offer, email: "ann@example.com", at: Moment.epoch() }
}

// Returns whether the rules let someone make this edit, in a shop that has the offset press, and
// Ann's quote at `stage`. Eve is its estimator.
fn is_allowed(user_id: Str, stage: Stage = :open, make_edit: fn(edit State)) -> Bool {
  var before = State {}
  before.presses.insert("offset", saved_press(offset.rates))
  before.bindings.insert("saddle", saved_binding())
  before.quotes.insert("1", quote_at(stage))
  if stage is not :open { before.job_presses.insert("1", saved_press(offset.rates)) }
  passes_rules(before, user_id, make_edit)
}

fn passes_rules(before: State, user_id: Str, make_edit: fn(edit State)) -> Bool {
  role = if user_id == "eve" { Role.estimator } else { Role.customer }
  var after = copy before, tx = saved_state.fake_tx(user_id, Moment.epoch(), role.rank())
  make_edit(edit after)
  saved_state.run_rules(before, after, edit tx)
  tx.broken_rule is none
}

// `press` is what's saved with the quote, if this accepts it.
fn may_move(user_id: Str, was: Stage, now: Stage, press: Rates = offset.rates) -> Bool {
  is_allowed(user_id, was, db => {
    db.quotes.put("1", quote_at(now))
    if now is :accepted(_) { db.job_presses.put("1", saved_press(press)) }
  })
}

test "only an estimator can set someone else's name" {
  expect is_allowed(each("ann", "eve"), db => db.names.put("ann", "Ann"))
  expect not is_allowed("bo", db => db.names.put("ann", "Ann"))
}

test "only an estimator can change the presses" {
  (user, id) = (each("ann", "eve"), each("offset", "new"))
  expect is_allowed(user, db => db.presses.put(id, saved_press(digital.rates))) == (user == "eve")
  expect is_allowed(user, db => db.presses.remove("offset")) == (user == "eve")
}

test "only an estimator can change the bindings" {
  (user, id) = (each("ann", "eve"), each("saddle", "new"))
  stapled = saved_binding(name: "Stapled")
  expect is_allowed(user, db => db.bindings.put(id, stapled)) == (user == "eve")
  expect is_allowed(user, db => db.bindings.remove("saddle")) == (user == "eve")
}

test "only its customer can ask for, change, accept, withdraw or delete a quote" {
  user = each("ann", "bo", "eve")
  is_hers = user == "ann"
  expect is_allowed(user, db => db.quotes.put("2", quote_at(:open))) == is_hers
  expect is_allowed(user, db => db.quotes.put("1", quote_at(:open, title: "Menu"))) == is_hers
  expect may_move(user, :open, :accepted(taking())) == is_hers
  expect may_move(user, :accepted(taking()), :open) == is_hers
  expect is_allowed(user, db => db.quotes.remove("1")) == is_hers
  expect not is_allowed(user, db => db.quotes.put("1", quote_at(:open, owner: "bo")))
}

test "a new quote is within its customer's allowance" {
  (user, count) = each(("bo", 500), ("bo", 501), ("eve", 501))
  may_add = is_allowed(user, db => {
    for i in 0..count { db.quotes.put("new {i}", quote_at(:open, owner: user)) }
  })

  expect may_add == (count == 500 or user == "eve")
}

test "only an open quote can be changed or deleted" {
  stage = each(
    Stage.open,
    Stage.accepted(taking()),
    Stage.declined(taking(), answer),
    Stage.confirmed(taking(), answer),
  )

  renamed = quote_at(:open, title: "Menu")
  expect is_allowed("ann", stage, db => db.quotes.remove("1")) == (stage is :open)
  expect is_allowed("ann", stage, db => db.quotes.put("1", renamed)) == (stage is :open)
  expect may_move("ann", stage, :open) == (stage is not :confirmed(_, _))
}

test "only an estimator answers a quote, and just as it was accepted" {
  answered = each(Stage.confirmed(taking(), answer), Stage.declined(taking(), answer))
  expect may_move("eve", :accepted(taking()), answered)
  expect not may_move(each("ann", "bo"), :accepted(taking()), answered)
  expect not may_move("eve", each(Stage.open, Stage.accepted(taking(price: 300))), answered)

  altered = each(quote_at(answered, title: "Menu"), quote_at(answered, owner: "eve"))
  expect not is_allowed("eve", :accepted(taking()), db => db.quotes.put("1", altered))
}

test "a quote is accepted at today's price, within its bends" {
  expect not may_move("ann", :open, :accepted(taking(price: each(319.99, 320.01))))
  expect not may_move("ann", :open, :accepted(taking(copies: 250, price: 260)))
  expect not may_move("ann", :accepted(taking(price: 400)), :accepted(taking()))
}

test "a quote isn't accepted at the price of a press that the shop doesn't have" {
  setup_cost: Usd = each(199.99, 200.01)
  imagined = Rates { ..offset.rates, setup_cost }
  expect not may_move("ann", :open, :accepted(taking(price: setup_cost + 120)), press: imagined)
}

test "an order is saved with a press that makes its offer" {
  expect not is_allowed("ann", db => db.quotes.put("1", quote_at(:accepted(taking()))))
  expect not may_move("ann", :open, :accepted(taking()), press: digital.rates)
}

test "an order keeps its press until it's reopened" {
  (user, stage) =
    (each("ann", "bo", "eve"), each(Stage.accepted(taking()), Stage.declined(taking(), answer)))
  expect not is_allowed(user, stage, db => db.job_presses.remove("1"))
  expect not is_allowed(user, stage, db => db.job_presses.put("1", saved_press(digital.rates)))
  may_reopen = is_allowed(user, stage, db => {
    db.quotes.put("1", quote_at(:open))
    db.job_presses.remove("1")
  })

  expect may_reopen == (user == "ann")
}

test "a confirmed quote never changes" {
  confirmed = Stage.confirmed(taking(), answer)
  expect not may_move("ann", confirmed, :open)
  expect not may_move("eve", confirmed, :declined(taking(), answer))
  expect not is_allowed("ann", confirmed, db => db.quotes.remove("1"))
  expect not is_allowed("eve", confirmed, db => db.job_presses.put("1", saved_press(digital.rates)))
}

test "the price list has every saved press, whoever owns its row" {
  var db = State {}
  db.presses.insert("digital", saved_press(digital.rates))
  db.presses.insert("offset", Private(each(shop, "eve"), Press {
    name: "Offset",
    rates: offset.rates,
  }))

  expect db.price_list(none)?.price(Booklet { pages: 34, copies: 90 }) == 110
  expect db.price_list(none)?.price(Booklet { pages: 34, copies: 520 }) == 470
}

// ## With a binding

// The defaults are the offset press's offer in Saddle stitch.
fn taking_bound(pages: Int = 32, price: Usd = 435, blank_pages: Int = 0) -> Acceptance {
  offer = Offer { booklet: Booklet { pages, copies: 500 }, price, blank_pages, spare_copies: 0 }
  Acceptance { ..taking(), offer, binding_name: saddle.name }
}

fn bound_shop(stage: Stage, listed: Private<Binding>? = saved_binding()) -> State {
  var db = State {}
  db.presses.insert("offset", saved_press(offset.rates))
  if listed is some(stored) { db.bindings.insert("saddle", stored) }
  db.quotes.insert("1", quote_at(stage, binding_id: "saddle"))
  if stage is not :open {
    db.job_presses.insert("1", saved_press(offset.rates))
    db.job_bindings.insert("1", saved_binding())
  }

  db
}

// `listed` is the binding as the shop has it, and `kept` is what's saved with the order.
fn may_accept(taken: Acceptance, listed: Private<Binding>?, kept: Private<Binding>?) -> Bool {
  passes_rules(bound_shop(:open, listed), "ann", db => {
    db.quotes.put("1", quote_at(:accepted(taken), binding_id: "saddle"))
    db.job_presses.put("1", saved_press(offset.rates))
    if kept is some(stored) { db.job_bindings.put("1", stored) }
  })
}

test "a quote is accepted at today's price, in a size that its binding makes" {
  stitch = saved_binding()
  expect may_accept(each(taking_bound(), taking_bound(34, 495, 14)), stitch, stitch)
  expect not may_accept(each(taking_bound(price: 320), taking_bound(30, 435, 2)), stitch, stitch)
  expect not may_accept(taking(), none, none)

  // This makes 32 pages, but not the 34 that were asked for.
  short = saved_binding(Terms { ..saddle.terms, sizes: Sizes { step: 4, fewest: 8, most: 32 } })
  expect not may_accept(taking_bound(), short, short)
}

test "an order is saved with its binding's name and terms" {
  stitch = saved_binding()
  dearer = saved_binding(Terms { ..saddle.terms, copy_cost: 0.25 })
  expect not may_accept(taking_bound(), stitch, none)
  expect not may_accept(taking_bound(), stitch, each(dearer, saved_binding(name: "Stapled")))
  expect not may_accept(Acceptance { ..taking_bound(), binding_name: "Stapled" }, stitch, stitch)
}

test "an order keeps its binding until it's reopened" {
  stage = each(
    Stage.accepted(taking_bound()),
    Stage.declined(taking_bound(), answer),
    Stage.confirmed(taking_bound(), answer),
  )

  (before, user) = (bound_shop(stage), each("ann", "eve"))
  expect not passes_rules(before, user, db => db.job_bindings.remove("1"))
  expect not passes_rules(before, user, db => db.job_bindings.put("1", saved_binding(name: "Wire")))
  may_reopen = passes_rules(before, user, db => {
    db.quotes.put("1", quote_at(:open, binding_id: "saddle"))
    db.job_presses.remove("1")
    db.job_bindings.remove("1")
  })

  expect may_reopen == (user == "ann" and stage is not :confirmed(_, _))
}
