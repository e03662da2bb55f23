// These tests break each rule in `State.rules` on purpose. The mutations never do, so nothing else
// would notice if a rule were weakened or removed.
import ./sample_shop { digital, offset }

fn saved_press(rates: Rates) -> Private<Press> { Private(shop, Press { name: "A press", rates }) }

// Returns whether the rules let `user_id` make this edit, starting from a shop with one press.
fn is_allowed(user_id: Str, role: Int = 0, make_edit: fn(edit State)) -> Bool {
  var before = State {}
  before.presses.insert("digital", saved_press(digital.rates))
  var after = copy before, tx = saved_state.fake_tx(user_id, Moment.epoch(), role)
  make_edit(edit after)
  saved_state.run_rules(before, after, edit tx)
  tx.broken_rule is none  // It's an Error, whose text() is the rule's message, or else its name.
}

test "only staff can set someone else's name" {
  expect is_allowed("ann", current => current.names.put("ann", "Ann"))
  expect not is_allowed("bo", current => current.names.put("ann", "Ann"))
  expect is_allowed("bo", Role.estimator.rank(), current => current.names.put("ann", "Ann"))
}

test "only an estimator can change the presses" {
  role = each(Role.customer, Role.estimator)
  may = role is :estimator
  id = each("digital", "new")
  expect is_allowed("eve", role.rank(), db => db.presses.put(id, saved_press(offset.rates))) == may
  expect is_allowed("eve", role.rank(), db => db.presses.remove("digital")) == may
}
