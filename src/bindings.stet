// The shop's bindings. Only estimators see their costs, or change them.
import calls { Edit, Seen }
import fields
import server/backend { Staff, Tx, User }
import server/private_rows { Private }
import ../share/binding { BindingName, ChosenBinding, ShownBinding, unbound }
import ./access
import ./names
import ./rates { Terms }
import ./state { State }

// What a customer can choose from.
export query offered(_user: User, db: State) -> List<ShownBinding> { db.shown_bindings() }

pub data Binding { name: BindingName, terms: Terms }
pub data ListedBinding { key id: Text, binding: Binding }
pub ListedBinding is fields.Fields

pub fn Binding.new(saved: state.Binding) -> Binding {
  Binding { name: saved.name, terms: saved.terms }
}

// Gives the bindings in the order that they were added.
export query list(estimator: Staff, db: State) -> List<ListedBinding> {
  access.all_bindings(db, estimator)
    .map(((id, saved)) => ListedBinding { id, binding: Binding(saved) })
}

export mutation add(_estimator: Staff, edit db: State, edit tx: Tx, binding: Binding) -> Text {
  id = tx.new_id()
  save(edit db, id, binding)
  id
}

export mutation update(
  estimator: Staff,
  edit db: State,
  id: Text,
  change: Edit<Binding>,
) -> Binding {
  binding = change.over(Binding(access.binding(db, estimator, id)))
  save(edit db, id, binding)
  binding
}

export mutation remove(estimator: Staff, edit db: State, seen: Seen<ListedBinding>) {
  id = seen.value.id
  seen.check_unchanged(ListedBinding { id, binding: Binding(access.binding(db, estimator, id)) })
  db.bindings.remove(id)
}

// This isn't in BindingName's `where`, since longer names have been saved.
const max_name_length = 60

fn check_name(db: State, id: Str, name: Str) {
  if name.char_count() > max_name_length {
    fail calls.invalid("Enter a name of up to {max_name_length} characters.", field: "name")
  }

  names.check(name, [unbound], "That name is kept for booklets with no binding.")
  names.check(
    name,
    [ChosenBinding.removed.label()],
    "That name is kept for bindings that have been removed.",
  )
  others = db.shown_bindings().filter(other => other.id != id).map(other => other.name)
  names.check(name, others, "Another binding has that name.")
}

fn save(edit db: State, id: Str, binding: Binding) {
  // A binding can keep a name that an earlier release let it have.
  if db.shown_binding(id)?.name != binding.name { check_name(db, id, binding.name) }
  db.bindings.put(id, Private(state.shop, state.Binding {
    name: binding.name,
    terms: binding.terms,
  }))
}
