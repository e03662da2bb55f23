// The shop's bindings. Only estimators see their costs, or change them.
import calls { Edit, Seen }
import fields
import server/backend { Staff, Tx, User }
import server/private_rows { Private }
import ../share/binding { BindingName, ShownBinding }
import ./access
import ./names
import ./rates { Terms }
import ./state { State }

// What a customer can choose from.
export query offered(_user: User, db: State) -> List<ShownBinding> { db.shown_bindings() }

// A binding as the page has it. It's apart from state.Binding for the same reason as presses.Press.
pub data Binding { name: BindingName, terms: Terms }

pub data ListedBinding { key id: Text, binding: Binding }
pub ListedBinding is fields.Fields

pub fn Binding.new(saved: state.Binding) -> Binding {
  Binding { name: saved.name, terms: saved.terms }
}

// Gives the bindings in the order that they were added.
export query list(estimator: Staff, db: State) -> List<ListedBinding> {
  access.all_bindings(db, estimator)
    .map(((id, saved)) => ListedBinding { id, binding: Binding(saved) })
}

export mutation add(_estimator: Staff, edit db: State, edit tx: Tx, binding: Binding) -> Text {
  id = tx.new_id()
  save(edit db, id, binding, old_name: none)
  id
}

export mutation update(
  estimator: Staff,
  edit db: State,
  id: Text,
  change: Edit<Binding>,
) -> Binding {
  was = Binding(access.binding(db, estimator, id))
  binding = change.over(was)
  save(edit db, id, binding, old_name: was.name)
  binding
}

export mutation remove(estimator: Staff, edit db: State, seen: Seen<ListedBinding>) {
  id = seen.value.id
  seen.check_unchanged(ListedBinding { id, binding: Binding(access.binding(db, estimator, id)) })
  db.bindings.remove(id)
}

fn save(edit db: State, id: Str, binding: Binding, old_name: Text?) {
  names.check(:binding, binding.name, old_name, () => {
    db.shown_bindings().filter(row => row.id != id).map(row => row.name)
  })

  db.bindings.put(id, Private(state.shop, state.Binding {
    name: binding.name,
    terms: binding.terms,
  }))
}
