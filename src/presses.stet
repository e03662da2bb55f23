// The shop's rate list, which is only for estimators.
import calls { Edit, Seen }
import fields
import server/backend { Staff, Tx }
import server/private_rows { Private }
import ../share/booklet { Booklet }
import ./access
import ./names
import ./rates { Rates, Run, Terms }
import ./state { State }

// A press as the page has it. This is apart from state.Press, which is what's saved, so that a
// field that's added to the saved row isn't sent to the page, or set by it, by accident.
pub data Press { name: state.PressName, rates: Rates }

pub data ListedPress { key id: Text, press: Press }
pub ListedPress is fields.Fields

fn Press.new(saved: state.Press) -> Press { Press { name: saved.name, rates: saved.rates } }

// Gives the presses in the order that they were added.
export query list(estimator: Staff, db: State) -> List<ListedPress> {
  access.all_presses(db, estimator).map(((id, saved)) => ListedPress { id, press: Press(saved) })
}

export mutation add(estimator: Staff, edit db: State, edit tx: Tx, press: Press) -> Text {
  id = tx.new_id()
  save(estimator, edit db, id, press, old_name: none)
  id
}

export mutation update(estimator: Staff, edit db: State, id: Text, change: Edit<Press>) -> Press {
  was = Press(access.press(db, estimator, id))
  press = change.over(was)
  save(estimator, edit db, id, press, old_name: was.name)
  press
}

export mutation remove(estimator: Staff, edit db: State, seen: Seen<ListedPress>) {
  id = seen.value.id
  seen.check_unchanged(ListedPress { id, press: Press(access.press(db, estimator, id)) })
  db.presses.remove(id)
}

fn save(estimator: Staff, edit db: State, id: Str, press: Press, old_name: Text?) {
  names.check(:press, press.name, old_name, () => {
    list(estimator, db).filter(row => row.id != id).map(row => row.press.name)
  })

  db.presses.put(id, Private(state.shop, state.Press { name: press.name, rates: press.rates }))
}

// How one press would print a booklet, and what that comes to with its binding.
pub data Costing { press: Press, run: Run }
pub Costing is fields.Fields

pub fn Costing.new(saved: state.Press, booklet: Booklet, binding: Terms?) -> Costing {
  require rates.sizes_of(binding).makes(booklet.pages)

  Costing { press: Press(saved), run: saved.rates.run(booklet, binding) }
}

// Gives the press that would get the job first.
export query compare(
  estimator: Staff,
  db: State,
  booklet: Booklet,
  binding_id: Text?,
) -> List<Costing> {
  terms = binding_id.map(id => access.binding(db, estimator, id).terms)
  if not rates.sizes_of(terms).makes(booklet.pages) {
    fail calls.invalid("That binding can't make this many pages.")
  }

  costings = access.all_presses(db, estimator).map(((_, saved)) => Costing(saved, booklet, terms))
  costings.sorted_by(costing => costing.run.rank())
}
