// Who may see and do what. Queries and mutations get their rows from these functions, and don't
// test the user themselves.
import calls
import server/backend { Staff }
import server/private_rows { Private }
import ./state { Press, State }

// Only the server library can make a Staff, and it does so only for an estimator or an admin.
pub fn for_estimator<T>(_estimator: Staff, stored: Private<T>) -> read T {
  from stored

  stored.read(private_rows.read_as(stored.owner)) else panic("a row's owner can read it")
}

pub fn press(db: State, estimator: Staff, id: Str) -> Press {
  stored = db.presses.get(id) else fail calls.not_found("That press has been removed.")
  for_estimator(estimator, stored)
}
