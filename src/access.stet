// Who may see and do what. Queries and mutations get their rows from these functions, and don't
// test the user themselves. An export that takes `Staff` is only for coordinators.
import calls
import server/backend { Staff }
import ./state { Shop, State }

pub fn shop(db: State, _coordinator: Staff, id: Str) -> Shop {
  db.shops.get(id) else fail calls.not_found("There's no such store.")
}
