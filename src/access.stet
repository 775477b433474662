// Who may see and do what. Queries and mutations get their rows from these functions, and don't
// test the user themselves. An export that takes `Staff` is only for coordinators.
import calls
import server/backend { Staff, User }
import ./roles
import ./state { Shop, State, Thread }

pub fn shop(db: State, _coordinator: Staff, id: Str) -> Shop {
  db.shops.get(id) else fail calls.not_found("There's no such store.")
}

// The store that the user speaks for. A coordinator has none.
pub fn shop_of(db: State, user: User) -> Text? {
  if roles.is_coordinator(user.role) { none } else { db.owners.get(user.id) }
}

pub fn own_shop(db: State, user: User) -> Text {
  shop_of(db, user) else fail calls.forbidden("Only a store's owners can take part in threads.")
}

// Anyone who is signed in may know this much of any thread.
pub fn thread(db: State, id: Int) -> Thread {
  db.threads.get(id) else fail calls.not_found("There's no such thread.")
}
