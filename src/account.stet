// Signing in, and a user's own account.
import server/backend { Password, Session, User }
import ./access
import ./roles
import ./state { database, State }

pub type UserName = state.UserName

pub fn name_of(db: State, user_id: Str) -> Text { db.names.get(user_id) else "" }

// A coordinator has no `shop_name`.
pub data Me { name: Text, shop_name: Text?, is_coordinator: Bool }

export query me(user: User, db: State) -> Me {
  Me {
    name: name_of(db, user.id),
    shop_name: db.owners.get(user.id).map(id => Text(db.shop(id).name)),
    is_coordinator: roles.is_coordinator(user.role),
  }
}

// Each store is given by its name and town.
pub data Rivals { present: List<Text>, former: List<Text> }

export query my_rivals(user: User, db: State) -> Rivals {
  access.RivalIds { present, former } = access.own_rivals(db, user)
  Rivals { present: labels(db, present), former: labels(db, former) }
}

fn labels(db: State, shop_ids: [Text]) -> List<Text> {
  shop_ids.map(id => db.shop(id).label()).sorted()
}

export mutation sign_in(edit session: Session, email: Text, password: Password) by anyone {
  safe to repeat

  backend.sign_in(edit session, email, password, database)
}

export mutation change_password(
  edit session: Session,
  user: User,
  old_password: Password,
  new_password: Password,
) {
  backend.change_password(edit session, user, old_password, new_password, database, (_, _) => {})
}
