// The coordinator's directory of the group's stores.
import calls { Edit }
import fields
import unicode
import server/backend { Staff, Tx }
import ./access
import ./state { Shop, ShopName, State, Town }

pub data Details { name: ShopName, town: Town }

pub data ListedShop { key id: Text, name: Text, town: Text }
pub ListedShop is fields.Fields

export query list(_: Staff, db: State) -> List<ListedShop> {
  shops = db.shops.all()
    .to_list()
    .map(((id, shop)) => { ListedShop { id, name: shop.name, town: shop.town } })

  shops.sorted_by(shop => unicode.name_key(shop.name))
}

export query details(coordinator: Staff, db: State, id: Text) -> Details {
  Shop { name, town } = access.shop(db, coordinator, id)
  Details { name, town }
}

export mutation add(_: Staff, edit db: State, edit tx: Tx, details: Details) -> Text {
  id = tx.new_id()
  check_is_distinct(db, id, details)
  db.shops.insert(id, Shop { name: details.name, town: details.town })
  id
}

export mutation update(
  coordinator: Staff,
  edit db: State,
  id: Text,
  change: Edit<Details>,
) -> Details {
  saved = access.shop(db, coordinator, id)
  edited = change.over(Details { name: saved.name, town: saved.town })
  check_is_distinct(db, id, edited)
  db.shops.put(id, Shop { name: edited.name, town: edited.town })
  edited
}

// A store that was listed twice could get past its rivals under the second listing.
fn check_is_distinct(db: State, id: Str, details: Details) {
  for row in db.shops.all() {
    other = row.value()
    if row.key() != id and is_same(other.name, details.name) and is_same(other.town, details.town) {
      fail calls.invalid("{other.name} in {other.town} is already listed.", field: "name")
    }
  }
}

fn is_same(first: Str, second: Str) -> Bool { unicode.name_key(first) == unicode.name_key(second) }
