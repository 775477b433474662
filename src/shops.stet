// The coordinator's directory of the group's stores.
import calls { Edit }
import fields
import text_search
import unicode
import server/backend { Staff, Tx }
import ./access
import ./state { Shop, ShopName, State, Town }

pub data Details { name: ShopName, town: Town }

pub data ListedShop { key id: Text, name: Text, town: Text, rival_count: Int }
pub ListedShop is fields.Fields

export query list(_: Staff, db: State) -> List<ListedShop> {
  shops = db.shops.all().to_list().map(((id, shop)) => ListedShop {
    id,
    name: shop.name,
    town: shop.town,
    rival_count: db.rivalries.count_by(it => it.shop, id),
  })

  shops.sorted_by(shop => unicode.name_key(shop.name))
}

export query details(coordinator: Staff, db: State, id: Text) -> Details {
  Shop { name, town } = access.shop(db, coordinator, id)
  Details { name, town }
}

// A store's rivals are saved along with it, so there's no moment at which it has none.
export mutation add(
  coordinator: Staff,
  edit db: State,
  edit tx: Tx,
  details: Details,
  rival_ids: List<Text>,
) -> Text {
  id = tx.new_id()
  check_is_distinct(db, id, details)
  for rival_id in rival_ids {
    invariant db.has_only_separated_rivals(old db)
    invariant db.has_only_recorded_rivalries(old db)
    invariant if (old db).keeps_rivals_apart() { db.keeps_rivals_apart() }

    _ = access.shop(db, coordinator, rival_id)
    db.record_rivalry(id, rival_id, "", tx.now)
  }

  db.shops.insert(id, Shop { name: details.name, town: details.town })
  id
}

export mutation update(
  coordinator: Staff,
  edit db: State,
  id: Text,
  change: Edit<Details>,
) -> Details {
  saved = access.shop(db, coordinator, id)
  edited = change.over(Details { name: saved.name, town: saved.town })
  check_is_distinct(db, id, edited)
  db.shops.put(id, Shop { name: edited.name, town: edited.town })
  edited
}

// A store that was listed twice could get past its rivals under the second listing.
fn check_is_distinct(db: State, id: Str, details: Details) {
  for row in db.shops.all() {
    other = row.value()
    if row.key() != id and is_same(other.name, details.name) and is_same(other.town, details.town) {
      fail calls.invalid("{other.name} in {other.town} is already listed.", field: "name")
    }
  }
}

fn is_same(first: Str, second: Str) -> Bool { as_read(first) == as_read(second) }

// Leaves out what a reader wouldn't tell two stores apart by: case, accents, the shape of a quote
// or a dash, spaces and invisible characters.
fn as_read(name: Str) -> Text {
  visible = unicode.split_where(name, unicode.is_default_ignorable).join("")
  unicode.words(text_search.fold(unicode.name_key(visible))).join("")
}
