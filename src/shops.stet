// The coordinator's directory of the group's stores.
import calls { Edit }
import fields
import text_search
import unicode
import server/backend { Staff, Tx }
import ./access
import ./state { Shop, ShopName, State, Town }

pub data Details { name: ShopName, town: Town }

pub data ListedShop { key id: Text, name: Text, town: Text, rival_count: Int }
pub ListedShop is fields.Fields

export query list(_: Staff, db: State) -> List<ListedShop> {
  shops = db.shops.all().to_list().map(((id, shop)) => ListedShop {
    id,
    name: shop.name,
    town: shop.town,
    rival_count: db.rivalries.count_by(it => it.present, id),
  })

  shops.sorted_by(shop => unicode.name_key(shop.name))
}

export query details(coordinator: Staff, db: State, id: Text) -> Details {
  Shop { name, town } = access.shop(db, coordinator, id)
  Details { name, town }
}

// A store's rivals are saved along with it, so there's no moment at which it has none.
export mutation add(
  coordinator: Staff,
  edit db: State,
  edit tx: Tx,
  details: Details,
  rival_ids: List<Text>,
) -> Text {
  id = tx.new_id()
  check_is_distinct(db, id, details)
  for rival_id in rival_ids {
    invariant db.has_only_separated_rivals(old db)
    invariant db.has_only_recorded_rivalries(old db)
    invariant if (old db).keeps_rivals_apart() { db.keeps_rivals_apart() }

    _ = access.shop(db, coordinator, rival_id)
    db.record_rivalry(id, rival_id, "", tx.now)
  }

  db.shops.insert(id, Shop { name: details.name, town: details.town })
  id
}

export mutation update(
  coordinator: Staff,
  edit db: State,
  id: Text,
  change: Edit<Details>,
) -> Details {
  saved = access.shop(db, coordinator, id)
  edited = change.over(Details { name: saved.name, town: saved.town })

  // Two stores that an earlier release told apart can stay as they are.
  if edited.name != saved.name or edited.town != saved.town { check_is_distinct(db, id, edited) }
  db.shops.put(id, Shop { name: edited.name, town: edited.town })
  edited
}

// A store that was listed twice could get past its rivals under the second listing.
fn check_is_distinct(db: State, id: Str, details: Details) {
  (name, town) = (as_read(details.name), as_read(details.town))
  for row in db.shops.all() {
    other = row.value()
    if row.key() != id and as_read(other.name) == name and as_read(other.town) == town {
      fail calls.invalid("{other.name} in {other.town} is already listed.", field: "name")
    }
  }
}

// A name's letters and digits, without their case or accents. Symbols go first, or NFKC would spell
// out one such as ™, and again last, since it brings some in, as for ½.
fn as_read(name: Str) -> Text {
  plain = unicode.nfkc(letters_and_digits(name))
  letters_and_digits(text_search.fold(unicode.name_key(plain)))
}

fn letters_and_digits(text: Str) -> Text {
  unicode.split_where(text, c => not is_letter_or_digit(c)).join("")
}

fn is_letter_or_digit(c: Char) -> Bool {
  // Unicode calls these letters, but they're typed for apostrophes and accents, or can't be seen.
  if c is '\u{2b9}'..='\u{2df}' | '\u{2ec}' | '\u{2ee}' or unicode.is_default_ignorable(c) {
    return false
  }

  // A mark on a letter may be a vowel, as in Hindi. Folding drops those that are accents.
  if unicode.mark_category(c) is not none { return unicode.script(c) is not :common }
  unicode.is_word_char(c) or unicode.category(c) is :other_number
}
