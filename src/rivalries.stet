// Which stores compete, as the coordinator records it.
import calls { Seen }
import fields
import unicode
import server/backend { Now, Staff }
import ./access
import ./state { Note, State }

pub data Side { id: Text, label: Text }
pub Side is fields.Fields

// The two sides are in the order of their names. `has_earlier` says that they were rivals before.
pub data ListedRivalry {
  first: Side,
  second: Side,
  note: Text,
  since: Moment,
  has_ended: Bool,
  has_earlier: Bool,
}

pub ListedRivalry is fields.Fields

export query list(_: Staff, db: State) -> List<ListedRivalry> {
  listed = db.rivalries.all().to_list().map(((key, rivalry)) => describe(db, key, rivalry))
  listed.sorted_by(it => (unicode.name_key(it.first.label), unicode.name_key(it.second.label)))
}

fn describe(db: State, key: (Text, Text), rivalry: state.Rivalry) -> ListedRivalry {
  var sides = [key.0, key.1].map(id => Side { id, label: db.shop(id).label() })
  sides.sort_by(side => unicode.name_key(side.label))
  ListedRivalry {
    first: sides[0],
    second: sides[1],
    note: rivalry.note,
    since: rivalry.since,
    has_ended: rivalry.has_ended(),
    has_earlier: not rivalry.earlier.is_empty(),
  }
}

export mutation record(
  coordinator: Staff,
  edit db: State,
  now: Now,
  shop_id: Text,
  rival_id: Text,
  note: Note,
) {
  (shop, rival) = (access.shop(db, coordinator, shop_id), access.shop(db, coordinator, rival_id))
  if shop_id == rival_id {
    fail calls.invalid("A store can't be its own rival.", field: "rival_id")
  }

  if db.rivalries.get(state.pair(shop_id, rival_id)) is some(saved) and not saved.has_ended() {
    fail calls.invalid("{shop.name} and {rival.name} are already recorded as rivals.")
  }

  db.record_rivalry(shop_id, rival_id, note, now)
}

// For stores that no longer compete.
export mutation end(_: Staff, edit db: State, seen: Seen<ListedRivalry>) {
  db.end_rivalry(unchanged_key(db, seen))
}

// For a rivalry that was recorded by mistake.
export mutation erase(_: Staff, edit db: State, seen: Seen<ListedRivalry>) {
  db.erase_rivalry(unchanged_key(db, seen))
}

// Returns the key of a rivalry, so long as it's still as the coordinator saw it.
fn unchanged_key(db: State, seen: Seen<ListedRivalry>) -> (Text, Text) {
  key = key_of(seen.value)
  saved = db.rivalries.get(key) else fail calls.not_found("That rivalry has been erased.")
  seen.check_unchanged(describe(db, key, saved))
  key
}

fn key_of(listed: ListedRivalry) -> (Text, Text) { state.pair(listed.first.id, listed.second.id) }

// The harm: putting a mistake right leaves some of its damage, or opens threads that a real rivalry
// had divided. So whatever was recorded before, and even if the mistake was ended first, erasing it
// leaves the rivalries, the seats and the exclusions just as they were. Nothing calls this.
pub fn erasing_undoes_one_recording(
  coordinator: Staff,
  edit db: State,
  now: Now,
  mistake: (Text, Text, Note),
  ending: Seen<ListedRivalry>?,
  erasing: Seen<ListedRivalry>,
) {
  proved require db.keeps_rivals_apart() and db.strands_nobody()
  require key_of(erasing.value) == state.pair(mistake.0, mistake.1)
  require if ending is some(seen) { key_of(seen.value) == key_of(erasing.value) }
  claim if succeeds {
    every key: (Text, Text) {
      identical(db.rivalries.row(key), (old db).rivalries.row(key))
    }
  }

  claim if succeeds { db.has_same_seats_as(old db) }
  claim db.has_same_exclusions_as(old db)

  record(coordinator, edit db, now, mistake.0, mistake.1, mistake.2)
  if ending is some(seen) { end(coordinator, edit db, seen) }
  erase(coordinator, edit db, erasing)
}
