// What the server saves. Rows are held in memory, and each change is synced to a log on disk before
// the reply is sent. rules.stet has the rules that every change has to follow.
part rules, seating

import server/members
import server/saved_state
import server/store
import ./roles
import ./roles { Role }

// A form shows the message that follows each `where`.
pub type UserName = Text
  where not it.is_blank() and it.char_count() <= 100, "Enter a name of up to 100 characters."

pub type ShopName = Text
  where not it.is_blank() and it.char_count() <= 80, "Enter a name of up to 80 characters."

pub type Town = Text
  where not it.is_blank() and it.char_count() <= 80, "Enter a town of up to 80 characters."

pub type Note = Text where it.char_count() <= 200, "Keep the note to 200 characters."

// A hardware store. The code says "shop", because Stet's database is already called the store.
pub data Shop { name: ShopName, town: Town }

pub fn Shop.label(self) -> Text { "{@name}, {@town}" }

pub data Rivalry { note: Note, since: Moment }

pub data RivalryIndexes { shop: store.Index<Text> }

pub RivalryIndexes is store.Indexes<(Text, Text), Rivalry> {
  fn add_keys(edit self, key: (Text, Text), _rivalry: Rivalry) {
    @shop.add(key.0)
    @shop.add(key.1)
  }
}

pub type State {
  // By user id. Show these to others, and not email addresses.
  pub names: store.Table<Text, UserName> = store.Table(),
  pub shops: store.Table<Text, Shop> = store.Table(),   // by id
  pub owners: store.Table<Text, Text> = store.Table(),  // each owner's shop id, by user id

  // By the `pair` of the two shop ids.
  pub rivalries: store.Table<(Text, Text), Rivalry, store.InMemory, RivalryIndexes> = store.Table(),
}

pub State is store.Tables

pub State is saved_state.Stored {
  keeps_members = true
  keeps_jobs = true
  staff_role = Role.coordinator.rank()  // The lowest rank for an export that takes `Staff`.

  // This runs after every change, whichever mutation made it. If a rule is broken, nothing is
  // saved.
  fn rules(before: State, after: State, edit tx: saved_state.Tx) {
    // A new table won't compile until it's listed here, as a reminder to give it a rule.
    State { names: _, shops: _, owners: _, rivalries: _ } = after
    is_coordinator = roles.is_coordinator(tx.role)

    kept_directory = tx.keeps_rule(
      "only a coordinator changes the stores, their owners or the rivalries",
      is_coordinator or has_same_directory(before, after),
    )
    proved require kept_directory

    kept_owners =
      tx.keeps_rule("an account never moves to another store", nobody_moves(before, after))
    proved require kept_owners

    tx.guard_rule(
      "only a coordinator can set someone else's name",
      is_coordinator or only_own_name_changes(before, after, tx.user_id),
    )
  }

  // These run after every change too, and a new release tests them on all the rows that it finds.
  fn invariants(before: State, after: State, edit checks: saved_state.Checks) {
    checks.guard_rule("a rivalry is between two different stores", are_pairs(before, after))
  }
}

// For an id that came from a saved row.
pub fn State.shop(self, id: Str) -> Shop { @shops.get(id) else panic("a store is never removed") }

pub const database = saved_state.Database<State>.new()

// Users sign in with an email address that they've shown is theirs. Their session is in a cookie.
pub const store_options: saved_state.Options = saved_state.Options {
  members: members.Options {
    token_transport: :cookie,
    names: :confirmed_emails,
    // So that a coordinator who leaves can be removed by another.
    top_role: Role.coordinator.rank(),
  },
}
