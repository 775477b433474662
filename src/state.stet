// What the server saves. Rows are held in memory, and each change is synced to a log on disk before
// the reply is sent. rules.stet has the rules that every change has to follow.
part rules, seating

import server/members
import server/private_rows
import server/private_rows { Private }
import server/saved_state
import server/store
import ../share/topics { Topic }
import ./roles
import ./roles { Role }

// A form shows the message that follows each `where`.
pub type UserName = Text
  where not it.is_blank() and it.char_count() <= 100, "Enter a name of up to 100 characters."

pub type ShopName = Text
  where not it.is_blank() and it.char_count() <= 80, "Enter a name of up to 80 characters."

pub type Town = Text
  where not it.is_blank() and it.char_count() <= 80, "Enter a town of up to 80 characters."

pub type Note = Text where it.char_count() <= 200, "Keep the note to 200 characters."

pub type Title = Text
  where not it.is_blank() and it.char_count() <= 120, "Enter a title of up to 120 characters."

pub type PostText = Text
  where not it.is_blank() and it.char_count() <= 5_000,
    "Write something, in up to 5,000 characters."

// A hardware store. The code says "shop", because Stet's database is already called the store.
pub data Shop { name: ShopName, town: Town }

pub fn Shop.label(self) -> Text { "{@name}, {@town}" }

pub data OwnerIndexes { shop: store.Index<Text> }

pub OwnerIndexes is store.Indexes<Text, Text> {
  fn add_keys(edit self, _user_id: Text, shop_id: Text) { @shop.add(shop_id) }
}

// Once a rivalry has ended, it still covers the threads up to `last_thread`, which is the newest
// that there was by then.
pub data Rivalry { note: Note, since: Moment, last_thread: Int? = none }

pub fn Rivalry.has_ended(self) -> Bool { @last_thread is not none }

// This finds only the rivalries that haven't ended.
pub data RivalryIndexes { shop: store.Index<Text> }

pub RivalryIndexes is store.Indexes<(Text, Text), Rivalry> {
  fn add_keys(edit self, key: (Text, Text), rivalry: Rivalry) {
    if rivalry.has_ended() { return }
    @shop.add(key.0)
    @shop.add(key.1)
  }
}

// Everyone may see a subject and its threads, so neither says who started it.
pub data Subject { title: Title, topic: Topic }
pub data Thread { subject_id: Int, started: Moment }

pub data ThreadIndexes { subject: store.Index<Int> }

pub ThreadIndexes is store.Indexes<Int, Thread> {
  fn add_keys(edit self, _id: Int, thread: Thread) { @subject.add(thread.subject_id) }
}

pub type Seat = inside | left

pub data SeatIndexes { shop: store.Index<Text> }

pub SeatIndexes is store.Indexes<(Int, Text), Seat> {
  fn add_keys(edit self, key: (Int, Text), _seat: Seat) { @shop.add(key.1) }
}

pub data Post { author_id: Text, text: PostText, at: Moment, is_edited: Bool = false }

pub type State {
  // By user id. Show these to others, and not email addresses.
  pub names: store.Table<Text, UserName> = store.Table(),
  pub shops: store.Table<Text, Shop> = store.Table(),  // by id

  // Each owner's shop id, by user id.
  pub owners: store.Table<Text, Text, store.InMemory, OwnerIndexes> = store.Table(),

  // By the `pair` of the two shop ids.
  pub rivalries: store.Table<(Text, Text), Rivalry, store.InMemory, RivalryIndexes> = store.Table(),
  pub subjects: store.Table<Int, Subject> = store.Table(),  // by the id of its first thread
  pub threads: store.Table<Int, Thread, store.InMemory, ThreadIndexes> = store.Table(),  // by id

  // By thread id and shop id. Only seating.stet changes these.
  pub readonly seats: store.Table<(Int, Text), Seat, store.InMemory, SeatIndexes> = store.Table(),

  // When a store was first shut out of a thread, by shop id and thread id.
  pub readonly exclusions: store.Table<(Text, Int), Moment> = store.Table(),

  // By thread id and number. Each is private to its thread.
  pub posts: store.Table<(Int, Int), Private<Post>> = store.Table(),

  // When someone marked a post as helpful, by thread id, the post's number and their user id.
  pub thanks: store.Table<(Int, Int, Text), Moment> = store.Table(),

  // The number of the last post that someone has read, by user id and thread id.
  pub bookmarks: store.Table<(Text, Int), Int> = store.Table(),
}

pub State is store.Tables

pub State is saved_state.Stored {
  keeps_members = true
  keeps_jobs = true
  staff_role = Role.coordinator.rank()  // The lowest rank for an export that takes `Staff`.

  // This runs after every change, whichever mutation made it. If a rule is broken, nothing is
  // saved.
  fn rules(before: State, after: State, edit tx: saved_state.Tx) {
    // A new table won't compile until it's listed here, as a reminder to give it a rule.
    State {
      names: _,
      shops: _,
      owners: _,
      rivalries: _,
      subjects,
      threads,
      seats: _,
      exclusions: _,
      posts,
      thanks,
      bookmarks,
    } = after

    is_coordinator = roles.is_coordinator(tx.role)

    kept_directory = tx.keeps_rule(
      "only a coordinator changes the stores, their owners or the rivalries",
      is_coordinator or has_same_directory(before, after),
    )
    proved require kept_directory

    kept_owners =
      tx.keeps_rule("an account never moves to another store", nobody_moves(before, after))
    proved require kept_owners

    kept_history =
      tx.keeps_rule("no seat or exclusion is ever erased", history_is_kept(before, after))
    proved require kept_history

    // This is the one rule that has to look inside a post.
    is_own_post = posts.all_changes(before.posts, (key, old_row, new_row) => {
      reader = private_rows.read_as("{key.0}")
      if old_row is some(row) and row.read(reader)?.author_id != tx.user_id { return false }
      new_row is some(row) and row.read(reader)?.author_id == tx.user_id
    })

    tx.guard_rule("a post stays in its thread, and only its author writes it", is_own_post)

    kept_writers = tx.keeps_rule(
      "only those inside a thread write in it",
      only_insiders_write(before, after, tx.user_id),
    )
    proved require kept_writers

    tx.guard_rule(
      "only its own owners take a store into a thread",
      only_own_shop_enters(before, after, tx.user_id),
    )

    are_own_marks = thanks.all_changes(before.thanks, (key, _, _) => key.2 == tx.user_id)
      and bookmarks.all_changes(before.bookmarks, (key, _, _) => key.0 == tx.user_id)
    tx.guard_rule("nobody marks a post as read or helpful for someone else", are_own_marks)

    tx.guard_rule(
      "a thread is never moved or removed",
      threads.all_old_rows(before.threads, _ => false),
    )
    tx.guard_rule(
      "only a coordinator rewords a title",
      is_coordinator or subjects.all_old_rows(before.subjects, _ => false),
    )

    tx.guard_rule(
      "only a coordinator can set someone else's name",
      is_coordinator or only_own_name_changes(before, after, tx.user_id),
    )
  }

  // These run after every change too, and a new release tests them on all the rows that it finds.
  fn invariants(before: State, after: State, edit checks: saved_state.Checks) {
    checks.guard_rule("a rivalry is between two different stores", are_pairs(before, after))
    are_apart = rivals_stay_apart(before, after)
    checks.guard_rule("no store is inside a thread that its rival has been in", are_apart)

    // At a start, `before` is empty.
    is_safe_start = before.seats.size() > 0 or after.has_only_safe_seats()
    checks.guard_rule("the saved seats keep rivals apart", is_safe_start)

    // So rivals are apart whenever the server starts, and every mutation is proved to keep them so.
    proved require if before.keeps_rivals_apart() and is_safe_start and checks.have_passed() {
      after.keeps_rivals_apart()
    }
  }
}

// These three are for an id that came from a saved row.
pub fn State.shop(self, id: Str) -> Shop { @shops.get(id) else panic("a store is never removed") }

pub fn State.subject(self, id: Int) -> Subject {
  @subjects.get(id) else panic("a subject is never removed")
}

pub fn State.thread(self, id: Int) -> Thread {
  @threads.get(id) else panic("a thread is never removed")
}

// The ids of a subject's threads, oldest first.
pub fn State.threads_on(self, subject_id: Int) -> List<Int> {
  @threads.all_with_key(it => it.subject, subject_id).keys()
}

pub const database = saved_state.Database<State>.new()

// Users sign in with an email address that they've shown is theirs. Their session is in a cookie.
pub const store_options: saved_state.Options = saved_state.Options {
  members: members.Options {
    token_transport: :cookie,
    names: :confirmed_emails,
    // So that a coordinator who leaves can be removed by another.
    top_role: Role.coordinator.rank(),
  },
}
