// What the server saves. Rows are held in memory, and each change is synced to a log on disk before
// the reply is sent. seating.stet decides who gets into a thread, inside.stet has what's kept
// there, personal.stet what's kept for each owner, rules.stet has the rules that every change has
// to follow, and apart.stet states the chief one of those. numbering.stet has what an ended rivalry
// relies on, and alike.stet what the proof of privacy does.
part rows, seating, inside, personal, rules, apart, numbering, alike

import sha256 { sha256 }
import server/backend { Staff }
import server/members
import server/private_rows
import server/private_rows { Private }
import server/saved_state
import server/store
import ../share/frequencies { Frequency }
import ../share/topics { Topic }
import ./access { Insider, Owner }
import ./roles
import ./roles { Role }

pub type State {
  // By user id. Show these to others, and not email addresses.
  pub names: store.Table<Text, UserName> = store.Table(),
  pub shops: store.Table<Text, Shop> = store.Table(),  // by id

  // Each owner's shop id, by user id. A row stays for good, even if its invitation is withdrawn, so
  // that the id can never come back under another store.
  pub owners: store.Table<Text, Text, store.InMemory, OwnerIndexes> = store.Table(),

  // The id of the coordinator who first invited someone, by user id. Earlier releases saved none.
  pub inviters: store.Table<Text, Text> = store.Table(),

  // By the `pair` of the two shop ids.
  pub rivalries: store.Table<(Text, Text), Rivalry, store.InMemory, RivalryIndexes> = store.Table(),
  pub subjects: store.Table<Int, Subject> = store.Table(),  // by the id of its first thread
  pub threads: store.Table<Int, Thread, store.InMemory, ThreadIndexes> = store.Table(),  // by id

  // When summaries were last ordered for everyone, or else when the server first started with them.
  pub last_round: Moment? = none,

  // The rest are secrets, so keep them private. Even a key or a count would tell an outsider
  // something.

  // By thread id and shop id. Only seating.stet changes these.
  seats: store.Table<(Int, Text), Seat, store.InMemory, SeatIndexes> = store.Table(),

  // When a store's refusal at a thread's Join was first counted, by shop id and thread id.
  exclusions: store.Table<(Text, Int), Moment> = store.Table(),

  // The same for a refusal that isn't counted, as the store was in another thread on the subject.
  refused_offers: store.Table<(Text, Int), Moment> = store.Table(),

  // By thread id and number. Each is private to its thread.
  posts: store.Table<(Int, Int), Private<Post>> = store.Table(),

  // When someone marked a post as helpful, by thread id, the post's number and their user id.
  thanks: store.Table<(Int, Int, Text), Moment> = store.Table(),

  // The number of the last post that someone has read, by user id and thread id.
  bookmarks: store.Table<(Text, Int), Int> = store.Table(),

  // When someone answered a request for advice with "Not this one", by user id and thread id.
  declined: store.Table<(Text, Int), Moment> = store.Table(),

  // By user id, for those who have changed theirs.
  subscriptions: store.Table<Text, Subscription> = store.Table(),

  // The code in the link that stops someone's summaries, by user id. It's the same in each mail.
  stop_codes: store.Table<Text, Text, store.InMemory, StopCodeIndexes> = store.Table(),

  // Why someone's summary is waiting to be sent, by user id.
  owed: store.Table<Text, Occasion> = store.Table(),

  // The threads that someone's summaries have covered, by user id and thread id. Each has the
  // number of the last post that they covered, or 0 for a request or a new subject.
  covered: store.Table<(Text, Int), Int> = store.Table(),
}

pub State is store.Tables

// These three are for an id that came from a saved row.
pub fn State.shop(self, id: Str) -> Shop { @shops.get(id) else panic("a store is never removed") }

pub fn State.subject(self, id: Int) -> Subject {
  @subjects.get(id) else panic("a subject is never removed")
}

pub fn State.thread(self, id: Int) -> Thread {
  @threads.get(id) else panic("a thread is never removed")
}

pub fn State.shop_of_author(self, post: Post) -> Shop {
  @shop(@owners.get(post.author_id) else panic("only owners write"))
}

// Everyone who has an account for a store, or an invitation. A withdrawn one has no name.
pub fn State.owner_names(self, shop_id: Str) -> List<Text> {
  ids = @owners.all_with_key(it => it.shop, shop_id).keys()
  ids.filter_map(id => @names.get(id).map(name => Text(name)))
}

// The ids of a subject's threads, oldest first.
pub fn State.threads_on(self, subject_id: Int) -> List<Int> {
  @threads.all_with_key(it => it.subject, subject_id).keys()
}

pub const database = saved_state.Database<State>.new()

// Users sign in with an email address that they've shown is theirs. Their session is in a cookie.
pub const store_options: saved_state.Options = saved_state.Options {
  members: members.Options {
    token_transport: :cookie,
    names: :confirmed_emails,
    // So that a coordinator who leaves can be removed by another.
    top_role: Role.coordinator.rank(),
  },
}
