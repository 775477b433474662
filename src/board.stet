// The list of subjects, which everyone who is signed in may see. Nothing in it depends on what
// happens inside a thread, unless the reader's own store is there. privacy.stet proves that, and
// needs each `map` that reads the database to be a function, which claims what its items are.
import text_search
import unicode
import server/backend { Now, User }
import ../share/topics { Topic }
import ./access
import ./access { Insider, Standing }
import ./bookmarks
import ./state { Post, State, Subject, Title }

// `number` is the thread's place among those on its subject, from 1.
pub data ListedThread { key id: Int, number: Int, standing: Standing, unread: Int }

// What has been said in those of a subject's threads that the reader is inside.
pub data Activity { posts: Int, unread: Int, latest: Moment }

// `requests` has the ids of the threads that are asking the reader for advice.
pub data ListedSubject {
  key id: Int,
  title: Title,
  topic: Topic,
  started: Moment,
  threads: List<ListedThread>,
  activity: Activity?,
  requests: List<Int>,
}

// Each word is looked for in every title and post, so a longer one could tie up the server.
pub type Search = Text where it.char_count() <= 200, "Search for up to 200 characters."

pub data Filter {
  search: Search = "",
  topic: Topic? = none,
  only_mine: Bool = false,
  only_requests: Bool = false,
}

// `total` counts the subjects that match, on all of the pages.
pub data Board { subjects: List<ListedSubject>, total: Int, page: Int, page_count: Int }

const page_size = 25

// Gives the newest first, going by the latest post where the reader can see one. A page that's out
// of range is taken as the nearest one.
export query list(user: User, db: State, now: Now, filter: Filter, page: Int) -> Board {
  paginate(all_matching(db, user, now, newest_first(db), filter), page)
}

internal fn newest_first(db: State) -> List<Int> { db.subjects.all().reversed().keys() }

internal fn all_matching(
  db: State,
  user: User,
  now: Moment,
  ids: [Int],
  filter: Filter,
) -> List<ListedSubject?> {
  claim result.size == ids.size
  claim every i in 0..ids.size {
    matching(db, user, now, ids[i], filter) returns _
      and identical(result[i], matching(db, user, now, ids[i], filter))
  }

  ids.map(id => matching(db, user, now, id, filter))
}

internal fn matching(
  db: State,
  user: User,
  now: Moment,
  id: Int,
  filter: Filter,
) -> ListedSubject? {
  listed = describe(db, user, now, id)
  if fits(listed, filter) and mentions(db, user, listed, filter.search) { listed } else { none }
}

fn paginate(take matches: List<ListedSubject?>, page: Int) -> Board {
  var found = List<ListedSubject>()
  for subject in take matches { found.push(subject else continue) }

  found.sort_by(subject => -(subject.activity?.latest else subject.started).ms())
  page_count = max(1, found.size.ceil_div(page_size))
  shown_page = page.clamp(1, page_count)
  start = (shown_page - 1) * page_size
  subjects = copy found[start..min(found.size, start + page_size)]
  Board { subjects, total: found.size, page: shown_page, page_count }
}

pub fn describe(db: State, user: User, now: Moment, id: Int) -> ListedSubject {
  seen = glimpses(db, user, db.threads_on(id))
  requests = access.owner(db, user).map(owner => access.requests_on(db, owner, now, id)) else []
  summarize(id, db.subject(id), db.thread(id).started, seen, requests)
}

internal fn glimpses(db: State, user: User, ids: [Int]) -> List<Glimpse> {
  claim result.size == ids.size
  claim every i in 0..ids.size {
    glimpse(db, user, ids[i]) returns _ and identical(result[i], glimpse(db, user, ids[i]))
  }

  ids.map(id => glimpse(db, user, id))
}

// All that the board knows of one thread.
internal data Glimpse { id: Int, standing: Standing, activity: Activity? }

internal fn glimpse(db: State, user: User, id: Int) -> Glimpse {
  activity = access.insider(db, user, id).map(insider => activity_in(db, insider))
  Glimpse { id, standing: access.standing(db, user, id), activity }
}

fn summarize(
  id: Int,
  subject: Subject,
  started: Moment,
  seen: [Glimpse],
  requests: [Int],
) -> ListedSubject {
  var threads = List<ListedThread>()
  for i, it in seen {
    unread = it.activity?.unread else 0
    threads.push(ListedThread { id: it.id, number: i + 1, standing: it.standing, unread })
  }

  activity = combine(seen.filter_map(it => it.activity))
  Subject { title, topic } = subject
  ListedSubject { id, title, topic, started, threads, activity, requests }
}

fn activity_in(db: State, insider: Insider) -> Activity {
  posts = db.post_count(insider)
  latest = db.post(insider, posts) else panic("a thread begins with a post")
  Activity { posts, unread: bookmarks.unread(db, insider), latest: latest.at }
}

fn combine(activities: [Activity]) -> Activity? {
  Activity {
    posts: activities.sum(it => it.posts),
    unread: activities.sum(it => it.unread),
    latest: try activities.map(it => it.latest).max(),
  }
}

fn fits(subject: ListedSubject, filter: Filter) -> Bool {
  (filter.topic is none or filter.topic == subject.topic)
    and (not filter.only_mine or subject.threads.any(thread => thread.standing is :inside))
    and (not filter.only_requests or not subject.requests.is_empty())
}

// Whether each word is in the subject's title, or in a post that the user may read.
fn mentions(db: State, user: User, subject: ListedSubject, search: Str) -> Bool {
  missing = words_not_in(subject.title, search)
  missing.is_empty() or has_each(all_readable(db, user, subject.threads), missing)
}

internal fn all_readable(
  db: State,
  user: User,
  threads: [ListedThread],
) -> List<List<(Int, Post)>> {
  claim result.size == threads.size
  claim every i, it in threads {
    readable_posts(db, user, it.id) returns _
      and identical(result[i], readable_posts(db, user, it.id))
  }

  threads.map(it => readable_posts(db, user, it.id))
}

internal fn readable_posts(db: State, user: User, thread_id: Int) -> List<(Int, Post)> {
  db.posts_in(access.insider(db, user, thread_id) else return [])
}

fn words_not_in(title: Str, search: Str) -> List<Text> {
  unicode.words(search)
    .map(word => Text(word))
    .filter(word => not text_search.contains(title, word))
}

// Folding is most of the work, so each post is folded once, however many words there are.
fn has_each(threads: [List<(Int, Post)>], words: [Text]) -> Bool {
  texts = threads.flat_map(posts => posts.map(((_, post)) => text_search.fold(post.text)))
  words.map(word => text_search.fold(word)).all(word => texts.any(text => text.contains(word)))
}
