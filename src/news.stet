// What's news to an owner. A thread gives one line at most: its replies if their store is inside,
// and otherwise a request if it's a parallel thread, or a new subject if it's the first.
import ./access
import ./access { Insider, Owner }
import ./advice
import ./bookmarks
import ./state { State, Title }

const news_lifetime = 24h * 14

// `number` is the thread's place among those on its subject, from 1.
pub data Replies { number: Int, unread: Int, last_post: Int }
pub type Kind = replies(Replies) | request | subject
pub data Line { thread_id: Int, title: Title, at: Moment, kind: Kind }

// Gives the newest first.
pub fn lines(db: State, owner: Owner, now: Moment) -> List<Line> {
  requests = advice.requests(db, owner, now)
  newest_first(by_thread(db, owner, now, requests, db.threads.all().keys()))
}

fn newest_first(found: [Line?]) -> List<Line> {
  found.filter_map(it => it).sorted_by(it => (it.at, it.thread_id)).reversed()
}

internal fn by_thread(
  db: State,
  owner: Owner,
  now: Moment,
  requests: [Int],
  ids: [Int],
) -> List<Line?> {
  claim result.size == ids.size
  claim every i in 0..ids.size {
    line(db, owner, now, requests, ids[i]) returns _
      and identical(result[i], line(db, owner, now, requests, ids[i]))
  }

  ids.map(id => line(db, owner, now, requests, id))
}

internal fn line(db: State, owner: Owner, now: Moment, requests: [Int], id: Int) -> Line? {
  // The title is a line's only text, so no post's words or anyone's name can be in one.
  claim if result is some(found) {
    found.thread_id == id
      and db.threads.row(id) is some(saved)
      and db.subjects.row(saved.subject_id)?.title == found.title
  }

  if owner.insider(db, id) is some(insider) { return replies(db, insider, now) }

  thread = db.thread(id)
  if now - thread.started >= news_lifetime or db.has_covered(owner, id) { return none }
  kind = if requests.has(id) {
    Kind.request
  } else if id == thread.subject_id and might_interest(db, owner, id) {
    Kind.subject
  } else {
    return none
  }

  Line { thread_id: id, title: db.subject(thread.subject_id).title, at: thread.started, kind }
}

internal fn might_interest(db: State, owner: Owner, subject_id: Int) -> Bool {
  db.subscription(owner).topics.has(db.subject(subject_id).topic)
    and not db.threads_on(subject_id).any(id => access.has_tried(db, owner, id))
}

fn replies(db: State, insider: Insider, now: Moment) -> Line? {
  later = db.posts_in(insider, after: max(db.posts_read(insider), db.posts_covered(insider)))
  (last_post, latest) = try later.last_where(((_, post)) => post.author_id != insider.user_id)
  if now - latest.at >= news_lifetime { return none }

  (thread_id, subject_id) = (insider.thread_id, db.thread(insider.thread_id).subject_id)
  place = db.threads_on(subject_id).find(thread_id) else panic("it's on that subject")
  kind =
    Kind.replies(Replies { number: place + 1, unread: bookmarks.unread(db, insider), last_post })
  Line { thread_id, title: db.subject(subject_id).title, at: latest.at, kind }
}
