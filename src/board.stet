// The list of subjects, which everyone who is signed in may see. Nothing in it depends on what
// happens inside a thread, unless the reader's own store is there.
import text_search
import server/backend { User }
import ../share/topics { Topic }
import ./access
import ./access { Insider, Standing }
import ./bookmarks
import ./state { State, Subject, Title }

// `number` is the thread's place among those on its subject, from 1.
pub data ListedThread { key id: Int, number: Int, standing: Standing, unread: Int }

// What has been said in those of a subject's threads that the reader is inside.
pub data Activity { posts: Int, unread: Int, latest: Moment }

pub data ListedSubject {
  key id: Int,
  title: Title,
  topic: Topic,
  started: Moment,
  threads: List<ListedThread>,
  activity: Activity?,
}

pub data Filter { search: Text = "", topic: Topic? = none, only_mine: Bool = false }

// `total` counts the subjects that match, on all of the pages.
pub data Board { subjects: List<ListedSubject>, total: Int, page: Int, page_count: Int }

const page_size = 25

// Gives the newest first, going by the latest post where the reader can see one. A page that's out
// of range is taken as the nearest one.
export query list(user: User, db: State, filter: Filter, page: Int) -> Board {
  var found = List<ListedSubject>()
  for id in db.subjects.all().reversed().keys() {
    listed = describe(db, user, id)
    if fits(listed, filter) and mentions(db, user, listed, filter.search) { found.push(listed) }
  }

  found.sort_by(subject => -(subject.activity?.latest else subject.started).ms())
  page_count = max(1, found.size.ceil_div(page_size))
  shown_page = page.clamp(1, page_count)
  start = (shown_page - 1) * page_size
  subjects = copy found[start..min(found.size, start + page_size)]
  Board { subjects, total: found.size, page: shown_page, page_count }
}

pub fn describe(db: State, user: User, id: Int) -> ListedSubject {
  var threads = List<ListedThread>(), activities = List<Activity>()
  for i, thread_id in db.threads_on(id) {
    activity = access.insider(db, user, thread_id).map(insider => activity_in(db, insider))
    standing = access.standing(db, user, thread_id)
    threads.push(ListedThread {
      id: thread_id,
      number: i + 1,
      standing,
      unread: activity?.unread else 0,
    })

    if activity is some(seen) { activities.push(seen) }
  }

  Subject { title, topic } = db.subject(id)
  ListedSubject {
    id,
    title,
    topic,
    started: db.thread(id).started,
    threads,
    activity: combine(activities),
  }
}

fn activity_in(db: State, insider: Insider) -> Activity {
  posts = db.post_count(insider)
  Activity {
    posts,
    unread: bookmarks.unread(db, insider),
    latest: access.post(db, insider, posts).at,
  }
}

fn combine(activities: [Activity]) -> Activity? {
  Activity {
    posts: activities.sum(it => it.posts),
    unread: activities.sum(it => it.unread),
    latest: try activities.map(it => it.latest).max(),
  }
}

fn fits(subject: ListedSubject, filter: Filter) -> Bool {
  (filter.topic is none or filter.topic == subject.topic)
    and (not filter.only_mine or subject.threads.any(thread => thread.standing is :inside))
}

// Whether each word is in the subject's title, or in a post that the user may read.
fn mentions(db: State, user: User, subject: ListedSubject, search: Str) -> Bool {
  var missing = search.words().list().filter(word => not text_search.contains(subject.title, word))
  for thread in subject.threads {
    if missing.is_empty() { break }
    insider = access.insider(db, user, thread.id) else continue
    for (_, post) in db.posts_in(insider) {
      missing.retain(word => not text_search.contains(post.text, word))
    }
  }

  missing.is_empty()
}
