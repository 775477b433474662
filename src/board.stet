// The list of subjects, which everyone who is signed in may see. Nothing in it depends on what
// happens inside a thread, unless the reader's own store is there.
import text_search
import server/backend { User }
import ../share/topics { Topic }
import ./access
import ./access { Standing }
import ./state { State }

// `number` is the thread's place among those on its subject, from 1.
pub data ListedThread { key id: Int, number: Int, standing: Standing }

pub data ListedSubject {
  key id: Int,
  title: Text,
  topic: Topic,
  started: Moment,
  threads: List<ListedThread>,
}

pub data Filter { search: Text = "", topic: Topic? = none, only_mine: Bool = false }

// `total` counts the subjects that match, on all of the pages.
pub data Board { subjects: List<ListedSubject>, total: Int, page: Int, page_count: Int }

const page_size = 25

// Gives the newest first. A page that's out of range is taken as the nearest one.
export query list(user: User, db: State, filter: Filter, page: Int) -> Board {
  var found = List<ListedSubject>()
  for id in db.subjects.all().reversed().keys() {
    listed = describe(db, user, id)
    if matches(listed, filter) { found.push(listed) }
  }

  page_count = max(1, found.size.ceil_div(page_size))
  shown_page = page.clamp(1, page_count)
  start = (shown_page - 1) * page_size
  subjects = copy found[start..min(found.size, start + page_size)]
  Board { subjects, total: found.size, page: shown_page, page_count }
}

pub fn describe(db: State, user: User, id: Int) -> ListedSubject {
  var threads = List<ListedThread>()
  for i, thread_id in db.threads_on(id) {
    standing = access.standing(db, user, thread_id)
    threads.push(ListedThread { id: thread_id, number: i + 1, standing })
  }

  (subject, started) = (db.subject(id), db.thread(id).started)
  ListedSubject { id, title: subject.title, topic: subject.topic, started, threads }
}

fn matches(subject: ListedSubject, filter: Filter) -> Bool {
  (filter.topic is none or filter.topic == subject.topic)
    and (not filter.only_mine or subject.threads.any(thread => thread.standing is :inside))
    and filter.search.words().list().all(word => text_search.contains(subject.title, word))
}
