// Opening, starting, joining and leaving a thread.
import server/backend { Now, User }
import ../share/topics { Topic }
import ./access
import ./board
import ./board { ListedSubject, ListedThread }
import ./posts
import ./posts { Conversation }
import ./state { PostText, State, Subject, Thread, Title }

pub type Admission = admitted | shut_out

// Only someone inside gets the `conversation`.
pub data ThreadPage {
  subject: ListedSubject,
  thread: ListedThread,
  started: Moment,
  conversation: Conversation?,
}

export query page(user: User, db: State, id: Int) -> ThreadPage {
  Thread { subject_id, started } = access.thread(db, id)
  subject = board.describe(db, user, subject_id)
  thread = copy (subject.threads.first_where(it => it.id == id) else panic("it's on that subject"))
  conversation = access.insider(db, user, id).map(insider => posts.conversation(db, insider))
  ThreadPage { subject, thread, started, conversation }
}

export mutation start(
  user: User,
  edit db: State,
  now: Now,
  title: Title,
  topic: Topic,
  text: PostText,
) -> Int {
  shop_id = access.own_shop(db, user)
  id = next_id(db)
  db.subjects.insert(id, Subject { title, topic })
  db.threads.insert(id, Thread { subject_id: id, started: now })
  if not db.admit(id, shop_id, now) { panic("a new thread has nobody in it") }
  posts.add(edit db, access.require_insider(db, user, id), text, now)
  id
}

// Threads are numbered in order. An id from `tx.new_id` would show outsiders how much else had been
// saved since the last one.
fn next_id(db: State) -> Int { db.threads.size() + 1 }

// Being shut out is a result and not a failure, since a failure would discard the record of it.
export mutation join(user: User, edit db: State, now: Now, id: Int) -> Admission {
  shop_id = access.own_shop(db, user)
  _ = access.thread(db, id)
  if db.admit(id, shop_id, now) { :admitted } else { :shut_out }
}

export mutation leave(user: User, edit db: State, id: Int) {
  db.leave(id, access.require_insider(db, user, id).shop_id)
}
