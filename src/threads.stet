// Opening, starting, joining and leaving a thread.
import calls { Edit }
import server/backend { Now, Staff, User }
import ../share/topics { Topic }
import ./access
import ./board
import ./board { ListedSubject, ListedThread }
import ./state { PostText, State, Subject, Thread, Title }

pub type Admission = admitted | shut_out

// What anyone may know of a thread. posts.stet has what's inside it.
pub data ThreadPage {
  subject: ListedSubject,
  thread: ListedThread,
  started: Moment,
  may_start_parallel: Bool,
}

export query page(user: User, db: State, now: Now, id: Int) -> ThreadPage {
  Thread { subject_id, started } = access.thread(db, id)
  subject = board.describe(db, user, now, subject_id)
  thread = copy (subject.threads.first_where(it => it.id == id) else panic("it's on that subject"))
  may_start_parallel = parallel_refusal(subject, id) is none
  ThreadPage { subject, thread, started, may_start_parallel }
}

export mutation start(
  user: User,
  edit db: State,
  now: Now,
  title: Title,
  topic: Topic,
  text: PostText,
) -> Int {
  claim succeeds == access.is_owner(old db, user)
  claim if succeeds { access.may_read(db, user, result) }

  subject_id = next_id(db)
  db.subjects.insert(subject_id, Subject { title, topic })
  open(edit db, user, Thread { subject_id, started: now }, text)
}

// `beside` is the thread that the store is shut out of.
export mutation start_parallel(
  user: User,
  edit db: State,
  now: Now,
  beside: Int,
  text: PostText,
) -> Int {
  subject_id = access.thread(db, beside).subject_id
  if parallel_refusal(board.describe(db, user, now, subject_id), beside) is some(reason) {
    fail calls.forbidden(reason)
  }

  open(edit db, user, Thread { subject_id, started: now }, text)
}

// The page asks this too, so that it offers only what the server would allow.
fn parallel_refusal(subject: ListedSubject, beside: Int) -> Text? {
  if not subject.threads.any(it => it.id == beside and it.standing is :shut_out | :separated) {
    return "Only a store that's shut out of this thread can start a parallel one."
  }

  joined = try subject.threads.first_where(it => it.standing is :inside)
  "Your store is already in thread {joined.number} on this subject."
}

// Adds a thread with the user's store inside it, and returns its id.
fn open(edit db: State, user: User, thread: Thread, text: PostText) -> Int {
  (id, shop_id) = (next_id(db), access.own_shop(db, user))
  db.threads.insert(id, thread)
  if not db.admit(id, shop_id, thread.started) { panic("a new thread has nobody in it") }
  db.add_post(access.require_insider(db, user, id), text, thread.started)
  id
}

// Threads are numbered in order. An id from `tx.new_id` would show outsiders how much else had been
// saved since the last one.
fn next_id(db: State) -> Int { db.threads.size() + 1 }

// Being shut out is a result and not a failure, since a failure would discard the record of it.
export mutation join(user: User, edit db: State, now: Now, id: Int) -> Admission {
  // The rules would all hold if everyone were refused, so this says exactly who is let in.
  claim succeeds == (access.is_owner(old db, user) and (old db).threads.row(id) is not none)
  claim if succeeds and db.owners.row(user.id) is some(own) {
    if (old db).has_had_rival(id, own) {
      result is :shut_out
        and db.has_refusal(id, own)
        and db.has_exclusion(id, own)
          == ((old db).has_exclusion(id, own) or not (old db).sits_beside(id, own))
    } else {
      result is :admitted and access.may_read(db, user, id)
    }
  }

  // The harm: offering help pushes a store up the report.
  claim if db.owners.row(user.id) is some(own) and (old db).sits_beside(id, own) {
    db.has_same_exclusions_as(old db)
  }

  shop_id = access.own_shop(db, user)
  _ = access.thread(db, id)
  if db.admit(id, shop_id, now) { :admitted } else { :shut_out }
}

export mutation leave(user: User, edit db: State, id: Int) {
  claim succeeds == access.may_read(old db, user, id)
  claim not access.may_read(db, user, id)

  db.leave(id, access.require_insider(db, user, id).shop_id)
}

// For a title that gives its author away. It changes for all of the subject's threads.
export mutation reword(_: Staff, edit db: State, id: Int, change: Edit<Title>) -> Title {
  subject_id = access.thread(db, id).subject_id
  saved = db.subject(subject_id)
  title = change.over(saved.title)
  db.subjects.put(subject_id, Subject { ..saved, title })
  title
}
