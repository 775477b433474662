// Starting, joining and leaving a thread.
import calls
import server/backend { Now, User }
import ../share/topics { Topic }
import ./access
import ./state { State, Subject, Thread, Title }

pub type Admission = admitted | shut_out

export mutation start(user: User, edit db: State, now: Now, title: Title, topic: Topic) -> Int {
  shop_id = access.own_shop(db, user)
  id = next_id(db)
  db.subjects.insert(id, Subject { title, topic })
  db.threads.insert(id, Thread { subject_id: id, started: now })
  if not db.admit(id, shop_id, now) { panic("a new thread has nobody in it") }
  id
}

// Threads are numbered in order. An id from `tx.new_id` would show outsiders how much else had been
// saved since the last one.
fn next_id(db: State) -> Int { db.threads.size() + 1 }

// Being shut out is a result and not a failure, since a failure would discard the record of it.
export mutation join(user: User, edit db: State, now: Now, id: Int) -> Admission {
  shop_id = access.own_shop(db, user)
  _ = access.thread(db, id)
  if db.admit(id, shop_id, now) { :admitted } else { :shut_out }
}

export mutation leave(user: User, edit db: State, id: Int) {
  shop_id = access.own_shop(db, user)
  if not db.is_inside(id, shop_id) { fail calls.forbidden("Your store isn't in this thread.") }
  db.leave(id, shop_id)
}
