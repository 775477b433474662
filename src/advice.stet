// A new parallel thread asks for advice from the stores in the subject's other threads.
// `access.requests_on` says who is asked.
import server/backend { Now, User }
import ./access
import ./access { Owner }
import ./state { State }

export query count(user: User, db: State, now: Now) -> Int {
  requests(db, access.owner(db, user) else return 0, now).size
}

// The ids of the threads that are asking this owner, on any subject.
pub fn requests(db: State, owner: Owner, now: Moment) -> List<Int> {
  by_subject(db, owner, now, db.subjects.all().keys()).flat_map(ids => ids)
}

internal fn by_subject(db: State, owner: Owner, now: Moment, ids: [Int]) -> List<List<Int>> {
  claim result.size == ids.size
  claim every i in 0..ids.size {
    access.requests_on(db, owner, now, ids[i]) returns _
      and identical(result[i], access.requests_on(db, owner, now, ids[i]))
  }

  ids.map(id => access.requests_on(db, owner, now, id))
}

// "Not this one". On an old screen the request may have gone already, which isn't an error.
export mutation decline(user: User, edit db: State, now: Now, thread_id: Int) {
  owner = access.require_owner(db, user)
  _ = access.thread(db, thread_id)
  db.decline(owner, thread_id, now)
}
