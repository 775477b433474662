// How far each person has read in each thread. Nobody else is shown this.
import server/backend { User }
import ./access
import ./access { Insider }
import ./state { State }

pub fn posts_read(db: State, insider: Insider) -> Int {
  db.bookmarks.get((insider.user_id, insider.thread_id)) else 0
}

// Nobody's own post is new to them.
pub fn unread(db: State, insider: Insider) -> Int {
  later = access.posts(db, insider, after: posts_read(db, insider))
  later.count(((_, post)) => post.author_id != insider.user_id)
}

// `through` is the last post that was on their screen, so one that has come since is still new.
export mutation mark_read(user: User, edit db: State, thread_id: Int, through: Int) {
  insider = access.require_insider(db, user, thread_id)
  number = min(through, access.post_count(db, insider))
  if number > posts_read(db, insider) { db.bookmarks.put((insider.user_id, thread_id), number) }
}
