// How far each person has read in each thread. Nobody else is shown this.
import server/backend { User }
import ./access
import ./access { Insider }
import ./state { State }

// Nobody's own post is new to them.
pub fn unread(db: State, insider: Insider) -> Int {
  later = db.posts_in(insider, after: db.posts_read(insider))
  later.count(((_, post)) => post.author_id != insider.user_id)
}

// `through` is the last post that was on their screen, so one that has come since is still new.
export mutation mark_read(user: User, edit db: State, thread_id: Int, through: Int) {
  insider = access.require_insider(db, user, thread_id)
  number = min(through, db.post_count(insider))
  if number > db.posts_read(insider) { db.set_posts_read(insider, number) }
}
