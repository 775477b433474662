// What's said inside a thread. All of it takes an Insider.
import server/backend { Now, User }
import server/private_rows { Private }
import ./access
import ./access { Insider }
import ./account
import ./bookmarks
import ./state { Post, PostText, State }

pub data ShownPost {
  key number: Int,
  author: Text,
  shop: Text,
  text: PostText,
  at: Moment,
  is_mine: Bool,
}

// A store that's in the thread or has left it, and the people who can sign in for it.
pub data Participant { shop: Text, town: Text, owners: List<Text>, has_left: Bool }

pub data Conversation { posts: List<ShownPost>, participants: List<Participant>, posts_read: Int }

// Gives none to anyone who isn't inside.
export query conversation(user: User, db: State, thread_id: Int) -> Conversation? {
  insider = try access.insider(db, user, thread_id)
  posts = access.posts(db, insider).map(((number, post)) => ShownPost {
    number,
    author: account.name_of(db, post.author_id),
    shop: db.shop(db.owners.get(post.author_id) else panic("only owners write")).name,
    text: post.text,
    at: post.at,
    is_mine: post.author_id == insider.user_id,
  })

  Conversation {
    posts,
    participants: participants(db, insider),
    posts_read: bookmarks.posts_read(db, insider),
  }
}

fn participants(db: State, insider: Insider) -> List<Participant> {
  everyone = db.seats.all().under(insider.thread_id).to_list().map(((key, seat)) => {
    (shop, owner_ids) = (db.shop(key.1), db.owners.all_with_key(it => it.shop, key.1).keys())
    owners = owner_ids.map(id => account.name_of(db, id))
    Participant { shop: shop.name, town: shop.town, owners, has_left: seat is :left }
  })

  everyone.sorted_by(it => (it.has_left, it.shop[..]))
}

export mutation reply(user: User, edit db: State, now: Now, thread_id: Int, text: PostText) {
  add(edit db, access.require_insider(db, user, thread_id), text, now)
}

// A thread's posts are numbered from 1.
pub fn add(edit db: State, insider: Insider, text: PostText, now: Moment) {
  number = access.post_count(db, insider) + 1
  post = Post { author_id: insider.user_id, text, at: now }
  db.posts.insert((insider.thread_id, number), Private("{insider.thread_id}", post))
}
