// What's said inside a thread. All of it takes an Insider.
import calls { Edit }
import server/backend { Now, User }
import server/private_rows { Private }
import ./access
import ./access { Insider }
import ./account
import ./bookmarks
import ./state { Post, PostText, State }

// `helped` has the names of those who marked it as helpful.
pub data ShownPost {
  key number: Int,
  author: Text,
  shop: Text,
  text: PostText,
  at: Moment,
  is_edited: Bool,
  is_mine: Bool,
  helped: List<Text>,
  helped_me: Bool,
}

// A store that's in the thread or has left it, and everyone who has been given an account for it.
pub data Participant { shop: Text, town: Text, owners: List<Text>, has_left: Bool }

pub data Conversation { posts: List<ShownPost>, participants: List<Participant>, posts_read: Int }

// Gives none to anyone who isn't inside.
export query conversation(user: User, db: State, thread_id: Int) -> Conversation? {
  insider = try access.insider(db, user, thread_id)
  Conversation {
    posts: access.posts(db, insider).map(((number, post)) => show(db, insider, number, post)),
    participants: participants(db, insider),
    posts_read: bookmarks.posts_read(db, insider),
  }
}

fn show(db: State, insider: Insider, number: Int, post: Post) -> ShownPost {
  helped_ids = db.thanks.all().under((insider.thread_id, number)).keys().map(key => copy key.2)
  ShownPost {
    number,
    author: account.name_of(db, post.author_id),
    shop: db.shop(db.owners.get(post.author_id) else panic("only owners write")).name,
    text: post.text,
    at: post.at,
    is_edited: post.is_edited,
    is_mine: post.author_id == insider.user_id,
    helped: helped_ids.map(id => account.name_of(db, id)),
    helped_me: helped_ids.has(insider.user_id),
  }
}

fn participants(db: State, insider: Insider) -> List<Participant> {
  everyone = db.seats.all().under(insider.thread_id).to_list().map(((key, seat)) => {
    (shop, owner_ids) = (db.shop(key.1), db.owners.all_with_key(it => it.shop, key.1).keys())
    owners = owner_ids.map(id => account.name_of(db, id))
    Participant { shop: shop.name, town: shop.town, owners, has_left: seat is :left }
  })

  everyone.sorted_by(it => (it.has_left, it.shop[..]))
}

export mutation reply(user: User, edit db: State, now: Now, thread_id: Int, text: PostText) {
  add(edit db, access.require_insider(db, user, thread_id), text, now)
}

// A thread's posts are numbered from 1.
pub fn add(edit db: State, insider: Insider, text: PostText, now: Moment) {
  number = access.post_count(db, insider) + 1
  post = Post { author_id: insider.user_id, text, at: now }
  db.posts.insert((insider.thread_id, number), Private("{insider.thread_id}", post))
}

export mutation correct(
  user: User,
  edit db: State,
  thread_id: Int,
  number: Int,
  change: Edit<PostText>,
) -> PostText {
  saved = access.own_post(db, access.require_insider(db, user, thread_id), number)
  text = change.over(saved.text)
  if text != saved.text {
    db.posts.put((thread_id, number), Private("{thread_id}", Post {
      ..saved,
      text,
      is_edited: true,
    }))
  }

  text
}

export mutation set_helpful(
  user: User,
  edit db: State,
  now: Now,
  thread_id: Int,
  number: Int,
  is_helpful: Bool,
) {
  _ = access.others_post(db, access.require_insider(db, user, thread_id), number)
  key = (thread_id, number, Text(user.id))
  if is_helpful { db.thanks.put(key, now) } else { db.thanks.remove(key) }
}
