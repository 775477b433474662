// What's said inside a thread. All of it takes an Insider.
import calls { Edit }
import settings { Given }
import server/backend { Now, User }
import ./access
import ./access { Insider }
import ./account
import ./own_site { OwnSite }
import ./quotations
import ./quotations { Quotation }
import ./state { Post, PostText, State }

// `text` is just as it was typed. `helped` has the names of those who marked it as helpful.
pub data ShownPost {
  key number: Int,
  author: Text,
  shop: Text,
  text: PostText,
  quotations: List<Quotation>,
  at: Moment,
  is_edited: Bool,
  is_mine: Bool,
  helped: List<Text>,
  helped_me: Bool,
}

// A store that's in the thread or has left it, and while it's there, everyone who has an account
// for it.
pub data Participant { shop: Text, town: Text, owners: List<Text>, has_left: Bool }

pub data Conversation { posts: List<ShownPost>, participants: List<Participant>, posts_read: Int }

// Gives none to anyone who isn't inside.
export query conversation(user: User, db: State, thread_id: Int) -> Conversation? {
  claim succeeds and (result is not none) == access.may_read(db, user, thread_id)

  // A proof can't read a setting, so the others are about `conversation_at`, for any site.
  claim succeeds
    and last Given<OwnSite>.get returned site
    and identical(result, conversation_at(user, db, site, thread_id))

  conversation_at(user, db, Given<OwnSite>.get(), thread_id)
}

internal fn conversation_at(user: User, db: State, site: OwnSite, thread_id: Int) -> Conversation? {
  claim succeeds and (result is not none) == access.may_read(db, user, thread_id)
  claim if succeeds
      and result is some(found)
      and access.insider(db, user, thread_id) is some(reader) {
    every shown in found.posts {
      db.post(reader, shown.number) is some(saved)
        and shown.text == saved.text
        and every it in shown.quotations { quotations.is_faithful(db, user, it) }
    }
  }

  insider = try access.insider(db, user, thread_id)
  Conversation {
    posts: show_all(db, user, site, insider, db.posts_in(insider)),
    participants: participants(db, insider),
    posts_read: db.posts_read(insider),
  }
}

internal fn show_all(
  db: State,
  user: User,
  site: OwnSite,
  insider: Insider,
  posts: [(Int, Post)],
) -> List<ShownPost> {
  claim result.size == posts.size
  claim every i, it in posts {
    show(db, user, site, insider, it.0, it.1) returns _
      and identical(result[i], show(db, user, site, insider, it.0, it.1))
  }

  posts.map(((number, post)) => show(db, user, site, insider, number, post))
}

internal fn show(
  db: State,
  user: User,
  site: OwnSite,
  insider: Insider,
  number: Int,
  post: Post,
) -> ShownPost {
  helped_ids = db.helped_by(insider, number)
  ShownPost {
    number,
    author: account.name_of(db, post.author_id),
    shop: db.shop_of_author(post).name,
    text: post.text,
    quotations: quotations.in_post(db, user, site, insider.thread_id, post.text),
    at: post.at,
    is_edited: post.is_edited,
    is_mine: post.author_id == insider.user_id,
    helped: helped_ids.map(id => account.name_of(db, id)),
    helped_me: helped_ids.has(insider.user_id),
  }
}

internal fn participants(db: State, insider: Insider) -> List<Participant> {
  everyone = db.seats_in(insider).map(((id, is_inside)) => {
    shop = db.shop(id)
    owners = if is_inside { db.owner_names(id) } else { [] }
    Participant { shop: shop.name, town: shop.town, owners, has_left: not is_inside }
  })

  everyone.sorted_by(it => (it.has_left, it.shop[..]))
}

export mutation reply(user: User, edit db: State, now: Now, thread_id: Int, text: PostText) {
  claim succeeds == access.may_read(old db, user, thread_id)

  // Whatever it quotes, it's saved as it was typed, and changes no other post.
  claim db.keeps_posts_of(old db)
  claim if succeeds
      and access.insider(db, user, thread_id) is some(writer)
      and db.post_count(writer) returns last
      and db.post(writer, last) returns saved {
    saved?.text == text
  }

  db.add_post(access.require_insider(db, user, thread_id), text, now)
}

export mutation correct(
  user: User,
  edit db: State,
  thread_id: Int,
  number: Int,
  change: Edit<PostText>,
) -> PostText {
  insider = access.require_insider(db, user, thread_id)
  saved = access.own_post(db, insider, number)
  text = change.over(saved.text)
  if text != saved.text {
    db.replace_post(insider, number, Post { ..saved, text, is_edited: true })
  }

  text
}

export mutation set_helpful(
  user: User,
  edit db: State,
  now: Now,
  thread_id: Int,
  number: Int,
  is_helpful: Bool,
) {
  insider = access.require_insider(db, user, thread_id)
  _ = access.others_post(db, insider, number)
  db.set_helpful(insider, number, is_helpful, now)
}
