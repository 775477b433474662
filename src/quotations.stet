// A line that's only a link to a post is shown as a quotation of it. Only the link is saved. The
// quotation is made afresh for each reader, who may be shut out of a thread that the writer is in.
import unicode
import server/backend { User }
import ../share/post_links { PostLink }
import ./access
import ./account
import ./own_site { OwnSite }
import ./state { State, Title }

const most_links = 5
const most_characters = 300

// `line` is the one that it replaces, from 0. There's a `title` if it's from another thread.
pub data Quotation {
  line: Int,
  link: PostLink,
  author: Text,
  shop: Text,
  at: Moment,
  words: Text,
  has_more: Bool,
  is_edited: Bool,
  title: Title?,
}

// The user may read the quoted post, and the quotation is true to it as it's now saved.
pub spec fn is_faithful(db: State, user: User, it: Quotation) -> Bool {
  access.may_read(db, user, it.link.thread_id)
    and access.insider(db, user, it.link.thread_id) is some(insider)
    and db.post(insider, it.link.number) is some(post)
    and post.text.starts_with(it.words)
    and it.words.char_count() == min(300, post.text.char_count())
    and it.has_more == (it.words != post.text)
    and it.author == (db.names.row(post.author_id) else "")
    and db.owners.row(post.author_id) is some(shop_id)
    and db.shops.row(shop_id)?.name == it.shop
    and it.at == post.at
    and it.is_edited == post.is_edited
}

// The quotations that the user sees in a post of that thread, in order.
pub fn in_post(db: State, user: User, site: OwnSite, thread_id: Int, text: Str) -> List<Quotation> {
  claim result.size <= 5 and every it in result { is_faithful(db, user, it) }

  quote_all(db, user, thread_id, links_in(site, text)).filter_map(it => it)
}

// The lines that can become quotations, each with its number.
internal fn links_in(site: OwnSite, text: Str) -> List<(Int, PostLink)> {
  claim result.size <= 5

  // Most posts have no link, and needn't be split.
  if not text.has('#') { return [] }

  var links = List<(Int, PostLink)>()
  for line, typed in text.split('\n').list() {
    invariant links.size < most_links

    path = site.path_of(unicode.trim(typed)) else continue
    links.push((line, PostLink.parse(path) else continue))
    if links.size == most_links { break }
  }

  links
}

internal fn quote_all(
  db: State,
  user: User,
  thread_id: Int,
  links: [(Int, PostLink)],
) -> List<Quotation?> {
  claim result.size == links.size
  claim every i, it in links {
    quote(db, user, thread_id, it.0, it.1) returns _
      and identical(result[i], quote(db, user, thread_id, it.0, it.1))
  }

  links.map(((line, link)) => quote(db, user, thread_id, line, link))
}

// Gives none alike for a post that isn't there, and for one that the user may not read.
internal fn quote(db: State, user: User, thread_id: Int, line: Int, link: PostLink) -> Quotation? {
  claim if result is some(found) { found.link == link and is_faithful(db, user, found) }

  // That would hold if nothing were ever quoted.
  claim (result is not none)
    == (access.may_read(db, user, link.thread_id) and db.has_post(link.thread_id, link.number))

  post = try db.post(try access.insider(db, user, link.thread_id), link.number)
  words = post.text.first_chars(most_characters)
  subject_id = db.thread(link.thread_id).subject_id
  Quotation {
    line,
    link,
    author: account.name_of(db, post.author_id),
    shop: db.shop_of_author(post).name,
    at: post.at,
    words,
    has_more: words.size < post.text.size,
    is_edited: post.is_edited,
    title: if link.thread_id == thread_id { none } else { db.subject(subject_id).title },
  }
}
