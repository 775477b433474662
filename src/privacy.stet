// Proves that no query gives away what happens inside a thread to someone who isn't there, whether
// by a count, an order, a search or a refusal. Nothing calls this code.
//
// It takes any two forums that differ only in what the user mustn't know, and shows that each query
// gives the same answer in both. It says nothing of timing, or of a call that panics.
import calls { CallError, Edit }
import error
import server/backend { Now, Staff, User }
import server/members { Member }
import ../share/periods { Period }
import ./access
import ./access { Insider, Owner }
import ./account
import ./advice
import ./board
import ./board { Filter }
import ./bookmarks
import ./exclusions
import ./news
import ./own_site { OwnSite }
import ./posts
import ./quotations
import ./rivalries
import ./shops
import ./state { Post, PostText, State }
import ./summaries
import ./summary_mail
import ./threads

// The two may differ in anything else: in the seats, posts and helpful marks of any thread that the
// user isn't inside, in whatever is kept for other people and in other stores' refusals.
spec fn look_alike(a: State, b: State, user: User) -> Bool {
  a.has_same_open_tables_as(b) and a.has_same_personal_rows_as(b, user.id) and every id: Int {
    (if access.is_owner(a, user) and a.owners.row(user.id) is some(own) {
      a.has_same_standing_as(b, id, own)
    }) and (if access.may_read(a, user, id) { a.has_same_thread_as(b, id, user.id) })
  }
}

// Every query that takes a User. Add a case for each new one.
pub type Query =
  | board(Now, Filter, Int)
  | page(Now, Int)
  | request_count(Now)
  | conversation(OwnSite, Int)
  | me
  | my_rivals
  | choices

pub proof fn no_reply_depends_on_a_secret(a: State, b: State, user: User, query: Query) {
  require look_alike(a, b, user)
  claim if reply_to(a, user, query) returns in_a and reply_to(b, user, query) returns in_b {
    identical(in_a, in_b)
  }

  match query {
    :board(now, filter, page) => same_board(a, b, user, now, filter, page)
    :page(now, id) => if a.threads.row(id) is some(thread) {
      same_subject(a, b, user, now, thread.subject_id)
    }
    :request_count(now) => if access.owner(a, user) is some(owner) {
      same_requests(a, b, user, owner, now)
    }
    :conversation(site, id) => same_conversation(a, b, user, site, id)
    :me | :my_rivals | :choices => {}
  }
}

// `member` is the user's own account. With no lines there's no mail, so this covers its absence
// too.
pub proof fn no_summary_depends_on_a_secret(
  a: State,
  b: State,
  user: User,
  member: Member,
  now: Moment,
) {
  require look_alike(a, b, user) and member.id == user.id and member.role == user.role
  claim if summary_mail.due(a, member, now) returns in_a
      and summary_mail.due(b, member, now) returns in_b {
    identical(in_a, in_b)
  }

  if access.owner(a, user) is some(owner) { same_news(a, b, user, owner, now) }
}

// All that a screen says of former rivals goes by this query, which doesn't even depend on the
// threads that the user is inside, or has been refused from.
pub proof fn rivals_depend_on_no_thread(a: State, b: State, user: User) {
  require a.has_same_open_tables_as(b)
  claim if account.my_rivals(user, a) returns in_a and account.my_rivals(user, b) returns in_b {
    identical(in_a, in_b)
  }
}

// Every query that takes Staff, apart from people.list, which reads the data through a port.
pub type StaffQuery = report(Now, Period) | rivalries | shops | shop(Text)

pub proof fn a_coordinator_learns_only_exclusions(
  a: State,
  b: State,
  staff: Staff,
  query: StaffQuery,
) {
  require a.has_same_open_tables_as(b) and a.has_same_exclusions_as(b)
  claim if reply_to_staff(a, staff, query) returns in_a
      and reply_to_staff(b, staff, query) returns in_b {
    identical(in_a, in_b)
  }
}

// Every mutation that's made from inside a thread.
pub type Write =
  | reply(PostText)
  | correct(Int, Edit<PostText>)
  | set_helpful(Int, Bool)
  | mark_read(Int)
  | leave

// The proofs above would miss a write that copied a secret to where others can see it. This shows
// that none does, and also that forums which look alike can really differ.
pub fn a_write_stays_inside(
  edit db: State,
  writer: User,
  other: User,
  now: Now,
  id: Int,
  write: Write,
) {
  claim db.has_same_exclusions_as(old db)
  claim if not access.may_read(old db, other, id)
      or (write is :mark_read(_) and other.id != writer.id) {
    look_alike(old db, db, other)
  }

  match write {
    :reply(text) => posts.reply(writer, edit db, now, id, text)
    :correct(number, change) => _ = posts.correct(writer, edit db, id, number, change)
    :set_helpful(number, is_on) => posts.set_helpful(writer, edit db, now, id, number, is_on)
    :mark_read(through) => bookmarks.mark_read(writer, edit db, id, through)
    :leave => threads.leave(writer, edit db, id)
  }
}

type Reply =
  | board(board.Board)
  | page(threads.ThreadPage)
  | request_count(Int)
  | conversation(posts.Conversation?)
  | me(account.Me)
  | my_rivals(account.Rivals)
  | choices(summaries.Choices?)
  | report(exclusions.Report)
  | rivalries(List<rivalries.ListedRivalry>)
  | shops(List<shops.ListedShop>)
  | shop(shops.Details)
  | refused(CallError)
  | failed(error.Error)

// `fails nothing` makes sure that refusals are caught, and so compared too.
fn reply_to(db: State, user: User, query: Query) -> Reply fails nothing {
  match query {
    :board(now, filter, page) => Reply.board(board.list(user, db, now, filter, page))
    :page(now, id) => :page(threads.page(user, db, now, id))
    :request_count(now) => :request_count(advice.count(user, db, now))
    :conversation(site, id) => :conversation(posts.conversation_at(user, db, site, id))
    :me => :me(account.me(user, db))
    :my_rivals => :my_rivals(account.my_rivals(user, db))
    :choices => :choices(summaries.choices(user, db))
  } catch e {
    match e {
      CallError(refusal) => Reply.refused(refusal)
      error.Error(failure) => :failed(failure)
    }
  }
}

fn reply_to_staff(db: State, staff: Staff, query: StaffQuery) -> Reply fails nothing {
  match query {
    :report(now, period) => Reply.report(exclusions.report(staff, db, now, period))
    :rivalries => :rivalries(rivalries.list(staff, db))
    :shops => :shops(shops.list(staff, db))
    :shop(id) => :shop(shops.details(staff, db, id))
  } catch e {
    match e {
      CallError(refusal) => Reply.refused(refusal)
      error.Error(failure) => :failed(failure)
    }
  }
}

// ## The board

proof fn same_access(a: State, b: State, user: User, id: Int) {
  require look_alike(a, b, user)
  claim identical(access.insider(a, user, id), access.insider(b, user, id))
  claim access.standing(a, user, id) == access.standing(b, user, id)
}

proof fn same_thread(a: State, b: State, user: User, id: Int) {
  require look_alike(a, b, user)
  claim if board.glimpse(a, user, id) returns in_a and board.glimpse(b, user, id) returns in_b {
    identical(in_a, in_b)
  }

  claim if board.readable_posts(a, user, id) returns in_a
      and board.readable_posts(b, user, id) returns in_b {
    identical(in_a, in_b)
  }

  same_access(a, b, user, id)
  if access.insider(a, user, id) is some(insider) {
    state.same_posts(a, b, insider, a.posts_read(insider))
    state.same_posts(a, b, insider, 0)
  }
}

proof fn same_subject(a: State, b: State, user: User, now: Now, id: Int) {
  require look_alike(a, b, user)
  claim if board.describe(a, user, now, id) returns in_a
      and board.describe(b, user, now, id) returns in_b {
    identical(in_a, in_b)
  }

  if access.owner(a, user) is some(owner) { same_requests_on(a, b, user, owner, now, id) }
  spec ids = a.threads_on(id)
  if board.glimpses(a, user, ids) returns x and board.glimpses(b, user, ids) returns y {
    prove every i in 0..ids.size { identical(x[i], y[i]) } by { same_thread(a, b, user, ids[i]) }
    prove identical(x, y)
  }
}

proof fn same_match(a: State, b: State, user: User, now: Now, id: Int, filter: Filter) {
  require look_alike(a, b, user)
  claim if board.matching(a, user, now, id, filter) returns in_a
      and board.matching(b, user, now, id, filter) returns in_b {
    identical(in_a, in_b)
  }

  same_subject(a, b, user, now, id)
  if board.describe(a, user, now, id) returns listed
      and board.all_readable(a, user, listed.threads) returns x
      and board.all_readable(b, user, listed.threads) returns y {
    prove every i in 0..x.size { identical(x[i], y[i]) } by {
      same_thread(a, b, user, listed.threads[i].id)
    }

    prove identical(x, y)
  }
}

proof fn same_board(a: State, b: State, user: User, now: Now, filter: Filter, page: Int) {
  require look_alike(a, b, user)
  claim if reply_to(a, user, :board(now, filter, page)) returns in_a
      and reply_to(b, user, :board(now, filter, page)) returns in_b {
    identical(in_a, in_b)
  }

  spec ids = board.newest_first(a)
  if board.all_matching(a, user, now, ids, filter) returns x
      and board.all_matching(b, user, now, ids, filter) returns y {
    prove every i in 0..ids.size { identical(x[i], y[i]) } by {
      same_match(a, b, user, now, ids[i], filter)
    }

    prove identical(x, y)
  }
}

// ## Requests for advice

proof fn same_requests_on(a: State, b: State, user: User, owner: Owner, now: Moment, id: Int) {
  require look_alike(a, b, user) and identical(access.owner(a, user), some(owner))
  claim if access.requests_on(a, owner, now, id) returns in_a
      and access.requests_on(b, owner, now, id) returns in_b {
    identical(in_a, in_b)
  }

  if access.requests_on(a, owner, now, id) returns x
      and access.requests_on(b, owner, now, id) returns y {
    same_members_sorted(x, y, (one, other) => one < other)
  }
}

proof fn same_requests(a: State, b: State, user: User, owner: Owner, now: Moment) {
  require look_alike(a, b, user) and identical(access.owner(a, user), some(owner))
  claim if advice.requests(a, owner, now) returns in_a
      and advice.requests(b, owner, now) returns in_b {
    identical(in_a, in_b)
  }

  spec ids = a.subjects.all().keys()
  if advice.by_subject(a, owner, now, ids) returns x
      and advice.by_subject(b, owner, now, ids) returns y {
    prove every i in 0..ids.size { identical(x[i], y[i]) } by {
      same_requests_on(a, b, user, owner, now, ids[i])
    }

    prove identical(x, y)
  }
}

// ## A summary

proof fn same_line(
  a: State,
  b: State,
  user: User,
  owner: Owner,
  now: Moment,
  asking: [Int],
  id: Int,
) {
  require look_alike(a, b, user) and identical(access.owner(a, user), some(owner))
  claim if news.line(a, owner, now, asking, id) returns in_a
      and news.line(b, owner, now, asking, id) returns in_b {
    identical(in_a, in_b)
  }

  same_access(a, b, user, id)
  if owner.insider(a, id) is some(insider) {
    state.same_posts(a, b, insider, a.posts_read(insider))
    state.same_posts(a, b, insider, max(a.posts_read(insider), a.posts_covered(insider)))
  }
}

proof fn same_news(a: State, b: State, user: User, owner: Owner, now: Moment) {
  require look_alike(a, b, user) and identical(access.owner(a, user), some(owner))
  claim if news.lines(a, owner, now) returns in_a and news.lines(b, owner, now) returns in_b {
    identical(in_a, in_b)
  }

  same_requests(a, b, user, owner, now)
  spec ids = a.threads.all().keys()
  if advice.requests(a, owner, now) returns asking
      and news.by_thread(a, owner, now, asking, ids) returns x
      and news.by_thread(b, owner, now, asking, ids) returns y {
    prove every i in 0..ids.size { identical(x[i], y[i]) } by {
      same_line(a, b, user, owner, now, asking, ids[i])
    }

    prove identical(x, y)
  }
}

// ## A conversation

proof fn same_quotations(a: State, b: State, user: User, site: OwnSite, id: Int, text: Str) {
  require look_alike(a, b, user)
  claim if quotations.in_post(a, user, site, id, text) returns in_a
      and quotations.in_post(b, user, site, id, text) returns in_b {
    identical(in_a, in_b)
  }

  if quotations.links_in(site, text) returns links
      and quotations.quote_all(a, user, id, links) returns x
      and quotations.quote_all(b, user, id, links) returns y {
    prove every i in 0..links.size { identical(x[i], y[i]) } by {
      same_access(a, b, user, links[i].1.thread_id)
    }

    prove identical(x, y)
  }
}

proof fn same_post(
  a: State,
  b: State,
  user: User,
  site: OwnSite,
  insider: Insider,
  number: Int,
  post: Post,
) {
  require look_alike(a, b, user) and a.has_same_thread_as(b, insider.thread_id, insider.user_id)
  claim if posts.show(a, user, site, insider, number, post) returns in_a
      and posts.show(b, user, site, insider, number, post) returns in_b {
    identical(in_a, in_b)
  }

  state.same_helpers(a, b, insider, number)
  same_quotations(a, b, user, site, insider.thread_id, post.text)
}

proof fn same_conversation(a: State, b: State, user: User, site: OwnSite, id: Int) {
  require look_alike(a, b, user)
  claim if reply_to(a, user, :conversation(site, id)) returns in_a
      and reply_to(b, user, :conversation(site, id)) returns in_b {
    identical(in_a, in_b)
  }

  same_access(a, b, user, id)
  if access.insider(a, user, id) is some(insider) {
    state.same_posts(a, b, insider, 0)
    state.same_seats(a, b, insider)
    prove if posts.participants(a, insider) returns in_a
        and posts.participants(b, insider) returns in_b {
      identical(in_a, in_b)
    }

    if a.posts_in(insider) returns all
        and posts.show_all(a, user, site, insider, all) returns x
        and posts.show_all(b, user, site, insider, all) returns y {
      prove every i in 0..all.size { identical(x[i], y[i]) } by {
        same_post(a, b, user, site, insider, all[i].0, all[i].1)
      }

      prove identical(x, y)
    }
  }
}
