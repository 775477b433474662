// Who may see and do what. Queries and mutations get their rows from these functions, and don't
// test the user themselves. An export that takes `Staff` is only for coordinators.
import calls
import server/backend { Staff, User }
import server/members { Member }
import server/private_rows
import server/private_rows { Private, Reader }
import ./roles
import ./state { Post, Seat, Shop, State, Thread }

pub fn shop(db: State, _coordinator: Staff, id: Str) -> Shop {
  db.shops.get(id) else fail calls.not_found("There's no such store.")
}

// The store that the user speaks for. A coordinator has none.
pub fn shop_of(db: State, user: User) -> Text? {
  if roles.is_coordinator(user.role) { none } else { db.owners.get(user.id) }
}

pub fn own_shop(db: State, user: User) -> Text {
  shop_of(db, user) else fail calls.forbidden("Only a store's owners can take part in threads.")
}

// Someone who speaks for a store. It takes one to read what's kept for them (personal.stet).
pub check Owner { pub readonly user_id: Text, pub readonly shop_id: Text }

pub fn owner(db: State, user: User) -> Owner? {
  Owner { user_id: user.id, shop_id: try shop_of(db, user) }
}

// An owner who may be sent mail. They needn't be the caller, so package.stet lets only
// summary_mail.stet ask.
pub fn recipient(db: State, member: Member) -> Owner? {
  claim if result is some(found) {
    found.user_id == member.id and db.owners.row(member.id) == found.shop_id
  }

  if member.disabled or member.invited or roles.is_coordinator(member.role) { return none }
  Owner { user_id: member.id, shop_id: try db.owners.get(member.id) }
}

pub fn require_owner(db: State, user: User) -> Owner {
  owner(db, user) else fail calls.forbidden("This is only for a store's owners.")
}

// Anyone who is signed in may know this much of any thread.
pub fn thread(db: State, id: Int) -> Thread {
  db.threads.get(id) else fail calls.not_found("There's no such thread.")
}

// How the user's own store stands with a thread. A coordinator is an onlooker. A store is separated
// if it shared the thread with one that has since been recorded as its rival.
pub type Standing = onlooker | outside | inside | left | shut_out | separated

// A store isn't told that it's blocked until it has asked to join. Otherwise one with a single
// rival could read that rival's threads off the board, and the coordinator would never hear of it.
pub fn standing(db: State, user: User, thread_id: Int) -> Standing {
  shop_id = shop_of(db, user) else return :onlooker
  is_barred = db.was_refused(thread_id, shop_id) and db.is_blocked(thread_id, shop_id)
  standing_for(db.seat(thread_id, shop_id), is_barred)
}

table standing_for(seat: Seat?, is_barred: Bool) -> Standing {
  some(:inside)    | _     => :inside
  some(:taken_out) | _     => :separated
  some(:left)      | true  => :separated
  some(:left)      | false => :left
  none             | true  => :shut_out
  none             | false => :outside
}

// A former rival's rivalry has ended, and isn't recorded again.
pub data RivalIds { present: List<Text> = [], former: List<Text> = [] }

// An owner may know their own store's rivals, and no other store's.
pub fn own_rivals(db: State, user: User) -> RivalIds {
  // The harm: a store that's listed as a present rival would be let into some thread, or one that
  // can shut this store out isn't listed at all.
  claim if db.has_only_ordered_pairs()
      and is_owner(db, user)
      and db.owners.row(user.id) is some(own) {
    every other: Text, id: Int {
      if db.are_rivals_in(id, own, other) {
        result.present.has(other) or result.former.has(other)
      } else {
        not result.present.has(other)
      }
    }
  }

  claim if db.has_only_ordered_pairs()
      and is_owner(db, user)
      and db.owners.row(user.id) is some(own) {
    every other: Text {
      result.former.has(other) == (db.rivalries.row(state.pair(own, other))?.has_ended() == true)
    }
  }

  shop_id = shop_of(db, user) else return RivalIds {}
  present = db.rivalries.all_with_key(it => it.present, shop_id).keys()
  former = db.rivalries.all_with_key(it => it.ended, shop_id).keys()
  prove every key in former {
    (key.0 == shop_id or key.1 == shop_id) and db.rivalries.row(key)?.has_ended() == true
  }

  RivalIds { present: other_sides(present, shop_id), former: other_sides(former, shop_id) }
}

fn other_sides(pairs: [(Text, Text)], shop_id: Str) -> List<Text> {
  pairs.map(((one, other)) => if one == shop_id { copy other } else { copy one })
}

// ## Requests for advice

const request_lifetime = 24h * 14

// The ids of the subject's parallel threads that are asking this owner for advice, oldest first.
pub fn requests_on(db: State, asked: Owner, now: Moment, subject_id: Int) -> List<Int> {
  claim result.strictly_sorted((a, b) => a < b)
  claim every id: Int {
    result.has(id)
      == (db.threads.row(id) is some(parallel)
        and parallel.subject_id == subject_id
        and id != subject_id
        and now - parallel.started < 336h
        and db.sits_beside(id, asked.shop_id)
        and db.seat(id, asked.shop_id) is none
        and not db.has_refusal(id, asked.shop_id)
        and not db.has_declined(asked, id))
  }

  ids = db.threads_on(subject_id)
  if not ids.any(id => db.seat(id, asked.shop_id) == some(:inside)) { return [] }
  ids.filter(id => {
    id != subject_id
      and now - db.thread(id).started < request_lifetime
      and not has_tried(db, asked, id)
      and not db.has_declined(asked, id)
  })
}

// Whether their store has been in the thread, or been refused there.
pub fn has_tried(db: State, who: Owner, thread_id: Int) -> Bool {
  db.seat(thread_id, who.shop_id) is not none or db.was_refused(thread_id, who.shop_id)
}

// ## Inside a thread

// Who may read a thread, said of the saved rows, for claims.
pub spec fn may_read(db: State, user: User, thread_id: Int) -> Bool {
  is_owner(db, user)
    and db.owners.row(user.id) is some(own)
    and db.seat(thread_id, own) == some(:inside)
}

pub spec fn is_owner(db: State, user: User) -> Bool {
  user.role < roles.Role.coordinator.rank() and db.owners.row(user.id) is not none
}

// An owner whose store is inside a thread. Only `Owner.insider` can make one, and it takes one to
// reach anything that's kept there (inside.stet).
pub check Insider {
  pub readonly thread_id: Int,
  pub readonly shop_id: Text,
  pub readonly user_id: Text,
  reader: Reader,
}

pub fn insider(db: State, user: User, thread_id: Int) -> Insider? {
  claim (result is not none) == may_read(db, user, thread_id)
  claim if result is some(found) {
    found.reader.owner == "{thread_id}"
      and found.thread_id == thread_id
      and found.user_id == user.id
      and db.owners.row(user.id) == found.shop_id
  }

  // The harm: nobody is given the key to a thread in which their rival could have spoken.
  claim if db.keeps_rivals_apart() and result is some(found) {
    every other: Text {
      not (db.are_rivals_in(thread_id, found.shop_id, other)
        and db.seat(thread_id, other) is not none)
    }
  }

  (try owner(db, user)).insider(db, thread_id)
}

pub fn Owner.insider(self, db: State, thread_id: Int) -> Insider? {
  claim (result is not none) == (db.seat(thread_id, @shop_id) == some(:inside))
  claim if result is some(found) {
    found.reader.owner == "{thread_id}"
      and found.thread_id == thread_id
      and found.user_id == @user_id
  }

  if db.seat(thread_id, @shop_id) != some(:inside) { return none }
  reader = private_rows.read_as("{thread_id}")
  Insider { thread_id, shop_id: @shop_id, user_id: @user_id, reader }
}

pub fn require_insider(db: State, user: User, thread_id: Int) -> Insider {
  insider(db, user, thread_id) else fail calls.forbidden("Your store isn't in this thread.")
}

pub fn Insider.open(self, stored: Private<Post>) -> Post {
  copy (stored.read(@reader) else panic("a post belongs to its thread"))
}

pub fn post(db: State, viewer: Insider, number: Int) -> Post {
  db.post(viewer, number) else fail calls.not_found("There's no such post.")
}

pub fn own_post(db: State, viewer: Insider, number: Int) -> Post {
  found = post(db, viewer, number)
  if found.author_id != viewer.user_id { fail calls.forbidden("You can only edit your own posts.") }
  found
}

pub fn others_post(db: State, viewer: Insider, number: Int) -> Post {
  found = post(db, viewer, number)
  if found.author_id == viewer.user_id {
    fail calls.forbidden("You can't mark your own post as helpful.")
  }

  found
}
