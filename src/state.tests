// These tests break each rule on purpose. The mutations never do, so nothing else would notice if a
// rule were weakened or removed. They're under the same headings as in rules.stet.

const a_rivalry = Rivalry { note: "", since: Moment.epoch() }
const a_thread = Thread { subject_id: 1, started: Moment.epoch() }

// Ann's store and Bo's are rivals, and Cy's has none. Ann is in thread 1, has left
// thread 2, and shares thread 3 with Cy.
fn sample_state() -> State {
  var sample = State {}
  for id in ["alder", "birch", "cedar"] { sample.shops.insert(id, Shop { name: "A", town: "B" }) }
  sample.owners.insert("ann", "alder")
  sample.owners.insert("bo", "birch")
  sample.owners.insert("cy", "cedar")
  sample.rivalries.insert(("alder", "birch"), a_rivalry)
  sample.seats.insert((1, "alder"), :inside)
  sample.seats.insert((2, "alder"), :left)
  sample.seats.insert((3, "alder"), :inside)
  sample.seats.insert((3, "cedar"), :inside)
  sample.exclusions.insert(("birch", 1), Moment.epoch())
  sample.posts.insert((3, 1), post_by("ann", 3))
  sample.subjects.insert(1, Subject { title: "Pay", topic: :staffing })
  for id in 1..=3 { sample.threads.insert(id, a_thread) }
  sample
}

fn post_by(author_id: Str, thread_id: Int, text: PostText = "Hello") -> Private<Post> {
  Private("{thread_id}", Post { author_id, text, at: Moment.epoch(), is_edited: text != "Hello" })
}

// Returns whether the rules let `user_id` make this edit to the sample.
fn is_allowed(user_id: Str, make_edit: fn(edit State)) -> Bool {
  broken_rule(sample_state(), user_id, make_edit) is none
}

fn broken_rule(before: State, user_id: Str, make_edit: fn(edit State)) -> Text? {
  role = if user_id == "coordinator" { Role.coordinator } else { Role.owner }
  var after = copy before, tx = saved_state.fake_tx(user_id, Moment.epoch(), role.rank())
  make_edit(edit after)
  saved_state.run_rules(before, after, edit tx)
  tx.broken_rule.map(error => "{error.text()}")
}

// ## Stores

test "only a coordinator changes the stores" {
  (id, shop) = (each("alder", "elm"), Shop { name: "New", town: "Town" })
  expect is_allowed("coordinator", db => db.shops.put(id, shop))
  expect not is_allowed("ann", db => db.shops.put(id, shop))
}

test "not even a coordinator removes a store or a subject" {
  expect not is_allowed("coordinator", db => db.shops.remove("cedar"))
  expect not is_allowed("coordinator", db => db.subjects.remove(1))
}

// ## Accounts

test "only a coordinator gives a store an owner, and never one that another store has" {
  expect is_allowed("coordinator", db => db.owners.put("di", "alder"))
  expect not is_allowed("di", db => db.owners.put("di", "alder"))
  expect not is_allowed(each("ann", "coordinator"), db => db.owners.put("ann", "birch"))
}

test "an owner isn't removed from their store, which would let them be added to its rival" {
  owner_id = each("ann", "cy")  // Ann has written a post, and Cy hasn't.
  expect broken_rule(sample_state(), "coordinator", db => db.owners.remove(owner_id))
    == "an account never leaves its store"
}

test "only a coordinator can set someone else's name" {
  expect is_allowed(each("ann", "coordinator"), db => db.names.put("ann", "Ann"))
  expect not is_allowed("bo", db => db.names.put("ann", "Ann"))
}

// Returns a coordinator's change that has just added an account, and that account's id.
fn change_with_account() -> (saved_state.Tx, Text) {
  var tx = saved_state.fake_tx("coordinator", Moment.epoch(), Role.coordinator.rank())
  id = copy members.add_account(edit tx, "di@example.com", members.no_password(), database).id
  (tx, id)
}

test "someone who has an account keeps a name" {
  var (tx, id) = change_with_account()
  var before = sample_state()
  for named in [id, "withdrawn"] { before.names.insert(named, "Di") }
  var after = copy before
  has_account = each(true, false)
  after.names.remove(if has_account { id } else { "withdrawn" })
  saved_state.run_rules(before, after, edit tx)
  expect (tx.broken_rule is not none) == has_account
}

test "nobody is both an owner and a coordinator" {
  var (tx, id) = change_with_account()
  var before = sample_state()
  (was_owner, is_promoted) = (each(true, false), each(true, false))
  if was_owner { before.owners.insert(id, "alder") }
  var after = copy before
  after.owners.put(id, "alder")
  if is_promoted {
    members.set_role(edit tx, id, Role.coordinator.rank(), members.allowed_by_app(), database)
  }

  saved_state.run_rules(before, after, edit tx)
  expect (tx.broken_rule is not none) == is_promoted
}

// ## Invitations

test "an invitation is saved with its sender, who stays the same until it's withdrawn" {
  var (tx, id) = change_with_account()
  var before = sample_state()
  senders: List<Text?> = [none, some("coordinator"), some("another")]
  (is_new, was, now) = (each(true, false), each(senders), each(senders))
  if not is_new {
    before.names.insert(id, "Di")
    if was is some(sender) { before.inviters.insert(id, sender) }
  }

  var after = copy before
  after.names.put(id, "Diana")
  if now is some(sender) { after.inviters.put(id, sender) } else { after.inviters.remove(id) }
  saved_state.run_rules(before, after, edit tx)
  expect (tx.broken_rule is none) == if is_new { now == "coordinator" } else { now == was }
}

test "a coordinator isn't disabled while an invitation of theirs is waiting" {
  var (tx, id) = change_with_account()
  sender = members.add_account(edit tx, "max@example.com", members.no_password(), database)
  var saved = sample_state()
  saved.inviters.insert(id, sender.id)
  is_disabled = each(true, false)
  if is_disabled {
    members.disable(edit tx, sender.id, members.allowed_by_app(), database)
  }

  saved_state.run_rules(saved, saved, edit tx)
  expect (tx.broken_rule is not none) == is_disabled
}

// ## Rivalries

test "only a coordinator records or erases a rivalry" {
  user = each("coordinator", "ann")
  expect is_allowed(user, db => db.rivalries.remove(("alder", "birch"))) == (user == "coordinator")
  expect is_allowed(user, db => db.rivalries.put(("birch", "cedar"), a_rivalry))
    == (user == "coordinator")
}

test "a rivalry is between two different stores, under the key that's looked up" {
  (one, other) = each(("cedar", "cedar"), ("cedar", "birch"), ("cedar", "nowhere"))
  expect not is_allowed("coordinator", db => db.rivalries.put((one, other), a_rivalry))
}

test "a rivalry ends at the newest thread, even one that's saved as ended from the start" {
  (last, key) = (each(0, 2, 3, 4), each(("alder", "birch"), ("birch", "cedar")))
  ended = Rivalry { ..a_rivalry, last_thread: last }
  expect is_allowed("coordinator", db => db.rivalries.put(key, ended)) == (last == 3)
}

test "an ended rivalry's line doesn't move, though the rivalry can begin again" {
  var before = sample_state()
  before.rivalries.put(("alder", "birch"), Rivalry { ..a_rivalry, last_thread: 2 })
  last: Int? = each(some(1), some(2), some(3), none)
  earlier: List<EndedRivalry> = if last is none { [ended_at(2)] } else { [] }
  edited = Rivalry { ..a_rivalry, note: "Edited", last_thread: last, earlier }
  broken = broken_rule(before, "coordinator", db => db.rivalries.put(("alder", "birch"), edited))
  expect (broken is none) == (last is none or last == 2)
}

fn ended_at(last_thread: Int) -> EndedRivalry {
  EndedRivalry { note: "", since: Moment.epoch(), last_thread }
}

test "an ended rivalry isn't lost when a later one is recorded or erased" {
  var before = sample_state()
  key: (Text, Text) = ("alder", "birch")
  before.rivalries.put(key, Rivalry { ..a_rivalry, last_thread: 2, earlier: [ended_at(1)] })
  (row, is_right): (Rivalry?, Bool) = each(
    (some(Rivalry { ..a_rivalry, earlier: [ended_at(1), ended_at(2)] }), true),
    (some(Rivalry { ..a_rivalry, earlier: [ended_at(1)] }), false),
    (some(Rivalry { ..a_rivalry, last_thread: 1 }), true),
    (some(Rivalry { ..a_rivalry, last_thread: 2 }), false),
    (none, false),
  )

  broken = broken_rule(before, "coordinator", db => {
    if row is some(rivalry) { db.rivalries.put(key, rivalry) } else { db.rivalries.remove(key) }
  })

  expect broken
    == if is_right { none } else { some("an ended rivalry is kept until it's erased itself") }
}

// ## Threads and their titles

test "a thread needs a store inside it and a subject, and a subject needs its first thread" {
  (has_seat, has_subject) = (each(true, false), each(true, false))
  is_kept = is_allowed("ann", db => {
    db.threads.insert(4, Thread { ..a_thread, subject_id: 4 })
    if has_seat { db.seats.insert((4, "alder"), :inside) }
    if has_subject { db.subjects.insert(4, db.subject(1)) }
  })

  expect is_kept == (has_seat and has_subject)
  expect not is_allowed("coordinator", db => db.threads.insert(4, a_thread))
  expect not is_allowed(each("ann", "coordinator"), db => db.subjects.insert(2, db.subject(1)))
}

test "only a coordinator rewords a title, and nobody removes a thread" {
  (user, reworded) = (each("ann", "coordinator"), Subject { title: "Wages", topic: :staffing })
  expect is_allowed(user, db => db.subjects.put(1, reworded)) == (user == "coordinator")
  expect not is_allowed(user, db => db.threads.remove(1))
}

test "a new thread takes the next number" {
  id = each(-1, 0, 4, 5)
  broken = broken_rule(sample_state(), "ann", db => {
    db.threads.insert(id, a_thread)
    db.seats.insert((id, "alder"), :inside)
    db.posts.insert((id, 1), post_by("ann", id))
  })

  expect broken == if id == 4 { none } else { some("threads are numbered from 1, with no gaps") }
}

// ## Seats

test "no store gets into a thread that its rival is in, or has left" {
  thread_id = each(1, 2)
  expect is_allowed("cy", db => db.seats.put((thread_id, "cedar"), :inside))
  expect not is_allowed("bo", db => db.seats.put((thread_id, "birch"), :inside))
}

test "a new rivalry has to take both stores out of a thread that they've shared" {
  (alder, cedar) = (each(Seat.all), each(Seat.all))
  is_kept = is_allowed("coordinator", db => {
    db.rivalries.put(("alder", "cedar"), a_rivalry)
    db.seats.put((3, "alder"), alder)
    db.seats.put((3, "cedar"), cedar)
  })

  expect is_kept == (alder is :taken_out and cedar is :taken_out)
}

test "only its own owners take a store into a thread" {
  user = each("ann", "coordinator")
  expect not is_allowed(user, db => db.seats.put((1, "cedar"), each(Seat.all)))
}

test "nobody takes another store out of a thread with no rivalry behind it, even a coordinator" {
  user = each("ann", "cy", "coordinator")
  expect is_allowed(user, db => db.seats.put((3, "cedar"), :left)) == (user == "cy")
  expect not is_allowed(user, db => db.seats.put((3, "cedar"), :taken_out))
}

test "a store can't block its rivals by a seat that it never sat in" {
  expect not is_allowed("cy", db => db.seats.put((1, "cedar"), each(Seat.left, Seat.taken_out)))
}

test "a new rivalry takes a store out of only the threads that it divides, and isn't counted" {
  thread_id = each(1, 3)
  is_kept = is_allowed("coordinator", db => {
    db.record_rivalry("alder", "cedar", "", Moment.epoch())
    db.take_out(thread_id, "alder")
  })

  expect is_kept == (thread_id == 3)
  expect not is_allowed("coordinator", db => {
    db.record_rivalry("alder", "cedar", "", Moment.epoch())
    db.exclusions.put(("cedar", 3), Moment.epoch())
  })
}

test "a coordinator only puts back a store that was taken out, once no rival has been there" {
  var before = sample_state()
  before.record_rivalry("alder", "cedar", "", Moment.epoch())
  (seat, is_erased) = (each(Seat.left, Seat.taken_out), each(true, false))
  before.seats.put((3, "cedar"), seat)
  broken = broken_rule(before, "coordinator", db => {
    if is_erased { db.erase_rivalry(("alder", "cedar")) }
    db.seats.put((3, "cedar"), :inside)
  })

  expect (broken is none) == (seat is :taken_out and is_erased)
}

test "nobody marks a store that has left as taken out, so that an erasure would put it in" {
  var before = sample_state()
  before.seats.put((3, "cedar"), :left)
  before.record_rivalry("alder", "cedar", "", Moment.epoch())
  user = each("cy", "coordinator")
  expect broken_rule(before, user, db => db.seats.put((3, "cedar"), :taken_out)) is not none
}

test "no store takes a seat in a thread that's yet to be started" {
  expect broken_rule(sample_state(), "ann", db => db.seats.insert((4, "alder"), :inside))
    == "a seat is in a thread that exists"
}

test "a coordinator can't join, write or mark, even if a row says that they own a store" {
  var before = sample_state()
  before.owners.put("coordinator", "cedar")
  user = each("cy", "coordinator")
  edits = [
    broken_rule(before, user, db => db.seats.put((1, "cedar"), :inside)),
    broken_rule(before, user, db => db.posts.put((3, 2), post_by(user, 3))),
    broken_rule(before, user, db => db.thanks.put((3, 1, user), Moment.epoch())),
  ]

  expect edits.all(broken => (broken is none) == (user == "cy"))
}

test "no seat or exclusion is ever erased" {
  user = each("ann", "bo", "coordinator")
  expect not is_allowed(user, db => db.seats.remove((2, "alder")))
  expect not is_allowed(user, db => db.exclusions.remove(("birch", 1)))
}

// ## Refusals

test "an exclusion needs a rival in the thread, the store's own request and the true time" {
  (user, now) = (each("ann", "bo", "cy", "coordinator"), Moment.epoch())
  expect is_allowed(user, db => db.exclusions.put(("birch", 2), now)) == (user == "bo")
  expect not is_allowed(user, db => db.exclusions.put(("birch", 2), now - 1h))
  expect not is_allowed(user, db => db.exclusions.put(("cedar", each(1, 3, 4)), now))
}

test "a refusal is counted unless the store is inside another thread on the subject" {
  var before = sample_state()
  (seat, user, now) = (each(Seat.all), each("ann", "bo", "coordinator"), Moment.epoch())
  before.threads.insert(4, a_thread)
  before.seats.insert((4, "birch"), seat)
  expect (broken_rule(before, user, db => db.exclusions.put(("birch", 2), now)) is none)
    == (user == "bo" and seat is not :inside)
  expect (broken_rule(before, user, db => db.refused_offers.put(("birch", 2), now)) is none)
    == (user == "bo" and seat is :inside)
}

test "a refusal that isn't counted needs a rival in the thread too, and is never erased" {
  expect not is_allowed("cy", db => db.refused_offers.put(("cedar", 1), Moment.epoch()))
  var before = sample_state()
  before.refused_offers.insert(("birch", 2), Moment.epoch())
  user = each("bo", "coordinator")
  expect broken_rule(before, user, db => db.refused_offers.remove(("birch", 2))) is not none
}

// ## Posts

test "only those inside a thread write in it" {
  expect is_allowed("ann", db => db.posts.put((1, 1), post_by("ann", 1)))
  expect not is_allowed("ann", db => db.posts.put((2, 1), post_by("ann", 2)))
  user = each("bo", "cy", "coordinator")
  expect not is_allowed(user, db => db.posts.put((1, 1), post_by(user, 1)))
}

test "a post stays in its thread, and only its author writes it" {
  expect is_allowed("ann", db => db.posts.put((3, 1), post_by("ann", 3, "Changed")))
  expect not is_allowed("cy", db => db.posts.put((3, 1), post_by(each("ann", "cy"), 3, "Changed")))
  expect not is_allowed("cy", db => db.posts.put((3, 2), post_by("ann", 3)))
  expect not is_allowed("ann", db => db.posts.put((3, 2), post_by("ann", 1)))
  expect not is_allowed("ann", db => db.posts.remove((3, 1)))
}

test "a post has the time that it was written, and says if it was edited" {
  (number, at) = (each(1, 2), each(Moment.epoch(), Moment.epoch() + 1h))
  post = Post { author_id: "ann", text: "Changed", at, is_edited: each(true, false) }
  expect is_allowed("ann", db => db.posts.put((3, number), Private("3", post)))
    == (at == Moment.epoch() and (post.is_edited or number == 2))
}

// ## Helpful marks and bookmarks

test "nobody marks their own post as helpful" {
  expect broken_rule(sample_state(), "ann", db => db.thanks.put((3, 1, "ann"), Moment.epoch()))
    == "nobody marks their own post as helpful"
}

test "nobody marks a post as read or helpful for someone else" {
  user = each("ann", "cy")
  expect is_allowed(user, db => db.bookmarks.put(("ann", 3), 1)) == (user == "ann")
  expect is_allowed(user, db => db.thanks.put((3, 1, "cy"), Moment.epoch())) == (user == "cy")
}

test "only those inside a thread mark its posts, and only one that's there" {
  (user, now) = (each("bo", "cy", "coordinator"), Moment.epoch())
  expect is_allowed(user, db => db.thanks.put((3, 1, user), now)) == (user == "cy")
  expect is_allowed(user, db => db.bookmarks.put((user, 3), 1)) == (user == "cy")
  expect not is_allowed(user, db => db.thanks.put((3, 2, user), now))
}

test "a store that has left can't mark a post, or take a mark back" {
  var before = sample_state()
  before.seats.put((3, "cedar"), :left)
  had_marked = each(true, false)
  if had_marked { before.thanks.put((3, 1, "cy"), Moment.epoch()) }
  broken = broken_rule(before, "cy", db => {
    if had_marked {
      db.thanks.remove((3, 1, "cy"))
    } else {
      db.thanks.put((3, 1, "cy"), Moment.epoch())
    }
  })

  expect broken == "only those inside a thread mark its posts, and only for themselves"
}

// ## Requests for advice

test "nobody declines a request for someone else" {
  user = each("ann", "cy", "coordinator")
  expect is_allowed(user, db => db.declined.put(("cy", 2), Moment.epoch())) == (user == "cy")
}

// ## Summaries

test "only an owner changes their choices for the summary" {
  (user, chosen) =
    (each("ann", "cy", "coordinator", ""), Subscription { frequency: :mondays, topics: [] })
  expect is_allowed(user, db => db.subscriptions.put("cy", chosen)) == (user == "cy")
}

test "a link can set someone to Never, but not change their topics, and its code stays" {
  (user, keeps_topics) = (each("ann", ""), each(true, false))
  stopped = Subscription { frequency: :off, topics: Topic.all.filter(_ => keeps_topics) }
  expect is_allowed(user, db => db.subscriptions.put("cy", stopped)) == keeps_topics

  var before = sample_state()
  before.stop_codes.insert("cy", "one")
  expect broken_rule(before, user, db => db.stop_codes.put("cy", "another")) is not none
}

test "nobody asks for someone else's summary, or marks news as covered" {
  user = each("ann", "cy", "coordinator", "")
  expect is_allowed(user, db => db.owed.put("cy", :asked)) == (user == "cy")
  expect is_allowed(user, db => db.covered.put(("cy", 3), 1)) == (user == "")
}
