// The rules that every change has to follow, whichever mutation made it. If one is broken, nothing
// is saved. One that has a `proved require` is also proved never to be broken by any mutation.
//
// Each subject has a section below, with all of its rules.
part of state

pub State is saved_state.Stored {
  keeps_members = true
  keeps_jobs = true
  staff_role = Role.coordinator.rank()  // The lowest rank for an export that takes `Staff`.

  fn rules(before: State, after: State, edit tx: saved_state.Tx) {
    // A new table won't compile until it's listed here, as a reminder to give it a rule.
    State {
      names: _,
      shops: _,
      owners: _,
      inviters: _,
      rivalries: _,
      subjects: _,
      threads: _,
      last_round: _,
      seats: _,
      exclusions: _,
      refused_offers: _,
      posts: _,
      thanks: _,
      bookmarks: _,
      declined: _,
      subscriptions: _,
      stop_codes: _,
      owed: _,
      covered: _,
    } = after

    shop_rules(before, after, edit tx)
    account_rules(before, after, edit tx)
    invitation_rules(before, after, edit tx)
    rivalry_rules(before, after, edit tx)
    thread_rules(before, after, edit tx)
    seat_rules(before, after, edit tx)
    refusal_rules(before, after, edit tx)
    post_rules(before, after, edit tx)
    mark_rules(before, after, edit tx)
    request_rules(before, after, edit tx)
    summary_rules(before, after, edit tx)

    // The forum's promise, which the rules above add up to. The invariants would refuse a change
    // that brought rivals together, and none gets that far. Without a `proved require` of its own,
    // this function couldn't leave those of its sections for each mutation to prove.
    if not tx.skips_proof {
      proved require if before.keeps_rivals_apart() { after.keeps_rivals_apart() }
    }
  }

  // These run after every change too, and a new release tests them on all the rows that it finds.
  fn invariants(before: State, after: State, edit checks: saved_state.Checks) {
    rivalry_invariants(before, after, edit checks)
    thread_invariants(before, after, edit checks)
    seat_invariants(before, after, edit checks)

    are_apart = rivals_stay_apart(before, after)
    checks.guard_rule("no store is inside a thread that its rival has been in", are_apart)

    // At a start, `before` is empty.
    is_safe_start = before.seats.size() > 0 or after.has_only_safe_seats()
    checks.guard_rule("the saved seats keep rivals apart", is_safe_start)

    // So rivals are apart in whatever is saved, including the rows that a release starts with.
    proved require if before.keeps_rivals_apart() and is_safe_start and checks.have_passed() {
      after.keeps_rivals_apart()
    }
  }
}

// The rules have their own test of this, so that a slip in access.stet isn't in both.
fn speaks_for(state: State, tx: saved_state.Tx, shop_id: Str) -> Bool {
  not roles.is_coordinator(tx.role) and state.owners.get(tx.user_id) == shop_id
}

fn is_insider(state: State, tx: saved_state.Tx, thread_id: Int) -> Bool {
  shop_id = state.owners.get(tx.user_id) else return false
  speaks_for(state, tx, shop_id) and state.is_inside(thread_id, shop_id)
}

// ## Stores

fn shop_rules(before: State, after: State, edit tx: saved_state.Tx) {
  is_same = after.shops.all_changes(before.shops, (_, _, _) => false)
  kept_shops =
    tx.keeps_rule("only a coordinator changes the stores", roles.is_coordinator(tx.role) or is_same)
  proved require kept_shops

  kept_history = tx.keeps_rule(
    "no store is ever erased",
    after.shops.all_changes(before.shops, (_, _, shop) => shop is not none),
  )
  proved require kept_history
}

// ## Accounts

fn account_rules(before: State, after: State, edit tx: saved_state.Tx) {
  is_same = after.owners.all_changes(before.owners, (_, _, _) => false)
  kept_owners = tx.keeps_rule(
    "only a coordinator changes a store's owners",
    roles.is_coordinator(tx.role) or is_same,
  )
  proved require kept_owners

  kept_in_place = tx.keeps_rule("an account never leaves its store", nobody_moves(before, after))
  proved require kept_in_place

  // The rest are about the library's accounts, and are only checked as each change is saved.
  is_own_name = after.names.all_changes(before.names, (id, _, _) => id == tx.user_id)
  may_name = roles.is_coordinator(tx.role) or is_own_name
  tx.guard_rule("only a coordinator can set someone else's name", may_name)

  // Without a name, someone could read a thread and not be listed in it.
  stay_named = after.names.all_changes(before.names, (id, _, name) => {
    name is not none or tx.members.get(id) is none
  })

  tx.guard_rule("a name is only removed along with its account", stay_named)

  // A coordinator knows every store's rivals, and an owner has read threads.
  has_one_role = tx.members.new_roles().all(it => not after.owners.has(it.id))
    and after.owners.all_changes(before.owners, (id, _, _) => {
      not roles.is_coordinator(tx.members.get(id)?.role else 0)
    })

  tx.guard_rule("nobody is both an owner and a coordinator", has_one_role)
}

// If a row could be removed, the next change could add it again under a rival store.
fn nobody_moves(before: State, after: State) -> Bool {
  after.owners.all_old_rows(before.owners, _ => false)
}

// ## Invitations

fn invitation_rules(before: State, after: State, edit tx: saved_state.Tx) {
  have_senders = after.names.all_changes(before.names, (id, _, _) => {
    was_invited(before, id) or not is_waiting(tx, id) or after.inviters.has(id)
  })

  keep_senders = after.inviters.all_changes(before.inviters, (id, _, sender_id) => {
    if sender_id is none {
      tx.members.get(id) is none
    } else {
      sender_id == tx.user_id and not was_invited(before, id)
    }
  })

  tx.guard_rule("an invitation belongs to whoever first sent it", have_senders and keep_senders)

  // Only a coordinator can invite or disable someone, so no other change needs this walk.
  leaves_none = not roles.is_coordinator(tx.role)
    or after.inviters.all().to_list().all(((id, sender_id)) => {
      not (is_waiting(tx, id) and tx.members.get(sender_id)?.disabled == true)
    })

  tx.guard_rule("a disabled coordinator has no invitation waiting", leaves_none)
}

// An account has a name from its first invitation on, so one that has none yet is new.
fn was_invited(before: State, id: Str) -> Bool { before.names.has(id) }

fn is_waiting(tx: saved_state.Tx, id: Str) -> Bool { tx.members.get(id)?.invited == true }

// ## Rivalries

// numbering.stet has the tests of an ended one's line, and says why it matters.
fn rivalry_rules(before: State, after: State, edit tx: saved_state.Tx) {
  is_same = after.rivalries.all_changes(before.rivalries, (_, _, _) => false)
  kept_rivalries = tx.keeps_rule(
    "only a coordinator changes the rivalries",
    roles.is_coordinator(tx.role) or is_same,
  )
  proved require kept_rivalries

  kept_line = tx.keeps_rule(
    "a rivalry ends at the newest thread, and that line never moves",
    ends_at_newest_thread(before, after),
  )
  proved require kept_line

  kept_earlier = tx.keeps_rule(
    "an ended rivalry is kept until it's erased itself",
    keeps_earlier_rivalries(before, after),
  )
  proved require kept_earlier

  if not tx.skips_proof {
    proved require if before.numbers_threads_in_order() {
      divided_threads_stay_divided(before, after)
    }
  }
}

fn rivalry_invariants(before: State, after: State, edit checks: saved_state.Checks) {
  checks.guard_rule("a rivalry is between two different stores", are_pairs(before, after))
}

// A rivalry whose key was the wrong way round would never be found.
fn are_pairs(before: State, after: State) -> Bool {
  after.rivalries.all_changes(before.rivalries, (key, _, _) => {
    key.0 < key.1 and after.shops.has(key.0) and after.shops.has(key.1)
  })
}

// ## Threads and their titles

fn thread_rules(before: State, after: State, edit tx: saved_state.Tx) {
  kept_history = tx.keeps_rule("no thread or subject is ever erased", threads_stay(before, after))
  proved require kept_history

  kept_starters = tx.keeps_rule(
    "a thread is started by a store that's inside it, and has a subject",
    only_insiders_start(before, after, tx),
  )
  proved require kept_starters

  kept_titles = tx.keeps_rule(
    "only a coordinator rewords a title",
    roles.is_coordinator(tx.role) or after.subjects.all_old_rows(before.subjects, _ => false),
  )
  proved require kept_titles
}

fn thread_invariants(before: State, after: State, edit checks: saved_state.Checks) {
  kept_numbers = checks.keeps_rule(
    "threads are numbered from 1, with no gaps",
    are_numbered_in_order(before, after),
  )
  proved require kept_numbers

  is_numbered_start = before.threads.size() > 0 or after.has_only_numbered_threads()
  checks.guard_rule("the saved threads are numbered in order", is_numbered_start)
  proved require if before.numbers_threads_in_order()
      and is_numbered_start
      and checks.have_passed() {
    after.numbers_threads_in_order()
  }
}

fn threads_stay(before: State, after: State) -> Bool {
  after.threads.all_old_rows(before.threads, _ => false)
    and after.subjects.all_changes(before.subjects, (_, _, subject) => subject is not none)
}

// A subject begins with its first thread, whose id it has.
fn only_insiders_start(before: State, after: State, tx: saved_state.Tx) -> Bool {
  after.threads.all_changes(before.threads, (id, _, thread) => {
    is_insider(after, tx, id) and thread is some(started) and after.subjects.has(started.subject_id)
  })
    and after.subjects.all_changes(before.subjects, (id, old_subject, _) => {
      old_subject is not none or after.threads.get(id)?.subject_id == id
    })
}

// ## Seats

// That they keep rivals apart is the forum's promise, at the top of this file.
fn seat_rules(before: State, after: State, edit tx: saved_state.Tx) {
  kept_history = tx.keeps_rule(
    "no seat is ever erased",
    after.seats.all_changes(before.seats, (_, _, seat) => seat is not none),
  )
  proved require kept_history

  kept_seats = tx.keeps_rule(
    "only its own owners move a store, unless a rivalry takes it out or an erasure puts it back",
    seats_change_fairly(before, after, tx),
  )
  proved require kept_seats

  if not tx.skips_proof {
    // So an erasure puts back every store that it frees.
    proved require if before.numbers_threads_in_order() and before.strands_nobody() {
      after.strands_nobody()
    }
  }
}

fn seat_invariants(before: State, after: State, edit checks: saved_state.Checks) {
  kept_places =
    checks.keeps_rule("a seat is in a thread that exists", seats_are_in_threads(before, after))
  proved require kept_places
}

// A store's first seat is inside, so it can't block its rivals without being listed as there.
fn seats_change_fairly(before: State, after: State, tx: saved_state.Tx) -> Bool {
  after.seats.all_changes(before.seats, (key, old_seat, seat) => {
    is_own = speaks_for(before, tx, key.1)
    is_office = roles.is_coordinator(tx.role)
    match (old_seat, seat) {
      (some(:inside), some(:left)) => is_own
      (some(:inside), some(:taken_out)) => is_office and after.is_blocked(key.0, key.1)
      (some(:taken_out), some(:inside)) =>
        (is_own or is_office) and not after.is_blocked(key.0, key.1)
      (_, some(:inside)) => is_own
      else => false
    }
  })
}

// ## Refusals

fn refusal_rules(before: State, after: State, edit tx: saved_state.Tx) {
  kept_history = tx.keeps_rule("no refusal is ever erased", refusals_stay(before, after))
  proved require kept_history

  kept_exclusions = tx.keeps_rule(
    "an exclusion is only recorded as a store is refused at Join",
    exclusions_are_real(before, after, tx),
  )
  proved require kept_exclusions

  kept_offers = tx.keeps_rule(
    "a refusal goes uncounted just when the store is inside another thread on the subject",
    only_offers_go_uncounted(before, after, tx),
  )
  proved require kept_offers
}

fn refusals_stay(before: State, after: State) -> Bool {
  after.exclusions.all_old_rows(before.exclusions, _ => false)
    and after.refused_offers.all_old_rows(before.refused_offers, _ => false)
}

// A coordinator's change never adds one, so the report can't show them what that change did.
fn exclusions_are_real(before: State, after: State, tx: saved_state.Tx) -> Bool {
  after.exclusions.all_changes(before.exclusions, (key, _, at) => {
    (shop_id, thread_id) = key
    at == some(tx.now) and speaks_for(before, tx, shop_id) and after.is_blocked(thread_id, shop_id)
  })
}

fn only_offers_go_uncounted(before: State, after: State, tx: saved_state.Tx) -> Bool {
  after.exclusions.all_changes(before.exclusions, (key, _, _) => {
    not before.is_inside_another(key.1, key.0)
  })
    and after.refused_offers.all_changes(before.refused_offers, (key, _, _) => {
      (shop_id, thread_id) = key
      speaks_for(before, tx, shop_id)
        and after.is_blocked(thread_id, shop_id)
        and before.is_inside_another(thread_id, shop_id)
    })
}

// ## Posts

fn post_rules(before: State, after: State, edit tx: saved_state.Tx) {
  kept_writers =
    tx.keeps_rule("only those inside a thread write in it", only_insiders_write(before, after, tx))
  proved require kept_writers

  kept_posts = tx.keeps_rule(
    "a post stays in its thread, and only its author writes it",
    only_authors_write(before, after, tx),
  )
  proved require kept_posts
}

fn only_insiders_write(before: State, after: State, tx: saved_state.Tx) -> Bool {
  after.posts.all_changes(before.posts, (key, _, _) => is_insider(after, tx, key.0))
}

fn only_authors_write(before: State, after: State, tx: saved_state.Tx) -> Bool {
  after.posts.all_changes(before.posts, (key, old_row, new_row) => {
    reader = private_rows.read_as("{key.0}")
    some(row) = new_row else return false
    post = row.read(reader) else return false
    some(earlier) = old_row else return post.author_id == tx.user_id and post.at == tx.now
    earlier.read(reader) is some(was) and is_correction(was, post, tx.user_id)
  })
}

// An edited post says so, and keeps its author and its time.
fn is_correction(was: Post, post: Post, user_id: Str) -> Bool {
  was.author_id == user_id and post.author_id == user_id and post.at == was.at and post.is_edited
}

// ## Helpful marks and bookmarks

fn mark_rules(before: State, after: State, edit tx: saved_state.Tx) {
  kept_marks = tx.keeps_rule(
    "only those inside a thread mark its posts, and only for themselves",
    only_insiders_mark(before, after, tx),
  )
  proved require kept_marks

  kept_helpers =
    tx.keeps_rule("nobody marks their own post as helpful", helps_another(before, after))
  proved require kept_helpers
}

fn only_insiders_mark(before: State, after: State, tx: saved_state.Tx) -> Bool {
  after.thanks.all_changes(before.thanks, (key, _, _) => {
    key.2 == tx.user_id and is_insider(after, tx, key.0) and after.posts.has((key.0, key.1))
  })
    and after.bookmarks.all_changes(before.bookmarks, (key, _, _) => {
      key.0 == tx.user_id and is_insider(after, tx, key.1)
    })
}

fn helps_another(before: State, after: State) -> Bool {
  after.thanks.all_changes(before.thanks, (key, _, _) => {
    after.posts.get((key.0, key.1)) is some(row)
      and row.read(private_rows.read_as("{key.0}"))?.author_id != key.2
  })
}

// ## Requests for advice

fn request_rules(before: State, after: State, edit tx: saved_state.Tx) {
  kept_requests = tx.keeps_rule(
    "nobody declines a request for someone else",
    after.declined.all_changes(before.declined, (key, _, _) => key.0 == tx.user_id),
  )
  proved require kept_requests
}

// ## Summaries

fn summary_rules(before: State, after: State, edit tx: saved_state.Tx) {
  kept_choices = tx.keeps_rule(
    "only an owner changes their choices for the summary, apart from a link that stops it",
    choices_change_fairly(before, after, tx),
  )
  proved require kept_choices

  kept_links = tx.keeps_rule(
    "a link that stops summaries never expires",
    after.stop_codes.all_old_rows(before.stop_codes, _ => false),
  )
  proved require kept_links

  kept_asking = tx.keeps_rule(
    "nobody asks for someone else's summary",
    after.owed.all_changes(before.owed, (id, _, why) => why != some(:asked) or id == tx.user_id),
  )
  proved require kept_asking

  tx.guard_rule(
    "only the server's own mail covers news",
    tx.user_id == "" or after.covered.all_changes(before.covered, (_, _, _) => false),
  )
}

fn choices_change_fairly(before: State, after: State, tx: saved_state.Tx) -> Bool {
  after.subscriptions.all_changes(before.subscriptions, (id, was, chosen) => {
    id == tx.user_id or chosen == Subscription { ..(was else first_subscription), frequency: :off }
  })
}
