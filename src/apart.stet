// What it means for rivals to be apart, and the tests of it that `State.invariants` runs.
part of state

// The forum's promise, said of the saved rows themselves so that it shares no helper with the code.
// Any seat counts as having been in the thread.
pub spec fn State.keeps_rivals_apart(self) -> Bool {
  every thread_id: Int, one: Text, other: Text {
    if one < other
        and @rivalries.row((one, other)) is some(rivalry)
        and not (rivalry.last_thread is some(last) and thread_id > last)
        and @seats.row((thread_id, one)) is some(ones_seat)
        and @seats.row((thread_id, other)) is some(others_seat) {
      ones_seat is not :inside and others_seat is not :inside
    }
  }
}

pub proof fn a_new_forum_keeps_rivals_apart() { claim State {}.keeps_rivals_apart() }

// The other half: a store that was taken out stays out only while a rival has been in the thread.
// A seat has to be in a thread that exists, or ending a rivalry could free it.
pub spec fn State.strands_nobody(self) -> Bool {
  every thread_id: Int, shop_id: Text {
    if @seats.row((thread_id, shop_id)) is some(seat) {
      @threads.row(thread_id) is not none
        and if seat is :taken_out { @has_had_rival(thread_id, shop_id) }
    }
  }
}

pub proof fn a_new_forum_strands_nobody() { claim State {}.strands_nobody() }

// The promise can be broken by a seat or by a rivalry, so this tests those of both that changed.
fn rivals_stay_apart(before: State, after: State) -> Bool {
  after.seats.all_changes(before.seats, (key, _, _) => after.is_safe_seat(key.0, key.1))
    and after.rivalries.all_changes(before.rivalries, (key, _, _) => {
      after.shared_threads(key.0, key.1).all(id => not after.clashes(id, key.0, key.1))
    })
}

// Tests every seat, for a release that starts on rows which it didn't save.
fn State.has_only_safe_seats(self) -> Bool {
  claim result == @keeps_rivals_apart()

  @seats.all().keys().all(key => @is_safe_seat(key.0, key.1))
}

fn State.is_safe_seat(self, thread_id: Int, shop_id: Str) -> Bool {
  claim result == every other: Text { not @clashes(thread_id, shop_id, other) }

  @seats.all().under(thread_id).keys().all(key => not @clashes(thread_id, shop_id, key.1))
}

fn State.clashes(self, thread_id: Int, one: Str, other: Str) -> Bool {
  @are_rivals_in(thread_id, one, other)
    and @has_seat(thread_id, one)
    and @has_seat(thread_id, other)
    and (@is_inside(thread_id, one) or @is_inside(thread_id, other))
}
