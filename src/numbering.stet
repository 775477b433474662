// An ended rivalry names the last thread that it covers. That only keeps all of the older threads
// divided if they're numbered in order, and if the line is never moved.
part of state

// There are as many ids as threads, so this leaves no gaps either.
pub spec fn State.numbers_threads_in_order(self) -> Bool {
  every id: Int {
    if @threads.row(id) is not none { 1 <= id <= @threads.count_in(:all) }
  }
}

pub proof fn a_new_forum_numbers_threads_in_order() { claim State {}.numbers_threads_in_order() }

// The harm: a thread in which people spoke on the promise of a rivalry is opened to the rival. Only
// erasing the rivalry may do that, which removes the pair's row or brings back an earlier one.
spec fn divided_threads_stay_divided(before: State, after: State) -> Bool {
  every id: Int, key: (Text, Text) {
    if before.threads.row(id) is not none
        and before.rivalries.row(key) is some(was)
        and not (was.last_thread is some(last) and id > last)
        and after.rivalries.row(key) is some(now)
        and now.earlier.size >= was.earlier.size {
      not (now.last_thread is some(last) and id > last)
    }
  }
}

fn are_numbered_in_order(before: State, after: State) -> Bool {
  after.threads.all_changes(before.threads, (id, _, thread) => {
    thread is not none and 1 <= id <= after.threads.size()
  })
}

// Tests every thread, for a release that starts on rows which it didn't save.
fn State.has_only_numbered_threads(self) -> Bool {
  claim if result { @numbers_threads_in_order() }

  @threads.all().keys().all(id => 1 <= id <= @threads.size())
}

// A seat in a thread that's yet to be started would be past the line.
fn seats_are_in_threads(before: State, after: State) -> Bool {
  after.seats.all_changes(
    before.seats,
    (key, old_seat, _) => old_seat is not none or after.threads.has(key.0),
  )
}

fn ends_at_newest_thread(before: State, after: State) -> Bool {
  after.rivalries.all_changes(before.rivalries, (_, old_rivalry, new_rivalry) => {
    last = new_rivalry?.last_thread else return true
    last == (old_rivalry?.last_thread else after.threads.size())
      or new_rivalry == old_rivalry?.previous()
  })
}

// A change may erase a pair's latest rivalry, but not one that came before it.
fn keeps_earlier_rivalries(before: State, after: State) -> Bool {
  after.rivalries.all_changes(before.rivalries, (_, old_rivalry, new_rivalry) => {
    was = old_rivalry else return true
    if new_rivalry == was.previous() { return true }
    now = new_rivalry else return false
    now.earlier == if now.has_ended() { was.earlier } else { was.all_ended() }
  })
}
