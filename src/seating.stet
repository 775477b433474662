// Which stores are rivals, and so who may sit in which thread. A store gets a seat when it's first
// admitted, and keeps that seat for good, even after it has left.
part of state

// Two stores have one key whichever is named first, so a rivalry always goes both ways.
pub fn pair(one: Str, other: Str) -> (Text, Text) {
  if one < other { (one, other) } else { (other, one) }
}

// `State.invariants` checks this of every row that's saved.
pub spec fn State.has_only_ordered_pairs(self) -> Bool {
  every one: Text, other: Text {
    if @rivalries.row((one, other)) is not none { one < other }
  }
}

pub fn State.are_rivals_in(self, thread_id: Int, one: Str, other: Str) -> Bool {
  // Other claims call this, so only this one would notice if it kept friends apart.
  claim if result {
    any key in [(Text(one), Text(other)), (Text(other), Text(one))] {
      @rivalries.row(key) is some(saved)
        and not (saved.last_thread is some(last) and thread_id > last)
    }
  }

  rivalry = @rivalries.get(pair(one, other)) else return false
  one != other and thread_id <= (rivalry.last_thread else thread_id)
}

fn State.has_seat(self, thread_id: Int, shop_id: Str) -> Bool { @seats.has((thread_id, shop_id)) }

fn State.is_inside(self, thread_id: Int, shop_id: Str) -> Bool {
  @seats.get((thread_id, shop_id)) == some(:inside)
}

// These three can be asked about any store, so package.stet lets only access.stet call them.
pub fn State.seat(self, thread_id: Int, shop_id: Str) -> Seat? { @seats.get((thread_id, shop_id)) }

pub fn State.was_refused(self, thread_id: Int, shop_id: Str) -> Bool {
  @exclusions.has((shop_id, thread_id)) or @refused_offers.has((shop_id, thread_id))
}

// Whether one of the store's rivals is in the thread, or ever has been.
pub fn State.is_blocked(self, thread_id: Int, shop_id: Str) -> Bool {
  claim result == @has_had_rival(thread_id, shop_id)

  @seats.all().under(thread_id).keys().any(key => @are_rivals_in(thread_id, shop_id, key.1))
}

// Whether the store is inside another thread on this one's subject.
fn State.is_inside_another(self, thread_id: Int, shop_id: Str) -> Bool {
  claim result == @sits_beside(thread_id, shop_id)

  thread = @threads.get(thread_id) else return false
  @threads_on(thread.subject_id).any(id => id != thread_id and @is_inside(id, shop_id))
}

// Each thread where a store's refusal has been counted, and when that first happened.
pub fn State.exclusions_of(self, _coordinator: Staff, shop_id: Str) -> List<(Int, Moment)> {
  @exclusions.all().under(shop_id).to_list().map(((key, at)) => (key.1, at))
}

// This is the only way to get a seat. It returns whether the store was let in, and records a
// refusal.
pub fn State.admit(edit self, thread_id: Int, shop_id: Str, now: Moment) -> Bool {
  // The rules would all hold if everyone were refused, so this says exactly who is let in.
  claim result == not (old self).is_blocked(thread_id, shop_id)
  claim if result { @is_inside(thread_id, shop_id) } else { @has_refusal(thread_id, shop_id) }
  claim if (old self).keeps_rivals_apart() { @keeps_rivals_apart() }

  if @is_blocked(thread_id, shop_id) {
    @record_refusal(thread_id, shop_id, now)
    return false
  }

  @seats.put((thread_id, shop_id), :inside)
  true
}

pub fn State.leave(edit self, thread_id: Int, shop_id: Str) {
  if @is_inside(thread_id, shop_id) { @seats.put((thread_id, shop_id), :left) }
}

// If the two have shared a thread, then each one's words are there, so neither may stay.
pub fn State.record_rivalry(edit self, one: Str, other: Str, note: Note, now: Moment) {
  require one != other
  claim every id: Int {
    @are_rivals_in(id, one, other) and @are_rivals_in(id, other, one)
  }

  claim if (old self).keeps_rivals_apart() { @keeps_rivals_apart() }
  claim @has_taken_out(old self, one, other, (old self).shared_threads(one, other))
  claim @has_only_separated_rivals(old self)
  claim @has_only_recorded_rivalries(old self)
  claim every id: Int, shop_id: Text {
    if (old self).has_had_rival(id, shop_id) { @has_had_rival(id, shop_id) }
  }

  shared = @shared_threads(one, other)
  for done, thread_id in shared {
    invariant identical(@rivalries, old @rivalries)
    invariant @has_taken_out(old self, one, other, shared[..done])

    @take_out(thread_id, one)
    @take_out(thread_id, other)
  }

  earlier = @rivalries.get(pair(one, other))?.all_ended() else []
  @rivalries.put(pair(one, other), Rivalry { note, since: now, earlier })
}

// Since `was`, those two stores have been taken out of these threads. No other seat has changed.
spec fn State.has_taken_out(self, was: State, one: Str, other: Str, ids: [Int]) -> Bool {
  every id: Int, shop_id: Text {
    if ids.has(id) and (shop_id == one or shop_id == other) and was.is_inside(id, shop_id) {
      @seats.row((id, shop_id)) == some(:taken_out)
    } else {
      @seats.row((id, shop_id)) == was.seats.row((id, shop_id))
    }
  }
}

// Since `was`, any store that has moved was taken out by a rivalry.
pub spec fn State.has_only_separated_rivals(self, was: State) -> Bool {
  every id: Int, shop_id: Text {
    @seats.row((id, shop_id)) == was.seats.row((id, shop_id))
      or (was.seats.row((id, shop_id)) == some(:inside)
        and @seats.row((id, shop_id)) == some(:taken_out)
        and @has_had_rival(id, shop_id))
  }
}

// Since `was`, any rivalry that has changed was recorded afresh, and keeps those that had ended.
pub spec fn State.has_only_recorded_rivalries(self, was: State) -> Bool {
  every key: (Text, Text) {
    @rivalries.row(key) == was.rivalries.row(key)
      or (@rivalries.row(key) is some(now)
        and not now.has_ended()
        and now.earlier == (was.rivalries.row(key)?.all_ended() else []))
  }
}

pub spec fn State.has_had_rival(self, thread_id: Int, shop_id: Str) -> Bool {
  any other: Text {
    @has_seat(thread_id, other) and @are_rivals_in(thread_id, shop_id, other)
  }
}

pub spec fn State.has_exclusion(self, thread_id: Int, shop_id: Str) -> Bool {
  @exclusions.row((shop_id, thread_id)) is not none
}

pub spec fn State.has_refusal(self, thread_id: Int, shop_id: Str) -> Bool {
  @has_exclusion(thread_id, shop_id) or @refused_offers.row((shop_id, thread_id)) is not none
}

pub spec fn State.sits_beside(self, thread_id: Int, shop_id: Str) -> Bool {
  any id: Int {
    id != thread_id
      and @threads.row(thread_id) is some(thread)
      and @threads.row(id)?.subject_id == thread.subject_id
      and @seats.row((id, shop_id)) == some(:inside)
  }
}

// Threads are numbered in order, so those that exist now stay divided, and later ones don't.
pub fn State.end_rivalry(edit self, key: (Text, Text)) {
  claim every id: Int, one: Text, other: Text {
    if id <= @threads.size() {
      @are_rivals_in(id, one, other) == (old self).are_rivals_in(id, one, other)
    }
  }

  claim if (old self).keeps_rivals_apart() { @keeps_rivals_apart() }

  rivalry = @rivalries.get(key) else return
  if rivalry.has_ended() { return }
  @rivalries.put(key, Rivalry { ..rivalry, last_thread: @threads.size() })
}

// Each of the two is put back wherever it was taken out, unless another rivalry still blocks it.
pub fn State.erase_rivalry(edit self, key: (Text, Text)) {
  claim every id: Int, shop_id: Text {
    was = (old self).seats.row((id, shop_id))
    is_freed = (shop_id == key.0 or shop_id == key.1)
      and was == some(:taken_out)
      and not @has_had_rival(id, shop_id)
    @seats.row((id, shop_id)) == if is_freed { some(:inside) } else { was }
  }

  @drop_latest_rivalry(key)
  freed = @freed_seats(key.0) + @freed_seats(key.1)
  for done, seat_key in freed {
    invariant every id: Int, shop_id: Text {
      @seats.row((id, shop_id))
        == if freed[..done].has((id, shop_id)) {
          some(:inside)
        } else {
          (old self).seats.row((id, shop_id))
        }
    }

    @seats.put(seat_key, :inside)
  }
}

// The seats that a store was taken out of, in threads that none of its rivals has been in.
fn State.freed_seats(self, shop_id: Str) -> List<(Int, Text)> {
  claim every key: (Int, Text) {
    result.has(key)
      == (key.1 == shop_id
        and @seats.row(key) == some(:taken_out)
        and not @has_had_rival(key.0, key.1))
  }

  seat_keys = @seats.all_with_key(it => it.shop, shop_id).keys()
  seat_keys.filter(key => @seats.get(key) == some(:taken_out) and not @is_blocked(key.0, key.1))
}

// Only the pair's latest rivalry goes, so the threads that an earlier one divided stay divided.
fn State.drop_latest_rivalry(edit self, key: (Text, Text)) {
  rivalry = @rivalries.get(key) else return
  some(previous) = rivalry.previous() else {
    @rivalries.remove(key)
    return
  }

  if previous.last_thread is some(first)
      and rivalry.last_thread is some(second)
      and first > second {
    panic("a later rivalry ends at a later thread")
  }

  @rivalries.put(key, previous)
}

// The threads that both stores have been in.
fn State.shared_threads(self, one: Str, other: Str) -> List<Int> {
  claim every id: Int {
    result.has(id) == (@has_seat(id, one) and @has_seat(id, other))
  }

  seat_keys = @seats.all_with_key(it => it.shop, one).keys()
  seat_keys.map(key => key.0).filter(id => @has_seat(id, one) and @has_seat(id, other))
}

fn State.take_out(edit self, thread_id: Int, shop_id: Str) {
  if @is_inside(thread_id, shop_id) { @seats.put((thread_id, shop_id), :taken_out) }
}

// Only the first time counts, so that nobody climbs the coordinator's list by pressing again. Nor
// does a store climb it by offering help from another thread on the subject.
fn State.record_refusal(edit self, thread_id: Int, shop_id: Str, now: Moment) {
  key = (Text(shop_id), thread_id)
  if @is_inside_another(thread_id, shop_id) {
    if not @refused_offers.has(key) { @refused_offers.insert(key, now) }
  } else if not @exclusions.has(key) {
    @exclusions.insert(key, now)
  }
}
