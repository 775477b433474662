// What's kept for each owner, and shown to nobody else. Those tables are private to this module,
// and it takes an Owner or an Insider to read them, except to send the mail.
part of state

pub fn State.has_declined(self, owner: Owner, thread_id: Int) -> Bool {
  @declined.has((owner.user_id, thread_id))
}

pub fn State.decline(edit self, owner: Owner, thread_id: Int, now: Moment) {
  @declined.put((owner.user_id, thread_id), now)
}

// ## Summaries

const first_subscription = Subscription { frequency: :daily, topics: Topic.all }

pub fn State.subscription(self, owner: Owner) -> Subscription {
  @subscriptions.get(owner.user_id) else first_subscription
}

pub fn State.subscribe(edit self, owner: Owner, subscription: Subscription) {
  @subscriptions.put(owner.user_id, subscription)
}

// Sets the code's owner to Never, or returns false if it's nobody's.
pub fn State.stop_summaries(edit self, code: Str) -> Bool {
  claim every id: Text {
    identical(@subscriptions.row(id), (old self).subscriptions.row(id))
      or (@stop_codes.row(id) is some(own) and sha256(own) == sha256(code))
  }

  (user_id, _) = @stop_codes.find(it => it.hash, sha256(code)) else return false
  saved = @subscriptions.get(user_id) else first_subscription
  @subscriptions.put(user_id, Subscription { ..saved, frequency: :off })
  true
}

pub spec fn State.has_chosen_never(self, user_id: Str) -> Bool {
  @subscriptions.row(user_id) is some(chosen) and chosen.frequency is :off
}

pub fn State.has_covered(self, owner: Owner, thread_id: Int) -> Bool {
  @covered.has((owner.user_id, thread_id))
}

pub fn State.posts_covered(self, insider: Insider) -> Int {
  @covered.get((insider.user_id, insider.thread_id)) else 0
}

// The rest work for any user, so package.stet lets only summary_mail.stet call them.
pub fn State.summary_owed(self, user_id: Str) -> Occasion? { @owed.get(user_id) }

pub fn State.owe_summary(edit self, user_id: Str, occasion: Occasion) {
  if @owed.get(user_id) is some(waiting) and Int(waiting) >= Int(occasion) { return }
  @owed.put(user_id, occasion)
}

pub fn State.settle_summary(edit self, user_id: Str) { @owed.remove(user_id) }

pub fn State.cover(edit self, user_id: Str, thread_id: Int, last_post: Int) {
  @covered.put((user_id, thread_id), last_post)
}

// Gives their code, which is `fresh` if they had none.
pub fn State.stop_code(edit self, user_id: Str, fresh: Str) -> Text {
  if @stop_codes.get(user_id) is some(code) { return code }
  @stop_codes.insert(user_id, fresh)
  fresh
}
