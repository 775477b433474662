// What's kept for each owner, and shown to nobody else. Those tables are private to this module,
// and it takes an Owner to read them.
part of state

pub fn State.has_declined(self, owner: Owner, thread_id: Int) -> Bool {
  @declined.has((owner.user_id, thread_id))
}

pub fn State.decline(edit self, owner: Owner, thread_id: Int, now: Moment) {
  @declined.put((owner.user_id, thread_id), now)
}

// ## Summaries

const first_subscription = Subscription { frequency: :daily, topics: Topic.all }

pub fn State.subscription(self, owner: Owner) -> Subscription {
  @subscriptions.get(owner.user_id) else first_subscription
}

pub fn State.subscribe(edit self, owner: Owner, subscription: Subscription) {
  @subscriptions.put(owner.user_id, subscription)
}
