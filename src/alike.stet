// What it means for two forums to differ only in secrets. privacy.stet proves that the queries
// can't tell such forums apart.
part of state

// Everything but the private tables is the same.
pub spec fn State.has_same_open_tables_as(self, other: State) -> Bool {
  identical(@names, other.names)
    and identical(@shops, other.shops)
    and identical(@owners, other.owners)
    and identical(@rivalries, other.rivalries)
    and identical(@subjects, other.subjects)
    and identical(@threads, other.threads)
}

pub spec fn State.has_same_seats_as(self, other: State) -> Bool {
  every id: Int, shop_id: Text { @seats.row((id, shop_id)) == other.seats.row((id, shop_id)) }
}

// Every post that there was is still just the same.
pub spec fn State.keeps_posts_of(self, was: State) -> Bool {
  every key: (Int, Int) {
    was.posts.row(key) is none or identical(@posts.row(key), was.posts.row(key))
  }
}

pub spec fn State.has_same_exclusions_as(self, other: State) -> Bool {
  identical(@exclusions, other.exclusions)
}

// This person has made the same choices, and is owed and has been sent the same summaries.
pub spec fn State.has_same_personal_rows_as(self, other: State, user_id: Str) -> Bool {
  identical(@subscriptions.row(user_id), other.subscriptions.row(user_id))
    and @owed.row(user_id) == other.owed.row(user_id)
    and every id: Int {
      @declined.row((user_id, id)) == other.declined.row((user_id, id))
        and @covered.row((user_id, id)) == other.covered.row((user_id, id))
    }
}

// A store knows its own seat and whether it has been refused. Only once it has been refused does it
// know whether a rival has been there.
pub spec fn State.has_same_standing_as(self, other: State, thread_id: Int, shop_id: Str) -> Bool {
  @seats.row((thread_id, shop_id)) == other.seats.row((thread_id, shop_id))
    and @has_refusal(thread_id, shop_id) == other.has_refusal(thread_id, shop_id)
    and if @has_refusal(thread_id, shop_id) {
      @has_had_rival(thread_id, shop_id) == other.has_had_rival(thread_id, shop_id)
    }
}

// Someone who is inside knows the thread's posts and helpful marks, and their own bookmark. They
// know which stores are there and which have gone, but not whether a rivalry took one out.
pub spec fn State.has_same_thread_as(self, other: State, id: Int, user_id: Str) -> Bool {
  (every shop_id: Text {
    @has_seat(id, shop_id) == other.has_seat(id, shop_id)
      and @is_inside(id, shop_id) == other.is_inside(id, shop_id)
  })
    and (every number: Int {
      identical(@posts.row((id, number)), other.posts.row((id, number)))
    })
    and @posts.count_in(:under(id)) == other.posts.count_in(:under(id))
    and (every number: Int, by: Text {
      @thanks.row((id, number, by)) == other.thanks.row((id, number, by))
    })
    and @bookmarks.row((user_id, id)) == other.bookmarks.row((user_id, id))
}

// ## Each walk is sorted, so two that have the same rows are the same

pub proof fn same_seats(a: State, b: State, insider: Insider) {
  require a.has_same_thread_as(b, insider.thread_id, insider.user_id)
  claim identical(a.seats_in(insider), b.seats_in(insider))

  same_members_sorted(a.seats_in(insider), b.seats_in(insider), (x, y) => x.0 < y.0)
}

pub proof fn same_posts(a: State, b: State, insider: Insider, after: Int) {
  require a.has_same_thread_as(b, insider.thread_id, insider.user_id)
  claim if a.posts_in(insider, after: after) returns x
      and b.posts_in(insider, after: after) returns y {
    identical(x, y)
  }

  same_members_sorted(
    a.post_rows(insider, after),
    b.post_rows(insider, after),
    (x, y) => x.0.1 < y.0.1,
  )
}

pub proof fn same_helpers(a: State, b: State, insider: Insider, number: Int) {
  require a.has_same_thread_as(b, insider.thread_id, insider.user_id)
  claim identical(a.helped_by(insider, number), b.helped_by(insider, number))

  same_members_sorted(a.helped_by(insider, number), b.helped_by(insider, number), (x, y) => x < y)
}
