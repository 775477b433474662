// What's kept inside a thread: its posts, who is there, and their marks. Those tables are private
// to this module, and every function that reads or changes them for another takes an Insider. Each
// uses only the Insider's own thread.
part of state

// Each store that has been there, by its id, and whether it's still inside. To say why one has gone
// would give away its rivalry.
pub fn State.seats_in(self, insider: Insider) -> List<(Text, Bool)> {
  spec thread_id = insider.thread_id
  claim result.strictly_sorted((a, b) => a.0 < b.0)
  claim every (id, is_inside) in result {
    @has_seat(thread_id, id) and is_inside == @is_inside(thread_id, id)
  }

  claim every id: Text {
    if @has_seat(thread_id, id) { result.has((id, @is_inside(thread_id, id))) }
  }

  @seats.all()
    .under(insider.thread_id)
    .to_list()
    .map(((key, seat)) => (copy key.1, seat is :inside))
}

// ## Posts, which are numbered from 1

pub fn State.post_count(self, insider: Insider) -> Int { @posts.count_under(insider.thread_id) }

pub fn State.post(self, insider: Insider, number: Int) -> Post? {
  insider.open(try @posts.get((insider.thread_id, number)))
}

pub spec fn State.has_post(self, thread_id: Int, number: Int) -> Bool {
  @posts.row((thread_id, number)) is not none
}

// The thread's posts in order, each with its number. `after` leaves out that many from the start.
pub fn State.posts_in(self, insider: Insider, after: Int = 0) -> List<(Int, Post)> {
  @post_rows(insider, after).map(((key, stored)) => (key.1, insider.open(stored)))
}

fn State.post_rows(self, insider: Insider, after: Int) -> List<((Int, Int), Private<Post>)> {
  spec id = insider.thread_id
  claim result.strictly_sorted((a, b) => a.0.1 < b.0.1)
  claim every (key, row) in result {
    key.0 == id and key.1 > after and identical(@posts.row(key), some(row))
  }

  claim every number: Int {
    if number > after and @posts.row((id, number)) is not none {
      result.map(row => row.0).has((id, number))
    }
  }

  @posts.all().under(insider.thread_id).after((insider.thread_id, after)).to_list()
}

pub fn State.add_post(edit self, insider: Insider, text: PostText, now: Moment) {
  post = Post { author_id: insider.user_id, text, at: now }
  key = (insider.thread_id, @post_count(insider) + 1)
  @posts.insert(key, Private("{insider.thread_id}", post))
}

pub fn State.replace_post(edit self, insider: Insider, number: Int, post: Post) {
  @posts.put((insider.thread_id, number), Private("{insider.thread_id}", post))
}

// ## Marks

// The ids of those who have marked a post as helpful.
pub fn State.helped_by(self, insider: Insider, number: Int) -> List<Text> {
  claim result.strictly_sorted((a, b) => a < b)
  claim every id: Text {
    result.has(id) == (@thanks.row((insider.thread_id, number, id)) is not none)
  }

  @thanks.all().under((insider.thread_id, number)).keys().map(key => copy key.2)
}

pub fn State.set_helpful(edit self, insider: Insider, number: Int, is_helpful: Bool, now: Moment) {
  key = (insider.thread_id, number, Text(insider.user_id))
  if is_helpful { @thanks.put(key, now) } else { @thanks.remove(key) }
}

// Only the Insider's own bookmark can be read.
pub fn State.posts_read(self, insider: Insider) -> Int {
  @bookmarks.get((insider.user_id, insider.thread_id)) else 0
}

pub fn State.set_posts_read(edit self, insider: Insider, number: Int) {
  @bookmarks.put((insider.user_id, insider.thread_id), number)
}
