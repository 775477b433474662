// What's kept inside a thread: its posts, who is there, and their marks. Those tables are private
// to this module, and every function that reads or changes them for another takes an Insider. Each
// uses only the Insider's own thread.
part of state

// Each store that's there or has left, by its id.
pub fn State.seats_in(self, insider: Insider) -> List<(Text, Seat)> {
  @seats.all().under(insider.thread_id).to_list().map(((key, seat)) => (copy key.1, seat))
}

// ## Posts, which are numbered from 1

pub fn State.post_count(self, insider: Insider) -> Int { @posts.count_under(insider.thread_id) }

pub fn State.post(self, insider: Insider, number: Int) -> Post? {
  insider.open(try @posts.get((insider.thread_id, number)))
}

// The thread's posts in order, each with its number. `after` leaves out that many from the start.
pub fn State.posts_in(self, insider: Insider, after: Int = 0) -> List<(Int, Post)> {
  rows = @posts.all().under(insider.thread_id).after((insider.thread_id, after))
  rows.to_list().map(((key, stored)) => (key.1, insider.open(stored)))
}

pub fn State.add_post(edit self, insider: Insider, text: PostText, now: Moment) {
  post = Post { author_id: insider.user_id, text, at: now }
  key = (insider.thread_id, @post_count(insider) + 1)
  @posts.insert(key, Private("{insider.thread_id}", post))
}

pub fn State.replace_post(edit self, insider: Insider, number: Int, post: Post) {
  @posts.put((insider.thread_id, number), Private("{insider.thread_id}", post))
}

// ## Marks

// The ids of those who have marked a post as helpful.
pub fn State.helped_by(self, insider: Insider, number: Int) -> List<Text> {
  @thanks.all().under((insider.thread_id, number)).keys().map(key => copy key.2)
}

pub fn State.set_helpful(edit self, insider: Insider, number: Int, is_helpful: Bool, now: Moment) {
  key = (insider.thread_id, number, Text(insider.user_id))
  if is_helpful { @thanks.put(key, now) } else { @thanks.remove(key) }
}

// Only the Insider's own bookmark can be read.
pub fn State.posts_read(self, insider: Insider) -> Int {
  @bookmarks.get((insider.user_id, insider.thread_id)) else 0
}

pub fn State.set_posts_read(edit self, insider: Insider, number: Int) {
  @bookmarks.put((insider.user_id, insider.thread_id), number)
}
