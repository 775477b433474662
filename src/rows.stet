// The rows in State's tables, and the indexes that find them.
part of state

// A form shows the message that follows each `where`.
pub type UserName = Text
  where not it.is_blank() and it.char_count() <= 100, "Enter a name of up to 100 characters."

pub type ShopName = Text
  where not it.is_blank() and it.char_count() <= 80, "Enter a name of up to 80 characters."

pub type Town = Text
  where not it.is_blank() and it.char_count() <= 80, "Enter a town of up to 80 characters."

pub type Note = Text where it.char_count() <= 200, "Keep the note to 200 characters."

pub type Title = Text
  where not it.is_blank() and it.char_count() <= 120, "Enter a title of up to 120 characters."

pub type PostText = Text
  where not it.is_blank() and it.char_count() <= 5_000,
    "Write something, in up to 5,000 characters."

// A hardware store. The code says "shop", because Stet's database is already called the store.
pub data Shop { name: ShopName, town: Town }

pub fn Shop.label(self) -> Text { "{@name}, {@town}" }

pub data OwnerIndexes { shop: store.Index<Text> }

pub OwnerIndexes is store.Indexes<Text, Text> {
  fn add_keys(edit self, _user_id: Text, shop_id: Text) { @shop.add(shop_id) }
}

// Once a rivalry has ended, it still covers the threads up to `last_thread`, which is the newest
// that there was by then. `earlier` has the pair's rivalries that ended before this one was
// recorded, oldest first. This one covers all that they did, so they only matter if it's erased.
pub data Rivalry {
  note: Note,
  since: Moment,
  last_thread: Int? = none,
  earlier: List<EndedRivalry> = [],
}

pub data EndedRivalry { note: Note, since: Moment, last_thread: Int }

pub fn Rivalry.has_ended(self) -> Bool { @last_thread is not none }

// The pair's rivalries that have ended, including this one if it has.
fn Rivalry.all_ended(self) -> List<EndedRivalry> {
  last_thread = @last_thread else return @earlier
  @earlier + [EndedRivalry { note: @note, since: @since, last_thread }]
}

// The pair's row as it was before this rivalry was recorded.
fn Rivalry.previous(self) -> Rivalry? {
  EndedRivalry { note, since, last_thread } = try @earlier.last()
  Rivalry { note, since, last_thread, earlier: @earlier[..@earlier.size - 1] }
}

// Each finds a store's rivalries, by its id.
pub data RivalryIndexes { present: store.Index<Text>, ended: store.Index<Text> }

pub RivalryIndexes is store.Indexes<(Text, Text), Rivalry> {
  fn add_keys(edit self, key: (Text, Text), rivalry: Rivalry) {
    if rivalry.has_ended() {
      @ended.add(key.0)
      @ended.add(key.1)
    } else {
      @present.add(key.0)
      @present.add(key.1)
    }
  }
}

// Everyone may see a subject and its threads, so neither says who started it.
pub data Subject { title: Title, topic: Topic }
pub data Thread { subject_id: Int, started: Moment }

pub data ThreadIndexes { subject: store.Index<Int> }

pub ThreadIndexes is store.Indexes<Int, Thread> {
  fn add_keys(edit self, _id: Int, thread: Thread) { @subject.add(thread.subject_id) }
}

// A store has `left` by its owners' choice, and is `taken_out` by a rivalry.
pub type Seat = inside | left | taken_out

pub data SeatIndexes { shop: store.Index<Text> }

pub SeatIndexes is store.Indexes<(Int, Text), Seat> {
  fn add_keys(edit self, key: (Int, Text), _seat: Seat) { @shop.add(key.1) }
}

pub data Post { author_id: Text, text: PostText, at: Moment, is_edited: Bool = false }

// How often an owner gets a summary, and the topics whose new subjects it lists.
pub data Subscription { frequency: Frequency, topics: List<Topic> }

// Why a summary is owed. Whoever wants one on an occasion also wants one on those after it.
pub type Occasion = other_day | monday | asked

// This goes by a hash, so that the time that a search takes says nothing of the codes.
pub data StopCodeIndexes { hash: store.Index<[u8; 32]> }

pub StopCodeIndexes is store.Indexes<Text, Text> {
  fn add_keys(edit self, _user_id: Text, code: Text) { @hash.add_unique(sha256(code)) }
}
