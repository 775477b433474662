// What people do in a scene, and what they're then told, by the calls that the page would make.
import calls { Edit, ExportCall, Seen }
import server/scenarios { TestClient }
import ../../share/frequencies { Frequency }
import ../../share/topics { Topic }
import ../access { Standing }
import ../bookmarks
import ../posts
import ../rivalries { ListedRivalry }
import ../state { PostText }
import ../summaries { Choices }
import ../threads
import ./cast { shop_named }

// ## An owner

pub fn start_thread(owner: TestClient, title: Str = "Weekend pay") -> Int {
  owner.send(Server.threads.start(title, :staffing, "What do you pay?"))
}

pub fn gets_in(owner: TestClient, id: Int) -> Bool {
  owner.send(Server.threads.join(id)) is :admitted
}

pub fn join_and_read(owner: TestClient, id: Int) {
  expect gets_in(owner, id)
  owner.send(Server.bookmarks.mark_read(id, Int.max_value()))
}

pub fn reply(owner: TestClient, id: Int, text: Str = "Time and a half.", times: Int = 1) {
  for _ in 0..times {
    owner.send(Server.posts.reply(id, PostText.of(text) else never))
  }
}

pub fn set_choices(owner: TestClient, frequency: Frequency, followed: [Topic] = Topic.all) {
  saved = owner.send(Server.summaries.choices()) else panic("not an owner")
  _ = owner.send(Server.summaries.choose(Edit.of(saved, Choices { frequency, topics: followed })))
}

// Returns the texts that this person can read in a thread, or none if they can't read it.
pub fn words_in(reader: TestClient, id: Int) -> List<Text>? {
  conversation = try reader.send(Server.posts.conversation(id))
  conversation.posts.map(post => Text(post.text))
}

pub fn unread_in(reader: TestClient, id: Int) -> Int {
  reader.send(Server.threads.page(id)).thread.unread
}

pub fn standings(owners: [TestClient], id: Int) -> List<Standing> {
  owners.map(owner => owner.send(Server.threads.page(id)).thread.standing)
}

// ## A coordinator, who names each store

pub fn record_pair(office: TestClient, one: Str, other: Str) {
  office.send(making_rivals(office, one, other))
}

pub fn end_pair(office: TestClient, one: Str, other: Str) {
  office.send(Server.rivalries.end(rivalry_of(office, one, other)))
}

pub fn erase_pair(office: TestClient, one: Str, other: Str) {
  office.send(Server.rivalries.erase(rivalry_of(office, one, other)))
}

// The call that `record_pair` makes, for a scene that sends it later or in a race.
pub fn making_rivals(office: TestClient, one: Str, other: Str) -> ExportCall<()> {
  Server.rivalries.record(shop_named(office, one), shop_named(office, other), "")
}

// The pair's row as the coordinator now sees it. `one` has to be the first by name.
pub fn rivalry_of(office: TestClient, one: Str, other: Str) -> Seen<ListedRivalry> {
  ids = (shop_named(office, one), shop_named(office, other))
  listed = office.send(Server.rivalries.list())
  found = listed.first_where(it => (it.first.id, it.second.id) == ids)
  Seen.of(found else panic("{one} and {other}"))
}
