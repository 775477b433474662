// Plays generated stories on the real server, and compares who gets in, is taken out and is counted
// with a plain model. The other models in this folder build on this one.
import calls { Seen }
import server/scenarios { TestClient }
import ../access { Standing }
import ../exclusions
import ../helpers/cast { new_owner, shop_named, signed_in }
import ../helpers/steps { gets_in, standings, start_thread, words_in }
import ../main { play }
import ../rivalries { ListedRivalry }
import ../threads

pub const shop_names = ["a", "b", "c"]
pub type Who = Int where 0 <= it <= 2
pub type Which = Int where 1 <= it <= 2

pub type Step =
  | start(Who)
  | start_parallel(Who, Which)
  | join(Who, Which)
  | leave(Who, Which)
  | record(Who)
  | end(Who)
  | erase(Who)

// With three stores, a pair can be named by the store that isn't in it.
fn pair_without(who: Who) -> (Int, Int) { ((who + 1) % 3, (who + 2) % 3) }

// Each recording of a rivalry has an id, and each thread lists those that divide it.
pub data Recording { id: Int, pair: Who }

pub data Room {
  subject: Int,
  divided_by: List<Recording>,
  ever: List<Bool>,
  inside: List<Bool>,
  taken_out: List<Bool>,
  refused: List<Bool>,
  counted: List<Bool>,
}

// `recorded` has all that haven't been erased, and `current` has those that haven't ended either.
pub data Model {
  recorded: List<Recording> = [],
  current: List<Recording> = [],
  rooms: List<Room> = [],
}

fn Room.has_had_rival(self, who: Who) -> Bool {
  @divided_by.any(it => it.pair != who and @ever[3 - who - it.pair])
}

fn Room.join(edit self, who: Who) -> Bool {
  if @has_had_rival(who) {
    @refused[who] = true
    return false
  }

  (@ever[who], @inside[who]) = (true, true)
  true
}

fn Room.divide(edit self, recording: Recording) {
  (one, other) = pair_without(recording.pair)
  @divided_by.push(recording)
  if not (@ever[one] and @ever[other]) { return }
  for who in [one, other] {
    if @inside[who] { (@inside[who], @taken_out[who]) = (false, true) }
  }
}

fn Room.undivide(edit self, mistake: Recording) {
  @divided_by.retain(it => it != mistake)
  for who in 0..3 {
    if @taken_out[who] and not @has_had_rival(who) {
      (@inside[who], @taken_out[who]) = (true, false)
    }
  }
}

// What a store is told of the thread.
fn Room.standing(self, who: Who) -> Standing {
  if @inside[who] { return :inside }
  if @taken_out[who] { return :separated }
  if @refused[who] and @has_had_rival(who) {
    return if @ever[who] { :separated } else { :shut_out }
  }

  if @ever[who] { :left } else { :outside }
}

fn Model.join(edit self, who: Who, id: Int) -> Bool {
  if @rooms[id - 1].join(who) { return true }
  subject = @rooms[id - 1].subject
  is_offer = @rooms.any(room => room.subject == subject and room.inside[who])
  if not is_offer { @rooms[id - 1].counted[who] = true }
  false
}

fn Model.add_room(edit self, who: Who, subject: Int) {
  nobody: List<Bool> = [false, false, false]
  var room = Room {
    subject,
    divided_by: @current,
    ever: nobody,
    inside: nobody,
    taken_out: nobody,
    refused: nobody,
    counted: nobody,
  }

  _ = room.join(who)
  @rooms.push(room)
}

test "the server admits, removes and counts just as a plain model does" (
  starts_shut_out: Bool,
  steps: [Step; 14],
) with scenarios {
  set_time_limit(5m)

  // Few stories would get a store shut out by chance, and then try a parallel thread.
  opening: List<Step> = if starts_shut_out { [:record(2), :join(0, 1), :join(1, 2)] } else { [] }
  play_story(opening + List.filled_by(steps.size, i => steps[i]))
}

// Few would come back to one pair often enough, either.
type Turn = start | record | end | erase

test "a pair's rivalries divide threads as in the model, however often they come and go" (
  turns: [Turn; 10],
) with scenarios {
  set_time_limit(5m)
  opening: List<Step> = [:record(2), :end(2)]
  play_story(
    opening + turns.map(turn => match turn {
      :start => Step.start(0)
      :record => :record(2)
      :end => :end(2)
      :erase => :erase(2)
    })
  )
}

// Nor would many erase a rivalry between stores that had shared a thread.
test "stores are taken out and put back as in the model, in whatever order" (
  pairs: [Who; 3],
  steps: [Step; 8],
  erasures: [Who; 4],
) with scenarios {
  set_time_limit(5m)
  var story: List<Step> = [:join(1, 2), :join(2, 2), :join(0, 1), :join(2, 1)]
  for i, step in steps {
    if i % 3 == 0 { story.push(:record(pairs[i / 3])) }
    story.push(step)
  }

  play_story(story + erasures.map(pair => Step.erase(pair)))
}

// Nor would many have a store refused while it's inside another thread on the subject.
test "offers of help are counted as in the model" (steps: [Step; 8]) with scenarios {
  set_time_limit(5m)
  opening: List<Step> = [:record(2), :join(0, 1), :start_parallel(0, 1), :join(1, 1)]
  play_story(opening + List.filled_by(steps.size, i => steps[i]))
}

fn play_story(steps: [Step]) {
  play(() => {
    (office, owners) = (signed_in("admin"), shop_names.map(name => new_owner(name)))
    var model = Model {}
    for who in 0..2 { take_step(edit model, office, owners, :start(who)) }

    for step in steps {
      take_step(edit model, office, owners, step)
      for i, room in model.rooms {
        expect owners.map(owner => words_in(owner, i + 1) is not none) == room.inside
        expect standings(owners, i + 1) == List.filled_by(3, who => room.standing(who))
      }
    }

    tallies = office.send(Server.exclusions.report(:all_time)).shops.sorted_by(it => it.label[..])
    for who in 0..3 {
      expect tallies[who].shut_out == model.rooms.count(room => room.counted[who])
    }

    // This shows whom each thread keeps out by the end.
    for i in 0..model.rooms.size {
      for who in 0..3 {
        expect gets_in(owners[who], i + 1) == model.rooms[i].join(who)
      }
    }
  })
}

pub fn take_step(edit model: Model, office: TestClient, owners: [TestClient], step: Step) {
  match step {
    :start(who) => {
      model.add_room(who, model.rooms.size + 1)
      expect start_thread(owners[who]) == model.rooms.size
    }
    :start_parallel(who, which) => {
      id = model.rooms.size + 1 - which
      beside = copy model.rooms[id - 1]
      may_start = (beside.refused[who] or beside.taken_out[who])
        and beside.has_had_rival(who)
        and not model.rooms.any(room => room.subject == beside.subject and room.inside[who])
      is_refused = owners[who].send(Server.threads.start_parallel(id, "Hello")) fails _
      expect is_refused != may_start
      if may_start {
        model.add_room(who, beside.subject)
        expect owners[who].send(Server.threads.page(model.rooms.size)).subject.id == beside.subject
      }
    }
    :join(who, which) => {
      id = model.rooms.size + 1 - which
      expect gets_in(owners[who], id) == model.join(who, id)
    }
    :leave(who, which) => {
      id = model.rooms.size + 1 - which
      is_refused = owners[who].send(Server.threads.leave(id)) fails _
      expect is_refused != model.rooms[id - 1].inside[who]
      model.rooms[id - 1].inside[who] = false
    }
    :record(pair) => {
      (one, other) = ids_of(office, pair)
      is_refused = office.send(Server.rivalries.record(one, other, "")) fails _
      expect is_refused == model.current.any(it => it.pair == pair)
      if is_refused { return }
      recording = Recording { id: (model.recorded.last()?.id else 0) + 1, pair }
      model.recorded.push(recording)
      model.current.push(recording)
      for edit room in model.rooms { room.divide(recording) }
    }
    :end(pair) => {
      office.send(Server.rivalries.end(seen_rivalry(office, pair) else return))
      model.current.retain(it => it.pair != pair)
    }
    :erase(pair) => {
      seen = seen_rivalry(office, pair)
      expect (seen is not none) == model.recorded.any(it => it.pair == pair)
      office.send(Server.rivalries.erase(seen else return))
      mistake = copy (model.recorded.last_where(it => it.pair == pair) else never)
      model.recorded.retain(it => it != mistake)
      model.current.retain(it => it != mistake)
      for edit room in model.rooms { room.undivide(mistake) }
    }
  }
}

fn ids_of(office: TestClient, pair: Who) -> (Text, Text) {
  (one, other) = pair_without(pair)
  (shop_named(office, "{shop_names[one]}'s"), shop_named(office, "{shop_names[other]}'s"))
}

fn seen_rivalry(office: TestClient, pair: Who) -> Seen<ListedRivalry>? {
  (one, other) = ids_of(office, pair)
  listed = office.send(Server.rivalries.list())
  Seen.of(
    try listed.first_where(it => [it.first.id, it.second.id].all(id => id == one or id == other))
  )
}
