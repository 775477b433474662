// Plays generated stories on the real server, and compares who gets in, is taken out and is counted
// with a plain model. The other models in this folder build on this one.
import calls { Seen }
import server/scenarios { TestClient }
import ../access { Standing }
import ../exclusions
import ../helpers/cast { new_owner, shop_named, signed_in }
import ../helpers/steps { gets_in, standings, start_thread, words_in }
import ../main { play }
import ../rivalries { ListedRivalry }
import ../threads

// There are three stores, each with one owner.
pub const shop_names = ["a", "b", "c"]
pub type Who = Int where 0 <= it <= 2

pub table Pair | one: Who | other: Who {
  b_and_c      | 1        | 2
  c_and_a      | 2        | 0
  a_and_b      | 0        | 1
}

pub fn Pair.is_between(self, first: Who, second: Who) -> Bool {
  (@one == first and @other == second) or (@one == second and @other == first)
}

// A thread, counting back from the newest, which is 1. With only two to pick from, steps overlap.
pub type Which = Int where 1 <= it <= 2

pub type Step =
  | start(Who)
  | start_parallel(Who, Which)
  | join(Who, Which)
  | leave(Who, Which)
  | record(Pair)
  | end(Pair)
  | erase(Pair)

// Each recording of a rivalry has an id, and each thread lists those that divide it.
pub data Recording { id: Int, pair: Pair }

// What has happened to one store in one thread.
pub data Place {
  has_been_in: Bool = false,
  is_inside: Bool = false,
  is_taken_out: Bool = false,
  was_refused: Bool = false,
  is_counted: Bool = false,
}

// A thread, with a place for each store.
pub data Room { subject: Int, divided_by: List<Recording>, places: [Place; 3] = [Place {}; 3] }

// `recorded` has all that haven't been erased, and `current` has those that haven't ended either.
pub data Model {
  recorded: List<Recording> = [],
  current: List<Recording> = [],
  rooms: List<Room> = [],
}

pub fn Room.is_inside(self, who: Who) -> Bool { @places[who].is_inside }

pub fn Room.has_tried(self, who: Who) -> Bool {
  @places[who].has_been_in or @places[who].was_refused
}

fn Room.has_had_rival(self, who: Who) -> Bool {
  [0, 1, 2].any(other => {
    @places[other].has_been_in and @divided_by.any(it => it.pair.is_between(who, other))
  })
}

fn Room.join(edit self, who: Who) -> Bool {
  if @has_had_rival(who) {
    @places[who].was_refused = true
    return false
  }

  @places[who] = Place { ..@places[who], has_been_in: true, is_inside: true }
  true
}

fn Room.divide(edit self, recording: Recording) {
  both = [recording.pair.one, recording.pair.other]
  @divided_by.push(recording)
  if not both.all(who => @places[who].has_been_in) { return }
  for who in both {
    if @is_inside(who) {
      @places[who] = Place { ..@places[who], is_inside: false, is_taken_out: true }
    }
  }
}

fn Room.undivide(edit self, mistake: Recording) {
  @divided_by.retain(it => it != mistake)
  for who in 0..3 {
    if @places[who].is_taken_out and not @has_had_rival(who) {
      @places[who] = Place { ..@places[who], is_inside: true, is_taken_out: false }
    }
  }
}

// What a store is told of the thread.
fn Room.standing(self, who: Who) -> Standing {
  place = @places[who]
  if place.is_inside { return :inside }
  if place.is_taken_out { return :separated }
  if place.was_refused and @has_had_rival(who) {
    return if place.has_been_in { :separated } else { :shut_out }
  }

  if place.has_been_in { :left } else { :outside }
}

pub fn Model.is_inside_subject(self, who: Who, subject: Int) -> Bool {
  @rooms.any(room => room.subject == subject and room.is_inside(who))
}

fn Model.join(edit self, who: Who, id: Int) -> Bool {
  if @rooms[id - 1].join(who) { return true }
  is_offer = @is_inside_subject(who, @rooms[id - 1].subject)
  if not is_offer { @rooms[id - 1].places[who].is_counted = true }
  false
}

fn Model.add_room(edit self, who: Who, subject: Int) {
  var room = Room { subject, divided_by: @current }
  _ = room.join(who)
  @rooms.push(room)
}

test "the server admits, removes and counts just as a plain model does" (
  starts_shut_out: Bool,
  steps: [Step; 14],
) with scenarios {
  set_time_limit(5m)

  // Few stories would get a store shut out by chance, and then try a parallel thread.
  opening: List<Step> = if starts_shut_out {
    [:record(:a_and_b), :join(0, 1), :join(1, 2)]
  } else {
    []
  }

  play_story(opening + List.filled_by(steps.size, i => steps[i]))
}

// Few would come back to one pair often enough, either.
type Turn = start | record | end | erase

test "a pair's rivalries divide threads as in the model, however often they come and go" (
  turns: [Turn; 10],
) with scenarios {
  set_time_limit(5m)
  opening: List<Step> = [:record(:a_and_b), :end(:a_and_b)]
  play_story(
    opening + turns.map(turn => match turn {
      :start => Step.start(0)
      :record => :record(:a_and_b)
      :end => :end(:a_and_b)
      :erase => :erase(:a_and_b)
    })
  )
}

// Nor would many erase a rivalry between stores that had shared a thread.
test "stores are taken out and put back as in the model, in whatever order" (
  pairs: [Pair; 3],
  steps: [Step; 8],
  erasures: [Pair; 4],
) with scenarios {
  set_time_limit(5m)
  var story: List<Step> = [:join(1, 2), :join(2, 2), :join(0, 1), :join(2, 1)]
  for i, step in steps {
    if i % 3 == 0 { story.push(:record(pairs[i / 3])) }
    story.push(step)
  }

  play_story(story + erasures.map(pair => Step.erase(pair)))
}

// Nor would many have a store refused while it's inside another thread on the subject.
test "offers of help are counted as in the model" (steps: [Step; 8]) with scenarios {
  set_time_limit(5m)
  opening: List<Step> = [:record(:a_and_b), :join(0, 1), :start_parallel(0, 1), :join(1, 1)]
  play_story(opening + List.filled_by(steps.size, i => steps[i]))
}

fn play_story(steps: [Step]) {
  play(() => {
    (office, owners) = (signed_in("admin"), shop_names.map(name => new_owner(name)))
    var model = Model {}
    for who in 0..2 { take_step(edit model, office, owners, :start(who)) }

    for step in steps {
      take_step(edit model, office, owners, step)
      for i, room in model.rooms {
        expect owners.map(owner => words_in(owner, i + 1) is not none)
          == room.places.map(it => it.is_inside)
        expect standings(owners, i + 1) == List.filled_by(3, who => room.standing(who))
      }
    }

    tallies = office.send(Server.exclusions.report(:all_time)).shops.sorted_by(it => it.label[..])
    for who in 0..3 {
      expect tallies[who].shut_out == model.rooms.count(room => room.places[who].is_counted)
    }

    // This shows whom each thread keeps out by the end.
    for i in 0..model.rooms.size {
      for who in 0..3 {
        expect gets_in(owners[who], i + 1) == model.rooms[i].join(who)
      }
    }
  })
}

// Takes the step on the server and in the model, and expects the same answer from both.
pub fn take_step(edit model: Model, office: TestClient, owners: [TestClient], step: Step) {
  match step {
    :start(who) => {
      model.add_room(who, model.rooms.size + 1)
      expect start_thread(owners[who]) == model.rooms.size
    }
    :start_parallel(who, which) => {
      id = model.rooms.size + 1 - which
      beside = copy model.rooms[id - 1]
      may_start = (beside.places[who].was_refused or beside.places[who].is_taken_out)
        and beside.has_had_rival(who)
        and not model.is_inside_subject(who, beside.subject)
      is_refused = owners[who].send(Server.threads.start_parallel(id, "Hello")) fails _
      expect is_refused != may_start
      if may_start {
        model.add_room(who, beside.subject)
        expect owners[who].send(Server.threads.page(model.rooms.size)).subject.id == beside.subject
      }
    }
    :join(who, which) => {
      id = model.rooms.size + 1 - which
      expect gets_in(owners[who], id) == model.join(who, id)
    }
    :leave(who, which) => {
      id = model.rooms.size + 1 - which
      is_refused = owners[who].send(Server.threads.leave(id)) fails _
      expect is_refused != model.rooms[id - 1].is_inside(who)
      model.rooms[id - 1].places[who].is_inside = false
    }
    :record(pair) => {
      (one, other) = ids_of(office, pair)
      is_refused = office.send(Server.rivalries.record(one, other, "")) fails _
      expect is_refused == model.current.any(it => it.pair == pair)
      if is_refused { return }
      recording = Recording { id: (model.recorded.last()?.id else 0) + 1, pair }
      model.recorded.push(recording)
      model.current.push(recording)
      for edit room in model.rooms { room.divide(recording) }
    }
    :end(pair) => {
      office.send(Server.rivalries.end(seen_rivalry(office, pair) else return))
      model.current.retain(it => it.pair != pair)
    }
    :erase(pair) => {
      seen = seen_rivalry(office, pair)
      expect (seen is not none) == model.recorded.any(it => it.pair == pair)
      office.send(Server.rivalries.erase(seen else return))
      mistake = copy (model.recorded.last_where(it => it.pair == pair) else never)
      model.recorded.retain(it => it != mistake)
      model.current.retain(it => it != mistake)
      for edit room in model.rooms { room.undivide(mistake) }
    }
  }
}

fn ids_of(office: TestClient, pair: Pair) -> (Text, Text) {
  (one, other) = (shop_names[pair.one], shop_names[pair.other])
  (shop_named(office, "{one}'s"), shop_named(office, "{other}'s"))
}

fn seen_rivalry(office: TestClient, pair: Pair) -> Seen<ListedRivalry>? {
  (one, other) = ids_of(office, pair)
  listed = office.send(Server.rivalries.list())
  Seen.of(
    try listed.first_where(it => [it.first.id, it.second.id].all(id => id == one or id == other))
  )
}
