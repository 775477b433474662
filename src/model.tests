// Plays generated stories on the real server, and compares each answer with a plain model's.
import calls { Edit, Seen }
import test_tabs { BrowserTab, css }
import server/scenarios { TestClient, move_clock }
import ./access { Standing }
import ./advice
import ./bookmarks
import ./exclusions
import ./helpers/cast { new_owner, shop_named, signed_in }
import ./helpers/inbox { ask }
import ./helpers/screen { listed_rivals, shown_in }
import ./helpers/steps { gets_in, reply, set_choices, standings, start_thread, words_in }
import ./main { play }
import ./posts
import ./rivalries { ListedRivalry }
import ./state
import ./threads

const shop_names = ["a", "b", "c"]
type Who = Int where 0 <= it <= 2
type Which = Int where 1 <= it <= 2

type Step =
  | start(Who)
  | start_parallel(Who, Which)
  | join(Who, Which)
  | leave(Who, Which)
  | record(Who)
  | end(Who)
  | erase(Who)

// With three stores, a pair can be named by the store that isn't in it.
fn pair_without(who: Who) -> (Int, Int) { ((who + 1) % 3, (who + 2) % 3) }

// Each recording of a rivalry has an id, and each thread lists those that divide it.
data Recording { id: Int, pair: Who }

data Room {
  subject: Int,
  divided_by: List<Recording>,
  ever: List<Bool>,
  inside: List<Bool>,
  taken_out: List<Bool>,
  refused: List<Bool>,
  counted: List<Bool>,
}

// `recorded` has all that haven't been erased, and `current` has those that haven't ended either.
data Model { recorded: List<Recording> = [], current: List<Recording> = [], rooms: List<Room> = [] }

fn Room.has_had_rival(self, who: Who) -> Bool {
  @divided_by.any(it => it.pair != who and @ever[3 - who - it.pair])
}

fn Room.join(edit self, who: Who) -> Bool {
  if @has_had_rival(who) {
    @refused[who] = true
    return false
  }

  (@ever[who], @inside[who]) = (true, true)
  true
}

fn Room.divide(edit self, recording: Recording) {
  (one, other) = pair_without(recording.pair)
  @divided_by.push(recording)
  if not (@ever[one] and @ever[other]) { return }
  for who in [one, other] {
    if @inside[who] { (@inside[who], @taken_out[who]) = (false, true) }
  }
}

fn Room.undivide(edit self, mistake: Recording) {
  @divided_by.retain(it => it != mistake)
  for who in 0..3 {
    if @taken_out[who] and not @has_had_rival(who) {
      (@inside[who], @taken_out[who]) = (true, false)
    }
  }
}

// What a store is told of the thread.
fn Room.standing(self, who: Who) -> Standing {
  if @inside[who] { return :inside }
  if @taken_out[who] { return :separated }
  if @refused[who] and @has_had_rival(who) {
    return if @ever[who] { :separated } else { :shut_out }
  }

  if @ever[who] { :left } else { :outside }
}

fn Model.join(edit self, who: Who, id: Int) -> Bool {
  if @rooms[id - 1].join(who) { return true }
  subject = @rooms[id - 1].subject
  is_offer = @rooms.any(room => room.subject == subject and room.inside[who])
  if not is_offer { @rooms[id - 1].counted[who] = true }
  false
}

fn Model.add_room(edit self, who: Who, subject: Int) {
  nobody: List<Bool> = [false, false, false]
  var room = Room {
    subject,
    divided_by: @current,
    ever: nobody,
    inside: nobody,
    taken_out: nobody,
    refused: nobody,
    counted: nobody,
  }

  _ = room.join(who)
  @rooms.push(room)
}

test "the server admits, removes and counts just as a plain model does" (
  starts_shut_out: Bool,
  steps: [Step; 14],
) with scenarios {
  set_time_limit(5m)

  // Few stories would get a store shut out by chance, and then try a parallel thread.
  opening: List<Step> = if starts_shut_out { [:record(2), :join(0, 1), :join(1, 2)] } else { [] }
  play_story(opening + List.filled_by(steps.size, i => steps[i]))
}

// Few would come back to one pair often enough, either.
type Turn = start | record | end | erase

test "a pair's rivalries divide threads as in the model, however often they come and go" (
  turns: [Turn; 10],
) with scenarios {
  set_time_limit(5m)
  opening: List<Step> = [:record(2), :end(2)]
  play_story(
    opening + turns.map(turn => match turn {
      :start => Step.start(0)
      :record => :record(2)
      :end => :end(2)
      :erase => :erase(2)
    })
  )
}

// Nor would many erase a rivalry between stores that had shared a thread.
test "stores are taken out and put back as in the model, in whatever order" (
  pairs: [Who; 3],
  steps: [Step; 8],
  erasures: [Who; 4],
) with scenarios {
  set_time_limit(5m)
  var story: List<Step> = [:join(1, 2), :join(2, 2), :join(0, 1), :join(2, 1)]
  for i, step in steps {
    if i % 3 == 0 { story.push(:record(pairs[i / 3])) }
    story.push(step)
  }

  play_story(story + erasures.map(pair => Step.erase(pair)))
}

// Nor would many have a store refused while it's inside another thread on the subject.
test "offers of help are counted as in the model" (steps: [Step; 8]) with scenarios {
  set_time_limit(5m)
  opening: List<Step> = [:record(2), :join(0, 1), :start_parallel(0, 1), :join(1, 1)]
  play_story(opening + List.filled_by(steps.size, i => steps[i]))
}

fn play_story(steps: [Step]) {
  play(() => {
    (office, owners) = (signed_in("admin"), shop_names.map(name => new_owner(name)))
    var model = Model {}
    for who in 0..2 { take_step(edit model, office, owners, :start(who)) }

    for step in steps {
      take_step(edit model, office, owners, step)
      for i, room in model.rooms {
        expect owners.map(owner => words_in(owner, i + 1) is not none) == room.inside
        expect standings(owners, i + 1) == List.filled_by(3, who => room.standing(who))
      }
    }

    tallies = office.send(Server.exclusions.report(:all_time)).shops.sorted_by(it => it.label[..])
    for who in 0..3 {
      expect tallies[who].shut_out == model.rooms.count(room => room.counted[who])
    }

    // This shows whom each thread keeps out by the end.
    for i in 0..model.rooms.size {
      for who in 0..3 {
        expect gets_in(owners[who], i + 1) == model.rooms[i].join(who)
      }
    }
  })
}

fn take_step(edit model: Model, office: TestClient, owners: [TestClient], step: Step) {
  match step {
    :start(who) => {
      model.add_room(who, model.rooms.size + 1)
      expect start_thread(owners[who]) == model.rooms.size
    }
    :start_parallel(who, which) => {
      id = model.rooms.size + 1 - which
      beside = copy model.rooms[id - 1]
      may_start = (beside.refused[who] or beside.taken_out[who])
        and beside.has_had_rival(who)
        and not model.rooms.any(room => room.subject == beside.subject and room.inside[who])
      is_refused = owners[who].send(Server.threads.start_parallel(id, "Hello")) fails _
      expect is_refused != may_start
      if may_start {
        model.add_room(who, beside.subject)
        expect owners[who].send(Server.threads.page(model.rooms.size)).subject.id == beside.subject
      }
    }
    :join(who, which) => {
      id = model.rooms.size + 1 - which
      expect gets_in(owners[who], id) == model.join(who, id)
    }
    :leave(who, which) => {
      id = model.rooms.size + 1 - which
      is_refused = owners[who].send(Server.threads.leave(id)) fails _
      expect is_refused != model.rooms[id - 1].inside[who]
      model.rooms[id - 1].inside[who] = false
    }
    :record(pair) => {
      (one, other) = ids_of(office, pair)
      is_refused = office.send(Server.rivalries.record(one, other, "")) fails _
      expect is_refused == model.current.any(it => it.pair == pair)
      if is_refused { return }
      recording = Recording { id: (model.recorded.last()?.id else 0) + 1, pair }
      model.recorded.push(recording)
      model.current.push(recording)
      for edit room in model.rooms { room.divide(recording) }
    }
    :end(pair) => {
      office.send(Server.rivalries.end(seen_rivalry(office, pair) else return))
      model.current.retain(it => it.pair != pair)
    }
    :erase(pair) => {
      seen = seen_rivalry(office, pair)
      expect (seen is not none) == model.recorded.any(it => it.pair == pair)
      office.send(Server.rivalries.erase(seen else return))
      mistake = copy (model.recorded.last_where(it => it.pair == pair) else never)
      model.recorded.retain(it => it != mistake)
      model.current.retain(it => it != mistake)
      for edit room in model.rooms { room.undivide(mistake) }
    }
  }
}

fn ids_of(office: TestClient, pair: Who) -> (Text, Text) {
  (one, other) = pair_without(pair)
  (shop_named(office, "{shop_names[one]}'s"), shop_named(office, "{shop_names[other]}'s"))
}

fn seen_rivalry(office: TestClient, pair: Who) -> Seen<ListedRivalry>? {
  (one, other) = ids_of(office, pair)
  listed = office.send(Server.rivalries.list())
  Seen.of(
    try listed.first_where(it => [it.first.id, it.second.id].all(id => id == one or id == other))
  )
}

// ## What the screens promise

// The stores whose pair with this one is among those recordings, as a screen names them.
fn rivals_by(recordings: [Recording], who: Who) -> List<Text> {
  others = [0, 1, 2].filter(other => other != who)
  others
    .filter(other => recordings.any(it => it.pair == 3 - who - other))
    .map(other => "{shop_names[other]}'s, Lee")
}

// This finds the promises by their words, so it covers one that's added to any card or dialog.
fn check_promises(tab: BrowserTab, has_former: Bool) {
  for text in tab.texts(css(".card, dialog")) {
    is_promise = ["kept out", "never your", "never meet"].any(words => text.contains(words))
    if is_promise {
      expect text.lower_ascii().contains("former rival") == has_former
    }
  }

  for text in tab.texts(css(".door:has(button), .request")) {
    expect text.contains("A former rival can also shut you out") == has_former
  }

  if not has_former { expect not tab.screen().lower_ascii().contains("former") }
}

test "no screen promises to keep out a store that would be let in" (
  has_ended: Bool,
  steps: [Step; 6],
) with scenarios, test_tabs {
  set_time_limit(10m)

  // This leaves a store that's shut out, one that has left and one that's asked for advice.
  var story: List<Step> = [:start(0), :record(2), :join(1, 1), :start_parallel(1, 1), :leave(1, 1)]
  if has_ended { story.push(:end(2)) }
  story.extend(steps)

  play(() => {
    (office, owners) = (signed_in("admin"), shop_names.map(name => new_owner(name)))
    var model = Model {}
    for step in story { take_step(edit model, office, owners, step) }

    for who in 0..3 {
      present = rivals_by(model.current, who)
      former = rivals_by(model.recorded, who).filter(label => not present.has(label))
      tab = owners[who].open_tab("/threads/new")
      for i, room in model.rooms {
        tab.visit("/threads/{i + 1}")
        if room.inside[who] { tab.click("Leave thread") }
        check_promises(tab, not former.is_empty())
      }

      for address in ["/", "/threads/new"] {
        tab.visit(address)
        check_promises(tab, not former.is_empty())
        expect listed_rivals(tab) == (present, former)
      }

      tab.close()
    }

    // A new thread keeps out just the stores that were listed as present rivals.
    for who in 0..3 {
      id = start_thread(owners[who])
      next = (who + 1) % 3
      is_listed = rivals_by(model.current, who).has("{shop_names[next]}'s, Lee")
      expect gets_in(owners[next], id) != is_listed
    }
  })
}

// ## Requests and summaries

type Event =
  | step(Step)
  | reply(Who, Which)
  | read(Who, Which)
  | decline(Who, Which)
  | ask(Who)
  | next_week

// A post, a request or a subject. `at` is the week, and then the event's place in the story.
data Item { at: (Int, Int), covered_for: List<Int> = [] }
data Said { item: Item, seen_by: List<Int> }
data Talk { opening: Item, posts: List<Said>, declined_by: List<Int> = [] }

// There's a Talk for each of the model's rooms.
data NewsModel { model: Model = Model {}, talks: List<Talk> = [], week: Int = 0 }

// Returns whether it was news.
fn Item.cover(edit self, who: Who, week: Int) -> Bool {
  if week - @at.0 >= 2 or @covered_for.has(who) { return false }
  @covered_for.push(who)
  true
}

fn NewsModel.is_request(self, who: Who, i: Int) -> Bool {
  room = @model.rooms[i]
  room.subject != i + 1
    and @week - @talks[i].opening.at.0 < 2
    and @model.rooms.any(other => other.subject == room.subject and other.inside[who])
    and not (room.ever[who] or room.refused[who] or @talks[i].declined_by.has(who))
}

fn NewsModel.summary(edit self, who: Who) -> Text {
  var found = List<(Text, (Int, Int), Text)>()
  for i, room in copy @model.rooms {
    siblings = @model.rooms.filter(other => other.subject == room.subject)
    is_untried = room.subject == i + 1 and not siblings.any(it => it.ever[who] or it.refused[who])
    if (@is_request(who, i) or is_untried) and @talks[i].opening.cover(who, @week) {
      heading = if is_untried { "New subjects" } else { "Advice wanted" }
      found.push((heading, @talks[i].opening.at, "Weekend pay /{i + 1}"))
    }

    var unread = 0, newest: (Int, Int)? = none
    for edit post in @talks[i].posts {
      if not room.inside[who] or post.seen_by.has(who) { continue }
      unread += 1
      if post.item.cover(who, @week) { newest = post.item.at }
    }

    number = @model.rooms[..i + 1].count(other => other.subject == room.subject)
    line = "Weekend pay (thread {number}, {unread} unread) /{i + 1}"
    if newest is some(at) { found.push(("Replies", at, line)) }
  }

  var lines = List<Text>()
  for heading in ["Replies", "Advice wanted", "New subjects"] {
    section = found.filter(it => it.0 == heading).sorted().reversed()
    if not section.is_empty() { lines.push(heading) }
    for it in section[..min(section.size, 20)] { lines.push(it.2) }
    if section.size > 20 { lines.push("And {section.size - 20} more.") }
  }

  lines.join(" | ")
}

test "requests and summaries are just as a plain model has them" (events: [Event; 24])
    with scenarios {
  set_time_limit(10m)
  opening: List<Step> = [:record(2), :start(1), :join(2, 1), :join(0, 1), :start_parallel(0, 1)]
  story = opening.map(step => Event.step(step))
    + List.filled_by(events.size, i => events[i])
    + [Event.ask(0), Event.ask(1), Event.ask(2)]
  play(() => {
    var office = signed_in("admin"), owners = shop_names.map(name => new_owner(name))
    var forum = NewsModel {}
    for owner in owners { set_choices(owner, :off) }

    for place, event in story {
      take_event(edit forum, office, owners, event, (forum.week, place))
      if event is :next_week {
        (office, owners) = (signed_in("admin"), shop_names.map(name => signed_in(name)))
      }

      for who in 0..3 {
        asking = List.filled_by(forum.talks.size, i => forum.is_request(who, i))
        expect owners[who].send(Server.advice.count()) == asking.count(it => it)
      }
    }
  })
}

fn take_event(
  edit forum: NewsModel,
  office: TestClient,
  owners: [TestClient],
  event: Event,
  at: (Int, Int),
) {
  match event {
    :step(step) => {
      take_step(edit forum.model, office, owners, step)
      room = forum.model.rooms.get(forum.talks.size) else return
      first = Said {
        item: Item { at },
        seen_by: [room.inside.find(true) else panic("its starter is inside")],
      }

      forum.talks.push(Talk { opening: Item { at }, posts: [first] })
    }
    :reply(who, which) => {
      i = forum.talks.size - which
      if not forum.model.rooms[i].inside[who] { return }
      reply(owners[who], i + 1)
      forum.talks[i].posts.push(Said { item: Item { at }, seen_by: [who] })
    }
    :read(who, which) => {
      i = forum.talks.size - which
      if not forum.model.rooms[i].inside[who] { return }
      owners[who].send(Server.bookmarks.mark_read(i + 1, forum.talks[i].posts.size))
      for edit post in forum.talks[i].posts { post.seen_by.push(who) }
    }
    :decline(who, which) => {
      i = forum.talks.size - which
      owners[who].send(Server.advice.decline(i + 1))
      forum.talks[i].declined_by.push(who)
    }
    :ask(who) => {
      expect ask(owners[who], shop_names[who]) == forum.summary(who)
    }
    :next_week => {
      move_clock(24h * 7)
      forum.week += 1
    }
  }
}

// ## Quotations

// A line of a post. A link is to one of the first two threads, and its post may not be there.
type Number = Int where 1 <= it <= 3
type Typed = short | long | blank | link(Which, Number, Bool) | in_sentence | elsewhere

type Writing =
  | step(Step)
  | reply(Who, Which, [Typed; 8])
  | six_links(Who, Which, [(Which, Number); 6])
  | edit_last(Which, [Typed; 2])

data Written { author: Who, lines: List<Typed>, text: Text, is_edited: Bool = false }

fn Typed.text(self) -> Text {
  match self {
    :short => "Short"
    :long => "é".repeat(150)
    :blank => ""
    :link(id, number, false) => "/threads/{id}#post-{number}"
    :link(id, number, true) => "https://app.example/threads/{id}#post-{number}"
    :in_sentence => "See /threads/1#post-1"
    :elsewhere => "https://elsewhere.example/threads/1#post-1"
  }
}

// What a post shows to a reader who is inside the threads that are marked.
fn as_shown(threads: [List<Written>], is_inside: [Bool], id: Int, post: Written) -> Text {
  var shown = ""
  for i, line in post.lines {
    if line is :link(to, number, _)
        and post.lines[..i].count(it => it is :link(_, _, _)) < 5
        and is_inside[to - 1]
        and threads[to - 1].get(number - 1) is some(quoted) {
      name = shop_names[quoted.author]
      shown.add("{name} · {name}'s · Mar 1, 2027")
      if quoted.is_edited { shown.add(" · edited") }
      shown.add(" ")
      for place, letter in quoted.text.char_list() {
        if place < 300 { shown.push_char(letter) } else if place == 300 { shown.add("…") }
      }

      if to != id {
        shown.add(" From Weekend pay. Only that thread's stores see this quotation.")
      }
    } else {
      shown.add(line.text())
    }

    shown.add(" ")
  }

  shown
}

test "each reader's page has just the words and quotations that a plain model has" (
  story: [Writing; 10],
) with scenarios, test_tabs {
  set_time_limit(10m)
  play(() => {
    (office, owners) = (signed_in("admin"), shop_names.map(name => new_owner(name)))
    var model = Model {}, threads = List<List<Written>>()

    // The first two are rivals, and the third is in both of their threads.
    opening: List<Step> = [:record(2), :start(0), :start(1), :join(2, 1), :join(2, 2)]
    for step in opening { take_step(edit model, office, owners, step) }

    for author in 0..2 {
      threads.push([Written { author, lines: [], text: "What do you pay?" }])
    }

    for writing in story { write(edit model, edit threads, office, owners, writing) }

    for who in 0..3 {
      is_inside = model.rooms.map(room => room.inside[who])
      for id in 1..=2 {
        if not is_inside[id - 1] { continue }
        tab = owners[who].open_tab("/threads/{id}")
        for i, post in threads[id - 1] {
          shown = shown_in(tab, i + 1).join(" ")
          expected = if post.lines.is_empty() {
            post.text
          } else {
            as_shown(threads, is_inside, id, post)
          }

          expect shown.words().list() == expected.words().list()
        }

        tab.close()
      }
    }
  })
}

fn write(
  edit model: Model,
  edit threads: List<List<Written>>,
  office: TestClient,
  owners: [TestClient],
  writing: Writing,
) {
  match writing {
    :step(step) => take_step(edit model, office, owners, step)
    :reply(author, id, lines) => {
      text = state.PostText.of(lines.map(it => it.text()).join("\n")) else return
      if not model.rooms[id - 1].inside[author] { return }
      reply(owners[author], id, text)
      threads[id - 1].push(Written { author, lines: lines.map(it => it), text })
    }
    :six_links(author, id, links) => {
      var lines = [Typed.blank; 8]
      for i, (to, number) in links { lines[i + 1] = :link(to, number, false) }

      write(edit model, edit threads, office, owners, :reply(author, id, lines))
    }
    :edit_last(id, lines) => {
      number = threads[id - 1].size
      edit post = threads[id - 1][number - 1]
      text = state.PostText.of(lines.map(it => it.text()).join("\n")) else return
      if not model.rooms[id - 1].inside[post.author] or text == post.text { return }
      was = state.PostText.of(post.text) else never
      _ = owners[post.author].send(Server.posts.correct(id, number, Edit.of(was, text)))
      post = Written { author: post.author, lines: lines.map(it => it), text, is_edited: true }
    }
  }
}
