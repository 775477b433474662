// Compares requests for advice, and each summary that's asked for, with a plain model.
import server/scenarios { TestClient, move_clock }
import ../advice
import ../bookmarks
import ../helpers/cast { new_owner, signed_in }
import ../helpers/inbox { ask }
import ../helpers/steps { reply, set_choices }
import ../main { play }
import ./admissions { Model, Step, Which, Who, shop_names, take_step }

type Event =
  | step(Step)
  | reply(Who, Which)
  | read(Who, Which)
  | decline(Who, Which)
  | ask(Who)
  | next_week

// A post, a request or a subject. `at` is the week, and then the event's place in the story.
data Item { at: (Int, Int), covered_for: List<Int> = [] }
data Said { item: Item, seen_by: List<Int> }
data Talk { opening: Item, posts: List<Said>, declined_by: List<Int> = [] }

// There's a Talk for each of the model's rooms.
data NewsModel { model: Model = Model {}, talks: List<Talk> = [], week: Int = 0 }

// Returns whether it was news.
fn Item.cover(edit self, who: Who, week: Int) -> Bool {
  if week - @at.0 >= 2 or @covered_for.has(who) { return false }
  @covered_for.push(who)
  true
}

fn NewsModel.is_request(self, who: Who, i: Int) -> Bool {
  room = @model.rooms[i]
  room.subject != i + 1
    and @week - @talks[i].opening.at.0 < 2
    and @model.is_inside_subject(who, room.subject)
    and not (room.has_tried(who) or @talks[i].declined_by.has(who))
}

fn NewsModel.summary(edit self, who: Who) -> Text {
  var found = List<(Text, (Int, Int), Text)>()
  for i, room in copy @model.rooms {
    siblings = @model.rooms.filter(other => other.subject == room.subject)
    is_untried = room.subject == i + 1 and not siblings.any(it => it.has_tried(who))
    if (@is_request(who, i) or is_untried) and @talks[i].opening.cover(who, @week) {
      heading = if is_untried { "New subjects" } else { "Advice wanted" }
      found.push((heading, @talks[i].opening.at, "Weekend pay /{i + 1}"))
    }

    var unread = 0, newest: (Int, Int)? = none
    for edit post in @talks[i].posts {
      if not room.is_inside(who) or post.seen_by.has(who) { continue }
      unread += 1
      if post.item.cover(who, @week) { newest = post.item.at }
    }

    number = @model.rooms[..i + 1].count(other => other.subject == room.subject)
    line = "Weekend pay (thread {number}, {unread} unread) /{i + 1}"
    if newest is some(at) { found.push(("Replies", at, line)) }
  }

  var lines = List<Text>()
  for heading in ["Replies", "Advice wanted", "New subjects"] {
    section = found.filter(it => it.0 == heading).sorted().reversed()
    if not section.is_empty() { lines.push(heading) }
    for it in section[..min(section.size, 20)] { lines.push(it.2) }
    if section.size > 20 { lines.push("And {section.size - 20} more.") }
  }

  lines.join(" | ")
}

test "requests and summaries are just as a plain model has them" (events: [Event; 24])
    with scenarios {
  set_time_limit(10m)
  opening: List<Step> = [
    :record(:a_and_b), :start(1), :join(2, 1), :join(0, 1), :start_parallel(0, 1),
  ]
  story = opening.map(step => Event.step(step))
    + List.filled_by(events.size, i => events[i])
    + [Event.ask(0), Event.ask(1), Event.ask(2)]
  play(() => {
    var office = signed_in("admin"), owners = shop_names.map(name => new_owner(name))
    var forum = NewsModel {}
    for owner in owners { set_choices(owner, :off) }

    for place, event in story {
      take_event(edit forum, office, owners, event, (forum.week, place))
      if event is :next_week {
        (office, owners) = (signed_in("admin"), shop_names.map(name => signed_in(name)))
      }

      for who in 0..3 {
        asking = List.filled_by(forum.talks.size, i => forum.is_request(who, i))
        expect owners[who].send(Server.advice.count()) == asking.count(it => it)
      }
    }
  })
}

fn take_event(
  edit forum: NewsModel,
  office: TestClient,
  owners: [TestClient],
  event: Event,
  at: (Int, Int),
) {
  match event {
    :step(step) => {
      take_step(edit forum.model, office, owners, step)
      room = forum.model.rooms.get(forum.talks.size) else return
      first = Said {
        item: Item { at },
        seen_by: [room.places.find_where(it => it.is_inside) else panic("its starter is inside")],
      }

      forum.talks.push(Talk { opening: Item { at }, posts: [first] })
    }
    :reply(who, which) => {
      i = forum.talks.size - which
      if not forum.model.rooms[i].is_inside(who) { return }
      reply(owners[who], i + 1)
      forum.talks[i].posts.push(Said { item: Item { at }, seen_by: [who] })
    }
    :read(who, which) => {
      i = forum.talks.size - which
      if not forum.model.rooms[i].is_inside(who) { return }
      owners[who].send(Server.bookmarks.mark_read(i + 1, forum.talks[i].posts.size))
      for edit post in forum.talks[i].posts { post.seen_by.push(who) }
    }
    :decline(who, which) => {
      i = forum.talks.size - which
      owners[who].send(Server.advice.decline(i + 1))
      forum.talks[i].declined_by.push(who)
    }
    :ask(who) => {
      expect ask(owners[who], shop_names[who]) == forum.summary(who)
    }
    :next_week => {
      move_clock(24h * 7)
      forum.week += 1
    }
  }
}
