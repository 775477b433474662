// Compares the words and quotations on each reader's page with a plain model.
import calls { Edit }
import test_tabs
import server/scenarios { TestClient }
import ../helpers/cast { new_owner, signed_in }
import ../helpers/screen { shown_in }
import ../helpers/steps { reply }
import ../main { play }
import ../posts
import ../state
import ./admissions { Model, Step, Who, shop_names, take_step }

// Posts and links are in the first two threads. A link's post may not be there.
type ThreadId = Int where 1 <= it <= 2
type Number = Int where 1 <= it <= 3

// A line of a post. A link's Bool says whether it has the site's address in front.
type Typed = short | long | blank | link(ThreadId, Number, Bool) | in_sentence | elsewhere

type Writing =
  | step(Step)
  | reply(Who, ThreadId, [Typed; 8])
  | six_links(Who, ThreadId, [(ThreadId, Number); 6])
  | edit_last(ThreadId, [Typed; 2])

data Written { author: Who, lines: List<Typed>, text: Text, is_edited: Bool = false }

fn Typed.text(self) -> Text {
  match self {
    :short => "Short"
    :long => "é".repeat(150)
    :blank => ""
    :link(id, number, false) => "/threads/{id}#post-{number}"
    :link(id, number, true) => "https://app.example/threads/{id}#post-{number}"
    :in_sentence => "See /threads/1#post-1"
    :elsewhere => "https://elsewhere.example/threads/1#post-1"
  }
}

// What a post shows to a reader who is inside the threads that are marked.
fn as_shown(threads: [List<Written>], is_inside: [Bool], id: Int, post: Written) -> Text {
  var shown = ""
  for i, line in post.lines {
    if line is :link(to, number, _)
        and post.lines[..i].count(it => it is :link(_, _, _)) < 5
        and is_inside[to - 1]
        and threads[to - 1].get(number - 1) is some(quoted) {
      name = shop_names[quoted.author]
      shown.add("{name} · {name}'s · Mar 1, 2027")
      if quoted.is_edited { shown.add(" · edited") }
      shown.add(" ")
      for place, letter in quoted.text.char_list() {
        if place < 300 { shown.push_char(letter) } else if place == 300 { shown.add("…") }
      }

      if to != id {
        shown.add(" From Weekend pay. Only that thread's stores see this quotation.")
      }
    } else {
      shown.add(line.text())
    }

    shown.add(" ")
  }

  shown
}

test "each reader's page has just the words and quotations that a plain model has" (
  story: [Writing; 10],
) with scenarios, test_tabs {
  set_time_limit(10m)
  play(() => {
    (office, owners) = (signed_in("admin"), shop_names.map(name => new_owner(name)))
    var model = Model {}, threads = List<List<Written>>()

    // The first two are rivals, and the third is in both of their threads.
    opening: List<Step> = [:record(:a_and_b), :start(0), :start(1), :join(2, 1), :join(2, 2)]
    for step in opening { take_step(edit model, office, owners, step) }

    for author in 0..2 {
      threads.push([Written { author, lines: [], text: "What do you pay?" }])
    }

    for writing in story { write(edit model, edit threads, office, owners, writing) }

    for who in 0..3 {
      is_inside = model.rooms.map(room => room.is_inside(who))
      for id in 1..=2 {
        if not is_inside[id - 1] { continue }
        tab = owners[who].open_tab("/threads/{id}")
        for i, post in threads[id - 1] {
          shown = shown_in(tab, i + 1).join(" ")
          expected = if post.lines.is_empty() {
            post.text
          } else {
            as_shown(threads, is_inside, id, post)
          }

          expect shown.words().list() == expected.words().list()
        }

        tab.close()
      }
    }
  })
}

fn write(
  edit model: Model,
  edit threads: List<List<Written>>,
  office: TestClient,
  owners: [TestClient],
  writing: Writing,
) {
  match writing {
    :step(step) => take_step(edit model, office, owners, step)
    :reply(author, id, lines) => {
      text = state.PostText.of(lines.map(it => it.text()).join("\n")) else return
      if not model.rooms[id - 1].is_inside(author) { return }
      reply(owners[author], id, text)
      threads[id - 1].push(Written { author, lines: lines.map(it => it), text })
    }
    :six_links(author, id, links) => {
      var lines = [Typed.blank; 8]
      for i, (to, number) in links { lines[i + 1] = :link(to, number, false) }

      write(edit model, edit threads, office, owners, :reply(author, id, lines))
    }
    :edit_last(id, lines) => {
      number = threads[id - 1].size
      edit post = threads[id - 1][number - 1]
      text = state.PostText.of(lines.map(it => it.text()).join("\n")) else return
      if not model.rooms[id - 1].is_inside(post.author) or text == post.text { return }
      was = state.PostText.of(post.text) else never
      _ = owners[post.author].send(Server.posts.correct(id, number, Edit.of(was, text)))
      post = Written { author: post.author, lines: lines.map(it => it), text, is_edited: true }
    }
  }
}
