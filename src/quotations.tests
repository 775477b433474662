import calls { Edit }
import server/scenarios { TestClient }
import ./main { play }
import ./posts { words_in }
import ./rivalries { rivalry_of }
import ./threads { Group, gets_in, making_rivals, small_group, start_thread }

with scenarios

const first = "/threads/1#post-1"
const answer = "We pay time and a half."

// Ann has started "Weekend pay", and Cy has joined. Bo is Ann's rival.
fn weekend_pay() -> Group {
  group = small_group()
  expect gets_in(group.cy, group.ann.send(Server.threads.start("Weekend pay", :staffing, answer)))
  group
}

fn reply(writer: TestClient, id: Int, lines: [Str]) {
  writer.send(Server.posts.reply(id, state.PostText.of(lines.join("\n")) else never))
}

// The quotations that someone is sent for a thread's last post.
fn quoted_last(reader: TestClient, id: Int) -> List<Quotation> {
  conversation = reader.send(Server.posts.conversation(id)) else never
  copy (conversation.posts.last() else never).quotations
}

fn lines_quoted(reader: TestClient, id: Int) -> List<Int> {
  quoted_last(reader, id).map(it => it.line)
}

test "a quotation from another thread is only for those who are now inside that one" {
  play(() => {
    Group { office, ann, bo, cy } = weekend_pay()
    expect gets_in(bo, start_thread(cy, "Holiday rota"))
    reply(each(cy, bo), 2, [first])
    expect quoted_last(cy, 2).map(it => "{it.author}: {it.words}") == ["Ann: {answer}"]
    expect lines_quoted(bo, 2) == [] and words_in(bo, 2) == some(["What do you pay?", first])

    cy.send(Server.threads.leave(1))
    expect lines_quoted(cy, 2) == []
    expect gets_in(cy, 1) and lines_quoted(cy, 2) == [0]
    office.send(making_rivals(office, "Alder", "Cedar"))
    expect lines_quoted(cy, 2) == []
    office.send(Server.rivalries.erase(rivalry_of(office, "Alder", "Cedar")))
    expect lines_quoted(cy, 2) == [0]

    // A post stays in its author's name after they've gone.
    ann.send(Server.threads.leave(1))
    expect quoted_last(cy, 2).map(it => "{it.author} of {it.shop}") == ["Ann of Alder"]
  })
}

test "a quotation from a parallel thread has their subject's title, and no rival sees it" {
  play(() => {
    Group { ann, bo, cy, .. } = weekend_pay()
    expect not gets_in(bo, 1) and gets_in(cy, bo.send(Server.threads.start_parallel(1, "And us?")))
    for id in [1, 2] { reply(cy, id, [first, "/threads/2#post-1"]) }

    expect quoted_last(cy, 1).map(it => it.title else "none") == ["none", "Weekend pay"]
    expect quoted_last(cy, 2).map(it => it.title else "none") == ["Weekend pay", "none"]
    expect lines_quoted(ann, 1) == [0] and lines_quoted(bo, 2) == [1]
  })
}

test "a link that leads to nothing counts among the five, and one to another site doesn't" {
  play(() => {
    cy = weekend_pay().cy
    nothing = ["/threads/9#post-1", "/threads/1#post-0", "/threads/1#post-3"]
    reply(cy, 1, ["https://elsewhere.example{first}"] + nothing + [first, first, first])
    expect lines_quoted(cy, 1) == [4, 5]
  })
}

test "this site's address is SITE_URL, a name in HOSTS, or the server's own port" {
  play(() => {
    cy = weekend_pay().cy
    ours = [
      "https://app.example", "http://nas.lan:8090", "https://b.example", "http://localhost:8090",
    ]
    reply(cy, 1, ours.map(address => "{address}{first}").map(it => it[..]))
    expect lines_quoted(cy, 1) == [0, 3]
    scenarios.start([
      "SITE_URL=https://App.example/",
      "HOSTS=nas.lan, b.example",
      "STET_BEHIND_PROXY=none",
    ])
    expect lines_quoted(cy, 1) == [0, 1, 2, 3]
    scenarios.start(["SITE_URL="])
    expect lines_quoted(cy, 1) == [1, 2, 3]
  })
}

const example_site = OwnSite { hosts: ["app.example"] }

test "a line is a link with spaces round it, or this site's address in front" {
  line = each(first, " \t{first}\u{a0}\r", "https://APP.example{first}", "app.example{first}")
  expect links_in(example_site, "Hello\r\n\n{line}\n")
    == [(2, PostLink { thread_id: 1, number: 1 })]
}

test "a line that only looks like a link isn't one" {
  in_front = ["See ", "> ", "/", "//evil.example", "https://", "ftp://app.example", "/x"]
  hosts = [
    "app.example.evil.example", "evil.example/app.example", "app.example@x", "app.example:81",
  ]
  behind = [".", " too", "/", "x", " {first}", "9".repeat(30)]
  numbers = ["", "01", "+1", "-1", "١", "1.0"]
  for it in in_front { expect links_in(example_site, "{it}{first}") == [] }
  for it in hosts { expect links_in(example_site, "https://{it}{first}") == [] }
  for it in behind { expect links_in(example_site, "{first}{it}") == [] }
  for it in numbers {
    expect links_in(example_site, "/threads/{it}#post-1\n/threads/1#post-{it}") == []
  }
}

test "the link to any post is read back" (thread_id: Size, number: Size) {
  link = PostLink { thread_id, number }
  expect links_in(example_site, "{link.href()}") == [(0, link)]
}
