import calls { Edit }
import test_tabs { BrowserTab, css }
import server/scenarios { TestClient, becomes_true, move_clock, wait }
import ./board { Filter }
import ./helpers/cast { Group, small_group }
import ./helpers/screen { is_all_on_screen, post_at, shown_in }
import ./helpers/steps { erase_pair, gets_in, record_pair, reply, start_thread, words_in }
import ./main { play }
import ./posts
import ./threads

with scenarios

const first = "/threads/1#post-1"
const answer = "We pay time and a half."

// Ann has started "Weekend pay", and Cy has joined. Bo is Ann's rival.
fn weekend_pay() -> Group {
  group = small_group()
  expect gets_in(group.cy, group.ann.send(Server.threads.start("Weekend pay", :staffing, answer)))
  group
}

// The quotations that someone is sent for a thread's last post.
fn quoted_last(reader: TestClient, id: Int) -> List<Quotation> {
  conversation = reader.send(Server.posts.conversation(id)) else never
  copy (conversation.posts.last() else never).quotations
}

fn lines_quoted(reader: TestClient, id: Int) -> List<Int> {
  quoted_last(reader, id).map(it => it.line)
}

test "a quotation from another thread is only for those who are now inside that one" {
  play(() => {
    Group { office, ann, bo, cy } = weekend_pay()
    expect gets_in(bo, start_thread(cy, "Holiday rota"))
    reply(each(cy, bo), 2, first)
    expect quoted_last(cy, 2).map(it => "{it.author}: {it.words}") == ["Ann: {answer}"]
    expect lines_quoted(bo, 2) == [] and words_in(bo, 2) == some(["What do you pay?", first])

    cy.send(Server.threads.leave(1))
    expect lines_quoted(cy, 2) == []
    expect gets_in(cy, 1) and lines_quoted(cy, 2) == [0]
    record_pair(office, "Alder", "Cedar")
    expect lines_quoted(cy, 2) == []
    erase_pair(office, "Alder", "Cedar")
    expect lines_quoted(cy, 2) == [0]

    // A post stays in its author's name after they've gone.
    ann.send(Server.threads.leave(1))
    expect quoted_last(cy, 2).map(it => "{it.author} of {it.shop}") == ["Ann of Alder"]
  })
}

test "a quotation from a parallel thread has their subject's title, and no rival sees it" {
  play(() => {
    Group { ann, bo, cy, .. } = weekend_pay()
    expect not gets_in(bo, 1) and gets_in(cy, bo.send(Server.threads.start_parallel(1, "And us?")))
    for id in [1, 2] { reply(cy, id, "{first}\n/threads/2#post-1") }

    expect quoted_last(cy, 1).map(it => it.title else "none") == ["none", "Weekend pay"]
    expect quoted_last(cy, 2).map(it => it.title else "none") == ["Weekend pay", "none"]
    expect lines_quoted(ann, 1) == [0] and lines_quoted(bo, 2) == [1]
  })
}

test "a link that leads to nothing counts among the five, and one to another site doesn't" {
  play(() => {
    cy = weekend_pay().cy
    nothing = ["/threads/9#post-1", "/threads/1#post-0", "/threads/1#post-3"]
    lines: List<Str> = ["https://elsewhere.example{first}"] + nothing + [first, first, first]
    reply(cy, 1, lines.join("\n"))
    expect lines_quoted(cy, 1) == [4, 5]
  })
}

test "this site's address is SITE_URL, a name in HOSTS, or the server's own port" {
  play(() => {
    cy = weekend_pay().cy
    ours = [
      "https://app.example", "http://nas.lan:8090", "https://b.example", "http://localhost:8090",
    ]
    reply(cy, 1, ours.map(address => "{address}{first}").join("\n"))
    expect lines_quoted(cy, 1) == [0, 3]
    scenarios.start([
      "SITE_URL=https://App.example/",
      "HOSTS=nas.lan, b.example",
      "STET_BEHIND_PROXY=none",
    ])
    expect lines_quoted(cy, 1) == [0, 1, 2, 3]
    scenarios.start(["SITE_URL="])
    expect lines_quoted(cy, 1) == [1, 2, 3]
  })
}

const example_site = OwnSite { hosts: ["app.example"] }

test "a line is a link with spaces round it, or this site's address in front" {
  line = each(first, " \t{first}\u{a0}\r", "https://APP.example{first}", "app.example{first}")
  expect links_in(example_site, "Hello\r\n\n{line}\n")
    == [(2, PostLink { thread_id: 1, number: 1 })]
}

test "a line that only looks like a link isn't one" {
  in_front = ["See ", "> ", "/", "//evil.example", "https://", "ftp://app.example", "/x"]
  hosts = [
    "app.example.evil.example", "evil.example/app.example", "app.example@x", "app.example:81",
  ]
  behind = [".", " too", "/", "x", " {first}", "9".repeat(30)]
  numbers = ["", "01", "+1", "-1", "١", "1.0"]
  for it in in_front { expect links_in(example_site, "{it}{first}") == [] }
  for it in hosts { expect links_in(example_site, "https://{it}{first}") == [] }
  for it in behind { expect links_in(example_site, "{first}{it}") == [] }
  for it in numbers {
    expect links_in(example_site, "/threads/{it}#post-1\n/threads/1#post-{it}") == []
  }
}

test "the link to any post is read back" (thread_id: Size, number: Size) {
  link = PostLink { thread_id, number }
  expect links_in(example_site, "{link.href()}") == [(0, link)]
}

// ## On the page

const by_ann = "Ann · Alder · Mar 1, 2027"

test "a quotation follows an edit, and the post that has it keeps its link" with test_tabs {
  play(() => {
    Group { ann, cy, .. } = weekend_pay()
    move_clock(48h)
    reply(cy, 1, "Before\n{first}\nAfter")
    tab = cy.open_tab("/threads/1")
    expect shown_in(tab, 2) == ["Before", by_ann, answer, "After"]

    _ = ann.send(Server.posts.correct(1, 1, Edit.of(answer, "We pay double.")))
    edited = ["Before", "{by_ann} · edited", "We pay double.", "After"]
    expect becomes_true(5s, () => shown_in(tab, 2) == edited)
    expect tab.texts(css("#post-2 .byline small")) == ["now"]
    wait(1s)
    tab.click("Edit post 2")
    expect tab.value("Your post") == "Before\n{first}\nAfter"
    tab.type("Your post", "Never mind")
    tab.click("Save")
    expect shown_in(tab, 2) == ["Never mind"] and shown_in(tab, 1) == ["We pay double."]
  })
}

test "a quotation from another thread has its title, and is neither read nor searched"
    with test_tabs {
  play(() => {
    Group { ann, cy, .. } = weekend_pay()
    expect gets_in(ann, start_thread(cy, "Holiday rota"))
    reply(ann, 2, "https://app.example{first}")
    (anns, cys) = (ann.open_tab("/threads/2"), cy.open_tab("/threads/2"))
    origin = "From Weekend pay. Only that thread's stores see this quotation."
    for tab in [anns, cys] { expect shown_in(tab, 2) == [by_ann, answer, origin] }

    found = cy.send(Server.board.list(Filter { search: "half" }, 1)).subjects
    expect found.map(it => "{it.title}: {it.threads[0].unread}") == ["Weekend pay: 1"]
    cys.click(css(".quotation"))
    expect cys.address() == first and shown_in(cys, 1) == [answer]
  })
}

test "a quotation has a post's first 300 characters" with test_tabs {
  play(() => {
    Group { ann, cy, .. } = weekend_pay()
    for count in [300, 301] { reply(ann, 1, "🔨".repeat(count)) }

    reply(cy, 1, "/threads/1#post-2\n/threads/1#post-3")
    hammers = "🔨".repeat(300)
    expect shown_in(cy.open_tab("/threads/1"), 4) == [by_ann, hammers, by_ann, "{hammers}…"]
  })
}

test "other links stay as typed, and so does a sixth" with test_tabs {
  play(() => {
    cy = weekend_pay().cy
    others = ["See {first} first", "/threads/1#post-99", "https://elsewhere.example{first}"]
    reply(cy, 1, others.join("\n"))
    reply(cy, 1, [first; 6].join("\n"))
    tab = cy.open_tab("/threads/1")
    expect shown_in(tab, 2) == [others.join(" ")]
    expect shown_in(tab, 3).join("|") == "{by_ann}|{answer}|".repeat(5) + first
  })
}

test "a link within a quotation stays as typed, even in a post that quotes itself" with test_tabs {
  play(() => {
    Group { ann, cy, .. } = weekend_pay()
    reply(cy, 1, first)
    reply(ann, 1, "/threads/1#post-2")
    tab = ann.open_tab("/threads/1")
    expect shown_in(tab, 3) == ["Cy · Cedar · Mar 1, 2027", first]
    tab.click("Edit post 1")
    tab.type("Your post", first)
    tab.click("Save")
    expect shown_in(tab, 1) == ["{by_ann} · edited", first]
  })
}

test "a quotation turns back into its link as soon as the reader's store is taken out"
    with test_tabs {
  play(() => {
    Group { office, cy, .. } = weekend_pay()
    reply(cy, start_thread(cy, "Holiday rota"), first)
    tab = cy.open_tab("/threads/2")
    expect tab.is_visible(answer)
    record_pair(office, "Alder", "Cedar")
    expect becomes_true(5s, () => shown_in(tab, 2) == [first])
  })
}

test "pressing a quotation scrolls to its post each time, from any thread" with test_tabs {
  set_time_limit(2m)
  play(() => {
    Group { ann, cy, .. } = weekend_pay()
    for number in 2..=30 { reply(ann, 1, "Number {number}") }

    _ = start_thread(cy, "Holiday rota")
    for id in [1, 2] { reply(cy, id, "/threads/1#post-12") }

    tab = cy.open_tab("/threads/2")
    tab.resize(390, 800)
    for _ in 0..3 {
      wait(1s)
      tab.click(css(".quotation"))
      expect tab.address() == "/threads/1#post-12" and is_all_on_screen(tab, post_at(12))
    }
  })
}

test "the length limit goes by the link, and not by what it quotes" {
  play(() => {
    Group { ann, cy, .. } = weekend_pay()
    reply(ann, 1, "x".repeat(5_000))
    reply(cy, 1, "y".repeat(4_982) + "\n/threads/1#post-2")
    expect lines_quoted(cy, 1) == [1]
  })
}

// ## The Quote button

test "Quote adds a post's link below what's typed, and both then see it quoted" with test_tabs {
  play(() => {
    Group { ann, cy, .. } = weekend_pay()
    (anns, cys) = (ann.open_tab("/threads/1"), cy.open_tab("/threads/1"))
    cys.type("Your reply", "We do too.")
    cys.click("Quote post 1")
    expect cys.value("Your reply") == "We do too.\n{first}\n" and cys.is_focused("Your reply")
    cys.click("Post reply")
    for tab in [anns, cys] {
      expect becomes_true(5s, () => shown_in(tab, 2) == ["We do too.", by_ann, answer])
    }

    expect words_in(ann, 1) == some([answer, "We do too.\n{first}\n"])
  })
}

test "Quote adds no blank line, doesn't bring back a sent reply, and lets typing go on"
    with test_tabs {
  play(() => {
    tab = weekend_pay().cy.open_tab("/threads/1")
    tab.type("Your reply", "Sent")
    tab.click("Post reply")
    wait(1s)
    for number in [2, 1] { tab.click("Quote post {number}") }

    tab.press("x")
    expect tab.value("Your reply") == "/threads/1#post-2\n{first}\nx"
  })
}

test "a reply with a quote in it is kept through a reload, or a look at another post"
    with test_tabs {
  play(() => {
    cy = weekend_pay().cy
    reply(cy, start_thread(cy, "Holiday rota"), first)
    tab = cy.open_tab("/threads/2")
    tab.type("Your reply", "We do too.")
    tab.click("Quote post 1")
    match each(0..3) {
      0 => tab.reload()
      1 => tab.click(css("#post-2 time"))
      else => {
        tab.click(css(".quotation"))
        tab.back()
      }
    }

    tab.click("Quote post 2")
    expect tab.value("Your reply") == "We do too.\n/threads/2#post-1\n/threads/2#post-2\n"
  })
}

test "Quote, pressed while a reply is on its way, begins the next one" with test_tabs {
  play(() => {
    cy = weekend_pay().cy
    tab = cy.open_tab("/threads/1")
    tab.type("Your reply", "We do too.")
    tab.set_network(:late_request(2s))
    tab.click("Post reply")
    for _ in 0..2 { tab.click("Quote post 1") }

    wait(10s)
    expect words_in(cy, 1) == some([answer, "We do too."])
    expect tab.value("Your reply") == "{first}\n{first}\n"
  })
}
