import test_tabs { css }
import server/scenarios { TestClient, becomes_true, wait }
import ./advice { join_and_read }
import ./board { Filter }
import ./main { play }
import ./news { ask, reply }
import ./posts { is_on_screen }
import ./threads { Group, gets_in, small_group, start_thread }

with scenarios

fn unread_in_first(reader: TestClient) -> Int? {
  reader.send(Server.board.list(Filter {}, 1)).subjects[0].activity?.unread
}

test "replies bring a thread to the top for those inside, and are new until they're read"
    with test_tabs {
  play(() => {
    Group { ann, bo, cy, .. } = small_group()
    (older, _) = (start_thread(ann, "Older"), start_thread(ann, "Newer"))
    expect gets_in(cy, older)
    for text in ["One", "Two"] { cy.send(Server.posts.reply(older, text)) }

    (tab, titles) = (ann.open_tab("/"), css(".subjects .title"))
    expect tab.texts(titles) == ["Older", "Newer"]
    expect tab.texts(css(".subjects .badge")) == ["2 new", "You're in"]
    expect tab.texts(css(".subjects .post-count")) == ["3 posts", "1 post"]
    expect bo.open_tab("/", browser: "bo").texts(titles) == ["Newer", "Older"]

    tab.click("Older")
    expect tab.texts(css(".post.new .words")) == ["One", "Two"]
    tab.click("All threads")
    expect becomes_true(5s, () => tab.texts(css(".subjects .badge")) == ["You're in", "You're in"])
    tab.click("Older")
    expect tab.count(css(".post.new")) == 0
  })
}

test "a bookmark never goes back, or past the last post, and is only for those inside" {
  play(() => {
    Group { ann, bo, cy, .. } = small_group()
    id = start_thread(ann)
    expect gets_in(cy, id) and unread_in_first(cy) == 1
    for through in [99, -1] { cy.send(Server.bookmarks.mark_read(id, through)) }
    ann.send(Server.posts.reply(id, "More"))
    expect unread_in_first(cy) == 1 and unread_in_first(bo) is none
    expect bo.send(Server.bookmarks.mark_read(id, 1)) fails e and e.kind is :forbidden
  })
}

test "replying from a screen that's behind leaves the posts that it missed as new" {
  play(() => {
    Group { ann, cy, .. } = small_group()
    id = start_thread(ann)
    expect gets_in(cy, id)
    cy.send(Server.posts.reply(id, "Missed"))
    ann.send(Server.posts.reply(id, "Anyone?"))
    expect unread_in_first(ann) == 1
  })
}

// ## Opening a thread by a link to a post

fn unread_in(reader: TestClient, id: Int) -> Int {
  reader.send(Server.threads.page(id)).thread.unread
}

// Cy has read post 1 of thread 1, and quoted it in thread 2. Ann has then replied in thread 1.
fn quoted_thread(replies: Int) -> Group {
  group = small_group()
  join_and_read(group.cy, start_thread(group.ann))
  _ = group.cy.send(Server.threads.start("Holiday rota", :staffing, "/threads/1#post-1"))
  reply(group.ann, 1, times: replies)
  group
}

test "a quotation leaves its thread unread until the last post comes on screen (case 6)"
    with test_tabs {
  set_time_limit(2m)
  play(() => {
    Group { ann, cy, .. } = quoted_thread(60)
    tab = cy.open_tab("/threads/2")
    tab.resize(390, 800)
    tab.click(css(".quotation"))
    expect is_on_screen(tab, 1)
    wait(2s)
    tab.back()
    wait(2s)
    expect unread_in(cy, 1) == 60
    expect ask(cy, "cy") == "Replies | Weekend pay (thread 1, 60 unread) /1"

    tab.click(css(".quotation"))
    tab.scroll_by(css("#post-1"), 0.0, tab.bounding_box(css("#post-61")).y - 400.0)
    expect becomes_true(5s, () => unread_in(cy, 1) == 0)

    tab.click("Threads")
    reply(ann, 1)
    wait(2s)
    expect unread_in(cy, 1) == 1
    tab.click("Weekend pay")
    expect becomes_true(5s, () => unread_in(cy, 1) == 0) and not is_on_screen(tab, 62)
  })
}
