import test_tabs { css }
import server/scenarios { TestClient, becomes_true }
import ./board { Filter }
import ./main { play }
import ./posts
import ./threads { Group, gets_in, small_group, start_thread }

with scenarios

fn unread_in_first(reader: TestClient) -> Int? {
  reader.send(Server.board.list(Filter {}, 1)).subjects[0].activity?.unread
}

test "replies bring a thread to the top for those inside, and are new until they're read"
    with test_tabs {
  play(() => {
    Group { ann, bo, cy, .. } = small_group()
    (older, _) = (start_thread(ann, "Older"), start_thread(ann, "Newer"))
    expect gets_in(cy, older)
    for text in ["One", "Two"] { cy.send(Server.posts.reply(older, text)) }

    (tab, titles) = (ann.open_tab("/"), css(".subjects .title"))
    expect tab.texts(titles) == ["Older", "Newer"]
    expect tab.texts(css(".subjects .badge")) == ["2 new", "You're in"]
    expect tab.texts(css(".subjects .post-count")) == ["3 posts", "1 post"]
    expect bo.open_tab("/", browser: "bo").texts(titles) == ["Newer", "Older"]

    tab.click("Older")
    expect tab.texts(css(".post.new .words")) == ["One", "Two"]
    tab.click("All threads")
    expect becomes_true(5s, () => tab.texts(css(".subjects .badge")) == ["You're in", "You're in"])
    tab.click("Older")
    expect tab.count(css(".post.new")) == 0
  })
}

test "a bookmark never goes back, or past the last post, and is only for those inside" {
  play(() => {
    Group { ann, bo, cy, .. } = small_group()
    id = start_thread(ann)
    expect gets_in(cy, id) and unread_in_first(cy) == 1
    for through in [99, -1] { cy.send(Server.bookmarks.mark_read(id, through)) }
    ann.send(Server.posts.reply(id, "More"))
    expect unread_in_first(cy) == 1 and unread_in_first(bo) is none
    expect bo.send(Server.bookmarks.mark_read(id, 1)) fails e and e.kind is :forbidden
  })
}

test "replying from a screen that's behind leaves the posts that it missed as new" {
  play(() => {
    Group { ann, cy, .. } = small_group()
    id = start_thread(ann)
    expect gets_in(cy, id)
    cy.send(Server.posts.reply(id, "Missed"))
    ann.send(Server.posts.reply(id, "Anyone?"))
    expect unread_in_first(ann) == 1
  })
}
