import test_tabs { BrowserTab, css }
import server/scenarios { TestClient, anonymous, becomes_true, wait }
import ./board { Filter }
import ./helpers/cast { Group, small_group }
import ./helpers/inbox { ask }
import ./helpers/screen { is_all_on_screen, is_any_on_screen, post_at, sign_in_by_form }
import ./helpers/steps { gets_in, join_and_read, reply, start_thread, unread_in }
import ./main { play }
import ./threads

with scenarios

fn unread_in_first(reader: TestClient) -> Int? {
  reader.send(Server.board.list(Filter {}, 1)).subjects[0].activity?.unread
}

test "replies bring a thread to the top for those inside, and are new until they're read"
    with test_tabs {
  play(() => {
    Group { ann, bo, cy, .. } = small_group()
    (older, _) = (start_thread(ann, "Older"), start_thread(ann, "Newer"))
    expect gets_in(cy, older)
    for text in ["One", "Two"] { reply(cy, older, text) }

    (tab, titles) = (ann.open_tab("/"), css(".subjects .title"))
    expect tab.texts(titles) == ["Older", "Newer"]
    expect tab.texts(css(".subjects .badge")) == ["2 new", "You're in"]
    expect tab.texts(css(".subjects .post-count")) == ["3 posts", "1 post"]
    expect bo.open_tab("/", browser: "bo").texts(titles) == ["Newer", "Older"]

    tab.click("Older")
    expect tab.texts(css(".post.new .words")) == ["One", "Two"]
    tab.click("All threads")
    expect becomes_true(5s, () => tab.texts(css(".subjects .badge")) == ["You're in", "You're in"])
    tab.click("Older")
    expect tab.count(css(".post.new")) == 0
  })
}

test "a bookmark never goes back, or past the last post, and is only for those inside" {
  play(() => {
    Group { ann, bo, cy, .. } = small_group()
    id = start_thread(ann)
    expect gets_in(cy, id) and unread_in_first(cy) == 1
    for through in [99, -1] { cy.send(Server.bookmarks.mark_read(id, through)) }
    reply(ann, id, "More")
    expect unread_in_first(cy) == 1 and unread_in_first(bo) is none
    expect bo.send(Server.bookmarks.mark_read(id, 1)) fails e and e.kind is :forbidden
  })
}

test "replying from a screen that's behind leaves the posts that it missed as new" {
  play(() => {
    Group { ann, cy, .. } = small_group()
    id = start_thread(ann)
    expect gets_in(cy, id)
    reply(cy, id, "Missed")
    reply(ann, id, "Anyone?")
    expect unread_in_first(ann) == 1
  })
}

// ## Opening a thread by a link to a post

// Cy has read post 1 of thread 1, and quoted it in thread 2. Ann has then replied in thread 1.
fn quoted_thread(replies: Int) -> Group {
  group = small_group()
  join_and_read(group.cy, start_thread(group.ann))
  _ = group.cy.send(Server.threads.start("Holiday rota", :staffing, "/threads/1#post-1"))
  reply(group.ann, 1, times: replies)
  group
}

test "a quotation leaves its thread unread until the last post comes on screen" with test_tabs {
  set_time_limit(2m)
  play(() => {
    Group { ann, cy, .. } = quoted_thread(60)
    tab = cy.open_tab("/threads/2")
    tab.resize(390, 800)
    tab.click(css(".quotation"))
    expect is_all_on_screen(tab, post_at(1))
    wait(2s)
    tab.back()
    wait(2s)
    expect unread_in(cy, 1) == 60
    expect ask(cy, "cy") == "Replies | Weekend pay (thread 1, 60 unread) /1"

    tab.click(css(".quotation"))
    tab.scroll_by(post_at(1), 0.0, tab.bounding_box(post_at(61)).y - 400.0)
    expect becomes_true(5s, () => unread_in(cy, 1) == 0)

    tab.click("Threads")
    reply(ann, 1)
    wait(2s)
    expect unread_in(cy, 1) == 1
    tab.click("Weekend pay")
    expect becomes_true(5s, () => unread_in(cy, 1) == 0) and not is_all_on_screen(tab, post_at(62))
  })
}

// Each way leads to this post of thread 1.
type Way = quotation | address | signing_in | joining
type Linked = Int where 1 <= it <= 12

// No scroll is long enough to pass over a post.
type Pixels = Int where -200 <= it <= 600
type Move = scroll(Pixels) | new_post | taller_screen | back_and_forward

fn open_by(way: Way, cy: TestClient, number: Int) -> BrowserTab {
  link = "/threads/1#post-{number}"
  reply(cy, 2, link)
  if way is :joining { cy.send(Server.threads.leave(1)) }
  tab = (if way is :signing_in { anonymous() } else { copy cy }).open_tab("/threads/2")
  tab.resize(390, 800)
  if way is :quotation { tab.click(css("#post-2 .quotation")) } else { tab.visit(link) }
  if way is :signing_in { sign_in_by_form(tab, "cy", "a-password") }
  if way is :joining { tab.click("Join again") }
  tab
}

test "whatever follows a link, its thread is read just when its last post has been on screen" (
  way: Way,
  number: Linked,
  moves: [Move; 5],
) with test_tabs {
  set_time_limit(10m)
  play(() => {
    Group { ann, cy, .. } = quoted_thread(11)
    tab = open_by(way, cy, number)
    var last = 12, has_seen_last = false, height = 800
    for move in [Move.scroll(0)].map(it => it) + moves.map(it => it) {
      match move {
        :scroll(pixels) => tab.scroll_by(css(".shell > header"), 0.0, F64(pixels))
        :new_post => {
          reply(ann, 1)
          last += 1
        }
        :taller_screen => {
          height += 200
          tab.resize(390, height)
        }
        :back_and_forward => if way is :quotation and not has_seen_last {
          tab.back()
          wait(1s)
          tab.forward()
        }
      }

      wait(2s)
      if is_any_on_screen(tab, post_at(last)) { has_seen_last = true }
      expect unread_in(cy, 1) == if has_seen_last { 0 } else { last - 1 }
    }
  })
}

test "a link to no post, or one that's pressed inside the thread, holds nothing back"
    with test_tabs {
  set_time_limit(2m)
  play(() => {
    Group { ann, cy, .. } = quoted_thread(20)
    tab = cy.open_tab(each("/threads/1#post-99", "/threads/1"))
    tab.resize(390, 800)
    expect becomes_true(5s, () => unread_in(cy, 1) == 0)
    tab.click(css("#post-2 time"))
    reply(ann, 1)
    wait(2s)
    expect unread_in(cy, 1) == 0 and not is_any_on_screen(tab, post_at(22))
  })
}

test "a link marks a short thread as read, but not while its tab is hidden" with test_tabs {
  set_time_limit(2m)
  play(() => {
    cy = quoted_thread(1).cy
    tab = cy.open_tab("/threads/2")
    tab.resize(each(390, 1280), 800)
    tab.set_network(:late_request(2s), only: "posts/conversation")
    tab.click(css(".quotation"))
    tab.hide()
    wait(10s)
    expect tab.count(css(".post")) == 2 and unread_in(cy, 1) == 1
    tab.show()
    expect becomes_true(10s, () => unread_in(cy, 1) == 0)
  })
}

test "a quotation that's far down its own thread marks nothing, on the way there or back"
    with test_tabs {
  set_time_limit(2m)
  play(() => {
    cy = quoted_thread(20).cy
    reply(cy, 2, times: 19)
    reply(cy, 2, "/threads/1#post-1")
    tab = cy.open_tab("/threads/2")
    tab.resize(each(390, 1280), 800)
    tab.click(css("#post-21 .quotation"))

    // After five minutes Back waits for its queries, and this screen stays under the other address.
    if each(true, false) {
      wait(6m)
      tab.set_network(:late_request(3s), only: "posts/conversation")
    }

    tab.back()
    wait(10s)
    expect tab.texts(css("h1")) == ["Holiday rota"] and unread_in(cy, 1) == 20
  })
}
