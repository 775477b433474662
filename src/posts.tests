import test_tabs { BrowserTab, css }
import server/scenarios { TestClient, anonymous, becomes_true }
import ./helpers/cast { Group, add_shop, id_of, invited, shop_named, small_group }
import ./helpers/screen { is_all_on_screen, post_at, shown_in, sign_in_by_form }
import ./helpers/steps { gets_in, reply, start_thread, words_in }
import ./main { play }
import ./people
import ./threads

with scenarios

test "an owner joins, reads and replies, and the others see it without reloading" with test_tabs {
  play(() => {
    Group { ann, cy, .. } = small_group()
    anns = ann.open_tab("/threads/{start_thread(ann)}")
    expect anns.is_visible("1 store inside")

    cys = cy.open_tab("/", browser: "cy")
    cys.click("Weekend pay")
    expect not cys.has_text(css("main"), "What do you pay?")
    cys.click("Join")
    cys.type("Your reply", "Time and a half.")
    cys.click("Post reply")
    expect cys.value("Your reply") == ""
    expect becomes_true(
      5s,
      () => anns.texts(css(".words")) == ["What do you pay?", "Time and a half."],
    )
    expect anns.texts(css(".byline strong")) == ["Ann", "Cy"]
    expect anns.texts(css(".byline span")) == ["Alder", "Cedar"]
    expect anns.is_visible("2 stores inside")

    cys.click("Leave thread")
    cys.click("Leave")
    expect cys.is_visible("Your store has left this thread") and cys.count(css(".words")) == 0
    expect becomes_true(5s, () => anns.is_visible("1 store inside"))
    expect anns.texts(css(".participants small")) == ["Ann", "No longer here"]
    expect anns.count(css(".words")) == 2
    cys.click("Join again")
    expect cys.count(css(".words")) == 2
  })
}

test "nobody outside can read, write or leave: a stranger, a rival, a leaver or a coordinator" {
  play(() => {
    Group { office, ann, bo, cy } = small_group()
    id = start_thread(ann)
    expect words_in(cy, id) is none
    expect gets_in(cy, id) and not gets_in(bo, id)
    cy.send(Server.threads.leave(id))
    for outsider in [bo, cy, office] {
      expect words_in(outsider, id) is none
      expect outsider.send(Server.posts.reply(id, "Hello")) fails e and e.kind is :forbidden
      expect outsider.send(Server.posts.set_helpful(id, 1, true)) fails e and e.kind is :forbidden
      expect outsider.send(Server.threads.leave(id)) fails e and e.kind is :forbidden
    }

    expect words_in(ann, id) == some(["What do you pay?"])
  })
}

test "a store's owners share its seat, and its rival's partner is shut out too" {
  play(() => {
    Group { office, ann, .. } = small_group()
    id = start_thread(ann)
    expect words_in(invited(office, "Al", shop_named(office, "Alder")), id) is not none
    expect not gets_in(invited(office, "Bea", shop_named(office, "Birch")), id)
  })
}

test "a reply is posted once, whatever the network does" with test_tabs {
  play(() => {
    ann = small_group().ann
    id = start_thread(ann)
    tab = ann.open_tab("/threads/{id}")
    tab.type("Your reply", "Anyone?")
    tab.set_network(each(:lost_request(1), :lost_reply(1), :repeat(5s)))
    tab.click("Post reply")
    scenarios.wait(45s)
    expect words_in(ann, id) == some(["What do you pay?", "Anyone?"])
  })
}

test "a post that's too long is explained, and what was typed stays" with test_tabs {
  play(() => {
    ann = small_group().ann
    (tab, essay) = (ann.open_tab("/threads/{start_thread(ann)}"), "x".repeat(5_001))
    tab.paste("Your reply", essay)
    tab.click("Post reply")
    expect tab.is_visible("Write something, in up to 5,000 characters.")
    expect tab.value("Your reply") == essay
  })
}

test "an author corrects a post, and a colleague marks it as helpful" with test_tabs {
  play(() => {
    Group { ann, cy, .. } = small_group()
    id = start_thread(ann)
    expect gets_in(cy, id)
    reply(ann, id, "We pay $51.")
    anns = ann.open_tab("/threads/{id}")
    anns.click("Edit post 2")
    anns.type("Your post", "We pay $15.")
    anns.click("Save")
    expect anns.texts(css(".byline small")) == ["now", "now · edited"]

    cys = cy.open_tab("/threads/{id}", browser: "cy")
    expect cys.texts(css(".words")) == ["What do you pay?", "We pay $15."]
    expect not cys.is_visible("Edit post 2") and not anns.is_visible("Post 2 was helpful")
    cys.click("Post 2 was helpful")
    expect becomes_true(5s, () => anns.texts(css(".post:nth-of-type(2) .helped")) == ["Helped Cy"])
    expect anns.count(css(".helped")) == 1
    cys.click("Post 2 was helpful")
    expect cys.count(css(".helped")) == 0
  })
}

test "a post that's saved unchanged isn't edited, and an edit keeps its helpful marks"
    with test_tabs {
  play(() => {
    Group { office, ann, cy, .. } = small_group()
    (id, di) = (start_thread(ann), invited(office, "Di", add_shop(office, "Dale")))
    expect gets_in(cy, id) and gets_in(di, id)
    for reader in [di, cy] { reader.send(Server.posts.set_helpful(id, 1, true)) }

    tab = ann.open_tab("/threads/{id}")
    tab.click("Edit post 1")
    tab.click("Save")
    expect shown_in(tab, 1) == ["What do you pay?"] and tab.texts(css(".byline small")) == ["now"]
    scenarios.wait(1s)
    tab.click("Edit post 1")
    tab.type("Your post", "What do you pay on Sundays?")
    tab.click("Save")
    expect tab.texts(css(".byline small")) == ["now · edited"]
    expect tab.texts(css(".helped")) == ["Helped Cy and Di"]
  })
}

test "a post can't be edited by another, from a screen that's behind, or after leaving" {
  play(() => {
    Group { ann, cy, .. } = small_group()
    id = start_thread(ann)
    expect gets_in(cy, id)
    editing = Server.posts.correct(id, 1, Edit.of("What do you pay?", "Changed"))
    expect cy.send(editing) fails e and e.message == "You can only edit your own posts."
    expect ann.send(Server.posts.set_helpful(id, 1, true)) fails e and e.kind is :forbidden
    expect ann.send(Server.posts.set_helpful(id, 2, true)) fails e and e.kind is :not_found
    _ = ann.send(Server.posts.correct(id, 1, Edit.of("What do you pay?", "From my phone")))
    expect ann.send(editing) fails e and e.code == "changed_elsewhere"
    ann.send(Server.threads.leave(id))
    expect ann.send(editing) fails e and e.message == "Your store isn't in this thread."
    expect words_in(cy, id) == some(["From my phone"])
  })
}

test "those inside aren't sent the owners of a store that has left" {
  play(() => {
    Group { ann, cy, .. } = small_group()
    id = start_thread(ann)
    expect gets_in(cy, id)
    cy.send(Server.threads.leave(id))
    participants = (ann.send(Server.posts.conversation(id)) else never).participants
    expect participants.map(it => "{it.shop}: {it.owners.join(" ")}") == ["Alder: Ann", "Cedar: "]
  })
}

test "those inside see everyone who is invited for a store, until that's withdrawn" {
  play(() => {
    Group { office, ann, .. } = small_group()
    reading = Server.posts.conversation(start_thread(ann))
    office.send(Server.people.invite_owner(shop_named(office, "Alder"), "Al", "al@example.com"))
    expect (ann.send(reading) else never).participants[0].owners == ["Ann", "Al"]
    office.send(Server.people.withdraw(id_of(office, "al")))
    expect (ann.send(reading) else never).participants[0].owners == ["Ann"]
  })
}

// ## Links to posts

// Ann's thread 1, which has that many posts, and which Cy has joined.
fn long_thread(posts: Int) -> Group {
  group = small_group()
  expect gets_in(group.cy, start_thread(group.ann))
  for number in 2..=posts { reply(group.ann, 1, "Number {number}") }
  group
}

test "a link opens its thread at that post, or as usual if there's none" with test_tabs {
  set_time_limit(2m)
  play(() => {
    tab = long_thread(60).cy.open_tab("/")
    tab.resize(390, 800)
    tab.visit("/threads/1#post-50")
    expect is_all_on_screen(tab, post_at(50)) and not is_all_on_screen(tab, post_at(1))
    tab.visit("/")
    tab.visit("/threads/1#post-99")
    expect is_all_on_screen(tab, post_at(1)) and tab.count(css(".post")) == 60
  })
}

test "a post's time links to it, and a later reply doesn't scroll back there" with test_tabs {
  set_time_limit(2m)
  play(() => {
    tab = long_thread(20).cy.open_tab("/threads/1")
    tab.resize(390, 800)
    expect tab.attribute(css("#post-3 .byline a"), "href") == "/threads/1#post-3"
    tab.click(css("#post-3 time"))
    expect tab.address() == "/threads/1#post-3" and is_all_on_screen(tab, post_at(3))
    tab.type("Your reply", "Thanks")
    tab.click("Post reply")
    expect tab.count(css(".post")) == 21 and not is_all_on_screen(tab, post_at(3))
  })
}

test "a link that's opened before signing in or joining still leads to its post" with test_tabs {
  set_time_limit(2m)
  play(() => {
    (cy, has_left) = (long_thread(20).cy, each(false, true))
    if has_left { cy.send(Server.threads.leave(1)) }
    tab = anonymous().open_tab("/threads/1#post-12")
    tab.resize(390, 800)
    sign_in_by_form(tab, "cy", "a-password")
    if has_left { tab.click("Join again") }
    expect is_all_on_screen(tab, post_at(12))
  })
}
