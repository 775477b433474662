import test_tabs { BrowserTab, css }
import server/scenarios { TestClient, becomes_true, kill }
import ./account
import ./board { Filter }
import ./bookmarks
import ./exclusions
import ./helpers/cast { Group, add_shop, friendly_group, signed_in, small_group }
import ./helpers/steps {
  end_pair, erase_pair, gets_in, record_pair, reply, rivalry_of, standings, start_thread, words_in,
}
import ./main { play }
import ./threads

with scenarios

test "a rivalry is recorded, shows on both stores, and can be erased" with test_tabs {
  play(() => {
    office = signed_in("admin")
    ids = ["Cedar", "Birch", "Alder"].map(name => add_shop(office, name))
    tab = office.open_tab("/rivalries")
    expect tab.is_visible("None yet, so any store can join any thread.")
    tab.click("Record a rivalry")
    tab.type("This store", "Cedar, Lee")
    tab.type("Competes with", "Alder, Lee")
    tab.click("Record rivalry")
    expect tab.texts(css("tbody a")) == ["Alder, Lee", "Cedar, Lee"]

    rivals = ids.map(id => {
      tab.visit("/stores/{id}")
      tab.texts(css(".rivals li a")).join(" ")
    })

    expect rivals == ["Alder, Lee", "", "Cedar, Lee"]

    tab.click("Erase the rivalry of Alder, Lee and Cedar, Lee")
    expect tab.has_text(
      css("dialog"),
      "They'll be put back in any threads that this took them out of",
    )
    tab.click(css("dialog button", text: "Erase"))
    expect office.send(Server.rivalries.list()).is_empty()
  })
}

test "a rivalry needs two different stores that exist, and is recorded once" {
  play(() => {
    office = signed_in("admin")
    (alder, birch) = (add_shop(office, "Alder"), add_shop(office, "Birch"))
    office.send(Server.rivalries.record(alder, birch, ""))
    expect office.send(Server.rivalries.record(birch, alder, "")) fails e
      and e.message == "Birch and Alder are already recorded as rivals."
    expect office.send(Server.rivalries.record(alder, alder, "")) fails e
      and e.message == "A store can't be its own rival."
    expect office.send(Server.rivalries.record(alder, "nowhere", "")) fails e
      and e.message == "There's no such store."
  })
}

test "a rivalry that has been recorded afresh isn't erased from a screen that's behind" {
  play(() => {
    office = signed_in("admin")
    (alder, birch) = (add_shop(office, "Alder"), add_shop(office, "Birch"))
    office.send(Server.rivalries.record(alder, birch, "A slip"))
    erasing = Server.rivalries.erase(rivalry_of(office, "Alder", "Birch"))
    office.send(erasing)
    expect office.send(erasing) fails e and e.message == "That rivalry has been erased."
    office.send(Server.rivalries.record(alder, birch, "They do compete"))
    expect office.send(erasing) fails e and e.code == "changed_elsewhere"
  })
}

test "ending a rivalry opens new threads only, and erasing it opens the old ones too"
    with test_tabs {
  play(() => {
    Group { office, ann, bo, .. } = small_group()
    before = start_thread(ann)
    tab = office.open_tab("/rivalries")
    tab.click("End the rivalry of Alder, Lee and Birch, Lee")
    tab.click("End rivalry")
    expect tab.is_visible("Ended") and ann.send(Server.account.my_rivals()).present.is_empty()
    after = start_thread(ann)
    expect not gets_in(bo, before) and gets_in(bo, after)

    // Ending it again mustn't move the line past the thread that they now share.
    seen = rivalry_of(office, "Alder", "Birch")
    office.send(Server.rivalries.end(seen))
    expect gets_in(bo, after)
    office.send(Server.rivalries.erase(seen))
    expect bo.send(Server.threads.page(before)).thread.standing is :outside
    expect gets_in(bo, before)
  })
}

test "the coordinator isn't told that a pair whose rivalry has ended never meets" with test_tabs {
  play(() => {
    office = small_group().office
    end_pair(office, "Alder", "Birch")
    tab = office.open_tab("/rivalries")
    expect tab.is_visible("Ended")
    expect tab.has_text(css("hgroup"), "unless it was started after their rivalry ended")
  })
}

test "stores that compete again are taken out of the threads that they shared meanwhile" {
  play(() => {
    Group { office, ann, bo, .. } = small_group()
    end_pair(office, "Alder", "Birch")
    id = start_thread(ann)
    expect gets_in(bo, id)
    record_pair(office, "Birch", "Alder")
    expect words_in(ann, id) is none and words_in(bo, id) is none
  })
}

test "erasing a rivalry that was recorded again by mistake leaves the first one's threads divided"
    with test_tabs {
  play(() => {
    Group { office, ann, bo, .. } = small_group()
    older = start_thread(ann)
    end_pair(office, "Alder", "Birch")
    (first, newer) = (office.send(Server.rivalries.list()), start_thread(ann))

    record_pair(office, "Alder", "Birch")
    erasing = Server.rivalries.erase(rivalry_of(office, "Alder", "Birch"))
    tab = office.open_tab("/rivalries")
    tab.click("Erase the rivalry of Alder, Lee and Birch, Lee")
    expect tab.has_text(css("dialog"), "Threads from their earlier rivalry will stay divided.")
    tab.click(css("dialog button", text: "Erase"))

    // A second coordinator who erases the same mistake mustn't erase the first rivalry instead.
    expect office.send(erasing) fails e and e.code == "changed_elsewhere"
    expect not gets_in(bo, older) and gets_in(bo, newer)
    expect office.send(Server.rivalries.list()) == first
  })
}

// ## Taking stores out, and putting them back

test "a new rivalry takes both stores out of a thread that they share, and no other"
    with test_tabs {
  play(() => {
    Group { office, ann, bo, cy } = small_group()
    (shared, other) = (start_thread(bo), start_thread(ann))
    expect gets_in(cy, shared) and gets_in(cy, other)
    tab = cy.open_tab("/threads/{shared}")
    record_pair(office, "Cedar", "Birch")

    expect becomes_true(5s, () => tab.is_visible("This thread is now closed to your store"))
    expect words_in(bo, shared) is none and words_in(cy, shared) is none
    expect not gets_in(bo, shared) and not gets_in(cy, shared)
    expect words_in(cy, other) is not none
  })
}

fn counts_nobody(office: TestClient) -> Bool {
  report = office.send(Server.exclusions.report(:all_time))
  report.shops.map(it => it.shut_out) == [0, 0, 0] and report.subjects.is_empty()
}

test "an erasure puts both stores back, even after a restart, and neither is counted"
    with test_tabs {
  play(() => {
    Group { office, ann, bo, cy } = friendly_group()
    id = start_thread(ann)
    expect gets_in(bo, id) and gets_in(cy, id)
    bo.send(Server.bookmarks.mark_read(id, 1))
    record_pair(office, "Alder", "Birch")
    expect standings([ann, bo, cy], id) == [:separated, :separated, :inside]
    expect counts_nobody(office)

    reply(cy, id, "Anyone?")
    kill()
    scenarios.start([])
    (anns, cys) = (ann.open_tab("/threads/{id}"), cy.open_tab("/threads/{id}", browser: "cy"))
    expect anns.is_visible("This thread is now closed to your store")
    expect cys.is_visible("1 store inside")
    expect cys.texts(css(".participants small")) == ["Cy", "No longer here", "No longer here"]

    erase_pair(office, "Alder", "Birch")
    expect becomes_true(5s, () => anns.texts(css(".post.new .words")) == ["Anyone?"])
    expect bo.send(Server.board.list(Filter {}, 1)).subjects[0].threads[0].unread == 1
    expect becomes_true(5s, () => cys.is_visible("3 stores inside"))
    expect standings([ann, bo], id) == [:inside, :inside] and counts_nobody(office)
  })
}

test "an erasure doesn't put back a store that left by its own choice" {
  play(() => {
    Group { office, ann, bo, .. } = friendly_group()
    id = start_thread(ann)
    expect gets_in(bo, id)
    ann.send(Server.threads.leave(id))
    record_pair(office, "Alder", "Birch")
    erase_pair(office, "Alder", "Birch")
    expect standings([ann, bo], id) == [:left, :inside]
    expect gets_in(ann, id)
  })
}

test "a store stays out until the last rivalry that divides the thread is erased" {
  play(() => {
    Group { office, ann, bo, cy } = friendly_group()
    id = start_thread(ann)
    expect gets_in(bo, id) and gets_in(cy, id)
    for rival in ["Birch", "Cedar"] { record_pair(office, "Alder", rival) }
    expect standings([ann, bo, cy], id) == [:separated, :separated, :separated]
    erase_pair(office, "Alder", "Birch")
    expect standings([ann, bo, cy], id) == [:separated, :inside, :separated]
    erase_pair(office, "Alder", "Cedar")
    expect standings([ann, bo, cy], id) == [:inside, :inside, :inside]
  })
}

test "ending a rivalry puts nobody back, and nor does erasing a later one" {
  play(() => {
    Group { office, ann, bo, .. } = friendly_group()
    first = start_thread(ann)
    expect gets_in(bo, first)
    record_pair(office, "Alder", "Birch")
    end_pair(office, "Alder", "Birch")
    expect standings([ann, bo], first) == [:separated, :separated]

    second = start_thread(ann)
    expect gets_in(bo, second)
    record_pair(office, "Alder", "Birch")
    erase_pair(office, "Alder", "Birch")
    expect standings([ann, bo], second) == [:inside, :inside]
    expect standings([ann, bo], first) == [:separated, :separated]
  })
}

test "a refusal stays counted after an erasure, which only puts back a store that had been inside" {
  play(() => {
    Group { office, ann, bo, .. } = friendly_group()
    (id, was_inside) = (start_thread(ann), each(false, true))
    if was_inside { expect gets_in(bo, id) }
    record_pair(office, "Alder", "Birch")
    expect not gets_in(bo, id)
    erase_pair(office, "Alder", "Birch")
    expect (words_in(bo, id) is not none) == was_inside
    expect gets_in(bo, id) and words_in(bo, id) is not none
    tallies = office.send(Server.exclusions.report(:all_time)).shops
    expect tallies.map(it => "{it.label}: {it.shut_out}")
      == ["Birch, Lee: 1", "Alder, Lee: 0", "Cedar, Lee: 0"]
  })
}

test "a store that's put back keeps its parallel thread, and may leave the first for good" {
  play(() => {
    Group { office, ann, bo, .. } = friendly_group()
    first = start_thread(ann)
    expect gets_in(bo, first)
    record_pair(office, "Alder", "Birch")
    parallel = bo.send(Server.threads.start_parallel(first, "Hello"))
    erase_pair(office, "Alder", "Birch")
    expect standings([ann, bo], first) == [:inside, :inside]
    expect standings([ann, bo], parallel) == [:outside, :inside]

    bo.send(Server.threads.leave(first))
    record_pair(office, "Alder", "Birch")
    erase_pair(office, "Alder", "Birch")
    expect standings([ann, bo], first) == [:inside, :left]
    expect standings([ann, bo], parallel) == [:outside, :inside]
  })
}
