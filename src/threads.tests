import calls { ExportCall }
import tasks
import test_tabs { css }
import server/scenarios { becomes_true, kill, power_loss }
import ./helpers/cast { Group, friendly_group, invited, shop_named, small_group }
import ./helpers/screen { shown_in }
import ./helpers/steps {
  gets_in, making_rivals, record_pair, rivalry_of, standings, start_thread, words_in,
}
import ./main { play }
import ./rivalries
import ./threads

with scenarios

test "a rival is shut out, whichever of the two came first, and anyone else gets in" {
  play(() => {
    Group { ann, bo, cy, .. } = small_group()
    (anns, bos) = (start_thread(ann), start_thread(bo))
    expect not gets_in(bo, anns) and not gets_in(ann, bos)
    expect gets_in(cy, anns) and gets_in(cy, bos)
  })
}

test "a store that has left still blocks its rival, even after a restart, and can come back" {
  play(() => {
    Group { ann, bo, cy, .. } = small_group()
    id = start_thread(cy)
    expect gets_in(ann, id)
    ann.send(Server.threads.leave(id))
    if each(true, false) { kill() } else { power_loss() }
    scenarios.start([])
    expect not gets_in(bo, id) and gets_in(ann, id)
  })
}

test "leaving a thread that you were never in doesn't block anyone" {
  play(() => {
    Group { ann, bo, cy, .. } = small_group()
    id = start_thread(cy)
    expect ann.send(Server.threads.leave(id)) fails e and e.kind is :forbidden
    expect gets_in(bo, id)
  })
}

test "of two rivals who press Join together, exactly one gets in" {
  play(() => {
    Group { ann, bo, cy, .. } = small_group()
    (id, owners) = (start_thread(cy), [ann, bo, ann, bo])
    simulate(only: [], () => {
      results = tasks.map_index(owners.size, i => gets_in(owners[i], id))
      expect results == [true, false, true, false] or results == [false, true, false, true]
    })
  })
}

test "a rival whose Join arrives a moment late is told why they're shut out" with test_tabs {
  play(() => {
    Group { ann, bo, cy, .. } = small_group()
    address = "/threads/{start_thread(cy)}"
    (anns, bos) = (ann.open_tab(address), bo.open_tab(address, browser: "bo"))
    bos.set_network(:late_request(2s))
    bos.click("Join")
    anns.click("Join")
    expect anns.is_visible("What do you pay?")
    expect becomes_true(10s, () => bos.is_visible("A rival got here first"))
    expect not bos.has_text(css("main"), "Alder") and bos.count(css(".words")) == 0
  })
}

test "a Join that's cut short by a crash or a bad disk never lets both rivals in" {
  play(() => {
    Group { ann, bo, cy, .. } = small_group()
    id = start_thread(cy)
    reply = simulate(() => ann.post_call(Server.threads.join(id)))
    is_ann_in = words_in(ann, id) is not none
    if reply.body.contains("admitted") { expect is_ann_in }
    expect gets_in(bo, id) != is_ann_in
  })
}

test "a store that joins just as its rivalry is recorded doesn't end up inside" {
  play(() => {
    Group { office, ann, cy, .. } = small_group()
    (id, recording) = (start_thread(ann), making_rivals(office, "Alder", "Cedar"))
    simulate(only: [], () => {
      _ = tasks.map_index(2, i => if i == 0 { office.send(recording) } else { _ = gets_in(cy, id) })
      expect words_in(cy, id) is none
    })
  })
}

test "an erasure that races another rivalry and a Join never leaves a store in with its rival" {
  play(() => {
    Group { office, ann, bo, cy } = friendly_group()
    id = start_thread(ann)
    expect gets_in(bo, id)
    record_pair(office, "Alder", "Birch")
    erasing = Server.rivalries.erase(rivalry_of(office, "Alder", "Birch"))
    changes = [erasing, making_rivals(office, "Alder", "Cedar")]
    simulate(only: [], () => {
      _ = tasks.map_index(3, i => if i < 2 { office.send(changes[i]) } else { _ = gets_in(cy, id) })

      // If Cy got in before the rivalry, it took both out. Otherwise Cy was refused.
      outcome = standings([ann, bo, cy], id)
      expect outcome == [:separated, :inside, :separated]
        or outcome == [:inside, :inside, :shut_out]
    })
  })
}

test "a coordinator can't start or join a thread, and nobody can join one that isn't there" {
  play(() => {
    Group { office, ann, .. } = small_group()
    id = start_thread(ann)
    expect start_thread(office) fails e and e.kind is :forbidden
    expect gets_in(office, id) fails e and e.kind is :forbidden
    expect gets_in(ann, id + 1) fails e and e.message == "There's no such thread."
  })
}

// ## Parallel threads

test "a store that's shut out starts a parallel thread, which keeps its rival out in turn"
    with test_tabs {
  play(() => {
    Group { ann, bo, cy, .. } = small_group()
    first = start_thread(ann)
    _ = start_thread(cy, "Something else")
    tab = bo.open_tab("/threads/{first}")
    expect not tab.is_visible("Start parallel thread")
    tab.click("Join")
    tab.type("First post", "Same question here.")
    tab.click("Start parallel thread")
    expect tab.address() == "/threads/3" and tab.texts(css(".words")) == ["Same question here."]
    expect tab.has_text(css("hgroup"), "Thread 2 of 2") and tab.texts(css("h1")) == ["Weekend pay"]
    expect not gets_in(ann, 3) and gets_in(cy, 3) and gets_in(cy, first)

    tab.visit("/threads/{first}")
    expect not tab.is_visible("Start parallel thread")
    tab.visit("/")
    expect tab.texts(css(".thread-links a")) == ["Thread 1 Shut out", "Thread 2 You're in"]
    tab.click("Weekend pay")
    expect tab.address() == "/threads/3"
  })
}

test "a store that leaves its parallel thread is still led there, and may start another"
    with test_tabs {
  play(() => {
    Group { ann, bo, cy, .. } = small_group()
    expect not gets_in(bo, start_thread(ann))
    bo.send(Server.threads.leave(bo.send(Server.threads.start_parallel(1, "Hello"))))
    (bos, cys) = (bo.open_tab("/"), cy.open_tab("/"))
    expect bos.texts(css(".thread-links a")) == ["Thread 1 Shut out", "Thread 2 You left"]
    for tab in [bos, cys] { tab.click("Weekend pay") }

    expect bos.address() == "/threads/2" and cys.address() == "/threads/1"
    bos.visit("/threads/1")
    expect bos.is_visible("Start parallel thread")
  })
}

test "only a store that's shut out can start a parallel thread" {
  play(() => {
    Group { office, ann, bo, cy } = small_group()
    starting = Server.threads.start_parallel(start_thread(ann), "Hello")
    for caller in [office, ann, bo, cy] {
      expect caller.send(starting) fails e and e.message.starts_with("Only a store that's shut out")
    }
  })
}

test "two owners of one store who start a parallel thread together get just one" {
  play(() => {
    Group { office, ann, bo, .. } = small_group()
    (id, bea) = (start_thread(ann), invited(office, "Bea", shop_named(office, "Birch")))
    expect not gets_in(bo, id)
    (owners, starting) = ([bo, bea], Server.threads.start_parallel(id, "Hello"))
    simulate(only: [], () => {
      replies = tasks.map_index(2, i => owners[i].post_call(starting))
      expect replies.count(reply => reply.status() == 200) == 1
      expect replies.count(reply => reply.contains("already in thread 2 on this subject")) == 1
    })
  })
}

test "the coordinator can reword a title, but can't read the thread" with test_tabs {
  play(() => {
    Group { office, ann, .. } = small_group()
    id = start_thread(ann, "Pay at Alder")
    tab = office.open_tab("/threads/{id}")
    expect tab.is_visible("Only the stores inside can read this") and not tab.is_visible("Join")
    tab.click("Reword title")
    tab.type("Title", "Pay")
    tab.click("Save")

    anns = ann.open_tab("/threads/{id}", browser: "ann")
    expect anns.texts(css("h1")) == ["Pay"] and not anns.is_visible("Reword title")
    expect ann.send(Server.threads.reword(id, Edit.of("Pay", "Mine"))) fails e
      and e.kind is :forbidden
  })
}

test "a title that's reworded from a parallel thread changes in both, in quotations and in searches"
    with test_tabs {
  play(() => {
    Group { office, ann, bo, cy } = small_group()
    expect not gets_in(bo, start_thread(ann, "Pay at Alder"))
    expect bo.send(Server.threads.start_parallel(1, "Hello")) == 2 and gets_in(cy, 1)
    quoting = cy.send(Server.threads.start("Holiday rota", :staffing, "/threads/1#post-1"))
    offices = office.open_tab("/threads/2")
    offices.click("Reword title")
    offices.type("Title", "Pay")
    offices.click("Save")

    tab = cy.open_tab("/threads/{quoting}")
    expect shown_in(tab, 1).last() == "From Pay. Only that thread's stores see this quotation."
    for id in [1, 2] {
      tab.visit("/threads/{id}")
      expect tab.texts(css("h1")) == ["Pay"]
    }

    tab.visit("/")
    tab.type("Search", "Alder")
    expect tab.is_visible("No threads match.")
  })
}
