import test_tabs { BrowserTab, css }
import server/scenarios { move_clock }
import ./helpers/cast { Group, add_shop, invited, signed_in, small_group }
import ./helpers/steps { gets_in, record_pair, start_thread }
import ./main { play }
import ./threads

with scenarios

// Each store's name, and how often it has been shut out.
fn ranking(tab: BrowserTab) -> List<Text> {
  (names, counts) = (tab.texts(css("tbody a")), tab.texts(css(".bar strong")))
  List.filled_by(names.size, i => "{names[i]}: {counts[i]}")
}

test "stores are ranked by the threads that they're shut out of, each counted once" with test_tabs {
  play(() => {
    Group { office, ann, bo, cy } = small_group()
    (pay, hours) = (start_thread(ann, "Pay"), start_thread(ann, "Hours"))
    for id in [pay, pay, pay, hours] { expect not gets_in(bo, id) }
    ann.send(Server.threads.leave(pay))
    expect not gets_in(ann, bo.send(Server.threads.start_parallel(pay, "Hello")))
    expect gets_in(cy, pay)

    tab = office.open_tab("/exclusions")
    expect ranking(tab) == ["Birch, Lee: 2", "Alder, Lee: 1", "Cedar, Lee: 0"]
    expect tab.is_visible(
      "A store counts once for each thread that it asked to join and was refused, unless it was then inside another thread on that subject."
    )
    expect tab.texts(css(".stats dd")) == ["3", "2 of 3", "1"]
    expect tab.texts(css(".contested a")) == ["Pay", "Hours"]
    expect tab.texts(css(".contested small"))
      == ["2 stores shut out · 2 threads", "1 store shut out · 1 thread"]
    expect tab.attribute(css("tbody tr:nth-child(2) .fill"), "style")?.contains("50%") == true

    // Being taken out by a new rivalry doesn't count.
    record_pair(office, "Alder", "Cedar")
    tab.reload()
    expect ranking(tab) == ["Birch, Lee: 2", "Alder, Lee: 1", "Cedar, Lee: 0"]
    expect tab.texts(css("tbody .rival-count")) == ["1", "2", "1"]
  })
}

test "five subjects are listed as most contested, by their stores and then newest first"
    with test_tabs {
  play(() => {
    Group { office, ann, bo, .. } = small_group()
    di = invited(office, "Di", add_shop(office, "Dale"))
    record_pair(office, "Alder", "Dale")
    for number in 1..=7 {
      expect not gets_in(bo, start_thread(ann, "Subject {number}"))
    }

    expect not gets_in(di, 1)

    tab = office.open_tab("/exclusions")
    expect ranking(tab) == ["Birch, Lee: 7", "Dale, Lee: 1", "Alder, Lee: 0", "Cedar, Lee: 0"]
    expect tab.texts(css(".contested a")) == [1, 7, 6, 5, 4].map(number => "Subject {number}")
  })
}

test "a period leaves out what came before it, even if the store has asked again since"
    with test_tabs {
  play(() => {
    Group { ann, bo, .. } = small_group()
    (old_one, new_one) = (start_thread(ann), start_thread(bo))
    expect not gets_in(bo, old_one)
    _ = bo.send(Server.threads.start_parallel(old_one, "Hello"))
    move_clock(24h * 31)
    expect not gets_in(signed_in("bo"), old_one) and not gets_in(signed_in("ann"), new_one)

    tab = signed_in("admin").open_tab("/exclusions")
    tab.click("30 days")
    expect ranking(tab) == ["Alder, Lee: 1", "Birch, Lee: 0", "Cedar, Lee: 0"]
    expect tab.texts(css(".stats dd")) == ["1", "1 of 3", "0"]
    tab.click("90 days")
    expect tab.texts(css(".stats dd")) == ["2", "2 of 3", "1"]

    expect not gets_in(signed_in("bo"), start_thread(signed_in("ann")))
    tab.reload()
    expect tab.texts(css("tbody .latest")) == ["Apr 1, 2027", "Apr 1, 2027", "–"]
  })
}

test "a refusal isn't counted while the store is inside another thread on the subject"
    with test_tabs {
  play(() => {
    Group { office, ann, bo, .. } = small_group()
    first = start_thread(ann)
    expect not gets_in(bo, first)
    second = bo.send(Server.threads.start_parallel(first, "Hello"))

    // Birch's count stays, though it's now refused from inside a thread of its own.
    expect not gets_in(ann, second) and not gets_in(bo, first)
    door = ann.open_tab("/threads/{second}", browser: "ann")
    expect door.is_visible("A rival got here first")
    expect door.has_text(css(".door"), "The coordinator does, unless your store was then inside")
    door.close()
    ann.send(Server.threads.leave(first))
    tab = office.open_tab("/exclusions")
    expect ranking(tab) == ["Birch, Lee: 1", "Alder, Lee: 0", "Cedar, Lee: 0"]

    // Being inside a thread on some other subject makes no difference.
    move_clock(48h)
    _ = start_thread(ann, "Hours")
    expect not gets_in(ann, second)
    tab.reload()
    expect ranking(tab) == ["Alder, Lee: 1", "Birch, Lee: 1", "Cedar, Lee: 0"]
    expect tab.texts(css("tbody .latest")) == ["Mar 3, 2027", "Mar 1, 2027", "–"]
  })
}

test "the report starts empty, and isn't for owners" with test_tabs {
  play(() => {
    tab = signed_in("admin").open_tab("/exclusions")
    expect tab.texts(css(".stats dd")) == ["0", "0 of 0", "0"] and tab.is_visible("No stores yet.")
    expect small_group().ann.send(Server.exclusions.report(:all_time)) fails e
      and e.kind is :forbidden
  })
}
