import test_tabs { css }
import server/scenarios { TestClient, move_clock }
import ./advice
import ./board { Filter }
import ./exclusions
import ./helpers/cast { Group, after_opening, large_group, signed_in }
import ./helpers/steps { erase_pair, gets_in, record_pair, standings, start_thread }
import ./main { play }
import ./threads

with scenarios

fn counts(people: [TestClient]) -> List<Int> { people.map(it => it.send(Server.advice.count())) }

fn tallies(office: TestClient) -> List<Text> {
  shops = office.send(Server.exclusions.report(:all_time)).shops
  shops.filter(it => it.shut_out > 0).map(it => "{it.label}: {it.shut_out}")
}

test "a request lasts until it's declined, its store joins or 14 days pass" {
  play(() => {
    Group { office, ann, bo, cy } = after_opening(large_group())
    (cal, di) = (signed_in("cal"), signed_in("di"))
    expect counts([ann, cy, cal, bo, di, office]) == [1, 1, 1, 0, 0, 0]
    expect [ann, cy, cal].all(it => it.send(Server.threads.page(1)).subject.requests == [2])
    expect [bo, di, office].all(it => it.send(Server.threads.page(1)).subject.requests == [])

    cal.send(Server.advice.decline(2))
    expect counts([ann, cy, cal]) == [1, 1, 0]
    expect gets_in(cy, 2) and counts([ann, cy, cal]) == [1, 0, 0]
    move_clock(24h * 14 - 1m)
    expect counts([ann]) == [1]
    move_clock(1m)
    expect counts([ann]) == [0] and ann.send(Server.threads.page(1)).subject.requests == []
  })
}

test "a refused offer ends the request, and isn't counted until it's made from outside" {
  play(() => {
    Group { office, ann, .. } = after_opening(large_group())
    expect not gets_in(ann, 2)
    expect counts([ann]) == [0] and standings([ann], 2) == [:shut_out]
    expect tallies(office) == ["Birch, Lee: 1"]
    ann.send(Server.threads.leave(1))
    expect tallies(office) == ["Birch, Lee: 1"]
    expect not gets_in(ann, 2) and tallies(office) == ["Alder, Lee: 1", "Birch, Lee: 1"]
  })
}

test "a store is asked only while it's inside, even if it came after the parallel thread began" {
  play(() => {
    (office, di) = (after_opening(large_group()).office, signed_in("di"))
    expect gets_in(di, 1) and counts([di]) == [1]
    record_pair(office, "Alder", "Dale")
    expect counts([di]) == [0]
    erase_pair(office, "Alder", "Dale")
    expect counts([di]) == [1]
    di.send(Server.threads.leave(1))
    expect counts([di]) == [0]
  })
}

test "a request doesn't come back when its store leaves, or when a refusal's rivalry is erased" {
  play(() => {
    Group { office, ann, cy, .. } = after_opening(large_group())
    cal = signed_in("cal")
    cal.send(Server.advice.decline(2))
    expect gets_in(cal, 2) and not gets_in(ann, 2)
    cal.send(Server.threads.leave(2))
    erase_pair(office, "Alder", "Birch")
    expect counts([ann, cy, cal]) == [0, 0, 0]
  })
}

test "parallel threads ask each other's stores, and the board counts requests, not subjects" {
  play(() => {
    Group { office, ann, bo, cy } = after_opening(large_group())
    di = signed_in("di")
    record_pair(office, "Alder", "Dale")
    expect not gets_in(di, 1) and di.send(Server.threads.start_parallel(1, "And here.")) == 3
    _ = start_thread(cy, "Hours")
    expect counts([ann, bo, cy, di]) == [2, 1, 2, 1]
    listed = cy.send(Server.board.list(Filter { only_requests: true }, 1)).subjects
    expect listed.map(it => it.id) == [1] and listed[0].requests == [2, 3]
  })
}

test "only an owner can decline, and only a thread that exists" {
  play(() => {
    Group { office, ann, .. } = after_opening(large_group())
    expect office.send(Server.advice.decline(2)) fails e and e.kind is :forbidden
    expect ann.send(Server.advice.decline(3)) fails e and e.kind is :not_found
  })
}

// ## On the page

test "the board counts an owner's requests, and lists their subjects" with test_tabs {
  play(() => {
    Group { office, cy, .. } = after_opening(large_group())
    di = signed_in("di")
    _ = (start_thread(cy, "Hours"), start_thread(di, "Paint"))
    tab = cy.open_tab("/")
    tab.click("Advice wanted 1")
    expect tab.texts(css(".subjects .title")) == ["Weekend pay"]
    expect tab.texts(css(".segmented [aria-pressed=true]")) == ["Advice wanted 1"]
    tab.click("Joined")
    expect tab.texts(css(".subjects .title")) == ["Hours", "Weekend pay"]
    tab.click("All")
    expect tab.count(css(".subjects .title")) == 3

    dis = di.open_tab("/", browser: "di")
    dis.click("Advice wanted 0")
    expect dis.is_visible("No threads match.")
    expect not office.open_tab("/", browser: "office").screen().contains("Advice wanted")
  })
}

test "one owner declines a request in their thread, and the other joins from it" with test_tabs {
  play(() => {
    (cy, cal) = (after_opening(large_group()).cy, signed_in("cal"))
    (cys, cals) = (cy.open_tab("/threads/1"), cal.open_tab("/threads/1", browser: "cal"))
    expect cals.is_visible("Don't repeat what others have said here.")
    cals.click("Not this one")
    expect cals.count(css(".request")) == 0
    expect cys.texts(css(".request h2")) == ["Advice wanted in thread 2"]

    cys.click("Join")
    expect cys.address() == "/threads/2" and cys.texts(css(".words")) == ["Same question here."]
    cys.visit("/threads/1")
    expect cys.count(css(".request")) == 0
  })
}

test "an owner who is refused from a request is told so, and sees the thread as shut out"
    with test_tabs {
  play(() => {
    tab = after_opening(large_group()).ann.open_tab("/threads/2")
    expect tab.has_text(css(".alert"), "Don't repeat what others have said in yours.")
    tab.visit("/threads/1")
    tab.click("Join")
    expect tab.is_visible("A rival got to thread 2 first. Thanks for offering.")
    expect tab.count(css(".request")) == 0
    expect tab.texts(css(".thread-links a")) == ["Thread 2 Shut out"]
  })
}

// The opening, after which Di, who is Ann's rival too, is refused and starts thread 3.
fn with_two_requests() -> Group {
  group = after_opening(large_group())
  record_pair(group.office, "Alder", "Dale")
  di = signed_in("di")
  expect not gets_in(di, 1) and di.send(Server.threads.start_parallel(1, "And here.")) == 3
  group
}

fn request_button(number: Int, label: Str) -> Text {
  css(".request [aria-label='Thread {number}'] button", text: label)
}

test "several requests share one card and one warning, with a row for each" with test_tabs {
  play(() => {
    tab = with_two_requests().cy.open_tab("/threads/1")
    expect tab.texts(css(".request h2")) == ["Advice wanted"]
    expect tab.screen().count("Don't repeat what others have said here.") == 1
    expect tab.texts(css(".request .row > *")).join(", ")
      == "Thread 2, Join, Not this one, Thread 3, Join, Not this one"

    tab.click(request_button(2, "Not this one"))
    expect tab.texts(css(".request h2")) == ["Advice wanted in thread 3"]
    expect tab.texts(css(".request .row > *")) == ["Join", "Not this one"]
  })
}

test "each row's Join is for its own thread" with test_tabs {
  play(() => {
    (Group { ann, cy, .. }, number) = (with_two_requests(), each(2, 3))
    (anns, cys) = (ann.open_tab("/threads/1"), cy.open_tab("/threads/1"))
    for tab in [anns, cys] { tab.click(request_button(number, "Join")) }

    expect cys.address() == "/threads/{number}"
    expect anns.is_visible("A rival got to thread {number} first. Thanks for offering.")
    expect anns.texts(css(".request h2")) == ["Advice wanted in thread {5 - number}"]
  })
}
