import test_tabs { BrowserTab, css }
import server/scenarios { wait }
import ./helpers/cast { Group, shop_named, small_group }
import ./helpers/screen { is_all_on_screen }
import ./helpers/steps { gets_in, reply, start_thread }
import ./main { play }
import ./people
import ./shops { Details }
import ./threads

with scenarios

test "the board lists titles newest first, with the reader's own standing and no names"
    with test_tabs {
  play(() => {
    group = small_group()
    tab = group.bo.open_tab("/")
    expect tab.is_visible("Nobody has started a thread yet.")
    ids = ["Untried", "Tried"].map(title => start_thread(group.ann, title))
    expect not gets_in(group.bo, ids[1])
    group.bo.send(Server.threads.leave(start_thread(group.bo, "Left")))
    tab.click("Start a thread")
    tab.type("Title", "Joined one")
    tab.type("First post", "Hello")
    tab.click("Start thread")
    expect tab.address() == "/threads/4" and tab.is_visible("Hello")

    tab.visit("/")
    expect tab.texts(css(".subjects .title")) == ["Joined one", "Left", "Tried", "Untried"]
    expect tab.texts(css(".subjects .badge")) == ["You're in", "You left", "Shut out", "Not joined"]
    expect not tab.has_text(css(".subjects"), "Alder") and not tab.has_text(css(".subjects"), "Ann")
  })
}

test "the board can be searched, and narrowed by topic or to the threads you're in" with test_tabs {
  play(() => {
    group = small_group()
    _ = group.ann.send(Server.threads.start("Paint that won't sell", :slow_stock, "Any ideas?"))
    _ = group.cy.send(Server.threads.start("Paint aisle lighting", :displays, "Any ideas?"))
    _ = group.cy.send(Server.threads.start("Window ideas", :displays, "Any ideas?"))
    (tab, titles) = (group.ann.open_tab("/"), css(".subjects .title"))
    tab.type("Search", "sell PAINT")
    expect tab.texts(titles) == ["Paint that won't sell"]
    tab.type("Search", "paint")
    tab.click("Displays")
    expect tab.texts(titles) == ["Paint aisle lighting"]
    tab.click("Joined")
    expect tab.is_visible("No threads match.")
    tab.click("Displays")
    expect tab.texts(titles) == ["Paint that won't sell"]
  })
}

test "the second page starts where the first one ends" with test_tabs {
  play(() => {
    ann = small_group().ann
    for number in 1..=27 { _ = start_thread(ann, "No. {number}") }
    tab = ann.open_tab("/")
    expect tab.texts(css(".subjects .title")).last() == "No. 3"
    tab.click("Next page")
    expect tab.texts(css(".subjects .title")) == ["No. 2", "No. 1"]
    expect ann.send(Server.board.list(Filter {}, Int.max_value())).page == 2
    expect ann.send(Server.board.list(Filter {}, -1)).page == 1
  })
}

test "a search looks inside the threads that you're in, and no others" {
  play(() => {
    group = small_group()
    id = group.ann.send(Server.threads.start("Mowers", :slow_stock, "Try a Café day."))
    searching = Server.board.list(Filter { search: "cafe mowers" }, 1)
    expect group.ann.send(searching).total == 1 and group.cy.send(searching).total == 0
    expect group.ann.send(Server.board.list(Filter { search: "cafe rakes" }, 1)).total == 0
    expect gets_in(group.cy, id) and group.cy.send(searching).total == 1
    group.cy.send(Server.threads.leave(id))
    expect group.cy.send(searching).total == 0 and group.office.send(searching).total == 0
  })
}

test "a search of over 200 characters is refused" {
  play(() => {
    ann = small_group().ann
    _ = start_thread(ann)
    length = each(200, 201, 30_000)
    search = "é ".repeat(length / 2) + "é".repeat(length % 2)
    reply = ann.post("/_calls/board/list", "\{\"filter\":\{\"search\":\"{search}\"},\"page\":1}")
    expect reply.status() == if length <= 200 { 200 } else { 400 }
  })
}

test "the board cuts short a search that's too long, and still opens from a link that has one"
    with test_tabs {
  play(() => {
    (ann, essay) = (small_group().ann, "x".repeat(201))
    _ = start_thread(ann)
    tab = ann.open_tab("/?search={essay}")
    expect tab.texts(css(".subjects .title")) == ["Weekend pay"]
    tab.paste("Search", essay)
    expect tab.value("Search") == "x".repeat(200) and tab.is_visible("No threads match.")
  })
}

test "any kind of space divides a search into words" {
  play(() => {
    ann = small_group().ann
    _ = start_thread(ann, "Weekend pay")
    space = each(" ", "\u{a0}", "\u{3000}")
    search = each("pay{space}", "pay{space}weekend", "weekend{space}what")
    expect ann.send(Server.board.list(Filter { search }, 1)).total == 1
  })
}

// ## Changing page

fn subject(number: Int) -> Text { css(".subjects .title", text: "Subject {number}") }

fn scroll_down(tab: BrowserTab) {
  tab.scroll_by(css(".shell > header"), 0.0, 10_000.0)
  wait(1s)
}

test "changing page shows its first subject, and a new subject doesn't scroll" with test_tabs {
  set_time_limit(2m)
  play(() => {
    Group { ann, cy, .. } = small_group()
    for number in 1..=80 { _ = start_thread(ann, "Subject {number}") }
    tab = cy.open_tab("/")
    tab.resize(each(390, 1280), 800)
    scroll_down(tab)
    tab.click("Next page")
    expect is_all_on_screen(tab, subject(55))
    scroll_down(tab)
    tab.set_network(:late_request(2s), only: "board/list")
    tab.click("Page 1")
    wait(3s)
    expect is_all_on_screen(tab, subject(80))

    scroll_down(tab)
    _ = start_thread(ann, "Subject 81")
    wait(2s)
    expect not is_all_on_screen(tab, subject(81)) and is_all_on_screen(tab, subject(57))

    // A post brings its subject up from the last page.
    expect gets_in(cy, 1)
    reply(ann, 1)
    wait(2s)
    expect not is_all_on_screen(tab, subject(1)) and is_all_on_screen(tab, subject(58))
  })
}

test "every list with pages shows its first row after each change of page" with test_tabs {
  set_time_limit(5m)
  (address, width) = (each("/", "/stores", "/people", "/rivalries", "/exclusions"), each(390, 1280))
  play(() => {
    Group { office, ann, .. } = small_group()
    alder = shop_named(office, "Alder")
    for number in 1..=60 {
      _ = start_thread(ann, "Subject {number}")
      id = office.send(Server.shops.add(Details { name: "No. {number}", town: "Lee" }, [alder]))
      office.send(Server.people.invite_owner(id, "Owner", "owner{number}@example.com"))
    }

    tab = office.open_tab(address)
    tab.resize(width, 800)
    first_row = css(".subjects > li:first-child, tbody > tr:first-child")
    for button in ["Next page", "Next page", "Previous page", "Previous page"] {
      shown = tab.texts(first_row)
      scroll_down(tab)
      tab.click(button)
      wait(1s)
      expect tab.texts(first_row) != shown and is_all_on_screen(tab, first_row)
    }
  })
}
