// Draws the screens with their texts as long as they may be, and with nowhere to break a line.
import calls { Edit }
import test_tabs { BrowserTab, css }
import server/scenarios { TestClient, anonymous, checkpoint }
import ./helpers/cast { Group, friendly_group, invited, inviting, shop_named, signed_in }
import ./helpers/inbox { mailed_code }
import ./helpers/steps { gets_in, start_thread }
import ./main { play }
import ./people
import ./posts
import ./reset
import ./rivalries
import ./shops { Details }
import ./threads

with scenarios

// W is the widest letter.
fn longest(start: Str, size: Int) -> Text { start.pad_end(size, fill: 'W') }

fn long_owner(office: TestClient, name: Str) -> (Text, TestClient) {
  details = Details { name: longest(name, 80), town: longest("", 80) }
  (shop_id, since) = (office.send(Server.shops.add(details, [])), checkpoint())
  office.send(Server.people.invite_owner(shop_id, longest(name, 100), "{name}@example.com"))
  anonymous().send(Server.reset.set_password(mailed_code(name, since), "a-password"))
  (shop_id, signed_in(name))
}

// Names each kind of box that has something spilling out of it.
fn spills(tab: BrowserTab) -> List<Text> {
  boxes: List<Text> = ["html", ".card", ".quotation", ".list", "hgroup", "dialog"]
  boxes
    .filter(box => tab.count(css(box)) > 0 and tab.overflows_horizontally(css(box)))
    .map(box => "{tab.address()}: {box}")
}

test "no name, title, note or post spills out of its place, on a desktop or a phone"
    with test_tabs {
  set_time_limit(5m)
  play(() => {
    office = signed_in("admin")
    ((alder, ann), (birch, bo)) = (long_owner(office, "ann"), long_owner(office, "bo"))
    (_, cy) = long_owner(office, "cy")
    office.send(Server.rivalries.record(alder, birch, longest("", 200)))
    id = ann.send(Server.threads.start(longest("", 120), :staffing, longest("", 5_000)))
    expect gets_in(cy, id) and not gets_in(bo, id)
    _ = bo.send(Server.threads.start_parallel(id, "Hello"))
    quoting = ann.send(Server.threads.start("Again", :staffing, "/threads/1#post-1"))
    cy.send(Server.posts.set_helpful(id, 1, true))

    var found = List<Text>()
    (owners, offices) = (ann.open_tab("/", browser: "ann"), office.open_tab("/"))
    width = each(1280, 390)
    for tab in [owners, offices] { tab.resize(width, 800) }

    for address in ["/", "/threads/{id}", "/threads/{quoting}", "/threads/new", "/account"] {
      owners.visit(address)
      found += spills(owners)
    }

    for address in ["/threads/{id}", "/exclusions", "/stores/{alder}", "/people", "/rivalries"] {
      offices.visit(address)
      found += spills(offices)
    }

    offices.click(css("tbody button", text: "Erase"))
    found += spills(offices)
    offices.visit("/stores")
    offices.click("Add a store")
    offices.type("Rivals", "ann")
    offices.press("enter")
    found += spills(offices)
    expect found.join(", ") == ""
  })
}

test "a store's name of 80 letters stays within its post, and the time can be seen" with test_tabs {
  play(() => {
    Group { office, cy, .. } = friendly_group()
    (was, renamed) =
      (Details { name: "Cedar", town: "Lee" }, Details { name: "W".repeat(80), town: "Lee" })
    _ = office.send(Server.shops.update(shop_named(office, "Cedar"), Edit.of(was, renamed)))
    tab = cy.open_tab("/threads/{start_thread(cy)}")
    tab.resize(each(1280, 390), 800)
    expect tab.texts(css(".byline span")) == [renamed.name]

    post = tab.bounding_box(css(".post"))
    (name, time) = (tab.bounding_box(css(".byline span")), tab.bounding_box(css(".byline small")))
    for box in [name, time] {
      expect post.x <= box.x and box.x + box.width <= post.x + post.width
    }

    expect not name.overlaps(time) and not tab.overflows_horizontally(css(".post"))
  })
}

test "a long list of withdrawn addresses stays on a phone's screen, clear of its nav"
    with test_tabs {
  set_time_limit(2m)
  play(() => {
    olga = signed_in("admin")
    max = invited(olga, "Max", none)
    for i in 0..40 {
      max.send(inviting("Zed", "{"w".repeat(60)}{i}@example.com", none))
    }

    tab = olga.open_tab("/people")
    tab.resize(390, 800)
    tab.click("Disable max@example.com")
    scenarios.wait(1s)
    (toast, nav) = (tab.bounding_box(css(".toast")), tab.bounding_box(css("header nav")))
    expect toast.y >= 0.0 and toast.y + toast.height <= nav.y
    expect not tab.overflows_horizontally(css(".toast"))
    expect tab.texts(css(".toast"))[0].bytes.count(it => it == '@') == 40
  })
}
