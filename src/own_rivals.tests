// What an owner is told of their store's rivals. models/promises.tests has generated stories of it.
import test_tabs { css }
import server/scenarios { becomes_true }
import ./account { Rivals }
import ./advice
import ./helpers/cast { Group, small_group }
import ./helpers/screen { listed_rivals }
import ./helpers/steps { end_pair, erase_pair, gets_in, record_pair, start_thread }
import ./main { play }

with scenarios

test "an owner sees their own store's rivals, and nobody else's" with test_tabs {
  play(() => {
    group = small_group()
    expect group.ann.open_tab("/").texts(css(".own-rivals li")) == ["Birch, Lee"]
    expect group.bo.send(Server.account.my_rivals())
      == Rivals { present: ["Alder, Lee"], former: [] }
    expect group.cy.send(Server.account.my_rivals()) == Rivals { present: [], former: [] }
  })
}

// ## Former rivals

const join_warning = "A former rival can also shut you out of an older thread."
const parallel_warning = "A former rival can join it, even one that kept you out here."

test "a store is warned that a former rival can shut it out, and then follow it" with test_tabs {
  play(() => {
    Group { office, ann, bo, cy } = small_group()
    id = start_thread(ann)
    end_pair(office, "Alder", "Birch")
    tab = bo.open_tab("/threads/{id}")
    before_join = tab.texts(css(".door"))[0]
    tab.click("Join")
    expect tab.is_visible("A rival got here first")
    expect tab.has_text(css("form"), parallel_warning) and not tab.screen().contains("Alder")
    expect before_join.contains(join_warning)
    tab.type("First post", "Same question here.")
    tab.click("Start parallel thread")
    expect ann.send(Server.advice.count()) == 1 and gets_in(ann, 2)

    tab.visit("/")
    expect listed_rivals(tab) == ([], ["Alder, Lee"])
    expect tab.has_text(css(".former"), "kept out only of threads started before the rivalry ended")

    for address in ["/", "/threads/new", "/threads/1", "/threads/2"] {
      expect not cy.open_tab(address).screen().lower_ascii().contains("former")
    }
  })
}

test "the warnings go by the rivalries alone, and follow them on an open screen" with test_tabs {
  play(() => {
    Group { office, ann, bo, cy } = small_group()
    expect start_thread(ann) == 1 and start_thread(cy) == 2
    end_pair(office, "Alder", "Birch")
    (tab, other) = (bo.open_tab("/threads/1"), bo.open_tab("/threads/2"))
    expect tab.has_text(css(".door"), join_warning)
    expect tab.texts(css("main")) == other.texts(css("main"))

    record_pair(office, "Alder", "Birch")
    expect becomes_true(5s, () => listed_rivals(other) == (["Alder, Lee"], []))
    scenarios.wait(5s)
    tab.click("Join")
    expect tab.is_visible("Start parallel thread")
    expect not tab.screen().lower_ascii().contains("former")

    erase_pair(office, "Alder", "Birch")
    expect becomes_true(5s, () => listed_rivals(other) == ([], ["Alder, Lee"]))
    expect becomes_true(5s, () => tab.has_text(css("form"), parallel_warning))
  })
}

test "the reply box, the question before leaving and Join again all say how far the promise goes"
    with test_tabs {
  play(() => {
    Group { office, ann, cy, .. } = small_group()
    id = start_thread(ann)
    end_pair(office, "Alder", "Birch")
    promise = "Stores that join later will see this too, but never your rivals."
    limit = "A former rival is kept out only of threads started before the rivalry ended."
    tab = ann.open_tab("/threads/{id}")
    expect tab.texts(css("form small")) == ["{promise} {limit}"]
    tab.click("Leave thread")
    expect tab.is_visible(
      "Nobody at your store will be able to read it. Your posts stay, so your rivals are still kept out. {limit}"
    )
    tab.click("Leave")
    expect tab.texts(css(".door p")) == [
      "What you wrote is still there, so your rivals are still kept out.",
      "{join_warning} It's kept out only of threads started before the rivalry ended.",
    ]

    expect cy.open_tab("/threads/{start_thread(cy)}").texts(css("form small")) == [promise]
  })
}
