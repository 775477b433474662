import test_tabs { css }
import server/scenarios { TestClient }
import ./shops
import ./account { signed_in }
import ./main { play }

with scenarios

// Adds a store in the town of Lee, and returns its id.
pub fn add_shop(office: TestClient, name: Str) -> Text {
  office.send(Server.shops.add(Details { name, town: "Lee" }, []))
}

test "the coordinator adds stores, which are listed by name, and corrects one" with test_tabs {
  play(() => {
    tab = signed_in("admin").open_tab("/stores")
    expect tab.is_visible("No stores yet. Add the first one.")
    for name in ["Birch Tools", "alder Hardware"] {
      tab.click("Add a store")
      tab.type("Store name", name)
      tab.type("Town", "Millbrook")
      tab.click("Add store")
      expect tab.texts(css("h1")) == [name]
      tab.click("All stores")
    }

    expect tab.texts(css("tbody a")) == ["alder Hardware", "Birch Tools"]
    tab.click("alder Hardware")
    tab.click("Edit details")
    tab.type("Store name", "Alder Hardware")
    tab.click("Save")
    expect tab.texts(css("h1")) == ["Alder Hardware"]
  })
}

test "a store can't be listed twice, but two towns can have stores of one name" {
  play(() => {
    office = signed_in("admin")
    (first, second) = (Details { name: "Ace", town: "Lee" }, Details { name: "Ace", town: "Ware" })
    _ = office.send(Server.shops.add(first, []))
    id = office.send(Server.shops.add(second, []))
    expect office.send(Server.shops.add(Details { name: " ACE", town: "lee" }, [])) fails e
      and e.message == "Ace in Lee is already listed."
    expect office.send(Server.shops.update(id, Edit.of(second, first))) fails e
      and e.message == "Ace in Lee is already listed."
  })
}

test "a stray space or a phone's curly apostrophe doesn't make a second store" {
  play(() => {
    office = signed_in("admin")
    _ = add_shop(office, "Bo's Hardware")
    expect add_shop(office, each("Bo's  Hardware", "Bo’s Hardware")) fails e
      and e.message == "Bo's Hardware in Lee is already listed."
  })
}
