import tasks
import test_tabs { BrowserTab, css }
import text_search
import unicode
import server/scenarios { TestClient }
import ./helpers/cast { Group, add_shop, id_of, shop_named, signed_in, small_group }
import ./helpers/screen { listed_rivals, shown_in }
import ./helpers/steps { gets_in, reply, start_thread }
import ./main { play }
import ./people
import ./rivalries
import ./shops

with scenarios

test "the coordinator adds stores, which are listed by name, and corrects one" with test_tabs {
  play(() => {
    tab = signed_in("admin").open_tab("/stores")
    expect tab.is_visible("No stores yet. Add the first one.")
    for name in ["Birch Tools", "alder Hardware"] {
      tab.click("Add a store")
      tab.type("Store name", name)
      tab.type("Town", "Millbrook")
      tab.click("Add store")
      expect tab.texts(css("h1")) == [name]
      tab.click("All stores")
    }

    expect tab.texts(css("tbody a")) == ["alder Hardware", "Birch Tools"]
    tab.click("alder Hardware")
    tab.click("Edit details")
    tab.type("Store name", "Alder Hardware")
    tab.click("Save")
    expect tab.texts(css("h1")) == ["Alder Hardware"]
  })
}

test "a store that's renamed and has its owner disabled keeps its posts, its seat and its rival"
    with test_tabs {
  play(() => {
    Group { office, ann, bo, cy } = small_group()
    expect gets_in(cy, start_thread(ann))
    reply(cy, 1, "/threads/1#post-1")
    change = Edit.of(Details { name: "Alder", town: "Lee" }, Details { name: "Yew", town: "Otis" })
    _ = office.send(Server.shops.update(shop_named(office, "Alder"), change))
    _ = office.send(Server.people.set_disabled(id_of(office, "ann"), true))

    tab = cy.open_tab("/threads/1")
    expect tab.texts(css("#post-1 .byline > :is(strong, span)")) == ["Ann", "Yew"]
    expect shown_in(tab, 2) == ["Ann · Yew · Mar 1, 2027", "What do you pay?"]
    expect tab.texts(css(".participants :is(h2, strong, small)"))
      == ["2 stores inside", "Cedar, Lee", "Cy", "Yew, Otis", "Ann"]
    expect listed_rivals(bo.open_tab("/")) == (["Yew, Otis"], []) and not gets_in(bo, 1)
  })
}

// ## The Rivals box in "Add a store"

test "a new store's rivals are recorded along with it" with test_tabs {
  play(() => {
    office = signed_in("admin")
    for name in ["Alder", "Birch"] { _ = add_shop(office, name) }
    tab = office.open_tab("/stores")
    tab.click("Add a store")
    tab.type("Store name", "Cedar")
    tab.type("Town", "Ware")
    tab.type("Rivals", "bir")
    tab.click(css("[role=option]", text: "Birch, Lee"))
    tab.click("Add store")
    tab.click("All stores")
    expect tab.texts(css("tbody .rival-count")) == ["0", "1", "1"]
  })
}

test "a store isn't added while Rivals holds text that wasn't picked" with test_tabs {
  play(() => {
    office = signed_in("admin")
    for name in ["Alder", "Birch", "Cedar"] { _ = add_shop(office, name) }
    tab = adding_dale(office)
    tab.type("Rivals", "Ald")
    tab.click(css("[role=option]", text: "Alder, Lee"))
    tab.type("Rivals", "Bir")
    tab.click("Add store")
    expect office.send(Server.shops.list()).size == 3
    expect tab.texts(css(".picker .field-error")) == [unpicked_message]
    expect tab.value("Store name") == "Dale" and tab.value("Town") == "Lee"
    expect tab.value("Rivals") == "Bir" and tab.is_visible("Remove: Alder, Lee")

    picks_birch = each(true, false)
    if picks_birch {
      tab.click("Rivals")
      tab.click(css("[role=option]", text: "Birch, Lee"))
    } else {
      tab.type("Rivals", "")
    }

    expect not tab.is_visible(unpicked_message)
    tab.click("Add store")
    expect tab.texts(css("h1")) == ["Dale"]
    expect tab.texts(css(".rivals li a")).sorted().join(" and ")
      == if picks_birch { "Alder, Lee and Birch, Lee" } else { "Alder, Lee" }
  })
}

type Entry = type_text(Typed) | paste_text(Typed) | pick | backspace | escape | leave_box | send

table Typed  | text: Str {
  nothing    | ""
  spaces     | "  "
  odd_spaces | "\u{a0}\u{3000}"
  part       | " bir"
  whole      | "Alder, Lee"
  unknown    | "Elm"
}

test "whatever is done in Rivals, a store is added with all that the box shows, or not at all" (
  entries: [Entry; 5],
  sends_by_enter: Bool,
) with test_tabs {
  set_time_limit(5m)
  play(() => {
    office = signed_in("admin")
    for name in ["Alder", "Birch"] { _ = add_shop(office, name) }
    tab = adding_dale(office)
    for entry in entries {
      match entry {
        :type_text(typed) => tab.type("Rivals", typed.text)
        :paste_text(typed) => tab.paste("Rivals", typed.text)
        :pick => {
          tab.press_in("Rivals", "down")
          if has_open_list(tab) { tab.press("enter") }
        }
        :backspace => tab.press_in("Rivals", "backspace")
        :escape => close_list(tab)
        :leave_box => tab.focus("Town")
        :send => if is_added_as_shown(office, tab, sends_by_enter) { return }
      }
    }

    _ = is_added_as_shown(office, tab, sends_by_enter)
  })
}

fn has_open_list(tab: BrowserTab) -> Bool { tab.count(css("[role=option]")) > 0 }

fn close_list(tab: BrowserTab) {
  if has_open_list(tab) { tab.press_in("Rivals", "escape") }
}

// Sends the form, and checks the outcome against what was on the screen.
fn is_added_as_shown(office: TestClient, tab: BrowserTab, by_enter: Bool) -> Bool {
  if by_enter { close_list(tab) }  // Otherwise Enter would pick from it.
  (typed, picked) = (tab.value("Rivals"), picked_rivals(tab))
  if by_enter { tab.press_in("Rivals", "enter") } else { tab.click("Add store") }
  is_added = office.send(Server.shops.list()).any(shop => shop.name == "Dale")
  expect is_added == not typed.chars.any(c => c is 'a'..='z' | 'A'..='Z' | ',')
  if is_added {
    expect office.send(Server.rivalries.list()).map(it => it.first.label) == picked
  } else {
    expect tab.is_visible(unpicked_message)
    expect tab.value("Rivals") == typed and picked_rivals(tab) == picked
  }

  is_added
}

fn picked_rivals(tab: BrowserTab) -> List<Text> {
  ["Alder, Lee", "Birch, Lee"]
    .map(label => Text(label))
    .filter(it => tab.is_visible("Remove: {it}"))
}

const unpicked_message = "Pick this rival from the list, or clear the text."

// Opens "Add a store", and fills in all but the rivals.
fn adding_dale(office: TestClient) -> BrowserTab {
  tab = office.open_tab("/stores")
  tab.click("Add a store")
  tab.type("Store name", "Dale")
  tab.type("Town", "Lee")
  tab
}

// ## Listing a store twice

test "a store can't be listed twice, but two towns can have stores of one name" {
  play(() => {
    office = signed_in("admin")
    (first, second) = (Details { name: "Ace", town: "Lee" }, Details { name: "Ace", town: "Ware" })
    _ = office.send(Server.shops.add(first, []))
    id = office.send(Server.shops.add(second, []))
    expect office.send(Server.shops.add(Details { name: " ACE", town: "lee" }, [])) fails e
      and e.message == "Ace in Lee is already listed."
    expect office.send(Server.shops.update(id, Edit.of(second, first))) fails e
      and e.message == "Ace in Lee is already listed."
  })
}

test "a stray space or a phone's curly apostrophe doesn't make a second store" {
  play(() => {
    office = signed_in("admin")
    _ = add_shop(office, "Bo's Hardware")
    expect add_shop(office, each("Bo's  Hardware", "Bo’s Hardware")) fails e
      and e.message == "Bo's Hardware in Lee is already listed."
  })
}

// The ways to type each piece of a name that a reader takes for the same.
const spellings: List<List<Text>> = [
  ["", " ", "\u{a0}", "\u{feff}"],
  ["Zoé", "ZOÉ", "Zoe\u{301}", "Zoe", "Ｚoé"],
  ["'", "’", "ʼ", "´", "`", "ʹ", ""],
  ["s", "s\u{200b}", "s\u{200e}"],
  [" ", "  ", "\t", "\u{a0}", "\u{3000}", " \u{200b} "],
  ["Fix", "Fi\u{ad}x", "Fi\u{2060}x"],
  ["-", "–", "‑", "―", "--", ". ", ""],
  ["It", "it ", "It\u{202f}"],
]

fn spelled(choices: [u8]) -> Text {
  List.filled_by(spellings.size, i => spellings[i][Int(choices[i]) % spellings[i].size]).join("")
}

fn place(text: Str, is_town: Bool) -> Details {
  if is_town { Details { name: "Ace", town: text } } else { Details { name: text, town: "Lee" } }
}

test "names and towns that read the same are one store, and those that don't are two" (
  first: [u8; 8],
  second: [u8; 8],
  is_town: Bool,
) {
  play(() => {
    office = signed_in("admin")
    (listed, again) = (place(spelled(first), is_town), place(spelled(second), is_town))
    other = place("{spelled(second)} 2", is_town)
    _ = office.send(Server.shops.add(listed, []))
    id = office.send(Server.shops.add(other, []))
    expect office.send(Server.shops.add(again, [])) fails e
      and e.message.ends_with("already listed.")
    expect office.send(Server.shops.update(id, Edit.of(other, again))) fails e
      and e.message.ends_with("already listed.")
  })
}

test "a name or a town with the same letters and digits is the same" {
  play(() => {
    office = signed_in("admin")
    (cedar, as_cedar) = (add_shop(office, "Cedar"), place("Cedar", false))
    _ = (add_shop(office, "Bob's Hardware"), add_shop(office, "A-1 Tools"))
    for bobs in ["Bob´s Hardware", "Bob`s Hardware", "Bobʼs Hardware", "BOBS HARDWARE"] {
      expect add_shop(office, bobs) fails e
        and e.message == "Bob's Hardware in Lee is already listed."
      expect office.send(Server.shops.update(cedar, Edit.of(as_cedar, place(bobs, false)))) fails e
        and e.message == "Bob's Hardware in Lee is already listed."
    }

    for tools in ["A―1 Tools", "A--1 Tools", "A1 Tools"] {
      expect add_shop(office, tools) fails e and e.message == "A-1 Tools in Lee is already listed."
    }

    _ = (add_shop(office, "Rob's Hardware"), add_shop(office, "A-2 Tools"))
    _ = office.send(Server.shops.add(Details { name: "Bob's Hardware", town: "Otis" }, []))
    _ = office.send(Server.shops.add(Details { name: "Main", town: "St. Paul" }, []))
    expect office.send(Server.shops.add(Details { name: "Main", town: "St Paul" }, [])) fails e
      and e.message == "Main in St. Paul is already listed."
  })
}

test "names with no letter or digit are all the same, within one town" {
  play(() => {
    office = signed_in("admin")
    _ = add_shop(office, "***")
    expect add_shop(office, "!!!") fails e and e.message == "*** in Lee is already listed."
    _ = office.send(Server.shops.add(Details { name: "!!!", town: "Otis" }, []))
    expect office.send(Server.shops.list()).map(it => "{it.name} in {it.town}").sorted()
      == ["!!! in Otis", "*** in Lee"]
  })
}

fn is_same(first: Str, second: Str) -> Bool { as_read(first) == as_read(second) }

// Every character whose category begins with one of these, such as "P" for punctuation.
fn characters(categories: [Str]) -> List<Char> {
  var found = List<Char>()
  for code in 0..0x110000 {
    c = Char.of(code) else continue
    if categories.any(it => unicode.category(c).label.starts_with(it)) { found.push(c) }
  }

  found
}

test "no punctuation, symbol, space or invisible character tells two names apart" {
  set_time_limit(2m)
  for c in characters(["P", "S", "Z", "Cc", "Cf"]) {
    expect is_same("Bob{c}s", "Bobs") and is_same("{c}A{c}{c}1{c}", "A-1")
  }
}

test "every letter and digit tells two names apart, and its case and accents never do" {
  set_time_limit(2m)
  for c in characters(["Lu", "Ll", "Lt", "Lo", "N"]) {
    // Unicode files a few blanks as letters, and the Arabic accents that are shown on their own.
    is_accent = c is '\u{fc5e}'..='\u{fc63}' | '\u{fcf2}'..='\u{fcf4}' | '\u{fe70}'..='\u{fe7f}'
      and c != '\u{fe73}'
    expect is_same("Ace {c}", "Ace") == (is_accent or unicode.is_default_ignorable(c))
    expect is_same("{c}\u{301}", unicode.upper("{c}"))
  }
}

// Unicode calls the first of these letters, and doesn't call a vowel sign one.
test "an apostrophe isn't a letter, whatever it's typed as, and a vowel sign is" {
  expect is_same("Bob{each("ʹ", "ʻ", "ʽ", "ʾ", "ˈ", "ˊ", "\u{02cb}")}s", "Bob's")
  expect not is_same("राम", "रमा") and not is_same("ビル", "ビール")
}

test "a digit is one however it's written, and a symbol isn't spelled out" {
  expect is_same("Ace²", "Ace 2") and is_same("Nº ½", "No. 1/2") and is_same("Ace™", "Ace")
  expect not is_same("B & B", "B and B")
}

// How earlier releases compared names.
fn as_once_read(name: Str) -> Text {
  visible = unicode.split_where(name, unicode.is_default_ignorable).join("")
  unicode.words(text_search.fold(unicode.name_key(visible))).join("")
}

test "what earlier releases took for one name still is" {
  set_time_limit(2m)
  for c in characters(["L", "M", "N", "P", "S", "Z", "Cc", "Cf"]) {
    expect is_same("A{c}b", as_once_read("A{c}b"))
  }
}

test "of two coordinators who list one store together, under two spellings, one is refused" {
  play(() => {
    (offices, names) = ([signed_in("admin"), signed_in("admin")], ["A-1 Tools", "A1 Tools"])
    simulate(only: [], () => {
      refusals = tasks.map_index(2, i => add_shop(offices[i], names[i]) fails _)
      expect refusals.count(it => it) == 1
    })
  })
}
