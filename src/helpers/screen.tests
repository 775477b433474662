// Works the page, and reads what it shows.
import test_tabs { BrowserTab, css }

pub fn sign_in_by_form(tab: BrowserTab, name: Str, password: Str) {
  tab.type("Email", "{name}@example.com")
  tab.type("Password", password)
  tab.click("Sign in")
}

// The rivals that a screen lists: the present ones, and then the former ones.
pub fn listed_rivals(tab: BrowserTab) -> (List<Text>, List<Text>) {
  (tab.texts(css(".own-rivals > ul li")), tab.texts(css(".own-rivals .former li")))
}

pub fn post_at(number: Int) -> Text { css("#post-{number}") }

// What a post shows, in order: its own words, and each quotation's source, words and origin.
pub fn shown_in(tab: BrowserTab, number: Int) -> List<Text> {
  tab.texts(css("#post-{number} :is(.words, .quotation > *)"))
}

// ## What's on screen
//
// The page has a measure of its own, `layout.is_on_screen`. These check it, so keep them apart.

pub fn is_all_on_screen(tab: BrowserTab, target: Str) -> Bool {
  (box, (top, bottom)) = (tab.bounding_box(target), between_bars(tab))
  box.y >= top and box.y + box.height <= bottom
}

pub fn is_any_on_screen(tab: BrowserTab, target: Str) -> Bool {
  (box, (top, bottom)) = (tab.bounding_box(target), between_bars(tab))
  box.y + box.height > top and box.y < bottom
}

// A tab can't be asked for its size, so a scene that measures on a desktop has to use this height.
const desktop_height = 800.0

// The top and the bottom of what the bars leave clear. On a phone the nav is a second bar, below.
fn between_bars(tab: BrowserTab) -> (F64, F64) {
  bar = tab.bounding_box(css(".shell > header"))
  nav = tab.bounding_box(css(".shell > header nav"))
  top = max(0.0, bar.y + bar.height)
  (top, if nav.y > bar.y + bar.height { nav.y } else { desktop_height })
}
