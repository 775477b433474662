// Works the page, and reads what it shows.
import test_tabs { BrowserTab, css }

pub fn sign_in_by_form(tab: BrowserTab, name: Str, password: Str) {
  tab.type("Email", "{name}@example.com")
  tab.type("Password", password)
  tab.click("Sign in")
}

// The rivals that a screen lists: the present ones, and then the former ones.
pub fn listed_rivals(tab: BrowserTab) -> (List<Text>, List<Text>) {
  (tab.texts(css(".own-rivals > ul li")), tab.texts(css(".own-rivals .former li")))
}

// Whether all of a post is on a phone's screen, and clear of the bars at its top and bottom.
pub fn is_on_screen(tab: BrowserTab, number: Int) -> Bool {
  post = tab.bounding_box(css("#post-{number}"))
  (top, bottom) = (tab.bounding_box(css(".shell > header")), tab.bounding_box(css("header nav")))
  post.y >= max(0.0, top.y + top.height) and post.y + post.height <= bottom.y
}
