// The link to one post, such as /threads/7#post-3.
pub data PostLink { thread_id: Int, number: Int }

pub fn PostLink.href(self) -> Href { "/threads/{@thread_id}#{anchor(@number)}" }

// The id of a post on its thread's page.
pub fn anchor(number: Int) -> HtmlName { "post-{number}" }

// Reads only what `href` writes, since a link such as /threads/7#post-03 wouldn't scroll.
pub fn PostLink.parse(path: Str) -> PostLink? {
  claim if result is some(found) { path == "/threads/{found.thread_id}#post-{found.number}" }

  (thread, post) = (try path.strip_prefix("/threads/")).cut_text("#post-")
  (thread_id, number) = (try thread.bytes.parse_digits(10), try (try post).bytes.parse_digits(10))
  if path == "/threads/{thread_id}#post-{number}" { PostLink { thread_id, number } } else { none }
}
