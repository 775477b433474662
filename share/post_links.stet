// The link to one post, such as /threads/7#post-3.
pub data PostLink { thread_id: Int, number: Int }

pub fn PostLink.href(self) -> Href { "/threads/{@thread_id}#post-{@number}" }
