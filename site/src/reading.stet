// Where a reader begins in a thread, and when its posts count as read.
import page
import router
import ../../share/post_links { anchor }
import ../../src/bookmarks
import ../../src/posts { Conversation }
import ./layout { is_on_screen }

// A thread is opened `plainly` unless its address names one of its posts.
pub type Arrival = plainly | going_to_post | at_post

// Scrolls to the post that a thread was opened at.
pub helper followed_link(conversation: Conversation) {
  // The address is read just once, since it changes while the next screen loads.
  pub var arrival = if conversation.posts.any(post => router.fragment() == anchor(post.number)) {
    Arrival.going_to_post
  } else {
    Arrival.plainly
  }

  task scroll {
    run while @arrival is :going_to_post

    // The browser misses a linked post that only appears after signing in, or after Join.
    if router.arrival is not :back_forward {
      // Signing in reloads the page, which first goes back to where it was scrolled.
      _ = await Window.next_frame()
      Window.scroll_to(router.fragment())
    }

    @arrival = :at_post
  }
}

// Marks a thread's posts as read. If it was opened at a post, that waits until its last is seen.
pub helper bookmark(thread_id: Int, conversation: Conversation, arrival: Arrival) {
  // This doesn't follow the bookmark, so that posts don't stop looking new as soon as they're
  // shown.
  pub var read_on_arrival = conversation.posts_read
  var has_seen_last_post = false
  live post_count = conversation.posts.size

  // This keeps looking, since a post can come on screen with no scroll, as when one is shortened.
  task watch_for_last_post {
    run while arrival is :at_post

    while not @has_seen_last_post {
      await sleep(100ms)
      @has_seen_last_post = is_on_screen(page.id_selector(anchor(@post_count)))
    }
  }

  task mark_read {
    run while arrival is :plainly or @has_seen_last_post
    restart on @post_count

    if @post_count > conversation.posts_read {
      // If this fails, the posts just stay new, which isn't worth interrupting the reader for.
      await Server.bookmarks.mark_read(thread_id, @post_count) catch _ {}
    }
  }
}
