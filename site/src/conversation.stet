// The inside of a thread: its posts, a form to reply, and who else is there.
import icons { Icon }
import locale
import router
import widgets/dialog
import ../../src/posts { Conversation, Participant }
import ../../src/threads
import ../../src/bookmarks
import ./layout { is_on_screen }
import ./post_view { PostView }
import ./reply_form { ReplyForm, reply_box }

// `children` goes beside the posts.
pub view ConversationView(
  thread_id: Int,
  conversation: Conversation,
  reply_promise: Str,
  children: view(),
) {
  // This stays as it was on arrival, so that posts don't stop looking new as soon as they're shown.
  var read_on_arrival = conversation.posts_read

  // This goes by the address on arrival too, since that changes while the next screen loads.
  var awaits_last_post = conversation.posts.any(post => router.fragment() == "post-{post.number}")
  live post_count = conversation.posts.size
  live reply = reply_box()

  task keep_bookmark {
    run while not @awaits_last_post
    restart on @post_count

    if @post_count > conversation.posts_read {
      // If this fails, the posts just stay new, which isn't worth interrupting the reader for.
      await Server.bookmarks.mark_read(thread_id, @post_count) catch _ {}
    }
  }

  task follow_link {
    if not @awaits_last_post { return }

    // The browser misses a linked post that only appears after signing in, or after Join.
    if router.arrival is not :back_forward {
      // Signing in reloads the page, which first goes back to where it was scrolled.
      _ = await Window.next_frame()
      Window.scroll_to(router.fragment())
    }

    // This keeps looking, since a post can come on screen with no scroll, as when one is shortened.
    while @awaits_last_post {
      await sleep(100ms)
      @awaits_last_post = not is_on_screen("#post-{@post_count}")
    }
  }

  <div class="with-aside">
    <div class="stack">
      for post in conversation.posts {
        <PostView
          thread_id={thread_id}
          post={post}
          is_new={post.number > @read_on_arrival and not post.is_mine}
          on.quote={@reply.quote(value)}
        />
      }
      <ReplyForm thread_id={thread_id} promise={reply_promise} box={@reply}/>
    </div>
    <aside class="stack">
      <Participants participants={conversation.participants}/>
      children()
    </aside>
  </div>
}

view Participants(participants: List<Participant>) {
  live inside_count = participants.count(it => not it.has_left)

  <section class="card stack participants">
    <h2>"{@inside_count.with_noun("store", "stores")} inside"</h2>
    <ul class="plain-list">
      for it in participants key (it.shop, it.town) {
        <li class.muted={it.has_left}>
          <Icon name={if it.has_left { icons.log_out } else { icons.store }}/>
          <div>
            <strong>"{it.shop}, {it.town}"</strong>
            <small class="muted">
              if it.has_left { "No longer here" } else { {locale.list(it.owners)} }
            </small>
          </div>
        </li>
      }
    </ul>
  </section>
}

pub view LeaveButton(thread_id: Int, promise: Str) {
  fn leave() {
    if await dialog.confirm("Leave this thread?", detail: promise, accept: "Leave") {
      await Server.threads.leave(thread_id)
    }
  }

  <button class="ghost" on.click={await leave()}><Icon name={icons.log_out}/>"Leave thread"</button>
}
