// The inside of a thread: its posts, a form to reply, and who else is there.
import icons { Icon }
import locale
import router
import widgets/dialog
import ../../src/posts { Conversation, Participant }
import ../../src/threads
import ../../src/bookmarks
import ./post_view { PostView }

// `children` goes beside the posts.
pub view ConversationView(thread_id: Int, conversation: Conversation, children: view()) {
  // This stays as it was on arrival, so that posts don't stop looking new as soon as they're shown.
  var read_on_arrival = conversation.posts_read
  live post_count = conversation.posts.size

  task keep_bookmark {
    restart on @post_count

    if @post_count > conversation.posts_read {
      // If this fails, the posts just stay new, which isn't worth interrupting the reader for.
      await Server.bookmarks.mark_read(thread_id, @post_count) catch _ {}
    }
  }

  // The browser misses a linked post that only appears after signing in, or after Join.
  task show_linked_post {
    is_linked = conversation.posts.any(post => router.fragment() == "post-{post.number}")
    if not is_linked or router.arrival is :back_forward { return }

    // Signing in reloads the page, which first goes back to where it was scrolled.
    _ = await Window.next_frame()
    Window.scroll_to(router.fragment())
  }

  <div class="with-aside">
    <div class="stack">
      for post in conversation.posts {
        <PostView
          thread_id={thread_id}
          post={post}
          is_new={post.number > @read_on_arrival and not post.is_mine}
        />
      }
      <ReplyForm thread_id={thread_id}/>
    </div>
    <aside class="stack">
      <Participants participants={conversation.participants}/>
      children()
      <LeaveButton thread_id={thread_id}/>
    </aside>
  </div>
}

view ReplyForm(thread_id: Int) {
  <form
    class="card"
    key={thread_id}
    on.submit={
      await Server.posts.reply(thread_id, form)
      form.reset()
    }
  >
    <div><label>"Your reply" <textarea name="text" rows="3" required></textarea></label></div>
    <div class="row send">
      <small class="muted">
        "Stores that join later will see this too, but never your rivals."
      </small>
      <button class="primary">"Post reply"</button>
    </div>
  </form>
}

view Participants(participants: List<Participant>) {
  live inside_count = participants.count(it => not it.has_left)

  <section class="card stack participants">
    <h2>"{@inside_count.with_noun("store", "stores")} inside"</h2>
    <ul class="plain-list">
      for it in participants key (it.shop, it.town) {
        <li class.muted={it.has_left}>
          <Icon name={if it.has_left { icons.log_out } else { icons.store }}/>
          <div>
            <strong>"{it.shop}, {it.town}"</strong>
            <small class="muted">
              if it.has_left { "No longer here" } else { {locale.list(it.owners)} }
            </small>
          </div>
        </li>
      }
    </ul>
  </section>
}

view LeaveButton(thread_id: Int) {
  fn leave() {
    detail = "Nobody at your store will be able to read it. Your posts stay, so your rivals are still kept out."
    if await dialog.confirm("Leave this thread?", detail: detail, accept: "Leave") {
      await Server.threads.leave(thread_id)
    }
  }

  <button class="ghost" on.click={await leave()}><Icon name={icons.log_out}/>"Leave thread"</button>
}
