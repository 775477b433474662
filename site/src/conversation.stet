// The inside of a thread: its posts, a form to reply, and who else is there.
import icons { Icon }
import locale
import widgets/dialog
import ../../src/posts { Conversation, Participant }
import ../../src/threads
import ./post_view { PostView }
import ./reading { bookmark, followed_link }
import ./reply_form { ReplyForm, reply_box }

// `children` goes beside the posts.
pub view ConversationView(
  thread_id: Int,
  conversation: Conversation,
  reply_promise: Str,
  children: view(),
) {
  live link = followed_link(conversation)
  live mark = bookmark(thread_id, conversation, @link.arrival)
  live reply = reply_box()

  <div class="with-aside">
    <div class="stack">
      for post in conversation.posts {
        <PostView
          thread_id={thread_id}
          post={post}
          is_new={post.number > @mark.read_on_arrival and not post.is_mine}
          on.quote={@reply.quote(value)}
        />
      }
      <ReplyForm thread_id={thread_id} promise={reply_promise} box={@reply}/>
    </div>
    <aside class="stack">
      <Participants participants={conversation.participants}/>
      children()
    </aside>
  </div>
}

view Participants(participants: List<Participant>) {
  live inside_count = participants.count(it => not it.has_left)

  <section class="card stack participants">
    <h2>"{@inside_count.with_noun("store", "stores")} inside"</h2>
    <ul class="plain-list">
      for it in participants key (it.shop, it.town) {
        <li class.muted={it.has_left}>
          <Icon name={if it.has_left { icons.log_out } else { icons.store }}/>
          <div>
            <strong>"{it.shop}, {it.town}"</strong>
            <small class="muted">
              if it.has_left { "No longer here" } else { {locale.list(it.owners)} }
            </small>
          </div>
        </li>
      }
    </ul>
  </section>
}

pub view LeaveButton(thread_id: Int, promise: Str) {
  fn leave() {
    if await dialog.confirm("Leave this thread?", detail: promise, accept: "Leave") {
      await Server.threads.leave(thread_id)
    }
  }

  <button class="ghost" on.click={await leave()}><Icon name={icons.log_out}/>"Leave thread"</button>
}
