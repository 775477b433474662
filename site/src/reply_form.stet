// The form at the end of a thread, and what a post's Quote button does to it.
import form_state
import page
import ../../share/post_links { PostLink }
import ../../src/posts

const form_id = "reply-form"
const field_id = "reply-text"

// Lets another view add to what's in a ReplyForm.
pub helper reply_box() {
  // The field is a named one, which Stet checks, sends and refills after a reload. Code can write
  // to such a field but can't read it, so this is a copy of its text, for `quote` to add to.
  var typed = ""

  pub fn note_text(text: Str) { @typed = text }

  pub action quote(link: PostLink) {
    queue if running

    // A reply that's on its way is about to empty the box.
    sending = "#{form_id}[aria-busy=true]"
    if page.exists(sending) { await Window.wait_for_match(sending) }

    // The link ends its line, so that whatever is typed next leaves it on its own.
    line_break = if @typed.is_empty() or @typed.ends_with("\n") { "" } else { "\n" }
    text = "{@typed}{line_break}{link.href()}\n"
    await form_state.enter(form_id, "text", text)
    Window.focus(field_id)
    Window.place_caret(field_id, text)
  }
}

pub view ReplyForm(thread_id: Int, promise: Str, box: reply_box) {
  <form
    id={form_id}
    class="card"
    key={thread_id}
    on.submit={
      await Server.posts.reply(thread_id, form)
      form.reset()
      box.note_text("")
    }
  >
    <div>
      <label>
        "Your reply"
        <textarea
          id={field_id}
          name="text"
          rows="3"
          required
          on.input={box.note_text(value)}
        ></textarea>
      </label>
    </div>
    <div class="row send">
      <small class="muted">{promise}</small>
      <button class="primary">"Post reply"</button>
    </div>
  </form>
}
