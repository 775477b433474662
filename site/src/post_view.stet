// One post, which its author can correct and others can mark as helpful. Anyone can quote it.
import avatar { Avatar }
import editing { Draft }
import icons { Icon }
import locale
import widgets/relative_time { RelativeTime }
import ../../share/post_links { PostLink, anchor }
import ../../src/posts { ShownPost }
import ./parts { FormButtons }
import ./post_body { PostBody }

pub view PostView(thread_id: Int, post: ShownPost, is_new: Bool, on.quote: PostLink) {
  var is_editing = false
  live link = PostLink { thread_id, number: post.number }

  <article id={anchor(post.number)} class="card post" class.mine={post.is_mine} class.new={is_new}>
    <Avatar name={post.author}/>
    <div class="body">
      <p class="byline">
        <strong>{post.author}</strong>
        <span class="muted">{post.shop}</span>
        if is_new { <mark class="badge unread">"New"</mark> }
        <small class="muted end">
          <a href={@link.href()}><RelativeTime at={post.at} is_past={true}/></a>
          if post.is_edited { " · edited" }
        </small>
      </p>
      if @is_editing {
        <PostEditor thread_id={thread_id} post={post} on.close={@is_editing = false}/>
      } else {
        <PostBody text={post.text} quotations={post.quotations}/>
        <div class="row actions">
          if post.is_mine {
            <button
              class="ghost small"
              aria-label="Edit post {post.number}"
              on.click={@is_editing = true}
            >
              <Icon name={icons.pencil}/>"Edit"
            </button>
          } else {
            <HelpfulButton thread_id={thread_id} post={post}/>
          }
          <button
            class="ghost small"
            aria-label="Quote post {post.number}"
            on.click={on.quote(@link)}
          >
            <Icon name={icons.quote}/>"Quote"
          </button>
          if not post.helped.is_empty() {
            <small class="muted helped">"Helped {locale.list(post.helped)}"</small>
          }
        </div>
      }
    </div>
  </article>
}

view HelpfulButton(thread_id: Int, post: ShownPost) {
  <button
    class="ghost small"
    aria-label="Post {post.number} was helpful"
    aria-pressed={post.helped_me}
    on.click={await Server.posts.set_helpful(thread_id, post.number, not post.helped_me)}
  >
    <Icon name={icons.thumbs_up}/>"Helpful"
  </button>
}

view PostEditor(thread_id: Int, post: ShownPost, on.close) {
  var draft = Draft.of(post.text)

  <form
    edits={edit @draft}
    key={(thread_id, post.number)}
    on.submit={
      await Server.posts.correct(thread_id, post.number, form)
      await on.close()
    }
  >
    <div><textarea aria-label="Your post" value={edit @draft} required autofocus></textarea></div>
    <FormButtons accept="Save" on.cancel={on.close()}/>
  </form>
}
