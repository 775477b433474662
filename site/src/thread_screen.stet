// One thread. Those inside get its conversation, and everyone else gets its door.
import locale
import ../../src/threads
import ./conversation { ConversationView }
import ./door { Door }
import ./labels { TopicTile }
import ./layout { Shell }
import ./parallel { ParallelForm, ParallelThreads }
import ./parts { BackLink }
import ../../src/posts

view ThreadScreen(id: Int) at "/threads/{id}" in Shell {
  live page = await Server.threads.page(id)
  live inside = await Server.posts.conversation(id)
  live subject = @page.subject
  live others = @subject.threads.filter(thread => thread.id != id)

  <title>{@subject.title}</title>
  <BackLink href="/">"All threads"</BackLink>
  <div class="thread-heading">
    <TopicTile topic={@subject.topic}/>
    <hgroup>
      <h1>{@subject.title}</h1>
      <p>
        "{@subject.topic.label} · "
        if not @others.is_empty() { "Thread {@page.thread.number} of {@subject.threads.size} · " }
        "Started {locale.moment_date(@page.started)}"
      </p>
    </hgroup>
  </div>
  if @inside is some(conversation) {
    <ConversationView thread_id={id} conversation={conversation}>
      <ParallelThreads others={@others}/>
    </ConversationView>
  } else {
    <div class="stack reading-width">
      <Door thread={@page.thread}/>
      <ParallelThreads others={@others}/>
      if @page.may_start_parallel { <ParallelForm thread_id={id}/> }
    </div>
  }
}
