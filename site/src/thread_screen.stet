// One thread. Those inside get its conversation, and everyone else gets its door.
import locale
import ../../src/threads
import ./conversation { ConversationView }
import ./door { Door }
import ./labels { TopicTile }
import ./layout { Shell }
import ./parts { BackLink }

view ThreadScreen(id: Int) at "/threads/{id}" in Shell {
  live page = await Server.threads.page(id)
  live subject = @page.subject

  <title>{@subject.title}</title>
  <BackLink href="/">"All threads"</BackLink>
  <div class="thread-heading">
    <TopicTile topic={@subject.topic}/>
    <hgroup>
      <h1>{@subject.title}</h1>
      <p>"{@subject.topic.label} · Started {locale.moment_date(@page.started)}"</p>
    </hgroup>
  </div>
  if @page.conversation is some(conversation) {
    <ConversationView thread_id={id} conversation={conversation}/>
  } else {
    <Door thread={@page.thread}/>
  }
}
