// One thread. Those inside get its conversation, and everyone else gets its door.
import editing { Draft }
import locale
import ../../src/account
import ../../src/board { ListedSubject }
import ../../src/posts
import ../../src/threads
import ./conversation { ConversationView, LeaveButton }
import ./door { Door }
import ./labels { TopicTile }
import ./layout { Field, Shell }
import ./parallel { ParallelForm, ParallelThreads }
import ./parts { BackLink, FormButtons, FormDialog }
import ./promises { OwnRivals, promises_for }
import ./request { RequestCard }

view ThreadScreen(id: Int) at "/threads/{id}" in Shell {
  live page = await Server.threads.page(id)
  live inside = await Server.posts.conversation(id)
  live rivals = await Server.account.my_rivals()
  live promised = promises_for(@rivals)
  live subject = @page.subject
  live others = @subject.threads.filter(thread => thread.id != id)

  <title>{@subject.title}</title>
  <BackLink href="/">"All threads"</BackLink>
  <div class="thread-heading">
    <TopicTile topic={@subject.topic}/>
    <hgroup>
      <h1>{@subject.title}</h1>
      <p>
        "{@subject.topic.label} · "
        if not @others.is_empty() { "Thread {@page.thread.number} of {@subject.threads.size} · " }
        "Started {locale.moment_date(@page.started)}"
      </p>
    </hgroup>
    if @page.thread.standing is :onlooker { <RewordButton id={id} subject={@subject}/> }
  </div>
  if @inside is some(conversation) {
    <RequestCard
      asking={@others.filter(thread => @subject.requests.has(thread.id))}
      promise={@promised.request}
    />
    <ConversationView thread_id={id} conversation={conversation} reply_promise={@promised.reply}>
      <ParallelThreads others={@others}/>
      <LeaveButton thread_id={id} promise={@promised.leave}/>
    </ConversationView>
  } else {
    <div class="with-aside">
      <div class="stack">
        // A link can lead straight here, past the request and its warning.
        if @subject.requests.has(id) {
          <p class="alert warning">
            "This thread wants advice. Don't repeat what others have said in yours."
          </p>
        }
        <Door thread={@page.thread} promises={@promised}/>
        if @page.may_start_parallel {
          <ParallelForm thread_id={id} promises={@promised}/>
        }
      </div>
      <aside class="stack">
        <ParallelThreads others={@others}/>
        // Beside a refusal, this list would seem to point at someone.
        if @page.thread.standing is :outside | :left { <OwnRivals/> }
      </aside>
    </div>
  }
}

view RewordButton(id: Int, subject: ListedSubject) {
  var is_open = false

  <button class="end" on.click={@is_open = true}>"Reword title"</button>
  if @is_open {
    <RewordDialog id={id} subject={subject} on.close={@is_open = false}/>
  }
}

view RewordDialog(id: Int, subject: ListedSubject, on.close) {
  var draft = Draft.of(subject.title)

  <FormDialog title="Reword this title" on.close={on.close()}>
    <form
      edits={edit @draft}
      key={id}
      on.submit={
        await Server.threads.reword(id, form)
        await on.close()
      }
    >
      <p class="muted">"Everyone sees titles, so take out anything that gives a store away."</p>
      <Field label="Title" value={edit @draft} required autofocus/>
      <FormButtons accept="Save" on.cancel={on.close()}/>
    </form>
  </FormDialog>
}
