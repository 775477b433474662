// The other threads on a subject, and the form that adds one.
import router
import ../../src/board { ListedThread }
import ../../src/threads
import ./labels { StandingBadge }
import ./promises { Promises }

pub view ThreadLinks(listed: List<ListedThread>) {
  <ul class="thread-links">
    for thread in listed {
      <li>
        <a href="/threads/{thread.id}">
          "Thread {thread.number} " <StandingBadge thread={thread}/>
        </a>
      </li>
    }
  </ul>
}

pub view ParallelThreads(others: List<ListedThread>) {
  if others.is_empty() { return }
  <section class="card stack">
    <h2>"Also on this subject"</h2>
    <ThreadLinks listed={others}/>
  </section>
}

pub view ParallelForm(thread_id: Int, promises: Promises) {
  <form
    class="card"
    key={thread_id}
    on.submit={
      id = await Server.threads.start_parallel(thread_id, form)
      router.push("/threads/{id}")
    }
  >
    <hgroup>
      <h2>"Start a parallel thread"</h2>
      <p>{promises.parallel}</p>
    </hgroup>
    if promises.parallel_warning is some(warning) { <p class="alert warning">{warning}</p> }
    <div><label>"First post" <textarea name="text" rows="4" required></textarea></label></div>
    <footer><button class="primary">"Start parallel thread"</button></footer>
  </form>
}
