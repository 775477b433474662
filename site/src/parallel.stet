// The other threads on a subject, and the form that adds one.
import router
import ../../src/board { ListedThread }
import ../../src/threads
import ./labels { StandingBadge }

pub view ThreadLinks(listed: List<ListedThread>) {
  <ul class="thread-links">
    for thread in listed {
      <li>
        <a href="/threads/{thread.id}">
          "Thread {thread.number} " <StandingBadge thread={thread}/>
        </a>
      </li>
    }
  </ul>
}

pub view ParallelThreads(others: List<ListedThread>) {
  if others.is_empty() { return }
  <section class="card stack">
    <h2>"Also on this subject"</h2>
    <ThreadLinks listed={others}/>
  </section>
}

pub view ParallelForm(thread_id: Int, has_former_rival: Bool) {
  <form
    class="card"
    key={thread_id}
    on.submit={
      id = await Server.threads.start_parallel(thread_id, form)
      router.push("/threads/{id}")
    }
  >
    <hgroup>
      <h2>"Start a parallel thread"</h2>
      <p>
        "It's listed under the same title, without your name, and "
        if has_former_rival {
          "only your present rivals are kept out."
        } else {
          "this time it's your rivals who are kept out."
        }
      </p>
    </hgroup>
    if has_former_rival {
      <p class="alert warning">"A former rival can join it, even one that kept you out here."</p>
    }
    <div><label>"First post" <textarea name="text" rows="4" required></textarea></label></div>
    <footer><button class="primary">"Start parallel thread"</button></footer>
  </form>
}
