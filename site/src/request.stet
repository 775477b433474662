// Parallel threads' requests for advice, as they're shown inside the subject's other threads.
import icons { Icon }
import router
import widgets/toasts
import ../../src/advice
import ../../src/board { ListedThread }
import ../../src/threads

pub view RequestCard(asking: List<ListedThread>, promise: Str) {
  live is_single = asking.size == 1

  if asking.is_empty() { return }

  heading = if @is_single { "Advice wanted in thread {asking[0].number}" } else { "Advice wanted" }

  <section class="card stack request" aria-label={heading}>
    <h2><Icon name={icons.hand_helping}/>{heading}</h2>
    <p>
      if @is_single {
        "A store has started a parallel thread on this subject."
      } else {
        "Stores have started parallel threads on this subject."
      }
      " {promise}"
    </p>
    <p><strong>"Don't repeat what others have said here."</strong>" Their rivals may be there."</p>
    for thread in asking { <RequestRow thread={thread} is_named={not @is_single}/> }
  </section>
}

view RequestRow(thread: ListedThread, is_named: Bool) {
  fn join() {
    match await Server.threads.join(thread.id) {
      :admitted => router.push("/threads/{thread.id}")
      :shut_out => toasts.show("A rival got to thread {thread.number} first. Thanks for offering.")
    }
  }

  <div class="row" role="group" aria-label="Thread {thread.number}">
    if is_named { <span class="name">"Thread {thread.number}"</span> }
    <button on.click={await join()}>"Join"</button>
    <button class="ghost" on.click={await Server.advice.decline(thread.id)}>"Not this one"</button>
  </div>
}
