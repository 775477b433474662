// A parallel thread's request for advice, as it's shown inside the subject's other threads.
import icons { Icon }
import router
import widgets/toasts
import ../../src/advice
import ../../src/board { ListedThread }
import ../../src/threads

pub view RequestCard(thread: ListedThread) {
  fn join() {
    match await Server.threads.join(thread.id) {
      :admitted => router.push("/threads/{thread.id}")
      :shut_out => toasts.show("A rival got to thread {thread.number} first. Thanks for offering.")
    }
  }

  <section class="card stack request" aria-label="Advice wanted in thread {thread.number}">
    <h2><Icon name={icons.hand_helping}/>"Advice wanted in thread {thread.number}"</h2>
    <p>
      "A store has started a parallel thread on this subject. If you join, those inside will see your name, and your rivals will be kept out for good."
    </p>
    <p><strong>"Don't repeat what others have said here."</strong>" Their rivals may be there."</p>
    <div class="row">
      <button on.click={await join()}>"Join"</button>
      <button class="ghost" on.click={await Server.advice.decline(thread.id)}>
        "Not this one"
      </button>
    </div>
  </section>
}
