// Where an owner starts a thread on a new subject.
import router
import ../../share/topics { Topic }
import ../../src/threads
import ./layout { Shell }
import ./promises { OwnRivals }
import ./parts { BackLink, FormButtons }

view NewThreadScreen() at "/threads/new" in Shell {
  <title>"Start a thread"</title>
  <BackLink href="/">"All threads"</BackLink>
  <header><h1>"Start a thread"</h1></header>
  <div class="with-aside">
    <NewThreadForm/>
    <aside><OwnRivals/></aside>
  </div>
}

view NewThreadForm() {
  <form
    class="card"
    on.submit={
      id = await Server.threads.start(form)
      router.replace("/threads/{id}")
    }
  >
    <div>
      <label>
        "Title"
        <input name="title" aria-label="Title" required autocomplete="off" autofocus/>
        <small>
          "Everyone sees this, including your rivals. Leave out anything that would give you away."
        </small>
      </label>
    </div>
    <label>
      "Topic"
      <select name="topic">
        for topic in Topic.all { <option value={topic}>{topic.label}</option> }
      </select>
    </label>
    <div>
      <label>
        "First post"
        <textarea name="text" aria-label="First post" style.min-height="10rem" required></textarea>
        <small>"Only the stores that are let in can read this, and see that it's yours."</small>
      </label>
    </div>
    <FormButtons accept="Start thread" on.cancel={router.push("/")}/>
  </form>
}
