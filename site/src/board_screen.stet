// The first screen, which lists every subject without its authors.
import icons { Icon }
import locale
import extra/data_table/pagination { Pagination }
import widgets/relative_time { RelativeTime }
import ../../share/topics { Topic }
import ../../src/access { Standing }
import ../../src/advice
import ../../src/board { Filter, ListedSubject, Search }
import ./labels { StandingBadge, TopicIcon, TopicTile }
import ./layout { Shell }
import ./promises { OwnRivals }
import ./parallel { ThreadLinks }
import ../../src/account

view BoardScreen(
  edit search: Search = "",
  edit topic: Topic? = none,
  edit only_mine: Bool = false,
  edit only_requests: Bool = false,
  edit page: Int = 1,
) at "/" in Shell {
  live me = await Server.account.me()
  live found = await Server.board.list(
    Filter { search: @search, topic: @topic, only_mine: @only_mine, only_requests: @only_requests },
    @page,
  )
  live request_count = await Server.advice.count()
  live is_filtered = not @search.is_blank() or @topic is not none or @only_mine or @only_requests

  fn show(mine: Bool = false, requests: Bool = false) {
    @only_mine = mine
    @only_requests = requests
    @page = 1
  }

  fn turn_to(number: Int) {
    @page = number
    Window.scroll_to("subjects")
  }

  <header>
    <hgroup>
      <h1>"Threads"</h1>
      <p>"Titles never show who wrote them. Only the stores inside a thread can read it."</p>
    </hgroup>
    if not @me.is_coordinator {
      <a class="button primary" href="/threads/new"><Icon name={icons.plus}/>"Start a thread"</a>
    }
  </header>
  <div class="with-aside">
    <div class="stack">
      <div class="row board-search">
        <input
          type="search"
          aria-label="Search"
          placeholder={
            if @me.is_coordinator { "Search titles" } else { "Search titles and your threads" }
          }
          maxlength="200"
          value={edit @search}
          on.input={@page = 1}
        />
        if not @me.is_coordinator {
          <div class="segmented" role="group" aria-label="Which threads">
            <button aria-pressed={not @only_mine and not @only_requests} on.click={show()}>
              "All"
            </button>
            <button aria-pressed={@only_mine} on.click={show(mine: true)}>"Joined"</button>
            <button aria-pressed={@only_requests} on.click={show(requests: true)}>
              "Advice wanted "
              <span class="badge" class.unread={@request_count > 0}>"{@request_count}"</span>
            </button>
          </div>
        }
      </div>
      <TopicFilter
        chosen={@topic}
        on.choose={
          @topic = value
          @page = 1
        }
      />
      if @found.total == 0 {
        <p class="empty">
          if @is_filtered { "No threads match." } else { "Nobody has started a thread yet." }
        </p>
      } else {
        <ul id="subjects" class="subjects">
          for subject in @found.subjects { <SubjectRow subject={subject}/> }
        </ul>
      }
      if @found.page_count > 1 {
        <Pagination page={@found.page} page_count={@found.page_count} on.change={turn_to(value)}/>
      }
    </div>
    <aside class="stack">
      if @me.is_coordinator { <CoordinatorHelp/> } else { <OwnRivals/> }
    </aside>
  </div>
}

// Pressing the chosen topic again shows them all.
view TopicFilter(chosen: Topic?, on.choose: Topic?) {
  <div class="topics" role="group" aria-label="Topic">
    for topic in Topic.all {
      <button
        class="small"
        aria-pressed={chosen == topic}
        on.click={on.choose(if chosen == topic { none } else { topic })}
      >
        <TopicIcon topic={topic}/>{topic.label}
      </button>
    }
  </div>
}

view SubjectRow(subject: ListedSubject) {
  // The title leads to the thread that the reader is most likely to want.
  live best = subject.threads.min_by(thread => preference(thread.standing))?.id else subject.id

  <li>
    <TopicTile topic={subject.topic}/>
    <div class="about">
      <a class="title" href="/threads/{@best}">{subject.title}</a>
      <small class="muted">
        "{subject.topic.label} · "
        if subject.activity is some(activity) {
          <span class="post-count">{activity.posts.with_noun("post", "posts")}</span>
          " · Active "
          <RelativeTime at={activity.latest} is_past={true}/>
        } else {
          "Started {locale.moment_date(subject.started)}"
        }
      </small>
      if subject.threads.size > 1 { <ThreadLinks listed={subject.threads}/> }
    </div>
    if subject.threads is [only] { <StandingBadge thread={only}/> }
  </li>
}

table preference(standing: Standing) -> Int {
  :inside                 => 0
  :shut_out or :separated => 2
  else                    => 1
}

view CoordinatorHelp() {
  <section class="card stack">
    <h2>"You keep the door"</h2>
    <ol>
      <li><a href="/stores">"Add each store"</a>" in the group."</li>
      <li><a href="/rivalries">"Record the pairs"</a>" that compete."</li>
      <li>"Invite the owners, from their store's page."</li>
      <li>"Watch "<a href="/exclusions">"who gets shut out"</a>"."</li>
    </ol>
    <small class="muted">"You can see titles, but you can't read any thread."</small>
  </section>
}
