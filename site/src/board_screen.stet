// The first screen, which lists every thread's title.
import ./layout { Shell }

view BoardScreen() at "/" in Shell {
  <h1>"Threads"</h1>
  <p class="empty">"Nobody has started a thread yet."</p>
}
