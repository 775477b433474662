// What someone sees of a thread that their store isn't in.
import icons { Icon }
import ../../src/board { ListedThread }
import ../../src/threads
import ./promises { Promises }

pub view Door(thread: ListedThread, promises: Promises) {
  <section
    class="card door"
    class.locked={thread.standing is :shut_out | :separated}
    aria-live="polite"
  >
    match thread.standing {
      :onlooker => {
        <Icon name={icons.eye_off}/>
        <h2>"Only the stores inside can read this"</h2>
        <p>"That goes for coordinators too. It's why owners can speak freely."</p>
      }
      :outside | :inside => {
        <Icon name={icons.door_closed}/>
        <h2>"Join to read this thread"</h2>
        <p>{promises.join}</p>
        if promises.join_warning is some(warning) { <p>{warning}</p> }
        <JoinButton id={thread.id} label="Join"/>
      }
      :left => {
        <Icon name={icons.door_open}/>
        <h2>"Your store has left this thread"</h2>
        <p>{promises.join_again}</p>
        if promises.join_warning is some(warning) { <p>{warning}</p> }
        <JoinButton id={thread.id} label="Join again"/>
      }
      :shut_out => {
        <Icon name={icons.lock}/>
        <h2>"A rival got here first"</h2>
        <p>
          "A store that competes with you, or did when this began, has been in this thread. Nobody inside sees that you asked. The coordinator does, unless your store was then inside another thread on this subject."
        </p>
      }
      :separated => {
        <Icon name={icons.lock}/>
        <h2>"This thread is now closed to your store"</h2>
        <p>
          "The coordinator has recorded a rivalry between you and a store that was here with you. Neither of you can read it any more."
        </p>
      }
    }
  </section>
}

// Whatever the answer is, the screen's query then runs again and shows it.
view JoinButton(id: Int, label: Str) {
  <button class="primary" on.click={_ = await Server.threads.join(id)}>{label}</button>
}
