// What someone sees of a thread that their store isn't in.
import icons { Icon }
import ../../src/board { ListedThread }
import ../../src/threads
import ./own_rivals { join_warning }

pub view Door(thread: ListedThread, has_former_rival: Bool) {
  <section
    class="card door"
    class.locked={thread.standing is :shut_out | :separated}
    aria-live="polite"
  >
    match thread.standing {
      :onlooker => {
        <Icon name={icons.eye_off}/>
        <h2>"Only the stores inside can read this"</h2>
        <p>"That goes for coordinators too. It's why owners can speak freely."</p>
      }
      :outside | :inside => {
        <Icon name={icons.door_closed}/>
        <h2>"Join to read this thread"</h2>
        <p>
          "You'll get in unless one of your rivals has been here. The stores inside will see your name, and your rivals will be kept out for good, even if you leave."
        </p>
        if has_former_rival { <p>{join_warning}</p> }
        <JoinButton id={thread.id} label="Join"/>
      }
      :left => {
        <Icon name={icons.door_open}/>
        <h2>"Your store has left this thread"</h2>
        <p>"What you wrote is still there, so your rivals are still kept out."</p>
        if has_former_rival { <p>{join_warning}</p> }
        <JoinButton id={thread.id} label="Join again"/>
      }
      :shut_out => {
        <Icon name={icons.lock}/>
        <h2>"A rival got here first"</h2>
        <p>
          "A store that competes with you, or did when this began, has been in this thread. Nobody inside sees that you asked. The coordinator does, unless your store was then inside another thread on this subject."
        </p>
      }
      :separated => {
        <Icon name={icons.lock}/>
        <h2>"This thread is now closed to your store"</h2>
        <p>
          "The coordinator has recorded a rivalry between you and a store that was here with you. Neither of you can read it any more."
        </p>
      }
    }
  </section>
}

// Whatever the answer is, the screen's query then runs again and shows it.
view JoinButton(id: Int, label: Str) {
  <button class="primary" on.click={_ = await Server.threads.join(id)}>{label}</button>
}
