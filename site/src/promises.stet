// All that an owner is promised about keeping their rivals out. A former rival can join a new
// thread, so each promise has a second wording, for a store that has one.
import icons { Icon }
import ../../src/account { Rivals }

// The words on a thread's screen. A warning goes in a paragraph of its own, after its promise.
pub data Promises {
  join: Text,
  join_again: Text,
  join_warning: Text?,
  request: Text,
  reply: Text,
  leave: Text,
  parallel: Text,
  parallel_warning: Text?,
}

const usual = Promises {
  join: "You'll get in unless one of your rivals has been here. The stores inside will see your name, and your rivals will be kept out for good, even if you leave.",
  join_again: "What you wrote is still there, so your rivals are still kept out.",
  join_warning: none,
  request: "If you join, those inside will see your name, and your rivals will be kept out for good.",
  reply: "Stores that join later will see this too, but never your rivals.",
  leave: "Nobody at your store will be able to read it. Your posts stay, so your rivals are still kept out.",
  parallel: "It's listed under the same title, without your name, and this time it's your rivals who are kept out.",
  parallel_warning: none,
}

const former_limit = "kept out only of threads started before the rivalry ended"

// This lists every field, so that a new promise won't compile until it allows for former rivals.
pub fn promises_for(rivals: Rivals) -> Promises {
  if rivals.former.is_empty() { return usual }

  join_warning = "A former rival can also shut you out of an older thread. It's {former_limit}."
  Promises {
    join: usual.join,
    join_again: usual.join_again,
    join_warning,
    request: "{usual.request} {join_warning}",
    reply: "{usual.reply} A former rival is {former_limit}.",
    leave: "{usual.leave} A former rival is {former_limit}.",
    parallel: "It's listed under the same title, without your name, and only your present rivals are kept out.",
    parallel_warning: "A former rival can join it, even one that kept you out here.",
  }
}

// Reminds an owner whom they're kept apart from, before they join or write.
pub view OwnRivals() {
  live rivals = Server.account.my_rivals()

  <section class="card stack own-rivals">
    <h2>"You'll never meet"</h2>
    if @rivals is some(rivals) {
      if rivals.present.is_empty() {
        <p>
          if rivals.former.is_empty() {
            "No rivals are recorded for your store, so any store may join your threads."
          } else {
            "Your store has no rivals now, so any store may join a thread that you start."
          }
        </p>
      }
      <ShopList labels={rivals.present}/>
      if not rivals.former.is_empty() {
        <div class="stack former">
          <h2>"Former rivals"</h2>
          <p>"They're {former_limit}."</p>
          <ShopList labels={rivals.former}/>
        </div>
      }
    }
    <small class="muted">"Is a competitor missing? Tell your coordinator before you write."</small>
  </section>
}

view ShopList(labels: List<Text>) {
  <ul class="plain-list">
    for i, label in labels key i { <li><Icon name={icons.fence}/>{label}</li> }
  </ul>
}
