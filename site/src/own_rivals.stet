// Reminds an owner whom they're kept apart from, before they join or write.
import icons { Icon }
import ../../src/account

// Where a store has a former rival, one of these follows each promise to keep its rivals out.
pub const former_limit =
  "A former rival is kept out only of threads started before the rivalry ended."

pub const join_warning = "A former rival can also shut you out of an older thread. It's kept out only of threads started before the rivalry ended."

pub view OwnRivals() {
  live rivals = Server.account.my_rivals()

  <section class="card stack own-rivals">
    <h2>"You'll never meet"</h2>
    if @rivals is some(rivals) {
      if rivals.present.is_empty() {
        <p>
          if rivals.former.is_empty() {
            "No rivals are recorded for your store, so any store may join your threads."
          } else {
            "Your store has no rivals now, so any store may join a thread that you start."
          }
        </p>
      }
      <ShopList labels={rivals.present}/>
      if not rivals.former.is_empty() {
        <div class="stack former">
          <h2>"Former rivals"</h2>
          <p>"They're kept out only of threads started before the rivalry ended."</p>
          <ShopList labels={rivals.former}/>
        </div>
      }
    }
    <small class="muted">"Is a competitor missing? Tell your coordinator before you write."</small>
  </section>
}

view ShopList(labels: List<Text>) {
  <ul class="plain-list">
    for i, label in labels key i { <li><Icon name={icons.fence}/>{label}</li> }
  </ul>
}
