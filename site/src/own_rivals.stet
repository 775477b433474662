// Reminds an owner whom they're kept apart from, before they join or write.
import icons { Icon }
import ../../src/account

pub view OwnRivals() {
  live rivals = Server.account.my_rivals()

  <section class="card stack own-rivals">
    <h2>"You'll never meet"</h2>
    if @rivals is some(labels) {
      if labels.is_empty() {
        <p>"No rivals are recorded for your store, so any store may join your threads."</p>
      }
      <ul class="plain-list">
        for i, label in labels key i { <li><Icon name={icons.fence}/>{label}</li> }
      </ul>
    }
    <small class="muted">"Is a competitor missing? Tell your coordinator before you write."</small>
  </section>
}
