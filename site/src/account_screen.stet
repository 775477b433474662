// A user's own account.
import ../../src/account
import ../../src/summaries
import ./layout { Field, Shell }
import ./summary_settings { ChoicesForm, SendNow }

view AccountScreen() at "/account" in Shell {
  live me = await Server.account.me()
  live choices = await Server.summaries.choices()
  live can_mail = await Server.summaries.can_mail()
  var is_changed = false

  <title>"Your account"</title>
  <hgroup>
    <h1>"Your account"</h1>
    <p>
      if @me.shop_name is some(shop_name) { "{@me.name}, of {shop_name}" } else { {@me.name} }
    </p>
  </hgroup>
  if not @can_mail {
    <p class="alert warning reading-width">
      "This site isn't set up for mail, so no summaries are sent."
    </p>
  }
  if @choices is some(choices) {
    <section class="card stack reading-width">
      <hgroup>
        <h2>"Your summary by email"</h2>
        <p>"It lists replies, requests for advice and new subjects, by their titles alone."</p>
      </hgroup>
      <ChoicesForm choices={choices}/>
      if @can_mail { <SendNow/> }
    </section>
  }
  <form
    class="card reading-width"
    on.submit={
      @is_changed = false
      await Server.account.change_password(form)
      form.reset()
      @is_changed = true
    }
  >
    <Field
      label="Current password"
      name="old_password"
      type="password"
      required
      autocomplete="current-password"
    />
    <Field
      label="New password"
      name="new_password"
      type="password"
      required
      autocomplete="new-password"
    />
    <button class="primary">"Change password"</button>
    <p role="status">
      if @is_changed { "Your password has been changed." }
    </p>
  </form>
}
