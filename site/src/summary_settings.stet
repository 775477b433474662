// The part of an owner's account that's about their summary.
import editing { Draft }
import widgets/toasts
import ../../share/frequencies { Frequency }
import ../../share/topics { Topic }
import ../../src/summaries { Choices, Sending }

pub view ChoicesForm(choices: Choices) {
  var draft = Draft.of(choices)

  <form
    edits={edit @draft}
    key="choices"
    on.submit={
      await Server.summaries.choose(form)
      toasts.show("Your choices have been saved.", kind: :success)
    }
  >
    <fieldset>
      <legend>"How often"</legend>
      <div class="row">
        for frequency in Frequency.all {
          <label>
            <input type="radio" value={frequency.name} checked={edit @draft.frequency}/>
            {frequency.label}
          </label>
        }
      </div>
    </fieldset>
    <fieldset>
      <legend>"Topics to follow, for new subjects"</legend>
      <div class="row">
        for topic in Topic.all {
          <label>
            <input type="checkbox" value={topic.name} checked={edit @draft.topics}/>{topic.label}
          </label>
        }
      </div>
    </fieldset>
    <footer><button class="primary">"Save choices"</button></footer>
  </form>
}

pub view SendNow() {
  var answer: Sending? = none

  <div class="row">
    <button
      on.click={
        @answer = none
        @answer = await Server.summaries.send_now()
      }
    >
      "Send mine now"
    </button>
    <p role="status">
      match @answer {
        some(:on_its_way) => "Your summary is on its way."
        some(:no_news) => "There's no news."
        none => {}
      }
    </p>
  </div>
}
