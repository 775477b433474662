// What a summary's last link opens. Mail scanners open links too, so it waits for a press.
import router
import ../../src/summaries
import ./layout { Plain }

// The link is /stop-summaries#CODE. Opening a second one in the same tab changes only the code.
view StopSummaries() at "/stop-summaries" in Plain {
  var is_stopped = false

  <title>"Stop your summaries"</title>
  <h1>"Stop your summaries"</h1>
  if @is_stopped and router.fragment().is_empty() {
    <p role="status">"Your summaries have been stopped."</p>
  } else {
    <form
      class="card"
      on.submit={
        await Server.summaries.stop(router.fragment())
        @is_stopped = true
        router.replace("/stop-summaries")
      }
    >
      <p>"This sets your summary to Never. You can start it again on your Account screen."</p>
      <button class="primary">"Stop my summaries"</button>
    </form>
  }
}
