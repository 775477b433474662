// Reads what the server has mailed. Each person's address is their name at example.com.
import server/scenarios { Checkpoint, TestClient, becomes_true, checkpoint, last_as_reply, wait }
import ../summaries

// Returns the code in the newest mail to them, which starts with that or with a link that ends in
// it.
pub fn mailed_code(name: Str, since: Checkpoint) -> Text {
  to_them: Text = "MAIL {name.lower_ascii()}@example.com"
  expect becomes_true(20s, () => not since.outgoing_calls(to_them).is_empty())
  line = copy last_as_reply(since.outgoing_calls(to_them)).body.lines()[0]
  Text(line.cut('#').1 else line)
}

// ## Summaries

// Presses "Send mine now", and gives the summary, or "" if they're told that there's no news.
pub fn ask(owner: TestClient, name: Str) -> Text {
  since = checkpoint()
  answer = owner.send(Server.summaries.send_now())
  wait(2s)
  mailed = summaries_to(name, since)
  expect mailed.size == if answer is :on_its_way { 1 } else { 0 }
  mailed.join("")
}

// Each summary that they've been mailed, on one line. Its links are cut down to a thread's id, and
// the last is left out.
pub fn summaries_to(name: Str, since: Checkpoint) -> List<Text> {
  since.outgoing_calls("MAIL {name}@example.com").map(sent => {
    lines = sent.body.lines().filter(line => not line.is_empty())
    expect lines.last()?.starts_with("To stop these summaries: https://app.example/") == true
    lines[..lines.size - 1].join(" | ")
      .replace("| - ", "| ")
      .replace("https://app.example/threads", "")
  })
}

// Every mail to anyone, each after its owner's name.
pub fn all_summaries(since: Checkpoint) -> List<Text> {
  names = ["ann", "bo", "cal", "cy", "di"]
  mailed = names.flat_map(name => summaries_to(name, since).map(text => "{name}: {text}"))
  expect mailed.size == since.outgoing_calls("MAIL").size
  mailed
}

// The address that their first summary ends with.
pub fn stop_link(name: Str, since: Checkpoint) -> Text {
  body = copy since.outgoing_calls("MAIL {name}@example.com")[0].body
  (body.cut_text("summaries: https://app.example").1 else panic("it has no such link")).trim()
}

// The code at the end of that address.
pub fn mailed_stop_code(name: Str, since: Checkpoint) -> Text {
  Text(stop_link(name, since).cut('#').1 else never)
}

// All that's mailed from now until 7:01 on that day. None of it may come before 7:00.
pub fn round_on(weekday: Day) -> List<Text> {
  since = checkpoint()
  wait_until(weekday, 6, 59)
  wait(59s)
  expect all_summaries(since) == []
  wait(61s)
  all_summaries(since)
}

pub type Day = mon | tue | wed | thu | fri | sat | sun

// Waits until it's next that time, in UTC.
pub fn wait_until(weekday: Day, hours: Int, minutes: Int) {
  since_monday = Duration.from_ms(checkpoint().at) + 24h * 3  // 1970 began on a Thursday.
  ahead = 24h * Int(weekday) + 1h * hours + 1m * minutes - since_monday
  wait(Duration.from_ms(ahead.ms().floor_mod((24h * 7).ms())))
}
