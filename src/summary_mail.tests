import server/scenarios { Checkpoint }

// Each summary that they've been mailed, on one line. Its links are cut down to a thread's id, and
// the last is left out.
pub fn summaries_to(name: Str, since: Checkpoint) -> List<Text> {
  since.outgoing_calls("MAIL {name}@example.com").map(sent => {
    lines = sent.body.lines().filter(line => not line.is_empty())
    expect lines.last()?.starts_with("To stop these summaries: https://app.example/") == true
    lines[..lines.size - 1].join(" | ")
      .replace("| - ", "| ")
      .replace("https://app.example/threads", "")
  })
}

// Every mail to anyone, each after its owner's name.
pub fn all_summaries(since: Checkpoint) -> List<Text> {
  names = ["ann", "bo", "cal", "cy", "di"]
  mailed = names.flat_map(name => summaries_to(name, since).map(text => "{name}: {text}"))
  expect mailed.size == since.outgoing_calls("MAIL").size
  mailed
}

// The address that their first summary ends with.
pub fn stop_link(name: Str, since: Checkpoint) -> Text {
  body = copy since.outgoing_calls("MAIL {name}@example.com")[0].body
  (body.cut_text("summaries: https://app.example").1 else panic("it has no such link")).trim()
}
