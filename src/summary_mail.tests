import server/scenarios { Checkpoint }

// Each summary that they've been mailed, on one line, and with its links cut down to a thread's id.
pub fn summaries_to(name: Str, since: Checkpoint) -> List<Text> {
  since.outgoing_calls("MAIL {name}@example.com").map(sent => {
    lines = sent.body.lines().filter(line => not line.is_empty())
    lines.join(" | ").replace("| - ", "| ").replace("https://app.example/threads", "")
  })
}
