// The words of a summary. This is given no State, so it has only the lines to go on.
import unicode
import ./news { Line }

pub const subject = "Your news from No Rivals in the Thread"

const lines_shown = 20

pub fn write(lines: [Line], site_url: Href, stop_code: Str) -> Text {
  // A browser doesn't send what follows the # to any server, so the code stays out of access logs.
  stop_link: Href = "{site_url}/stop-summaries#{stop_code}"
  write_part("Replies", lines.filter(it => it.kind is :replies(_)), site_url)
    + write_part("Advice wanted", lines.filter(it => it.kind is :request), site_url)
    + write_part("New subjects", lines.filter(it => it.kind is :subject), site_url)
    + "To stop these summaries: {stop_link}\n"
}

fn write_part(heading: Str, lines: [Line], site_url: Href) -> Text {
  if lines.is_empty() { return "" }
  var text: Text = "{heading}\n"
  for line in lines[..min(lines.size, lines_shown)] {
    link: Href = "{site_url}/threads/{line.thread_id}"
    text.add("- {on_one_line(line.title)} ")
    if line.kind is :replies(it) { text.add("(thread {it.number}, {it.unread} unread) ") }
    text.add("{link}\n")
  }

  if lines.size > lines_shown { text.add("And {lines.size - lines_shown} more.\n") }
  text + "\n"
}

// A title can have any character in it, and mustn't pass for lines of the summary's own.
fn on_one_line(title: Str) -> Text {
  visible = unicode.split_where(title, c => "{c}".has_controls()).join(" ")
  unicode.words(visible).join(" ")
}
