// Which stores are rivals, and so who may sit in which thread.
part of state

// Two stores have one key whichever is named first, so a rivalry always goes both ways.
pub fn pair(one: Str, other: Str) -> (Text, Text) {
  if one < other { (one, other) } else { (other, one) }
}

pub fn State.record_rivalry(edit self, one: Str, other: Str, note: Note, now: Moment) {
  @rivalries.put(pair(one, other), Rivalry { note, since: now })
}
