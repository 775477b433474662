// How far back the coordinator's report can look.
pub table Period | label: Str | days: Int? {
  month          | "30 days"  | 30
  quarter        | "90 days"  | 90
  all_time       | "All time" | none
}

pub fn Period.covers(self, at: Moment, now: Moment) -> Bool {
  days = @days else return true
  now - at <= 24h * days
}
