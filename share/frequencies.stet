// How often an owner gets a summary. The case's name is saved, so don't rename one.
pub table Frequency | label: Str {
  daily             | "Daily"
  mondays           | "Mondays"
  off               | "Never"
}
