// What a thread can be about. The case's name is saved, so don't rename one.
pub table Topic | label: Str {
  staffing      | "Staffing"
  displays      | "Displays"
  slow_stock    | "Slow stock"
  suppliers     | "Suppliers"
  marketing     | "Marketing"
  back_office   | "Back office"
}
