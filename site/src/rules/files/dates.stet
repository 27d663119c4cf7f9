// Checks that a file with a `date` column holds only one day.
import ../quoting { quoted }
import ../taps { Minute }
import ./tap_row { Unreadable }

// Some files date a tap after midnight by the calendar, and some by the day that it belongs to.
pub table DayPart | label: Str {
  daytime         | "from 04:00 to 23:59"
  small_hours     | "after midnight"
}

// `dates` has the first date that each part of the day was given.
pub fn check_date(date: Str, minute: Minute, edit dates: Map<DayPart, Text>) {
  part: DayPart = if minute < 24 * 60 { :daytime } else { :small_hours }
  first = dates.get_or_insert(part, date)
  if date != first {
    fail Unreadable {
      reason: "its date is {quoted(date)}, but earlier rows {part.label} have {quoted(first)}. "
        + "A file can hold only one day.",
    }
  }
}
