// Figures, as the page says them.
import ./rules/taps { clock_time }

// Only all of something is 100%, and only none of it is 0%, so a few unknown rides never round
// away.
pub fn percent(part: Int, whole: Int) -> Text {
  if part == 0 { return "0%" }
  if part == whole { return "100%" }
  rounded = (200 * part + whole) / (2 * whole)
  if rounded == 0 { "<1%" } else if rounded == 100 { ">99%" } else { "{rounded}%" }
}

// How long to draw a bar, in percent of the longest.
pub fn share(part: Int, whole: Int) -> F64 {
  if whole == 0 { 0.0 } else { 100.0 * F64(part) / F64(whole) }
}

pub fn hour_span(hour: Int) -> Text { "{clock_time(hour * 60)}–{clock_time(hour * 60 + 59)}" }

expect percent(0, 0) == "0%" and percent(2, 3) == "67%" and percent(3, 3) == "100%"
expect percent(1, 1000) == "<1%" and percent(999, 1000) == ">99%"
expect hour_span(8) == "08:00–08:59" and hour_span(24) == "00:00–00:59"
