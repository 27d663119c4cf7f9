// Shows a piece of a file, such as a bad cell or another line's name, in a sentence on the page.

const most_quoted_characters = 40

// A cell can be as long as the file, and a notice has to fit on the screen.
pub fn cut_short(cell_text: Str) -> Text {
  start = cell_text.first_chars(most_quoted_characters)
  if start == cell_text { start } else { "{start}…" }
}

pub fn quoted(cell_text: Str) -> Text { "“{cut_short(cell_text)}”" }
