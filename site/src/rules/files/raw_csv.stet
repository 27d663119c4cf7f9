// Mends a file's text, before the CSV reader sees it.
import csv
import ../spaces { trim_spaces }

const separators: List<csv.Separator> = [',', ';', '|', '\t']

// Tabs that pad the cells can mislead a guess, so the headings decide if they can.
pub fn separator_of(text: Str, columns: [Text]) -> csv.Separator {
  header = text.trim().cut('\n').0.trim().replace("\"", "").lower_ascii()
  separators.first_where(separator => {
    names = header.split(separator).list().map(heading => trim_spaces(heading))
    columns.all(name => names.has(name))
  }) else csv.guess_separator(text)
}

// CSV lets a cell in quotes run over several lines, so two stray quotes would hide the rows
// between. A text with such a cell is cut off just after the quote that's left open.
pub type Mended = whole(Text) | up_to_open_quote(Text)

// Trims every cell and heading. That can't wait for the CSV reader, which refuses spaces outside a
// cell's quotes, and takes a heading of spaces for a name.
pub fn mend(text: Str, separator: csv.Separator) -> Mended {
  var mended = "", copied = 0, start = 0, last_quote = 0, is_quoted = false
  for at, byte in text.bytes {
    if byte == '"' { (last_quote, is_quoted) = (at, not is_quoted) }
    ends_cell = byte is '\r' | '\n' or (byte == separator and not is_quoted)
    if not ends_cell { continue }
    if is_quoted {
      return :up_to_open_quote(mended + text[copied..start] + trim_spaces(text[start..=last_quote]))
    }

    trimmed = trim_cell(text[start..at])
    if trimmed.size < at - start {
      mended.add(text[copied..start] + trimmed)
      copied = at
    }

    start = at + 1
  }

  :whole(mended + text[copied..start] + trim_cell(text[start..]))
}

fn trim_cell(written: Str) -> Text {
  outer = trim_spaces(written)
  inner = outer.strip_prefix("\"")?.strip_suffix("\"") else return outer
  "\"{trim_spaces(inner)}\""
}
