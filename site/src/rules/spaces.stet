// Text that people type or copy can have spaces of many kinds, and some can't be seen.
import unicode

// `unicode.trim` would take line breaks too, and leave most of the spaces that have no width.
pub fn trim_spaces(text: Str) -> Str {
  unicode.trim_where(text, it => match it {
    '\r' | '\n' => false
    '\u{200b}'..='\u{200d}' | '\u{2060}' | '\u{feff}' => true
    else => it.is_space()
  })
}

expect trim_spaces(" \u{a0}Old\u{a0}Market\u{200b}\t") == "Old\u{a0}Market"
