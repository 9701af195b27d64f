// Takes out of the team's text what shouldn't count: spacing, unseen characters and blank rows.
import csv
import unicode

pub fn trim_around_quotes(text: Str, separator: csv.Separator) -> Text {
  csv.repair(text, separator, csv.Leniency { trim_around_quotes: true })
}

pub fn next_filled_row(edit reader: csv.Reader) -> Bool {
  while reader.next() {
    if reader.row.any(cell => not tidy(cell).is_empty()) { return true }
  }

  false
}

// Gives one spelling to texts that differ only in spacing, unseen marks or how accents are stored.
pub fn tidy(text: Str) -> Text {
  // Most cells are one word of ASCII, which has nothing to tidy.
  if text.bytes.all(byte => byte is '!'..='~') { return text }

  seen = unicode.split_where(text, is_unseen).join("")
  unicode.nfc(unicode.words(seen).join(" "))
}

// These mark line breaks, direction or byte order, are controls, or can't be in an SVG. Joiners
// aren't here, since they change letters, and nor are the controls that count as spaces.
fn is_unseen(char: Char) -> Bool {
  char is '\u{ad}' | '\u{61c}' | '\u{200b}' | '\u{200e}' | '\u{200f}' | '\u{202a}'..='\u{202e}'
      | '\u{2060}' | '\u{2066}'..='\u{2069}' | '\u{feff}' | '\u{fffe}' | '\u{ffff}'
    or (char is '\u{0}'..='\u{1f}' | '\u{7f}'..='\u{9f}' and not char.is_space())
}
