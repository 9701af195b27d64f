// Tells which of the team's names run from right to left, and marks them inside other text.
import unicode

// A name goes by its first letter. These are the blocks that Unicode keeps for such scripts.
pub fn is_right_to_left(name: Str) -> Bool {
  first = name.chars.first_where(char => unicode.is_letter(char)) else return false
  first is '\u{590}'..='\u{8ff}' | '\u{fb1d}'..='\u{fdff}' | '\u{fe70}'..='\u{feff}'
    | '\u{10800}'..='\u{10fff}' | '\u{1e800}'..='\u{1efff}'
}

// What's between these runs from right to left. A name never has them, since it's been tidied.
const opening = "\u{2067}"
const closing = "\u{2069}"

// Keeps a name's direction inside a sentence that runs from left to right.
pub fn isolated(name: Str) -> Text {
  if is_right_to_left(name) { "{opening}{name}{closing}" } else { name }
}

// Each line is drawn by itself, so an isolated name that wraps has to be marked on each.
pub fn isolate_each_line(edit lines: List<Text>) {
  for at in 1..lines.size {
    if lines[at - 1].count(opening) > lines[at - 1].count(closing) {
      lines[at - 1].add(closing)
      lines[at].insert(0, opening)
    }
  }
}
