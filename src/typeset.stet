// Measures and wraps labels. An SVG can't wrap text itself, so this uses the widths that Arial,
// Helvetica and Liberation Sans share.
import unicode
import unicode/wrapping

pub table Font | size: Int | line_height: Int | is_bold: Bool {
  body         | 12        | 14               | false
  strong       | 12        | 14               | true
  title        | 17        | 22               | true
}

// These are in thousandths of the font's size, for the characters from the space to the tilde.
const regular_widths: [Int; 95] = [
  278, 278, 355, 556, 556, 889, 667, 191, 333, 333, 389, 584, 278, 333, 278, 278, 556, 556, 556,
  556, 556, 556, 556, 556, 556, 556, 278, 278, 584, 584, 584, 556, 1015, 667, 667, 722, 722, 667,
  611, 778, 722, 278, 500, 667, 556, 833, 722, 778, 667, 778, 722, 667, 611, 722, 667, 944, 667,
  667, 611, 278, 278, 278, 469, 556, 333, 556, 556, 500, 556, 556, 278, 556, 556, 222, 222, 500,
  222, 833, 556, 556, 556, 556, 333, 500, 278, 556, 500, 722, 500, 500, 500, 334, 260, 334, 584,
]

const bold_widths: [Int; 95] = [
  278, 333, 474, 556, 556, 889, 722, 238, 333, 333, 389, 584, 278, 333, 278, 278, 556, 556, 556,
  556, 556, 556, 556, 556, 556, 556, 333, 333, 584, 584, 584, 611, 975, 722, 722, 722, 722, 667,
  611, 778, 722, 278, 556, 722, 611, 833, 722, 778, 667, 778, 722, 667, 611, 722, 667, 944, 667,
  667, 611, 333, 278, 333, 584, 556, 333, 556, 611, 556, 611, 556, 333, 611, 611, 278, 278, 556,
  278, 889, 611, 611, 611, 611, 389, 556, 333, 611, 556, 778, 556, 556, 500, 389, 280, 389, 584,
]

// These are wider than the estimate for their kind, in bold at least.
const wide_characters: List<(Text, Int)> = [
  ("ìíîïĩīĭ", 278),
  ("ľť", 479),
  ("ďπψмъ", 766),
  ("æωфшщыю", 889),
  ("œљњ", 969),
  ("ЉЊШЩЮ₧№☺☻", 1115),
]

pub fn Font.width(self, text: Str) -> Int { @fine_width(text).ceil_div(1000) }

fn Font.fine_width(self, text: Str) -> Int {
  unicode.nfc(text).char_list().sum(char => @char_width(char)) * @size
}

// Beyond ASCII, this is an estimate that errs on the wide side.
fn Font.char_width(self, char: Char) -> Int {
  if char is ' '..='~' {
    return if @is_bold { bold_widths[Int(char) - 32] } else { regular_widths[Int(char) - 32] }
  }

  for (chars, width) in wide_characters {
    if chars.contains("{char}") { return width }
  }

  // An accented letter is measured as its base letter.
  parts = unicode.nfd("{char}").char_list()
  if parts[0] != char { return parts.sum(each => @char_width(each)) }

  match unicode.char_width(char) {
    0 => 0
    1 => if unicode.is_lower(char) { 720 } else { 1000 }
    else => 1250
  }
}

pub fn Font.widest_word(self, text: Str) -> Int {
  text.words().map(word => @width(word)).max() else 0
}

// Breaks at spaces, and inside a word only if that's too wide for a line of its own.
pub fn Font.wrap(self, text: Str, max_width: Int) -> List<Text> {
  rows = wrapping.at_spaces(text, F64(max_width * 1000), word => F64(@fine_width(word)))
  rows.flat_map(row => @split(row, max_width))
}

fn Font.split(self, row: Str, max_width: Int) -> List<Text> {
  var pieces: List<Text> = [""], used = 0
  for grapheme in unicode.graphemes(row) {
    width = @fine_width(grapheme)
    if used > 0 and used + width > max_width * 1000 {
      pieces.push("")
      used = 0
    }

    pieces[pieces.size - 1].add(grapheme)
    used += width
  }

  pieces
}
