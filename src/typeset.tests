import ./test_helpers/font_widths

expect Font.body.width("1,000") == 31
expect Font.body.width("Décès") == Font.body.width("Deces")
expect Font.strong.width("ill") > Font.body.width("ill")
expect Font.body.wrap("Moved out of the study area", 90) == ["Moved out of the", "study area"]
expect Font.body.wrap("a WWWWW", 36) == ["a", "WWW", "WW"]
expect Font.body.wrap("転居のため", 45) == ["転居の", "ため"]

table Piece | text: Str {
  space     | " "
  narrow    | "ill"
  wide      | "WWWWWW"
  accented  | "e\u{301}"
  ideograph | "転"
}

type Width = Int where 25 <= it <= 200

test "wrapping loses no letter, and every line fits" (
  pieces: List<Piece>,
  width: Width,
  font: Font,
) {
  text = pieces.map(piece => piece.text).join("")
  lines = font.wrap(text, width)
  expect lines.join("").replace(" ", "") == text.replace(" ", "")
  expect lines.all(line => font.width(line) <= width and not line.starts_with("\u{301}"))
}

// In Arial, each of these is 0.944 of the font's size wide, so only eight fit.
expect Font.body.wrap("œ".repeat(11), 100)[0].char_count() == 8

test "ASCII is measured exactly, and no character is wider than it's measured" {
  font = each(Font.all)
  var wrong = ""
  for (width, chars) in if font.is_bold { font_widths.bold } else { font_widths.regular } {
    for char in chars.chars {
      spare = font.fine_width("{char}") - width * font.size
      if spare < 0 or (spare > 0 and char is ' '..='~') { wrong.push_char(char) }
    }
  }

  expect wrong == ""
}
