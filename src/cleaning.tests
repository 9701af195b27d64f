import markup

expect tidy(" De\u{301}ce\u{300}s\u{a0} 2") == "Décès 2"

fn fits_in_an_svg(char: Char) -> Bool {
  text = "{char}"
  held: Html = "{text}"
  char == '\u{fffd}' or not held.xml().contains("\u{fffd}")
}

test "every character counts in a name, but for direction, controls and what an SVG can't hold" {
  directions = unicode.property_ranges("Bidi_Control") else panic("that's a property")
  var wrong = List<Text>()
  for code in 0..=0x10_ffff {
    char = Char.of(u32(code)) else continue
    is_unseen_mark = char is '\u{ad}' | '\u{200b}' | '\u{2060}' | '\u{feff}'
      or directions.chunks(2).any(range => range[0] <= code <= range[1])
      or unicode.category(char) == :control
      or not fits_in_an_svg(char)
    due = if char.is_space() {
      "1 7"
    } else if is_unseen_mark {
      "17"
    } else {
      unicode.nfc("1{char}7")
    }

    if tidy("1{char}7") != due { wrong.push(code.hex(4)) }
  }

  expect wrong == []
}
