const right_to_left_scripts =
  "Adlm Arab Armi Avst Chrs Cprt Elym Gara Hatr Hebr Hung Khar Lydi Mand "
    + "Mani Mend Merc Mero Narb Nbat Nkoo Orkh Ougr Palm Phli Phlp Phnx Prti Rohg Samr Sarb Sidt Sogd "
    + "Sogo Syrc Thaa Yezi"

test "a letter runs from right to left just if its script does" {
  var wrong = List<Text>()
  for code in 0..=0x10_ffff {
    char = Char.of(u32(code)) else continue

    // Arabic's stroke for stretching a word is a letter that several such scripts share.
    is_due = unicode.is_letter(char)
      and (right_to_left_scripts.contains(unicode.script(char).label) or char == '\u{640}')
    if is_right_to_left("{char}") != is_due { wrong.push(code.hex(4)) }
  }

  expect wrong == []
}

test "a name that wraps is isolated on each of its lines" {
  var lines = "a {isolated("א\nב\nג")}, {isolated("b ד")}\nc".lines().map(line => "{line}")
  isolate_each_line(edit lines)
  expect lines == ["a {isolated("א")}", isolated("ב"), "{isolated("ג")}, b ד", "c"]
}
