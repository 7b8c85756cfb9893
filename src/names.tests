import ./fixtures

test "a letter of any alphabet has the same name as its capital and its small letter" {
  for code in 0..0x2_0000 {
    c = Char.of(u32(code)) else continue
    cases = [unicode.lower_char(c), unicode.upper_char(c)].filter(other => other != c)
    for other in cases { expect read_name("{other}") == read_name("{c}") }
  }
}

// Each list has the ways to type one part of a name, starting with the way that it's written.
const parts: List<List<Text>> = [
  ["a", "A"],
  ["ss", "ß", "SS"],
  ["i", "I", "ı", "İ", "I\u{307}", "i\u{307}", "ı\u{307}", "İ\u{307}", "i\u{200b}\u{307}"],
  ["í", "ı\u{301}", "İ\u{301}"],
  ["ị", "İ\u{323}", "ı\u{323}"],
  ["fi", "ﬁ", "ﬁ\u{307}"],
  ["ż", "Z\u{307}"],
  ["'", "‘", "’"],
  ["a a", "a\u{a0}a", "a  a", "a\r\n\ta", "a \u{200b} a"],
]

test "a name is written in one way, however it's typed" (choices: List<(u8, u8)>) {
  var typed = "", written = ""
  for (part, spelling) in choices {
    spellings = fixtures.pick(parts, part)
    typed.add(fixtures.pick(spellings, spelling))
    written.add(spellings[0])
    expect read_name(typed) == written
  }
}

test "any run of any white space inside a name is one ordinary space" {
  spaces = List
    .filled_by(0x1_0000, code => Char.of(u32(code)))
    .filter_map(c => c)
    .filter(c => { c.is_space() })

  for one in spaces {
    expect read_name("a{one}b") == "a b"
    for other in spaces { expect read_name("{one}a{one}{other}b{other}") == "a b" }
  }
}

// A reason or a decision has names in it, and is itself read as one.
test "a name that's been written reads back the same" (text: Text) {
  if read_name(text) is some(name) { expect read_name(name) == name }
}

test "an invisible character changes no name or list of interests, wherever it is" {
  text = each("tips", " Tips ", "a; b", "none", "", " ")
  invisible = each("\u{ad}", "\u{200b}", "\u{200e}", "\u{2060}", "\u{fe0f}", "\u{feff}")
  for at in 0..=text.size {
    pasted = "{text[..at]}{invisible}{text[at..]}"
    expect read_name(pasted) == read_name(text)
    expect read_interests(pasted) == read_interests(text)
  }
}
