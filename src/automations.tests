import ./fixtures { file_of, if_clicked, if_interest, named, send, stop, wait }

// Lists the steps that a reader passes if every branch gets the same answer.
fn walk(steps: [Text], answer: Bool) -> Text {
  course = fixtures.automation("course", steps)
  var at = course.start, passed = List<Text>()
  loop {
    match course.steps[at] {
      :send(email, next) => {
        passed.push(email)
        at = next
      }
      :wait(length, next) => {
        passed.push("{length / 24h}d")
        at = next
      }
      :branch(branch) => at = if answer { branch.yes } else { branch.no }
      :end => return passed.join(" ")
    }
  }
}

fn refusal(written: [Text]) -> Text {
  _ = parse(file_of(written)) catch e { return e.message }
  "accepted"
}

fn step_refusal(step: Text) -> Text { refusal([named("c", [step])]) }

test "a branch's sides meet again, unless one stops" {
  steps = [send("a"), if_interest("x", [wait(2), send("b")], [send("c")]), send("d")]
  expect walk(steps, true) == "a 2d b d"
  expect walk(steps, false) == "a c d"

  stopping = [send("a"), if_clicked("a", [stop()]), send("b")]
  expect walk(stopping, true) == "a"
  expect walk(stopping, false) == "a b"
}

test "names ignore case and outer spaces" {
  expect walk([send(" ÉTÉ ")], true) == "été"
  expect refusal([named("c", []), named("C ", [])]) == `two automations are named "c"`
  expect refusal([named(" ", [])]) == "an automation has a blank name"
  expect step_refusal(send("")) == `in "c", an email has a blank name`
}

test "a letter of any alphabet has the same name as its capital and its small letter" {
  for code in 0..0x2_0000 {
    c = Char.of(u32(code)) else continue
    cases = [unicode.lower_char(c), unicode.upper_char(c)].filter(other => other != c)
    for other in cases { expect read_name("{other}") == read_name("{c}") }
  }
}

// Each list has the ways to type one part of a name, starting with the way that it's written.
const parts: List<List<Text>> = [
  ["a", "A"],
  ["ss", "ß", "SS"],
  ["i", "I", "ı", "İ", "I\u{307}", "i\u{307}", "ı\u{307}", "İ\u{307}", "i\u{200b}\u{307}"],
  ["í", "ı\u{301}", "İ\u{301}"],
  ["ị", "İ\u{323}", "ı\u{323}"],
  ["fi", "ﬁ", "ﬁ\u{307}"],
  ["ż", "Z\u{307}"],
  ["'", "‘", "’"],
  ["a a", "a\u{a0}a", "a  a", "a\r\n\ta", "a \u{200b} a"],
]

test "a name is written in one way, however it's typed" (choices: List<(u8, u8)>) {
  var typed = "", written = ""
  for (part, spelling) in choices {
    spellings = fixtures.pick(parts, part)
    typed.add(fixtures.pick(spellings, spelling))
    written.add(spellings[0])
    expect read_name(typed) == written
  }
}

test "any run of any white space inside a name is one ordinary space" {
  spaces = List
    .filled_by(0x1_0000, code => Char.of(u32(code)))
    .filter_map(c => c)
    .filter(c => { c.is_space() })

  for one in spaces {
    expect read_name("a{one}b") == "a b"
    for other in spaces { expect read_name("{one}a{one}{other}b{other}") == "a b" }
  }
}

// A reason or a decision has names in it, and is itself read as one.
test "a name that's been written reads back the same" (text: Text) {
  if read_name(text) is some(name) { expect read_name(name) == name }
}

test "an invisible character changes no name or list of interests, wherever it is" {
  text = each("tips", " Tips ", "a; b", "none", "", " ")
  invisible = each("\u{ad}", "\u{200b}", "\u{200e}", "\u{2060}", "\u{fe0f}", "\u{feff}")
  for at in 0..=text.size {
    pasted = "{text[..at]}{invisible}{text[at..]}"
    expect read_name(pasted) == read_name(text)
    expect read_interests(pasted) == read_interests(text)
  }
}

test "a wait is a whole number of seconds, and not negative" {
  text = each("-1d", "1.5s", "3", "soon", "")
  expect step_refusal("\{\"wait\":\"{text}\"}")
    == "in \"c\", \"{text}\" isn't a wait of whole seconds, such as 3d or 1h30m"
}

test "a mistake in a branch is refused" {
  expect step_refusal(if_clicked("typo", []))
    == `in "c", a branch asks about a click on "typo", which it never sends`
  expect step_refusal(each(`{"if":{}}`, `{"if":{"interest":"x","clicked":"a"}}`))
    == `in "c", a branch needs either "interest" or "clicked"`
  expect step_refusal(`{"if":{"interest":"x","els":[]}}`).contains("els")
}

test "an interest that no subscriber could have is refused" {
  name = each("none", "a;b", "a, b")
  expect step_refusal(if_interest(name, []))
    == "in \"c\", no subscriber can list an interest named \"{name}\""
}
