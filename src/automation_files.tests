import ./fixtures { file_of, if_clicked, if_interest, named, send, stop, wait }

// Lists the steps that a reader passes if every branch gets the same answer.
fn walk(steps: [Text], answer: Bool) -> Text {
  course = fixtures.automation("course", steps)
  var at = course.start, passed = List<Text>()
  loop {
    match course.steps[at] {
      :send(email, next) => {
        passed.push(email)
        at = next
      }
      :wait(length, next) => {
        passed.push("{length / 24h}d")
        at = next
      }
      :branch(branch) => at = if answer { branch.yes } else { branch.no }
      :end => return passed.join(" ")
    }
  }
}

fn refusal(written: [Text]) -> Text {
  _ = parse(file_of(written)) catch e { return e.message }
  "accepted"
}

fn step_refusal(step: Text) -> Text { refusal([named("c", [step])]) }

test "a branch's sides meet again, unless one stops" {
  steps = [send("a"), if_interest("x", [wait(2), send("b")], [send("c")]), send("d")]
  expect walk(steps, true) == "a 2d b d"
  expect walk(steps, false) == "a c d"

  stopping = [send("a"), if_clicked("a", [stop()]), send("b")]
  expect walk(stopping, true) == "a"
  expect walk(stopping, false) == "a b"
}

test "names ignore case and outer spaces" {
  expect walk([send(" ÉTÉ ")], true) == "été"
  expect refusal([named("c", []), named("C ", [])]) == `two automations are named "c"`
  expect refusal([named(" ", [])]) == "an automation has a blank name"
  expect step_refusal(send("")) == `in "c", an email has a blank name`
}

test "a wait is a whole number of seconds, and not negative" {
  text = each("-1d", "1.5s", "3", "soon", "")
  expect step_refusal("\{\"wait\":\"{text}\"}")
    == "in \"c\", \"{text}\" isn't a wait of whole seconds, such as 3d or 1h30m"
}

test "a mistake in a branch is refused" {
  expect step_refusal(if_clicked("typo", []))
    == `in "c", a branch asks about a click on "typo", which it never sends`
  expect step_refusal(each(`{"if":{}}`, `{"if":{"interest":"x","clicked":"a"}}`))
    == `in "c", a branch needs either "interest" or "clicked"`
  expect step_refusal(`{"if":{"interest":"x","els":[]}}`).contains("els")
}

test "an interest that no subscriber could have is refused" {
  name = each("none", "a;b", "a, b")
  expect step_refusal(if_interest(name, []))
    == "in \"c\", no subscriber can list an interest named \"{name}\""
}
