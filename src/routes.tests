import ./fixtures { if_clicked, if_interest, lesson, lessons, send, stop, wait }

// Shows a route as its answers, its start, each email after its days of waiting, and its end.
fn shown(route: Route) -> Text {
  var words = route.answers.map(answer => {
    sign = if answer.is_yes { "+" } else { "-" }
    match answer.question {
      :interest(name) => "{sign}{name}"
      :clicked(name) => "{sign}click:{name}"
    }
  })

  if route.starts_at?.deadline is some(start) {
    words.push("from:{start.after}+{start.wait / 24h}")
  }

  for drip in route.drips { words.push("{drip.wait / 24h}{drip.email}") }
  if route.ends_at_click_on is some(email) { words.push("until:{email}") }
  words.join(" ")
}

fn unfolded(steps: [Text]) -> List<Text> { unfold(fixtures.automation("c", steps)).map(shown) }

test "each side of a branch is a route, with the waits on its way added up" {
  expect unfolded([send("a"), wait(1), if_interest("x", [wait(2), send("b")]), wait(4), send("c")])
    == ["+x 0a 3b 4c", "-x 0a 5c"]
  expect unfolded([if_interest("x", [stop()]), send("a")]) == ["+x", "-x 0a"]
}

test "an interest that's asked about twice gets the same answer" {
  expect unfolded([if_interest("x", [send("a")]), if_interest("x", [send("b")], [send("c")])])
    == ["+x 0a 0b", "-x 0c"]
}

test "a branch that makes no difference disappears" {
  expect unfolded([if_interest("x", [send("a")], [send("a")])]) == ["0a"]
  expect unfolded([send("a"), if_clicked("a", [send("b")], [send("b")])]) == ["0a 0b"]
}

test "a repeated email is left out, and its wait is kept" {
  expect unfolded([send("a"), wait(1), if_clicked("a", [], [send("a")]), wait(2), send("b")])
    == ["0a 3b"]
}

test "a route ends at a click, and each side starts its own" {
  steps = [send("a"), send("b"), wait(2), if_clicked("a", [send("c")]), wait(1), send("d")]
  expect unfolded(steps) == ["0a 0b until:a", "+click:a from:b+2 0c 1d", "-click:a from:b+2 1d"]
}

test "a reader can click late, but can't take a click back" {
  steps = [send("a"), wait(1), if_clicked("a", [send("b")]), wait(2), if_clicked("a", [send("c")])]
  expect unfolded(steps) == [
    "0a until:a",
    "+click:a from:a+1 0b 2c",
    "-click:a from:a+1 until:a",
    "-click:a +click:a from:a+3 0c",
    "-click:a -click:a from:a+3",
  ]
}

test "nobody clicks on an email that their route didn't send" {
  expect unfolded([
    if_interest("x", [send("a"), stop()]),
    if_clicked("a", [send("b")], [send("c")]),
  ]) == ["+x 0a", "-x 0c"]
}

test "an earlier answer is left out if the routes from that stop on are the same" {
  expect unfolded([if_interest("x", [send("a")])] + lessons(2)) == [
    "+x 0a 0l1 until:l1",
    "+click:l1 from:l1+2 1l2 until:l2",
    "+click:l2 from:l2+2",
    "-click:l2 from:l2+2 0r2",
    "-click:l1 from:l1+2 0r1 1l2 until:l2",
    "-x 0l1 until:l1",
  ]
}

// Lists the answers of each route for those who clicked on l1.
fn ways_past_l1(steps: [Text]) -> List<Text> {
  unfolded(steps).filter_map(route => {
    (earlier, some(_)) = route.cut_text("+click:l1 from:") else return none
    Text(earlier.trim())
  })
}

test "an earlier answer stays if it changes a deadline, or any route to the end" {
  expect ways_past_l1([send("l1"), if_interest("x", [wait(1)])] + lessons(2)) == ["+x", "-x"]
  expect ways_past_l1([if_interest("x", [send("r2")])] + lessons(2)) == ["+x", "-x"]
  expect ways_past_l1(
    [if_interest("x", [send("a")])] + lessons(2) + [if_interest("x", [send("b")])]
  ) == ["+x", "-x"]
}

test "an earlier answer stays if it decides whether the reader gets there" {
  expect ways_past_l1([if_interest("x", [send("r1")])] + lessons(2)) == ["-x"]
  expect ways_past_l1([if_interest("x", [send("a")]), if_interest("y", [stop()])] + lesson(1))
    == ["-y"]
  expect ways_past_l1([if_interest("x", [if_interest("y", [stop()])])] + lesson(1))
    == ["+x -y", "-x"]
}

test "an earlier answer is left out if it only changes the order of other questions" {
  (y, z) = (if_interest("y", [stop()]), if_interest("z", [stop()]))
  expect ways_past_l1([if_interest("x", [y, z], [z, y])] + lesson(1)) == ["-y -z"]
}

test "a long course that resends each lesson to those who didn't click is one route" {
  steps = List.filled_by(40, number => "l{number}").flat_map(lesson => {
    [send(lesson), wait(2), if_clicked(lesson, [], [send(lesson)])]
  })

  expect unfolded(steps).size == 1
}

test "reminders that the other side of a branch sends too don't multiply the work" {
  sides = if_interest("x", lessons(40) + [send("a")], lessons(40) + [send("b")])
  expect unfolded([sides]).size == 2 * 81
}

type IdleBranch = empty | same_sides | resend | resend_twice | nested_resend

fn IdleBranch.after(self, lesson: Str) -> List<Text> {
  resend = if_clicked(lesson, [], [send(lesson)])
  match self {
    :empty => [if_interest(lesson, [])]
    :same_sides => [if_interest(lesson, [send("{lesson}+")], [send("{lesson}+")])]
    :resend => [resend]
    :resend_twice => [resend, wait(1), resend]
    :nested_resend => [if_clicked(lesson, [wait(1)], [send(lesson), wait(1), resend])]
  }
}

test "branches that make no difference don't multiply the work" (kinds: [IdleBranch; 40]) {
  var steps = List<Text>()
  for number, kind in kinds {
    steps.extend([send("l{number}"), wait(2)])
    steps += kind.after("l{number}")
  }

  expect unfolded(steps + [if_interest("x", [send("extra")])]).size == 2
}
