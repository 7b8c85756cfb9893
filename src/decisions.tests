import ./fixtures { if_clicked, if_interest, send, wait }

fn load(rows: [Text]) -> Decisions {
  var roster = Roster.new()
  roster.subscribe("ann@x", none)
  roster.unsubscribe("bo@bücher.de")
  on_click = if_clicked("a", [send("b"), send("twice")], [send("twice")])
  courses = [
    fixtures.automation("c", [send("a"), wait(1), on_click, if_interest("x", [send("z")])]),
    fixtures.automation("d", [send("other")]),
  ]
  parse("address,automation,reason,decision\n{rows.join("\n")}", courses, roster)
}

fn refusal(rows: [Text]) -> Text {
  _ = load(rows) catch e { return e.message }
  "accepted"
}

const restarted = "they entered the automation more than once"

// Returns the line of the row that decides about Ann, who entered c more than once.
fn deciding_line(rows: [Text]) -> Size? { load(rows).deciding_row("Ann@x", "c", :restarted)?.line }

test "a row with an address wins, and then one with a reason, in whatever order they come" {
  best_first: List<Text> = [
    "ann@x,c,{restarted},hold",
    "ann@x,c,,finish",
    ",c,{restarted},hold",
    ",c,,finish",
  ]
  rows = best_first[each(0..4)..]
  expect deciding_line(rows) == 2
  expect deciding_line(rows.reversed()) == rows.size + 1
}

test "a row matches only its own reader, its own automation and a whole reason" {
  expect deciding_line(["BO@xn--bcher-kva.de,c,,finish", ",d,,finish"]) is none
  expect deciding_line([",c,{each("they entered", restarted + ".")},finish"]) is none
}

test "case and outer spaces are ignored" {
  expect deciding_line([" ANN@X , C , {restarted.upper_ascii()}\u{a0}, Finish "]) == 2
  expect deciding_line([" ,c, ,HOLD"]) == 2
}

test "a reason or a decision is read as a name is" {
  (plain, typed) =
    each((" ", "\u{a0}"), (" ", " \t "), ("i", "İ"), ("i", "ı"), ("'", "‘"), ("'", "’"))
  unknown = Doubt.undetermined([:clicked("it's here")])
  reason = wording.doubt(unknown).replace(plain, typed)
  expect load([",c,{reason},finish"]).deciding_row("ann@x", "c", unknown) is not none

  words = "hadn't clicked on a; not interested in x; resume at b"
  expect decision_of(words.replace(plain, typed)) == decision_of(words)
}

test "an apostrophe that starts a name is kept, whether it's typed or comes from held.csv" {
  (name, cell) =
    each(("'90s", "'90s"), ("'90s", "’90s"), ("'90s", "''90s"), ("'=a", "‘=a"), ("'=a", "''=a"))
  reason = wording.doubt(:long_overdue(cell))
  text = "address,automation,reason,decision\n,{cell},{reason},finish"
  found = parse(text, [fixtures.automation(name, [])], Roster.new())
  expect found.deciding_row("ann@x", name, :long_overdue(name)) is not none
}

test "a row with a blank decision is skipped, whatever else it has" {
  expect deciding_line(["ann@x,c,,", "nobody,,, ", "", "ann@x,c,,finish", "ann@x,c,,"]) == 5
}

test "a row for an unknown automation or reader is refused with its line" {
  expect refusal([",c,,hold", ", ,,hold"]) == "line 3: the automation is blank"
  expect refusal([",e,,hold"]) == `line 2: there's no automation named "e"`
  expect refusal(["cy@x,c,,hold"]) == "line 2: the address is in neither export"
  expect refusal(["änn,c,,hold"]) == "line 2: the address must look like ann@example.com"
  expect refusal(["\u{200b},c,,finish"]) == "line 2: the address has an invisible character"
}

test "a row that repeats another is refused, even with the same decision" {
  expect refusal(["ann@x,c,Late,hold", ",c,late,hold", "Ann@x,C, late,{each("hold", "finish")}"])
    == "line 4: it repeats an earlier row's address, automation and reason"
}

test "a malformed decision is refused" {
  for words in [
    "release",
    "finish now",
    "hold; finish",
    "finish;",
    ";",
    "interested in",
    "interested inx",
    "clicked on a;",
    "finish; clicked on a",
    "clicked a",
    "resume at",
    "resume at a; hold",
  ] {
    expect refusal([",c,,{words}"])
      == "line 2: the decision must be hold, finish, or any of these with ; between them: "
        + "interested in X, not interested in X, clicked on X, hadn't clicked on X, resume at X"
  }
}

fn decision_of(words: Str) -> Decision { load([",c,,{words}"]).rows.values()[0].decision }

test "guesses are read in any case, and one may be given twice" {
  expect decision_of(" Interested in X ;HADN'T clicked on  A; interested in x")
    == :go_on(Guidance { guesses: Map.of_pairs([(:interest("x"), true), (:clicked("a"), false)]) })
  expect decision_of("clicked on a; not interested in x")
    == :go_on(Guidance { guesses: Map.of_pairs([(:interest("x"), false), (:clicked("a"), true)]) })
}

test "both answers are refused, and so is a question that the automation never asks" {
  expect refusal([",c,,interested in x; clicked on a; not interested in X"])
    == "line 2: it gives both answers about an interest in x"
  expect refusal([",c,,hadn't clicked on a; clicked on a"])
    == "line 2: it gives both answers about a click on a"
  expect refusal([",c,,clicked on b"]) == `line 2: "c" never asks about a click on b`
  expect refusal([",d,,interested in x"]) == `line 2: "d" never asks about an interest in x`
}

test "a decision resumes once at most, at an email that just one step sends" {
  expect decision_of("interested in x; Resume at B") is :go_on(guidance)
    and guidance.resume_at is not none
    and guidance.guesses.size == 1
  expect refusal([",c,,resume at a; resume at {each("a", "b")}"])
    == "line 2: a decision can only resume once"
  for email in ["twice", "other"] {
    expect refusal([",c,,resume at {email}"])
      == "line 2: \"{email}\" isn't sent by exactly one step of \"c\""
  }
}
