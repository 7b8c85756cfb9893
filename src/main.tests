// These tests run the real main on a simulated machine, with the files in example/. Those that
// bring their own files are in command/, by subject.
import server/scenarios {
  CommandResult, check_all_or_nothing, check_concurrent, read_file, run_command, write_file,
}
import ./command/helpers {
  active, catch_up_steps, command, daily_or_weekly, decide, deciding, expect_counts,
  expect_only_hold, expect_refusal, first_sends, hello, hello_then_tips, lines_of, move_welcome,
  ninth, write_decisions, write_exports,
}
import ./fixtures { if_clicked, if_interest, lessons, named, send, wait }

const example_automations: Str = embed "../example/automations.json"
const example_subscribers: Str = embed "../example/subscribers.csv"
const example_history: Str = embed "../example/history.csv"
const example_report: Str = embed "../example/report.md"

pub fn with_empty_disk(scene: fn()) { scenarios.run(main, autostart: false, scene) }

pub fn with_example(scene: fn()) {
  scenarios.run(
    main,
    autostart: false,
    files: [
      ("a.json", example_automations),
      ("s.csv", example_subscribers),
      ("h.csv", example_history),
    ],
    scene,
  )
}

test "every reader of the example is in one file" with scenarios {
  with_example(() => {
    expect run_command(command).exit_code == 0
    expect lines_of("enrollments.csv") == [
      "address,automation,sequence,step,email,send_at,remaining_wait",
      "ann@example.com,welcome,welcome-1,3,dialogue,2027-01-11T09:00:00.000Z,1d9h",
      "bo@example.com,welcome,welcome-3,2,essays,2027-01-11T18:00:00.000Z,1d18h",
      "bo@example.com,editing,editing-2,1,workshop,2027-01-11T12:00:00.000Z,1d12h",
      "dee@example.com,welcome,catch-up-ef40873de2-1,1,plot,2027-01-11T08:00:00.000Z,1d8h",
    ]
    expect lines_of("held.csv") == [
      "address,automation,reason",
      `"cy@example.com","welcome","their branch isn't known: it depends on an interest in fiction"`,
      `"fay@example.com","editing","their branch isn't known: it depends on a click on checklist"`,
    ]
    expect lines_of("finished.csv") == ["address", "gus@example.com"]
    expect lines_of("unsubscribed.csv") == ["address", "eli@example.com"]
  })
}

test "the report gives the entry tags, the click branches and the holds" with scenarios {
  with_example(() => {
    expect run_command(command).stdout.lines() == [
      "- Sequences: 7",
      "- Routes that stop at a future click: 1",
      "- Readers: 3 enrolled, 2 held, 1 finished, 1 unsubscribed",
    ]
    expect read_file("plan/report.md") == example_report
    expect read_file("plan/released.csv") is none
  })
}

test "only --no-chaining keeps sequences from adding tags" with scenarios {
  (flag, handovers) = each(("", 2), (" --no-chaining", 0))
  with_example(() => {
    expect run_command(command + flag).exit_code == 0
    expect lines_of("sequences.json").count(line => line.contains("then_add_tag")) == handovers
  })
}

test "bad input is named, and nothing is written" with scenarios {
  with_example(() => {
    missing = run_command(command.replace("s.csv", "x"))
    expect_refusal(missing, "x: no such file or folder", exit_code: 2)
    expect_refusal(
      run_command(command.replace("01-10", "01-09")),
      `h.csv: line 5: "welcome" was still sending after the cutover`,
    )

    expect run_command(command.replace("a.json", "s.csv")).exit_code == 1
    expect run_command(command.replace("s.csv", "h.csv")).exit_code == 1
    expect run_command(command.replace("T00:00:00Z", "")).exit_code == 2
    expect read_file("plan/sequences.json") is none
  })
}

test "a folder that's in use is left alone" with scenarios {
  with_example(() => {
    write_file("plan/held.csv", "my decisions")
    expect_refusal(run_command(command), "plan: it already exists", exit_code: 3)
    expect lines_of("held.csv") == ["my decisions"]
  })
}

test "whatever fails, the plan is whole or missing" with scenarios {
  with_example(() => check_all_or_nothing(command))
}

table Input   | file: Str | contents: Str {
  automations | "a.json"  | example_automations
  subscribers | "s.csv"   | example_subscribers
  history     | "h.csv"   | example_history
}

// Changes one byte of a file, or cuts the file there.
test "a damaged file gives a plan or a message that names a file" (
  input: Input,
  position: u16,
  new_byte: u8?,
) with scenarios {
  var bytes = copy input.contents.bytes
  index = Int(position) % bytes.size
  if new_byte is some(byte) { bytes[index] = byte } else { bytes.truncate(index) }
  with_example(() => {
    write_file(input.file, bytes)
    result = run_command(command)
    expect (result.exit_code == 0) == (read_file("plan/enrollments.csv") is not none)
    expect result.exit_code == 0
      or Input.all.any(named => result.stderr.starts_with("midstream: {named.file}: "))
  })
}

test "of two runs into one folder, only one writes it" with scenarios {
  with_example(() => check_concurrent(command, command + " --no-chaining", busy: ["busy"]))
}

test "an address with a stray mark is refused in any file, and not taken for another reader"
    with scenarios {
  address = each(
    "“ann@example.com”",
    "«ann@example.com»",
    "ann@example.com’",
    "•ann@example.com",
    ".ann@example.com",
    "'ann@example.com",
    "'ann1@example.com",
  )
  (courses, listed) = ([hello_then_tips()], active(["ann", "zoë", "o'neil"]))
  history = [hello("ann", ninth), hello("ann1", ninth)]
  problem = "the address must look like ann@example.com"
  with_empty_disk(() => {
    write_exports(courses, listed + ["{address},unsubscribed,"], history)
    expect_refusal(run_command(command), "s.csv: line 5: {problem}")

    write_exports(courses, listed, history + ["{address},sent,,tips,2027-01-01T09:00:00Z"])
    expect_refusal(run_command(command), "h.csv: line 4: {problem}")

    result = decide(courses, listed, history, ["{address},welcome,,hold"])
    expect_refusal(result, "d.csv: line 2: {problem}")
  })
}

test "a Turkish capital loses no unsubscribe, but dotless ı is another letter" with scenarios {
  subscribers = active(["ipek", "ilgin"]) + [
    "İpek@example.com,unsubscribed,",
    "ann@mail.example.com,active,none",
    "ANN@MAİL.EXAMPLE.COM,unsubscribed,",
    "ılgın@example.com,bounced,",
  ]
  history: List<Text> = [
    hello("ipek", ninth),
    hello("ilgin", ninth),
    "ann@mail.example.com,sent,welcome,hello,{ninth}",
  ]
  with_empty_disk(() => {
    expect move_welcome([send("hello"), wait(2), send("tips")], subscribers, history)
      == "- Readers: 1 enrolled, 0 held, 0 finished, 3 unsubscribed"
    expect first_sends() == ["ilgin@example.com tips 2027-01-11T09:00:00.000Z"]
  })
}

// Returns the rows of a reader who got hello on the 9th, and this email by an earlier broadcast.
fn hello_and_broadcast(name: Str, email: Str) -> List<Text> {
  [hello(name, ninth), "{name}@example.com,sent,,{email},2027-01-01T09:00:00Z"]
}

test "a Turkish capital in a name repeats no email, and picks no wrong side" with scenarios {
  steps = [send("hello"), wait(2), if_interest("İş", [send("Yazı")], [send("İlk ders")])]
  subscribers = ["ann@example.com,active,iş", "cy@example.com,active,IŞ"] + active(["bo"])
  history = hello_and_broadcast("ann", "YAZI")
    + hello_and_broadcast("bo", "ilk ders")
    + hello_and_broadcast("cy", "İlk ders")
  with_empty_disk(() => {
    expect move_welcome(steps, subscribers, history)
      == "- Readers: 1 enrolled, 0 held, 2 finished, 0 unsubscribed"
    expect first_sends() == ["cy@example.com yazi 2027-01-11T09:00:00.000Z"]
  })
}

test "a stray quote in any file's header is refused with its line, and hides no row"
    with scenarios {
  (file, header, hidden) = each(
    ("h.csv", "address,event,automation,email,at", "ann@example.com,unsubscribed,,,{ninth}"),
    ("s.csv", "address,status,interests", "ann@example.com,unsubscribed,"),
    ("d.csv", "address,automation,reason,decision", "ann@example.com,welcome,,hold"),
  )
  (start, line) = each(("", 1), ("\u{feff}\r\n\n", 3))
  with_empty_disk(() => {
    write_exports([hello_then_tips()], active(["ann"]), [hello("ann", ninth)])
    write_decisions([",welcome,,finish"])
    rows = (read_file(file) else panic("it was written")).lines()
    write_file(file, "{start}{header},\"note\n{hidden},bye\"\n{rows[1]},\n")
    expect_refusal(
      run_command(deciding),
      "{file}: line {line}: a cell runs on to the next line, so look for a stray quote",
    )
  })
}

test "an odd space in a name repeats no email, and picks no wrong side" with scenarios {
  sides = if_interest("science fiction", [send("reading list")], [send("essays")])
  subscribers = ["ann", "cy", "dee"].map(name => "{name}@example.com,active,science fiction")
    + ["bo@example.com,active,science\u{a0}fiction"]
  history = hello_and_broadcast("ann", "reading\u{a0}list")
    + hello_and_broadcast("bo", "reading list")
    + hello_and_broadcast("cy", "reading \tlist")
    + hello_and_broadcast("dee", "readinglist")
  with_empty_disk(() => {
    expect move_welcome([send("hello"), wait(2), sides], subscribers, history)
      == "- Readers: 1 enrolled, 0 held, 3 finished, 0 unsubscribed"
    expect first_sends() == ["dee@example.com reading list 2027-01-11T09:00:00.000Z"]
  })
}

test "a decision with a spreadsheet's curly apostrophes releases the reader" with scenarios {
  sides = if_clicked("what's new", [send("offer")], [send("nudge")])
  reason = "their branch isn’t known: it depends on a click on what’s new"
  with_empty_disk(() => {
    result = decide(
      [named("welcome", [send("what's new"), wait(2), sides])],
      active(["ann"]),
      ["ann@example.com,sent,welcome,what's new,{ninth}"],
      [",welcome,{reason},hadn’t clicked on what’s new"],
    )
    expect result.stdout.lines() == [
      "- Sequences: 3",
      "- Routes that stop at a future click: 1",
      "- Readers: 1 enrolled, 0 held, 0 finished, 0 unsubscribed",
      "- Released by decisions: 1",
    ]
    expect first_sends() == ["ann@example.com nudge 2027-01-11T09:00:00.000Z"]
  })
}

test "a row that's copied up to 10 minutes later isn't a resend, and gives the time"
    with scenarios {
  resend = if_clicked("hello", [], [send("hello")])
  courses = [
    named("welcome", [send("hello"), wait(2), resend, wait(3), send("tips")]),
    named("poems", [send("p1"), wait(2), send("p2")]),
  ]
  sendings: List<(Str, Str, List<Str>)> = [
    ("ann", "welcome,hello", ["00:00", "00:01"]),
    ("bo", "welcome,hello", ["00:00"]),
    ("cy", "welcome,hello", ["20:00", "00:00", "10:00"]),
    ("dee", "poems,p1", ["00:00", "10:00"]),
    ("eli", "poems,p1", ["00:00", "10:01"]),
  ]
  history = sendings.flat_map(((name, email, times)) => {
    times.map(at => "{name}@example.com,sent,{email},2027-01-09T09:{at}Z")
  })

  with_empty_disk(() => {
    write_exports(courses, active(["ann", "bo", "cy", "dee", "eli"]), history)
    expect run_command(command).exit_code == 0
    expect first_sends() == [
      "ann@example.com tips 2027-01-14T09:00:01.000Z",
      "bo@example.com tips 2027-01-14T09:00:00.000Z",
      "cy@example.com tips 2027-01-14T09:20:00.000Z",
      "dee@example.com p2 2027-01-11T09:10:00.000Z",
    ]

    expect run_command(command.replace("plan", "second --start-time 17:00")).stdout.lines() == [
      "- Sequences: 2",
      "- Routes that stop at a future click: 0",
      "- Readers: 4 enrolled, 1 held, 0 finished, 0 unsubscribed",
      "- Imports: 2",
    ]
  })
}

test "a copy that's stamped after the next email isn't taken for a later sending" with scenarios {
  opening: List<Text> = [if_interest("fiction", [send("guide")]), send("hello"), wait(2)]
  steps = opening + [send("guide"), wait(3), send("tips")]
  history: List<Text> = [
    "ann@example.com,sent,welcome,guide,{ninth}",
    hello("ann", ninth),
    "ann@example.com,sent,welcome,guide,2027-01-09T09:00:01Z",
  ]
  with_empty_disk(() => {
    expect move_welcome(steps, ["ann@example.com,active,fiction"], history)
      == "- Readers: 0 enrolled, 1 held, 0 finished, 0 unsubscribed"
    expect_only_hold("ann@example.com", "a copied row leaves the order of their emails in doubt")
  })
}

test "a reader whose emails' order is in doubt can be resumed, but no guess releases her"
    with scenarios {
  sides = if_interest("x", [send("a"), send("b"), wait(3)], [send("b"), send("a")])
  courses = [named("welcome", [sides, wait(2), send("c")])]
  history = ["a,{ninth}", "b,{ninth}", "a,2027-01-09T09:00:01Z"].map(
    cells => "ann@example.com,sent,welcome,{cells}"
  )
  (words, sends) = each(
    ("not interested in x", List<Text>()),
    ("resume at c", ["ann@example.com c 2027-01-14T09:00:01.000Z"]),
  )
  with_empty_disk(() => {
    expect decide(courses, ["ann@example.com,active,"], history, [",welcome,,{words}"]).exit_code
      == 0
    expect first_sends() == sends
  })
}
