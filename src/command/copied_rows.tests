// Histories in which a `sent` row was exported more than once.
import server/scenarios { run_command }
import ../fixtures { if_clicked, if_interest, named, send, wait }
import ../main { with_empty_disk }
import ./helpers {
  active, command, decide, expect_only_hold, first_sends, hello, lines_of, move_welcome, ninth,
  write_exports,
}

test "a row that's copied up to 10 minutes later isn't a resend, and gives the time"
    with scenarios {
  resend = if_clicked("hello", [], [send("hello")])
  courses = [
    named("welcome", [send("hello"), wait(2), resend, wait(3), send("tips")]),
    named("poems", [send("p1"), wait(2), send("p2")]),
  ]
  sendings: List<(Str, Str, List<Str>)> = [
    ("ann", "welcome,hello", ["00:00", "00:01"]),
    ("bo", "welcome,hello", ["00:00"]),
    ("cy", "welcome,hello", ["20:00", "00:00", "10:00"]),
    ("dee", "poems,p1", ["00:00", "10:00"]),
    ("eli", "poems,p1", ["00:00", "10:01"]),
  ]
  history = sendings.flat_map(((name, email, times)) => {
    times.map(at => "{name}@example.com,sent,{email},2027-01-09T09:{at}Z")
  })

  with_empty_disk(() => {
    write_exports(courses, active(["ann", "bo", "cy", "dee", "eli"]), history)
    expect run_command(command).exit_code == 0
    expect first_sends() == [
      "ann@example.com tips 2027-01-14T09:00:01.000Z",
      "bo@example.com tips 2027-01-14T09:00:00.000Z",
      "cy@example.com tips 2027-01-14T09:20:00.000Z",
      "dee@example.com p2 2027-01-11T09:10:00.000Z",
    ]

    expect run_command(command.replace("plan", "second --start-time 17:00")).stdout.lines() == [
      "- Sequences: 2",
      "- Routes that stop at a future click: 0",
      "- Readers: 4 enrolled, 1 held, 0 finished, 0 unsubscribed",
      "- Imports: 2",
    ]
  })
}

test "a copy that's stamped after the next email isn't taken for a later sending" with scenarios {
  opening: List<Text> = [if_interest("fiction", [send("guide")]), send("hello"), wait(2)]
  steps = opening + [send("guide"), wait(3), send("tips")]
  history: List<Text> = [
    "ann@example.com,sent,welcome,guide,{ninth}",
    hello("ann", ninth),
    "ann@example.com,sent,welcome,guide,2027-01-09T09:00:01Z",
  ]
  with_empty_disk(() => {
    expect move_welcome(steps, ["ann@example.com,active,fiction"], history)
      == "- Readers: 0 enrolled, 1 held, 0 finished, 0 unsubscribed"
    expect_only_hold("ann@example.com", "a copied row leaves the order of their emails in doubt")
  })
}

test "a reader whose emails' order is in doubt can be resumed, but no guess releases her"
    with scenarios {
  sides = if_interest("x", [send("a"), send("b"), wait(3)], [send("b"), send("a")])
  courses = [named("welcome", [sides, wait(2), send("c")])]
  history = ["a,{ninth}", "b,{ninth}", "a,2027-01-09T09:00:01Z"].map(
    cells => "ann@example.com,sent,welcome,{cells}"
  )
  (words, sends) = each(
    ("not interested in x", List<Text>()),
    ("resume at c", ["ann@example.com c 2027-01-14T09:00:01.000Z"]),
  )
  with_empty_disk(() => {
    expect decide(courses, ["ann@example.com,active,"], history, [",welcome,,{words}"]).exit_code
      == 0
    expect first_sends() == sends
  })
}

test "of three readers whose order is in doubt, only the guessed one stays held" with scenarios {
  sides = if_interest("fiction", [send("a"), send("b"), wait(3)], [send("b"), send("a")])
  names: List<Str> = ["ann", "bo", "cy"]
  rows = ["a,{ninth}", "b,{ninth}", "a,2027-01-09T09:00:01Z"]
  reason = "a copied row leaves the order of their emails in doubt"
  with_empty_disk(() => {
    result = decide(
      [named("welcome", [sides, wait(2), send("c")])],
      names.map(name => "{name}@example.com,active,"),
      names.flat_map(name => rows.map(cells => "{name}@example.com,sent,welcome,{cells}")),
      [
        "ann@example.com,welcome,,not interested in fiction",
        "bo@example.com,welcome,,resume at c",
        ",welcome,{reason},finish",
      ],
    )

    expect result.stdout.lines() == [
      "- Sequences: 2",
      "- Routes that stop at a future click: 0",
      "- Readers: 1 enrolled, 1 held, 1 finished, 0 unsubscribed",
      "- Released by decisions: 2",
    ]
    expect_only_hold("ann@example.com", reason)
    expect first_sends() == ["bo@example.com c 2027-01-14T09:00:01.000Z"]
  })
}

test "a copy moves a click's deadline" with scenarios {
  steps = [send("hello"), wait(2), if_clicked("hello", [], [wait(3), send("nudge")])]
  with_empty_disk(() => {
    counts = move_welcome(steps, active(["ann", "bo"]), [
      hello("ann", "2027-01-07T09:00:00Z"),
      hello("ann", "2027-01-07T09:10:00Z"),
      "ann@example.com,clicked,welcome,hello,2027-01-09T09:05:00Z",
      hello("bo", "2027-01-07T09:00:00Z"),
      "bo@example.com,clicked,welcome,hello,2027-01-09T09:05:00Z",
    ])

    expect counts == "- Readers: 1 enrolled, 0 held, 1 finished, 0 unsubscribed"
    expect first_sends() == ["bo@example.com nudge 2027-01-12T09:00:00.000Z"]
    expect lines_of("finished.csv") == ["address", "ann@example.com"]
  })
}
