// Starting a day's readers together with --start-time.
import server/scenarios { read_file, run_command }
import ../fixtures { if_clicked, if_interest, named, send, wait }
import ../main { with_empty_disk, with_example }
import ./helpers {
  active, command, deciding, first_sends, hello, lines_of, write_decisions, write_exports,
}

// Runs the command with this start time, and returns its summary.
fn start_at(start_time: Str, base: Str = command) -> List<Text> {
  result = run_command("{base} --start-time {start_time}")
  expect result.exit_code == 0
  expect lines_of("report.md").join("\n").contains("\n\n{result.stdout}\n")
  result.stdout.lines().map(line => Text(line))
}

fn short_welcome() -> Text {
  named("welcome", [send("hello"), wait(2), send("tips"), wait(3), send("bye")])
}

fn branching_welcome() -> Text {
  branch = if_interest("fiction", [send("plot")], [wait(3), send("essays")])
  named("welcome", [send("hello"), wait(2), branch, fixtures.wait_minutes(36 * 60), send("bye")])
}

test "a day's readers start together" with scenarios {
  with_empty_disk(() => {
    write_exports([short_welcome()], active(["ann", "bo", "cy", "dee"]), [
      hello("ann", "2027-01-09T00:00:00Z"),
      hello("bo", "2027-01-09T08:45:30Z"),
      hello("cy", "2027-01-09T17:00:00Z"),
      hello("dee", "2027-01-08T11:20:00Z"),
    ])

    expect start_at("17:00") == [
      "- Sequences: 1",
      "- Routes that stop at a future click: 0",
      "- Readers: 4 enrolled, 0 held, 0 finished, 0 unsubscribed",
      "- Imports: 2",
    ]
    expect lines_of("enrollments.csv") == [
      "address,automation,sequence,step,email,send_at,remaining_wait",
      "ann@example.com,welcome,welcome-1,2,tips,2027-01-11T17:00:00.000Z,1d17h",
      "bo@example.com,welcome,welcome-1,2,tips,2027-01-11T17:00:00.000Z,1d17h",
      "cy@example.com,welcome,welcome-1,2,tips,2027-01-11T17:00:00.000Z,1d17h",
      "dee@example.com,welcome,welcome-1,2,tips,2027-01-10T17:00:00.000Z,17h",
    ]
  })
}

test "each of a reader's automations starts on its own day, in UTC" with scenarios {
  poems = named("poems", [send("p1"), wait(2), send("p2")])
  with_empty_disk(() => {
    write_exports([short_welcome(), poems], active(["ann", "bo", "cy"]), [
      hello("ann", "2027-01-09T06:00:00Z"),
      "ann@example.com,sent,poems,p1,2027-01-09T22:00:00Z",
      hello("bo", "2027-01-06T07:00:00Z"),
      "bo@example.com,sent,welcome,tips,2027-01-08T07:00:00Z",
      "cy@example.com,sent,poems,p1,2027-01-08T21:00:00-05:00",
    ])

    expect start_at("23:59") == [
      "- Sequences: 2",
      "- Routes that stop at a future click: 0",
      "- Readers: 3 enrolled, 0 held, 0 finished, 0 unsubscribed",
      "- Imports: 3",
    ]
    expect first_sends() == [
      "ann@example.com tips 2027-01-11T23:59:00.000Z",
      "ann@example.com p2 2027-01-11T23:59:00.000Z",
      "bo@example.com bye 2027-01-11T23:59:00.000Z",
      "cy@example.com p2 2027-01-11T23:59:00.000Z",
    ]
  })
}

test "an overdue email starts on the cutover's day, and lateness is judged first" with scenarios {
  subscribers = active(["ann", "bo", "cy", "dee", "fay"]) + ["eli@example.com,unsubscribed,none"]
  with_empty_disk(() => {
    write_exports([short_welcome()], subscribers, [
      hello("ann", "2027-01-05T04:00:00Z"),
      hello("bo", "2026-12-25T00:00:00Z"),
      hello("cy", "2026-12-24T23:59:00Z"),
      hello("dee", "2027-01-08T08:00:00Z"),
      hello("eli", "2027-01-09T08:00:00Z"),
    ])

    expect start_at("09:30") == [
      "- Sequences: 1",
      "- Routes that stop at a future click: 0",
      "- Readers: 3 enrolled, 1 held, 1 finished, 1 unsubscribed",
      "- Imports: 1",
    ]
    expect first_sends()
      == ["ann", "bo", "dee"].map(name => "{name}@example.com tips 2027-01-10T09:30:00.000Z")
  })
}

test "clicks and shared emails are settled before the start time applies" with scenarios {
  on_click = if_clicked("checklist", [wait(1), send("workshop")], [wait(1), send("nudge")])
  editing = named("editing", [send("checklist"), wait(2), on_click])
  poems = named("poems", [send("p1"), wait(2), send("workshop")])
  with_empty_disk(() => {
    write_exports([editing, poems], active(["ann", "bo", "cy"]), [
      "ann@example.com,sent,editing,checklist,2027-01-07T10:00:00Z",
      "ann@example.com,clicked,editing,checklist,2027-01-07T11:00:00Z",
      "ann@example.com,sent,poems,p1,2027-01-08T08:00:00Z",
      "bo@example.com,sent,poems,p1,2027-01-08T09:00:00Z",
      "cy@example.com,sent,editing,checklist,2027-01-07T10:00:00Z",
      "cy@example.com,clicked,editing,checklist,2027-01-09T12:00:00Z",
    ])

    expect start_at("17:00") == [
      "- Sequences: 4",
      "- Routes that stop at a future click: 1",
      "- Readers: 3 enrolled, 0 held, 0 finished, 0 unsubscribed",
      "- Imports: 2",
    ]
    expect first_sends() == [
      "ann@example.com workshop 2027-01-10T17:00:00.000Z",
      "bo@example.com workshop 2027-01-10T17:00:00.000Z",
      "cy@example.com nudge 2027-01-10T17:00:00.000Z",
    ]
    expect lines_of("enrollments.csv")[1].starts_with("ann@example.com,poems,")
  })
}

test "a released reader starts with the others" with scenarios {
  subscribers: List<Text> = [
    "ann@example.com,active,", "bo@example.com,active,none", "cy@example.com,active,",
  ]
  with_empty_disk(() => {
    write_exports([branching_welcome()], subscribers, [
      hello("ann", "2027-01-09T09:00:00Z"),
      hello("bo", "2027-01-09T13:00:00Z"),
      hello("cy", "2027-01-09T10:00:00Z"),
    ])
    write_decisions(["ann@example.com,welcome,,not interested in fiction"])

    expect start_at("17:00", deciding) == [
      "- Sequences: 3",
      "- Routes that stop at a future click: 0",
      "- Readers: 2 enrolled, 1 held, 0 finished, 0 unsubscribed",
      "- Imports: 1",
      "- Released by decisions: 1",
    ]
    expect first_sends()
      == ["ann", "bo"].map(name => "{name}@example.com essays 2027-01-14T17:00:00.000Z")
  })
}

test "a start time needs no enrollments" with scenarios {
  with_empty_disk(() => {
    write_exports(
      [branching_welcome()],
      ["ann@example.com,active,", "bo@example.com,active,none"],
      [hello("ann", "2027-01-09T09:00:00Z")],
    )

    expect start_at("00:00") == [
      "- Sequences: 3",
      "- Routes that stop at a future click: 0",
      "- Readers: 0 enrolled, 1 held, 1 finished, 0 unsubscribed",
      "- Imports: 0",
    ]
  })
}

test "a start time sends nothing before it's due, or before the cutover" with scenarios {
  with_empty_disk(() => {
    write_exports([short_welcome()], active(["ann", "bo", "cy", "dee"]), [
      hello("ann", "2027-01-09T17:00:00Z"),
      hello("bo", "2027-01-09T17:00:01Z"),
      hello("cy", "2027-01-05T04:00:00Z"),
      hello("dee", "2025-01-01T09:00:00Z"),
    ])
    write_decisions([",welcome,,resume at bye"])

    expect start_at("17:00", deciding.replace("T00:00", "T18:00"))[3] == "- Imports: 3"
    expect lines_of("enrollments.csv")[1..] == [
      "ann@example.com,welcome,welcome-1,2,tips,2027-01-11T17:00:00.000Z,23h",
      "bo@example.com,welcome,welcome-1,2,tips,2027-01-12T17:00:00.000Z,1d23h",
      "cy@example.com,welcome,welcome-1,2,tips,2027-01-11T17:00:00.000Z,23h",
      "dee@example.com,welcome,welcome-1,3,bye,2027-01-11T17:00:00.000Z,23h",
    ]
  })
}

test "a reader who's due as 9999 ends still starts at the chosen time" with scenarios {
  with_empty_disk(() => {
    history = [hello("ann", "9999-12-29T17:00:00Z"), hello("bo", "9999-12-29T23:59:59.999Z")]
    write_exports(
      [named("welcome", [send("hello"), wait(2), send("tips")])],
      active(["ann", "bo"]),
      history,
    )

    _ = start_at("17:00", command.replace("2027-01-10", "9999-12-30"))
    expect lines_of("enrollments.csv")[1..] == [
      "ann@example.com,welcome,welcome-1,2,tips,9999-12-31T17:00:00.000Z,1d17h",
      "bo@example.com,welcome,welcome-1,2,tips,10000-01-01T17:00:00.000Z,2d17h",
    ]
  })
}

test "a wrong start time is named, and nothing is written" with scenarios {
  option = "--start-time" + each(" 24:00", " 9:00", " 17:00:00", " -1:00", "=", "")
  with_example(() => {
    result = run_command("{command} {option}")
    expect result.exit_code == 2 and result.stdout == ""
    expect result.stderr.lines()[0].contains("--start-time")
    expect read_file("plan/sequences.json") is none
  })
}
