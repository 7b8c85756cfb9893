// What report.md says about new readers: the lines about clicks, and the emails that are shared.
import server/scenarios { run_command }
import ../fixtures { if_clicked, if_interest, lessons, named, send, wait }
import ../main { with_empty_disk }
import ./helpers {
  active, command, expect_counts, first_sends, lines_of, move_welcome, write_exports,
}

fn click_lines() -> List<Text> {
  lines_of("report.md").filter(line => line.contains("clicked on"))
}

test "a reminder after each lesson takes two lines, in the order of the lessons" with scenarios {
  with_empty_disk(() => {
    _ = move_welcome(lessons(10) + [send("bye")], [], [])
    expect click_lines().size == 20
    expect click_lines()[..4] == [
      "- welcome (clicked on l1): 2d after l1, add the tag `start-welcome-2`."
        + " What follows depends on a click on l2.",
      "- welcome (hadn't clicked on l1): 2d after l1, add the tag `start-welcome-21`."
        + " What follows depends on a click on l2.",
      "- welcome (clicked on l2): 2d after l2, add the tag `start-welcome-3`."
        + " What follows depends on a click on l3.",
      "- welcome (hadn't clicked on l2): 2d after l2, add the tag `start-welcome-20`."
        + " What follows depends on a click on l3.",
    ]
  })
}

test "forty lessons with reminders make 79 stops" with scenarios {
  with_empty_disk(() => {
    history: List<Text> = ["ann@example.com,sent,welcome,l1,2027-01-09T09:00:00Z"]
    counts = move_welcome(lessons(40) + [send("bye")], active(["ann", "bo"]), history)
    expect counts == "- Readers: 0 enrolled, 1 held, 1 finished, 0 unsubscribed"
    expect_counts(sequences: 81, stops: 79)
  })
}

test "an interest that only matters before the lessons doesn't add to the stops" with scenarios {
  opening = [
    send("hello"),
    wait(1),
    if_interest("fiction", [send("plot")], [send("essays")]),
    wait(1),
  ]
  with_empty_disk(() => {
    _ = move_welcome(opening + lessons(2) + [send("bye")], [], [])
    expect_counts(sequences: 7, stops: 4)
  })
}

test "an interest that matters again after the lessons doubles the stops" with scenarios {
  opening = [if_interest("fiction", [send("plot")], [send("essays")]), wait(1)]
  ending = if_interest("fiction", [send("novel")], [send("memoir")])
  with_empty_disk(() => {
    _ = move_welcome(opening + lessons(2) + [ending], [], [])
    expect_counts(sequences: 9, stops: 6)
  })
}

test "the report says how to read a line that leaves out a second look for a click" with scenarios {
  second_look = if_clicked("a", [send("thanks")])
  steps = [send("a"), wait(1), if_clicked("a", [send("r1")], [wait(1), second_look])]
  with_empty_disk(() => {
    _ = move_welcome(steps + lessons(1), [], [])
    expect click_lines()
      .has("- welcome (hadn't clicked on a, clicked on l1): 2d after l1, add no tag.")
    expect lines_of("report.md")
      .has("Where you look for a click more than once, a line's answers start with the first look.")
  })
}

test "the report warns of a shared email, after the entry tags" with scenarios {
  welcome = named("welcome", [send("hello"), wait(2), send("tips")])
  editing = named("editing", [send("checklist"), wait(3), send("tips")])
  with_empty_disk(() => {
    write_exports([welcome, editing], active(["ann"]), [
      "ann@example.com,sent,welcome,hello,2027-01-09T09:00:00Z",
      "ann@example.com,sent,editing,checklist,2027-01-09T09:00:00Z",
    ])

    expect run_command(command).exit_code == 0
    expect_counts(sequences: 2, stops: 0)
    expect first_sends() == ["ann@example.com tips 2027-01-11T09:00:00.000Z"]
    expect lines_of("report.md")[18..27] == [
      "- editing (everyone): add the tag `start-editing-1`.",
      "",
      "## Emails that automations share",
      "",
      "A tag can't keep a new reader in two automations from getting a shared email twice.",
      "",
      "- tips: welcome, editing.",
      "",
      "## Branches that depend on future clicks",
    ]
  })
}

test "shared emails are sorted, and include any after a click but none that's never sent"
    with scenarios {
  unreachable = if_interest("x", [if_interest("x", [], [send("unsent")])])
  courses: List<Text> = [
    named("two", [send("z"), wait(1), if_clicked("z", [send("a-b")], [send("a"), send("a-b")])]),
    named("one", [send("a-b"), send("z"), send("unsent")]),
    named("three", [send("own"), if_interest("x", [send("a")]), unreachable, send("z")]),
  ]
  with_empty_disk(() => {
    write_exports(courses, active(["ann"]), [])
    expect run_command(command).exit_code == 0
    lines = lines_of("report.md")
    heading = lines.find("## Emails that automations share") else panic("it has the section")
    expect lines[heading + 4..heading + 8]
      == ["- a: two, three.", "- a-b: two, one.", "- z: two, one, three.", ""]
  })
}
