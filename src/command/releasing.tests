// Releasing held readers with --decisions.
import server/scenarios { run_command, write_file }
import ../fixtures { if_clicked, if_interest, named, send, wait }
import ../main { with_empty_disk }
import ./helpers {
  active, catch_up_steps, daily_or_weekly, decide, deciding, expect_refusal, first_sends, lines_of,
  write_decisions, write_exports,
}

fn newer_welcome() -> Text {
  named("welcome", [
    send("hello"),
    wait(2),
    send("best-of"),
    wait(3),
    send("tips"),
    wait(4),
    send("bye"),
  ])
}

// Returns the history of readers who finished the welcome before best-of was added.
fn older_welcome(names: [Str]) -> List<Text> {
  names.flat_map(name => {
    [("hello", 1), ("tips", 3), ("bye", 7)].map(((email, day)) => {
      "{name}@example.com,sent,welcome,{email},2025-01-0{day}T09:00:00Z"
    })
  })
}

fn course_with_offer() -> Text {
  on_click = if_clicked("offer", [send("thanks")], [wait(2), send("nudge")])
  named("course", [send("l1"), wait(7), send("offer"), wait(2), on_click])
}

fn unmatched_rows() -> List<Text> {
  lines = lines_of("report.md")
  heading = lines.find("## Decisions that matched no hold") else panic("it has the section")
  lines[heading + 2..]
}

test "one row finishes an older welcome, but not for anyone who left, is unlisted or is kept held"
    with scenarios {
  with_empty_disk(() => {
    result = decide(
      [newer_welcome(), named("poems", [send("p1"), wait(2), send("p2")])],
      active(["ann", "bo", "cy", "dee"]) + ["eli@example.com,unsubscribed,none"],
      older_welcome(["ann", "bo", "cy", "eli", "fay"]) + [
        "ann@example.com,sent,poems,p1,2027-01-09T09:00:00Z",
        "dee@example.com,sent,welcome,hello,2027-01-09T09:00:00Z",
      ],
      [
        ",welcome,,finish",
        "cy@example.com,welcome,,hold",
        "eli@example.com,welcome,,resume at best-of",
      ],
    )

    expect result.stdout.lines() == [
      "- Sequences: 2",
      "- Routes that stop at a future click: 0",
      "- Readers: 2 enrolled, 2 held, 1 finished, 1 unsubscribed",
      "- Released by decisions: 2",
    ]
    expect lines_of("released.csv")
      == ["address,automation,line", "ann@example.com,welcome,2", "bo@example.com,welcome,2"]
    expect unmatched_rows() == ["- The row on line 4."]
    expect first_sends() == [
      "ann@example.com p2 2027-01-11T09:00:00.000Z",
      "dee@example.com best-of 2027-01-11T09:00:00.000Z",
    ]
    expect lines_of("finished.csv") == ["address", "bo@example.com"]
  })
}

test "a reader is only released once no automation holds them" with scenarios {
  with_empty_disk(() => {
    result = decide(
      [newer_welcome(), course_with_offer()],
      active(["ann", "bo", "cy"]),
      older_welcome(["ann"])
        + [
          "ann@example.com,sent,course,l1,2027-01-05T09:00:00Z",
          "bo@example.com,sent,welcome,hello,2025-01-01T09:00:00Z",
        ]
        + older_welcome(["cy"]),
      [
        ",welcome,,hold",
        ",welcome,no route sends tips at that point in their history,finish",
        "ann@example.com,course,their branch isn't known: it depends on a click on offer,",
      ],
    )

    expect result.stdout.lines() == [
      "- Sequences: 4",
      "- Routes that stop at a future click: 1",
      "- Readers: 0 enrolled, 2 held, 1 finished, 0 unsubscribed",
      "- Released by decisions: 1",
    ]
    expect lines_of("released.csv")[1..] == ["cy@example.com,welcome,3"]
    expect unmatched_rows() == ["None."]
    expect lines_of("held.csv")[1..] == [
      `"ann@example.com","course","their branch isn't known: it depends on a click on offer"`,
      `"bo@example.com","welcome","best-of was due more than 14 days before the cutover"`,
    ]
  })
}

test "a reader with two holds counts once, and a row that lost to another still matched"
    with scenarios {
  with_empty_disk(() => {
    result = decide(
      [newer_welcome(), course_with_offer()],
      active(["ann", "bo"]),
      older_welcome(["ann", "fay"]) + ["ann@example.com,sent,course,l1,2027-01-05T09:00:00Z"],
      [
        "fay@example.com,welcome,,finish",
        ",welcome,,hold",
        ",course,,finish",
        "bo@example.com,course,,hold",
        "ann@example.com,welcome,,finish",
        ",course,their branch isn't known,hold",
      ],
    )

    expect result.stdout.lines().last() == "- Released by decisions: 1"
    expect lines_of("released.csv")[1..]
      == ["ann@example.com,welcome,6", "ann@example.com,course,4"]
    expect unmatched_rows() == [2, 5, 7].map(line => "- The row on line {line}.")
  })
}

test "a guess that a reader clicked doesn't send thanks before the nudge was due" with scenarios {
  with_empty_disk(() => {
    result = decide(
      [course_with_offer()],
      active(["ann", "bo", "cy"]),
      [
        "ann@example.com,sent,course,l1,2027-01-05T09:00:00Z",
        "bo@example.com,sent,course,l1,2027-01-02T09:00:00Z",
        "bo@example.com,sent,course,offer,2027-01-09T09:00:00Z",
        "cy@example.com,sent,course,l1,2027-01-02T09:00:00Z",
        "cy@example.com,sent,course,offer,2027-01-09T09:00:00Z",
        "cy@example.com,clicked,course,offer,2027-01-09T10:00:00Z",
      ],
      [",course,,hadn't clicked on offer", "bo@example.com,course,,clicked on offer"],
    )

    expect result.stdout.lines() == [
      "- Sequences: 4",
      "- Routes that stop at a future click: 1",
      "- Readers: 3 enrolled, 0 held, 0 finished, 0 unsubscribed",
      "- Released by decisions: 2",
    ]
    expect first_sends() == [
      "ann@example.com offer 2027-01-12T09:00:00.000Z",
      "bo@example.com thanks 2027-01-13T09:00:00.000Z",
      "cy@example.com thanks 2027-01-11T09:00:00.000Z",
    ]
    expect catch_up_steps() == ["0s offer", "4d nudge"]
  })
}

test "only the deciding row's guesses count, and they have to settle every branch" with scenarios {
  fiction = [send("plot"), wait(2), if_clicked("plot", [send("workshop")])]
  names: List<Str> = ["ann", "bo", "cy", "dee"]
  with_empty_disk(() => {
    result = decide(
      [named("welcome", [send("hello"), wait(2), if_interest("fiction", fiction)])],
      names.map(name => "{name}@example.com,active,{if name == "bo" { "fiction" } else { "" }}"),
      names.map(name => "{name}@example.com,sent,welcome,hello,2027-01-09T09:00:00Z"),
      [
        ",welcome,,not interested in fiction",
        "cy@example.com,welcome,,interested in fiction; hadn't clicked on plot",
        "dee@example.com,welcome,,interested in fiction",
      ],
    )

    expect result.stdout.lines() == [
      "- Sequences: 3",
      "- Routes that stop at a future click: 1",
      "- Readers: 1 enrolled, 2 held, 1 finished, 0 unsubscribed",
      "- Released by decisions: 2",
    ]
    expect first_sends() == ["cy@example.com plot 2027-01-11T09:00:00.000Z"]
    expect lines_of("report.md")
      .has("- 2 readers in welcome: their branch isn't known: it depends on a click on plot.")
  })
}

test "readers resume after the usual wait or at the cutover, and get nothing twice" with scenarios {
  with_empty_disk(() => {
    result = decide(
      [newer_welcome()],
      active(["ann", "bo", "cy"]),
      older_welcome(["cy"]) + [
        "ann@example.com,sent,welcome,hello,2027-01-07T09:00:00Z",
        "ann@example.com,sent,welcome,tips,2027-01-09T09:00:00Z",
        "bo@example.com,sent,welcome,hello,2025-01-01T09:00:00Z",
      ],
      [",welcome,,resume at best-of", "CY@example.com,Welcome,, Resume at Tips "],
    )

    expect result.stdout.lines() == [
      "- Sequences: 2",
      "- Routes that stop at a future click: 0",
      "- Readers: 2 enrolled, 0 held, 1 finished, 0 unsubscribed",
      "- Released by decisions: 3",
    ]
    expect first_sends() == [
      "ann@example.com best-of 2027-01-11T09:00:00.000Z",
      "bo@example.com best-of 2027-01-10T00:00:00.000Z",
    ]
    expect catch_up_steps() == ["0s best-of", "7d bye"]
  })
}

test "held.csv with one more column will do, even where its cells look like formulas"
    with scenarios {
  names: List<Str> = ["ann", "+bo", "=cy", "-dee", "=o'eli"]
  history = names.map(name => "{name}@example.com,sent,@home,a,2025-01-01T09:00:00Z")
  with_empty_disk(() => {
    courses: List<Text> = [named("@home", [send("a"), send("=b, or -c")])]
    _ = decide(
      courses,
      active(names),
      history + ["fay@example.com,sent,,a,2025-01-01T09:00:00Z"],
      [],
    )
    held = lines_of("held.csv")
    rows = held[1..].map(row => if row.contains("fay") { "{row}," } else { "{row},finish" })
    write_file("d.csv", "{held[0]},decision\n{rows.join("\n")}")
    expect run_command(deciding.replace("plan", "second")).stdout.lines()[2]
      == "- Readers: 0 enrolled, 1 held, 5 finished, 0 unsubscribed"
  })
}

test "resuming at an email that both sides send is refused" with scenarios {
  with_empty_disk(() => {
    result = decide(
      [named("course", daily_or_weekly())],
      ["ann@example.com,active,"],
      ["ann@example.com,sent,course,hello,2027-01-09T09:00:00Z"],
      ["ann@example.com,course,,resume at l1"],
    )

    expect_refusal(result, `d.csv: line 2: "l1" isn't sent by exactly one step of "course"`)
  })
}

test "a wrong or missing decisions file is named, and nothing is written" with scenarios {
  with_empty_disk(() => {
    write_exports([newer_welcome()], active(["ann"]), older_welcome(["ann"]))
    expect_refusal(run_command(deciding), "d.csv: no such file or folder", exit_code: 2)

    write_file("d.csv", "address,automation,reason\n")
    expect_refusal(run_command(deciding), `d.csv: there's no column named "decision"`)

    write_decisions([
      "ann@example.com,welcome,,finish",
      "Ann@Example.com,welcome,,resume at best-of",
    ])
    expect_refusal(
      run_command(deciding),
      "d.csv: line 3: it repeats an earlier row's address, automation and reason",
    )
  })
}
