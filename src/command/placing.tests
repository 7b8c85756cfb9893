// Finding a reader's place from their rows, even if interests changed or times are a little off.
import server/scenarios { run_command }
import ../fixtures { if_clicked, if_interest, named, send, stop, wait }
import ../main { with_empty_disk }
import ./helpers {
  active, catch_up_steps, command, daily_or_weekly, expect_counts, expect_only_hold, expect_refusal,
  first_sends, hello, hello_then_tips, lines_of, move_welcome, ninth, write_exports,
}

fn plot_or_essays() -> List<Text> {
  sides = if_interest("fiction", [send("plot")], [send("essays")])
  [send("hello"), wait(2), sides, wait(3), send("tips"), `{"wait": "1w"}`, send("bye")]
}

test "without chaining, each reader joins the one sequence for their side" with scenarios {
  with_empty_disk(() => {
    write_exports(
      [named("welcome", plot_or_essays())],
      ["ann@example.com,active,fiction", "bo@example.com,active,none"],
      [hello("ann", ninth), hello("bo", ninth)],
    )

    expect run_command(command + " --no-chaining").exit_code == 0
    expect_counts(sequences: 2, stops: 0)
    expect lines_of("enrollments.csv")[1..] == [
      "ann@example.com,welcome,welcome-1,2,plot,2027-01-11T09:00:00.000Z,1d9h",
      "bo@example.com,welcome,welcome-2,2,essays,2027-01-11T09:00:00.000Z,1d9h",
    ]
  })
}

test "a branch that stops finishes a reader, and holds one whose interest is unknown"
    with scenarios {
  steps = [send("hello"), wait(2), if_interest("customer", [stop()]), send("offer")]
  subscribers = ["ann@example.com,active,customer", "cy@example.com,active,"] + active(["bo"])
  with_empty_disk(() => {
    counts = move_welcome(steps, subscribers, ["ann", "bo", "cy"].map(name => hello(name, ninth)))
    expect counts == "- Readers: 1 enrolled, 1 held, 1 finished, 0 unsubscribed"
    expect_counts(sequences: 2, stops: 0)
    expect first_sends() == ["bo@example.com offer 2027-01-11T09:00:00.000Z"]
    expect lines_of("finished.csv") == ["address", "ann@example.com"]
  })
}

test "rows that disagree hold a reader, and a catch-up skips a broadcast" with scenarios {
  subscribers = ["ann@example.com,active,fiction", "ann@example.com,active,poetry"]
    + active(["bo"])
    + ["cy@example.com,active,fiction"]
  with_empty_disk(() => {
    counts = move_welcome(plot_or_essays(), subscribers, [
      hello("ann", ninth),
      "bo@example.com,clicked,welcome,hello,{ninth}",
      hello("cy", ninth),
      "cy@example.com,sent,,tips,2026-12-01T09:00:00Z",
    ])

    expect counts == "- Readers: 1 enrolled, 2 held, 0 finished, 0 unsubscribed"
    expect_counts(sequences: 4, stops: 0)
    expect first_sends() == ["cy@example.com plot 2027-01-11T09:00:00.000Z"]
    expect catch_up_steps() == ["0s plot", "10d bye"]
  })
}

test "an email may have gone out at the cutover, but not a second later" with scenarios {
  history = [hello("ann", "2027-01-10T00:00:00Z"), hello("bo", "2027-01-10T00:00:01Z")]
  with_empty_disk(() => {
    write_exports([hello_then_tips()], active(["ann", "bo"]), history)
    expect_refusal(
      run_command(command),
      `h.csv: line 3: "welcome" was still sending after the cutover`,
    )
  })
}

test "a reason names the interest of a branch that's behind the reader" with scenarios {
  fiction = [send("intro"), wait(2), send("plot")]
  other = [send("intro"), wait(2), send("essays")]
  steps = [send("hello"), wait(1), if_interest("fiction", fiction, other)]
  with_empty_disk(() => {
    counts = move_welcome(
      steps,
      ["cy@example.com,active,", "dee@example.com,active,fiction"],
      [
        "cy@example.com,sent,welcome,hello,2027-01-08T09:00:00Z",
        "cy@example.com,sent,welcome,intro,2027-01-09T09:00:00Z",
        "dee@example.com,sent,welcome,hello,2027-01-08T09:00:00Z",
        "dee@example.com,sent,welcome,intro,2027-01-09T09:00:00Z",
      ],
    )

    expect counts == "- Readers: 1 enrolled, 1 held, 0 finished, 0 unsubscribed"
    expect_only_hold(
      "cy@example.com",
      "their branch isn't known: it depends on an interest in fiction",
    )
    expect first_sends() == ["dee@example.com plot 2027-01-11T09:00:00.000Z"]
  })
}

test "a reader who dropped an interest isn't held for a click, or for a missing one"
    with scenarios {
  steps = [
    send("hello"),
    wait(1),
    if_interest("fiction", [send("plot")], [send("essays")]),
    wait(1),
    if_clicked(
      "hello",
      [send("tips"), wait(2), send("offer")],
      [send("tips"), wait(2), send("bye")],
    ),
  ]
  with_empty_disk(() => {
    counts = move_welcome(steps, active(["ann", "bo"]), [
      "ann@example.com,sent,welcome,hello,2027-01-07T09:00:00Z",
      "ann@example.com,sent,welcome,plot,2027-01-08T09:00:00Z",
      "ann@example.com,sent,welcome,tips,2027-01-09T09:00:00Z",
      "bo@example.com,sent,welcome,hello,2027-01-07T09:00:00Z",
      "bo@example.com,sent,welcome,plot,2027-01-08T09:00:00Z",
      "bo@example.com,sent,welcome,tips,2027-01-09T09:00:00Z",
      "ann@example.com,clicked,welcome,hello,2027-01-07T12:00:00Z",
    ])

    expect counts == "- Readers: 2 enrolled, 0 held, 0 finished, 0 unsubscribed"
    expect first_sends() == [
      "ann@example.com offer 2027-01-11T09:00:00.000Z",
      "bo@example.com bye 2027-01-11T09:00:00.000Z",
    ]
  })
}

test "a reader is held if only a dropped interest explains an email that she didn't click for"
    with scenarios {
  by_interest = if_interest("fiction", [send("tips")], [send("essays")])
  steps = [
    send("hello"),
    wait(1),
    if_clicked("hello", [send("tips")], [by_interest]),
    if_interest("fiction", [wait(9)], [wait(2)]),
    send("bye"),
  ]
  with_empty_disk(() => {
    counts = move_welcome(steps, active(["ann"]) + ["bo@example.com,active,fiction"], [
      "ann@example.com,sent,welcome,hello,2027-01-08T09:00:00Z",
      "ann@example.com,sent,welcome,tips,2027-01-09T09:00:00Z",
      "bo@example.com,sent,welcome,hello,2027-01-08T09:00:00Z",
      "bo@example.com,sent,welcome,tips,2027-01-09T09:00:00Z",
    ])

    expect counts == "- Readers: 1 enrolled, 1 held, 0 finished, 0 unsubscribed"
    expect_counts(sequences: 5, stops: 1)
    expect_only_hold(
      "ann@example.com",
      "their branch isn't known: it depends on an interest in fiction",
    )
    expect first_sends() == ["bo@example.com bye 2027-01-18T09:00:00.000Z"]
  })
}

test "a lesson may be 2 hours early, and one second more holds the reader" with scenarios {
  with_empty_disk(() => {
    counts = move_welcome(daily_or_weekly(), active(["ann", "bo", "cy"]), [
      "ann@example.com,sent,welcome,hello,2027-01-02T09:02:00Z",
      "ann@example.com,sent,welcome,l1,2027-01-09T09:00:00Z",
      "bo@example.com,sent,welcome,hello,2027-01-02T11:00:00Z",
      "bo@example.com,sent,welcome,l1,2027-01-09T09:00:00Z",
      "cy@example.com,sent,welcome,hello,2027-01-02T11:00:01Z",
      "cy@example.com,sent,welcome,l1,2027-01-09T09:00:00Z",
    ])

    expect counts == "- Readers: 2 enrolled, 1 held, 0 finished, 0 unsubscribed"
    expect_only_hold(
      "cy@example.com",
      "their branch isn't known: it depends on an interest in daily",
    )
    expect first_sends() == [
      "ann@example.com l2 2027-01-16T09:00:00.000Z",
      "bo@example.com l2 2027-01-16T09:00:00.000Z",
    ]
  })
}

test "a weekly reader is held if a lesson came a minute early for the daily side" with scenarios {
  with_empty_disk(() => {
    counts = move_welcome(daily_or_weekly(), active(["ann"]) + ["bo@example.com,active,daily"], [
      "ann@example.com,sent,welcome,hello,2027-01-08T09:01:00Z",
      "ann@example.com,sent,welcome,l1,2027-01-09T09:00:00Z",
      "bo@example.com,sent,welcome,hello,2027-01-08T09:01:00Z",
      "bo@example.com,sent,welcome,l1,2027-01-09T09:00:00Z",
    ])

    expect counts == "- Readers: 1 enrolled, 1 held, 0 finished, 0 unsubscribed"
    expect_only_hold(
      "ann@example.com",
      "their branch isn't known: it depends on an interest in daily",
    )
    expect first_sends() == ["bo@example.com l2 2027-01-10T09:00:00.000Z"]
  })
}

test "a lone entered row may be 2 hours late, and any other holds the reader" with scenarios {
  everyone = active(["ann", "bo", "cy", "dee"])
  with_empty_disk(() => {
    counts = move_welcome([send("hello"), wait(2), send("tips")], everyone, [
      "ann@example.com,sent,welcome,hello,2027-01-09T09:00:00Z",
      "ann@example.com,entered,welcome,,2027-01-09T09:01:00Z",
      "bo@example.com,sent,welcome,hello,2027-01-09T09:00:00Z",
      "bo@example.com,entered,welcome,,2027-01-09T11:00:00Z",
      "bo@example.com,entered,welcome,,2027-01-09T11:00:00Z",
      "cy@example.com,sent,welcome,hello,2027-01-09T09:00:00Z",
      "cy@example.com,entered,welcome,,2027-01-09T11:00:01Z",
      "dee@example.com,sent,welcome,hello,2027-01-09T09:00:00Z",
      "dee@example.com,entered,welcome,,2027-01-09T09:00:00Z",
      "dee@example.com,entered,welcome,,2027-01-09T09:01:00Z",
    ])

    expect counts == "- Readers: 2 enrolled, 2 held, 0 finished, 0 unsubscribed"
    expect lines_of("report.md").last()
      == "- 2 readers in welcome: they entered the automation more than once."
    expect first_sends() == [
      "ann@example.com tips 2027-01-11T09:00:00.000Z",
      "bo@example.com tips 2027-01-11T09:00:00.000Z",
    ]
  })
}
