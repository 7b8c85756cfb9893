// What a reader's history shows of their place, where interests changed or times are a little off.
import server/scenarios
import ../fixtures { if_clicked, if_interest, send, wait }
import ../main { with_empty_disk }
import ./helpers {
  active, daily_or_weekly, expect_counts, expect_only_hold, first_sends, lines_of, move_welcome,
}

test "a reason names the interest of a branch that's behind the reader" with scenarios {
  fiction = [send("intro"), wait(2), send("plot")]
  other = [send("intro"), wait(2), send("essays")]
  steps = [send("hello"), wait(1), if_interest("fiction", fiction, other)]
  with_empty_disk(() => {
    counts = move_welcome(
      steps,
      ["cy@example.com,active,", "dee@example.com,active,fiction"],
      [
        "cy@example.com,sent,welcome,hello,2027-01-08T09:00:00Z",
        "cy@example.com,sent,welcome,intro,2027-01-09T09:00:00Z",
        "dee@example.com,sent,welcome,hello,2027-01-08T09:00:00Z",
        "dee@example.com,sent,welcome,intro,2027-01-09T09:00:00Z",
      ],
    )

    expect counts == "- Readers: 1 enrolled, 1 held, 0 finished, 0 unsubscribed"
    expect_only_hold(
      "cy@example.com",
      "their branch isn't known: it depends on an interest in fiction",
    )
    expect first_sends() == ["dee@example.com plot 2027-01-11T09:00:00.000Z"]
  })
}

test "a reader who dropped an interest isn't held for a click, or for a missing one"
    with scenarios {
  steps = [
    send("hello"),
    wait(1),
    if_interest("fiction", [send("plot")], [send("essays")]),
    wait(1),
    if_clicked(
      "hello",
      [send("tips"), wait(2), send("offer")],
      [send("tips"), wait(2), send("bye")],
    ),
  ]
  with_empty_disk(() => {
    counts = move_welcome(steps, active(["ann", "bo"]), [
      "ann@example.com,sent,welcome,hello,2027-01-07T09:00:00Z",
      "ann@example.com,sent,welcome,plot,2027-01-08T09:00:00Z",
      "ann@example.com,sent,welcome,tips,2027-01-09T09:00:00Z",
      "bo@example.com,sent,welcome,hello,2027-01-07T09:00:00Z",
      "bo@example.com,sent,welcome,plot,2027-01-08T09:00:00Z",
      "bo@example.com,sent,welcome,tips,2027-01-09T09:00:00Z",
      "ann@example.com,clicked,welcome,hello,2027-01-07T12:00:00Z",
    ])

    expect counts == "- Readers: 2 enrolled, 0 held, 0 finished, 0 unsubscribed"
    expect first_sends() == [
      "ann@example.com offer 2027-01-11T09:00:00.000Z",
      "bo@example.com bye 2027-01-11T09:00:00.000Z",
    ]
  })
}

test "a reader is held if only a dropped interest explains an email that she didn't click for"
    with scenarios {
  by_interest = if_interest("fiction", [send("tips")], [send("essays")])
  steps = [
    send("hello"),
    wait(1),
    if_clicked("hello", [send("tips")], [by_interest]),
    if_interest("fiction", [wait(9)], [wait(2)]),
    send("bye"),
  ]
  with_empty_disk(() => {
    counts = move_welcome(steps, active(["ann"]) + ["bo@example.com,active,fiction"], [
      "ann@example.com,sent,welcome,hello,2027-01-08T09:00:00Z",
      "ann@example.com,sent,welcome,tips,2027-01-09T09:00:00Z",
      "bo@example.com,sent,welcome,hello,2027-01-08T09:00:00Z",
      "bo@example.com,sent,welcome,tips,2027-01-09T09:00:00Z",
    ])

    expect counts == "- Readers: 1 enrolled, 1 held, 0 finished, 0 unsubscribed"
    expect_counts(sequences: 5, stops: 1)
    expect_only_hold(
      "ann@example.com",
      "their branch isn't known: it depends on an interest in fiction",
    )
    expect first_sends() == ["bo@example.com bye 2027-01-18T09:00:00.000Z"]
  })
}

test "a lesson may be 2 hours early, and one second more holds the reader" with scenarios {
  with_empty_disk(() => {
    counts = move_welcome(daily_or_weekly(), active(["ann", "bo", "cy"]), [
      "ann@example.com,sent,welcome,hello,2027-01-02T09:02:00Z",
      "ann@example.com,sent,welcome,l1,2027-01-09T09:00:00Z",
      "bo@example.com,sent,welcome,hello,2027-01-02T11:00:00Z",
      "bo@example.com,sent,welcome,l1,2027-01-09T09:00:00Z",
      "cy@example.com,sent,welcome,hello,2027-01-02T11:00:01Z",
      "cy@example.com,sent,welcome,l1,2027-01-09T09:00:00Z",
    ])

    expect counts == "- Readers: 2 enrolled, 1 held, 0 finished, 0 unsubscribed"
    expect_only_hold(
      "cy@example.com",
      "their branch isn't known: it depends on an interest in daily",
    )
    expect first_sends() == [
      "ann@example.com l2 2027-01-16T09:00:00.000Z",
      "bo@example.com l2 2027-01-16T09:00:00.000Z",
    ]
  })
}

test "a weekly reader is held if a lesson came a minute early for the daily side" with scenarios {
  with_empty_disk(() => {
    counts = move_welcome(daily_or_weekly(), active(["ann"]) + ["bo@example.com,active,daily"], [
      "ann@example.com,sent,welcome,hello,2027-01-08T09:01:00Z",
      "ann@example.com,sent,welcome,l1,2027-01-09T09:00:00Z",
      "bo@example.com,sent,welcome,hello,2027-01-08T09:01:00Z",
      "bo@example.com,sent,welcome,l1,2027-01-09T09:00:00Z",
    ])

    expect counts == "- Readers: 1 enrolled, 1 held, 0 finished, 0 unsubscribed"
    expect_only_hold(
      "ann@example.com",
      "their branch isn't known: it depends on an interest in daily",
    )
    expect first_sends() == ["bo@example.com l2 2027-01-10T09:00:00.000Z"]
  })
}

test "a lone entered row may be 2 hours late, and any other holds the reader" with scenarios {
  everyone = active(["ann", "bo", "cy", "dee"])
  with_empty_disk(() => {
    counts = move_welcome([send("hello"), wait(2), send("tips")], everyone, [
      "ann@example.com,sent,welcome,hello,2027-01-09T09:00:00Z",
      "ann@example.com,entered,welcome,,2027-01-09T09:01:00Z",
      "bo@example.com,sent,welcome,hello,2027-01-09T09:00:00Z",
      "bo@example.com,entered,welcome,,2027-01-09T11:00:00Z",
      "bo@example.com,entered,welcome,,2027-01-09T11:00:00Z",
      "cy@example.com,sent,welcome,hello,2027-01-09T09:00:00Z",
      "cy@example.com,entered,welcome,,2027-01-09T11:00:01Z",
      "dee@example.com,sent,welcome,hello,2027-01-09T09:00:00Z",
      "dee@example.com,entered,welcome,,2027-01-09T09:00:00Z",
      "dee@example.com,entered,welcome,,2027-01-09T09:01:00Z",
    ])

    expect counts == "- Readers: 2 enrolled, 2 held, 0 finished, 0 unsubscribed"
    expect lines_of("report.md").last()
      == "- 2 readers in welcome: they entered the automation more than once."
    expect first_sends() == [
      "ann@example.com tips 2027-01-11T09:00:00.000Z",
      "bo@example.com tips 2027-01-11T09:00:00.000Z",
    ]
  })
}
