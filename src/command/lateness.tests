// Readers whose next email was due before the cutover.
import server/scenarios
import ../fixtures { send, wait }
import ../main { with_empty_disk }
import ./helpers { active, expect_only_hold, first_sends, lines_of, move_welcome }

fn extended_course() -> List<Text> {
  [send("hello"), wait(2), send("tips"), wait(2), send("archive"), wait(2), send("bye")]
}

test "a reader who finished before the course was extended is held" with scenarios {
  with_empty_disk(() => {
    counts = move_welcome(extended_course(), active(["ann", "bo"]), [
      "ann@example.com,sent,welcome,hello,2025-01-01T09:00:00Z",
      "ann@example.com,sent,welcome,tips,2025-01-03T09:00:00Z",
      "bo@example.com,sent,welcome,hello,2027-01-09T09:00:00Z",
    ])

    expect counts == "- Readers: 1 enrolled, 1 held, 0 finished, 0 unsubscribed"
    expect_only_hold("ann@example.com", "archive was due more than 14 days before the cutover")
    expect first_sends() == ["bo@example.com tips 2027-01-11T09:00:00.000Z"]
  })
}

test "an email that's 14 days late goes out, and one second more holds the reader" with scenarios {
  with_empty_disk(() => {
    counts = move_welcome(extended_course(), active(["ann", "bo"]), [
      "ann@example.com,sent,welcome,hello,2026-12-23T00:00:00Z",
      "ann@example.com,sent,welcome,tips,2026-12-25T00:00:00Z",
      "bo@example.com,sent,welcome,hello,2026-12-22T23:59:59Z",
      "bo@example.com,sent,welcome,tips,2026-12-24T23:59:59Z",
    ])

    expect counts == "- Readers: 1 enrolled, 1 held, 0 finished, 0 unsubscribed"
    expect_only_hold("bo@example.com", "archive was due more than 14 days before the cutover")
    expect first_sends() == ["ann@example.com archive 2027-01-10T00:00:00.000Z"]
  })
}

test "a late email that came by broadcast holds a reader who has more to get" with scenarios {
  with_empty_disk(() => {
    subscribers = active(["ann", "bo"]) + ["cy@example.com,unsubscribed,none"]
    counts = move_welcome(extended_course(), subscribers, [
      "ann@example.com,sent,welcome,hello,2025-01-01T09:00:00Z",
      "ann@example.com,sent,welcome,tips,2025-01-03T09:00:00Z",
      "bo@example.com,sent,welcome,hello,2025-01-01T09:00:00Z",
      "bo@example.com,sent,welcome,tips,2025-01-03T09:00:00Z",
      "cy@example.com,sent,welcome,hello,2025-01-01T09:00:00Z",
      "cy@example.com,sent,welcome,tips,2025-01-03T09:00:00Z",
      "ann@example.com,sent,,archive,2026-06-01T09:00:00Z",
      "bo@example.com,sent,,archive,2026-06-01T09:00:00Z",
      "bo@example.com,sent,,bye,2026-07-01T09:00:00Z",
    ])

    expect counts == "- Readers: 0 enrolled, 1 held, 1 finished, 1 unsubscribed"
    expect_only_hold("ann@example.com", "archive was due more than 14 days before the cutover")
    expect lines_of("finished.csv") == ["address", "bo@example.com"]
    expect lines_of("unsubscribed.csv") == ["address", "cy@example.com"]
  })
}

test "a reader who entered long ago and was never sent anything is held" with scenarios {
  with_empty_disk(() => {
    counts = move_welcome(extended_course(), active(["ann", "bo"]), [
      "ann@example.com,entered,welcome,,2026-11-01T09:00:00Z",
      "bo@example.com,entered,welcome,,2027-01-02T09:00:00Z",
    ])

    expect counts == "- Readers: 1 enrolled, 1 held, 0 finished, 0 unsubscribed"
    expect_only_hold("ann@example.com", "hello was due more than 14 days before the cutover")
    expect first_sends() == ["bo@example.com hello 2027-01-10T00:00:00.000Z"]
  })
}

test "lateness counts from when an email was due, and not from the one before" with scenarios {
  with_empty_disk(() => {
    counts = move_welcome([send("hello"), wait(60), send("check-in")], active(["ann", "bo"]), [
      "ann@example.com,sent,welcome,hello,2026-11-20T09:00:00Z",
      "bo@example.com,sent,welcome,hello,2026-10-20T09:00:00Z",
    ])

    expect counts == "- Readers: 1 enrolled, 1 held, 0 finished, 0 unsubscribed"
    expect_only_hold("bo@example.com", "check-in was due more than 14 days before the cutover")
    expect first_sends() == ["ann@example.com check-in 2027-01-19T09:00:00.000Z"]
  })
}
