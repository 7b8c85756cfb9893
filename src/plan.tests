import ./fixtures { day, if_interest, send, sent, subscriber, wait }

// The cutover is on day 10.
fn planned(everyone: [Reader]) -> Plan {
  steps = [
    send("a"),
    wait(2),
    if_interest("x", [send("x1"), wait(1), send("x2")], [send("y")]),
    wait(5),
    send("z"),
  ]
  make([fixtures.automation("c", steps)], everyone, day(10), can_chain: true)
}

fn enrolled(sequence: SequenceId, position: Size, on_day: Int) -> Outcome {
  :enrolled([Enrollment { automation: "c", place: Place { sequence, position }, at: day(on_day) }])
}

test "readers join the routes' own sequences partway" {
  result = planned([
    subscriber("x", [sent("a", 9)]),
    subscriber("none", [sent("a", 8)]),
    subscriber("", [sent("a", 6), sent("y", 8)]),
    subscriber("", [sent("a", 1), sent("y", 3), sent("z", 8)]),
  ])

  expect result.sequences.map(sequence => sequence.name) == ["c-1", "c-2", "c-3"]
  expect result.entries.map(entry => entry.sequence) == [0, 2]
  expect result.verdicts.map(verdict => verdict.outcome)
    == [enrolled(0, 1, 11), enrolled(2, 1, 10), enrolled(1, 0, 13), :finished]
}

test "readers who had a later email share a catch-up that leaves it out" {
  result = planned([
    subscriber("x", [sent("x2", 1, none), sent("a", 9)]),
    subscriber("x", [sent("x2", 1, none), sent("a", 8)]),
  ])

  drips: List<Drip> = [Drip { wait: 0s, email: "x1" }, Drip { wait: 24h * 6, email: "z" }]
  expect result.sequences[3..] == [Sequence { name: "catch-up-61cecbfc80-1", drips }]
  expect result.verdicts.map(verdict => verdict.outcome) == [enrolled(3, 0, 11), enrolled(3, 0, 10)]
}
