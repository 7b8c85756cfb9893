// These tests run the real main on a simulated machine, with the files in example/. Those that
// bring their own files are in command/, by subject.
import server/scenarios {
  check_all_or_nothing, check_concurrent, read_file, run_command, write_file,
}
import ./command/helpers { command, deciding, expect_refusal, lines_of }

const example_automations: Str = embed "../example/automations.json"
const example_subscribers: Str = embed "../example/subscribers.csv"
const example_history: Str = embed "../example/history.csv"
const example_decisions: Str = embed "../example/decisions.csv"
const example_report: Str = embed "../example/report.md"

pub fn with_empty_disk(scene: fn()) { scenarios.run(main, autostart: false, scene) }

pub fn with_example(scene: fn()) {
  scenarios.run(
    main,
    autostart: false,
    files: [
      ("a.json", example_automations),
      ("s.csv", example_subscribers),
      ("h.csv", example_history),
    ],
    scene,
  )
}

test "every reader of the example is in one file" with scenarios {
  with_example(() => {
    expect run_command(command).exit_code == 0
    expect lines_of("enrollments.csv") == [
      "address,automation,sequence,step,email,send_at,remaining_wait",
      "ann@example.com,welcome,welcome-1,3,dialogue,2027-01-11T09:00:00.000Z,1d9h",
      "bo@example.com,welcome,welcome-3,2,essays,2027-01-11T18:00:00.000Z,1d18h",
      "bo@example.com,editing,editing-2,1,workshop,2027-01-11T12:00:00.000Z,1d12h",
      "dee@example.com,welcome,catch-up-ef40873de2-1,1,plot,2027-01-11T08:00:00.000Z,1d8h",
    ]
    expect lines_of("held.csv") == [
      "address,automation,reason",
      `"cy@example.com","welcome","their branch isn't known: it depends on an interest in fiction"`,
      `"fay@example.com","editing","their branch isn't known: it depends on a click on checklist"`,
    ]
    expect lines_of("finished.csv") == ["address", "gus@example.com"]
    expect lines_of("unsubscribed.csv") == ["address", "eli@example.com"]
  })
}

test "the report gives the entry tags, the click branches and the holds" with scenarios {
  with_example(() => {
    expect run_command(command).stdout.lines() == [
      "- Sequences: 7",
      "- Routes that stop at a future click: 1",
      "- Readers: 3 enrolled, 2 held, 1 finished, 1 unsubscribed",
    ]
    expect read_file("plan/report.md") == example_report
    expect read_file("plan/released.csv") is none
  })
}

test "the example's decision releases Cy, as README.md shows" with scenarios {
  with_example(() => {
    write_file("d.csv", example_decisions)
    expect run_command(deciding).stdout.lines() == [
      "- Sequences: 7",
      "- Routes that stop at a future click: 1",
      "- Readers: 4 enrolled, 1 held, 1 finished, 1 unsubscribed",
      "- Released by decisions: 1",
    ]
    expect lines_of("enrollments.csv")
      .has("cy@example.com,welcome,welcome-1,2,plot,2027-01-11T10:00:00.000Z,1d10h")
    expect lines_of("released.csv") == ["address,automation,line", "cy@example.com,welcome,2"]
  })
}

test "only --no-chaining keeps sequences from adding tags" with scenarios {
  (flag, handovers) = each(("", 2), (" --no-chaining", 0))
  with_example(() => {
    expect run_command(command + flag).exit_code == 0
    expect lines_of("sequences.json").count(line => line.contains("then_add_tag")) == handovers
  })
}

test "bad input is named, and nothing is written" with scenarios {
  with_example(() => {
    missing = run_command(command.replace("s.csv", "x"))
    expect_refusal(missing, "x: no such file or folder", exit_code: 2)
    expect_refusal(
      run_command(command.replace("01-10", "01-09")),
      `h.csv: line 5: "welcome" was still sending after the cutover`,
    )

    expect run_command(command.replace("a.json", "s.csv")).exit_code == 1
    expect run_command(command.replace("s.csv", "h.csv")).exit_code == 1
    expect run_command(command.replace("T00:00:00Z", "")).exit_code == 2
    expect read_file("plan/sequences.json") is none
  })
}

test "a folder that's in use is left alone" with scenarios {
  with_example(() => {
    write_file("plan/held.csv", "my decisions")
    expect_refusal(run_command(command), "plan: it already exists", exit_code: 3)
    expect lines_of("held.csv") == ["my decisions"]
  })
}

test "whatever fails, the plan is whole or missing" with scenarios {
  with_example(() => check_all_or_nothing(command))
}

table Input   | file: Str | contents: Str {
  automations | "a.json"  | example_automations
  subscribers | "s.csv"   | example_subscribers
  history     | "h.csv"   | example_history
}

// Changes one byte of a file, or cuts the file there.
test "a damaged file gives a plan or a message that names a file" (
  input: Input,
  position: u16,
  new_byte: u8?,
) with scenarios {
  var bytes = copy input.contents.bytes
  index = Int(position) % bytes.size
  if new_byte is some(byte) { bytes[index] = byte } else { bytes.truncate(index) }
  with_example(() => {
    write_file(input.file, bytes)
    result = run_command(command)
    expect (result.exit_code == 0) == (read_file("plan/enrollments.csv") is not none)
    expect result.exit_code == 0
      or Input.all.any(named => result.stderr.starts_with("midstream: {named.file}: "))
  })
}

test "of two runs into one folder, only one writes it" with scenarios {
  with_example(() => check_concurrent(command, command + " --no-chaining", busy: ["busy"]))
}
