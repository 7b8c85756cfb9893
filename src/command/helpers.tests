// What the tests of the whole command share: writing its files, running it, and reading its plan.
import server/scenarios { CommandResult, read_file, run_command, write_file }
import ../fixtures { if_interest, named, send, wait }

pub const command = "a.json s.csv h.csv --cutover 2027-01-10T00:00:00Z --out plan"
pub const deciding = command + " --decisions d.csv"
pub const ninth = "2027-01-09T09:00:00Z"

pub fn active(names: [Str]) -> List<Text> { names.map(name => "{name}@example.com,active,none") }

pub fn hello(name: Str, at: Str) -> Text { "{name}@example.com,sent,welcome,hello,{at}" }

pub fn hello_then_tips() -> Text { named("welcome", [send("hello"), wait(2), send("tips")]) }

pub fn daily_or_weekly() -> List<Text> {
  daily = [wait(1), send("l1"), wait(1), send("l2"), wait(1), send("l3")]
  weekly = [wait(7), send("l1"), wait(7), send("l2"), wait(7), send("l3")]
  [send("hello"), if_interest("daily", daily, weekly)]
}

pub fn write_exports(courses: [Text], subscribers: [Text], history: [Text]) {
  write_file("a.json", fixtures.file_of(courses))
  write_file("s.csv", "address,status,interests\n{subscribers.join("\n")}\n")
  write_file("h.csv", "address,event,automation,email,at\n{history.join("\n")}\n")
}

pub fn write_decisions(rows: [Text]) {
  write_file("d.csv", "address,automation,reason,decision\n{rows.join("\n")}\n")
}

// Runs the command on an automation named welcome, and returns its line that counts the readers.
pub fn move_welcome(steps: [Text], subscribers: [Text], history: [Text]) -> Text {
  write_exports([named("welcome", steps)], subscribers, history)
  result = run_command(command)
  expect result.exit_code == 0
  result.stdout.lines()[2]
}

// Runs the command with these rows of decisions.
pub fn decide(
  courses: [Text],
  subscribers: [Text],
  history: [Text],
  rows: [Text],
) -> CommandResult {
  write_exports(courses, subscribers, history)
  write_decisions(rows)
  run_command(deciding)
}

pub fn lines_of(name: Str) -> List<Text> {
  contents = read_file("plan/{name}") else panic("the plan has no {name}")
  contents.lines().map(line => Text(line))
}

// Returns the address, email and time of each enrollment.
pub fn first_sends() -> List<Text> {
  rows = lines_of("enrollments.csv")
  rows[1..].map(row => {
    [address, _, _, _, email, send_at, _] = row.split(',').list() else panic("{row} has 7 cells")
    "{address} {email} {send_at}"
  })
}

// Lists the wait and the email of each step of the last sequence.
pub fn catch_up_steps() -> List<Text> {
  lines = lines_of("sequences.json")
  name = lines.find_last_where(line => line.contains(`"name": "catch-up-`)) else panic("it has one")
  values = lines[name..].filter(line => line.contains(`"wait"`) or line.contains(`"send"`))
  values.map(line => line.split('"').list()[3]).chunks(2).map(step => step.join(" "))
}

pub fn expect_only_hold(address: Str, reason: Str) {
  expect lines_of("held.csv")[1..] == ["\"{address}\",\"welcome\",\"{reason}\""]
  expect lines_of("report.md").has("- 1 reader in welcome: {reason}.")
}

pub fn expect_counts(sequences: Int, stops: Int) {
  lines = lines_of("report.md")
  expect lines[2..4]
    == ["- Sequences: {sequences}", "- Routes that stop at a future click: {stops}"]
  expect lines.count(line => line.contains("What follows depends on")) == stops
}

pub fn expect_refusal(result: CommandResult, message: Str, exit_code: u8 = 1) {
  expect result == CommandResult { exit_code, stderr: "midstream: {message}\n" }
  expect read_file("plan/sequences.json") is none
}
