// midstream AUTOMATIONS SUBSCRIBERS HISTORY --cutover TIME --out FOLDER [OPTIONS]
import cli
import file_trees
import io
import system
import time { TimeOfDay }
import ./automation_files { InvalidAutomations }
import ./decisions
import ./exports
import ./outputs
import ./plan { Plan }
import ./readers { Roster }
import ./report
import ./csv_files
import ./start_times

// Turns branching email automations into straight sequences, and finds each reader's place.
data Options {
  automations: cli.File,  // the old service's automations, as JSON
  subscribers: cli.File,  // CSV with the columns address, status and interests
  history: cli.File,      // CSV with the columns address, event, automation, email and at
  cutover: Text,          // when the old service was paused, such as 2027-01-31T09:00:00Z
  out: cli.File,          // a new folder to write the plan to
  no_chaining: Bool,      // copy shared endings, if a sequence can't add a tag when it ends
  decisions: cli.File?,   // CSV with the columns address, automation, reason and decision
  start_time: Text?,      // put off each enrollment until this time of day, in UTC
}

Options is cli.Cli {
  automations as "AUTOMATIONS",
  subscribers as "SUBSCRIBERS",
  history as "HISTORY",
  cutover as "--cutover TIME",
  out as "--out FOLDER",
  decisions as "--decisions FILE",
  start_time as "--start-time HH:MM"
}

table Problem   | exit_code: u8 {
  invalid_input | 1
  read_failed   | 2
  write_failed  | 3
}

data Failure { problem: Problem, message: Text }

fn failure(problem: Problem, file: cli.File, reason: Str) -> Failure {
  Failure { problem, message: "{file}: {reason}" }
}

fn read(file: cli.File) -> Text {
  io.read_text(file.path()) catch e { fail failure(:read_failed, file, "{e.reason}") }
}

fn load_plan(options: Options, cutover: Moment) -> Plan {
  courses = automation_files.parse(read(options.automations)) catch InvalidAutomations(e) {
    fail failure(:invalid_input, options.automations, e.message)
  }

  var roster = Roster.new()
  exports.add_subscribers(edit roster, read(options.subscribers)) catch csv_files.InvalidFile(e) {
    fail failure(:invalid_input, options.subscribers, e.message)
  }

  history = read(options.history)
  exports.add_history(edit roster, history, courses, cutover) catch e {
    fail failure(:invalid_input, options.history, e.message)
  }

  decided = options.decisions.map(file => {
    decisions.parse(read(file), courses, roster) catch csv_files.InvalidFile(e) {
      fail failure(:invalid_input, file, e.message)
    }
  })

  plan.make(
    courses,
    roster.into_readers(),
    cutover,
    can_chain: not options.no_chaining,
    decisions: decided,
  )
}

// The folder appears whole or not at all, so enrollments are never beside another run's sequences.
fn save(files: [outputs.File], folder: cli.File) {
  options = system.TreeOptions {
    max_total_bytes: files.sum(file => file.contents.size),
    allow_empty_target: true,
  }

  file_trees.save_tree_with(folder.path(), options, (edit tree) => {
    for file in files { tree.add_file(file.name, add => add(file.contents)) }
  }) catch e {
    fail failure(:write_failed, folder, "{e}")
  }
}

fn run(options: Options, cutover: Moment, start_time: TimeOfDay?) {
  var move = load_plan(options, cutover)
  if start_time is some(chosen) { move.start_at(chosen) }
  save(outputs.files(move), options.out)
  Console.print(report.summary(move))
}

fn main() -> u8 {
  options = cli.read<Options>("midstream") catch e { return cli.report(e) }
  cutover = time.parse(options.cutover) else return cli.report(
    cli.invalid("midstream", "--cutover must look like 2027-01-31T09:00:00Z")
  )

  start_time = if options.start_time is some(text) {
    start_times.parse(text) else return cli.report(
      cli.invalid("midstream", "--start-time must be HH:MM, from 00:00 to 23:59")
    )
  } else {
    none
  }

  run(options, cutover, start_time) catch e {
    return io.report(e.problem.exit_code, "midstream: {system.unquoted_line(e.message)}")
  }

  0
}
