// Compares a plan that has a generated start time with the same plan without it.
import random
import time
import ../wording
import ../models/exporter { migrate }
import ../models/new_service { EnrollmentRow }
import ../models/old_service { cutover, minutes_per_day, moment, random_course }
import ../models/random_members { random_mixed_reader, random_rulings }

// Returns a row of enrollments.csv as it would be after waiting for the clock to show this time.
fn put_off(row: EnrollmentRow, start_time: time.TimeOfDay) -> EnrollmentRow {
  var at = time.parse(row.send_at) else panic("it's a time")
  while time.time_of_day(at) != start_time { at += 1m }
  remaining_wait = wording.wait(at - moment(cutover))
  EnrollmentRow { ..row, send_at: time.format(at), remaining_wait }
}

test "a start time puts off each enrollment until that time of day, and changes nothing else" (
  seed: u64,
  can_chain: Bool,
  hour: time.Hour,
  minute: time.MinuteOrSecond,
) {
  var rng = random.new(seed)
  courses = [random_course(edit rng, "one"), random_course(edit rng, "two")]
  members = List.filled_by(16, number => random_mixed_reader(edit rng, "p{number}@x", courses))
  undecided = migrate(edit rng, courses, members, can_chain)
  rulings = random_rulings(edit rng, undecided.holds, courses, members)

  start_time = time.TimeOfDay { hour, minute, second: 0, ms: 0 }
  var same_rng = copy rng
  before = migrate(edit rng, courses, members, can_chain, rulings)
  after = migrate(edit same_rng, courses, members, can_chain, rulings, start_time)

  rows = after.enrollments
  expect rows == before.enrollments.map(row => put_off(row, start_time))
  for file, contents in before.files {
    expect file is "enrollments.csv" | "report.md" or after.files[file] == contents
  }

  imports = Set.of(rows.map(row => (row.sequence, row.step, row.send_at))).size
  expect after.report == before.report.replace("- Released", "- Imports: {imports}\n- Released")

  // No email comes sooner, whether or not it's an enrollment's first.
  for member in members {
    (due, sent) = (before.sends_to(member.person), after.sends_to(member.person))
    expect sent.size == due.size
    for index, (at, email) in sent {
      expect email == due[index].1 and 0 <= at - due[index].0 < minutes_per_day
    }
  }
}
