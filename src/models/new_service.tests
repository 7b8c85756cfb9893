// Reads a plan's files, and plays them as the new service would. Times are in minutes.
import csv
import json { Json }
import time
import ./instructions
import ./old_service { Person, Sends, cutover }
import ../outputs { File }

data WrittenFile { sequences: List<WrittenSequence> }
pub data WrittenStep { wait: Text, send: Text }

pub data WrittenSequence {
  name: Text,
  entry_tag: Text,
  steps: List<WrittenStep>,
  then_add_tag: Text?,
}

WrittenFile is Json

pub data EnrollmentRow {
  address: Text,
  automation: Text,
  sequence: Text,
  step: Int,
  email: Text,
  send_at: Text,
  remaining_wait: Text,
}

pub data HeldRow { address: Text, automation: Text, reason: Text }
pub data ReleasedRow { address: Text, automation: Text, line: Int }
data AddressRow { address: Text }

EnrollmentRow is csv.Csv
HeldRow is csv.Csv
ReleasedRow is csv.Csv
AddressRow is csv.Csv

pub data NewService {
  files: Map<Text, Text>,
  report: Text,
  sequences: List<WrittenSequence>,
  enrollments: List<EnrollmentRow>,
  holds: List<HeldRow>,
  releases: List<ReleasedRow>?,      // This is none if there were no decisions.
  addresses: Map<Text, List<Text>>,  // This has each CSV file's, in lower case.
}

pub fn NewService.new(written: [File]) -> NewService {
  files = Map.of(written, file => (file.name, file.contents))
  tables = written.filter(file => file.name.ends_with(".csv"))
  NewService {
    files,
    report: files["report.md"],
    sequences: json.decode<WrittenFile>(files["sequences.json"]).sequences,
    enrollments: csv.decode<EnrollmentRow>(files["enrollments.csv"], ','),
    holds: csv.decode<HeldRow>(files["held.csv"], ','),
    releases: files.get("released.csv").map(text => csv.decode<ReleasedRow>(text, ',')),
    addresses: Map.of(tables, file => (file.name, addresses_in(file))),
  }
}

fn addresses_in(file: File) -> List<Text> {
  csv.decode<AddressRow>(file.contents, ',').map(row => row.address.lower_ascii())
}

// Lists the files that give this person an outcome.
pub fn NewService.files_naming(self, person: Person) -> List<Text> {
  @addresses.keys().filter(file => file != "released.csv" and @addresses[file].has(person.address))
}

pub fn NewService.holds_of(self, person: Person) -> List<HeldRow> {
  @holds.filter(row => row.address.lower_ascii() == person.address)
}

pub fn NewService.releases_of(self, person: Person) -> List<ReleasedRow> {
  rows = @releases else panic("released.csv is written")
  rows.filter(row => row.address.lower_ascii() == person.address)
}

pub fn NewService.sends_to(self, person: Person) -> Sends {
  @enrollments.filter(row => row.address.lower_ascii() == person.address).flat_map(row => {
    sequence =
      @sequences.first_where(other => other.name == row.sequence) else panic("it's a sequence")
    at = time.parse(row.send_at) else panic("it's a time")
    @sends(sequence, row.step - 1, (at - Moment.epoch()) / 1m)
  })
}

pub fn NewService.sends_for_tag(self, tag: Str, minute: Int) -> Sends {
  [sequence] = @sequences.filter(other => other.entry_tag == tag) else panic("one has the tag")
  @sends(sequence, 0, minute + minutes_of(sequence.steps[0]))
}

fn NewService.sends(self, sequence: WrittenSequence, step: Int, minute: Int) -> Sends {
  first: Sends = [(minute, sequence.steps[step].send)]
  if sequence.steps.get(step + 1) is some(next) {
    return first + @sends(sequence, step + 1, minute + minutes_of(next))
  }

  if sequence.then_add_tag is some(tag) { first + @sends_for_tag(tag, minute) } else { first }
}

fn minutes_of(step: WrittenStep) -> Int {
  (time.parse_duration(step.wait) else panic("it's a wait")) / 1m
}

// Follows report.md for someone who signs up at the cutover, and returns what they're sent.
pub fn NewService.sends_to_new_reader(self, person: Person, automation: Str) -> Sends {
  var lines = instructions.under(@report, "Entry tags for new readers")
  var sent = Sends(), clicks = List<(Text, Bool)>()
  lines.retain(line => line.automation == automation and line.suits(person.interests))
  expect lines.size == 1 and lines[0].clicks.is_empty() and lines[0].deadline is none

  var line = lines[0], minute = cutover
  loop {
    if line.tag is some(tag) { sent += @sends_for_tag(tag, minute) }
    email = line.stops_at_click_on else return sent

    // The report has just one line for each answer, and both say when to look.
    look = 1 + clicks.count(click => click.0 == email)
    sides = instructions.under(@report, "Branches that depend on future clicks").filter(side => {
      side.automation == automation
        and side.suits(person.interests)
        and side.is_for_stop(email, look)
    })

    if_yes = sides.filter(side => side.fits(clicks + [(email, true)]))
    if_no = sides.filter(side => side.fits(clicks + [(email, false)]))
    expect if_yes.size == 1 and if_no.size == 1
    expect if_yes[0].deadline == if_no[0].deadline
    (wait, after) = if_yes[0].deadline else panic("it says when to look")
    minute = sent_at(sent, after) + wait
    expect sent.all(((at, _)) => at <= minute)

    has_clicked =
      person.clicks_after.get(email) is some(delay) and sent_at(sent, email) + delay <= minute
    clicks.push((email, has_clicked))
    line = if has_clicked { if_yes[0] } else { if_no[0] }
  }
}

pub fn sent_at(sent: Sends, email: Str) -> Int {
  (sent.first_where(((_, other)) => other == email) else panic("they were sent {email}")).0
}
