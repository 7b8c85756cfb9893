// Exports the model of the old service midstream, and has the program make a plan from that.
import random { Rng }
import time
import ../automation_files
import ../decisions
import ../exports
import ../fixtures
import ../outputs
import ../plan { Plan }
import ../readers { Roster }
import ./decision_model { Ruling }
import ./new_service { NewService }
import ./old_service { Course, Person, Sends, Trip, cutover, moment }
import ./possible_routes { Evidence }

// Someone on the list, and their time in each automation that they entered.
pub data Member { person: Person, stays: List<Stay> = [] }
pub data Stay { course: Course, entry_minute: Int, trip: Trip }

pub fn Member.enter(edit self, course: Course, entry_minute: Int) {
  @stays.push(Stay { course, entry_minute, trip: course.trip(@person, entry_minute) })
}

// Returns what the exports say about one stay.
pub fn Member.evidence(self, stay: Stay) -> Evidence {
  copied = @person.copied.filter_map(email => copy stay.trip.sent.last_where(row => row.1 == email))
  copies = copied.flat_map(((minute, email)) => @person.copy_lags.map(lag => (minute + lag, email)))
  exported = before_cutover(stay.trip.sent + copies).sorted()
  sent = possible_routes.at_last_times(exported)
  all_sent = @stays.flat_map(other => before_cutover(other.trip.sent))
  clicks = before_cutover(stay.trip.clicks.map((email, minute) => (minute, email)))

  is_entry_on_time = @person.keeps_entry_rows or sent.is_empty()
  entered_row: Int? = if is_entry_on_time {
    stay.entry_minute
  } else {
    @person.entry_row_delay.map(delay => exported[0].0 + delay)
  }

  // A late row for entering still counts if copies put every other row after it.
  does_entry_count = is_entry_on_time
    or (entered_row is some(minute) and (sent + clicks).all(row => row.0 >= minute))

  Evidence {
    interests: if @person.are_interests_exported { @person.interests } else { none },
    had: @person.broadcasts + all_sent.map(((_, email)) => email),
    entered_row,
    entry_minute: if does_entry_count { entered_row } else { none },
    exported,
    sent,
    clicks,
  }
}

pub fn before_cutover(events: Sends) -> Sends { events.filter(((minute, _)) => minute < cutover) }

// Says whether a copy, or a resend within 10 minutes, gives one of their rows a later time.
pub fn Member.has_near_rows(self) -> Bool {
  @stays.map(stay => @evidence(stay)).any(evidence => evidence.sent != evidence.exported)
}

fn subscriber_rows(person: Person) -> List<Text> {
  listed = if person.interests.is_empty() { "none" } else { person.interests.join(";") }
  row = "{person.address},active,{if person.are_interests_exported { listed } else { "" }}"
  if person.has_left { [row, "{person.address.upper_ascii()},unsubscribed,"] } else { [row] }
}

fn history_rows(person: Person, course: Course, evidence: Evidence) -> List<Text> {
  var rows = List<Text>()
  if evidence.entered_row is some(minute) {
    rows.push("{person.address},entered,{course.name},,{moment(minute)}")
  }

  for (minute, email) in evidence.exported {
    rows.push("{person.address},sent,{course.name},{email},{moment(minute)}")
  }

  for (minute, email) in evidence.clicks {
    rows.push("{person.address},clicked,{course.name},{email},{moment(minute)}")
  }

  rows
}

// Exports these members in a shuffled order, and sets up the new service from the plan.
pub fn migrate(
  edit rng: Rng,
  courses: [Course],
  members: [Member],
  can_chain: Bool,
  rulings: [Ruling]? = none,
  start_time: time.TimeOfDay? = none,
) -> NewService {
  var subscribers = List<Text>(), history = List<Text>()
  for member in members {
    person = member.person
    subscribers += subscriber_rows(person)
    history += person.broadcasts.map(email => "{person.address},sent,,{email},{moment(0)}")
    for stay in member.stays {
      history += history_rows(person, stay.course, member.evidence(stay))
    }
  }

  rng.shuffle(edit subscribers)
  rng.shuffle(edit history)
  NewService(outputs.files(convert(courses, subscribers, history, can_chain, rulings, start_time)))
}

pub fn convert(
  courses: [Course],
  subscribers: [Text],
  history: [Text],
  can_chain: Bool,
  rulings: [Ruling]? = none,
  start_time: time.TimeOfDay? = none,
) -> Plan {
  parsed = automation_files.parse(fixtures.file_of(courses.map(course => course.written())))
  var roster = Roster.new()
  exports.add_subscribers(edit roster, "address,status,interests\n{subscribers.join("\n")}")
  text = "address,event,automation,email,at\n{history.join("\n")}"
  exports.add_history(edit roster, text, parsed, moment(cutover))
  decided = rulings.map(all => {
    rows = all.map(ruling => ruling.written()).join("\n")
    decisions.parse("address,automation,reason,decision\n{rows}", parsed, roster)
  })

  var move = plan.make(parsed, roster.into_readers(), moment(cutover), can_chain, decided)
  if start_time is some(chosen) { move.start_at(chosen) }
  move
}
