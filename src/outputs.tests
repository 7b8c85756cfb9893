// Exports the model of the old service midstream, and plays the written files as the new service
// would. Every reader has to get just what the old service had left for them, at the same times.
import random { Rng }
import ./automations
import ./exports
import ./fixtures
import ./old_service {
  Course, Person, Trip, cutover, day, random_course, random_entry, random_person,
}
import ./possible_routes { Evidence, PossibleRoute }
import ./readers { Roster }

type Sends = List<(Int, Text)>  // Each is a minute and an email.

fn moment(minute: Int) -> Moment { Moment.epoch() + 1m * minute }

fn convert(courses: [Course], subscribers: [Text], history: [Text], can_chain: Bool) -> Plan {
  parsed = automations.parse(fixtures.file_of(courses.map(course => course.written())))
  var roster = Roster.new()
  exports.add_subscribers(edit roster, "address,status,interests\n{subscribers.join("\n")}")
  text = "address,event,automation,email,at\n{history.join("\n")}"
  exports.add_history(edit roster, text, parsed, moment(cutover))
  plan.make(parsed, roster.into_readers(), moment(cutover), can_chain)
}

fn subscriber_rows(person: Person) -> List<Text> {
  listed = if person.interests.is_empty() { "none" } else { person.interests.join(";") }
  row = "{person.address},active,{if person.are_interests_exported { listed } else { "" }}"
  if person.has_left { [row, "{person.address.upper_ascii()},unsubscribed,"] } else { [row] }
}

// Returns what the exports will say about one trip.
fn evidence_of(person: Person, entry_minute: Int, trip: Trip) -> Evidence {
  sent = trip.sent.filter(((minute, _)) => minute < cutover)
  clicks = trip.clicks.map((email, minute) => (minute, email))
  Evidence {
    interests: if person.are_interests_exported { person.interests } else { none },
    broadcasts: person.broadcasts,
    entry_minute: if person.keeps_entry_rows or sent.is_empty() { entry_minute } else { none },
    sent,
    clicks: clicks.filter(((minute, _)) => minute < cutover),
  }
}

fn history_rows(person: Person, course: Course, evidence: Evidence) -> List<Text> {
  var rows = List<Text>()
  if evidence.entry_minute is some(minute) {
    rows.push("{person.address},entered,{course.name},,{moment(minute)}")
  }

  for (minute, email) in evidence.sent {
    rows.push("{person.address},sent,{course.name},{email},{moment(minute)}")
  }

  for (minute, email) in evidence.clicks {
    rows.push("{person.address},clicked,{course.name},{email},{moment(minute)}")
  }

  rows
}

// Returns the first sending of each email, if that's still to come.
fn still_owed(sent: Sends, had: [Text]) -> Sends {
  var seen = Set.of(had)
  sent.sorted().filter(((minute, email)) => seen.add(email) and minute >= cutover)
}

data NewService { sequences: List<WrittenSequence>, tables: Map<Text, List<List<Text>>> }

fn NewService.new(move: Plan) -> NewService {
  var service = NewService { sequences: [], tables: Map() }
  for file in files(move) {
    if file.name.ends_with(".csv") { service.tables[file.name] = csv.rows(file.contents, ',') }
    if file.name == "sequences.json" {
      service.sequences = json.decode<WrittenFile>(file.contents).sequences
    }
  }

  service
}

fn NewService.sends_for_tag(self, tag: Str, minute: Int) -> Sends {
  [sequence] = @sequences.filter(other => other.entry_tag == tag) else panic("one has the tag")
  @sends(sequence, 0, minute + minutes_of(sequence.steps[0]))
}

fn NewService.sends(self, sequence: WrittenSequence, step: Int, minute: Int) -> Sends {
  first: Sends = [(minute, sequence.steps[step].send)]
  if sequence.steps.get(step + 1) is some(next) {
    return first + @sends(sequence, step + 1, minute + minutes_of(next))
  }

  if sequence.then_add_tag is some(tag) { first + @sends_for_tag(tag, minute) } else { first }
}

fn minutes_of(step: WrittenStep) -> Int {
  (time.parse_duration(step.wait) else panic("it's a wait")) / 1m
}

fn NewService.rows_about(self, person: Person, file: Str) -> List<List<Text>> {
  rows = @tables.get(file) else panic("{file} is written")
  rows.filter(row => row[0].lower_ascii() == person.address)
}

fn NewService.sends_to(self, person: Person) -> Sends {
  @rows_about(person, "enrollments.csv").flat_map(row => {
    sequence = @sequences.first_where(other => other.name == row[2]) else panic("it's a sequence")
    step = row[3].to_int() else panic("it's a number")
    at = time.parse(row[5]) else panic("it's a time")
    @sends(sequence, step - 1, (at - Moment.epoch()) / 1m)
  })
}

test "readers get what the old service had left for them, or are held for a reason" (
  seed: u64,
  can_chain: Bool,
) {
  var rng = random.new(seed)
  courses = [random_course(edit rng, "one"), random_course(edit rng, "two")]
  var people = List<(Person, List<Trip>)>(), subscribers = List<Text>(), history = List<Text>()
  for number in 0..12 {
    person = random_person(edit rng, "p{number}@x")
    subscribers += subscriber_rows(person)
    history += person.broadcasts.map(email => "{person.address},sent,,{email},{moment(0)}")

    var trips = List<Trip>()
    for course in courses {
      if rng.chance(0.3) { continue }
      days_ago = rng.below(6)
      entry_minute = random_entry(edit rng, days_ago)
      trip = course.trip(person, entry_minute)
      history += history_rows(person, course, evidence_of(person, entry_minute, trip))
      trips.push(trip)
    }

    people.push((person, trips))
  }

  rng.shuffle(edit subscribers)
  rng.shuffle(edit history)
  service = NewService(convert(courses, subscribers, history, can_chain))

  for (person, trips) in people {
    listed_in = service.tables.keys().filter(file => service.rows_about(person, file).size > 0)
    owed = still_owed(trips.flat_map(trip => trip.sent), person.broadcasts)
    if person.has_left {
      expect listed_in == ["unsubscribed.csv"]
    } else if listed_in == ["held.csv"] {
      expect trips.any(
        trip => not person.are_interests_exported
          or trip.has_future_click_branch
          or trip.was_stalled
      )
    } else {
      expect listed_in == [if owed.is_empty() { "finished.csv" } else { "enrollments.csv" }]
      expect service.sends_to(person).sorted() == owed
    }
  }
}

test "a new reader has one entry, which sends what the old service did up to a click" (
  seed: u64,
  can_chain: Bool,
) {
  var rng = random.new(seed)
  course = random_course(edit rng, "one")
  person = random_person(edit rng, "p@x")
  move = convert([course], [], [], can_chain)
  fitting = move.entries.filter(entry => {
    entry.route.starts_at is none and entry.route.answers.all(answer => {
      answer.question is :interest(topic) and person.interests.has(topic) == answer.is_yes
    })
  })

  expect fitting.size == 1
  sent: Sends = match fitting[0].sequence {
    some(id) => NewService(move).sends_for_tag(move.sequences[id].entry_tag(), cutover)
    none => []
  }

  trip = course.trip(person, cutover)
  var seen = Set<Text>()
  owed = trip.sent.filter(((_, email)) => seen.add(email))
  if fitting[0].route.ends_at_click_on is none {
    expect sent == owed
  } else {
    expect trip.has_future_click_branch and sent == owed[..sent.size]
  }
}

// Returns someone who entered up to a month ago, and whose emails may have stopped on any day
// since. The exports can't tell that from a course that was extended after they finished it.
fn random_old_reader(edit rng: Rng, address: Str, course: Course) -> (Person, Evidence) {
  days_ago = rng.below(30)
  entry_minute = random_entry(edit rng, days_ago)
  stalls_at = entry_minute + day * rng.below(days_ago + 1)
  var person = Person { ..random_person(edit rng, address), has_left: false, stalls_at }
  trip = course.trip(person, entry_minute)
  sent = trip.sent.filter(((minute, _)) => minute < cutover)

  // Their interests may have changed since. Equal rows could then pass for a row exported twice,
  // which the model doesn't know of.
  if rng.chance(0.3) and Set.of(sent).size == sent.size {
    person.interests = random_person(edit rng, address).interests
  }

  (person, evidence_of(person, entry_minute, trip))
}

// A reason names a question that decides what's left. Any other that it names is still ahead.
fn expect_helpful_reason(reason: Str, routes: [PossibleRoute]) {
  list = reason.strip_prefix("their branch isn't known: it depends on ") else panic("{reason}")
  named = list.split_text(" or ").map(question => Text(question))
  deciding = possible_routes.deciding_questions(routes)
  ahead = routes.flat_map(route => route.turns.filter(turn => turn.is_ahead))

  expect named.any(question => deciding.has(question))
  expect named.all(question => {
    deciding.has(question) or ahead.any(turn => turn.question == question)
  })

  expect Set.of(named).size == named.size
}

fn expect_right_outcome(service: NewService, person: Person, evidence: Evidence, course: Course) {
  reasons = service.rows_about(person, "held.csv").map(row => row[2])
  routes = evidence.believed_routes(course)
  owed = routes[0].owed
  overdue = routes.filter_map(route => route.late_email(0))
  long_overdue = routes.filter_map(route => route.late_email(14 * day))

  if routes.any(route => route.owed != owed) {
    expect reasons.size == 1
    expect_helpful_reason(reasons[0], routes)
  } else if owed.is_empty() {
    expect service.rows_about(person, "finished.csv").size == 1
  } else if not overdue.is_empty()
      and evidence.routes(course, :nowhere).any(route => route.late_email(0) is none) {
    expect overdue.any(email => {
      reasons == ["{email} was due but never sent, so they may be on another branch"]
    })
  } else if not long_overdue.is_empty() {
    expect long_overdue.any(email => {
      reasons == ["{email} was due more than 14 days before the cutover"]
    })
  } else {
    expect reasons.is_empty() and service.sends_to(person) == owed
  }

  if not reasons.is_empty() { expect service.sends_to(person).is_empty() }
}

test "readers of any age are enrolled or held as their possible routes say" (
  seed: u64,
  do_sides_open_alike: Bool,
) {
  var rng = random.new(seed)
  var course = random_course(edit rng, "one")
  if do_sides_open_alike {
    course.nodes = old_service.with_alike_openings(edit rng, course.nodes)
  }

  var people = List<(Person, Evidence)>(), subscribers = List<Text>(), history = List<Text>()
  for number in 0..24 {
    (person, evidence) = random_old_reader(edit rng, "p{number}@x", course)
    subscribers += subscriber_rows(person)
    history += person.broadcasts.map(email => "{person.address},sent,,{email},{moment(0)}")
    history += history_rows(person, course, evidence)
    people.push((person, evidence))
  }

  rng.shuffle(edit history)
  service = NewService(convert([course], subscribers, history, can_chain: true))
  for (person, evidence) in people { expect_right_outcome(service, person, evidence, course) }
}
