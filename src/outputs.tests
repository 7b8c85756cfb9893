// Exports the model of the old service midstream, and plays the written files as the new service
// would. Every reader has to get just what the old service had left for them, at the same times.
import random { Rng }
import ./models/decision_model { Ruling }
import ./models/exporter { Member, Stay, before_cutover, convert, migrate }
import ./models/instructions
import ./models/new_service { EnrollmentRow, HeldRow, NewService, ReleasedRow, sent_at }
import ./models/old_service {
  Course, Person, Sends, cutover, moment, minutes_per_day, random_course, random_entry,
  random_person,
}
import ./models/possible_routes { Evidence, PossibleRoute }
import ./models/random_members { random_mixed_reader, random_old_reader, random_rulings }

// Returns the first sending of each email, if that's still to come.
fn still_owed(sent: Sends, had: [Text]) -> Sends {
  var seen = Set.of(had)
  sent.sorted().filter(((minute, email)) => seen.add(email) and minute >= cutover)
}

fn expect_to_get(service: NewService, person: Person, owed: Sends) {
  file = if owed.is_empty() { "finished.csv" } else { "enrollments.csv" }
  expect service.files_naming(person) == [file]
  expect service.sends_to(person).sorted() == owed
}

// A reason names a question that decides what's left. Any other that it names is still ahead.
fn expect_helpful_reason(reason: Str, routes: [PossibleRoute]) {
  list = reason.strip_prefix("their branch isn't known: it depends on ") else panic("{reason}")
  named = list.split_text(" or ").map(question => Text(question))
  deciding = possible_routes.deciding_questions(routes)
  ahead = routes.flat_map(route => route.turns.filter(turn => turn.is_ahead))

  expect named.any(question => deciding.has(question))
  expect named.all(question => {
    deciding.has(question) or ahead.any(turn => turn.question == question)
  })

  expect Set.of(named).size == named.size
}

const unclear_order = "a copied row leaves the order of their emails in doubt"

// Checks one automation's reasons for holding a reader. Returns what it owes them, if it has none.
fn expect_right_reasons(reasons: [Text], evidence: Evidence, course: Course) -> Sends {
  if not evidence.fits(course) {
    expect evidence.sent.any(((_, email)) => {
      reasons == ["no route sends {email} at that point in their history"]
    })

    return []
  }

  routes = evidence.believed_routes(course)
  owed = routes[0].owed
  overdue = routes.filter_map(route => route.late_email(0))
  long_overdue = routes.filter_map(route => route.late_email(14 * minutes_per_day))

  if routes.any(route => route.owed != owed) {
    expect reasons.size == 1
    expect_helpful_reason(reasons[0], routes)
  } else if evidence.has_misleading_copy(course, owed) {
    expect reasons == [unclear_order]
  } else if owed.is_empty() {
    expect reasons.is_empty()
  } else if not overdue.is_empty()
      and evidence.routes(course, :nowhere).any(route => route.late_email(0) is none) {
    expect overdue.any(email => {
      reasons == ["{email} was due but never sent, so they may be on another branch"]
    })
  } else if not long_overdue.is_empty() {
    expect long_overdue.any(email => {
      reasons == ["{email} was due more than 14 days before the cutover"]
    })
  } else {
    expect reasons.is_empty()
  }

  owed
}

// A reader is held by just those automations whose possible routes call for it.
fn expect_right_outcome(service: NewService, member: Member) {
  holds = service.holds_of(member.person)
  expect holds.all(row => member.stays.any(stay => stay.course.name == row.automation))

  var owed = Sends()
  for stay in member.stays {
    reasons = holds.filter(row => row.automation == stay.course.name).map(row => row.reason)
    owed += expect_right_reasons(reasons, member.evidence(stay), stay.course)
  }

  if holds.is_empty() {
    expect_to_get(service, member.person, still_owed(owed, []))
  } else {
    expect service.files_naming(member.person) == ["held.csv"]
  }
}

// Near rows may put an email off. They only change which are left by moving a click's deadline.
fn expect_what_was_really_left(service: NewService, member: Member) {
  owed = still_owed(member.stays.flat_map(stay => stay.trip.sent), member.person.broadcasts)
  if not member.has_near_rows() { return expect_to_get(service, member.person, owed) }
  if member.stays.any(stay => stay.trip.has_just_missed_click) { return }

  sent = service.sends_to(member.person)
  expect sent.map(row => row.1).sorted() == owed.map(row => row.1).sorted()
  expect owed.all(((due, email)) => sent_at(sent, email) >= due)
}

test "readers get what the old service had left for them, or are held for a reason" (
  seed: u64,
  can_chain: Bool,
) {
  var rng = random.new(seed), members = List<Member>()
  courses = [random_course(edit rng, "one"), random_course(edit rng, "two")]
  for number in 0..12 {
    var member = Member { person: random_person(edit rng, "p{number}@x") }
    for course in courses {
      days_ago = rng.below(6)
      if rng.chance(0.7) { member.enter(course, random_entry(edit rng, days_ago)) }
    }

    members.push(member)
  }

  service = migrate(edit rng, courses, members, can_chain)
  for member in members {
    person = member.person
    if person.has_left {
      expect service.files_naming(person) == ["unsubscribed.csv"]
      continue
    }

    expect_right_outcome(service, member)
    if service.files_naming(person) == ["held.csv"] {
      expect member.has_near_rows()
        or member.stays.any(
          stay => not person.are_interests_exported
            or stay.trip.has_future_click_branch
            or stay.trip.was_stalled
        )
    } else {
      expect_what_was_really_left(service, member)
    }
  }
}

test "a copied row hurries nobody, even where routes send the same emails in other orders" (
  seed: u64,
) {
  var rng = random.new(seed), members = List<Member>()
  course = old_service.random_reordering_course(edit rng, "one")
  for number in 0..24 {
    var member = Member { person: random_person(edit rng, "p{number}@x") }
    days_ago = rng.below(3)
    member.person.has_left = false
    member.person.copied = ["a", "b", "c"].filter(_ => rng.chance(0.4)).map(email => Text(email))
    member.person.copy_lags = old_service.random_copy_lags(edit rng)
    member.enter(course, random_entry(edit rng, days_ago))
    members.push(member)
  }

  service = migrate(edit rng, [course], members, can_chain: true)
  for member in members {
    expect_right_outcome(service, member)
    if service.files_naming(member.person) != ["held.csv"] {
      expect_what_was_really_left(service, member)
    }
  }
}

test "readers of any age are enrolled or held as their possible routes say" (
  seed: u64,
  do_sides_open_alike: Bool,
  can_chain: Bool,
) {
  var rng = random.new(seed)
  var courses = [random_course(edit rng, "one"), random_course(edit rng, "two")]
  if do_sides_open_alike {
    for edit course in courses {
      course.nodes = old_service.with_alike_openings(edit rng, course.nodes)
    }
  }

  members = List.filled_by(24, number => random_old_reader(edit rng, "p{number}@x", courses))
  service = migrate(edit rng, courses, members, can_chain)
  for member in members { expect_right_outcome(service, member) }
}

// Checks the reasons that are left after a ruling on a hold. Returns what's owed, if there are
// none.
fn expect_ruling_kept(
  ruling: Ruling,
  hold: HeldRow,
  reasons: [Text],
  member: Member,
  stay: Stay,
) -> Sends {
  (usual, course) = (member.evidence(stay), stay.course)
  if ruling.word == "finish" {
    expect reasons.is_empty()
    return []
  }

  is_past_guessing = not usual.fits(course) or hold.reason == unclear_order
  if ruling.word == "hold" or (ruling.resume_at is none and is_past_guessing) {
    expect reasons == [hold.reason]
    return []
  }

  guessed = ruling.guess(usual, course)
  email = ruling.resume_at
    else return unhurried(expect_right_reasons(reasons, guessed, course), usual, course)

  routes = decision_model.resumed_routes(email, guessed, course)
  owed = routes[0].owed
  expect reasons.size == if routes.all(route => route.owed == owed) { 0 } else { 1 }
  if reasons is [reason] { expect_helpful_reason(reason, routes) }
  if hold.reason.starts_with("their branch isn't known") {
    unhurried(owed, usual, course)
  } else {
    owed
  }
}

fn unhurried(owed: Sends, usual: Evidence, course: Course) -> Sends {
  delay = max(decision_model.latest_next_email(usual, course) - (owed.first() else return []).0, 0)
  owed.map(((minute, email)) => (minute + delay, email))
}

// Checks a reader who'd be held without the rulings. Returns whether they were released.
fn expect_right_release(
  service: NewService,
  member: Member,
  holds: [HeldRow],
  rulings: [Ruling],
) -> Bool {
  person = member.person
  left = service.holds_of(person)
  expect left.all(row => holds.any(hold => hold.automation == row.automation))

  var owed = Sends(), released = List<ReleasedRow>()
  for stay in member.stays {
    reasons = left.filter(row => row.automation == stay.course.name).map(row => row.reason)
    hold = holds.first_where(row => row.automation == stay.course.name) else {
      owed += expect_right_reasons(reasons, member.evidence(stay), stay.course)
      continue
    }

    if decision_model.deciding_ruling(rulings, hold) is some(ruling) {
      owed += expect_ruling_kept(ruling, hold, reasons, member, stay)
      index = rulings.find(ruling) else panic("it's one of them")
      released.push(ReleasedRow {
        address: hold.address,
        automation: hold.automation,
        line: index + 2,
      })
    } else {
      expect reasons == [hold.reason]
    }
  }

  if left.is_empty() {
    expect_to_get(service, person, still_owed(owed, []))
    expect service.releases_of(person) == released
  } else {
    expect service.files_naming(person) == ["held.csv"]
    expect service.releases_of(person).is_empty()
  }

  left.is_empty()
}

test "held readers are released as the decisions say, and nothing changes for anyone else" (
  seed: u64,
  can_chain: Bool,
) {
  set_time_limit(300s)  // The model is slow on the rare course that has thousands of routes.
  var rng = random.new(seed)
  var courses = [random_course(edit rng, "one"), random_course(edit rng, "two")]
  if rng.chance(0.3) {
    courses[0].nodes = old_service.with_alike_openings(edit rng, courses[0].nodes)
  }

  members = List.filled_by(16, number => random_mixed_reader(edit rng, "p{number}@x", courses))

  // Both runs get the same exports, since a reason can depend on the order of rows with one time.
  var same_rng = copy rng
  before = migrate(edit rng, courses, members, can_chain)

  all_holds = before.holds
  rulings = random_rulings(edit rng, all_holds, courses, members)
  after = migrate(edit same_rng, courses, members, can_chain, rulings)
  var released = 0
  for member in members {
    person = member.person
    holds = before.holds_of(person)
    if holds.is_empty() {
      expect after.files_naming(person) == before.files_naming(person)
      expect after.sends_to(person) == before.sends_to(person)
      expect after.releases_of(person).is_empty()
    } else if expect_right_release(after, member, holds, rulings) {
      released += 1
    }
  }

  lines = after.report.lines()
  expect lines.has("- Released by decisions: {released}")
  for index, ruling in rulings {
    expect lines.has("- The row on line {index + 2}.")
      != all_holds.any(hold => ruling.matches(hold))
  }
}

// Returns a row of enrollments.csv as it would be after waiting for the clock to show this time.
fn put_off(row: EnrollmentRow, start_time: time.TimeOfDay) -> EnrollmentRow {
  var at = time.parse(row.send_at) else panic("it's a time")
  while time.time_of_day(at) != start_time { at += 1m }
  remaining_wait = wording.wait(at - moment(cutover))
  EnrollmentRow { ..row, send_at: time.format(at), remaining_wait }
}

test "a start time puts off each enrollment until that time of day, and changes nothing else" (
  seed: u64,
  can_chain: Bool,
  hour: time.Hour,
  minute: time.MinuteOrSecond,
) {
  var rng = random.new(seed)
  courses = [random_course(edit rng, "one"), random_course(edit rng, "two")]
  members = List.filled_by(16, number => random_mixed_reader(edit rng, "p{number}@x", courses))
  undecided = migrate(edit rng, courses, members, can_chain)
  rulings = random_rulings(edit rng, undecided.holds, courses, members)

  start_time = time.TimeOfDay { hour, minute, second: 0, ms: 0 }
  var same_rng = copy rng
  before = migrate(edit rng, courses, members, can_chain, rulings)
  after = migrate(edit same_rng, courses, members, can_chain, rulings, start_time)

  rows = after.enrollments
  expect rows == before.enrollments.map(row => put_off(row, start_time))
  for file, contents in before.files {
    expect file is "enrollments.csv" | "report.md" or after.files[file] == contents
  }

  imports = Set.of(rows.map(row => (row.sequence, row.step, row.send_at))).size
  expect after.report == before.report.replace("- Released", "- Imports: {imports}\n- Released")

  // No email comes sooner, whether or not it's an enrollment's first.
  for member in members {
    (due, sent) = (before.sends_to(member.person), after.sends_to(member.person))
    expect sent.size == due.size
    for index, (at, email) in sent {
      expect email == due[index].1 and 0 <= at - due[index].0 < minutes_per_day
    }
  }
}

// Says whether the exports look just as they might if this reader had always had today's interests,
// or at least the one that a branch has asked about since their last email.
fn could_be_unchanged(evidence: Evidence, stay: Stay) -> Bool {
  if evidence.contradicts(stay.course, :everywhere) {
    return stay.trip.outdated_turns.any(((count, topic)) => {
      count >= before_cutover(stay.trip.sent).size
        and not evidence.disproves(stay.course, "an interest in {topic}")
    })
  }

  evidence.routes(stay.course, :everywhere).any(route => {
    stay.trip.was_stalled or route.late_email(0) is none or route.owed.is_empty()
  })
}

test "a reader whose interests changed gets what was really left, if the history can show it" (
  seed: u64,
) {
  var rng = random.new(seed), members = List<Member>()
  var course = random_course(edit rng, "one")
  course.nodes = old_service.with_alike_openings(edit rng, course.nodes)
  for number in 0..24 {
    var member = Member { person: random_person(edit rng, "p{number}@x") }
    days_ago = rng.below(10)
    member.person.has_left = false
    member.person.former_interests = random_person(edit rng, "").interests
    if rng.chance(0.3) { member.person.delays = [[-1, -120, -121][rng.below(3)]] }
    member.person.changed_at = cutover - minutes_per_day * rng.below(days_ago + 1)
    member.enter(course, random_entry(edit rng, days_ago))
    members.push(member)
  }

  service = migrate(edit rng, [course], members, can_chain: true)
  for member in members {
    Member { person, stays } = member
    evidence = member.evidence(stays[0])
    expect_right_outcome(service, member)
    if service.files_naming(person) == ["held.csv"] { continue }
    if evidence.interests is none or not could_be_unchanged(evidence, stays[0]) {
      expect_what_was_really_left(service, member)
    }
  }
}

test "a new reader has one entry, which sends what the old service did up to a click" (
  seed: u64,
  can_chain: Bool,
) {
  var rng = random.new(seed)
  course = random_course(edit rng, "one")
  person = random_person(edit rng, "p@x")
  move = convert([course], [], [], can_chain)
  fitting = move.entries.filter(entry => {
    entry.route.starts_at is none and entry.route.answers.all(answer => {
      answer.question is :interest(topic) and person.interests.has(topic) == answer.is_yes
    })
  })

  expect fitting.size == 1
  sent: Sends = match fitting[0].sequence {
    some(id) => NewService(files(move)).sends_for_tag(move.sequences[id].entry_tag(), cutover)
    none => []
  }

  trip = course.trip(person, cutover)
  var seen = Set<Text>()
  owed = trip.sent.filter(((_, email)) => seen.add(email))
  if fitting[0].route.ends_at_click_on is none {
    expect sent == owed
  } else {
    expect trip.has_future_click_branch and sent == owed[..sent.size]
  }
}

test "a new reader who's tagged as the report says gets all that the old service sent" (
  seed: u64,
  can_chain: Bool,
) {
  var rng = random.new(seed)
  courses = [random_course(edit rng, "one"), random_course(edit rng, "two")]
  service = NewService(files(convert(courses, [], [], can_chain)))
  for _ in 0..4 {
    person = random_person(edit rng, "p@x")
    for course in courses {
      var seen = Set<Text>()
      owed = course.trip(person, cutover).sent.filter(((_, email)) => seen.add(email))
      expect service.sends_to_new_reader(person, course.name) == owed
    }
  }
}

// Lists each click line without its tag, whose number can differ, and what that tag sends.
fn click_advice(course: Course) -> List<(instructions.Instruction, Sends?)> {
  service = NewService(files(convert([course], [], [], can_chain: true)))
  instructions.under(service.report, "Branches that depend on future clicks").map(line => {
    (
      instructions.Instruction { ..line, tag: none },
      line.tag.map(tag => service.sends_for_tag(tag, 0)),
    )
  })
}

test "branches that are over before a course starts don't change its click lines" (seed: u64) {
  var rng = random.new(seed)
  course = random_course(edit rng, "one")
  opening: List<old_service.Node> = [
    :email("hello"),
    :on_click("hello", [], [:email("reminder")]),
    :on_interest("fiction", [:email("plot")], [:pause(minutes_per_day)]),
    :email("start"),
  ]
  plain = click_advice(Course { ..course, nodes: opening[3..] + course.nodes })
  longer = click_advice(Course { ..course, nodes: opening + course.nodes })
  expect longer.filter(((line, _)) => not line.is_for_stop("hello", 1)) == plain
}
