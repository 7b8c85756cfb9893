// What the plan has to say of one reader, going by the models. Times are in minutes.
import ../models/exporter { Member }
import ../models/new_service { NewService, sent_at }
import ../models/old_service { Course, Person, Sends, cutover, minutes_per_day }
import ../models/possible_routes { Evidence, PossibleRoute }

pub const unclear_order = "a copied row leaves the order of their emails in doubt"

// Returns the first sending of each email, if that's still to come.
pub fn still_owed(sent: Sends, had: [Text]) -> Sends {
  var seen = Set.of(had)
  sent.sorted().filter(((minute, email)) => seen.add(email) and minute >= cutover)
}

pub fn expect_to_get(service: NewService, person: Person, owed: Sends) {
  file = if owed.is_empty() { "finished.csv" } else { "enrollments.csv" }
  expect service.files_naming(person) == [file]
  expect service.sends_to(person).sorted() == owed
}

// A reason names a question that decides what's left. Any other that it names is still ahead.
pub fn expect_helpful_reason(reason: Str, routes: [PossibleRoute]) {
  list = reason.strip_prefix("their branch isn't known: it depends on ") else panic("{reason}")
  named = list.split_text(" or ").map(question => Text(question))
  deciding = possible_routes.deciding_questions(routes)
  ahead = routes.flat_map(route => route.turns.filter(turn => turn.is_ahead))

  expect named.any(question => deciding.has(question))
  expect named.all(question => {
    deciding.has(question) or ahead.any(turn => turn.question == question)
  })

  expect Set.of(named).size == named.size
}

// Checks one automation's reasons for holding a reader. Returns what it owes them, if it has none.
pub fn expect_right_reasons(reasons: [Text], evidence: Evidence, course: Course) -> Sends {
  if not evidence.fits(course) {
    expect evidence.sent.any(((_, email)) => {
      reasons == ["no route sends {email} at that point in their history"]
    })

    return []
  }

  routes = evidence.believed_routes(course)
  owed = routes[0].owed
  overdue = routes.filter_map(route => route.late_email(0))
  long_overdue = routes.filter_map(route => route.late_email(14 * minutes_per_day))

  if routes.any(route => route.owed != owed) {
    expect reasons.size == 1
    expect_helpful_reason(reasons[0], routes)
  } else if evidence.has_misleading_copy(course, owed) {
    expect reasons == [unclear_order]
  } else if owed.is_empty() {
    expect reasons.is_empty()
  } else if not overdue.is_empty()
      and evidence.routes(course, :nowhere).any(route => route.late_email(0) is none) {
    expect overdue.any(email => {
      reasons == ["{email} was due but never sent, so they may be on another branch"]
    })
  } else if not long_overdue.is_empty() {
    expect long_overdue.any(email => {
      reasons == ["{email} was due more than 14 days before the cutover"]
    })
  } else {
    expect reasons.is_empty()
  }

  owed
}

// A reader is held by just those automations whose possible routes call for it.
pub fn expect_right_outcome(service: NewService, member: Member) {
  holds = service.holds_of(member.person)
  expect holds.all(row => member.stays.any(stay => stay.course.name == row.automation))

  var owed = Sends()
  for stay in member.stays {
    reasons = holds.filter(row => row.automation == stay.course.name).map(row => row.reason)
    owed += expect_right_reasons(reasons, member.evidence(stay), stay.course)
  }

  if holds.is_empty() {
    expect_to_get(service, member.person, still_owed(owed, []))
  } else {
    expect service.files_naming(member.person) == ["held.csv"]
  }
}

// Near rows may put an email off. They only change which are left by moving a click's deadline.
pub fn expect_what_was_really_left(service: NewService, member: Member) {
  owed = still_owed(member.stays.flat_map(stay => stay.trip.sent), member.person.broadcasts)
  if not member.has_near_rows() { return expect_to_get(service, member.person, owed) }
  if member.stays.any(stay => stay.trip.has_just_missed_click) { return }

  sent = service.sends_to(member.person)
  expect sent.map(row => row.1).sorted() == owed.map(row => row.1).sorted()
  expect owed.all(((due, email)) => sent_at(sent, email) >= due)
}
