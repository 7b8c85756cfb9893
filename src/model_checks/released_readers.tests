// Compares a plan that has generated decisions with the same plan without them.
import random
import ../models/decision_model { Ruling }
import ../models/exporter { Member, Stay, migrate }
import ../models/new_service { HeldRow, NewService, ReleasedRow }
import ../models/old_service { Course, Sends, random_course }
import ../models/possible_routes { Evidence }
import ../models/random_members { random_mixed_reader, random_rulings }
import ./expectations {
  expect_helpful_reason, expect_right_reasons, expect_to_get, still_owed, unclear_order,
}

// Checks the reasons that are left after a ruling on a hold. Returns what's owed, if there are
// none.
fn expect_ruling_kept(
  ruling: Ruling,
  hold: HeldRow,
  reasons: [Text],
  member: Member,
  stay: Stay,
) -> Sends {
  (usual, course) = (member.evidence(stay), stay.course)
  if ruling.word == "finish" {
    expect reasons.is_empty()
    return []
  }

  is_past_guessing = not usual.fits(course) or hold.reason == unclear_order
  if ruling.word == "hold" or (ruling.resume_at is none and is_past_guessing) {
    expect reasons == [hold.reason]
    return []
  }

  guessed = ruling.guess(usual, course)
  email = ruling.resume_at
    else return unhurried(expect_right_reasons(reasons, guessed, course), usual, course)

  routes = decision_model.resumed_routes(email, guessed, course)
  owed = routes[0].owed
  expect reasons.size == if routes.all(route => route.owed == owed) { 0 } else { 1 }
  if reasons is [reason] { expect_helpful_reason(reason, routes) }
  if hold.reason.starts_with("their branch isn't known") {
    unhurried(owed, usual, course)
  } else {
    owed
  }
}

fn unhurried(owed: Sends, usual: Evidence, course: Course) -> Sends {
  delay = max(decision_model.latest_next_email(usual, course) - (owed.first() else return []).0, 0)
  owed.map(((minute, email)) => (minute + delay, email))
}

// Checks a reader who'd be held without the rulings. Returns whether they were released.
fn expect_right_release(
  service: NewService,
  member: Member,
  holds: [HeldRow],
  rulings: [Ruling],
) -> Bool {
  person = member.person
  left = service.holds_of(person)
  expect left.all(row => holds.any(hold => hold.automation == row.automation))

  var owed = Sends(), released = List<ReleasedRow>()
  for stay in member.stays {
    reasons = left.filter(row => row.automation == stay.course.name).map(row => row.reason)
    hold = holds.first_where(row => row.automation == stay.course.name) else {
      owed += expect_right_reasons(reasons, member.evidence(stay), stay.course)
      continue
    }

    if decision_model.deciding_ruling(rulings, hold) is some(ruling) {
      owed += expect_ruling_kept(ruling, hold, reasons, member, stay)
      index = rulings.find(ruling) else panic("it's one of them")
      released.push(ReleasedRow {
        address: hold.address,
        automation: hold.automation,
        line: index + 2,
      })
    } else {
      expect reasons == [hold.reason]
    }
  }

  if left.is_empty() {
    expect_to_get(service, person, still_owed(owed, []))
    expect service.releases_of(person) == released
  } else {
    expect service.files_naming(person) == ["held.csv"]
    expect service.releases_of(person).is_empty()
  }

  left.is_empty()
}

test "held readers are released as the decisions say, and nothing changes for anyone else" (
  seed: u64,
  can_chain: Bool,
) {
  set_time_limit(300s)  // The model is slow on the rare course that has thousands of routes.
  var rng = random.new(seed)
  var courses = [random_course(edit rng, "one"), random_course(edit rng, "two")]
  if rng.chance(0.3) {
    courses[0].nodes = old_service.with_alike_openings(edit rng, courses[0].nodes)
  }

  members = List.filled_by(16, number => random_mixed_reader(edit rng, "p{number}@x", courses))

  // Both runs get the same exports, since a reason can depend on the order of rows with one time.
  var same_rng = copy rng
  before = migrate(edit rng, courses, members, can_chain)

  all_holds = before.holds
  rulings = random_rulings(edit rng, all_holds, courses, members)
  after = migrate(edit same_rng, courses, members, can_chain, rulings)
  var released = 0
  for member in members {
    person = member.person
    holds = before.holds_of(person)
    if holds.is_empty() {
      expect after.files_naming(person) == before.files_naming(person)
      expect after.sends_to(person) == before.sends_to(person)
      expect after.releases_of(person).is_empty()
    } else if expect_right_release(after, member, holds, rulings) {
      released += 1
    }
  }

  lines = after.report.lines()
  expect lines.has("- Released by decisions: {released}")
  for index, ruling in rulings {
    expect lines.has("- The row on line {index + 2}.")
      != all_holds.any(hold => ruling.matches(hold))
  }
}
