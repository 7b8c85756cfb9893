// Every reader has to get just what the old service had left for them, at the same times, or else
// be held for a reason.
import random
import ../models/exporter { Member, Stay, before_cutover, migrate }
import ../models/old_service {
  cutover, minutes_per_day, random_course, random_entry, random_person,
}
import ../models/possible_routes { Evidence }
import ../models/random_members { random_old_reader }
import ./expectations { expect_right_outcome, expect_what_was_really_left }

test "readers get what the old service had left for them, or are held for a reason" (
  seed: u64,
  can_chain: Bool,
) {
  var rng = random.new(seed), members = List<Member>()
  courses = [random_course(edit rng, "one"), random_course(edit rng, "two")]
  for number in 0..12 {
    var member = Member { person: random_person(edit rng, "p{number}@x") }
    for course in courses {
      days_ago = rng.below(6)
      if rng.chance(0.7) { member.enter(course, random_entry(edit rng, days_ago)) }
    }

    members.push(member)
  }

  service = migrate(edit rng, courses, members, can_chain)
  for member in members {
    person = member.person
    if person.has_left {
      expect service.files_naming(person) == ["unsubscribed.csv"]
      continue
    }

    expect_right_outcome(service, member)
    if service.files_naming(person) == ["held.csv"] {
      expect member.has_near_rows()
        or member.stays.any(
          stay => not person.are_interests_exported
            or stay.trip.has_future_click_branch
            or stay.trip.was_stalled
        )
    } else {
      expect_what_was_really_left(service, member)
    }
  }
}

test "a copied row hurries nobody, even where routes send the same emails in other orders" (
  seed: u64,
) {
  var rng = random.new(seed), members = List<Member>()
  course = old_service.random_reordering_course(edit rng, "one")
  for number in 0..24 {
    var member = Member { person: random_person(edit rng, "p{number}@x") }
    days_ago = rng.below(3)
    member.person.has_left = false
    member.person.copied = ["a", "b", "c"].filter(_ => rng.chance(0.4)).map(email => Text(email))
    member.person.copy_lags = old_service.random_copy_lags(edit rng)
    member.enter(course, random_entry(edit rng, days_ago))
    members.push(member)
  }

  service = migrate(edit rng, [course], members, can_chain: true)
  for member in members {
    expect_right_outcome(service, member)
    if service.files_naming(member.person) != ["held.csv"] {
      expect_what_was_really_left(service, member)
    }
  }
}

test "readers of any age are enrolled or held as their possible routes say" (
  seed: u64,
  do_sides_open_alike: Bool,
  can_chain: Bool,
) {
  var rng = random.new(seed)
  var courses = [random_course(edit rng, "one"), random_course(edit rng, "two")]
  if do_sides_open_alike {
    for edit course in courses {
      course.nodes = old_service.with_alike_openings(edit rng, course.nodes)
    }
  }

  members = List.filled_by(24, number => random_old_reader(edit rng, "p{number}@x", courses))
  service = migrate(edit rng, courses, members, can_chain)
  for member in members { expect_right_outcome(service, member) }
}

// Says whether the exports look just as they might if this reader had always had today's interests,
// or at least the one that a branch has asked about since their last email.
fn could_be_unchanged(evidence: Evidence, stay: Stay) -> Bool {
  if evidence.contradicts(stay.course, :everywhere) {
    return stay.trip.outdated_turns.any(((count, topic)) => {
      count >= before_cutover(stay.trip.sent).size
        and not evidence.disproves(stay.course, "an interest in {topic}")
    })
  }

  evidence.routes(stay.course, :everywhere).any(route => {
    stay.trip.was_stalled or route.late_email(0) is none or route.owed.is_empty()
  })
}

test "a reader whose interests changed gets what was really left, if the history can show it" (
  seed: u64,
) {
  var rng = random.new(seed), members = List<Member>()
  var course = random_course(edit rng, "one")
  course.nodes = old_service.with_alike_openings(edit rng, course.nodes)
  for number in 0..24 {
    var member = Member { person: random_person(edit rng, "p{number}@x") }
    days_ago = rng.below(10)
    member.person.has_left = false
    member.person.former_interests = random_person(edit rng, "").interests
    if rng.chance(0.3) { member.person.delays = [[-1, -120, -121][rng.below(3)]] }
    member.person.changed_at = cutover - minutes_per_day * rng.below(days_ago + 1)
    member.enter(course, random_entry(edit rng, days_ago))
    members.push(member)
  }

  service = migrate(edit rng, [course], members, can_chain: true)
  for member in members {
    Member { person, stays } = member
    evidence = member.evidence(stays[0])
    expect_right_outcome(service, member)
    if service.files_naming(person) == ["held.csv"] { continue }
    if evidence.interests is none or not could_be_unchanged(evidence, stays[0]) {
      expect_what_was_really_left(service, member)
    }
  }
}
