// Generates people who are partway through their courses, and decisions about those who are held.
import random { Rng }
import ./decision_model { Ruling }
import ./exporter { Member }
import ./new_service { HeldRow }
import ./old_service { Course, Person, minutes_per_day, random_course, random_entry, random_person }

// Returns someone who entered up to a month ago, and whose emails may have stopped on any day
// since. The exports can't tell that from a course that was extended after they finished it.
pub fn random_old_reader(edit rng: Rng, address: Str, courses: [Course]) -> Member {
  var member = Member { person: Person { ..random_person(edit rng, address), has_left: false } }
  for course in courses {
    if rng.chance(0.3) { continue }
    days_ago = rng.below(30)
    entry_minute = random_entry(edit rng, days_ago)
    member.person.stalls_at = entry_minute + minutes_per_day * rng.below(days_ago + 1)
    member.enter(course, entry_minute)
  }

  member.person.copy_lags = old_service.random_copy_lags(edit rng)

  // Their interests may have changed since.
  if rng.chance(0.3) {
    member.person.interests = random_person(edit rng, address).interests
  }

  // The export may lack some of their clicks.
  if rng.chance(0.2) {
    for edit stay in member.stays { stay.trip.clicks.retain((_, _) => rng.chance(0.5)) }
  }

  member
}

// Half of these readers have just begun, so that unknown branches are still ahead of them. Some
// went through an older version of a course, and some have left.
pub fn random_mixed_reader(edit rng: Rng, address: Str, courses: [Course]) -> Member {
  var member = random_old_reader(edit rng, address, courses)
  if rng.chance(0.5) {
    member = Member {
      person: Person { ..random_person(edit rng, address), are_interests_exported: false },
    }

    for course in courses {
      days_ago = rng.below(4)
      member.enter(course, random_entry(edit rng, days_ago))
    }
  }

  member.person.has_left = rng.chance(0.1)
  for edit stay in member.stays {
    if rng.chance(0.15) {
      stay.trip = random_course(edit rng, "").trip(member.person, stay.entry_minute)
    }
  }

  member
}

pub fn random_rulings(
  edit rng: Rng,
  holds: [HeldRow],
  courses: [Course],
  members: [Member],
) -> List<Ruling> {
  var rulings = List<Ruling>(), scopes = Set<(Text, Text, Text)>()
  for hold in holds {
    course = courses.first_where(other => other.name == hold.automation) else panic("it's a course")
    var ruling = decision_model.random_ruling(edit rng, hold, course)
    if rng.chance(0.15) {
      ruling.address = members[rng.below(members.size)].person.address
    }

    if scopes.add((ruling.address, ruling.automation, ruling.reason)) { rulings.push(ruling) }
  }

  rulings
}
