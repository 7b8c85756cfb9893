// Someone who signs up after the move has to get what the old service would have sent them.
import random
import ../outputs
import ../models/exporter { convert }
import ../models/instructions
import ../models/new_service { NewService }
import ../models/old_service {
  Course, Sends, cutover, minutes_per_day, random_course, random_person,
}

test "a new reader has one entry, which sends what the old service did up to a click" (
  seed: u64,
  can_chain: Bool,
) {
  var rng = random.new(seed)
  course = random_course(edit rng, "one")
  person = random_person(edit rng, "p@x")
  move = convert([course], [], [], can_chain)
  fitting = move.entries.filter(entry => {
    entry.route.starts_at is none and entry.route.answers.all(answer => {
      answer.question is :interest(topic) and person.interests.has(topic) == answer.is_yes
    })
  })

  expect fitting.size == 1
  sent: Sends = match fitting[0].sequence {
    some(id) =>
      NewService(outputs.files(move)).sends_for_tag(move.sequences[id].entry_tag(), cutover)
    none => []
  }

  trip = course.trip(person, cutover)
  var seen = Set<Text>()
  owed = trip.sent.filter(((_, email)) => seen.add(email))
  if fitting[0].route.ends_at_click_on is none {
    expect sent == owed
  } else {
    expect trip.has_future_click_branch and sent == owed[..sent.size]
  }
}

test "a new reader who's tagged as the report says gets all that the old service sent" (
  seed: u64,
  can_chain: Bool,
) {
  var rng = random.new(seed)
  courses = [random_course(edit rng, "one"), random_course(edit rng, "two")]
  service = NewService(outputs.files(convert(courses, [], [], can_chain)))
  for _ in 0..4 {
    person = random_person(edit rng, "p@x")
    for course in courses {
      var seen = Set<Text>()
      owed = course.trip(person, cutover).sent.filter(((_, email)) => seen.add(email))
      expect service.sends_to_new_reader(person, course.name) == owed
    }
  }
}

// Lists each click line without its tag, whose number can differ, and what that tag sends.
fn click_advice(course: Course) -> List<(instructions.Instruction, Sends?)> {
  service = NewService(outputs.files(convert([course], [], [], can_chain: true)))
  instructions.under(service.report, "Branches that depend on future clicks").map(line => {
    (
      instructions.Instruction { ..line, tag: none },
      line.tag.map(tag => service.sends_for_tag(tag, 0)),
    )
  })
}

test "branches that are over before a course starts don't change its click lines" (seed: u64) {
  var rng = random.new(seed)
  course = random_course(edit rng, "one")
  opening: List<old_service.Node> = [
    :email("hello"),
    :on_click("hello", [], [:email("reminder")]),
    :on_interest("fiction", [:email("plot")], [:pause(minutes_per_day)]),
    :email("start"),
  ]
  plain = click_advice(Course { ..course, nodes: opening[3..] + course.nodes })
  longer = click_advice(Course { ..course, nodes: opening + course.nodes })
  expect longer.filter(((line, _)) => not line.is_for_stop("hello", 1)) == plain
}
