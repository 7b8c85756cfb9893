// A slow model of the writer's decisions, which goes through every row and every route. It calls
// nothing of the program's. Times are in minutes.
import random { Rng }
import ./new_service { HeldRow }
import ./old_service { Course, Node, cutover }
import ./possible_routes { Evidence, PossibleRoute, questions_in }

// One row of the file. Its guesses' questions are worded as in a reason.
pub data Ruling {
  address: Text,
  automation: Text,
  reason: Text,
  word: Text? = none,  // This is hold or finish, for a row that neither guesses nor resumes.
  guesses: Map<Text, Bool> = Map(),
  resume_at: Text? = none,
}

// Returns a row that matches this row of held.csv.
pub fn random_ruling(edit rng: Rng, hold: HeldRow, course: Course) -> Ruling {
  var ruling = Ruling {
    address: if rng.chance(0.7) { hold.address } else { "" },
    automation: hold.automation,
    reason: if rng.chance(0.5) { hold.reason } else { "" },
  }

  if rng.chance(0.8) {
    for question in questions_in(course.nodes) {
      if rng.chance(0.7) { ruling.guesses[question] = rng.chance(0.5) }
    }

    emails = sendings(course.nodes).map(nodes => nodes[0])
    if rng.chance(0.4)
        and rng.choice(emails) is some(:email(email))
        and emails.count(other => other == :email(email)) == 1 {
      ruling.resume_at = email
    }
  }

  if ruling.guesses.is_empty() and ruling.resume_at is none {
    ruling.word = if rng.chance(0.5) { "hold" } else { "finish" }
  }

  ruling
}

pub fn Ruling.written(self) -> Text {
  var parts = @guesses.map((question, is_yes) => {
    question
      .replace("an interest in", if is_yes { "interested in" } else { "not interested in" })
      .replace("a click on", if is_yes { "clicked on" } else { "hadn't clicked on" })
  })

  if @resume_at is some(email) { parts.push("resume at {email}") }
  "{@address},{@automation},\"{@reason}\",{@word else parts.join("; ")}"
}

pub fn Ruling.matches(self, hold: HeldRow) -> Bool {
  @automation == hold.automation
    and (@address.is_empty() or @address == hold.address)
    and (@reason.is_empty() or @reason == hold.reason)
}

pub fn deciding_ruling(rulings: [Ruling], hold: HeldRow) -> Ruling? {
  matching = rulings.filter(ruling => ruling.matches(hold))
  copy matching.max_by(ruling => (not ruling.address.is_empty(), not ruling.reason.is_empty()))
}

// Lists each step that sends an email, with all the steps that follow it.
fn sendings(nodes: [Node], after: [Node] = []) -> List<List<Node>> {
  var found = List<List<Node>>()
  for index, node in nodes {
    rest = nodes[index + 1..] + after
    match node {
      :email(_) => found.push([node] + rest)
      :on_interest(_, yes, no) | :on_click(_, yes, no) =>
        found += sendings(yes, rest) + sendings(no, rest)
      :pause(_) | :halt => {}
    }
  }

  found
}

// Lists the wait that each route has just before this email.
fn waits_before(email: Text, nodes: [Node], waited: Int = 0) -> List<Int> {
  node = nodes.first() else return []
  rest = nodes[1..]
  match node {
    :email(sent) => if sent == email { [waited] } else { waits_before(email, rest) }
    :pause(minutes) => waits_before(email, rest, waited + minutes)
    :on_interest(_, yes, no) | :on_click(_, yes, no) =>
      waits_before(email, yes + rest, waited) + waits_before(email, no + rest, waited)
    :halt => []
  }
}

// Adds the guesses about clicks, and those about interests that are unknown or disproved.
pub fn Ruling.guess(self, evidence: Evidence, course: Course) -> Evidence {
  var guesses = copy @guesses
  guesses.retain((question, _) => {
    question.starts_with("a click on ")
      or evidence.interests is none
      or (evidence.fits(course) and evidence.disproves(course, question))
  })

  Evidence { ..evidence, guesses }
}

// Lists the routes from an email on, which counts from the reader's latest `sent` or `entered` row.
pub fn resumed_routes(email: Text, evidence: Evidence, course: Course) -> List<PossibleRoute> {
  times = [evidence.entered_row, evidence.sent.last()?.0].filter_map(minute => minute)
  latest_row = times.max() else panic("everyone who entered has a row")
  [nodes] =
    sendings(course.nodes).filter(from => from[0] == :email(email)) else panic("one sends it")
  wait = waits_before(email, course.nodes).max() else 0
  resumed = Evidence { ..evidence, entry_minute: max(latest_row + wait, cutover), sent: [] }
  resumed.routes(Course { ..course, nodes }, :everywhere)
}

// Returns the latest time at which any route that the reader may be on sends its next email.
pub fn latest_next_email(evidence: Evidence, course: Course) -> Int {
  evidence.believed_routes(course).filter_map(route => route.owed.first()?.0).max() else cutover
}
