// The report for the writer: what to set up, and what the new service can't do by itself.
import ./names { Name }
import ./plan { Entry, Plan }
import ./routes { Answer }
import ./sequences { Place }
import ./wording

pub fn summary(move: Plan) -> Text {
  enrolled = move.verdicts.count(verdict => verdict.outcome is :enrolled(_))
  held = move.verdicts.count(verdict => verdict.outcome is :held(_))
  finished = move.verdicts.count(verdict => verdict.outcome is :finished)
  unsubscribed = move.verdicts.count(verdict => verdict.outcome is :unsubscribed)
  stopped = move.entries.count(entry => entry.route.ends_at_click_on is not none)
  var text = """
    - Sequences: {move.sequences.size}
    - Routes that stop at a future click: {stopped}
    - Readers: {enrolled} enrolled, {held} held, {finished} finished, {unsubscribed} unsubscribed
    """

  if move.start_time is not none { text.add("\n- Imports: {import_count(move)}") }
  if move.tally is some(tally) { text.add("\n- Released by decisions: {tally.releases.size}") }
  text
}

// One import starts any number of readers, at one step of one sequence and at one time.
fn import_count(move: Plan) -> Size {
  var imports = Set<(Place, Moment)>()
  for verdict in move.verdicts {
    :enrolled(enrollments) = verdict.outcome else continue
    for enrollment in enrollments { imports.add((enrollment.place, enrollment.at)) }
  }

  imports.size
}

pub fn markdown(move: Plan) -> Text {
  """
    # The move at {move.cutover}

    {summary(move)}

    ## What to do

    1. Keep the old service paused.
    2. Import unsubscribed.csv as the new service's suppression list.
    3. Set up the sequences in sequences.json.
    4. Start each reader in enrollments.csv at their step and time. Don't give them an entry tag,
       which would start them from the top.
    5. Decide about each reader in held.csv.

    ## Entry tags for new readers

    {bullets(move.entries.filter_map(entry => signup_line(entry, move)))}
    {shared_emails_section(move)}
    ## Branches that depend on future clicks

    {click_introduction(move)}

    {bullets(click_lines(move))}

    ## Readers who need a manual decision

    They aren't enrolled in anything, and held.csv names them.

    {bullets(hold_lines(move))}
    {unmatched_rows_section(move)}
    """
}

fn bullets(lines: [Text]) -> Text {
  if lines.is_empty() { "None." } else { lines.map(line => "- {line}").join("\n") }
}

fn signup_line(entry: Entry, move: Plan) -> Text? {
  if entry.route.starts_at is not none { return none }
  "{audience(entry)}: {instruction(entry, move)}"
}

fn shared_emails_section(move: Plan) -> Text {
  var senders = Map<Name, List<Name>>()
  for entry in move.entries {
    for drip in entry.route.drips {
      senders.get_or_insert(drip.email, []).push_unique(entry.automation)
    }
  }

  emails = senders.keys().filter(email => senders[email].size > 1).sorted()
  if emails.is_empty() { return "" }
  """

    ## Emails that automations share

    A tag can't keep a new reader in two automations from getting a shared email twice.

    {bullets(emails.map(email => "{email}: {senders[email].join(", ")}."))}

    """
}

// A line that several routes lead to goes after theirs, so that a course reads lesson by lesson.
fn click_lines(move: Plan) -> List<Text> {
  move.entries.chunks_by(entry => entry.automation).flat_map(entries => {
    entries
      .sorted_by(entry => entry.route.answers_left_out)
      .filter_map(entry => click_line(entry, move))
  })
}

fn click_introduction(move: Plan) -> Text {
  var text = "A sequence can't wait for a click, so a new reader stops there until you tag them."

  // If lines leave out a second look for a click, someone who clicked late could seem to fit two.
  is_shortened = move.entries.any(entry => entry.route.answers_left_out > 0)
  if is_shortened and move.entries.any(entry => asks_twice(entry.route.answers)) {
    text.add(
      "\nWhere you look for a click more than once, a line's answers start with the first look."
    )
  }

  text
}

fn asks_twice(answers: [Answer]) -> Bool {
  Set.of(answers.map(answer => answer.question)).size < answers.size
}

fn click_line(entry: Entry, move: Plan) -> Text? {
  deadline = try entry.route.starts_at?.deadline
  when = "{wording.wait(deadline.wait)} after {deadline.after}"
  "{audience(entry)}: {when}, {instruction(entry, move)}"
}

fn audience(entry: Entry) -> Text {
  conditions = entry.route.answers.map(answer => wording.answer(answer.question, answer.is_yes))
  "{entry.automation} ({if conditions.is_empty() { "everyone" } else { conditions.join(", ") }})"
}

fn instruction(entry: Entry, move: Plan) -> Text {
  var text = match entry.sequence {
    some(id) => "add the tag `{move.sequences[id].entry_tag()}`"
    none => "add no tag"
  }

  if entry.route.ends_at_click_on is some(email) {
    text.add(". What follows depends on a click on {email}")
  }

  "{text}."
}

fn hold_lines(move: Plan) -> List<Text> {
  var counts = Map<Text, Int>()
  for verdict in move.verdicts {
    :held(holds) = verdict.outcome else continue
    for hold in holds {
      place = if hold is :doubt(automation, _) { " in {automation}" } else { "" }
      counts.increment("{place}: {wording.hold(hold)}")
    }
  }

  counts.map((reason, count) => "{count.with_noun("reader", "readers")}{reason}.")
}

fn unmatched_rows_section(move: Plan) -> Text {
  tally = move.tally else return ""
  """

    ## Decisions that matched no hold

    {bullets(tally.unmatched_lines.map(line => "The row on line {line}."))}

    """
}
