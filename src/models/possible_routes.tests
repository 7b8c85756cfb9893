// A slow model that lists, one by one, every route that a reader's exported rows allow. It calls
// nothing of the program's. Times are in minutes.
import ./old_service { Course, Node, cutover, minutes_per_day }

// What the exports say of one reader in one automation.
pub data Evidence {
  interests: List<Text>?,
  had: List<Text>,              // These came from any automation or broadcast.
  entered_row: Int?,            // This is the `entered` row's time, as it's stamped.
  entry_minute: Int?,           // This is the same, unless that row is ignored for being late.
  exported: List<(Int, Text)>,  // These are the `sent` rows, as they're stamped.
  sent: List<(Int, Text)>,      // These are the same, as they count.
  clicks: List<(Int, Text)>,
  disproved: List<Text> = [],        // Before the cutover, the answers to these are never believed.
  guesses: Map<Text, Bool> = Map(),  // These answer an interest, or a click that's still to come.
}

// Rows for one email, each at most 10 minutes after the one before, have the last one's time.
pub fn at_last_times(rows: [(Int, Text)]) -> List<(Int, Text)> {
  rows.map(row => (last_minute(rows, row), row.1)).sorted()
}

fn last_minute(rows: [(Int, Text)], row: (Int, Text)) -> Int {
  next = rows.first_where(other => other.1 == row.1 and 0 < other.0 - row.0 <= 10) else return row.0
  last_minute(rows, next)
}

// Returns the first minute, from this one on, that no rows for one email run past.
fn end_of_overlaps(rows: [(Int, Text)], minute: Int) -> Int {
  is_passed = rows.any(row => row.0 <= minute < last_minute(rows, row))
  if is_passed { end_of_overlaps(rows, minute + 1) } else { minute }
}

// Says that something else may be owed, if emails whose rows overlap can have come in any order.
pub fn Evidence.has_misleading_copy(self, course: Course, owed: [(Int, Text)]) -> Bool {
  sent = at_last_times(@exported.map(row => (end_of_overlaps(@exported, row.0), row.1)))
  sent != @sent
    and Evidence { ..self, sent }.believed_routes(course).any(route => route.owed != owed)
}

// The branches at which the exported interests and clicks are believed.
pub type Trust =
  | everywhere
  | after_last_email
  | about_clicks
  | about_clicks_or_after_last_email
  | about(question: Text)
  | about_clicks_and(question: Text)
  | nowhere

fn Trust.covers(self, question: Text, is_ahead: Bool) -> Bool {
  is_click = question.starts_with("a click on ")
  match self {
    :everywhere => true
    :after_last_email => is_ahead
    :about_clicks => is_click
    :about_clicks_or_after_last_email => is_click or is_ahead
    :about(trusted) => trusted == question
    :about_clicks_and(trusted) => is_click or trusted == question
    :nowhere => false
  }
}

pub data PossibleRoute {
  minute: Int,
  unmatched: List<(Int, Text)>,  // These were sent, and the route hasn't come to them yet.
  matched: List<(Int, Text)> = [],
  too_soon: List<Int> = [],       // Emails went out at these times, over 2 hours early.
  next_due: (Int, Text)? = none,  // This is the first email after the history, even if a repeat.
  owed: List<(Int, Text)> = [],
  turns: List<Turn> = [],
}

// The side that a route takes at one branch. The question is worded as in a reason.
pub data Turn { question: Text, is_yes: Bool, is_ahead: Bool }

pub fn Evidence.routes(self, course: Course, trust: Trust) -> List<PossibleRoute> {
  // With no row for their entry, it may have been any time before.
  minute = @entry_minute else (-1000 * minutes_per_day)
  var unmatched = List<(Int, Text)>()
  for row in @sent {
    count = unmatched.count(other => other == row)
    if count == 0 or count < most_at_once(course.nodes, row.1, 0) { unmatched.push(row) }
  }

  @follow(course.nodes, PossibleRoute { minute, unmatched }, trust)
}

// Returns the most times that an email is sent with no wait between, if it just was `count` times.
fn most_at_once(nodes: [Node], email: Text, count: Int) -> Int {
  node = nodes.first() else return count
  rest = nodes[1..]
  match node {
    :email(sent) if sent == email => most_at_once(rest, email, count + 1)
    :email(_) | :pause(0) => most_at_once(rest, email, count)
    :pause(_) | :halt => max(count, most_at_once(rest, email, 0))
    :on_interest(_, yes, no) | :on_click(_, yes, no) =>
      max(most_at_once(yes + rest, email, count), most_at_once(no + rest, email, count))
  }
}

pub fn Evidence.believed_routes(self, course: Course) -> List<PossibleRoute> {
  if not @contradicts(course, :everywhere) { return @routes(course, :everywhere) }
  asked = Set.of(questions_in(course.nodes)).keys()
  disproved = asked.filter(question => @disproves(course, question))
  trust: Trust = if @contradicts(course, :about_clicks) {
    :after_last_email
  } else {
    :about_clicks_or_after_last_email
  }

  Evidence { ..self, disproved }.routes(course, trust)
}

// Where clicks are believed, an answer is judged given those clicks.
pub fn Evidence.disproves(self, course: Course, question: Text) -> Bool {
  @contradicts(course, :about(question))
    or (not @contradicts(course, :about_clicks)
      and @contradicts(course, :about_clicks_and(question)))
}

pub fn questions_in(nodes: [Node]) -> List<Text> {
  nodes.flat_map(node => match node {
    :on_interest(topic, yes, no) => questions_in(yes + no) + ["an interest in {topic}"]
    :on_click(email, yes, no) => questions_in(yes + no) + ["a click on {email}"]
    else => []
  })
}

pub fn Evidence.fits(self, course: Course) -> Bool { not @routes(course, :nowhere).is_empty() }

// Says that no trusted route fits the history, or that an email was only due on other routes.
pub fn Evidence.contradicts(self, course: Course, trust: Trust) -> Bool {
  routes = @routes(course, trust)
  routes.is_empty() or routes[0].too_soon.any(minute => {
    not @was_due(course, trust, minute) and @was_due(course, :nowhere, minute)
  })
}

// Says whether a route that sent the earlier emails had one of this minute's due.
fn Evidence.was_due(self, course: Course, trust: Trust, minute: Int) -> Bool {
  earlier = @sent.filter(row => row.0 < minute)
  @sent.filter(row => row.0 == minute).any(row => {
    so_far = Evidence { ..self, sent: earlier + [row] }
    so_far.routes(course, trust).any(route => not route.too_soon.has(minute))
  })
}

fn Evidence.follow(
  self,
  nodes: [Node],
  take route: PossibleRoute,
  trust: Trust,
) -> List<PossibleRoute> {
  for index, node in nodes {
    rest = nodes[index + 1..]
    match node {
      :email(email) => if not route.match_history(email) {
        route.drop_copies()
        if route.unmatched.is_empty() {
          route.owe(email, @had.has(email))
        } else if not route.match_history(email) {
          return []
        }
      }
      :pause(minutes) => route.minute += minutes
      :on_interest(topic, yes, no) => {
        question = "an interest in {topic}"
        asked = (question, @guesses.get(question) else @interests?.has(topic))
        return @fork(asked, yes + rest, no + rest, route, trust)
      }
      :on_click(email, yes, no) => {
        asked = ("a click on {email}", @has_clicked(email, route))
        return @fork(asked, yes + rest, no + rest, route, trust)
      }
      :halt => break
    }
  }

  route.drop_copies()
  if route.unmatched.is_empty() { [route] } else { [] }
}

fn Evidence.fork(
  self,
  asked: (Text, Bool?),
  yes: [Node],
  no: [Node],
  route: PossibleRoute,
  trust: Trust,
) -> List<PossibleRoute> {
  (question, answer) = asked
  is_ahead = route.unmatched.is_empty()
  is_trusted = trust.covers(question, is_ahead)
  is_believed = is_trusted and not (route.minute < cutover and @disproved.has(question))
  var routes = List<PossibleRoute>()
  for is_yes in [true, false] {
    if is_believed and answer is some(known) and known != is_yes { continue }
    turned = PossibleRoute { ..route, turns: route.turns + [Turn { question, is_yes, is_ahead }] }
    routes += @follow(if is_yes { yes } else { no }, turned, trust)
  }

  routes
}

// After the cutover, they may yet click on any email that they've had or are owed.
fn Evidence.has_clicked(self, email: Text, route: PossibleRoute) -> Bool? {
  if @clicks.any(((at, clicked)) => clicked == email and at <= route.minute) { return true }
  has_email = @had.has(email) or route.owed.any(((_, other)) => other == email)
  if has_email and route.minute >= cutover { @guesses.get("a click on {email}") } else { false }
}

// Emails with the same time can be in any order, but only the first can be too soon. Equal rows
// have no wait at all between them.
fn PossibleRoute.match_history(edit self, email: Text) -> Bool {
  sent_at = (@unmatched.first() else return false).0
  index = @unmatched.find((sent_at, email)) else return false
  is_too_soon = sent_at < @minute - 120
  if is_too_soon and @matched.any(row => row.0 == sent_at) { return false }
  if @matched.has((sent_at, email)) and @minute != sent_at { return false }

  @matched.push(@unmatched.remove(index))
  if is_too_soon { @too_soon.push(sent_at) }
  @minute = sent_at
  true
}

// A row that equals one that the route has sent is a copy, if the route doesn't send it next.
fn PossibleRoute.drop_copies(edit self) {
  @unmatched = @unmatched.filter(row => not @matched.has(row))
}

fn PossibleRoute.owe(edit self, email: Text, is_had: Bool) {
  if @next_due is none { @next_due = (@minute, email) }
  @minute = max(@minute, cutover)
  if not is_had and @owed.all(((_, other)) => other != email) { @owed.push((@minute, email)) }
}

// Returns the next email, if it was due more than this many minutes before the cutover.
pub fn PossibleRoute.late_email(self, minutes: Int) -> Text? {
  (due_minute, email) = try @next_due
  if cutover - due_minute > minutes { email } else { none }
}

// Lists the question of each branch that routes leave by both sides, with different emails or times
// to come. These routes all share their first `depth` turns, and `fork` lists a yes before a no.
pub fn deciding_questions(routes: [PossibleRoute], depth: Int = 0) -> List<Text> {
  if routes.size < 2 { return [] }
  yes_count = routes.count(route => route.turns[depth].is_yes)
  (yes, no) = (routes[..yes_count], routes[yes_count..])
  var questions = deciding_questions(yes, depth + 1) + deciding_questions(no, depth + 1)
  if not yes.is_empty() and not no.is_empty() and futures(yes) != futures(no) {
    questions.push(routes[0].turns[depth].question)
  }

  questions
}

fn futures(routes: [PossibleRoute]) -> Set<List<(Int, Text)>> {
  Set.of(routes.map(route => route.owed))
}
