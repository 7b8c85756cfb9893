// Unfolds an automation into the straight routes that a new reader can take through it.
import ./automations { Automation, Branch, Question, StepId }
import ./names { Name }

// An email, and the wait that comes before it.
pub data Drip { wait: Duration, email: Name }

pub data Answer { question: Question, is_yes: Bool }

// When the old service looked for a click: this long after it sent that email.
pub data ClickDeadline { wait: Duration, after: Name }

// Two stops have the same id if they have the same deadline, and the same routes to the end.
pub data ClickStop { id: Size, deadline: ClickDeadline }

// A sequence can't wait for a click, so a route ends at such a branch, and new ones start there.
pub data Route {
  answers: List<Answer> = [],
  answers_left_out: Size = 0,  // This many earlier answers make no difference from here on.
  starts_at: ClickStop? = none,
  drips: List<Drip> = [],
  ends_at_click_on: Name? = none,
}

pub fn unfold(automation: Automation) -> List<Route> {
  var unfolding = Unfolding { automation }
  unfolding.routes_from(automation.start, Past {})
}

data Unfolding {
  automation: read Automation,
  known: Map<StepId, Map<Past, List<Route>>> = Map(),  // This is how each branch has come out.
  stop_ids: Map<(ClickDeadline, List<Route>), Size> = Map(),
}

// What has happened on the way to a step. `waited` is the time since the last email.
data Past {
  answers: List<Answer> = [],
  emails: List<Name> = [],
  last_email: Name? = none,
  waited: Duration = 0s,
}

// Returns the answer that every reader who came this way must give, if there is one.
fn Past.settled_answer(self, question: Question) -> Bool? {
  if question is :clicked(email) and not @emails.has(email) { return false }
  @answer_to(question)?.is_yes
}

fn Past.answer_to(self, question: Question) -> Answer? {
  @answers.first_where(answer => answer.question == question)
}

// Keeps just the answers and emails that a route from this step may come to again.
fn Past.needed_from(self, start: StepId, automation: Automation) -> Past {
  var needed = Past { last_email: @last_email, waited: @waited }
  var is_ahead = List.filled_by(start + 1, id => id == start)
  for id in reverse 0..=start {
    if not is_ahead[id] { continue }
    match automation.steps[id] {
      :send(email, next) => {
        if @emails.has(email) { needed.emails.push_unique(email) }
        is_ahead[next] = true
      }
      :wait(_, next) => is_ahead[next] = true
      :branch(Branch { question, yes, no }) => {
        if @answer_to(question) is some(answer) { needed.answers.push_unique(answer) }
        if question is :clicked(email) and @emails.has(email) { needed.emails.push_unique(email) }
        is_ahead[yes] = true
        is_ahead[no] = true
      }
      :end => {}
    }
  }

  needed
}

fn Unfolding.routes_from(edit self, start: StepId, take past: Past) -> List<Route> {
  var at = start, drips = List<Drip>()
  loop {
    match @automation.steps[at] {
      :send(email, next) => {
        // A repeat is left out, and its wait passes to the next email.
        if not past.emails.has(email) {
          drips.push(Drip { wait: replace(edit past.waited, 0s), email })
          past.emails.push(email)
          past.last_email = email
        }

        at = next
      }
      :wait(length, next) => {
        past.waited += length
        at = next
      }
      :branch(branch) if past.settled_answer(branch.question) is some(is_yes) =>
        at = branch.side(is_yes)
      :branch(branch) => {
        var routes = @recall_branch(at, branch, past)
        for edit route in routes {
          if route.starts_at is none { route.drips = drips + route.drips }
        }

        return routes
      }
      :end => return [Route { drips }]
    }
  }
}

// Routes often come to a branch with pasts that only differ in what's never needed again. Unfolding
// it for each of them would double the work at every branch.
fn Unfolding.recall_branch(edit self, id: StepId, branch: Branch, whole_past: Past) -> List<Route> {
  past = whole_past.needed_from(id, @automation)
  if @known.get(id)?.get(past) is some(routes) { return routes }

  routes = @unfold_branch(branch, past)

  // If many answers are needed again, there are too many pasts to keep, and they seldom recur.
  edit by_past = @known.get_or_insert(id, Map())
  if by_past.size > @automation.steps.size { by_past.clear() }
  by_past[past] = routes
  routes
}

fn Unfolding.unfold_branch(edit self, branch: Branch, past: Past) -> List<Route> {
  yes = @unfold_side(branch, true, past)
  no = @unfold_side(branch, false, past)
  if yes == no { return yes }

  var routes = join_sides(branch.question, yes, no)
  if branch.question is :clicked(email) {
    after = past.last_email else panic("a click is only in doubt once its email is sent")
    deadline = ClickDeadline { wait: past.waited, after }
    id = @stop_ids.get_or_insert((deadline, routes), @stop_ids.size)
    for edit route in routes {
      if route.starts_at is none { route.start_at(ClickStop { id, deadline }) }
    }

    routes.insert(0, Route { ends_at_click_on: email })
  }

  routes
}

fn Unfolding.unfold_side(edit self, branch: Branch, is_yes: Bool, take past: Past) -> List<Route> {
  // A reader who hasn't clicked yet may do so before the next branch asks.
  if is_yes or branch.question is :interest(_) {
    past.answers.push(Answer { question: branch.question, is_yes })
  }

  @routes_from(branch.side(is_yes), past)
}

// A route from a later stop is listed once, without this answer, if both sides come to it alike.
// It keeps its first place, since sequences are numbered in the order of their routes.
fn join_sides(question: Question, take yes: List<Route>, take no: List<Route>) -> List<Route> {
  var only_no = Set.of(no.filter_map(route => route.click_audience()))
  for edit route in yes {
    if route.click_audience() is some(audience) and only_no.swap_remove(audience) {
      route.answers_left_out += 1
    } else {
      route.answers.insert(0, Answer { question, is_yes: true })
    }
  }

  for route in take no {
    if route.click_audience() is some(audience) and not only_no.has(audience) { continue }
    yes.push(Route { ..route, answers: [Answer { question, is_yes: false }] + route.answers })
  }

  yes
}

// Says who takes a route that starts at a click. Two sides may ask their questions in different
// orders, so only answers to the same question keep theirs.
fn Route.click_audience(self) -> (Size, List<Answer>)? {
  stop = try @starts_at
  answers = @answers.sorted_by(answer => match answer.question {
    :interest(name) => (0, name[..])
    :clicked(name) => (1, name[..])
  })

  (stop.id, answers)
}

// The part of the first wait that comes before the deadline is over by the time the route starts.
fn Route.start_at(edit self, stop: ClickStop) {
  if not @drips.is_empty() { @drips[0].wait -= stop.deadline.wait }
  @starts_at = stop
}
