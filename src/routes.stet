// Unfolds an automation into the straight routes that a new reader can take through it.
import ./automations { Automation, Branch, Name, Question, StepId }

// An email, and the wait that comes before it.
pub data Drip { wait: Duration, email: Name }

pub data Answer { question: Question, is_yes: Bool }

// When the old service looked for a click: this long after it sent that email.
pub data ClickDeadline { wait: Duration, after: Name }

// Two stops have the same id if they have the same deadline, and the same routes to the end.
pub data ClickStop { id: Size, deadline: ClickDeadline }

// A sequence can't wait for a click, so a route ends at such a branch, and new ones start there.
pub data Route {
  answers: List<Answer> = [],
  answers_left_out: Size = 0,  // This many earlier answers make no difference from here on.
  starts_at: ClickStop? = none,
  drips: List<Drip> = [],
  ends_at_click_on: Name? = none,
}

pub fn unfold(automation: Automation) -> List<Route> {
  var unfolding = Unfolding { automation }
  for id, step in automation.steps {
    if step is :branch(branch) { _ = unfolding.last_asked.get_or_insert(branch.question, id) }
  }

  unfolding.routes_from(automation.start, Past {})
}

data Unfolding {
  automation: read Automation,
  last_asked: Map<Question, StepId> = Map(),         // No step with a lower id asks that question.
  latest: Map<StepId, (Past, List<Route>)> = Map(),  // This is how each branch last came out.
  stop_ids: Map<(ClickDeadline, List<Route>), Size> = Map(),
}

// What has happened on the way to a step. `waited` is the time since the last email.
data Past { answers: Map<Question, Bool> = Map(), emails: List<Name> = [], waited: Duration = 0s }

// Returns the answer that every reader who came this way must give, if there is one.
fn Past.settled_answer(self, question: Question) -> Bool? {
  if question is :clicked(email) and not @emails.has(email) { return false }
  @answers.get(question)
}

fn Unfolding.routes_from(edit self, start: StepId, take past: Past) -> List<Route> {
  var at = start, drips = List<Drip>()
  loop {
    match @automation.steps[at] {
      :send(email, next) => {
        // A repeat is left out, and its wait passes to the next email.
        if not past.emails.has(email) {
          drips.push(Drip { wait: replace(edit past.waited, 0s), email })
          past.emails.push(email)
        }

        at = next
      }
      :wait(length, next) => {
        past.waited += length
        at = next
      }
      :branch(branch) => {
        var routes = @recall_branch(at, branch, past)
        for edit route in routes {
          if route.starts_at is none { route.drips = drips + route.drips }
        }

        return routes
      }
      :end => return [Route { drips }]
    }
  }
}

// After a branch that makes no difference, both sides come to the next one with the same past,
// apart from answers that are never needed again. Unfolding it twice would double the work each
// time.
fn Unfolding.recall_branch(edit self, id: StepId, branch: Branch, take past: Past) -> List<Route> {
  past.answers.retain((question, _) => @last_asked.get(question) is some(last) and last <= id)
  if @latest.get(id) is some((earlier, known)) and earlier == past { return known }

  routes = @unfold_branch(branch, past)
  @latest[id] = (past, routes)
  routes
}

fn Unfolding.unfold_branch(edit self, branch: Branch, past: Past) -> List<Route> {
  if past.settled_answer(branch.question) is some(is_yes) {
    return @unfold_side(branch, is_yes, past)
  }

  yes = @unfold_side(branch, true, past)
  no = @unfold_side(branch, false, past)
  if yes == no { return yes }

  var routes = join_sides(branch.question, yes, no)
  if branch.question is :clicked(email) {
    after = past.emails.last() else panic("a click is only in doubt once its email is sent")
    deadline = ClickDeadline { wait: past.waited, after }
    id = @stop_ids.get_or_insert((deadline, routes), @stop_ids.size)
    for edit route in routes {
      if route.starts_at is none { route.start_at(ClickStop { id, deadline }) }
    }

    routes.insert(0, Route { ends_at_click_on: email })
  }

  routes
}

fn Unfolding.unfold_side(edit self, branch: Branch, is_yes: Bool, take past: Past) -> List<Route> {
  // A reader who hasn't clicked yet may do so before the next branch asks.
  if is_yes or branch.question is :interest(_) { past.answers[branch.question] = is_yes }
  @routes_from(branch.side(is_yes), past)
}

// A route from a later stop is listed once, without this answer, if both sides come to it alike.
// It keeps its first place, since sequences are numbered in the order of their routes.
fn join_sides(question: Question, take yes: List<Route>, take no: List<Route>) -> List<Route> {
  var only_no = Set.of(no.filter_map(route => route.click_audience()))
  for edit route in yes {
    if route.click_audience() is some(audience) and only_no.swap_remove(audience) {
      route.answers_left_out += 1
    } else {
      route.answers.insert(0, Answer { question, is_yes: true })
    }
  }

  for route in take no {
    if route.click_audience() is some(audience) and not only_no.has(audience) { continue }
    yes.push(Route { ..route, answers: [Answer { question, is_yes: false }] + route.answers })
  }

  yes
}

// Says who takes a route that starts at a click. Two sides may ask their questions in different
// orders, so only answers to the same question keep theirs.
fn Route.click_audience(self) -> (Size, List<Answer>)? {
  stop = try @starts_at
  answers = @answers.sorted_by(answer => match answer.question {
    :interest(name) => (0, name[..])
    :clicked(name) => (1, name[..])
  })

  (stop.id, answers)
}

// The part of the first wait that comes before the deadline is over by the time the route starts.
fn Route.start_at(edit self, stop: ClickStop) {
  if not @drips.is_empty() { @drips[0].wait -= stop.deadline.wait }
  @starts_at = stop
}
