// The old service's branching automations, as steps that lead to one another.
import ./names { Name }

pub type Question = interest(Name) | clicked(Name)
pub type StepId = Size  // A position in an automation's steps.
pub data Branch { question: Question, yes: StepId, no: StepId }

pub fn Branch.side(self, is_yes: Bool) -> StepId {
  if is_yes { @yes } else { @no }
}

pub type Step =
  | send(email: Name, next: StepId)
  | wait(length: Duration, next: StepId)
  | branch(Branch)
  | end

pub type Automation {
  pub readonly name: Name,
  pub readonly steps: List<Step>,
  pub readonly start: StepId,
}
  claim @start < @steps.size and only_goes_on(@steps)

// A step only leads to steps with lower ids, so every walk reaches the end. No wait is negative.
pub spec fn only_goes_on(steps: [Step]) -> Bool {
  every id, step in steps {
    match step {
      :send(_, next) => next < id
      :wait(length, next) => next < id and length >= 0s
      :branch(branch) => branch.yes < id and branch.no < id
      :end => true
    }
  }
}

pub fn Automation.new(take name: Name, take steps: List<Step>, start: StepId) -> Automation {
  proved require start < steps.size and only_goes_on(steps)

  Automation { name, steps, start }
}

// Lists what its branches ask, with each question once.
pub fn Automation.questions(self) -> List<Question> {
  claim every question: Question {
    result.has(question)
      == any step in @steps { step is :branch(branch) and branch.question == question }
  }

  var questions = List<Question>()
  for step in @steps {
    if step is :branch(branch) { questions.push_unique(branch.question) }
  }

  questions
}

// Returns the most times that any route sends this email with no wait between.
pub fn Automation.most_at_once(self, email: Name) -> Size {
  var counts = List<Size>()  // This has the count from each step on.
  for step in @steps {
    counts.push(match step {
      :send(sent, next) => if sent == email { counts[next] + 1 } else { counts[next] }
      :wait(length, next) => if length == 0s { counts[next] } else { 0 }
      :branch(branch) => max(counts[branch.yes], counts[branch.no])
      :end => 0
    })
  }

  counts.max() else 0
}

// Returns the step that sends this email, unless there are several or none.
pub fn Automation.only_step_sending(self, email: Name) -> StepId? {
  claim if result is some(found) {
    found < @steps.size
      and every id, step in @steps { (step is :send(sent, _) and sent == email) == (id == found) }
  }

  first = try @steps.find_where(step => step.sends(email))
  if @steps.find_last_where(step => step.sends(email)) == first { first } else { none }
}

// Returns the longest wait that any route has between a step and the email before it, or the start.
pub fn Automation.longest_wait_before(self, target: StepId) -> Duration {
  var waits = Map<StepId, Duration>()  // This has each step that a route has come to so far.
  waits[@start] = 0s
  for id in reverse target + 1..=@start {
    waited = waits.get(id) else continue
    onward: List<(StepId, Duration)> = match @steps[id] {
      :send(_, next) => [(next, 0s)]
      :wait(length, next) => [(next, waited + length)]
      :branch(branch) => [(branch.yes, waited), (branch.no, waited)]
      :end => []
    }

    for (next, wait) in onward { waits[next] = max(wait, waits.get(next) else wait) }
  }

  waits.get(target) else 0s  // No route comes to a step that's after a stop.
}

pub fn Automation.sends(self, email: Name) -> Bool { @steps.any(step => step.sends(email)) }

fn Step.sends(self, email: Name) -> Bool { self is :send(sent, _) and sent == email }
