// The old service's branching automations, and the JSON file that describes them.
import json { Json }
import time
import ./names { Name, read_interests, read_name }

pub type Question = interest(Name) | clicked(Name)
pub type StepId = Size  // A position in an automation's steps.
pub data Branch { question: Question, yes: StepId, no: StepId }

pub fn Branch.side(self, is_yes: Bool) -> StepId {
  if is_yes { @yes } else { @no }
}

pub type Step =
  | send(email: Name, next: StepId)
  | wait(length: Duration, next: StepId)
  | branch(Branch)
  | end

pub type Automation {
  pub readonly name: Name,
  pub readonly steps: List<Step>,
  pub readonly start: StepId,
}
  claim @start < @steps.size and only_goes_on(@steps)

// A step only leads to steps with lower ids, so every walk reaches the end. No wait is negative.
spec fn only_goes_on(steps: [Step]) -> Bool {
  every id, step in steps {
    match step {
      :send(_, next) => next < id
      :wait(length, next) => next < id and length >= 0s
      :branch(branch) => branch.yes < id and branch.no < id
      :end => true
    }
  }
}

// Lists what its branches ask, with each question once.
pub fn Automation.questions(self) -> List<Question> {
  claim every question: Question {
    result.has(question)
      == any step in @steps { step is :branch(branch) and branch.question == question }
  }

  var questions = List<Question>()
  for step in @steps {
    if step is :branch(branch) { questions.push_unique(branch.question) }
  }

  questions
}

// Returns the most times that any route sends this email with no wait between.
pub fn Automation.most_at_once(self, email: Name) -> Size {
  var counts = List<Size>()  // This has the count from each step on.
  for step in @steps {
    counts.push(match step {
      :send(sent, next) => if sent == email { counts[next] + 1 } else { counts[next] }
      :wait(length, next) => if length == 0s { counts[next] } else { 0 }
      :branch(branch) => max(counts[branch.yes], counts[branch.no])
      :end => 0
    })
  }

  counts.max() else 0
}

// Returns the step that sends this email, unless there are several or none.
pub fn Automation.only_step_sending(self, email: Name) -> StepId? {
  claim if result is some(found) {
    found < @steps.size
      and every id, step in @steps { (step is :send(sent, _) and sent == email) == (id == found) }
  }

  first = try @steps.find_where(step => step.sends(email))
  if @steps.find_last_where(step => step.sends(email)) == first { first } else { none }
}

// Returns the longest wait that any route has between a step and the email before it, or the start.
pub fn Automation.longest_wait_before(self, target: StepId) -> Duration {
  var waits = Map<StepId, Duration>()  // This has each step that a route has come to so far.
  waits[@start] = 0s
  for id in reverse target + 1..=@start {
    waited = waits.get(id) else continue
    onward: List<(StepId, Duration)> = match @steps[id] {
      :send(_, next) => [(next, 0s)]
      :wait(length, next) => [(next, waited + length)]
      :branch(branch) => [(branch.yes, waited), (branch.no, waited)]
      :end => []
    }

    for (next, wait) in onward { waits[next] = max(wait, waits.get(next) else wait) }
  }

  waits.get(target) else 0s  // No route comes to a step that's after a stop.
}

pub data InvalidAutomations { message: Text }

// In the file, steps are nested, and a branch's two sides meet again at the step after it.
data WrittenFile { automations: List<WrittenAutomation> }
data WrittenAutomation { name: Text, steps: List<WrittenStep> }
type WrittenStep = send(Text) | wait(Text) | branch(WrittenBranch) | stop

data WrittenBranch {
  interest: Text?,
  clicked: Text?,
  yes: List<WrittenStep> = [],
  no: List<WrittenStep> = [],
}

WrittenFile is Json
WrittenStep is Json { branch as "if" }

WrittenBranch is Json {
  yes as "then"
  no as "else"
}

pub fn parse(source: [u8]) -> List<Automation> {
  file = json.decode_strict<WrittenFile>(source) catch e { fail invalid("{e}") }
  var automations = List<Automation>()
  for written in file.automations {
    name = required_name(written.name, "an automation")
    if automations.any(other => other.name == name) {
      fail invalid("two automations are named \"{name}\"")
    }

    automation = link(name, written.steps) catch e { fail invalid("in \"{name}\", {e.message}") }
    automations.push(automation)
  }

  automations
}

fn invalid(message: Str) -> InvalidAutomations { InvalidAutomations { message } }

fn required_name(text: Str, owner: Str) -> Name {
  read_name(text) else fail invalid("{owner} has a blank name")
}

fn link(name: Name, written: [WrittenStep]) -> Automation {
  var steps: List<Step> = [:end]
  start = link_steps(edit steps, written, 0)
  automation = Automation { name, steps, start }

  // A misspelled name here would send every reader down the side for those who didn't click.
  for step in automation.steps {
    if step is :branch(branch)
        and branch.question is :clicked(email)
        and not automation.sends(email) {
      fail invalid("a branch asks about a click on \"{email}\", which it never sends")
    }
  }

  automation
}

fn Automation.sends(self, email: Name) -> Bool { @steps.any(step => step.sends(email)) }

fn Step.sends(self, email: Name) -> Bool { self is :send(sent, _) and sent == email }

// Adds steps that lead to `after`, last one first, and returns where they start.
fn link_steps(edit steps: List<Step>, written: [WrittenStep], after: StepId) -> StepId {
  proved require after < steps.size and only_goes_on(steps)
  claim if succeeds {
    result < steps.size and steps.size >= old steps.size and only_goes_on(steps)
  }

  var next = after
  for _, step in reverse written {
    linked: Step = match step {
      :send(email) => :send(required_name(email, "an email"), next)
      :wait(length) => :wait(read_wait(length), next)
      :stop => :end
      :branch(branch) => {
        yes = link_steps(edit steps, branch.yes, next)
        no = link_steps(edit steps, branch.no, next)
        :branch(Branch { question: read_question(branch), yes, no })
      }
    }

    steps.push(linked)
    next = steps.size - 1
  }

  next
}

fn read_question(branch: WrittenBranch) -> Question {
  match (branch.interest, branch.clicked) {
    (some(interest), none) => :interest(read_interest(interest))
    (none, some(email)) => :clicked(required_name(email, "an email"))
    else => fail invalid(`a branch needs either "interest" or "clicked"`)
  }
}

fn read_interest(text: Str) -> Name {
  name = required_name(text, "an interest")
  if read_interests(text) is some(listed) and listed.has(name) { return name }
  fail invalid("no subscriber can list an interest named \"{name}\"")
}

fn read_wait(text: Str) -> Duration {
  claim if succeeds { result >= 0s }

  if time.parse_duration(text) is some(length) and length >= 0s and length % 1s == 0s {
    return length
  }

  fail invalid("\"{text}\" isn't a wait of whole seconds, such as 3d or 1h30m")
}
