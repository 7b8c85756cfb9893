// Reads the JSON file that describes the old service's automations.
import json { Json }
import time
import ./automations { Automation, Branch, Question, Step, StepId, only_goes_on }
import ./names { Name, read_interests, read_name }

pub data InvalidAutomations { message: Text }

// In the file, steps are nested, and a branch's two sides meet again at the step after it.
data WrittenFile { automations: List<WrittenAutomation> }
data WrittenAutomation { name: Text, steps: List<WrittenStep> }
type WrittenStep = send(Text) | wait(Text) | branch(WrittenBranch) | stop

data WrittenBranch {
  interest: Text?,
  clicked: Text?,
  yes: List<WrittenStep> = [],
  no: List<WrittenStep> = [],
}

WrittenFile is Json
WrittenStep is Json { branch as "if" }

WrittenBranch is Json {
  yes as "then"
  no as "else"
}

pub fn parse(source: [u8]) -> List<Automation> {
  file = json.decode_strict<WrittenFile>(source) catch e { fail invalid("{e}") }
  var automations = List<Automation>()
  for written in file.automations {
    name = required_name(written.name, "an automation")
    if automations.any(other => other.name == name) {
      fail invalid("two automations are named \"{name}\"")
    }

    automation = link(name, written.steps) catch e { fail invalid("in \"{name}\", {e.message}") }
    automations.push(automation)
  }

  automations
}

fn invalid(message: Str) -> InvalidAutomations { InvalidAutomations { message } }

fn required_name(text: Str, owner: Str) -> Name {
  read_name(text) else fail invalid("{owner} has a blank name")
}

fn link(name: Name, written: [WrittenStep]) -> Automation {
  var steps: List<Step> = [:end]
  start = link_steps(edit steps, written, 0)
  automation = Automation(name, steps, start)

  // A misspelled name here would send every reader down the side for those who didn't click.
  for step in automation.steps {
    if step is :branch(branch)
        and branch.question is :clicked(email)
        and not automation.sends(email) {
      fail invalid("a branch asks about a click on \"{email}\", which it never sends")
    }
  }

  automation
}

// Adds steps that lead to `after`, last one first, and returns where they start.
fn link_steps(edit steps: List<Step>, written: [WrittenStep], after: StepId) -> StepId {
  proved require after < steps.size and only_goes_on(steps)
  claim if succeeds {
    result < steps.size and steps.size >= old steps.size and only_goes_on(steps)
  }

  var next = after
  for _, step in reverse written {
    linked: Step = match step {
      :send(email) => :send(required_name(email, "an email"), next)
      :wait(length) => :wait(read_wait(length), next)
      :stop => :end
      :branch(branch) => {
        yes = link_steps(edit steps, branch.yes, next)
        no = link_steps(edit steps, branch.no, next)
        :branch(Branch { question: read_question(branch), yes, no })
      }
    }

    steps.push(linked)
    next = steps.size - 1
  }

  next
}

fn read_question(branch: WrittenBranch) -> Question {
  match (branch.interest, branch.clicked) {
    (some(interest), none) => :interest(read_interest(interest))
    (none, some(email)) => :clicked(required_name(email, "an email"))
    else => fail invalid(`a branch needs either "interest" or "clicked"`)
  }
}

fn read_interest(text: Str) -> Name {
  name = required_name(text, "an interest")
  if read_interests(text) is some(listed) and listed.has(name) { return name }
  fail invalid("no subscriber can list an interest named \"{name}\"")
}

fn read_wait(text: Str) -> Duration {
  claim if succeeds { result >= 0s }

  if time.parse_duration(text) is some(length) and length >= 0s and length % 1s == 0s {
    return length
  }

  fail invalid("\"{text}\" isn't a wait of whole seconds, such as 3d or 1h30m")
}
