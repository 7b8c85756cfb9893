// The writer's decisions about held readers, and which of them applies to a hold.
import csv
import unicode
import ./addresses { key_of }
import ./automations { Automation, Question }
import ./csv_files { automation_named, for_each_row, invalid, read_address }
import ./forecast { Decision, Doubt, Guidance }
import ./names { Name, name_after, read_name }
import ./readers { Roster }
import ./wording

// Says which holds a row is about. With no address it's about everyone, and with no reason any.
data Scope { address_key: Text?, automation: Name, reason: Text? }

pub data Row { line: Size, decision: Decision }
pub type Decisions { rows: Map<Scope, Row> }

// Returns the row that decides a reader's hold in one automation, if any matches it.
pub fn Decisions.deciding_row(self, address: Str, automation: Name, doubt: Doubt) -> Row? {
  claim (result is none) == every scope, _ in @rows { not scope.covers(address, automation, doubt) }

  // A row with an address wins, and then one with a reason.
  claim if result is some(winner) {
    any scope, row in @rows {
      identical(row, winner)
        and scope.covers(address, automation, doubt)
        and every other, _ in @rows {
          not other.covers(address, automation, doubt) or other.rank() <= scope.rank()
        }
    }
  }

  for scope in scopes_of(address, automation, doubt) {
    if @rows.get(scope) is some(row) { return row }
  }

  none
}

// Lists the line of each row that matches a hold, even if another row wins.
pub fn Decisions.matching_lines(self, address: Str, automation: Name, doubt: Doubt) -> List<Size> {
  scopes_of(address, automation, doubt).filter_map(scope => @rows.get(scope)?.line)
}

pub fn Decisions.lines(self) -> List<Size> { @rows.map((_, row) => row.line) }

// Lists the scopes that cover a hold, starting with the one that wins.
fn scopes_of(address: Str, automation: Name, doubt: Doubt) -> List<Scope> {
  (address_key, reason) = (key_of(address), reason_of(doubt))
  [
    Scope { address_key, automation, reason },
    Scope { address_key, automation, reason: none },
    Scope { address_key: none, automation, reason },
    Scope { address_key: none, automation, reason: none },
  ]
}

// Returns held.csv's reason, as it's read from a row.
fn reason_of(doubt: Doubt) -> Text {
  read_name(wording.doubt(doubt)) else panic("no reason is blank")
}

spec fn Scope.covers(self, address: Str, automation: Name, doubt: Doubt) -> Bool {
  @automation == automation
    and (@address_key is none or @address_key == key_of(address))
    and (@reason is none or @reason == reason_of(doubt))
}

spec fn Scope.rank(self) -> Int {
  (if @address_key is none { 0 } else { 2 }) + (if @reason is none { 0 } else { 1 })
}

data WrittenRow { address: Text, automation: Text, reason: Text, decision: Text }

WrittenRow is csv.Csv

pub fn parse(text: Str, courses: [Automation], roster: Roster) -> Decisions {
  var rows = Map<Scope, Row>()
  for_each_row<WrittenRow>(text, (written, line) => {
    words = read_name(written.decision) else return
    course = read_automation(written.automation, courses)
    scope = Scope {
      address_key: read_address_key(written.address, roster),
      automation: course.name,
      reason: read_name(unescaped(written.reason)),
    }

    if rows.has(scope) {
      fail invalid("it repeats an earlier row's address, automation and reason")
    }

    rows[scope] = Row { line, decision: read_decision(words, course) }
  })

  Decisions { rows }
}

// The address, automation and reason may come from held.csv, which puts a ' before any cell that a
// spreadsheet would run as a formula. The library also drops a ' that held.csv wouldn't have put
// there, as in 'ann1@x or '90s, so that one is kept.
fn unescaped(cell: Str) -> Text {
  plain = csv.unescape_formula(cell)
  if cell.starts_with("'") and not is_escaped_in_held_csv(plain) { Text(cell) } else { plain }
}

fn is_escaped_in_held_csv(cell: Str) -> Bool {
  var row = csv.Writer.for_people(',')
  row.write_cell(cell)
  row.take_text().trim_prefix("\"").starts_with("'")
}

fn read_automation(cell: Str, courses: [Automation]) -> read Automation {
  name = read_name(unescaped(cell)) else fail invalid("the automation is blank")
  automation_named(name, courses)
}

fn read_address_key(cell: Str, roster: Roster) -> Text? {
  if unicode.trim(cell).is_empty() { return none }
  written = unescaped(cell)
  address = read_address(written)
  if not roster.has(address) { fail invalid("the address is in neither export") }
  key_of(address)
}

fn read_decision(words: Str, course: Automation) -> Decision {
  if words == "hold" { return :hold }
  if words == "finish" { return :finish }

  var guidance = Guidance {}
  for part in words.split(';').map(unicode.trim) {
    if name_after("resume at ", part) is some(email) {
      set_resume_step(edit guidance, email, course)
    } else {
      (question, is_yes) = wording.read_answer(part) else fail invalid(malformed())
      add_guess(edit guidance, question, is_yes, course)
    }
  }

  :go_on(guidance)
}

fn set_resume_step(edit guidance: Guidance, email: Name, course: Automation) {
  if guidance.resume_at is not none { fail invalid("a decision can only resume once") }
  step = course.only_step_sending(email)
    else fail invalid("\"{email}\" isn't sent by exactly one step of \"{course.name}\"")
  guidance.resume_at = step
}

fn add_guess(edit guidance: Guidance, question: Question, is_yes: Bool, course: Automation) {
  if not course.questions().has(question) {
    fail invalid("\"{course.name}\" never asks about {wording.question(question)}")
  }

  if guidance.guesses.get_or_insert(question, is_yes) != is_yes {
    fail invalid("it gives both answers about {wording.question(question)}")
  }
}

fn malformed() -> Text {
  guesses = [Question.interest("X"), :clicked("X")].flat_map(question => {
    [true, false].map(is_yes => wording.answer(question, is_yes))
  })

  "the decision must be hold, finish, or any of these with ; between them: "
    + "{guesses.join(", ")}, resume at X"
}
