// Reads report.md's lines about tags as the writer would. It calls nothing of the program's.
import time

pub data Instruction {
  automation: Text,
  interests: List<(Text, Bool)> = [],
  clicks: List<(Text, Bool)> = [],  // These are in the order in which they're asked about.
  deadline: (Int, Text)? = none,    // It's followed this many minutes after that email.
  tag: Text? = none,
  stops_at_click_on: Text? = none,
}

pub fn Instruction.suits(self, interests: [Text]) -> Bool {
  @interests.all(((topic, is_yes)) => interests.has(topic) == is_yes)
}

// A line may leave out a click, or the later looks for it.
pub fn Instruction.fits(self, clicks: [(Text, Bool)]) -> Bool {
  @clicks.all(((email, _)) => {
    given = @clicks.filter(click => click.0 == email)
    given == clicks.filter(click => click.0 == email).first_items(given.size)
  })
}

// Says whether it's for this look for a click on that email, counting from 1.
pub fn Instruction.is_for_stop(self, email: Str, look: Int) -> Bool {
  @clicks.last()?.0 == email and @clicks.count(click => click.0 == email) == look
}

pub fn under(report: Str, heading: Str) -> List<Instruction> {
  (_, rest) = split_at(report, "## {heading}\n")
  (section, _) = split_at(rest, "\n## ")
  section.lines().filter_map(line => parse(try line.strip_prefix("- ")))
}

fn parse(line: Str) -> Instruction {
  (audience, advice) = split_at(line.trim_suffix("."), "): ")
  (automation, conditions) = split_at(audience, " (")
  var instruction = Instruction { automation }
  for condition in conditions.split_text(", ") {
    match condition.words().list() {
      ["interested", "in", topic] => instruction.interests.push((topic, true))
      ["not", "interested", "in", topic] => instruction.interests.push((topic, false))
      ["clicked", "on", email] => instruction.clicks.push((email, true))
      ["hadn't", "clicked", "on", email] => instruction.clicks.push((email, false))
      else => expect conditions == "everyone"
    }
  }

  (action, click) = advice.cut_text(". What follows depends on a click on ")
  instruction.stops_at_click_on = click
  for clause in action.split_text(", ") {
    match clause.words().list() {
      [wait, "after", email] => {
        length = time.parse_duration(wait) else panic("{wait} is a wait")
        instruction.deadline = (length / 1m, email)
      }
      ["add", "the", "tag", tag] => instruction.tag = tag.trim_chars("`")
      else => expect clause == "add no tag"
    }
  }

  instruction
}

fn split_at(text: Str, separator: Str) -> (Text, Text) {
  (before, some(after)) = text.cut_text(separator) else panic("{text} has {separator}")
  (before, after)
}
