// Short ways for tests to write automations and readers.
import ./automation_files
import ./automations { Automation }
import ./names
import ./readers { Event, Reader }

pub fn send(email: Str) -> Text { "\{\"send\":\"{email}\"}" }
pub fn wait(days: Int) -> Text { "\{\"wait\":\"{days}d\"}" }
pub fn wait_minutes(minutes: Int) -> Text { "\{\"wait\":\"{minutes}m\"}" }
pub fn stop() -> Text { `"stop"` }

pub fn if_interest(interest: Str, yes: [Text], no: [Text] = []) -> Text {
  branch("interest", interest, yes, no)
}

pub fn if_clicked(email: Str, yes: [Text], no: [Text] = []) -> Text {
  branch("clicked", email, yes, no)
}

fn branch(kind: Str, name: Str, yes: [Text], no: [Text]) -> Text {
  "\{\"if\":\{\"{kind}\":\"{name}\",\"then\":[{yes.join(",")}],\"else\":[{no.join(",")}]}}"
}

// A lesson, and two days later a reminder for those who haven't clicked on it.
pub fn lesson(number: Int) -> List<Text> {
  [send("l{number}"), wait(2), if_clicked("l{number}", [], [send("r{number}")]), wait(1)]
}

pub fn lessons(count: Size) -> List<Text> {
  List.filled_by(count, index => index + 1).flat_map(lesson)
}

pub fn named(name: Str, steps: [Text]) -> Text {
  "\{\"name\":\"{name}\",\"steps\":[{steps.join(",")}]}"
}

pub fn file_of(written: [Text]) -> Text { "\{\"automations\":[{written.join(",")}]}" }

pub fn automation(name: Str, steps: [Text]) -> Automation {
  parsed = automation_files.parse(file_of([named(name, steps)])) catch e { panic("{e.message}") }
  parsed[0]
}

pub fn day(number: Int) -> Moment { Moment.epoch() + 24h * number }

pub fn entered(on_day: Int, name: Text = "c") -> Event {
  Event { action: :entered, automation: name, at: day(on_day) }
}

pub fn sent(email: Str, on_day: Int, name: Text? = "c") -> Event {
  Event { action: :sent(email), automation: name, at: day(on_day) }
}

pub fn clicked(email: Str, on_day: Int, name: Text? = "c") -> Event {
  Event { action: :clicked(email), automation: name, at: day(on_day) }
}

pub fn subscriber(interests: Str, events: [Event]) -> Reader {
  Reader { address: "a@x", status: :active, interests: names.read_interests(interests), events }
}

pub fn pick<T: Copy>(choices: [T], number: u8) -> T { choices[Int(number) % choices.size] }
