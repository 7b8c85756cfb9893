// Short ways for tests to write automations.
import ./automations { Automation }

pub fn send(email: Str) -> Text { "\{\"send\":\"{email}\"}" }
pub fn wait(days: Int) -> Text { "\{\"wait\":\"{days}d\"}" }
pub fn stop() -> Text { `"stop"` }

pub fn if_interest(interest: Str, yes: [Text], no: [Text] = []) -> Text {
  branch("interest", interest, yes, no)
}

pub fn if_clicked(email: Str, yes: [Text], no: [Text] = []) -> Text {
  branch("clicked", email, yes, no)
}

fn branch(kind: Str, name: Str, yes: [Text], no: [Text]) -> Text {
  "\{\"if\":\{\"{kind}\":\"{name}\",\"then\":[{yes.join(",")}],\"else\":[{no.join(",")}]}}"
}

pub fn named(name: Str, steps: [Text]) -> Text {
  "\{\"name\":\"{name}\",\"steps\":[{steps.join(",")}]}"
}

pub fn file_of(written: [Text]) -> Text { "\{\"automations\":[{written.join(",")}]}" }

pub fn automation(name: Str, steps: [Text]) -> Automation {
  parsed = automations.parse(file_of([named(name, steps)])) catch e { panic("{e.message}") }
  parsed[0]
}
