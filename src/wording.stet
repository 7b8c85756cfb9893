// How waits, branches, answers and holds are put to the writer.
import ./automations { Question }
import ./forecast { Doubt }
import ./names { name_after }
import ./placement { Hold }

// Writes a wait as an automations file does, such as 2d12h. Part of a second is rounded up.
pub fn wait(length: Duration) -> Text {
  require length >= 0s

  var left = length.micros().ceil_div(1_000_000), text = ""
  for (unit, seconds) in [("d", 86_400), ("h", 3600), ("m", 60), ("s", 1)] {
    if left >= seconds { text.add("{left / seconds}{unit}") }
    left %= seconds
  }

  if text.is_empty() { "0s" } else { text }
}

pub fn question(asked: Question) -> Text {
  match asked {
    :interest(interest) => "an interest in {interest}"
    :clicked(email) => "a click on {email}"
  }
}

// The report gives an answer in the same words as a decision guesses it.
pub fn answer(asked: Question, is_yes: Bool) -> Text {
  match asked {
    :interest(interest) => interest_phrase(is_yes) + interest
    :clicked(email) => click_phrase(is_yes) + email
  }
}

pub fn read_answer(text: Str) -> (Question, Bool)? {
  for is_yes in [true, false] {
    if name_after(interest_phrase(is_yes), text) is some(name) { return (:interest(name), is_yes) }
    if name_after(click_phrase(is_yes), text) is some(name) { return (:clicked(name), is_yes) }
  }

  none
}

table interest_phrase(is_yes: Bool) -> Str {
  true  => "interested in "
  false => "not interested in "
}

table click_phrase(is_yes: Bool) -> Str {
  true  => "clicked on "
  false => "hadn't clicked on "
}

pub fn hold(cause: Hold) -> Text {
  match cause {
    :unlisted => "they aren't in the subscribers file"
    :doubt(_, reason) => doubt(reason)
  }
}

pub fn doubt(cause: Doubt) -> Text {
  match cause {
    :undetermined(open) =>
      "their branch isn't known: it depends on {open.map(question).join(" or ")}"
    :off_route(email) => "no route sends {email} at that point in their history"
    :unsent_click(email) => "they clicked on {email}, but the history never sends it"
    :restarted => "they entered the automation more than once"
    :unclear_order => "a copied row leaves the order of their emails in doubt"
    :overdue(email) => "{email} was due but never sent, so they may be on another branch"
    :long_overdue(email) =>
      "{email} was due more than {forecast.max_days_late} days before the cutover"
    :beyond_calendar => "an email is due after the year 9999"
  }
}
