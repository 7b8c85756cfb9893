// Chooses which of a reader's interests and clicks to believe, given their history.
part of forecast

// How a walk treats branches and repeats.
type View =
  | unanswered  // Both sides of every branch are tried.
  | only(Question)  // Just the reader's answer to this question is believed.
  | clicks  // Just the reader's clicks and missing clicks are believed.
  | clicks_and(Question)  // So is their answer to this question.
  | answered  // The reader's interests and clicks are believed, unless they're disproved.
  | ahead([Delivery])  // So they are here, and an email is skipped if it's been had or is listed.

// Finds which of the reader's answers can be believed, given this history.
fn Journey.judged_by(
  take history: History,
  automation: Automation,
  reader: Reader,
  cutover: Moment,
  guesses: Guesses,
) -> Journey {
  spec believed = Journey { automation, reader, history: old history, cutover, guesses }
  claim identical(result, Journey {
    ..believed,
    behind: result.behind,
    disproved: result.disproved,
  })

  claim (result.behind is :answered) == not believed.is_contradicted(:answered)

  // Clicks are believed unless the history contradicts them too, with the interests unknown.
  claim if result.behind is not :answered {
    if believed.is_contradicted(:clicks) {
      result.behind is :unanswered
    } else {
      result.behind is :clicks
    }
  }

  // An answer is disproved if the history contradicts it, given the clicks if those are believed.
  claim every question: Question {
    result.disproved.has(question)
      == (believed.is_contradicted(:answered)
        and asks(automation, question)
        and believed.disproves(question))
  }

  // If clicks are believed, every one of them is.
  claim if result.behind is :clicks {
    every email: Name { not result.disproved.has(:clicked(email)) }
  }

  // What's believed never leaves the reader without a place.
  claim result.behind is :unanswered or any place: Point { result.may_be_at(place) }

  journey = Journey { automation, reader, history, cutover, guesses }
  if not journey.contradicts(:answered) { return journey }

  behind: View = if journey.contradicts(:clicks) { :unanswered } else { :clicks }
  questions = automation.questions()
  var disproved = List<Question>()
  for done, question in questions {
    invariant every other: Question {
      disproved.has(other) == (questions[..done].has(other) and journey.disproves(other))
    }

    view: View = if behind is :clicks { :clicks_and(question) } else { :only(question) }
    if journey.contradicts(view) { disproved.push(question) }
  }

  changed = Journey { ..journey, behind, disproved }
  proof may_believe_clicks(believed, changed)
  changed
}

// Says whether the history has an email that this view doesn't send, or that came too soon for it.
fn Journey.contradicts(self, view: View) -> Bool {
  claim result == @is_contradicted(view)

  var trail = Trail.new()
  believed = @locate(edit trail, view) catch _ { return true }
  prove @can_reach(view, @batches(), believed.positions[0].point())
  if believed.too_soon.is_empty() { return false }
  possible = @locate(edit trail, :unanswered) catch _ {
    panic("a route that fits still does with its answers unknown")
  }

  believed.too_soon.any(batch => not possible.too_soon.has(batch))
}

// Returns how the reader answers a branch that they reach at this time, or none if it isn't known.
fn Journey.answer(self, question: Question, at: Moment, view: View) -> Bool? {
  claim (result != false) == @may_answer(view, question, at, true)
  claim (result != true) == @may_answer(view, question, at, false)

  match question {
    _ if view is :unanswered => none
    _ if view is :only(believed) and believed != question => none
    _ if at < @cutover and @disproved.has(question) => none
    :interest(_) if view is :clicks => none
    :interest(_) if view is :clicks_and(believed) and believed != question => none
    :interest(interest) => @guesses.get(question) else @reader.interests?.has(interest)
    :clicked(email) if @has_clicked(email, at) => true
    :clicked(email) if at >= @cutover and @will_have(email, view) => @guesses.get(question)
    :clicked(_) => false
  }
}

fn Journey.has_clicked(self, email: Name, deadline: Moment) -> Bool {
  @reader.events.any(event => {
    event.action is :clicked(name)
      and name == email
      and event.automation == @automation.name
      and event.at <= deadline
  })
}

fn Journey.will_have(self, email: Name, view: View) -> Bool {
  claim result == @has_email(view, email)

  @reader.has_received(email)
    or (view is :ahead(upcoming) and upcoming.any(delivery => delivery.email == email))
}
