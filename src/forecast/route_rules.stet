// What the old service does, one route at a time, for the forecast's claims to be measured against.
// None of this runs. The only functions that it shares with the code are `has_received`,
// `resume_time`, `History.new` and `Journey.new`, and those have claims of their own, as do the
// helpers that those claims name. `with_overlaps_joined` is shared too, and is only tested.
part of forecast

spec fn Journey.has_email(self, view: View, email: Name) -> Bool {
  @reader.has_received(email)
    or (view is :ahead(upcoming) and any due in upcoming { due.email == email })
}

// Says whether the exports and any guesses allow this answer, at a branch that's reached at this
// time.
spec fn Journey.may_answer(self, view: View, question: Question, at: Moment, is_yes: Bool) -> Bool {
  is_open = view is :unanswered
    or (view is :only(believed) and believed != question)
    or (view is :clicks and question is :interest(_))
    or (view is :clicks_and(believed) and question is :interest(_) and believed != question)
    or (at < @cutover and @disproved.has(question))
  is_open or match question {
    :interest(_) if @guesses.has(question) => @guesses.get(question) == is_yes
    :interest(interest) => if @reader.interests is some(listed) {
      listed.has(interest) == is_yes
    } else {
      true
    }
    :clicked(email) => {
      has_clicked = any event in @reader.events {
        event.action == :clicked(email) and event.automation == @automation.name and event.at <= at
      }

      may_yet_click = at >= @cutover and @has_email(view, email)
      if may_yet_click and not has_clicked {
        not @guesses.has(question) or @guesses.get(question) == is_yes
      } else {
        has_clicked == is_yes
      }
    }
  }
}

// Lists where each route from here next sends an email, or ends.
spec fn Journey.stops_from(self, view: View, from: Point) -> [Point] {
  claim result.size > 0
  decreases from.step

  Point { step, at } = from
  match @automation.steps.get(step) else :end {
    :wait(length, next) => @stops_from(view, Point { step: next, at: at + length })
    :branch(Branch { question, yes, no }) => {
      if_yes = @stops_from(view, Point { step: yes, at })
      if_no = @stops_from(view, Point { step: no, at })
      if not @may_answer(view, question, at, false) { return if_yes }
      if @may_answer(view, question, at, true) { if_yes + if_no } else { if_no }
    }
    :send(email, next) if view is :ahead(_) and @has_email(view, email) =>
      @stops_from(view, Point { step: next, at: max(at, @cutover) })
    :send(_, _) | :end => [from]
  }
}

// Says that every route from here sends just `due[done..]`, at just those times, apart from
// repeats. An overdue email goes out at the cutover.
spec fn Journey.sends_just(self, from: Point, due: [Delivery], done: Int) -> Bool {
  decreases due.size - done

  0 <= done <= due.size and every stop in @stops_from(:ahead(due[..done]), from) {
    if @automation.steps.get(stop.step) is some(:send(email, next)) {
      at = max(stop.at, @cutover)
      due.get(done) == Delivery { email, at }
        and @sends_just(Point { step: next, at }, due, done + 1)
    } else {
      done == due.size
    }
  }
}

// Lists what this automation sent, oldest first, with the emails that have the same time together.
spec fn Journey.batches(self) -> [[Delivery]] { @history.sent.chunks_by(row => row.at) }

spec fn Journey.entry(self) -> Point { Point { step: @automation.start, at: @history.entered_at } }

// Says that a copy's time leaves the order of two emails open.
spec fn Journey.has_overlaps(self) -> Bool {
  copies.with_overlaps_joined(exported_rows(@automation, @reader)) is not none
}

// Says that two `entered` rows have different times, or that one is over 2 hours after another row.
spec fn Journey.has_entered_again(self) -> Bool {
  any entry in @history.retimed_rows {
    entry.action is :entered and any other in @history.retimed_rows {
      (other.action is :entered and other.at != entry.at) or entry.at - other.at > 2h
    }
  }
}

// Says whether a route from this stop sends a whole batch, in any order but with none too soon
// after the first, and is then at `place`. Its next wait counts from when the batch really went
// out.
spec fn Journey.can_send(
  self,
  view: View,
  stop: Point,
  batch: [Delivery],
  matched: [Delivery],
  place: Point,
) -> Bool {
  decreases batch.size

  some(:send(email, next)) = @automation.steps.get(stop.step) else return false
  index = batch.find_where(row => row.email == email) else return false
  after = Point { step: next, at: batch[index].at }
  if batch.size == 1 { return place == after }

  // A row that the route doesn't go on to send has to be a copy of one that it did.
  rest = batch.without(index)
  sent = matched + [batch[index]]
  any later in @stops_from(view, after) {
    if @is_row_of(later, rest, sent) {
      @can_send(view, later, rest, sent, place)
    } else {
      place == later and every row in rest { sent.has(row) }
    }
  }
}

// Says whether this stop had one of the rows due. One that may be a copy has to be just on time.
spec fn Journey.is_row_of(self, stop: Point, rows: [Delivery], matched: [Delivery]) -> Bool {
  any row in rows {
    @has_row_due(stop, row) and (row.at == stop.at or not matched.has(row))
  }
}

// Says whether a route from the entry sends just this history, and is then at `place`.
spec fn Journey.can_reach(self, view: View, history: [[Delivery]], place: Point) -> Bool {
  batch = history.last() else return place == @entry()
  any earlier: Point {
    @can_reach(view, history[..history.size - 1], earlier)
      and any stop in @stops_from(view, earlier) { @can_send(view, stop, batch, [], place) }
  }
}

// An email only came too soon for a route if it was more than 2 hours early.
spec fn Journey.has_row_due(self, stop: Point, row: Delivery) -> Bool {
  @sends(stop, row.email) and stop.at - row.at <= 2h
}

spec fn Journey.has_due(self, stop: Point, batch: [Delivery]) -> Bool {
  any row in batch { @has_row_due(stop, row) }
}

// Says whether a route that sent the history's earlier batches had this one due.
spec fn Journey.was_due(self, view: View, index: Int) -> Bool {
  history = @batches()
  0 <= index < history.size and any place: Point {
    @can_reach(view, history[..index], place)
      and any stop in @stops_from(view, place) { @has_due(stop, history[index]) }
  }
}

// Says that none of this view's routes sends the history, or that an email was only due on others.
spec fn Journey.is_contradicted(self, view: View) -> Bool {
  (every place: Point { not @can_reach(view, @batches(), place) })
    or any index: Int { @was_due(:unanswered, index) and not @was_due(view, index) }
}

// Says that the history contradicts this answer, whatever the other interests were. The clicks are
// taken as given, unless it contradicts those too.
spec fn Journey.disproves(self, question: Question) -> Bool {
  if @is_contradicted(:clicks) {
    @is_contradicted(:only(question))
  } else {
    @is_contradicted(:clicks_and(question))
  }
}

// Says whether the reader may be at this place. Their interests and clicks are believed, unless the
// history contradicts them, as `Journey.new` claims.
spec fn Journey.may_be_at(self, place: Point) -> Bool { @can_reach(@behind, @batches(), place) }

// Says that the reader has a place, and that every route from any such place sends just `due`.
spec fn Journey.is_all_that_is_left(self, due: [Delivery]) -> Bool {
  if @history.retimed_rows.is_empty() { return due.is_empty() }
  has_place = any place: Point { @may_be_at(place) }
  has_place and every place: Point {
    if @may_be_at(place) { @sends_just(place, due, 0) }
  }
}

// Says whether the email at this stop was due more than `length` before the cutover.
spec fn Journey.is_late(self, stop: Point, length: Duration) -> Bool {
  @automation.steps.get(stop.step) is some(:send(_, _)) and @cutover - stop.at > length
}

// Says that the reader's next email isn't over 14 days late, on any route that they may be on. If
// it's late at all, there's no route that would explain why nothing came.
spec fn Journey.may_resume(self) -> Bool {
  every place: Point {
    not @may_be_at(place) or every stop in @stops_from(:answered, place) {
      not @is_late(stop, 24h * 14) and (not @is_late(stop, 0s) or @is_late_on_every_route())
    }
  }
}

spec fn Journey.is_late_on_every_route(self) -> Bool {
  every place: Point {
    not @fits(place) or every stop in @stops_from(:unanswered, place) { @is_late(stop, 0s) }
  }
}

// Says whether, on a route that the reader may be on, the first email left goes out at this time.
spec fn Journey.may_get_next_email_at(self, at: Moment) -> Bool {
  any place: Point {
    @may_be_at(place) and any stop in @stops_from(:ahead([]), place) {
      @automation.steps.get(stop.step) is some(:send(_, _)) and at == max(stop.at, @cutover)
    }
  }
}

// Says that an email at this time wouldn't hurry the reader, whichever of those routes they're on.
spec fn Journey.is_no_sooner(self, at: Moment) -> Bool {
  at >= @cutover and every next: Moment { not @may_get_next_email_at(next) or next <= at }
}

// Says that the reader has just these emails left, from where they are or from a step to resume at.
spec fn Journey.has_left(self, resume_at: StepId?, due: [Delivery]) -> Bool {
  step = resume_at else return @is_all_that_is_left(due) and (due.is_empty() or @may_resume())
  @sends_just(Point { step, at: @resume_time(step) }, due, 0)
}

// Says that these are the same emails, and that all of them are later by the same amount.
spec fn is_moved_later(before: [Delivery], after: [Delivery]) -> Bool {
  any delay: Duration { delay > 0s and is_moved_by(delay, before, after) }
}

spec fn is_moved_by(delay: Duration, before: [Delivery], after: [Delivery]) -> Bool {
  before.size == after.size
    and every index, due in before { after[index] == Delivery { ..due, at: due.at + delay } }
}

// Says whether a reason for holding the reader is true.
spec fn Journey.has_cause(self, doubt: Doubt) -> Bool {
  match doubt {
    :restarted => @has_entered_again()
    :unclear_order => @has_overlaps()
    :unsent_click(email) => has_unsent_click(@history.retimed_rows, email)
    :off_route(email) => @leaves_every_route(:unanswered, @batches(), email)
    :undetermined(_) => every due: List<Delivery> {
      any place: Point { @may_be_at(place) and not @sends_just(place, due, 0) }
    }
    :overdue(email) => @may_await(email, 0s) and not @is_late_on_every_route()
    :long_overdue(email) => @may_await(email, 24h * 14)
    :beyond_calendar => any due: List<Delivery> {
      due.last() is some(last)
        and last.at > Moment.from_ms(time.max_millis)
        and any place: Point { @may_be_at(place) and @sends_just(place, due, 0) }
    }
  }
}

spec fn Journey.fits(self, place: Point) -> Bool { @can_reach(:unanswered, @batches(), place) }

spec fn Journey.sends(self, stop: Point, email: Name) -> Bool {
  @automation.steps.get(stop.step) is some(:send(sent, _)) and sent == email
}

// Says whether this may be the reader's next email, and late by more than `length`.
spec fn Journey.may_await(self, email: Name, length: Duration) -> Bool {
  any place: Point {
    @may_be_at(place) and any stop in @stops_from(:answered, place) {
      @sends(stop, email) and @is_late(stop, length)
    }
  }
}

// Says that no route sends the history up to and including a batch that starts with this email.
spec fn Journey.leaves_every_route(self, view: View, history: [[Delivery]], email: Name) -> Bool {
  any index, batch in history {
    batch.first()?.email == email
      and every place: Point { not @can_reach(view, history[..index + 1], place) }
  }
}

spec fn asks(automation: Automation, question: Question) -> Bool {
  any step in automation.steps { step is :branch(branch) and branch.question == question }
}

spec fn names_branches(automation: Automation, questions: [Question]) -> Bool {
  not questions.is_empty() and every question in questions { asks(automation, question) }
}
