// Finds a reader's place in one automation, and works out what the old service would send next.
part guidance, route_rules, proofs/forecast

import time
import ./automations { Automation, Branch, Question, StepId }
import ./histories { History, exported_rows, max_time_error }
import ./names { Name }
import ./readers { Delivery, Reader }
import ./trails { LegId, Trail }

pub const max_days_late = 14  // The owner chose this limit, which README.md gives.

pub type Doubt =
  | undetermined(List<Question>)  // What's left depends on at least one of these.
  | off_route(email: Name)        // No route sends this email where the history has it.
  | unsent_click(email: Name)     // The history has a click on this email, but didn't send it.
  | restarted                     // The reader entered the automation when already in it.
  | unclear_order                 // A copied row's time may hide the route that they're on.
  | overdue(email: Name)          // This never went out, which another branch would explain.
  | long_overdue(email: Name)     // This was due more than `max_days_late` before the cutover.
  | beyond_calendar               // An email is due too late for its time to be written.

pub type Forecast = certain(List<Delivery>) | doubtful(Doubt)

// Lists the emails that are still to come and that the reader hasn't had, in order.
pub fn forecast(automation: Automation, reader: Reader, cutover: Moment) -> Forecast {
  claim if result is :certain(deliveries) {
    every due in deliveries { due.at >= cutover }
  }

  // No email comes earlier than it would have, on any route that the reader may be on. So if two
  // of those routes differ in an email or its time, the forecast is doubtful.
  claim if result is :certain(due) {
    Journey(automation, reader, cutover).is_all_that_is_left(due)
  }

  // Nobody carries on whose next email is over 14 days late. Nor do they if it's late at all, and
  // another branch would explain why it never came.
  claim if result is :certain(due) and not due.is_empty() {
    Journey(automation, reader, cutover).may_resume()
  }

  // Nobody is held without cause: the reason that's given is true of their rows.
  claim if result is :doubtful(doubt) { Journey(automation, reader, cutover).has_cause(doubt) }

  // Everyone who entered more than once is held for it.
  claim if Journey(automation, reader, cutover).has_entered_again() {
    result is :doubtful(:restarted)
  }

  // A reason for an unknown branch is never blank, and only names what this automation asks.
  claim if result is :doubtful(:undetermined(questions)) { names_branches(automation, questions) }

  journey = Journey(automation, reader, cutover)
  deliveries = journey.remaining() catch doubt { return :doubtful(doubt) }
  :certain(deliveries)
}

data Journey {
  automation: read Automation,
  reader: read Reader,
  history: History,
  cutover: Moment,
  guesses: Guesses = Map(),  // These stand in for their row's interests, and for future clicks.
  behind: View = :answered,  // This says what's believed before their last email.
  disproved: List<Question> = [],  // The history contradicts each, whatever else is in doubt.
}

fn Journey.new(
  automation: Automation,
  reader: Reader,
  cutover: Moment,
  guesses: Guesses = Map(),
) -> Journey {
  spec rows = reader.events.filter(event => event.automation == automation.name)
  claim identical(
    result,
    Journey.judged_by(History(automation, rows), automation, reader, cutover, guesses),
  )

  history = History(automation, exported_rows(automation, reader))
  Journey.judged_by(history, automation, reader, cutover, guesses)
}

// Finds which of the reader's answers can be believed, given this history.
fn Journey.judged_by(
  take history: History,
  automation: Automation,
  reader: Reader,
  cutover: Moment,
  guesses: Guesses,
) -> Journey {
  spec believed = Journey { automation, reader, history: old history, cutover, guesses }
  claim identical(result, Journey {
    ..believed,
    behind: result.behind,
    disproved: result.disproved,
  })

  claim (result.behind is :answered) == not believed.is_contradicted(:answered)

  // Clicks are believed unless the history contradicts them too, with the interests unknown.
  claim if result.behind is not :answered {
    if believed.is_contradicted(:clicks) {
      result.behind is :unanswered
    } else {
      result.behind is :clicks
    }
  }

  // An answer is disproved if the history contradicts it, given the clicks if those are believed.
  claim every question: Question {
    result.disproved.has(question)
      == (believed.is_contradicted(:answered)
        and asks(automation, question)
        and believed.disproves(question))
  }

  // If clicks are believed, every one of them is.
  claim if result.behind is :clicks {
    every email: Name { not result.disproved.has(:clicked(email)) }
  }

  // What's believed never leaves the reader without a place.
  claim result.behind is :unanswered or any place: Point { result.may_be_at(place) }

  journey = Journey { automation, reader, history, cutover, guesses }
  if not journey.contradicts(:answered) { return journey }

  behind: View = if journey.contradicts(:clicks) { :unanswered } else { :clicks }
  questions = automation.questions()
  var disproved = List<Question>()
  for done, question in questions {
    invariant every other: Question {
      disproved.has(other) == (questions[..done].has(other) and journey.disproves(other))
    }

    view: View = if behind is :clicks { :clicks_and(question) } else { :only(question) }
    if journey.contradicts(view) { disproved.push(question) }
  }

  changed = Journey { ..journey, behind, disproved }
  proof may_believe_clicks(believed, changed)
  changed
}

// A step, and when the reader gets to it.
data Point { step: StepId, at: Moment }

// Where an answer isn't known, a reader has several positions, each on its own leg of their trail.
data Position { step: StepId, at: Moment, leg: LegId }

fn Position.point(self) -> Point { Point { step: @step, at: @at } }

// How a walk treats branches and repeats.
type View =
  | unanswered  // Both sides of every branch are tried.
  | only(Question)  // Just the reader's answer to this question is believed.
  | clicks  // Just the reader's clicks and missing clicks are believed.
  | clicks_and(Question)  // So is their answer to this question.
  | answered  // The reader's interests and clicks are believed, unless they're disproved.
  | ahead([Delivery])  // So they are here, and an email is skipped if it's been had or is listed.

fn Journey.remaining(self) -> List<Delivery> {
  proved require @behind is :unanswered or any place: Point { @may_be_at(place) }
  claim if succeeds { @is_all_that_is_left(result) }
  claim if succeeds and not result.is_empty() { @may_resume() }
  claim if fails doubt { @has_cause(doubt) }
  claim if @has_entered_again() { fails Doubt.restarted }
  claim if fails Doubt.undetermined(questions) { names_branches(@automation, questions) }
  claim if succeeds {
    every due in result { due.at >= @cutover }
  }

  if @history.retimed_rows.is_empty() { return [] }
  if @history.has_restarted() { fail Doubt.restarted }
  if @history.unsent_click() is some(email) { fail Doubt.unsent_click(email) }

  var trail = Trail.new()
  current = @best_fit(edit trail)
  prove @may_be_at(current[0].point())
  deliveries = @look_ahead(current, copy trail)
  if @has_misleading_copy(deliveries) { fail Doubt.unclear_order }
  if deliveries.is_empty() { return [] }
  if is_beyond_calendar(deliveries) { fail Doubt.beyond_calendar }

  stops = @next_stops(current, edit trail, :answered)

  // The old service may just have been late with an email. But if another branch had nothing due,
  // the reader may be on that one, where their next email would come later or never.
  if @most_overdue(stops, 0s) is some(email) and not @is_always_late(edit trail) {
    fail Doubt.overdue(email)
  }

  // If that email is much later still, the course may have been extended after they finished it.
  if @most_overdue(stops, 24h * max_days_late) is some(email) { fail Doubt.long_overdue(email) }

  deliveries
}

// A copy's time can put its email after another, so that the history looks like some other route's.
// Says whether anything else may be left, if the emails that overlap went out in another order.
fn Journey.has_misleading_copy(self, left: [Delivery]) -> Bool {
  claim if result { @has_overlaps() }

  history =
    @history.in_any_order(@automation, exported_rows(@automation, @reader)) else return false
  unordered = Journey.judged_by(history, @automation, @reader, @cutover, @guesses)
  var trail = Trail.new()

  // If no route fits these emails in any order, there's no other order that could leave anything.
  current = unordered.best_fit(edit trail) catch _ { return false }

  // If the routes that do fit leave different things, one of those isn't `left`.
  deliveries = unordered.look_ahead(current, trail) catch _ { return true }
  deliveries != left
}

fn is_beyond_calendar(deliveries: [Delivery]) -> Bool {
  deliveries.last() is some(last) and last.at > Moment.from_ms(time.max_millis)
}

// Of the emails that were due more than `length` before the cutover, returns the first.
fn Journey.most_overdue(self, stops: [Position], length: Duration) -> Name? {
  claim if result is some(email) {
    any stop in stops {
      @is_late(stop.point(), length) and @sends(stop.point(), email)
    }
  } else {
    every stop in stops { not @is_late(stop.point(), length) }
  }

  late = stops.filter(stop => @cutover - stop.at > length and @delivery_at(stop) is not none)
  @delivery_at(try late.min_by(stop => stop.at))?.email
}

// Says whether an email is overdue on every route that fits the history, whatever the answers.
fn Journey.is_always_late(self, edit trail: Trail) -> Bool {
  claim if succeeds { result == @is_late_on_every_route() }
  claim if fails doubt { doubt is :off_route(_) and @has_cause(doubt) }

  possible = @locate(edit trail, :unanswered).positions
  stops = @next_stops(possible, edit trail, :unanswered)
  prove every stop in stops { is_among(stop.point(), stops) }
  stops.all(stop => stop.at < @cutover and @delivery_at(stop) is not none)
}

// Interests change, so where they contradict the history, the history is believed.
fn Journey.best_fit(self, edit trail: Trail) -> List<Position> {
  proved require @behind is :unanswered or any place: Point { @may_be_at(place) }
  claim if succeeds {
    result.size > 0 and @is_located(result) and @is_tracked(result, trail)
  }

  claim if fails doubt { doubt is :off_route(_) and @has_cause(doubt) }

  @locate(edit trail, @behind).positions
}

// Says whether the history has an email that this view doesn't send, or that came too soon for it.
fn Journey.contradicts(self, view: View) -> Bool {
  claim result == @is_contradicted(view)

  var trail = Trail.new()
  believed = @locate(edit trail, view) catch _ { return true }
  prove @can_reach(view, @batches(), believed.positions[0].point())
  if believed.too_soon.is_empty() { return false }
  possible = @locate(edit trail, :unanswered) catch _ {
    panic("a route that fits still does with its answers unknown")
  }

  believed.too_soon.any(batch => not possible.too_soon.has(batch))
}

// How a history fits an automation. A batch is the emails that were sent at one time.
data Fit {
  positions: List<Position>,
  too_soon: List<Int>,  // These batches of the history, counted from 0, weren't yet due.
}

// Finds every position at which the reader could be just after their history. A route is kept even
// if an email came too soon for it, since a wait may have been edited.
fn Journey.locate(self, edit trail: Trail, view: View) -> Fit {
  spec history = @batches()
  claim if succeeds {
    result.positions.size > 0
      and @are_all_places(view, history, result.positions)
      and @are_only_places(view, history, result.positions)
      and @is_tracked(result.positions, trail)
      and @are_too_soon(view, history.size, result.too_soon)
  }

  claim if fails doubt {
    doubt is :off_route(email) and @leaves_every_route(view, history, email)
  }

  claim if fails {
    every place: Point { not @can_reach(view, history, place) }
  }

  trail = Trail.new()
  start = Position { step: @automation.start, at: @history.entered_at, leg: trails.first_leg }
  var positions: List<Position> = [start], too_soon = List<Int>()
  for done, batch in @history.sent.chunks_by(delivery => delivery.at) {
    invariant @is_tracked(positions, trail)
    invariant positions.size > 0 and @are_all_places(view, history[..done], positions)
    invariant @are_only_places(view, history[..done], positions)
    invariant @are_too_soon(view, done, too_soon)

    stops = @next_stops(positions, edit trail, view)
    proof is_due_at_a_stop(self, view, done, positions, stops)
    if not stops.any(stop => @is_due(stop, batch)) { too_soon.push(done) }

    proof reaches_next_batch(self, view, history, done, positions, stops)
    positions = @after_batch(stops, batch, [], edit trail, view)
    if positions.is_empty() {
      proof stays_off_route(self, view, history, done + 1)
      fail Doubt.off_route(batch[0].email)
    }
  }

  Fit { positions, too_soon }
}

// Says whether a stop's email is in this batch, and didn't come too soon.
fn Journey.is_due(self, stop: Position, batch: [Delivery]) -> Bool {
  claim result == @has_due(stop.point(), batch)

  batch.any(row => @is_row_due(stop.point(), row))
}

fn Journey.is_row_due(self, stop: Point, row: Delivery) -> Bool {
  claim result == @has_row_due(stop, row)

  @automation.steps[stop.step] is :send(email, _)
    and email == row.email
    and stop.at - row.at <= max_time_error
}

// Emails with the same time could have been sent in any order, but only the first too soon.
// `matched` has the rows with that time that these routes have already sent.
fn Journey.after_batch(
  self,
  stops: [Position],
  batch: [Delivery],
  matched: [Delivery],
  edit trail: Trail,
  view: View,
) -> List<Position> {
  proved require every row in batch { row.at == batch[0].at }
  proved require @is_tracked(stops, trail)
  claim @is_tracked(result, trail) and spares_other_legs(stops, old trail, result, trail)
  claim every place: Point {
    is_among(place, result) == @sends_batch(view, stops, batch, matched, place)
  }

  if batch is [only] { return @after_sending(stops, only) }

  var positions = List<Position>()
  for index, delivery in batch {
    invariant @is_tracked(positions, trail)
      and spares_other_legs(stops, old trail, positions, trail)
    invariant every stop in stops {
      (any row in batch[..index] { @sends(stop.point(), row.email) })
        or (trail.is_open(stop.leg) and not is_on(stop.leg, positions))
    }

    invariant every position in positions {
      @sends_batch(view, stops, batch, matched, position.point())
    }

    invariant every place: Point {
      every row in batch[..index] {
        if @sends_first(view, stops, batch, matched, row.email, place) {
          is_among(place, positions)
        }
      }
    }

    after = @after_sending(stops, delivery)
    if after.is_empty() or batch[..index].has(delivery) { continue }
    later = @next_stops(after, edit trail, view)
    rest = batch[..index] + batch[index + 1..]
    prove rest == batch.without(index)
    proof sends_one_then_rest(self, view, stops, batch, matched, index, after, later)
    found = @after_rest_or_copies(later, rest, matched + [delivery], edit trail, view)
    prove every position in positions { not is_on(position.leg, found) }
    positions += found
  }

  positions
}

// A route that doesn't go on with a batch still fits, if the rest of its rows may be copies.
fn Journey.after_rest_or_copies(
  self,
  stops: [Position],
  rest: [Delivery],
  matched: [Delivery],
  edit trail: Trail,
  view: View,
) -> List<Position> {
  proved require every row in rest { row.at == rest[0].at }
  proved require @is_tracked(stops, trail)
  claim @is_tracked(result, trail) and spares_other_legs(stops, old trail, result, trail)
  claim every place: Point {
    is_among(place, result) == @sends_rest(view, stops, rest, matched, place)
  }

  sending = stops.filter(stop => @sends_on_time(stop.point(), rest, matched))
  others = stops.filter(stop => not @sends_on_time(stop.point(), rest, matched))
  found = @after_batch(sending, rest, matched, edit trail, view)
  if rest.all(row => matched.has(row)) { found + others } else { found }
}

// A row that may be a copy gets no allowance, or it would pass for a resend that's still to come.
fn Journey.sends_on_time(self, stop: Point, rows: [Delivery], matched: [Delivery]) -> Bool {
  claim result == @is_row_of(stop, rows, matched)

  rows.any(row => @is_row_due(stop, row) and (row.at == stop.at or not matched.has(row)))
}

// Follows every route that the reader might take, for as long as they all send the same.
fn Journey.look_ahead(self, current: [Position], take trail: Trail) -> List<Delivery> {
  proved require @is_tracked(current, trail)
  claim if succeeds { @all_send_just(current, result, 0) }
  claim if fails Doubt.undetermined(questions) { names_branches(@automation, questions) }
  claim if fails doubt {
    doubt is :undetermined(_) and every due: List<Delivery> { not @all_send_just(current, due, 0) }
  }

  claim if succeeds {
    every due in result { due.at >= @cutover }
  }

  var positions = copy current, deliveries = List<Delivery>(), open = Set<Question>()
  loop {
    invariant @is_tracked(positions, trail)
      and every question in open { asks(@automation, question) }
    invariant every due: List<Delivery> {
      @all_send_just(current, due, 0) == @all_send_rest(positions, due, deliveries)
    }

    stops = @walk(positions, edit trail, :ahead(deliveries), edit open)
    proof stops_send_next(self, positions, deliveries, stops)
    next = @delivery_at(stops[0])
    if stops.any(stop => @delivery_at(stop) != next) {
      fail Doubt.undetermined(@questions_to_blame(stops, trail, open))
    }

    prove if next is none { @all_send_rest(positions, deliveries, deliveries) }
    delivery = next else return deliveries
    spec before = positions
    positions = @after_sending(stops, delivery)
    proof sends_next_then_rest(self, before, deliveries, stops, delivery, positions)
    deliveries.push(delivery)

    // The routes have met, so those branches didn't matter.
    if positions.size == 1 { open = Set() }
  }
}

// The unknown branches ahead explain a doubt, unless the routes parted behind the reader.
fn Journey.questions_to_blame(
  self,
  stops: [Position],
  trail: Trail,
  open: Set<Question>,
) -> List<Question> {
  proved require @is_tracked(stops, trail)
  proved require any stop in stops { @delivery_at(stop) != @delivery_at(stops[0]) }
  proved require every question in open { asks(@automation, question) }
  claim names_branches(@automation, result)

  deciding = trail.deciding_questions(Map.of(stops, stop => (stop.leg, @delivery_at(stop))))
  if deciding.all(question => open.has(question)) { open.keys() } else { deciding }
}

// Returns how the reader answers a branch that they reach at this time, or none if it isn't known.
fn Journey.answer(self, question: Question, at: Moment, view: View) -> Bool? {
  claim (result != false) == @may_answer(view, question, at, true)
  claim (result != true) == @may_answer(view, question, at, false)

  match question {
    _ if view is :unanswered => none
    _ if view is :only(believed) and believed != question => none
    _ if at < @cutover and @disproved.has(question) => none
    :interest(_) if view is :clicks => none
    :interest(_) if view is :clicks_and(believed) and believed != question => none
    :interest(interest) => @guesses.get(question) else @reader.interests?.has(interest)
    :clicked(email) if @has_clicked(email, at) => true
    :clicked(email) if at >= @cutover and @will_have(email, view) => @guesses.get(question)
    :clicked(_) => false
  }
}

fn Journey.has_clicked(self, email: Name, deadline: Moment) -> Bool {
  @reader.events.any(event => {
    event.action is :clicked(name)
      and name == email
      and event.automation == @automation.name
      and event.at <= deadline
  })
}

fn Journey.will_have(self, email: Name, view: View) -> Bool {
  claim result == @has_email(view, email)

  @reader.has_received(email)
    or (view is :ahead(upcoming) and upcoming.any(delivery => delivery.email == email))
}

fn Journey.next_stops(
  self,
  positions: [Position],
  edit trail: Trail,
  view: View,
) -> List<Position> {
  proved require @is_tracked(positions, trail)
  claim @is_tracked(result, trail) and spares_other_legs(positions, old trail, result, trail)
  claim every point: Point {
    is_among(point, result) == @is_next_stop(view, positions, point)
  }

  var open = Set<Question>()
  @walk(positions, edit trail, view, edit open)
}

// Moves each position on to a stop: the end, or the next email that isn't skipped. Looking ahead,
// it adds the questions that it can't answer to `open`.
fn Journey.walk(
  self,
  positions: [Position],
  edit trail: Trail,
  view: View,
  edit open: Set<Question>,
) -> List<Position> {
  proved require @is_tracked(positions, trail)
  claim @is_tracked(result, trail) and spares_other_legs(positions, old trail, result, trail)
  claim every point: Point {
    is_among(point, result) == @is_next_stop(view, positions, point)
  }

  claim every question in open { (old open).has(question) or asks(@automation, question) }

  var pending = copy positions, stops = List<Position>()
  var seen = Map<Point, LegId>()
  while pending.pop() is some(position) {
    invariant @is_tracked(pending, trail)
      and spares_other_legs(positions, old trail, pending, trail)
    invariant @is_tracked(stops, trail) and spares_other_legs(positions, old trail, stops, trail)
    invariant every stop in stops { not is_on(stop.leg, pending) }
    invariant every start in positions { is_met(start.point(), seen, pending) }
    invariant @is_explored(view, seen, pending, stops)
    invariant every stop in stops { @is_next_stop(view, positions, stop.point()) }
    invariant every waiting in pending {
      every stop in @stops_from(view, waiting.point()) { @is_next_stop(view, positions, stop) }
    }

    Position { step, at, leg } = position
    first_here = seen.get_or_insert(position.point(), leg)
    if first_here != leg {
      trail.join(leg, first_here)
      continue
    }

    match @automation.steps[step] {
      :wait(length, next) => pending.push(Position { step: next, at: at + length, leg })
      :branch(branch) => if @answer(branch.question, at, view) is some(is_yes) {
        pending.push(Position { step: branch.side(is_yes), at, leg })
      } else {
        if view is :ahead(_) { open.add(branch.question) }
        (yes, no) = trail.split(leg, branch.question)
        pending.push(Position { step: branch.yes, at, leg: yes })
        pending.push(Position { step: branch.no, at, leg: no })
      }
      :send(email, next) if view is :ahead(_) and @will_have(email, view) =>
        pending.push(Position { step: next, at: max(at, @cutover), leg })
      :send(_, _) | :end => stops.push(position)
    }
  }

  prove every start in positions {
    every stop in @stops_from(view, start.point()) { is_among(stop, stops) }
  } by {
    finds_every_stop(self, view, seen, stops, start.point())
  }

  stops
}

// An email that's overdue goes out at the cutover, and the waits after it count from then.
fn Journey.delivery_at(self, stop: Position) -> Delivery? {
  :send(email, _) = @automation.steps[stop.step] else return none
  Delivery { email, at: max(stop.at, @cutover) }
}

// Keeps the stops that send this email, and moves them past it.
fn Journey.after_sending(self, stops: [Position], delivery: Delivery) -> List<Position> {
  claim every point: Point { is_among(point, result) == @is_after(stops, delivery, point) }
  claim if stops.all_distinct(stop => stop.leg) { result.all_distinct(position => position.leg) }
  claim every position in result {
    any stop in stops {
      stop.leg == position.leg and @sends(stop.point(), delivery.email)
    }
  }

  stops.filter_map(stop => {
    :send(email, next) = @automation.steps[stop.step] else return none
    if email != delivery.email { return none }
    Position { step: next, at: delivery.at, leg: stop.leg }
  })
}
