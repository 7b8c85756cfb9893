// Finds a reader's place in one automation, and works out what the old service would send next.
// It reads their history, chooses what to believe, fits the history to the automation, and looks
// ahead from there. `Journey.remaining` has the reasons to hold them, in the order that they count.
part forecast/beliefs, forecast/fitting, forecast/looking_ahead, forecast/walking
part forecast/guidance, forecast/route_rules, proofs/forecast

import time
import ./automations { Automation, Branch, Question, StepId }
import ./copies
import ./histories { History, exported_rows, has_unsent_click, max_time_error }
import ./names { Name }
import ./readers { Delivery, Reader }
import ./trails { LegId, Trail }

pub const max_days_late = 14  // The owner chose this limit, which README.md gives.

pub type Doubt =
  | undetermined(List<Question>)  // What's left depends on at least one of these.
  | off_route(email: Name)        // No route sends this email where the history has it.
  | unsent_click(email: Name)     // The history has a click on this email, but didn't send it.
  | restarted                     // The reader entered the automation when already in it.
  | unclear_order                 // A copied row's time may hide the route that they're on.
  | overdue(email: Name)          // This never went out, which another branch would explain.
  | long_overdue(email: Name)     // This was due more than `max_days_late` before the cutover.
  | beyond_calendar               // An email is due too late for its time to be written.

pub type Forecast = certain(List<Delivery>) | doubtful(Doubt)

// Lists the emails that are still to come and that the reader hasn't had, in order.
pub fn forecast(automation: Automation, reader: Reader, cutover: Moment) -> Forecast {
  claim if result is :certain(deliveries) {
    every due in deliveries { due.at >= cutover }
  }

  // No email comes earlier than it would have, on any route that the reader may be on. So if two
  // of those routes differ in an email or its time, the forecast is doubtful.
  claim if result is :certain(due) {
    Journey(automation, reader, cutover).is_all_that_is_left(due)
  }

  // Nobody carries on whose next email is over 14 days late. Nor do they if it's late at all, and
  // another branch would explain why it never came.
  claim if result is :certain(due) and not due.is_empty() {
    Journey(automation, reader, cutover).may_resume()
  }

  // Nobody is held without cause: the reason that's given is true of their rows.
  claim if result is :doubtful(doubt) { Journey(automation, reader, cutover).has_cause(doubt) }

  // Everyone who entered more than once is held for it.
  claim if Journey(automation, reader, cutover).has_entered_again() {
    result is :doubtful(:restarted)
  }

  // A reason for an unknown branch is never blank, and only names what this automation asks.
  claim if result is :doubtful(:undetermined(questions)) { names_branches(automation, questions) }

  journey = Journey(automation, reader, cutover)
  deliveries = journey.remaining() catch doubt { return :doubtful(doubt) }
  :certain(deliveries)
}

// One reader in one automation, and what's believed of them.
data Journey {
  automation: read Automation,
  reader: read Reader,
  history: History,
  cutover: Moment,
  guesses: Guesses = Map(),  // These stand in for their row's interests, and for future clicks.
  behind: View = :answered,  // This says what's believed before their last email.
  disproved: List<Question> = [],  // The history contradicts each, whatever else is in doubt.
}

fn Journey.new(
  automation: Automation,
  reader: Reader,
  cutover: Moment,
  guesses: Guesses = Map(),
) -> Journey {
  spec rows = reader.events.filter(event => event.automation == automation.name)
  claim identical(
    result,
    Journey.judged_by(History(automation, rows), automation, reader, cutover, guesses),
  )

  history = History(automation, exported_rows(automation, reader))
  Journey.judged_by(history, automation, reader, cutover, guesses)
}

fn Journey.remaining(self) -> List<Delivery> {
  proved require @behind is :unanswered or any place: Point { @may_be_at(place) }
  claim if succeeds { @is_all_that_is_left(result) }
  claim if succeeds and not result.is_empty() { @may_resume() }
  claim if fails doubt { @has_cause(doubt) }
  claim if @has_entered_again() { fails Doubt.restarted }
  claim if fails Doubt.undetermined(questions) { names_branches(@automation, questions) }
  claim if succeeds {
    every due in result { due.at >= @cutover }
  }

  if @history.retimed_rows.is_empty() { return [] }
  if @history.has_restarted() { fail Doubt.restarted }
  if @history.unsent_click() is some(email) { fail Doubt.unsent_click(email) }

  var trail = Trail.new()
  current = @best_fit(edit trail)
  prove @may_be_at(current[0].point())
  deliveries = @look_ahead(current, copy trail)
  if @has_misleading_copy(deliveries) { fail Doubt.unclear_order }
  if deliveries.is_empty() { return [] }
  if is_beyond_calendar(deliveries) { fail Doubt.beyond_calendar }

  stops = @next_stops(current, edit trail, :answered)

  // The old service may just have been late with an email. But if another branch had nothing due,
  // the reader may be on that one, where their next email would come later or never.
  if @most_overdue(stops, 0s) is some(email) and not @is_always_late(edit trail) {
    fail Doubt.overdue(email)
  }

  // If that email is much later still, the course may have been extended after they finished it.
  if @most_overdue(stops, 24h * max_days_late) is some(email) { fail Doubt.long_overdue(email) }

  deliveries
}

// A copy's time can put its email after another, so that the history looks like some other route's.
// Says whether anything else may be left, if the emails that overlap went out in another order.
fn Journey.has_misleading_copy(self, left: [Delivery]) -> Bool {
  claim if result { @has_overlaps() }

  history =
    @history.in_any_order(@automation, exported_rows(@automation, @reader)) else return false
  unordered = Journey.judged_by(history, @automation, @reader, @cutover, @guesses)
  var trail = Trail.new()

  // If no route fits these emails in any order, there's no other order that could leave anything.
  current = unordered.best_fit(edit trail) catch _ { return false }

  // If the routes that do fit leave different things, one of those isn't `left`.
  deliveries = unordered.look_ahead(current, trail) catch _ { return true }
  deliveries != left
}

fn is_beyond_calendar(deliveries: [Delivery]) -> Bool {
  deliveries.last() is some(last) and last.at > Moment.from_ms(time.max_millis)
}
