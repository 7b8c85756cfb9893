// Forecasts again for a reader who was held, going by what the writer has decided.
part of forecast

pub type Guesses = Map<Question, Bool>
pub data Guidance { guesses: Guesses = Map(), resume_at: StepId? = none }

pub fn guided_forecast(
  automation: Automation,
  reader: Reader,
  cutover: Moment,
  hold: Doubt,
  guidance: Guidance,
) -> Forecast {
  claim if result is :certain(deliveries) {
    every due in deliveries { due.at >= cutover }
  }

  // Nothing comes sooner than the next email would have, on any route that they may really be on.
  claim if result is :certain(deliveries)
      and (hold is :undetermined(_) or guidance.resume_at is none) {
    every due in deliveries { Journey(automation, reader, cutover).is_no_sooner(due.at) }
  }

  usual = Journey(automation, reader, cutover)
  guided = Journey(automation, reader, cutover, usual.usable_guesses(guidance.guesses))
  left = {
    if guidance.resume_at is some(step) { guided.remaining_from(step) } else { guided.remaining() }
  } catch doubt {
    return :doubtful(doubt)
  }

  is_guess = hold is :undetermined(_) or guidance.resume_at is none
  deliveries = if is_guess { delayed_until(usual.latest_next_email(), left) } else { left }
  if is_beyond_calendar(deliveries) { :doubtful(:beyond_calendar) } else { :certain(deliveries) }
}

// A guess only replaces an interest that's unknown or disproved. A history that fits no route
// contradicts both answers alike, so it's no reason to overrule the reader's row.
fn Journey.usable_guesses(self, guesses: Guesses) -> Guesses {
  claim every question: Question {
    is_usable = question is :clicked(_)
      or @reader.interests is none
      or (@disproved.has(question) and not @is_contradicted(:unanswered))
    result.get(question) == if is_usable { guesses.get(question) } else { none }
  }

  events = @events()
  fits_a_route = not @contradicts(@start(events), @sent_emails(events), :unanswered)
  var usable = copy guesses
  usable.retain((question, _) => match question {
    :interest(_) => @reader.interests is none or (@disproved.has(question) and fits_a_route)
    :clicked(_) => true
  })

  usable
}

// Lists what's left from this step on, whatever the history and however late it is.
fn Journey.remaining_from(self, step: StepId) -> List<Delivery> {
  start = Position { step, at: @resume_time(step), leg: trails.first_leg }
  @look_ahead([start], Trail.new())
}

fn Journey.resume_time(self, step: StepId) -> Moment {
  rows = @events().filter(event => event.action is :sent(_) | :entered)
  latest = rows.map(row => row.at).max() else return @cutover
  max(latest + @automation.longest_wait_before(step), @cutover)
}

// Of the first emails left on the routes that the reader may be on, returns when the last is due.
// If there's no such email, it returns the cutover.
fn Journey.latest_next_email(self) -> Moment {
  proved require @behind is :unanswered or any place: Point { @may_be_at(place) }
  claim @is_no_sooner(result)
  claim result == @cutover or @may_get_next_email_at(result)

  events = @events()
  var trail = Trail.new()
  current = @best_fit(@start(events), @sent_emails(events), edit trail) catch _ { return @cutover }
  stops = @next_stops(current, edit trail, :ahead([]))
  stops.filter_map(stop => @delivery_at(stop)?.at).max() else @cutover
}

// Moves all of these emails later by the same amount, if that's needed for none to be too soon.
fn delayed_until(earliest: Moment, deliveries: [Delivery]) -> List<Delivery> {
  claim every due in result { due.at >= earliest }

  first = deliveries.min_by(due => due.at) else return []
  delay = max(earliest - first.at, 0s)
  deliveries.map(due => Delivery { ..due, at: due.at + delay })
}
