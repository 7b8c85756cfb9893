// What each of the writer's decisions does to the forecast for a reader who was held.
part of forecast

pub type Guesses = Map<Question, Bool>
pub data Guidance { guesses: Guesses = Map(), resume_at: StepId? = none }
pub type Decision = hold | finish | go_on(Guidance)

pub fn after_decision(
  automation: Automation,
  reader: Reader,
  cutover: Moment,
  hold: Doubt,
  decision: Decision,
) -> Forecast {
  match decision {
    :hold => :doubtful(hold)
    :finish => :certain([])
    // A guess can't settle the order of their emails. Its delay only allows for the routes that fit
    // the copies' times, so it could hurry them.
    :go_on(guidance) if hold is :unclear_order and guidance.resume_at is none => :doubtful(hold)
    :go_on(guidance) => guided_forecast(automation, reader, cutover, hold, guidance)
  }
}

fn guided_forecast(
  automation: Automation,
  reader: Reader,
  cutover: Moment,
  hold: Doubt,
  guidance: Guidance,
) -> Forecast {
  spec real = Journey(automation, reader, cutover)
  spec guessed = Journey(automation, reader, cutover, real.usable_guesses(guidance.guesses))
  spec must_not_hurry = hold is :undetermined(_) or guidance.resume_at is none
  claim if result is :certain(deliveries) {
    every due in deliveries { due.at >= cutover }
  }

  // Nothing comes sooner than the next email would have, on any route that they may really be on.
  claim if result is :certain(deliveries) and must_not_hurry {
    is_unhurried(automation, reader, cutover, deliveries)
  }

  // They get just what the guesses leave, and it's only delayed as far as that calls for.
  claim if result is :certain(deliveries) {
    any left: List<Delivery> {
      guessed.has_left(guidance.resume_at, left)
        and (deliveries == left
          or (must_not_hurry
            and is_moved_later(left, deliveries)
            and any due in deliveries { real.may_get_next_email_at(due.at) }))
    }
  }

  // A reason that remains is true, given the guesses.
  claim if result is :doubtful(doubt) and doubt is not :beyond_calendar {
    if guidance.resume_at is some(step) {
      doubt is :undetermined(_) and every left: List<Delivery> { not guessed.has_left(step, left) }
    } else {
      guessed.has_cause(doubt)
    }
  }

  usual = Journey(automation, reader, cutover)
  guided = Journey(automation, reader, cutover, usual.usable_guesses(guidance.guesses))
  left = {
    if guidance.resume_at is some(step) { guided.remaining_from(step) } else { guided.remaining() }
  } catch doubt {
    return :doubtful(doubt)
  }

  // Only `resume at` may bring the next email forward, and not after a hold for an unknown branch.
  may_hurry = guidance.resume_at is not none and hold is not :undetermined(_)
  deliveries = if may_hurry { left } else { delayed_until(usual.latest_next_email(), left) }
  if is_beyond_calendar(deliveries) { :doubtful(:beyond_calendar) } else { :certain(deliveries) }
}

// Says that none of these emails is sooner than the reader's next one would be, with no guidance.
pub spec fn is_unhurried(
  automation: Automation,
  reader: Reader,
  cutover: Moment,
  deliveries: [Delivery],
) -> Bool {
  every due in deliveries { Journey(automation, reader, cutover).is_no_sooner(due.at) }
}

// A guess only replaces an interest that's unknown or disproved. A history that fits no route
// contradicts both answers alike, so it's no reason to overrule the reader's row.
fn Journey.usable_guesses(self, guesses: Guesses) -> Guesses {
  claim every question: Question {
    is_usable = question is :clicked(_)
      or @reader.interests is none
      or (@disproved.has(question) and not @is_contradicted(:unanswered))
    result.get(question) == if is_usable { guesses.get(question) } else { none }
  }

  fits_a_route = not @contradicts(:unanswered)
  var usable = copy guesses
  usable.retain((question, _) => match question {
    :interest(_) => @reader.interests is none or (@disproved.has(question) and fits_a_route)
    :clicked(_) => true
  })

  usable
}

// Lists what's left from this step on, whatever the history and however late it is.
fn Journey.remaining_from(self, step: StepId) -> List<Delivery> {
  claim if succeeds {
    @has_left(step, result) and every due in result { due.at >= @cutover }
  }

  claim if fails doubt {
    doubt is :undetermined(_) and every left: List<Delivery> { not @has_left(step, left) }
  }

  start = Position { step, at: @resume_time(step), leg: trails.first_leg }
  @look_ahead([start], Trail.new())
}

fn Journey.resume_time(self, step: StepId) -> Moment {
  spec wait = @automation.longest_wait_before(step)
  spec times =
    @history.retimed_rows.filter(row => row.action is :sent(_) | :entered).map(row => row.at)
  claim result >= @cutover and every at in times { result >= at + wait }
  claim result == @cutover or any at in times { result == at + wait }

  rows = @history.retimed_rows.filter(event => event.action is :sent(_) | :entered)
  latest = rows.map(row => row.at).max() else return @cutover
  max(latest + @automation.longest_wait_before(step), @cutover)
}

// Of the first emails left on the routes that the reader may be on, returns when the last is due.
// If there's no such email, it returns the cutover.
fn Journey.latest_next_email(self) -> Moment {
  proved require @behind is :unanswered or any place: Point { @may_be_at(place) }
  claim @is_no_sooner(result)
  claim result == @cutover or @may_get_next_email_at(result)

  var trail = Trail.new()
  current = @best_fit(edit trail) catch _ { return @cutover }
  stops = @next_stops(current, edit trail, :ahead([]))
  proof lists_next_emails(self, current, stops)
  stops.filter_map(stop => @delivery_at(stop)?.at).max() else @cutover
}

// Moves all of these emails later by the same amount, if that's needed for none to be too soon.
fn delayed_until(earliest: Moment, deliveries: [Delivery]) -> List<Delivery> {
  claim every due in result { due.at >= earliest }
  claim result == deliveries
    or (is_moved_later(deliveries, result)
      and (any due in deliveries { due.at < earliest })
      and any due in result { due.at == earliest })

  first = deliveries.min_by(due => due.at) else return []
  delay = max(earliest - first.at, 0s)
  delayed = deliveries.map(due => Delivery { ..due, at: due.at + delay })
  prove is_moved_by(delay, deliveries, delayed)
  delayed
}
