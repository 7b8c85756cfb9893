// Fits a reader's history to an automation, to find where they may be after their last email.
part of forecast

// How a history fits an automation. A batch is the emails that were sent at one time.
data Fit {
  positions: List<Position>,
  too_soon: List<Int>,  // These batches of the history, counted from 0, weren't yet due.
}

// Interests change, so where they contradict the history, the history is believed.
fn Journey.best_fit(self, edit trail: Trail) -> List<Position> {
  proved require @behind is :unanswered or any place: Point { @may_be_at(place) }
  claim if succeeds {
    result.size > 0 and @is_located(result) and @is_tracked(result, trail)
  }

  claim if fails doubt { doubt is :off_route(_) and @has_cause(doubt) }

  @locate(edit trail, @behind).positions
}

// Finds every position at which the reader could be just after their history. A route is kept even
// if an email came too soon for it, since a wait may have been edited.
fn Journey.locate(self, edit trail: Trail, view: View) -> Fit {
  spec history = @batches()
  claim if succeeds {
    result.positions.size > 0
      and @are_all_places(view, history, result.positions)
      and @are_only_places(view, history, result.positions)
      and @is_tracked(result.positions, trail)
      and @are_too_soon(view, history.size, result.too_soon)
  }

  claim if fails doubt {
    doubt is :off_route(email) and @leaves_every_route(view, history, email)
  }

  claim if fails {
    every place: Point { not @can_reach(view, history, place) }
  }

  trail = Trail.new()
  start = Position { step: @automation.start, at: @history.entered_at, leg: trails.first_leg }
  var positions: List<Position> = [start], too_soon = List<Int>()
  for done, batch in @history.sent.chunks_by(delivery => delivery.at) {
    invariant @is_tracked(positions, trail)
    invariant positions.size > 0 and @are_all_places(view, history[..done], positions)
    invariant @are_only_places(view, history[..done], positions)
    invariant @are_too_soon(view, done, too_soon)

    stops = @next_stops(positions, edit trail, view)
    proof is_due_at_a_stop(self, view, done, positions, stops)
    if not stops.any(stop => @is_due(stop, batch)) { too_soon.push(done) }

    proof reaches_next_batch(self, view, history, done, positions, stops)
    positions = @after_batch(stops, batch, [], edit trail, view)
    if positions.is_empty() {
      proof stays_off_route(self, view, history, done + 1)
      fail Doubt.off_route(batch[0].email)
    }
  }

  Fit { positions, too_soon }
}

// Says whether a stop's email is in this batch, and didn't come too soon.
fn Journey.is_due(self, stop: Position, batch: [Delivery]) -> Bool {
  claim result == @has_due(stop.point(), batch)

  batch.any(row => @is_row_due(stop.point(), row))
}

fn Journey.is_row_due(self, stop: Point, row: Delivery) -> Bool {
  claim result == @has_row_due(stop, row)

  @automation.steps[stop.step] is :send(email, _)
    and email == row.email
    and stop.at - row.at <= max_time_error
}

// Emails with the same time could have been sent in any order, but only the first too soon.
// `matched` has the rows with that time that these routes have already sent.
fn Journey.after_batch(
  self,
  stops: [Position],
  batch: [Delivery],
  matched: [Delivery],
  edit trail: Trail,
  view: View,
) -> List<Position> {
  proved require every row in batch { row.at == batch[0].at }
  proved require @is_tracked(stops, trail)
  claim @is_tracked(result, trail) and spares_other_legs(stops, old trail, result, trail)
  claim every place: Point {
    is_among(place, result) == @sends_batch(view, stops, batch, matched, place)
  }

  if batch is [only] { return @after_sending(stops, only) }

  var positions = List<Position>()
  for index, delivery in batch {
    invariant @is_tracked(positions, trail)
      and spares_other_legs(stops, old trail, positions, trail)
    invariant every stop in stops {
      (any row in batch[..index] { @sends(stop.point(), row.email) })
        or (trail.is_open(stop.leg) and not is_on(stop.leg, positions))
    }

    invariant every position in positions {
      @sends_batch(view, stops, batch, matched, position.point())
    }

    invariant every place: Point {
      every row in batch[..index] {
        if @sends_first(view, stops, batch, matched, row.email, place) {
          is_among(place, positions)
        }
      }
    }

    after = @after_sending(stops, delivery)
    if after.is_empty() or batch[..index].has(delivery) { continue }
    later = @next_stops(after, edit trail, view)
    rest = batch[..index] + batch[index + 1..]
    prove rest == batch.without(index)
    proof sends_one_then_rest(self, view, stops, batch, matched, index, after, later)
    found = @after_rest_or_copies(later, rest, matched + [delivery], edit trail, view)
    prove every position in positions { not is_on(position.leg, found) }
    positions += found
  }

  positions
}

// A route that doesn't go on with a batch still fits, if the rest of its rows may be copies.
fn Journey.after_rest_or_copies(
  self,
  stops: [Position],
  rest: [Delivery],
  matched: [Delivery],
  edit trail: Trail,
  view: View,
) -> List<Position> {
  proved require every row in rest { row.at == rest[0].at }
  proved require @is_tracked(stops, trail)
  claim @is_tracked(result, trail) and spares_other_legs(stops, old trail, result, trail)
  claim every place: Point {
    is_among(place, result) == @sends_rest(view, stops, rest, matched, place)
  }

  sending = stops.filter(stop => @sends_on_time(stop.point(), rest, matched))
  others = stops.filter(stop => not @sends_on_time(stop.point(), rest, matched))
  found = @after_batch(sending, rest, matched, edit trail, view)
  if rest.all(row => matched.has(row)) { found + others } else { found }
}

// A row that may be a copy gets no allowance, or it would pass for a resend that's still to come.
fn Journey.sends_on_time(self, stop: Point, rows: [Delivery], matched: [Delivery]) -> Bool {
  claim result == @is_row_of(stop, rows, matched)

  rows.any(row => @is_row_due(stop, row) and (row.at == stop.at or not matched.has(row)))
}
