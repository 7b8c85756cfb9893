// Works out what's left from where a reader may be, and whether their next email is late.
part of forecast

// Follows every route that the reader might take, for as long as they all send the same.
fn Journey.look_ahead(self, current: [Position], take trail: Trail) -> List<Delivery> {
  proved require @is_tracked(current, trail)
  claim if succeeds { @all_send_just(current, result, 0) }
  claim if fails Doubt.undetermined(questions) { names_branches(@automation, questions) }
  claim if fails doubt {
    doubt is :undetermined(_) and every due: List<Delivery> { not @all_send_just(current, due, 0) }
  }

  claim if succeeds {
    every due in result { due.at >= @cutover }
  }

  var positions = copy current, deliveries = List<Delivery>(), open = Set<Question>()
  loop {
    // These let a reason be traced back to branches that this automation has.
    invariant @is_tracked(positions, trail)
      and every question in open { asks(@automation, question) }
    invariant every due: List<Delivery> {
      @all_send_just(current, due, 0) == @all_send_rest(positions, due, deliveries)
    }

    stops = @walk(positions, edit trail, :ahead(deliveries), edit open)
    proof stops_send_next(self, positions, deliveries, stops)
    next = @delivery_at(stops[0])
    if stops.any(stop => @delivery_at(stop) != next) {
      fail Doubt.undetermined(@questions_to_blame(stops, trail, open))
    }

    prove if next is none { @all_send_rest(positions, deliveries, deliveries) }
    delivery = next else return deliveries
    spec before = positions
    positions = @after_sending(stops, delivery)
    proof sends_next_then_rest(self, before, deliveries, stops, delivery, positions)
    deliveries.push(delivery)

    // The routes have met, so those branches didn't matter.
    if positions.size == 1 { open = Set() }
  }
}

// The unknown branches ahead explain a doubt, unless the routes parted behind the reader.
fn Journey.questions_to_blame(
  self,
  stops: [Position],
  trail: Trail,
  open: Set<Question>,
) -> List<Question> {
  proved require @is_tracked(stops, trail)
  proved require any stop in stops { @delivery_at(stop) != @delivery_at(stops[0]) }
  proved require every question in open { asks(@automation, question) }
  claim names_branches(@automation, result)

  deciding = trail.deciding_questions(Map.of(stops, stop => (stop.leg, @delivery_at(stop))))
  if deciding.all(question => open.has(question)) { open.keys() } else { deciding }
}

// An email that's overdue goes out at the cutover, and the waits after it count from then.
fn Journey.delivery_at(self, stop: Position) -> Delivery? {
  :send(email, _) = @automation.steps[stop.step] else return none
  Delivery { email, at: max(stop.at, @cutover) }
}

// Of the emails that were due more than `length` before the cutover, returns the first.
fn Journey.most_overdue(self, stops: [Position], length: Duration) -> Name? {
  claim if result is some(email) {
    any stop in stops {
      @is_late(stop.point(), length) and @sends(stop.point(), email)
    }
  } else {
    every stop in stops { not @is_late(stop.point(), length) }
  }

  late = stops.filter(stop => @cutover - stop.at > length and @delivery_at(stop) is not none)
  @delivery_at(try late.min_by(stop => stop.at))?.email
}

// Says whether an email is overdue on every route that fits the history, whatever the answers.
fn Journey.is_always_late(self, edit trail: Trail) -> Bool {
  claim if succeeds { result == @is_late_on_every_route() }
  claim if fails doubt { doubt is :off_route(_) and @has_cause(doubt) }

  possible = @locate(edit trail, :unanswered).positions
  stops = @next_stops(possible, edit trail, :unanswered)
  prove every stop in stops { is_among(stop.point(), stops) }
  stops.all(stop => stop.at < @cutover and @delivery_at(stop) is not none)
}
