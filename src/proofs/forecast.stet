// Terms and lemmas for the proofs in forecast.stet. Its promises don't depend on what these say.
part of forecast

spec fn is_among(point: Point, positions: [Position]) -> Bool {
  any position in positions { position.point() == point }
}

spec fn Journey.is_next_stop(self, view: View, positions: [Position], stop: Point) -> Bool {
  any position in positions { @stops_from(view, position.point()).has(stop) }
}

spec fn Journey.all_send_just(self, positions: [Position], due: [Delivery], done: Int) -> Bool {
  every position in positions { @sends_just(position.point(), due, done) }
}

spec fn is_met(point: Point, seen: Map<Point, LegId>, pending: [Position]) -> Bool {
  seen.has(point) or is_among(point, pending)
}

// Each point that a walk has seen is one of its stops, or leads only to points that it has met.
spec fn Journey.is_explored(
  self,
  view: View,
  seen: Map<Point, LegId>,
  pending: [Position],
  stops: [Position],
) -> Bool {
  every point, _ in seen {
    at = point.at
    match @automation.steps.get(point.step) else :end {
      :wait(length, next) => is_met(Point { step: next, at: at + length }, seen, pending)
      :branch(Branch { question, yes, no }) => (is_met(Point { step: yes, at }, seen, pending)
          or not @may_answer(view, question, at, true))
        and (is_met(Point { step: no, at }, seen, pending)
          or not @may_answer(view, question, at, false))
      :send(email, next) if view is :ahead(_) and @has_email(view, email) =>
        is_met(Point { step: next, at: max(at, @cutover) }, seen, pending)
      :send(_, _) | :end => is_among(point, stops)
    }
  }
}

proof fn finds_every_stop(
  journey: Journey,
  view: View,
  seen: Map<Point, LegId>,
  stops: [Position],
  from: Point,
) {
  require journey.is_explored(view, seen, [], stops) and seen.has(from)
  claim every stop in journey.stops_from(view, from) { is_among(stop, stops) }
}
