// Terms and lemmas for the forecast's proofs. Its promises don't depend on what these say.
part of forecast

spec fn is_among(point: Point, positions: [Position]) -> Bool {
  any position in positions { position.point() == point }
}

spec fn Journey.is_next_stop(self, view: View, positions: [Position], stop: Point) -> Bool {
  any position in positions { @stops_from(view, position.point()).has(stop) }
}

spec fn Journey.all_send_just(self, positions: [Position], due: [Delivery], done: Int) -> Bool {
  every position in positions { @sends_just(position.point(), due, done) }
}

// Says that `due` starts with `so_far`, and that the positions send just the rest of it.
spec fn Journey.all_send_rest(
  self,
  positions: [Position],
  due: [Delivery],
  so_far: [Delivery],
) -> Bool {
  so_far.is_prefix_of(due) and @all_send_just(positions, due, so_far.size)
}

proof fn stops_send_next(
  journey: Journey,
  positions: [Position],
  so_far: [Delivery],
  stops: [Position],
) {
  require every point: Point {
    is_among(point, stops) == journey.is_next_stop(:ahead(so_far), positions, point)
  }

  claim every due: List<Delivery> {
    if journey.all_send_rest(positions, due, so_far) {
      every stop in stops {
        stop.step >= journey.automation.steps.size
          or journey.delivery_at(stop) == due.get(so_far.size)
      }
    }
  }

  prove every stop in stops { is_among(stop.point(), stops) }
}

proof fn sends_next_then_rest(
  journey: Journey,
  positions: [Position],
  so_far: [Delivery],
  stops: [Position],
  delivery: Delivery,
  after: [Position],
) {
  require every point: Point {
    is_among(point, stops) == journey.is_next_stop(:ahead(so_far), positions, point)
  }

  require stops.size > 0 and every stop in stops { journey.delivery_at(stop) == delivery }
  require every point: Point {
    is_among(point, after) == journey.is_after(stops, delivery, point)
  }

  claim every due: List<Delivery> {
    journey.all_send_rest(positions, due, so_far)
      == journey.all_send_rest(after, due, so_far + [delivery])
  }

  prove every stop in stops { is_among(stop.point(), stops) }
  prove every position in after { is_among(position.point(), after) }
}

spec fn is_met(point: Point, seen: Map<Point, LegId>, pending: [Position]) -> Bool {
  seen.has(point) or is_among(point, pending)
}

// Each point that a walk has seen is one of its stops, or leads only to points that it has met.
spec fn Journey.is_explored(
  self,
  view: View,
  seen: Map<Point, LegId>,
  pending: [Position],
  stops: [Position],
) -> Bool {
  every point, _ in seen {
    at = point.at
    match @automation.steps.get(point.step) else :end {
      :wait(length, next) => is_met(Point { step: next, at: at + length }, seen, pending)
      :branch(Branch { question, yes, no }) => (is_met(Point { step: yes, at }, seen, pending)
          or not @may_answer(view, question, at, true))
        and (is_met(Point { step: no, at }, seen, pending)
          or not @may_answer(view, question, at, false))
      :send(email, next) if view is :ahead(_) and @has_email(view, email) =>
        is_met(Point { step: next, at: max(at, @cutover) }, seen, pending)
      :send(_, _) | :end => is_among(point, stops)
    }
  }
}

proof fn finds_every_stop(
  journey: Journey,
  view: View,
  seen: Map<Point, LegId>,
  stops: [Position],
  from: Point,
) {
  require journey.is_explored(view, seen, [], stops) and seen.has(from)
  claim every stop in journey.stops_from(view, from) { is_among(stop, stops) }
}

// Says that the positions include every place that the history can lead to.
spec fn Journey.are_all_places(
  self,
  view: View,
  history: [[Delivery]],
  positions: [Position],
) -> Bool {
  every place: Point {
    if @can_reach(view, history, place) { is_among(place, positions) }
  }
}

// Says that the history can lead to each of the positions.
spec fn Journey.are_only_places(
  self,
  view: View,
  history: [[Delivery]],
  positions: [Position],
) -> Bool {
  every position in positions { @can_reach(view, history, position.point()) }
}

spec fn Journey.is_located(self, positions: [Position]) -> Bool {
  (every position in positions { @may_be_at(position.point()) }) and every place: Point {
    if @may_be_at(place) { is_among(place, positions) }
  }
}

// Says whether one of these stops sends that email, and is then at this point.
spec fn Journey.is_after(self, stops: [Position], delivery: Delivery, point: Point) -> Bool {
  point.at == delivery.at and any stop in stops {
    @automation.steps.get(stop.step) == :send(delivery.email, point.step)
  }
}

spec fn Journey.sends_batch(
  self,
  view: View,
  stops: [Position],
  batch: [Delivery],
  matched: [Delivery],
  place: Point,
) -> Bool {
  any stop in stops { @can_send(view, stop.point(), batch, matched, place) }
}

// The same, of the routes that send this email first.
spec fn Journey.sends_first(
  self,
  view: View,
  stops: [Position],
  batch: [Delivery],
  matched: [Delivery],
  email: Name,
  place: Point,
) -> Bool {
  any stop in stops {
    @automation.steps.get(stop.step) is some(:send(first, _))
      and first == email
      and @can_send(view, stop.point(), batch, matched, place)
  }
}

// Says whether one of these stops ends a batch at `place`, by sending the rest or leaving copies.
spec fn Journey.sends_rest(
  self,
  view: View,
  stops: [Position],
  rest: [Delivery],
  matched: [Delivery],
  place: Point,
) -> Bool {
  any stop in stops { @ends_batch(view, stop.point(), rest, matched, place) }
}

spec fn Journey.ends_batch(
  self,
  view: View,
  stop: Point,
  rest: [Delivery],
  matched: [Delivery],
  place: Point,
) -> Bool {
  if @is_row_of(stop, rest, matched) {
    @can_send(view, stop, rest, matched, place)
  } else {
    place == stop and every row in rest { matched.has(row) }
  }
}

proof fn sends_one_then_rest(
  journey: Journey,
  view: View,
  stops: [Position],
  batch: [Delivery],
  matched: [Delivery],
  index: Int,
  after: [Position],
  next_stops: [Position],
) {
  require 0 <= index < batch.size and batch.size > 1
  require batch.find_where(row => row.email == batch[index].email) == index
  require every point: Point {
    is_among(point, after) == journey.is_after(stops, batch[index], point)
  }

  require every point: Point {
    is_among(point, next_stops) == journey.is_next_stop(view, after, point)
  }

  claim every place: Point {
    journey.sends_first(view, stops, batch, matched, batch[index].email, place)
      == journey.sends_rest(view, next_stops, batch.without(index), matched + [batch[index]], place)
  }

  prove every position in after { is_among(position.point(), after) }
  prove every position in next_stops { is_among(position.point(), next_stops) }
  prove every stop in stops {
    if journey.automation.steps.get(stop.step) is some(:send(email, next))
        and email == batch[index].email {
      is_among(Point { step: next, at: batch[index].at }, after)
        and every later in journey.stops_from(view, Point { step: next, at: batch[index].at }) {
          is_among(later, next_stops)
        }
    }
  }
}

proof fn reaches_next_batch(
  journey: Journey,
  view: View,
  history: [[Delivery]],
  done: Int,
  positions: [Position],
  stops: [Position],
) {
  require 0 <= done < history.size and journey.are_all_places(view, history[..done], positions)
  require every point: Point {
    is_among(point, stops) == journey.is_next_stop(view, positions, point)
  }

  claim every place: Point {
    if journey.can_reach(view, history[..done + 1], place) {
      journey.sends_batch(view, stops, history[done], [], place)
    }
  }

  claim if journey.are_only_places(view, history[..done], positions) {
    every place: Point {
      if journey.sends_batch(view, stops, history[done], [], place) {
        journey.can_reach(view, history[..done + 1], place)
      }
    }
  }

  prove every stop in stops { is_among(stop.point(), stops) }
  prove every earlier: Point {
    if journey.can_reach(view, history[..done], earlier) {
      every stop in journey.stops_from(view, earlier) { is_among(stop, stops) }
    }
  }
}

proof fn stays_off_route(journey: Journey, view: View, history: [[Delivery]], done: Int) {
  require 0 <= done <= history.size
  require every place: Point { not journey.can_reach(view, history[..done], place) }
  claim every place: Point { not journey.can_reach(view, history, place) }
  decreases history.size - done

  if done < history.size { stays_off_route(journey, view, history, done + 1) }
}

// Says that these are just the batches, of the first `done`, that weren't due.
spec fn Journey.are_too_soon(self, view: View, done: Int, batches: [Int]) -> Bool {
  every index: Int {
    batches.has(index) == (0 <= index < done and not @was_due(view, index))
  }
}

proof fn is_due_at_a_stop(
  journey: Journey,
  view: View,
  done: Int,
  positions: [Position],
  stops: [Position],
) {
  require 0 <= done < journey.batches().size
  require journey.are_all_places(view, journey.batches()[..done], positions)
  require journey.are_only_places(view, journey.batches()[..done], positions)
  require every point: Point {
    is_among(point, stops) == journey.is_next_stop(view, positions, point)
  }

  claim journey.was_due(view, done)
    == any stop in stops { journey.has_due(stop.point(), journey.batches()[done]) }
}

spec fn is_on(leg: LegId, positions: [Position]) -> Bool {
  any position in positions { position.leg == leg }
}

// Says that each position has an open leg to itself, on a trail through this automation.
spec fn Journey.is_tracked(self, positions: [Position], trail: Trail) -> Bool {
  positions.all_distinct(position => position.leg)
    and (every position in positions { trail.is_open(position.leg) })
    and every question: Question { not trail.asks(question) or asks(@automation, question) }
}

// Says that moving some positions on has left every other open leg alone.
spec fn spares_other_legs(from: [Position], before: Trail, to: [Position], after: Trail) -> Bool {
  every leg: LegId {
    if before.is_open(leg) and not is_on(leg, from) { after.is_open(leg) and not is_on(leg, to) }
  }
}

// Says that this view allows every answer that the other journey's does, of the same rows.
spec fn Journey.allows_all_of(self, view: View, other: Journey, other_view: View) -> Bool {
  identical(@automation, other.automation)
    and identical(@reader, other.reader)
    and identical(@history, other.history)
    and view is not :ahead(_)
    and other_view is not :ahead(_)
    and every question: Question {
      every at: Moment {
        every is_yes: Bool {
          if other.may_answer(other_view, question, at, is_yes) {
            @may_answer(view, question, at, is_yes)
          }
        }
      }
    }
}

proof fn keeps_stops(loose: Journey, view: View, strict: Journey, strict_view: View, from: Point) {
  require loose.allows_all_of(view, strict, strict_view)
  claim every stop in strict.stops_from(strict_view, from) {
    loose.stops_from(view, from).has(stop)
  }
}

proof fn keeps_sending(
  loose: Journey,
  view: View,
  strict: Journey,
  strict_view: View,
  stop: Point,
  batch: [Delivery],
  matched: [Delivery],
  place: Point,
) {
  require loose.allows_all_of(view, strict, strict_view)
  claim if strict.can_send(strict_view, stop, batch, matched, place) {
    loose.can_send(view, stop, batch, matched, place)
  }

  decreases batch.size

  some(:send(email, next)) = strict.automation.steps.get(stop.step) else return
  index = batch.find_where(row => row.email == email) else return
  after = Point { step: next, at: batch[index].at }
  keeps_stops(loose, view, strict, strict_view, after)
  (rest, sent) = (batch.without(index), matched + [batch[index]])
  prove every later: Point {
    if strict.can_send(strict_view, later, rest, sent, place) {
      loose.can_send(view, later, rest, sent, place)
    }
  } by {
    keeps_sending(loose, view, strict, strict_view, later, rest, sent, place)
  }
}

// A route that fits the history still does when fewer answers are believed.
proof fn keeps_places(
  loose: Journey,
  view: View,
  strict: Journey,
  strict_view: View,
  history: [[Delivery]],
) {
  require loose.allows_all_of(view, strict, strict_view)
  claim every place: Point {
    if strict.can_reach(strict_view, history, place) { loose.can_reach(view, history, place) }
  }

  decreases history.size

  batch = history.last() else return
  keeps_places(loose, view, strict, strict_view, history[..history.size - 1])
  prove every from: Point {
    every stop in strict.stops_from(strict_view, from) { loose.stops_from(view, from).has(stop) }
  } by {
    keeps_stops(loose, view, strict, strict_view, from)
  }

  prove every stop: Point {
    every place: Point {
      if strict.can_send(strict_view, stop, batch, [], place) {
        loose.can_send(view, stop, batch, [], place)
      }
    }
  } by {
    keeps_sending(loose, view, strict, strict_view, stop, batch, [], place)
  }
}

proof fn agrees_with_each_click(journey: Journey, email: Name) {
  require not journey.is_contradicted(:clicks)
  claim not journey.is_contradicted(:clicks_and(:clicked(email)))

  view: View = :clicks_and(:clicked(email))
  history = journey.batches()
  keeps_places(journey, view, journey, :clicks, history)
  prove every index in 0..history.size {
    if journey.was_due(:clicks, index) { journey.was_due(view, index) }
  } by {
    keeps_places(journey, view, journey, :clicks, history[..index])
    prove every from: Point {
      every stop in journey.stops_from(:clicks, from) { journey.stops_from(view, from).has(stop) }
    } by {
      keeps_stops(journey, view, journey, :clicks, from)
    }
  }
}

// If the history agrees with all the clicks, it does with each, and with some answers disproved.
proof fn may_believe_clicks(journey: Journey, changed: Journey) {
  require changed.allows_all_of(:clicks, journey, :clicks)
  claim journey.is_contradicted(:clicks)
    or any place: Point { changed.can_reach(:clicks, changed.batches(), place) }
  claim journey.is_contradicted(:clicks)
    or every email: Name { not journey.is_contradicted(:clicks_and(:clicked(email))) }

  if journey.is_contradicted(:clicks) { return }
  keeps_places(changed, :clicks, journey, :clicks, journey.batches())
  prove every email: Name { not journey.is_contradicted(:clicks_and(:clicked(email))) } by {
    agrees_with_each_click(journey, email)
  }
}

proof fn lists_next_emails(journey: Journey, positions: [Position], stops: [Position]) {
  require journey.is_located(positions)
  require every point: Point {
    is_among(point, stops) == journey.is_next_stop(:ahead([]), positions, point)
  }

  claim every stop in stops {
    if journey.automation.steps.get(stop.step) is some(:send(_, _)) {
      journey.may_get_next_email_at(max(stop.at, journey.cutover))
    }
  }

  claim every at: Moment {
    if journey.may_get_next_email_at(at) {
      any stop in stops {
        journey.automation.steps.get(stop.step) is some(:send(_, _))
          and max(stop.at, journey.cutover) == at
      }
    }
  }

  prove every stop in stops { is_among(stop.point(), stops) }
}
