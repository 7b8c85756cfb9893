// Moves a reader's possible positions through an automation, from one email to the next.
part of forecast

// A step, and when the reader gets to it.
data Point { step: StepId, at: Moment }

// Where an answer isn't known, a reader has several positions, each on its own leg of their trail.
data Position { step: StepId, at: Moment, leg: LegId }

fn Position.point(self) -> Point { Point { step: @step, at: @at } }

fn Journey.next_stops(
  self,
  positions: [Position],
  edit trail: Trail,
  view: View,
) -> List<Position> {
  proved require @is_tracked(positions, trail)
  claim @is_tracked(result, trail) and spares_other_legs(positions, old trail, result, trail)
  claim every point: Point {
    is_among(point, result) == @is_next_stop(view, positions, point)
  }

  var open = Set<Question>()
  @walk(positions, edit trail, view, edit open)
}

// Moves each position on to a stop: the end, or the next email that isn't skipped. Looking ahead,
// it adds the questions that it can't answer to `open`.
fn Journey.walk(
  self,
  positions: [Position],
  edit trail: Trail,
  view: View,
  edit open: Set<Question>,
) -> List<Position> {
  proved require @is_tracked(positions, trail)
  claim @is_tracked(result, trail) and spares_other_legs(positions, old trail, result, trail)
  claim every point: Point {
    is_among(point, result) == @is_next_stop(view, positions, point)
  }

  claim every question in open { (old open).has(question) or asks(@automation, question) }

  var pending = copy positions, stops = List<Position>()
  var seen = Map<Point, LegId>()
  while pending.pop() is some(position) {
    invariant @is_tracked(pending, trail)
      and spares_other_legs(positions, old trail, pending, trail)
    invariant @is_tracked(stops, trail) and spares_other_legs(positions, old trail, stops, trail)
    invariant every stop in stops { not is_on(stop.leg, pending) }
    invariant every start in positions { is_met(start.point(), seen, pending) }
    invariant @is_explored(view, seen, pending, stops)
    invariant every stop in stops { @is_next_stop(view, positions, stop.point()) }
    invariant every waiting in pending {
      every stop in @stops_from(view, waiting.point()) { @is_next_stop(view, positions, stop) }
    }

    Position { step, at, leg } = position
    first_here = seen.get_or_insert(position.point(), leg)
    if first_here != leg {
      trail.join(leg, first_here)
      continue
    }

    match @automation.steps[step] {
      :wait(length, next) => pending.push(Position { step: next, at: at + length, leg })
      :branch(branch) => if @answer(branch.question, at, view) is some(is_yes) {
        pending.push(Position { step: branch.side(is_yes), at, leg })
      } else {
        if view is :ahead(_) { open.add(branch.question) }
        (yes, no) = trail.split(leg, branch.question)
        pending.push(Position { step: branch.yes, at, leg: yes })
        pending.push(Position { step: branch.no, at, leg: no })
      }
      :send(email, next) if view is :ahead(_) and @will_have(email, view) =>
        pending.push(Position { step: next, at: max(at, @cutover), leg })
      :send(_, _) | :end => stops.push(position)
    }
  }

  prove every start in positions {
    every stop in @stops_from(view, start.point()) { is_among(stop, stops) }
  } by {
    finds_every_stop(self, view, seen, stops, start.point())
  }

  stops
}

// Keeps the stops that send this email, and moves them past it.
fn Journey.after_sending(self, stops: [Position], delivery: Delivery) -> List<Position> {
  claim every point: Point { is_among(point, result) == @is_after(stops, delivery, point) }
  claim if stops.all_distinct(stop => stop.leg) { result.all_distinct(position => position.leg) }
  claim every position in result {
    any stop in stops {
      stop.leg == position.leg and @sends(stop.point(), delivery.email)
    }
  }

  stops.filter_map(stop => {
    :send(email, next) = @automation.steps[stop.step] else return none
    if email != delivery.email { return none }
    Position { step: next, at: delivery.at, leg: stop.leg }
  })
}
