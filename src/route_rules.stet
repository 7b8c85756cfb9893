// What the old service does, one route at a time, for the forecast's claims to be measured against.
// None of this runs, and it calls none of the forecast's code.
part of forecast

spec fn Journey.has_email(self, view: View, email: Name) -> Bool {
  @reader.has_received(email)
    or (view is :ahead(upcoming) and any due in upcoming { due.email == email })
}

// Says whether the exports allow this answer, at a branch that's reached at this time.
spec fn Journey.may_answer(self, view: View, question: Question, at: Moment, is_yes: Bool) -> Bool {
  view is :unanswered or match question {
    :interest(interest) => if @reader.interests is some(listed) {
      listed.has(interest) == is_yes
    } else {
      true
    }
    :clicked(email) => {
      has_clicked = any event in @reader.events {
        event.action == :clicked(email) and event.automation == @automation.name and event.at <= at
      }

      may_yet_click = at >= @cutover and @has_email(view, email)
      if is_yes { has_clicked or may_yet_click } else { not has_clicked }
    }
  }
}

// Lists where each route from here next sends an email, or ends.
spec fn Journey.stops_from(self, view: View, from: Point) -> [Point] {
  claim result.size > 0
  decreases from.step

  Point { step, at } = from
  match @automation.steps.get(step) else :end {
    :wait(length, next) => @stops_from(view, Point { step: next, at: at + length })
    :branch(Branch { question, yes, no }) => {
      if_yes = @stops_from(view, Point { step: yes, at })
      if_no = @stops_from(view, Point { step: no, at })
      if not @may_answer(view, question, at, false) { return if_yes }
      if @may_answer(view, question, at, true) { if_yes + if_no } else { if_no }
    }
    :send(email, next) if view is :ahead(_) and @has_email(view, email) =>
      @stops_from(view, Point { step: next, at: max(at, @cutover) })
    :send(_, _) | :end => [from]
  }
}

// Says that every route from here sends just `due[done..]`, at just those times, apart from
// repeats. An overdue email goes out at the cutover.
spec fn Journey.sends_just(self, from: Point, due: [Delivery], done: Int) -> Bool {
  decreases due.size - done

  0 <= done <= due.size and every stop in @stops_from(:ahead(due[..done]), from) {
    if @automation.steps.get(stop.step) is some(:send(email, next)) {
      at = max(stop.at, @cutover)
      due.get(done) == Delivery { email, at }
        and @sends_just(Point { step: next, at }, due, done + 1)
    } else {
      done == due.size
    }
  }
}
