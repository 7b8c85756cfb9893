// The whole move: the new service's sequences, the ways into them, and where each reader goes.
import time { TimeOfDay }
import ./automations { Automation }
import ./decisions { Decisions }
import ./names { Name }
import ./placement { Booking, Hold, Placement }
import ./readers { Delivery, Reader }
import ./releases { Tally }
import ./routes { Drip, Route }
import ./sequences { Catalog, Place, Sequence, SequenceId }
import ./start_times

// A route for new readers. It has no sequence if it sends nothing.
pub data Entry { automation: Name, route: Route, sequence: SequenceId? }

// The new service sends the email at `place` at this time, and carries on from there.
pub data Enrollment { automation: Name, place: Place, at: Moment }

pub type Outcome = enrolled(List<Enrollment>) | held(List<Hold>) | finished | unsubscribed
pub data Verdict { address: Text, outcome: Outcome }

pub data Plan {
  cutover: Moment,
  sequences: List<Sequence>,
  entries: List<Entry>,
  verdicts: List<Verdict>,
  tally: Tally?,                  // This is none if there's no file of decisions.
  start_time: TimeOfDay? = none,  // This is none if each enrollment starts just when it's due.
}

pub fn make(
  courses: [Automation],
  everyone: [Reader],
  cutover: Moment,
  can_chain: Bool,
  decisions: Decisions? = none,
) -> Plan {
  // Each reader gets one verdict, which carries out their placement.
  claim result.verdicts.size == everyone.size
  claim every index, reader in everyone {
    result.verdicts[index].address == reader.address
      and carries_out(
        result.verdicts[index].outcome,
        placement.place(reader, courses, cutover, decisions),
        result.sequences,
      )
  }

  // The sequences send an enrolled reader nothing that they've had, and nothing if they've left.
  claim every index, reader in everyone {
    if result.verdicts[index].outcome is :enrolled(enrollments) {
      reader.status is :active
        and placement.has_no_repeats(play(enrollments, result.sequences), reader)
    }
  }

  unfolded = courses.flat_map(course => routes.unfold(course).map(route => (course.name, route)))
  var catalog = Catalog.new(unfolded.map(((name, route)) => (name, route.drips)), can_chain)
  entries = unfolded.map(((automation, route)) => {
    Entry { automation, route, sequence: catalog.start_of(route.drips) }
  })

  placements = everyone.map(reader => placement.place(reader, courses, cutover, decisions))
  catalog.add_catch_ups(needed_runs(placements))

  var verdicts = List<Verdict>()
  for index, reader in everyone {
    verdicts.push(Verdict {
      address: reader.address,
      outcome: carry_out(placements[index], catalog),
    })
  }

  tally = decisions.map(file => releases.tally(file, courses, everyone, placements, cutover))
  Plan { cutover, sequences: catalog.sequences, entries, verdicts, tally }
}

// Puts off each enrollment until this time of day, once all else is settled.
pub fn Plan.start_at(edit self, start_time: TimeOfDay) {
  // Every enrollment starts at the chosen time of day.
  claim every verdict in @verdicts {
    if verdict.outcome is :enrolled(enrollments) {
      every enrollment in enrollments { start_times.is_at(enrollment.at, start_time) }
    }
  }

  // Nothing changes but the enrollments' times, so each has the same emails and the same waits.
  claim identical(self, Plan { ..old self, verdicts: @verdicts, start_time })
  claim @verdicts.size == (old @verdicts).size
  claim every index, before in old @verdicts {
    @verdicts[index].address == before.address
      and is_only_put_off(before.outcome, @verdicts[index].outcome)
  }

  @start_time = start_time
  for edit verdict in @verdicts { verdict.outcome = put_off(verdict.outcome, start_time) }
}

fn put_off(outcome: Outcome, start_time: TimeOfDay) -> Outcome {
  :enrolled(enrollments) = outcome else return outcome
  :enrolled(enrollments.map(enrollment => {
    Enrollment { ..enrollment, at: start_times.first_from(enrollment.at, start_time) }
  }))
}

// Says that the outcome is the same, except that each enrollment may start under a day later.
spec fn is_only_put_off(before: Outcome, after: Outcome) -> Bool {
  :enrolled(due) = before else return after == before
  after is :enrolled(started) and started.size == due.size and every index, enrollment in due {
    started[index].automation == enrollment.automation
      and started[index].place == enrollment.place
      and 0s <= started[index].at - enrollment.at < 24h
  }
}

// An enrollment that starts later sends the same emails in the same order, and none of them sooner.
pub proof fn later_start_hurries_nothing(enrollment: Enrollment, at: Moment, all: [Sequence]) {
  require at >= enrollment.at

  claim if play([enrollment], all) returns due {
    if play([Enrollment { ..enrollment, at }], all) returns sent {
      sent.size == due.size and every index, booking in due {
        sent[index].delivery.email == booking.delivery.email
          and sent[index].delivery.at >= booking.delivery.at
      }
    }
  }
}

spec fn carries_out(outcome: Outcome, placed: Placement, all: [Sequence]) -> Bool {
  match outcome {
    :enrolled(enrollments) => placed is :booked(bookings) and play(enrollments, all) == bookings
    :held(holds) => placed == :held(holds)
    :finished => placed == :booked([])
    :unsubscribed => placed is :unsubscribed
  }
}

fn carry_out(placed: Placement, catalog: Catalog) -> Outcome {
  claim carries_out(result, placed, catalog.sequences)

  bookings = match placed {
    :unsubscribed => return :unsubscribed
    :held(holds) => return :held(holds)
    :booked(booked) => booked
  }

  if bookings.is_empty() { return :finished }
  enrollments = by_automation(bookings).map(run => {
    place = catalog.place_of(drips_of(run)) else panic("every run was given a place")
    Enrollment { automation: run[0].automation, place, at: run[0].delivery.at }
  })

  // The catalog isn't proved, so its answer is checked.
  if play(enrollments, catalog.sequences) != bookings {
    panic("a sequence doesn't send what was booked")
  }

  :enrolled(enrollments)
}

// Lists what the new service will send for these enrollments.
fn play(enrollments: [Enrollment], all: [Sequence]) -> List<Booking> {
  var bookings = List<Booking>()
  for enrollment in enrollments {
    var at = enrollment.at
    for index, drip in drips_from(enrollment.place, all) {
      if index > 0 { at += drip.wait }
      delivery = Delivery { email: drip.email, at }
      bookings.push(Booking { automation: enrollment.automation, delivery })
    }
  }

  bookings
}

fn drips_from(place: Place, all: [Sequence]) -> List<Drip> {
  var id = place.sequence
  var drips = copy all[id].drips[place.position..]
  loop {
    id = all[id].next else return drips
    drips.extend(all[id].drips)
  }
}

fn needed_runs(placements: [Placement]) -> List<List<Drip>> {
  var needed = Set<List<Drip>>()
  for placed in placements {
    :booked(bookings) = placed else continue
    for run in by_automation(bookings) { needed.add(drips_of(run)) }
  }

  needed.keys()
}

fn by_automation(bookings: [Booking]) -> List<[Booking]> {
  bookings.chunks_by(booking => booking.automation)
}

fn drips_of(run: [Booking]) -> List<Drip> {
  List.filled_by(run.size, index => {
    delivery = run[index].delivery
    wait = if index == 0 { 0s } else { delivery.at - run[index - 1].delivery.at }
    Drip { wait, email: delivery.email }
  })
}
