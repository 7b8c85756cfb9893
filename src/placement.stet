// Decides what happens to one reader, across all the automations that they're in.
import ./automations { Automation }
import ./decisions { Decisions }
import ./forecast { Doubt, Forecast }
import ./names { Name }
import ./readers { Delivery, Reader }

pub data Booking { automation: Name, delivery: Delivery }
pub type Hold = unlisted | doubt(automation: Name, doubt: Doubt)

// A reader with no bookings has finished. Bookings are in order of automation, and then of time.
pub type Placement = unsubscribed | held(List<Hold>) | booked(List<Booking>)

pub fn place(
  reader: Reader,
  courses: [Automation],
  cutover: Moment,
  decisions: Decisions? = none,
) -> Placement {
  // Anyone who unsubscribed stays unsubscribed, and nobody else is taken for it.
  claim (result is :unsubscribed) == (reader.status is :unsubscribed)

  // Just those subscribers are booked whose way through every automation is certain.
  claim (result is :booked(_))
    == (reader.status is :active and every course in courses {
      decided_forecast(course, reader, cutover, decisions) is :certain(_)
    })

  // A subscriber who is held has the reason of each doubtful forecast, and no other.
  claim if result is :held(holds) and reader.status is :active {
    holds == courses.filter_map(course => {
      if decided_forecast(course, reader, cutover, decisions) is :doubtful(doubt) {
        Hold.doubt(course.name, doubt)
      } else {
        none
      }
    })
  }

  claim if result is :booked(bookings) { has_no_repeats(bookings, reader) }

  // Each email is booked for exactly the time that its automation forecast, and not before the
  // cutover.
  claim if result is :booked(bookings) {
    every booking in bookings {
      booking.delivery.at >= cutover and any course in courses {
        course.name == booking.automation
          and decided_forecast(course, reader, cutover, decisions) is :certain(due)
          and due.has(booking.delivery)
      }
    }
  }

  // An email that was forecast is only left out if it would be a repeat.
  claim if result is :booked(bookings) {
    every course in courses {
      if decided_forecast(course, reader, cutover, decisions) is :certain(due) {
        every delivery in due { is_covered(delivery.email, bookings, reader) }
      }
    }
  }

  // Nobody is released without a row for each of their holds, and one that doesn't say hold.
  claim if result is :booked(_) {
    every course in courses {
      if forecast.forecast(course, reader, cutover) is :doubtful(doubt) {
        decisions is some(file)
          and file.deciding_row(reader.address, course.name, doubt) is some(row)
          and row.decision is not :hold
      }
    }
  }

  match reader.status {
    :unsubscribed => return :unsubscribed
    :unlisted => return :held([:unlisted])
    :active => {}
  }

  forecasts =
    courses.map(course => (course.name, decided_forecast(course, reader, cutover, decisions)))
  settle(reader, forecasts)
}

// Books all that these automations have left, unless any of them is in doubt.
fn settle(reader: Reader, forecasts: [(Name, Forecast)]) -> Placement {
  claim result is not :unsubscribed
  claim (result is :booked(_)) == every entry in forecasts { entry.1 is :certain(_) }
  claim if result is :booked(bookings) {
    has_no_repeats(bookings, reader)
      and every booking in bookings { is_forecast(booking, forecasts) }
  }

  claim if result is :booked(bookings) {
    every entry in forecasts {
      if entry.1 is :certain(due) {
        every delivery in due { is_covered(delivery.email, bookings, reader) }
      }
    }
  }

  var wanted = List<Booking>(), holds = List<Hold>()
  for done, (automation, outlook) in forecasts {
    invariant every entry in forecasts[..done] {
      if entry.1 is :certain(due) {
        every delivery in due { wanted.has(Booking { automation: entry.0, delivery }) }
      }
    }

    match outlook {
      :certain(due) => wanted += due.map(delivery => Booking { automation, delivery })
      :doubtful(doubt) => holds.push(:doubt(automation, doubt))
    }
  }

  if holds.is_empty() { :booked(without_repeats(wanted, reader)) } else { :held(holds) }
}

// Decisions change no email or time for a reader who wasn't held.
pub proof fn only_changes_holds(
  reader: Reader,
  courses: [Automation],
  cutover: Moment,
  decisions: Decisions,
) {
  claim if place(reader, courses, cutover) returns usual {
    if place(reader, courses, cutover, decisions) returns decided {
      usual is :held(_) or decided == usual
    }
  }
}

// Returns an automation's forecast, once any decision about its doubt has been carried out.
fn decided_forecast(
  course: Automation,
  reader: Reader,
  cutover: Moment,
  decisions: Decisions?,
) -> Forecast {
  spec undecided = forecast.forecast(course, reader, cutover)
  claim if result is :certain(deliveries) {
    every due in deliveries { due.at >= cutover }
  }

  claim if undecided is :certain(_) { result == undecided }

  // No decision about an unknown branch brings the reader's next email forward.
  claim if undecided is :doubtful(:undetermined(_)) and result is :certain(deliveries) {
    forecast.is_unhurried(course, reader, cutover, deliveries)
  }

  usual = forecast.forecast(course, reader, cutover)
  :doubtful(doubt) = usual else return usual
  file = decisions else return usual
  row = file.deciding_row(reader.address, course.name, doubt) else return usual
  forecast.after_decision(course, reader, cutover, doubt, row.decision)
}

pub spec fn has_no_repeats(bookings: [Booking], reader: Reader) -> Bool {
  every index, booking in bookings {
    not reader.has_received(booking.delivery.email)
      and every earlier in 0..index { bookings[earlier].delivery.email != booking.delivery.email }
  }
}

spec fn is_forecast(booking: Booking, forecasts: [(Name, Forecast)]) -> Bool {
  any entry in forecasts {
    entry.0 == booking.automation and entry.1 is :certain(due) and due.has(booking.delivery)
  }
}

spec fn is_covered(email: Name, bookings: [Booking], reader: Reader) -> Bool {
  reader.has_received(email) or any booking in bookings { booking.delivery.email == email }
}

// Where two automations would send the same email, the one that would send it first keeps it.
fn without_repeats(wanted: [Booking], reader: Reader) -> List<Booking> {
  claim has_no_repeats(result, reader)
  claim every booking in result { wanted.has(booking) }
  claim every booking in wanted { is_covered(booking.delivery.email, result, reader) }

  var kept = List<Booking>()
  for booking in wanted {
    if reader.has_received(booking.delivery.email) { continue }
    if kept.find_where(other => other.delivery.email == booking.delivery.email) is some(rival) {
      if kept[rival].delivery.at <= booking.delivery.at { continue }
      _ = kept.remove(rival)
    }

    kept.push(booking)
  }

  kept
}
