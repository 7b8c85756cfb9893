import ./fixtures { day, entered, if_interest, send, sent, subscriber, wait }

// The cutover is on day 10.
fn placed(reader: Reader) -> Placement {
  courses = [
    fixtures.automation("c", [send("a"), wait(4), send("shared"), wait(1), send("b")]),
    fixtures.automation("d", [wait(3), if_interest("x", [send("shared")])]),
  ]

  place(reader, courses, day(10))
}

fn booked(emails: [(Str, Str, Int)]) -> Placement {
  :booked(emails.map(((automation, email, on_day)) => {
    Booking { automation, delivery: Delivery { email, at: day(on_day) } }
  }))
}

test "an email in two automations is booked once, at its first time" {
  expect placed(subscriber("x", [sent("a", 9), entered(9, "d")]))
    == booked([("c", "b", 14), ("d", "shared", 12)])
  expect placed(subscriber("x", [sent("a", 9), entered(each(10, 11), "d")]))
    == booked([("c", "shared", 13), ("c", "b", 14)])
}

test "a doubt in one automation holds the reader in all of them" {
  expect placed(subscriber("", [sent("a", 9), entered(9, "d")]))
    == :held([:doubt("d", :undetermined([:interest("x")]))])
}

test "a long overdue email holds the reader, even if another automation would send it" {
  expect placed(subscriber("x", [sent("a", -30), entered(9, "d")]))
    == :held([:doubt("c", :long_overdue("shared"))])
}

test "only an active subscriber is booked" {
  reader = subscriber("x", [sent("a", 9)])
  expect placed(Reader { ..reader, status: :unsubscribed }) == :unsubscribed
  expect placed(Reader { ..reader, status: :unlisted }) == :held([:unlisted])
  expect placed(subscriber("", [])) == :booked([])
}
