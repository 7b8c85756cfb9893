test "every minute of the day is a start time" {
  for hour in 0..24 {
    for minute in 0..60 {
      expect parse("{hour.zero_pad(2)}:{minute.zero_pad(2)}")
        == TimeOfDay { hour, minute, second: 0, ms: 0 }
    }
  }
}

test "no other form is a start time" {
  others: List<Str> = [
    "", "9:00", "24:00", "12:60", "1700", "17.00", "17:0", "17:00:00", "17:00Z", " 9:00", "9:00 ",
    "+9:00", "-0:00", "09:+5", "1:000", "009:0", "5pm", "٩:00",
  ]
  expect parse(each(others)) is none
}

fn start(due: Str, start_time: Str) -> Text? {
  time.format(first_from(try time.parse(due), try parse(start_time)))
}

test "an email that's due by the start time starts that day, in UTC" {
  expect start("2027-01-11T00:00:00Z", "17:00") == "2027-01-11T17:00:00.000Z"
  expect start("2027-01-11T17:00:00Z", "17:00") == "2027-01-11T17:00:00.000Z"
  expect start("2027-01-11T00:00:00Z", "00:00") == "2027-01-11T00:00:00.000Z"
  expect start("2027-01-10T21:00:00-05:00", "23:59") == "2027-01-11T23:59:00.000Z"
  expect start("1969-12-30T08:00:00Z", "09:30") == "1969-12-30T09:30:00.000Z"
}

test "an email that's due any later waits for the next day" {
  expect start("2027-01-11T17:00:00.000001Z", "17:00") == "2027-01-12T17:00:00.000Z"
  expect start("2027-01-11T00:00:01Z", "00:00") == "2027-01-12T00:00:00.000Z"
  expect start("2027-12-31T23:59:30Z", "23:59") == "2028-01-01T23:59:00.000Z"
  expect start("1969-12-30T10:00:00Z", "09:30") == "1969-12-31T09:30:00.000Z"
}
