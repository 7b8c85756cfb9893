import time

expect wait(0s) == "0s"
expect wait(60h + 5s) == "2d12h5s"
expect wait(59s + 1us) == "1m"

test "a wait reads back the same" (seconds: u32) {
  expect time.parse_duration(wait(1s * seconds)) == 1s * seconds
}

test "an answer reads back the same, even if its name starts as an answer does" {
  name: Text = each("fiction", "not interested in x", "clicked on a")
  (asked, is_yes) = (each(Question.interest(name), Question.clicked(name)), each(true, false))
  expect read_answer(answer(asked, is_yes)) == (asked, is_yes)
}
