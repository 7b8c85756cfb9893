import time

expect wait(0s) == "0s"
expect wait(60h + 5s) == "2d12h5s"
expect wait(59s + 1us) == "1m"

test "a wait reads back the same" (seconds: u32) {
  expect time.parse_duration(wait(1s * seconds)) == 1s * seconds
}
