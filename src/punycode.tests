import smtp
import unicode
import ./fixtures

expect decode("xn--bcher-kva") == "bücher"
expect decode("xn--r8jz45g") == "例え"
expect decode("bcher-kva") is none
expect decode("xn--a-9") is none
expect decode("xn--{"9".repeat(59)}") is none

test "a label that the library has written reads back the same" (choices: [u8; 8], count: u8) {
  letters: List<Text> = ["a", "i", "a-7", "\u{307}", "ü", "ş", "ж", "例", "\u{20000}"]
  drawn = choices[..Int(count) % 9].map(choice => fixtures.pick(letters, choice))
  label = unicode.nfc("ı{drawn.join("")}")
  address = smtp.Address.parse_international("a@{label}") else panic("it's an address")
  expect decode(address.with_ascii_domain().as_str().trim_prefix("a@")) == label
}

test "no label is too odd to read" (text: Text) { _ = decode("xn--{text}") }
