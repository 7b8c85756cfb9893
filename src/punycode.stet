// Reads the ASCII form of a domain's label (RFC 3492), which the library can only write.

pub const prefix = "xn--"

// The RFC gives these.
const base = 36
const min_threshold = 1
const max_threshold = 26
const skew = 38
const first_damping = 700
const first_bias = 72
const first_code = 128

const max_code = 0x10_ffff

// Returns bücher for xn--bcher-kva, or none if the label doesn't have that form.
pub fn decode(label: Str) -> Text? {
  encoded = try label.strip_prefix(prefix)
  (plain, digits) = match encoded.cut_last('-') {
    (before, some(after)) => (before, after)
    (all, none) => (all[..0], all)
  }

  // Each number says how far to go to the next character, through every place for each code.
  var chars = plain.char_list(), rest = digits.bytes, code = first_code, at = 0, bias = first_bias
  while not rest.is_empty() {
    is_first = rest.size == digits.size
    places = chars.size + 1
    (distance, length) = try read_number(rest, bias, limit: max_code * places)
    rest = rest[length..]
    code += (at + distance) / places
    at = (at + distance) % places
    chars.insert(at, try Char.of(try u32.of(code)))
    at += 1
    bias = next_bias(distance, places, is_first)
  }

  var text = ""
  for c in chars { text.push_char(c) }
  text
}

// Returns the number that these digits start with, and how many of them it takes.
fn read_number(digits: [u8], bias: Int, limit: Int) -> (Int, Size)? {
  var number = 0, weight = 1
  for index, byte in digits {
    digit = match byte {
      'a'..='z' => Int(byte - 'a')
      '0'..='9' => Int(byte - '0') + 26
      else => return none
    }

    number += digit * weight
    if number > limit { return none }
    threshold = (base * (index + 1) - bias).clamp(min_threshold, max_threshold)
    if digit < threshold { return (number, index + 1) }
    weight *= base - threshold
  }

  none
}

fn next_bias(distance: Int, places: Int, is_first: Bool) -> Int {
  var scaled = distance / if is_first { first_damping } else { 2 }, bias = 0
  scaled += scaled / places
  while scaled > (base - min_threshold) * max_threshold / 2 {
    scaled /= base - min_threshold
    bias += base
  }

  bias + (base - min_threshold + 1) * scaled / (scaled + skew)
}
