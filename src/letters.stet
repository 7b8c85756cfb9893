// What names and addresses both need to know about letters.
import unicode

const dot_above = '\u{307}'

pub fn is_combining_mark(c: Char) -> Bool {
  unicode.category(c) is :nonspacing_mark | :spacing_mark | :enclosing_mark
}

// Drops each dot above an i or an I, so that the Turkish İ matches i. The result is in NFD, where
// another accent can come between the letter and its dot.
pub fn without_dots_on_i(text: Str) -> Text {
  var kept = "", is_on_i = false
  for c in unicode.nfd(text).chars {
    if not is_combining_mark(c) { is_on_i = c is 'i' | 'I' }
    if not (is_on_i and c == dot_above) { kept.push_char(c) }
  }

  kept
}
